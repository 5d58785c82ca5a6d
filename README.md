# Preparing calibration solutions

This is an HTTP service for laboratories that calibrate their analyzers with solutions of known strength, which they make by diluting a concentrated stock. It plans the dilutions around the glassware that they have, guides a technician through them, and keeps a record of what was made.

A manager starts a *run* by listing the pipettes, the flasks, the stock and the *targets*, which are the strengths to make. A technician follows the run's *guide*, and sends an *entry* for each thing that's done, with the amounts that were really used. The service reworks the remaining steps after a spill, an overfill or a failed reading, and points to any solution that may have been wrongly made.

The solution that meets a target is its *standard*, and it's *confirmed* once it passes a reading on the analyzer. When every target has a confirmed standard, a manager signs off the *record*, which gives each solution's ancestry, exact strength and uncertainty.

## Running it
**Put it on a network that only your customers can reach.** Sign-up is open and nothing is ever deleted, so anyone who can reach the service can fill its memory, which stops every laboratory's writes.

Build and start the server from the project's top folder.
```sh
stet build -o tmp/calibration
tmp/calibration
```
It listens on 127.0.0.1:8080 and keeps its data in the folder `data`, unless you set `HOST`, `PORT` or `DATA`.

This example makes two lead standards and signs their record. Run it in a second Bash shell, from the same folder, while the server has no data yet. It needs Python 3 and curl.
```sh
field() { python3 -c "import json, sys; print(json.load(sys.stdin)['$1'])"; }
api() {
  curl -s -w '\n' "127.0.0.1:8080$1" -H 'content-type: application/json' \
    ${token:+-H "authorization: Bearer $token"} ${2:+--data-binary "$2"}
}

token=$(api /join '{"name": "ann", "password": "a long password"}' | field token)
lab=/labs/$(api /labs '{"name": "Water"}' | field id)
run=$lab/runs/$(api $lab/runs @examples/lead.json | field id)
api $run  # "From the stock, pipette 10 mL (bulb 10) into a clean 100 mL flask. Fill it to the mark, …"

# The flask is overfilled a little, which the plan can bear.
api $run/entries '{"action": "transfer", "solution": 1, "source": 0,
  "draws": [{"pipette": "bulb 10", "volume_ml": 10}], "flask_ml": 100, "filled_ml": 100.5}'
api $run/entries '{"action": "transfer", "solution": 2, "source": 1,
  "draws": [{"pipette": "bulb 5", "volume_ml": 5}], "flask_ml": 100, "filled_ml": 100}'
api $run/entries '{"action": "reading", "solution": 1, "strength": 99.1}'
api $run/entries '{"action": "reading", "solution": 2, "strength": 5.02}'
api $run/sign-off '{}'  # Solution 2 has "ancestry":[1,0] and "exact_strength":"1000/201".
```

## Routes
| Route | What it does |
|-|-|
| `POST /join`, `/login`, `/logout` | Sign up, log in and log out. The first two take `name` (not an email address) and `password`, and return a bearer `token`. |
| `POST /labs`, `GET /labs` | Founds a laboratory, with you as its manager, or lists yours. |
| `GET /labs/:lab/staff` | Lists its staff. |
| `PUT`, `DELETE /labs/:lab/staff/:name` | A manager appoints someone, with a `role` of `manager` or `technician`, or dismisses them. |
| `POST /labs/:lab/runs` | A manager starts a run, as in [examples/lead.json](examples/lead.json). |
| `GET /labs/:lab/runs` | Lists its runs, newest first. |
| `GET /labs/:lab/runs/:id` | The guide: each target's `progress`, the `suspects`, the `steps` that are left, and what's `expected` of them. |
| `POST …/:id/entries` | Records an action, and returns the new guide. |
| `GET …/:id/entries` | Lists who recorded what, and when. |
| `GET …/:id/record` | The record so far. |
| `POST …/:id/sign-off` | A manager makes the record final. |
| `GET /healthz` | Says whether the server is up. |

Lists of laboratories, runs and entries take `limit`, and `from`, which is the last page's `next`. An error has a code in `error`, and a `message`. Send an `idempotency-key` header to make a write safe to retry.

Solutions are numbered as they're made, and the stock is 0. Each step in the guide comes with the `entry` to send once it's done. Change any amounts that differed.

| `action` | Fields, besides `solution` | Meaning |
|-|-|-|
| `transfer` | `source`, `draws`, `flask_ml`, `filled_ml` | It was made, as planned or not. For an overfill, give the real `filled_ml`. |
| `spill` | `left_ml` | Only this much is left. |
| `discard` | | It was poured away, and its flask rinsed. |
| `reading` | `strength` | The analyzer measured this, in the run's unit. |
| `reject` | `reason` | It was wrongly made, and so was everything made from it. |
| `correct` | `draws`, `filled_ml`, `reason` | Its transfer was mistyped, and these are the real amounts. |

**Corrections.** After one, the solutions are as if those amounts had been typed at first, including their volumes and the verdicts on earlier readings. The latest correction counts. It's refused, with the usual code, if the transfer or a later entry couldn't then have been recorded. For a later entry, the `message` gives its number, and says that the solution can be rejected instead. The steps only stay if a fresh plan would be no better. The stock gets 422 `not_a_transfer`. In the record, `made_by` has the corrected amounts, and each solution lists its `corrections`, oldest first, with the `entry` number, the `reason`, who `recorded` it when, and what it `was` before. The list of entries still has the transfer as it was typed.

**Readings.** Each solution in the record lists all of its `readings`, oldest first, with the `entry` number, the `strength`, the `verdict`, and who `recorded` it when. Its own `reading` and `verdict` are the latest, which is the one that counts.

**A signed record** can't be withdrawn. It's stored as text, and returned as it was signed.

**Uncertainty** is expanded, with k = 2. It combines the stock's certificate with the tolerance of each pipette and flask in the solution's ancestry, taken as rectangular distributions. A pipette's error is taken to repeat throughout the ancestry. Its share of a transfer is its tolerance, times its fillings, over the whole volume drawn, and its shares are added up before they're squared. Different pipettes, the fills and the stock are independent. A fill's distance from the mark counts as more tolerance.

**Limits.** A target may have a `max_uncertainty_percent`, above 0 and below 100, with up to three decimal places. One that's below the stock's uncertainty gets 422 `limit_below_stock`. A solution that's over the limit isn't the target's standard, and the guide lists it in the target's `too_uncertain` if nothing else is wrong with it.

**Progress.** A target is `no_plan_found` if the steps would leave it without a standard, even if it has one now. Otherwise it's `planned` until it has a standard, then `awaiting_reading`, and then `confirmed`.

**The forecast.** Each transfer in the guide has `expected`: the `solution`, `exact_strength`, `approximate_strength` and `uncertainty_percent` of what it makes, if the steps are taken as written. Each target has the same for the solution that will then be its standard, unless it's `no_plan_found`.

**The budget.** Each solution in the record has a `budget`, with `stock_percent`, `fills_percent`, and a `percent` for each of the `pipettes` in its ancestry. Each is the uncertainty that its part would give alone, so their squares add up to that of `uncertainty_percent`.

## Known limits
- The planner doesn't try every chain of dilutions. So its plan may not be the best, and `no_plan_found` doesn't show that a target or its limit is impossible.
- A target that can't be made can, rarely, cost one that can.
- The planner can, rarely, fail to find its way back to a plan that it had before a mistyped reading or amount.
- A step can still pour a solution away after another flask has come free.
- A true correction is refused if a later entry contradicts it. The run can still be signed unless someone rejects the solution.
- A mistyped spill can't be put right, and one of the stock can end a run.
- A sign-off signs the record as it is then, even if it was corrected after the manager read it.
- One passing reading of its family clears a parent, however many of its other children fail.
- Any manager can appoint anyone without asking, even to a laboratory with the same name as theirs, and they can't leave it themselves.
- No route changes or resets a password.

## How it's checked
In short, these things are proved:
- No step or entry draws more than a flask holds, or is outside its pipette's range.
- Each strength is the exact fraction that follows from the recorded amounts, as last corrected.
- Rejecting a solution rejects everything that was made from it.
- A run is only signed when every target has a confirmed standard, and it never changes afterward.
- Only a laboratory's own staff can open or change its runs.

It's only tested that the planner finds good plans, that the right suspects are named, that the uncertainties which are shown are right, and that the routes save what was sent and give the right replies.

To check all of this, run `stet prove --thorough` and then `stet test --thorough --scripts`. [NOTES.md](NOTES.md) lists the rules, and the rest of this section gives the details.

### What's proved
The proofs are about calls that return, so they don't rule out a panic, which fails one request and saves nothing. They take the store's library on trust, and [what earlier releases saved](#earlier-releases). They say when an entry is refused, but not with which code. The *bench* is a run's solutions as they are now.

**Actions at the bench** follow the rules in [src/bench_rules.stet](src/bench_rules.stet), which states them apart from the code.
- A transfer is accepted exactly when it has the next number, its source isn't rejected and has enough left, each draw is in its pipette's range, a flask that holds them all is free, and the fill is between what was drawn and a tenth over the mark. Any other action needs only a solution that exists and isn't rejected, and a spill can't add liquid. But a signed run refuses everything, and a run's limits on transfers and entries apply to all but rejections.
- An accepted action is carried out with the amounts as they were given, and changes no other volume or reading. A refused one changes nothing.
- Rejecting a solution rejects everything made from it, and nothing else. It's never undone.

**A correction** follows the rules in [src/history_rules.stet](src/history_rules.stet), which also states them apart from the code.
- It's accepted exactly when its solution exists and is neither rejected nor the stock, and the transfer and all that followed could have been recorded with the new amounts. But a run refuses it if it's signed, or already has 2,000 entries.
- Every solution is then just as if those amounts had been typed at first, and stays so after later entries. So are its strength, uncertainty, volume and verdicts in the record. For its budget, that's only tested.
- It gives its solution the new amounts, and changes no volume but that solution's and its source's. No solution, reading or rejection is gained or lost. A refused one changes nothing.

**The record** is proved both as a draft and as it's signed, up to where it's turned into JSON.
- It shows each solution's amounts, ancestry, latest reading and rejection as they are on the bench.
- It shows every reading of each solution that's in the entries, in order, and no others, each with its own verdict and with who recorded it when. The same goes for corrections, each with its reason and the amounts that it replaced. That the routes give it the right run's entries is only tested.
- Once its text has been stored, that's what a request for it finds.
- Each strength is the exact fraction that follows from those amounts. That it's in its *lowest* terms is only tested.
- An unsigned run can be signed off exactly when every target has enough of a solution that isn't rejected, is within tolerance and within any limit on its uncertainty, passed its latest reading, and has no ancestor whose latest reading failed. The standard that the record names is then such a solution, and isn't in doubt. No solution is the standard for two targets.
- No standard is over its target's limit, by the formula above in exact fractions, as [src/limit_check.stet](src/limit_check.stet) states it. That the figure which is shown agrees with that is only tested.

**The guide** is proved up to where it's turned into JSON. A solution in doubt is never a standard, and it's only tested that an unread one isn't doubted without cause.
- Each step's `entry` can be recorded, if they're taken in order, even near a run's limits. It's only tested that its JSON is read back as the same action, and that its `instruction` gives the same amounts.
- It shows `no_plan_found` for just the targets that its steps would leave without a standard. Each of the others then has one within its limit.
- Once its steps have been recorded as written, with nothing else, the record has the very figures and standards that it expected.
- `too_uncertain` lists, in order, just the solutions that could be the standard but for the limit.
- After an entry, it misses no more targets than a fresh plan would in the room that's left. Whether a fresh plan misses any that could be made is only tested.
- After a correction, its steps are no worse than a fresh plan's, by the targets missed, then the confirmed and the unread standards used up, and then the transfers. That the last three are counted rightly is only tested.
- After an entry, each of its transfers makes a solution that's a standard once the steps are done, or an ancestor of one. The same goes for the plan that's saved with a new run.

**The suspects** account for all doubt. Every unrejected solution in doubt is a suspect, or comes from a suspect that's itself in doubt. That the guide lists those same suspects is only tested.

**Every route that saves** keeps these rules, including any route that's added later. All but the last are also checked on each write.
- Only managers start and sign runs, and only staff add to them. A role comes from founding a laboratory, or from another manager.
- A run's solutions change only as its new entries say, and each new entry is carried out. Its name and setup never change.
- An entry is never rewritten, and a signed run never changes.
- A record's text is stored just when its run is signed, and is never rewritten.
- In every saved run, all that was drawn from a solution plus what's left is no more than there was, every transfer fits its glassware, and no more flasks are in use than there are. Its plan works on its bench as it is now, and if it's signed, it meets the condition for a sign-off.

**A laboratory's work** is private. Its runs, entries and signed records are only opened for a member of its staff, or by the store's rules. Adding, changing or signing a run makes no difference to the run, the entries, the signed text or the refusal that an outsider's request for a guide or a record finds. That trusts the handlers to pass the real caller, and says nothing of timing.

### What's checked on every call
- Each plan is rehearsed on a copy of the bench, which is how it's known to work. What's proved is that this is never skipped, and not that the search is right.
- Dropping a plan's needless steps misses no more targets.
- Before a correction, the run's entries lead to its bench as it is now.
- Cancelling a fraction leaves no remainder, which is how it's known to keep its value.
- The numbers of laboratories, staff and runs stay within their limits.

### What's only tested
- Each route saves the action that was sent, stores the record that was signed, and replies with the right guide, record or error code. An entry or a sign-off is saved with its sender's name.
- The planner finds a plan, draws from nothing in doubt, and spares confirmed standards. [src/technician.tests](src/technician.tests) takes random runs through 40 mixed entries, and follows the guide to its end after each. [src/sparing.tests](src/sparing.tests) tries planning around each confirmed standard that's used up.
- Any volume that one pipette can measure is found, tenfold series survive a mistyped reading, and a needless transfer's rinse is dropped with it.
- Plans meet limits that are known to be feasible, and are reworked after a slip that a limit can't bear. Limits cost a new run no target if its plan without them would meet them, and one that can't be met costs no more than one in the setups that are tried. A new run misses no more targets than it would with a limit of 99% on each that has none. These are in [src/planning_limits.tests](src/planning_limits.tests).
- A plan that doesn't fit stops as soon as it has reached the most targets that it can.
- The steps stay after a correction if fresh ones are no better, and a refused correction names the right entry.
- The guide is worded rightly, and warns before a solution in doubt is poured away.
- A target that isn't `no_plan_found` shows the right `progress`, the right solutions are named as suspects, and a shared parent is in doubt when it should be.
- The uncertainties that are shown, their budgets and the approximate strengths are right. One test compares the uncertainties on random benches with what each faulty pipette or fill would do.
- Outsiders learn nothing of a laboratory's work from the other routes, simultaneous requests don't undo each other, and an acknowledged entry survives a crash.
- Whoever can sign up can be appointed.

## Speed
The largest setup takes the planner under a tenth of a second. If a target would be missed, it searches in several more ways, at each entry. That takes from a tenth of a second to a second and a half, and up to about five seconds with 200 solutions on the bench. The compiler checks that planning is never done inside a change to the store, where it would hold up every write, and [slow/crowd.stet](slow/crowd.stet) times that.

A correction also reads all of its run's entries and carries them out again, which takes under a tenth of a second in the largest run.

## Earlier releases
This release opens the data of earlier ones. A release from before stored records, limits on uncertainty or corrections won't start on data that has one of those.

A signed record keeps the form that it was signed in. So one from before there were corrections or budgets has no `corrections` or `budget`. One that was signed before records were stored also has no `readings`, and keeps its old uncertainties, which are too small if a pipette was used in more than one transfer.

It's only tested that a record from before they were stored keeps its text. [src/old_record.stet](src/old_record.stet) works it out on each read, in the old form and by the old formula, but by today's rules for verdicts and standards. [test/upgrade.stet](test/upgrade.stet) compares two such records with what the old release returned, and corrects a run that it saved.

The proof about every saved run starts from an empty store, so it says nothing of a run that another release saved. Such a run's plan is taken on trust until its next entry.
