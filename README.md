# Preparing calibration solutions

An HTTP service that plans a series of dilutions around a laboratory's glassware. A manager lists the pipettes, flasks, stock and target strengths for a *run*. A technician follows its guide and records the amounts that were really used, and the remaining steps are reworked after a spill, an overfill or a failed reading. Readings point to a suspect solution or a shared parent. The record gives each solution's ancestry, exact strength and uncertainty, and is final once a manager signs it off.

## Running it
```sh
stet build -o tmp/calibration
tmp/calibration
```
It listens on `HOST` and `PORT` (127.0.0.1 and 8080), and keeps its data in the folder `DATA` (data). In another shell:
```sh
field() { python3 -c "import json, sys; print(json.load(sys.stdin)['$1'])"; }
api() { curl -s "127.0.0.1:8080$1" ${token:+-H "authorization: Bearer $token"} ${2:+--json "$2"}; }

token=$(api /join '{"name": "ann", "password": "a long password"}' | field token)
lab=/labs/$(api /labs '{"name": "Water"}' | field id)
run=$lab/runs/$(api $lab/runs @examples/lead.json | field id)
api $run  # "From the stock, pipette 10 mL (bulb 10) into a clean 100 mL flask. Fill it to the mark, …"

# The flask is overfilled a little, which the plan can bear.
api $run/entries '{"action": "transfer", "solution": 1, "source": 0,
  "draws": [{"pipette": "bulb 10", "volume_ml": 10}], "flask_ml": 100, "filled_ml": 100.5}'
api $run/entries '{"action": "transfer", "solution": 2, "source": 1,
  "draws": [{"pipette": "bulb 5", "volume_ml": 5}], "flask_ml": 100, "filled_ml": 100}'
api $run/entries '{"action": "reading", "solution": 1, "strength": 99.1}'
api $run/entries '{"action": "reading", "solution": 2, "strength": 5.02}'
api $run/sign-off '{}'  # Solution 2 has "ancestry":[1,0] and "exact_strength":"1000/201".
```

## Routes
| Route | What it does |
|-|-|
| `POST /join`, `/login`, `/logout` | Accounts. The first two take `name` and `password`, and return a bearer `token`. |
| `POST /labs`, `GET /labs` | Founds a laboratory, with you as its manager, or lists yours. |
| `GET /labs/:lab/staff` | Lists its staff. |
| `PUT`, `DELETE /labs/:lab/staff/:name` | A manager appoints someone, with a `role` of `manager` or `technician`, or dismisses them. |
| `POST /labs/:lab/runs` | A manager starts a run, as in [examples/lead.json](examples/lead.json). |
| `GET /labs/:lab/runs` | Lists its runs, newest first. |
| `GET /labs/:lab/runs/:id` | The guide: each target's `progress`, the `suspects`, and the `steps` that are left. |
| `POST …/:id/entries` | Records an action, and returns the new guide. |
| `GET …/:id/entries` | Lists who recorded what, and when. |
| `GET …/:id/record` | The record so far. |
| `POST …/:id/sign-off` | A manager makes the record final. |
| `GET /healthz` | Says whether the server is up. |

Lists of laboratories, runs and entries take `limit`, and `from`, which is the last page's `next`. An error has a code in `error`, and a `message`. Send an `idempotency-key` header to make a write safe to retry.

Solutions are numbered as they're made, and the stock is 0. Each step in the guide comes with the `entry` to send once it's done. Correct any amounts that differed.

| `action` | Fields, besides `solution` | Meaning |
|-|-|-|
| `transfer` | `source`, `draws`, `flask_ml`, `filled_ml` | It was made, as planned or not. For an overfill, give the real `filled_ml`. |
| `spill` | `left_ml` | Only this much is left. |
| `discard` | | It was poured away, and its flask rinsed. |
| `reading` | `strength` | The analyzer measured this, in the run's unit. |
| `reject` | `reason` | It was wrongly made, and so was everything made from it. |

**Uncertainty** is expanded, with k = 2. It combines the stock's certificate with the tolerance of each pipette and flask in the solution's ancestry, taken as rectangular distributions. Within one transfer, a pipette's error is taken to repeat with each filling. A fill's distance from the mark counts as more tolerance.

## How it's checked
**Proved,** of the function that does each job. That a request reaches the right function is only tested.
- No transfer is accepted that draws more than its source has left, or more than the receiving flask holds, or outside a pipette's range. What it draws is deducted, and its amounts are kept as they were given.
- Each strength is the exact fraction that follows from those amounts. Reducing it to lowest terms and printing it are only tested.
- Rejecting a solution rejects everything made from it, and nothing else. It's never undone.
- A run is only signed off if every target has enough of a solution that isn't rejected, is within tolerance, and passed its latest reading. A signed run refuses every action.
- A refused action changes nothing, and no action changes how a solution was made.
- A laboratory's runs and entries can only be opened for a member of its staff, except that the store's rules ask whether a run is signed.

**Checked at run time:**
- Every plan is rehearsed on a copy of the bench before it's shown, so its steps obey the same limits as recorded ones.
- On every write: only managers start and sign runs, only staff add to them, entries are never rewritten, and a signed run never changes.

**Only tested:** that valid work is accepted, that the planner finds a plan, which solutions are suspected, the uncertainties, the count of free flasks, the routes and their JSON, what outsiders can learn, simultaneous entries, and recovery from crashes.

The planner doesn't try every chain of dilutions. So its plan may not be the best, and `no_plan_found` doesn't show that a target is impossible. The largest setup takes it about a fifth of a second.
