# Reviews

## 2027-01-08, of 04eb608
There are two bugs, both in the guide's steps, and both rare. I found no wrong figure, wrong sign-off, leak or panic.

**Tried,** through the built server:
- 14,000 random runs, with 250,000 entries, of which 44,000 were corrections. A separate model agreed on which were accepted, and on the strengths, uncertainties, volumes, verdicts and lists of corrections.
- 31,000 random runs with few flasks, in which fills were mistyped and then corrected.
- The edges of each amount, odd text, and extra or repeated fields.
- Strangers, a dismissed technician, retries across a restart, corrections that race each other and a sign-off, and kills while busy. No acknowledged entry was lost.
- A second server on the same data, which is refused, and data behind a link. With its journal cut in half, the store starts from what's left, and logs that.
- The largest setup with tight limits (1 s at most), and a full run with the longest names. Its 31 MB record was signed in 0.4 s, and survived a kill.

Unless a case says otherwise, the stock is 100 mL of 1000 mg/L, with an uncertainty of 0.2%. The pipettes are bulb 10 (tolerance 0.02 mL) and bulb 5 (0.015 mL). There are eight 100 mL flasks, and every flask's tolerance is 0.1 mL. The target is 50 mL of 10. The target tolerance is 2%, and the reading tolerance is 5%.

### Bugs
**1. After a correction, the guide says to pour away a confirmed standard that could be kept.**

*Input.* Use only bulb 5, two 50 mL flasks and four of 25 mL. The targets are 50 mL of 10, 25 mL of 100 and 50 mL of 200. Record the guide's first step, which is 5 mL of stock in 50. Record its second, which is 5 mL of solution 1 in 50, but type the fill as 52.5. Correct that to 50, and read solution 2 as 10.

*Right answer.* Solution 2 is kept. NOTES.md says that a confirmed standard is only used up if planning around it would miss more targets. Three steps miss none: put 25 mL of solution 1 in a 25 mL flask, pour solution 1 away, and make 200 from the stock. The guide lists just those if the fill is typed right at first. I recorded them after the correction, and the run was signed off.

*What it did.* The target is `confirmed` with solution 2, but the first of six steps is "Pour away solution 2, and rinse its flask." The last makes the same standard again.

**2. After a small overfill, the guide asks for two solutions that nothing needs.**

*Input.* Use only bulb 10, four 50 mL flasks, three of 250 mL and one of 25 mL. The targets are 50 mL of 50 and 100 mL of 10. Record the guide's first four steps as written. Record the fifth, which makes solution 4, with a fill of 25.125.

*Right answer.* Each transfer leads to a standard. README.md says that a slip leaves no needless step.

*What it did.* 50 is `no_plan_found`, but the first two of seven steps still make solutions 5 and 6 for it. Solution 6 is expected to have 48.9, which is off its target. Following the guide to its end pours both away, and no standard comes from either. The last three transfers and one rinse are enough for the target that's planned.

### For the owner to decide
NOTES.md, README.md or the ticket allows each of these, but they could hurt a user.

1. **A true correction can be refused, and the wrong amount signed.** Add a 1 mL bulb, and have one flask of 10 mL and one of 100. Make solution 1 from 1 mL of stock in the small flask, and type its fill as 10 for 10.5. Draw 10 mL of it for solution 2, and use the small flask again. Correcting the fill gets 409 `no_free_flask`, "Every flask of that size is in use." The run can still be signed with solution 2 as 10, when it's really 9.52. A later spill can block a correction too, with `not_enough_left`. Neither message names the entry that's in the way, and the record doesn't show the attempt.
2. **A correction often doesn't save the work.** With a target of 100 and one flask, type 105 and correct it to 100.5. The target is `awaiting_reading` with solution 1, and the first step is to pour solution 1 away, with no warning to read it first. That happened in about a quarter of the 31,000 runs above. A corrected intermediate is made again even with flasks to spare, which NOTES.md doesn't mention. With a target of 0.1, make three tenfold steps, type the third fill as 105, and correct it to 100. The next step makes a copy of solution 3.
3. **A mistyped spill can end a run.** Type the stock's `left_ml` as 0.9 for 90. The target is `no_plan_found`, and no entry can put that right.
4. **A manager can sign figures that they haven't seen.** The draft showed a standard of 10, with 0.53%. A technician then corrected its parent's fill to 102. The sign-off made 9.80 and 2.43% final.
5. **A corrected typo can leave a target as `no_plan_found`,** though it's planned if typed right at first. That happened in 9 of the 31,000 runs. Use 50 mL of stock, bulb 10, a 25 mL bulb (0.03 mL), two 50 mL flasks and one of 25 mL. The targets are 10 mL of 10, 50 mL of 200 and 50 mL of 1. Type the first step's fill as 26.25, and correct it to 25. 200 is `no_plan_found`, and only comes back after more of the steps are done.

## 2027-01-08, a second review, of 94ea5b7
This one looked away from corrections. There are two bugs, both in the plan, and both rare. I found no wrong figure, wrong sign-off, lost data or panic.

**Tried,** through the built server:
- 17,000 random runs with ordinary glassware, many with limits, and 21,000 with volumes, strengths and tolerances out to the ends of their ranges. Each followed its guide through overfills, spills, failed readings and rejections. No step was refused, each step's forecast came true, and a separate model agreed with the budgets.
- 8,000 setups, each compared with itself under loose limits and limits that it only just meets. Those that were fully planned were also given more stock, more flasks and an impossible target.
- Upgrades from four earlier releases, with 1,000 random runs each. Signed records kept their text. The other runs kept their steps, and could be corrected and followed to the end. Each old release then refused the data, and left it unharmed.
- 400 large setups with tight limits (2.3 s at most), and 24 at once, which held up another run's entry for half a second.
- Suspects, paging, odd account names, forms of numbers, a misspelled limit, reused idempotency keys, logging out across a restart, and two managers who dismiss each other at once.

Unless a case says otherwise, its setup is as in the first review.

### Bugs
**1. A target that can't be made costs one that can, and the guide then spends its stock.**

*Input.* Have 50 mL of stock, and two 100 mL flasks. The targets are 50 mL each of 500, 50 and 5. Give 5 a limit of 0.3, which can't be met.

*Right answer.* 500 and 50 are `planned`, as they are if 5 isn't listed: five fillings of bulb 10 from the stock, and then one from solution 1. The run accepts both transfers. NOTES.md prefers the plan that misses fewer targets, and the ticket on limits (9453027) says that the other targets are still planned.

*What it did.* Both 500 and 5 are `no_plan_found`, and one flask is never used. The only step makes 50 from 5 mL of stock, which leaves too little ever to make 500. It's the same with no limit and a third target of 0.000000001. Adding an impossible target cost another in 12 of 3,100 setups. A run with an impossible target can't be signed off either way.

**2. The guide pours away a confirmed standard that could be kept, with no slip or correction.** This is the harm of the first review's bug 1, in a run that only follows its guide.

*Input.* Have 25 mL of stock, bulb 10, a 20 mL bulb (0.03 mL), six 250 mL flasks, two of 100 mL and one of 25 mL. The targets are 100 mL of 0.5, 25 mL of 100, 50 mL of 1 and 50 mL of 25. Record the first step, which is 10 mL of stock in 100, and read solution 1 as 100.

*Right answer.* Solution 1 is kept, since NOTES.md only lets it be used up if planning around it would miss more targets. Five steps miss none: 70 mL of solution 1 in 100, 90 mL of solution 2 in 250, 10 mL of solution 3 in 250, pour solution 2 away, and 50 mL of solution 4 in 100. I recorded them, and the run was signed off. The guide lists them itself if each target has a limit of 99.

*What it did.* 100 is `confirmed` with solution 1, but the seventh of twelve steps pours it away, and the last makes it again.

### For the owner to decide
NOTES.md or README.md allows each of these, but they could hurt a user.

1. **A plain two-step dilution can be `no_plan_found`.** With only bulb 10, a target of 250 gets no steps, though 50 mL in 100, twice, makes it exactly. Give it a limit of 99, and the guide finds just that. Loose limits gained a target in 7% of the 8,000 setups above.
2. **An old slip turns the blame on the stock, and hides the real parent.** The targets are 10 and 5. Make solution 1, read it as 80, and reject it. Follow the next three steps, and read solution 3 as 8 and solution 4 as 4. Both came from solution 2, but the only suspect is the stock, with "Read it, or reject it." Solution 2 is named once the stock passes a reading, and a concentrated stock may be beyond the analyzer. Rejecting the stock ends the run.
3. **One narrow pass clears a bad parent, however many failures follow.** The targets are 10 and 5, and solution 1 is about 5.5% weak. Read the 10 as 9.51, which passes, and each 5 that's made as 4.72. After six have failed, solution 1 is neither a suspect nor in `not_ruled_out`, and the guide makes a seventh from it.
4. **A stranger can put a look-alike laboratory in anyone's list.** Eve founds one with the same name as Ann's, and appoints Ann as a manager. `GET /labs` shows Ann two that differ only by id, and she can't leave Eve's (409 `own_role`). Eve can see a run that Ann starts there by mistake.
5. **A step can pour away a solution whose flask is no longer needed.** Have three flasks. Follow two steps, read solution 2 as 8, follow the next, and read solution 3 as 8. Read solution 1 as 100, and reject solution 3, which frees a flask. The first step is still to pour away solution 2 if it stays in doubt. NOTES.md says that steps stay, but also that a plan only pours a solution away when it needs the flask.
6. **No route changes or resets a password.** Whoever learns a manager's can sign in their name until another manager dismisses them. If a laboratory's only manager forgets theirs, nobody can sign its runs.
