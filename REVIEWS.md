# Reviews

## 2027-01-08, of 04eb608
There are two bugs, both in the guide's steps, and both rare. I found no wrong figure, wrong sign-off, leak or panic.

**Tried,** through the built server:
- 14,000 random runs, with 250,000 entries, of which 44,000 were corrections. A separate model agreed on which were accepted, and on the strengths, uncertainties, volumes, verdicts and lists of corrections.
- 31,000 random runs with few flasks, in which fills were mistyped and then corrected.
- The edges of each amount, odd text, and extra or repeated fields.
- Strangers, a dismissed technician, retries across a restart, corrections that race each other and a sign-off, and kills while busy. No acknowledged entry was lost.
- A second server on the same data, which is refused, and data behind a link. With its journal cut in half, the store starts from what's left, and logs that.
- The largest setup with tight limits (1 s at most), and a full run with the longest names. Its 31 MB record was signed in 0.4 s, and survived a kill.

Unless a case says otherwise, the stock is 100 mL of 1000 mg/L, with an uncertainty of 0.2%. The pipettes are bulb 10 (tolerance 0.02 mL) and bulb 5 (0.015 mL). There are eight 100 mL flasks, and every flask's tolerance is 0.1 mL. The target is 50 mL of 10. The target tolerance is 2%, and the reading tolerance is 5%.

### Bugs
**1. After a correction, the guide says to pour away a confirmed standard that could be kept.**

*Input.* Use only bulb 5, two 50 mL flasks and four of 25 mL. The targets are 50 mL of 10, 25 mL of 100 and 50 mL of 200. Record the guide's first step, which is 5 mL of stock in 50. Record its second, which is 5 mL of solution 1 in 50, but type the fill as 52.5. Correct that to 50, and read solution 2 as 10.

*Right answer.* Solution 2 is kept. NOTES.md says that a confirmed standard is only used up if planning around it would miss more targets. Three steps miss none: put 25 mL of solution 1 in a 25 mL flask, pour solution 1 away, and make 200 from the stock. The guide lists just those if the fill is typed right at first. I recorded them after the correction, and the run was signed off.

*What it did.* The target is `confirmed` with solution 2, but the first of six steps is "Pour away solution 2, and rinse its flask." The last makes the same standard again.

**2. After a small overfill, the guide asks for two solutions that nothing needs.**

*Input.* Use only bulb 10, four 50 mL flasks, three of 250 mL and one of 25 mL. The targets are 50 mL of 50 and 100 mL of 10. Record the guide's first four steps as written. Record the fifth, which makes solution 4, with a fill of 25.125.

*Right answer.* Each transfer leads to a standard. README.md says that a slip leaves no needless step.

*What it did.* 50 is `no_plan_found`, but the first two of seven steps still make solutions 5 and 6 for it. Solution 6 is expected to have 48.9, which is off its target. Following the guide to its end pours both away, and no standard comes from either. The last three transfers and one rinse are enough for the target that's planned.

### For the owner to decide
NOTES.md, README.md or the ticket allows each of these, but they could hurt a user.

1. **A true correction can be refused, and the wrong amount signed.** Add a 1 mL bulb, and have one flask of 10 mL and one of 100. Make solution 1 from 1 mL of stock in the small flask, and type its fill as 10 for 10.5. Draw 10 mL of it for solution 2, and use the small flask again. Correcting the fill gets 409 `no_free_flask`, "Every flask of that size is in use." The run can still be signed with solution 2 as 10, when it's really 9.52. A later spill can block a correction too, with `not_enough_left`. Neither message names the entry that's in the way, and the record doesn't show the attempt.
2. **A correction often doesn't save the work.** With a target of 100 and one flask, type 105 and correct it to 100.5. The target is `awaiting_reading` with solution 1, and the first step is to pour solution 1 away, with no warning to read it first. That happened in about a quarter of the 31,000 runs above. A corrected intermediate is made again even with flasks to spare, which NOTES.md doesn't mention. With a target of 0.1, make three tenfold steps, type the third fill as 105, and correct it to 100. The next step makes a copy of solution 3.
3. **A mistyped spill can end a run.** Type the stock's `left_ml` as 0.9 for 90. The target is `no_plan_found`, and no entry can put that right.
4. **A manager can sign figures that they haven't seen.** The draft showed a standard of 10, with 0.53%. A technician then corrected its parent's fill to 102. The sign-off made 9.80 and 2.43% final.
5. **A corrected typo can leave a target as `no_plan_found`,** though it's planned if typed right at first. That happened in 9 of the 31,000 runs. Use 50 mL of stock, bulb 10, a 25 mL bulb (0.03 mL), two 50 mL flasks and one of 25 mL. The targets are 10 mL of 10, 50 mL of 200 and 50 mL of 1. Type the first step's fill as 26.25, and correct it to 25. 200 is `no_plan_found`, and only comes back after more of the steps are done.
