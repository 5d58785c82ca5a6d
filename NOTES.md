# Notes

## Open questions
None.

## Rules that must always hold
1. No step draws more than is left in the flask that it draws from, or more than the receiving flask holds.
2. No step uses a pipette outside its range.
3. A solution's strength is the exact fraction that follows from the amounts that were actually recorded, as last corrected.
4. Rejecting a solution also rejects everything made from it, and nothing else.
5. A record is never signed off with a standard that's rejected, in doubt, off its target, over its target's limit on uncertainty, or without a passing reading.
6. What's been recorded is never rewritten, and a signed record never changes, even when the program does. A correction is an entry of its own.
7. Only a laboratory's own staff see or change its work.
8. A run's solutions change only as its entries say.
9. The steps in a guide have been rehearsed on the bench as it is now, and each can be recorded if they're taken in order.
10. A record shows every reading that was recorded for each solution, in order, and no others, unless it was signed before records had `readings`.
11. If a guide's steps are recorded as written, the record then has the very figures and standards that the guide expected.
12. A target that isn't `no_plan_found` has a standard within its limit once the steps are done.
13. After a correction, every solution has the very figures and verdicts that it would have had if the right amounts had been typed at first.
14. A record shows every correction of each solution, in order, with the amounts that it replaced.
15. Every unrejected solution in doubt is a listed suspect, or comes from a listed suspect that's itself in doubt.
16. Every transfer that the guide asks for makes a standard that it expects, or an ancestor of one. Steps that an earlier release saved are exempt until the run's next entry.
17. After a correction, the steps are never worse than a fresh plan for the corrected bench.

## Other rules
- Anyone can sign up and found a laboratory. A manager can appoint any account by its name, without asking its owner, and so can tell which names exist.
- An email address isn't a name, and nor is anything else with an @ after its first character. An account that already has such a name can log in, but can't be appointed.
- Managers can't change their own role, so a laboratory always has one.
- Accounts can't be renamed or deleted, since records say by name who did what.
- A run's setup can't be edited, and a run can't be deleted. Each run has its own stock and flasks, and doesn't know what another has used.
- A blank isn't a target, so a strength of 0 is refused.
- Targets are refused if one solution could be within tolerance of two of them.
- A target's volume is what has to be left once everything else is made. A reading uses none of it up.
- The stock itself is the standard for a target that it meets.
- A transfer takes one source into one clean flask, in at most 10 draws. It has to give the next solution's number, so a step can't be recorded twice.
- A flask may be overfilled by up to a tenth. More is taken for a typing mistake.
- A correction's amounts are judged as of when the transfer was made. So it's accepted even if the solution or its source has since been poured away.
- A spill or a discard says what was left, so correcting an earlier transfer doesn't change that.
- A correction is refused if a later entry couldn't then have been recorded, with that entry's code. That's `not_enough_left` for a draw or a spill, or `no_free_flask` if a flask was used again that would no longer have been empty. The message names the first such entry, and says that the solution can be rejected instead. A transfer is named by its own entry, even if its amounts come from a later correction.
- A spill can't be corrected.
- Correcting the stock gets `not_a_transfer`, even if it's been rejected.
- A run takes one entry at a time. One that waits 20 seconds for its turn gets 429 `busy`, and isn't recorded.
- A plan sets a pipette to its minimum plus whole steps. A recorded draw can be any volume in its range.
- A plan uses at most two pipette settings in a transfer, and at most 8 new transfers for a target. It favors few steps, low uncertainty and small flasks, and pours a solution away only when it needs the flask.
- The steps are planned again when they can't be taken or would draw from a solution in doubt, and after an unplanned transfer. Otherwise they stay, unless a fresh plan is better, or is as good and a transfer has just become needless, or a solution has just fallen into doubt or been cleared. So a step may ask for a flask to be poured out and rinsed that's already empty.
- A needless transfer is dropped, with any rinse that only served it, and the later solutions are numbered again. That never costs a target.
- The better plan is the one that misses fewer targets, and then the one that spares more of the confirmed standards. Only after a correction, it's next the one that spares more of the unread standards, and then the one with fewer transfers.
- A confirmed standard is only used up if planning around it would miss more targets, even by giving up unread standards or searching more widely. If some have to go, that's asked of each in turn, in the targets' order.
- An unread standard is used up if that lets the quick search reach every target, even if the wider search could have spared it.
- A target is `no_plan_found` whenever the steps would leave it without a standard, even if it has one now.
- A reading is a strength, in the stock's unit. It can't be withdrawn, and is accepted for a solution that's been poured away.
- A solution's latest reading is the one that counts. A passing one vouches for its ancestors. A parent is suspected if two of its branches have failed and nothing from it has passed.
- A rejected solution's failed reading still counts against its parent, and its passing one no longer counts for it.
- A suspect and everything made from it are in doubt. No plan draws from them and none is a standard, but only a person rejects them. The stock is only in doubt if its own reading failed.
- A solution isn't listed as a suspect if it comes from one that's in doubt. So the stock only hides other suspects while its own latest reading has failed. As a shared parent it's listed with them, in order of number.
- A plan that needs a flask may take one whose solution is in doubt. Unless it's empty, that step says to follow the advice on the suspects first.
- Any of the staff can reject a solution. It then counts as poured away, and its flask as free.
- For a target without a limit, routes are compared as if each transfer's errors were independent, so a plan doesn't avoid using a pipette twice. Its uncertainty is reported, and doesn't stop a sign-off however large it is.
- A plan meets each limit, even if that takes more transfers, larger volumes or another pipette. If the plan that a new run would have without its limits meets them all, they cost it none of that plan's targets.
- A plan that would miss a target is searched for more widely, as if each target without a limit had one of 99%. So a new run misses no more targets than it would with those limits.
- A target with a limit counts the same as one without, when there's too little stock or glassware for both.
- To reach a target or meet a limit, a plan may put a standard's strength anywhere within the target's tolerance.
- A slip that would put a standard over its limit has the steps reworked at once. One that the limits can bear changes no more than it would without them.
- Being over a limit only stops a solution from being that target's standard. It can be recorded, its readings count, and a plan may draw from it or pour it away.
- A limit is compared with the exact uncertainty, and one that's equal to it is within it. The figure that's shown is a float, so in a tie its last digit may be over.
- A signed record can't be withdrawn.
- Volumes have up to 4 decimal places and are at most 100,000 mL. Strengths have up to 9, and are at most 1,000,000,000. Names and reasons have up to 200 bytes.
- A setup has at most 16 pipettes, 12 sizes of flask and 20 targets. A run has at most 200 transfers and 2,000 entries, though there's always room for a rejection.
- A guide lists only steps that the run has room for, and sets none aside for readings. A plan that doesn't fit stops as soon as it has reached the most targets that it can. So it doesn't end by making an intermediate or rinsing a flask for a step that's left out.
- An account founds at most 20 laboratories. A laboratory has at most 500 staff and 10,000 runs.
