# Notes

## Open questions
None.

## Rules that must always hold
1. No step draws more than is left in the flask that it draws from, or more than the receiving flask holds.
2. No step uses a pipette outside its range.
3. A solution's strength is the exact fraction that follows from the amounts that were actually recorded, as last corrected.
4. Rejecting a solution also rejects everything made from it, and nothing else.
5. A record is never signed off with a standard that's rejected, in doubt, off its target, over its target's limit on uncertainty, or without a passing reading.
6. What's been recorded is never rewritten, and a signed record never changes, even when the program does. A correction is an entry of its own.
7. Only a laboratory's own staff see or change its work.
8. A run's solutions change only as its entries say.
9. The steps in a guide have been rehearsed on the bench as it is now, and each can be recorded if they're taken in order.
10. A record shows every reading that was recorded for each solution, in order, and no others, unless it was signed before records had `readings`.
11. If a guide's steps are recorded as written, the record then has the very figures and standards that the guide expected.
12. A target that isn't `no_plan_found` has a standard within its limit once the steps are done.
13. After a correction, every solution has the very figures and verdicts that it would have had if the right amounts had been typed at first.
14. A record shows every correction of each solution, in order, with the amounts that it replaced.
15. Every unrejected solution in doubt is a listed suspect, or comes from a listed suspect that's itself in doubt.
16. Every transfer that the guide asks for makes a standard that it expects, or an ancestor of one. Steps that an earlier release saved are exempt until the run's next entry.
17. After a correction, the steps are never worse than a fresh plan for the corrected bench.

## Other rules

### Accounts and laboratories
- Anyone can sign up and found a laboratory. A manager appoints an account by its name, and so can tell which names exist.
- An email address isn't a name, and nor is anything else with an @ after its first character. An account that already has such a name can log in, but can't be appointed.
- Managers can't change their own role, so a laboratory always has one.
- Accounts can't be renamed or deleted, since records say by name who did what.

### Runs and targets
- Each run has its own stock and flasks, and doesn't know what another has used.
- A target is refused if its strength is 0, or if one solution could be within tolerance of both it and another.
- A target's volume is what has to be left once everything else is made. A reading uses none of it up.
- The stock itself is the standard for a target that it meets.
- A target without a limit can be signed off however large its uncertainty is.
- A limit is compared with the exact uncertainty, and one that's equal to it is within it. The figure that's shown is a float, so in a tie its last digit may be over.
- Being over a limit only stops a solution from being that target's standard. It can be recorded, its readings count, and a plan may draw from it or pour it away.

### Entries
- A run takes one entry at a time. One that waits 20 seconds for its turn gets 429 `busy`, and isn't recorded.
- A transfer takes one source into one clean flask, in at most 10 draws.
- A reading can't be withdrawn, and is accepted for a solution that's been poured away.
- Any of the staff can reject a solution. It then counts as poured away, and its flask as free.
- A correction's amounts are judged as of when the transfer was made, even if the solution or its source has since been poured away, and a later spill or discard still leaves what it said. A later entry contradicts it with `not_enough_left` if it's a draw or a spill that would lack liquid, or with `no_free_flask` if it used a flask that would no longer have been empty. The first such entry is named, and a transfer is named by its own entry even if its amounts come from a later correction. Correcting the stock gets `not_a_transfer` even if it's been rejected.

### Suspects
- A passing reading vouches for the solution's ancestors. A parent is suspected if two of its branches have failed and nothing from it has passed. A rejected solution's failed reading still counts against its parent, and its passing one no longer counts for it.
- A suspect and everything made from it are in doubt, but the stock only is if its own reading failed. No plan draws from a solution in doubt, and only a person rejects it.
- A solution isn't listed as a suspect if it comes from one that's in doubt. So as a shared parent, the stock is listed with the other suspects, in order of number.

### Plans
- A plan sets a pipette to its minimum plus whole steps, though a recorded draw can be any volume in its range. It uses at most two settings in a transfer, and at most 8 new transfers for a target.
- A plan favors few steps, low uncertainty and small flasks. To reach a target or meet a limit, it may take more transfers, larger volumes or another pipette, and put a strength anywhere within the target's tolerance. For a target without a limit, it takes each transfer's errors to be independent, and so doesn't avoid using a pipette twice.
- A fresh plan pours a solution away only when it needs the flask. If that solution is in doubt and isn't empty, the step says to follow the advice on the suspects first.
- The better plan is the one that misses fewer targets, with or without limits, and then the one that spares more of the confirmed standards. Only after a correction, it's next the one that spares more of the unread standards, and then the one with fewer transfers.
- A plan comes first from a quick search, which ignores the limits. One that would miss a target is searched for under the limits, and then more widely, as if each target without a limit had one of 99%. So a new run misses no more targets than it would with those limits.
- If the plan that a run would have without its limits meets them all, it's kept. There are three exceptions, and none costs a new run any of that plan's targets.
  - If the quick search misses a target, a plan that's found under the limits is taken instead when it reaches every target, or all of that plan's targets and more.
  - Once a standard is confirmed, such a plan is also taken if it misses fewer targets, even other ones, or if it misses no more and spares a confirmed standard. It then wins a tie with the wider search too.
  - Once a transfer has been recorded, the wider search is only made under the limits, so a plan that it would have found without them can be lost.
- A plan spares the standards on the bench, unless that would miss more targets. An unread standard is used up if that lets the quick search reach every target, even if the wider search could have spared it. A confirmed standard is only used up if planning around it would miss more targets, even by giving up unread standards or searching more widely. If some have to go, that's asked of each in turn, in the targets' order.
- The steps are planned again when they can't be taken or would draw from a solution in doubt, and after an unplanned transfer. Otherwise any needless transfer is dropped, with any rinse that only served it, and the later solutions are numbered again, which never costs a target. The rest stay unless a fresh plan is better, as it may be once a slip would put a standard off its target or over its limit. A fresh plan that's only as good replaces them if a transfer has just become needless, or a solution has just fallen into doubt or been cleared. So a step may ask for a flask to be poured out and rinsed that's already empty.

### Sizes
- Volumes have up to 4 decimal places and are at most 100,000 mL. Strengths have up to 9, and are at most 1,000,000,000. Names and reasons have up to 200 bytes.
- A setup has at most 16 pipettes, 12 sizes of flask and 20 targets. A run has at most 200 transfers and 2,000 entries, though there's always room for a rejection.
- A guide lists only steps that the run has room for, and sets none aside for readings. A plan that doesn't fit stops as soon as it has reached the most targets that it can. So it doesn't end by making an intermediate or rinsing a flask for a step that's left out.
- An account founds at most 20 laboratories. A laboratory has at most 500 staff and 10,000 runs.
