# Notes

## Open questions
- **What is a reading?** It's taken to be a strength, in the stock's unit, and is compared with the strength that was calculated. If analyzers give only a raw signal, a curve has to be fitted first, and readings could then never point to the stock.
- **How far can a flask be overfilled?** Up to a tenth over its mark is accepted. More is taken for a typing mistake, since later steps would count on liquid that the flask can't hold.
- **Can a record be withdrawn?** Not today. A solution that's found to be wrong after its run was signed off can't be rejected there.

## Rules that must always hold
1. No step draws more than is left in the flask that it draws from, or more than the receiving flask holds.
2. No step uses a pipette outside its range.
3. A solution's strength is the exact fraction that follows from the amounts that were actually recorded.
4. Rejecting a solution also rejects everything made from it, and nothing else.
5. A record is never signed off with a standard that's rejected, off its target, or without a passing reading.
6. What's been recorded is never rewritten, and a signed record never changes.
7. Only a laboratory's own staff see or change its work.

## Other rules
- Anyone can sign up and found a laboratory. A manager can appoint any account by its name, without asking its owner, and so can tell which names exist.
- Managers can't change their own role, so a laboratory always has one.
- Accounts can't be renamed or deleted, since records say by name who did what.
