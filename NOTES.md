# Notes

## Open questions
There are none.

## Rules that always hold
Who may do what:
- A visitor sees nothing until they sign in. Anyone may join, as a contributor.
- A contributor sees every proposal, block and allowance, and may propose switching a test off, or second someone else's open proposal.
- A proposer may edit their evidence, withdraw their proposal until it's seconded, and confirm a repair or send it back. A seconder gets none of these powers.
- A maintainer may also block a proposal, and report the repair that they promised.
- A project lead is a maintainer who may also switch a test off, decline a proposal, change the settings and manage people. Only a lead sees email addresses.

What never happens:
1. No test is switched off before its notice period and every block have ended, or by anyone but a lead.
2. A block that's saved before the lead acts always stops the removal. One that comes after is refused, and costs nothing.
3. Nobody's blocks cost more days in a quarter than their allowance.
4. Only a maintainer blocks, and only with their own days.
5. Nobody can delete a block, shorten it or hand it to someone else.
6. Only the proposer confirms a repair, and never one of their own.
7. Only whole unused days come back, once, when the proposal closes. Nobody gives days back to themselves, and nobody else's are kept from them.
8. A proposal's test, proposer and notice period never change, and a closed proposal stays as it was closed.
9. A test's name has one open proposal at most, so that another can't get round a block.
10. A proposal's history is never rewritten.
11. No block holds a proposal for time that wasn't paid for. It starts when it's saved, or when its owner's running block on that proposal ends.
12. Nobody can flood a proposal's history. Each person may edit its evidence 20 times in 24 hours, and report a repair of it 20 times.
13. Once a proposal is seconded, only a lead's decision or a confirmed repair closes it. Of a second and a withdrawal, the one that's saved first wins, and the other is refused.
14. A proposal has one seconder at most, who isn't its proposer. A second is never taken back or handed on, even if its maker is disabled.
15. A second never changes when a proposal is clear, or anybody's days. It holds up no pledge, confirmation or decision of a lead.
16. Cancel saves nothing.

## Other rules that a user would notice
- A day is 24 hours, and one that has begun is spent. Quarters are calendar quarters in UTC, and days left over don't carry on.
- A block's days begin when it's saved, even during the notice period. Different maintainers' blocks run side by side, and don't add up.
- A block is paid for by the quarter in which it was pledged. Unused days go back to that quarter, so they're no use once it's over.
- A maintainer may block their own proposal. They're warned first, since nobody can confirm their repair.
- A maintainer who blocks again while their block is running extends it. A block stands even if its owner is demoted or disabled, and someone who is demoted can still report their repair.
- Test names are compared without regard to case, or to spaces at either end. A name is refused if it has a double space, an unusual space or an invisible character, which includes the joiners in some emoji and Persian words.
- Someone who proposes a test that's already open gets a link to that proposal, and is told that they can second it, if they can.
- The page asks before it saves a second. A proposal's page names its seconder, its history records the second, and its proposer is told why they can't withdraw it.
- A test can be proposed again once its proposal has closed, with a new notice period, no blocks and no seconder. Whoever withdrew it has to wait a week.
- A repair has to be reported before it can be confirmed. Reporting one doesn't stop the clock or hold up a removal, but the lead is warned.
- If the proposer never answers, the block runs out as pledged. Nobody can confirm in their place, but the lead sees the waiting repair and can decline the proposal.
- Confirming a repair closes the proposal, so the other maintainers who blocked it get their unused days back too.
- Unused days also come back when a proposal is withdrawn or declined, or a contributor could drain an allowance by proposing and withdrawing. Whoever closes it gets none of their own back, even by confirming someone else's repair.
- Allowances lists only those who can block now, so nobody who is disabled or only invited. The ledger keeps everyone's pledges.
- The notice period starts at 7 days and the allowance at 21, and a lead can set either from 1 to 90. A new notice period is only for new proposals. A new allowance applies to every maintainer at once, and can't be below what someone has spent this quarter.
- Every maintainer is emailed about a new proposal. After that, its proposer, blockers and seconder hear of each block, second, repair and closing. Anyone can turn their own mail off.
- Nobody can make more than 20 proposals in 24 hours.
- The board gives the date and time of day at which each running block ends. A bar with no room for a label that can be read has none.

## Limits that the owner has accepted
- A block ends with its proposal. If a blocked proposal is withdrawn or declined and the test is proposed again, the test can go off before the block would have ended. The block's owner is mailed and can block again, but not if their days went back to last quarter and this quarter's are spent.
- Names match by spelling. Another way to write a test's path, or a Cyrillic о for a Latin o, makes another proposal that the first's blocks don't hold, so the lead has to notice.
- An account counts as a person, though anyone can join again and take any name, even "Project lead". So a maintainer can propose from another account and confirm their own repair, and many accounts can crowd the board.
