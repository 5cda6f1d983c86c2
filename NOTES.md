# Notes

## Open questions
None.

## Rules that always hold
Who may do what:
- A visitor sees nothing until they sign in. Anyone may join, as a contributor.
- A contributor sees every proposal, block and allowance, and may propose switching a test off, or second someone else's open proposal. They also see which tests are off, may report a repair of one, and make and revoke their own keys.
- A proposer may edit their evidence, withdraw their proposal until it's seconded, and confirm a repair or send it back while the proposal is open. A seconder gets none of these powers.
- A maintainer may also block a proposal, and report the repair that they promised.
- A project lead is a maintainer who may also switch a test off, decline a proposal, judge a repair of a test that's off, switch a test back on, change the settings, give, change or remove someone's own allowance, and manage people. Only a lead sees email addresses.
- A script that has a key may read the list of the tests that are off, and nothing else.

What never happens:
1. No test is switched off before its notice period and every block have ended, or by anyone but a lead.
2. A block that's saved before the lead acts always stops the removal. One that comes after is refused, and costs nothing.
3. Nobody's blocks cost more days in a quarter than their allowance, which is their own if they have one, and otherwise the standard one. So an allowance is never cut or removed to below what's been spent this quarter.
4. Only a maintainer blocks, and only with their own days.
5. Nobody can delete a block, shorten it or hand it to someone else.
6. Only the proposer judges a repair while the proposal is open, and only a lead once the test is off. Nobody judges their own.
7. Only whole unused days come back, once, when the proposal closes. Nobody gives days back to themselves, and nobody else's are kept from them.
8. A proposal's test, proposer and notice period never change, and a closed proposal stays as it was closed, even when its test is back on.
9. A test's name has one open proposal at most, so that another can't get round a block.
10. A proposal's history is never rewritten.
11. No block holds a proposal for time that wasn't paid for. It starts when it's saved, or when its owner's running block on that proposal ends.
12. Nobody can flood a proposal's history. Each person may edit its evidence 20 times in 24 hours, and report a repair of it 20 times.
13. Once a proposal is seconded, only a lead's decision or a confirmed repair closes it. Of a second and a withdrawal, the one that's saved first wins, and the other is refused.
14. A proposal has one seconder at most, who isn't its proposer. A second is never taken back or handed on, even if its maker is disabled.
15. A second never changes when a proposal is clear, or anybody's days. It holds up no pledge, confirmation or decision of a lead.
16. Cancel saves nothing.
17. The list for CI names exactly the tests that are off, each once, and never one with an open proposal. It's never out of date.
18. Only a lead switches a test back on, and it goes off again only by a new proposal that's clear. A test that's off can't be proposed.
19. Nothing that follows a switch-off changes anybody's days.
20. A key is shown once, and only its owner can list or revoke it. Without a session or a working key, nobody gets a name from the list.
21. Only a lead gives, changes or removes an allowance.
22. Changing one person's allowance changes nobody else's days, and never changes when a proposal is clear.
23. No invitation works once its sender has been disabled or has stopped being a lead. The exception is one in older data, which doesn't say who sent it.
24. Nobody's name changes the text around it, on a page or in a mail.

## Other rules that a user would notice
- A day is 24 hours, and one that has begun is spent. Quarters are calendar quarters in UTC, and days left over don't carry on.
- A block's days begin when it's saved, even during the notice period. Different maintainers' blocks run side by side, and don't add up.
- A block is paid for by the quarter in which it was pledged. Unused days go back to that quarter, so they're no use once it's over.
- A maintainer may block their own proposal. They're warned first, since nobody can confirm their repair.
- A maintainer who blocks again while their block is running extends it. A block stands even if its owner is demoted or disabled, and someone who is demoted can still report their repair.
- Test names are compared without regard to case, or to spaces at either end. A name is refused if it has a double space, an unusual space or an invisible character, which includes the joiners in some emoji and Persian words, and whatever Unicode means as a blank or a filler, such as U+FFFC. A name that was saved with one stays as it is.
- A person's name is refused, on joining, inviting and renaming, if it has a line break, a control character or one of Unicode's invisible marks of direction. Joiners are allowed. An older name is shown and mailed with a space in place of those, or as "Someone" if it has nothing else.
- Someone who proposes a test that's already open gets a link to that proposal, and is told that they can second it, if they can.
- The page asks before it saves a second. A proposal's page names its seconder, its history records the second, and its proposer is told why they can't withdraw it.
- A test can be proposed again once its proposal has closed, unless it's off. It gets a new notice period, no blocks and no seconder. Whoever withdrew it has to wait a week. Someone who proposes a test that's off gets a link to the proposal that switched it off.
- A repair has to be reported before it can be confirmed. Reporting one doesn't stop the clock or hold up a removal, but the lead is warned.
- If the proposer never answers, the block runs out as pledged. Nobody can confirm in their place while the proposal is open, but the lead sees the waiting repair and can decline the proposal.
- Confirming a repair of an open proposal closes it, so the other maintainers who blocked it get their unused days back too.
- Unused days also come back when a proposal is withdrawn or declined, or a contributor could drain an allowance by proposing and withdrawing. Whoever closes it gets none of their own back, even by confirming someone else's repair.
- Allowances lists only those who can block now, so nobody who is disabled or only invited. The ledger keeps everyone's pledges.
- The notice period starts at 7 days and the standard allowance at 21, and a lead can set either from 1 to 90. A new notice period is only for new proposals. A new standard allowance applies at once to everyone who has none of their own, and can't be below what one of them has spent this quarter, even one who can no longer block.
- On Allowances, a lead can give anyone who is listed, themselves included, their own allowance of 1 to 90 days, change it, or remove it, which puts them back on the standard one. Each takes effect at once and mails nobody, and is refused if it would leave them less than they've spent this quarter.
- An own allowance lasts from quarter to quarter, and through a change of role or being disabled, though it can't be changed or removed while its owner isn't listed. It's marked as their own even if it equals the standard one. In older data nobody has one.
- If another lead has changed someone's own allowance since a lead opened it, even by changing it back, the save is refused once and shows what it is now. A pledge or a new standard allowance doesn't put the form out of date.
- Every maintainer is emailed about a new proposal. After that, its proposer, blockers and seconder hear of each block, second, repair and closing. Anyone can turn their own mail off.
- An invitation belongs to whoever sent it last. When a lead is disabled or loses that role, each of theirs that hasn't been accepted is withdrawn, and restoring the lead doesn't bring it back. Accounts that were accepted keep their roles, so whoever removes a lead is told to look through People.
- Nobody can make more than 20 proposals in 24 hours.
- The board gives the date and time of day at which each running block ends. A bar with no room for a label that can be read has none.
- A test is off just when its latest proposal ended in a switch-off, and no lead has switched it back on since. So in older data, a later proposal overrides a switch-off, and the earlier proposal takes no more repairs.
- The Off screen lists the tests that are off, longest off first, with the whole days that each has been off and its waiting repairs. /off.txt is in order of proposal number, with each name as its proposal spells it, less any spaces at either end.
- A key ends for good when it's revoked, when its owner is disabled, and when they change or reset their password. Each person can hold 100.
- A new key's secret stays on the screen until that key ends, its owner makes another there, or they leave the screen.
- The question before a switch-off says that the test will join the list.
- While a test is off, anyone may report a repair of it, which replaces their waiting one. A repair that was waiting at the switch-off still is. Reports from before and after it count towards the same daily limit.
- A lead's board shows other people's waiting repairs of tests that are off. A lead sends one back with a reason, or confirms it, which switches the test back on and credits the repairer. The page asks first, and a report that has been replaced meanwhile has to be seen first.
- A lead can also switch a test back on with just a reason, which credits nobody. They have to have seen how many repairs are waiting, and afterwards none is.
- A proposal whose test is back on still counts as switched off. Its page and the Closed screen add when the test came back on, and whose repair it was.
- While a test is off, a report that replaces its maker's waiting one mails nobody, even if that one dates from before the switch-off. Any other is mailed to the leads, the proposer, the seconder and the blockers.
- Sending such a repair back, and switching the test back on, are mailed to the proposer, the seconder, the blockers and those whose repair was waiting.

## Limits that the owner has accepted
- A block ends with its proposal. If a blocked proposal is withdrawn or declined and the test is proposed again, the test can go off before the block would have ended. The block's owner is mailed and can block again, but not if their days went back to last quarter and this quarter's are spent.
- Names match by spelling. Another way to write a test's path, or a Cyrillic о for a Latin o, makes another proposal that the first's blocks don't hold, so the lead has to notice.
- What a font draws can't be known. A character that Unicode means to be seen, or hasn't assigned, is accepted in a test's name even if some font draws it as a blank.
- An account counts as a person, though anyone can join again and take any name, even "Project lead". So a maintainer can propose from another account and confirm their own repair, and many accounts can crowd the board.
- Two tests whose names differ only in case count as one.
- A block on a test doesn't hold a proposal for its whole file.
- Mail that can't be sent for three days is given up, and the notice still runs.
- A history shows people's names as they are now.
