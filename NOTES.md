# Notes
These add to SPEC.md and README.md.

## Rules that always hold
Who may do what:
- A visitor sees nothing until they sign in. Anyone may join, as a contributor.
- A contributor sees every proposal, block and allowance, and which tests are off. They may propose a test, second someone else's open proposal, report a repair of a test that's off, and make keys.
- A proposer may edit their evidence and judge repairs while the proposal is open, and withdraw it until it's seconded. A seconder gets none of these powers.
- A maintainer may also block a proposal, and report the repair that they promised.
- A project lead is a maintainer who may also switch a test off or back on, decline a proposal, judge a repair of a test that's off, change the settings and allowances, and manage people, including other leads. Only a lead sees email addresses.

What never happens:
1. No test goes off except by a lead's switch-off of a clear proposal, even if it has been off before. A block that's saved first stops the switch-off. One that comes after is refused, and costs nothing.
2. A test's name has one open proposal at most, and none while it's off.
3. A proposal's test, proposer and notice period never change. A closed proposal stays as it was closed, even when its test is back on.
4. Nobody blocks with someone else's days, and nobody deletes, shortens or hands on a block. A block starts when it's saved, or when its owner's running block on that proposal ends, so it holds no time that wasn't paid for.
5. Nobody's blocks cost more in a quarter than their allowance, which is their own if they have one, and otherwise the standard one. So no change may leave anyone an allowance below what they've spent this quarter, even if they can no longer block. Changing one person's affects nobody else's days, and no proposal's dates.
6. Whole unused days go back once, when a proposal closes, however it closes. The person who closes it gets none of their own, and nobody else's are kept from them. Nothing that follows a switch-off changes anybody's days.
7. Nobody judges their own repair.
8. A proposal has one seconder at most, and for good, even if they're disabled. After that, only a lead's decision or a confirmed repair closes it, so of a second and a withdrawal, the first to be saved wins. A second changes no date and nobody's days, and holds up no pledge, confirmation or lead's decision.
9. A history is never rewritten or flooded. In 24 hours, a person may edit a proposal's evidence 20 times and report a repair of it 20 times, whether before or after a switch-off.
10. The list for CI names exactly the tests that are off, each once, and is never out of date.
11. Nobody reads that list without a session or a working key. A key opens nothing else and is shown once, and only its owner can list or revoke it.
12. No invitation works once whoever sent it last has been disabled or has stopped being a lead, even if they're restored. The exception is one in older data, which doesn't say who sent it.
13. Nobody's name changes the text around it, on a page or in a mail.
14. Cancel saves nothing.

## Other rules that a user would notice
### Proposals
- The notice period starts at 7 days, and a lead can set it from 1 to 90. That's only for new proposals.
- Nobody can make more than 20 proposals in 24 hours.
- A test that's on can be proposed again once its proposal has closed, with a new notice period, no blocks and no seconder. Whoever withdrew it has to wait a week.
- Someone who proposes a test that's open or off gets a link to that proposal, and is told if they can second it.
- The page asks before it saves a second. The proposal's page and history then name the seconder, and its proposer is told why they can't withdraw.

### Blocks and allowances
- A day is 24 hours, and one that has begun is spent. Quarters are calendar quarters in UTC, and days left over don't carry on.
- A block's days run even during the notice period. Different maintainers' blocks run side by side, and a maintainer who blocks again extends their running block.
- A block is paid for by the quarter in which it was pledged. Unused days go back to that quarter, so they're no use once it's over.
- A block stands even if its owner is demoted or disabled, and someone who is demoted can still report their repair.
- A maintainer may block their own proposal, after a warning that nobody can confirm their repair.
- The board gives the date and time of day at which each running block ends. A bar with no room for a readable label has none.
- The standard allowance starts at 21 days. Any allowance is from 1 to 90, and a change to one applies at once.
- Allowances lists only those who can block now, though its ledger keeps everyone's pledges. A lead can give, change or remove the own allowance of anyone who is listed, themselves included. It lasts through new quarters, a change of role or being disabled, and is marked as their own even if it equals the standard one.
- If another lead has changed someone's own allowance since a lead opened it, even by changing it back, the save is refused once and shows what it is now. A pledge or a new standard allowance doesn't have that effect.

### Repairs, and tests that are off
- A repair has to be reported before it can be confirmed, and a new report replaces its maker's waiting one. A report that has been replaced has to be seen before it's judged. Sending one back takes a reason.
- A report doesn't stop the clock or hold up a switch-off, but the lead is warned of it. If the proposer never answers, the block runs out as pledged, or a lead can decline the proposal.
- Confirming a repair closes an open proposal. If the test is off, it switches the test back on and credits the repairer.
- The question before a switch-off says that the test will join the list. A repair that was waiting then goes on waiting, and a lead's board shows other people's.
- A lead can also switch a test back on with just a reason, which credits nobody. They have to have seen how many repairs are waiting, and afterwards none is.
- A proposal whose test is back on counts as switched off. Its page and the Closed screen add when the test came back on, and whose repair it was.
- Only a test's latest proposal can keep it off. So in older data, a later proposal overrides a switch-off, and the earlier one takes no more repairs.
- The Off screen lists the longest off first, with its whole days off and its waiting repairs. /off.txt is in order of proposal number, with each name as its proposal spells it, less any spaces at either end.

### Mail
- Every maintainer hears of a new proposal. After that, its proposer, seconder and blockers, and anyone whose repair is waiting, hear of each block, second, report, sending back, closing and switch-on.
- While a test is off, a report goes to the leads too, but not to other reporters. One that replaces its maker's waiting report, however old, then mails nobody.
- Nobody is mailed about their own deed, an edit to the evidence or a change of allowance. Anyone can turn their own mail off.

### Names, people and keys
- Test names are compared without regard to case, or to spaces at either end. A new one is refused if it has a double space, an unusual space or an invisible character. That includes the joiners in some emoji and Persian words, and whatever Unicode means as a blank or a filler, such as U+FFFC.
- A person's name is refused if it has a line break, a control character or an invisible mark of direction, though joiners are allowed. An older name is shown and mailed with a space in place of those, or as "Someone" if it has nothing else.
- An invitation's link works for a week, and inviting someone again sends a new one. Someone who is invited can't join by the form, and an address that has an account can't be invited.
- Accounts that a removed lead let in keep their roles, so whoever removes a lead is told to look through People.
- Each person can hold 100 keys. A key ends for good when it's revoked, or when its owner is disabled or gets a new password. Its secret stays on the screen until it ends, its owner makes another there, or they leave the screen.

## Limits that the owner has accepted
- A block ends with its proposal. If that's withdrawn or declined and the test is proposed again, the test can go off before the block would have ended. The block's owner is mailed and can block again, but not if their days went back to last quarter and this quarter's are spent.
- Two people can close even a seconded proposal by confirming a false repair. The remedy is for a lead to propose the test, since only the proposer confirms a repair of an open proposal.
- An account counts as a person, though anyone can join again and take any name, even "Project lead". So a maintainer can propose from another account and confirm their own repair, and many accounts can crowd the board.
- Names match by spelling. Another way to write a test's path, a Cyrillic о for a Latin o, or the name of its whole file makes another proposal that the first's blocks don't hold, so the lead has to notice. Two tests whose names differ only in case count as one.
- A character that Unicode means to be seen, or hasn't assigned, is accepted in a test's name even if some font draws it as a blank.
- Mail that can't be sent for three days is given up, and the notice still runs.
- A history shows people's names as they are now.
