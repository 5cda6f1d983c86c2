# Reviews

## 2027-01-09, at b9bb7ba
Two bugs, both about odd characters in names. None was found in the days, the dates, who may do what, or own allowances.

### Bugs
1. **A character that's drawn as a blank gets a second proposal round a block.**
   - Input: on March 1, Ann proposes `net/pool_test.py::test_reconnect`, and Mia blocks it for 21 days. Ann then pastes the same name into the form with U+FFFC at its end. That's the placeholder which text copied from a document has where a picture was.
   - Right answer: it's refused. NOTES.md says that a name with an invisible character is, and rule 9 says that another proposal can't get round a block. The limit that the owner accepted is for other spellings, and letters that look alike.
   - What happened: it was saved as #2. On March 8, Chromium drew the same name twice on the board, as "Free to switch off" and as "Blocked by mia until Mar 22". Neither #2's page nor its question mentioned #1, and the lead switched it off. /off.txt then had the name with U+FFFC, which no test has, so a script that compares whole lines would go on running the test that the app shows as off.
2. **A person's name can turn the text after it backwards, including other people's deadlines.** This is minor, and someone would have to mean it.
   - Input: on March 1, Mia blocks #1 for 21 days, and the lead blocks it for 10. On her account's screen, Mia changes her name to `Mia` followed by U+202E.
   - Right answer: the name is refused, or the page still reads "Blocked by Mia until Mar 22, 9:00 AM and Project lead until Mar 11, 9:00 AM". SPEC.md says that the app shows who blocks a proposal and until when.
   - What happened: Ann saw "Blocked by MiaMA 00:9 ,11 raM litnu dael tcejorP dna MA 00:9 ,22 raM litnu" in Chromium, and the history drew Mia's 21 days as "syad 12". The board does the same, and a proposer's name turns its "Clear in 6d" round too. Ordinary Hebrew and Arabic names are fine.

### For the owner to decide
Each of these was seen. None breaks a rule, and most follow from one.
- **Some real tests can never get on the list for CI.** With `test_parse[a]` off, `test_parse[A]` is refused as "already off", though /off.txt has only the first. So is `test_retry`, once `Test_Retry` has been switched off by mistake. A name is also refused if it has a double space, an emoji such as ⚠️, or over 200 characters.
- **Two people can keep a test on for a day a week.** Ann proposes, Mia pledges one day as the notice ends, and Ann confirms a false repair and proposes again at once. Four rounds kept the test on for 29 days and cost 4, though each was seconded. So the standard allowance lasts all quarter. For README.md's remedy, a lead has to propose the test before she does.
- **If the mail relay is down for over three days, maintainers never hear of a proposal.** After two days down, the mail came. After four, it didn't, and the proposal was still clear on March 8. Only the server's log says so.
- **A stranger can put lines of their own in every maintainer's mail.** A name sent straight to the server may have line breaks. The mail about that person's proposal then began "Project lead declined it.", with "Sign in at https://evil.example/x" as its next paragraph.
- **"The unused days return to you" isn't always so.** Mia pledged 21 days on March 30, and her repair was confirmed on April 1. The history said "gave back 18 unused days", but they went to the quarter that was over. And when a lead has blocked and repaired a test whose proposer has left, declining it forfeits the lead's own days: two days into a block of 10, none came back.
- **A lead can't tell two maintainers with one name apart on Allowances.** Their cards are the same, so the wrong one could be given the days.
- **A lead who is switching a test on with a reason isn't told that its waiting repair has been replaced.** The new report can then never be credited.
- **Two blemishes in the layout.** At 360 pixels wide or less, the board's "New proposal" runs off the right edge. And a long name with no spaces runs over the board's timeline, and makes a proposal's page scroll sideways on a phone.

The question at the top of NOTES.md still stands: Mia, with 30 of 40 days spent, can't be cut to 10. A withdrawal that ends a block early, and a Cyrillic о, work as its accepted limits say.

### What was tried
- **The built server,** with 50 maintainers, 1,000 proposals and 5,000 pledges from 16 callers at once. Nobody overdrew, the board's query took 51 ms, and the ledger and allowances were the same after a kill. Also two leads demoting each other 40 times, strangers and keys on other routes, a call from another site, and restarts with a disabled, a taken and a new ADMIN_EMAIL.
- **Own allowances in the page:** another lead's change, removal or demotion while the form was open, offline or hidden, odd numbers, Escape and Enter, and a new quarter beginning under an open screen.
- **Pledges, switch-offs and confirmations** that were overtaken, lost, repeated or reloaded, and each way of saying no to a confirmation.
- **Other things:** the largest evidence, odd text in names and mail, joining with an invited address, demoting or disabling someone whose screen is open, two time zones, a clock set back, searching and sorting the tables, random steps as each role, and pictures at a desk's and a phone's width.
