# Reviews

## 2027-01-09, at b9bb7ba
Two bugs, both about odd characters in names. None was found in the days, the dates, who may do what, or own allowances.

### Bugs
1. **A character that's drawn as a blank gets a second proposal round a block.**
   - Input: on March 1, Ann proposes `net/pool_test.py::test_reconnect`, and Mia blocks it for 21 days. Ann then pastes the same name into the form with U+FFFC at its end. That's the placeholder which text copied from a document has where a picture was.
   - Right answer: it's refused. NOTES.md says that a name with an invisible character is, and rule 9 says that another proposal can't get round a block. The limit that the owner accepted is for other spellings, and letters that look alike.
   - What happened: it was saved as #2. On March 8, Chromium drew the same name twice on the board, as "Free to switch off" and as "Blocked by mia until Mar 22". Neither #2's page nor its question mentioned #1, and the lead switched it off. /off.txt then had the name with U+FFFC, which no test has, so a script that compares whole lines would go on running the test that the app shows as off.
2. **A person's name can turn the text after it backwards, including other people's deadlines.** This is minor, and someone would have to mean it.
   - Input: on March 1, Mia blocks #1 for 21 days, and the lead blocks it for 10. On her account's screen, Mia changes her name to `Mia` followed by U+202E.
   - Right answer: the name is refused, or the page still reads "Blocked by Mia until Mar 22, 9:00 AM and Project lead until Mar 11, 9:00 AM". SPEC.md says that the app shows who blocks a proposal and until when.
   - What happened: Ann saw "Blocked by MiaMA 00:9 ,11 raM litnu dael tcejorP dna MA 00:9 ,22 raM litnu" in Chromium, and the history drew Mia's 21 days as "syad 12". The board does the same, and a proposer's name turns its "Clear in 6d" round too. Ordinary Hebrew and Arabic names are fine.

### For the owner to decide
Each of these was seen. None breaks a rule, and most follow from one.
- **Some real tests can never get on the list for CI.** With `test_parse[a]` off, `test_parse[A]` is refused as "already off", though /off.txt has only the first. So is `test_retry`, once `Test_Retry` has been switched off by mistake. A name is also refused if it has a double space, an emoji such as ⚠️, or over 200 characters.
- **Two people can keep a test on for a day a week.** Ann proposes, Mia pledges one day as the notice ends, and Ann confirms a false repair and proposes again at once. Four rounds kept the test on for 29 days and cost 4, though each was seconded. So the standard allowance lasts all quarter. For README.md's remedy, a lead has to propose the test before she does.
- **If the mail relay is down for over three days, maintainers never hear of a proposal.** After two days down, the mail came. After four, it didn't, and the proposal was still clear on March 8. Only the server's log says so.
- **A stranger can put lines of their own in every maintainer's mail.** A name sent straight to the server may have line breaks. The mail about that person's proposal then began "Project lead declined it.", with "Sign in at https://evil.example/x" as its next paragraph.
- **"The unused days return to you" isn't always so.** Mia pledged 21 days on March 30, and her repair was confirmed on April 1. The history said "gave back 18 unused days", but they went to the quarter that was over. And when a lead has blocked and repaired a test whose proposer has left, declining it forfeits the lead's own days: two days into a block of 10, none came back.
- **A lead can't tell two maintainers with one name apart on Allowances.** Their cards are the same, so the wrong one could be given the days.
- **A lead who is switching a test on with a reason isn't told that its waiting repair has been replaced.** The new report can then never be credited.
- **Two blemishes in the layout.** At 360 pixels wide or less, the board's "New proposal" runs off the right edge. And a long name with no spaces runs over the board's timeline, and makes a proposal's page scroll sideways on a phone.

The question at the top of NOTES.md still stands: Mia, with 30 of 40 days spent, can't be cut to 10. A withdrawal that ends a block early, and a Cyrillic о, work as its accepted limits say.

### What was tried
- **The built server,** with 50 maintainers, 1,000 proposals and 5,000 pledges from 16 callers at once. Nobody overdrew, the board's query took 51 ms, and the ledger and allowances were the same after a kill. Also two leads demoting each other 40 times, strangers and keys on other routes, a call from another site, and restarts with a disabled, a taken and a new ADMIN_EMAIL.
- **Own allowances in the page:** another lead's change, removal or demotion while the form was open, offline or hidden, odd numbers, Escape and Enter, and a new quarter beginning under an open screen.
- **Pledges, switch-offs and confirmations** that were overtaken, lost, repeated or reloaded, and each way of saying no to a confirmation.
- **Other things:** the largest evidence, odd text in names and mail, joining with an invited address, demoting or disabling someone whose screen is open, two time zones, a clock set back, searching and sorting the tables, random steps as each role, and pictures at a desk's and a phone's width.

## 2027-01-09, a second review, at eafcd7a
Three minor bugs, none of which touches the days, the dates or who may do what. The code is the same as in the review above, so its two bugs are still there.

### Bugs
1. **Under README.md's `stet run --watch`, a mailed link opens a blank page.** The built server and plain `stet run` are fine.
   - Input: start the app by README.md's first command, with no mail settings. Invite a maintainer, and open the link that's printed.
   - Right answer: the form "Choose a password". README.md gives this as the way to try the app, and the link is how an invitation is accepted.
   - What happened: the link was `http://127.0.0.1:8080/reset#…`, while the app is on 8081. Chromium showed a blank page, with no message, on both of two runs. With the port changed to 8081 by hand, the same link worked.
2. **Revoking one key wipes another key's secret from the screen.**
   - Input: Ann has a key "old". To replace it, she makes "new", and revokes "old" before she has copied the new secret.
   - Right answer: the secret of "new" stays. It's shown only once, and the question that she answered was only about "old".
   - What happened: it vanished. "new" is still listed and works, but she can't get its secret, and her CI has no key until she makes a third.
3. **The page tells someone to copy a key that has ended.**
   - Input: Ann makes a key, and then changes her password on the same screen.
   - Right answer: the secret goes, or is marked as ended, since a new password ends her keys.
   - What happened: the key left the list, but its secret stayed under "Copy this key now. It won't be shown again." With it, /off.txt gave 401.

### For the owner to decide
Each of these was seen, and none clearly breaks a rule.
- **A lead's invitations outlast the lead.** One invited a spare address of theirs as a lead, and was then disabled. The link still worked, and the new account enabled the old one again. So whoever removes a lead also has to look through People for invitations.
- **A test can be switched off inside something larger.** With `net/pool_test.py::test_reconnect` blocked for 21 days, `net/pool_test.py` was proposed, and was on /off.txt eight days later. A CI that takes a file's name would skip the blocked test. The accepted limit speaks only of other spellings.
- **Reports of repairs can flood the mail.** Each goes to the leads and to everyone else whose repair is waiting, so it grows with the square of the accounts. 100 new accounts made their 20 reports on one test that's off. The relay had 40,000 mails in about three minutes, 600 of them for the lead, and more were coming. The limit is for each proposal, so one account can also mail each lead 20 times a day for every test that's off.
- **A new name changes what the history says.** Mia blocked #1 and renamed herself Omar, and its history then read "Omar blocked the proposal". Nothing shows the earlier name. Rule 10 says that a history is never rewritten, though anyone may take any name.
- **Three blemishes in wording.** Once a lead has sent back the only repair of a test that's off, its page says "Nobody has reported a repair", beside a history that shows one. A deadline has no year, so after 13 months the board still says "Clear since Mar 11". And a link of 269 characters, most of them Cyrillic, was refused as being over 500.

For whoever fixes the first review's bug 1: a test's name may also end in U+1D159, U+16FE4, U+13441 or U+13442, which Unicode means as blanks or fillers. This machine has no font for them and drew boxes, so I didn't see them hide.

### What was tried
- **Mail, through a real SMTP relay:** busy, unknown and slow addresses among good ones, a kill with mail queued, odd and long subjects, missing settings, and a SITE_URL with a slash or a path. Nobody held up anyone else, and a busy mailbox got its mail five minutes later.
- **The data folder:** cut short, damaged, missing, reached through a link, and opened by two servers. Each either worked or was refused with a reason.
- **Chromium against the built server:** a session that ends under a pledge, with the same person or another signing in; Back during a confirmation; a report that's replaced, sent back or withdrawn under a dialog; two tabs on the evidence and the settings; the mail switch while offline; markup and control characters in evidence; odd links and addresses; six languages and time zones; and dark mode.
- **Accounts and keys:** joining by the form, taken and disabled addresses, old reset links, other paths and methods for /off.txt, and 2,000 reads of it after 1,500 with wrong keys.
- **Size, in Chromium:** a board of 1,000 proposals drew in 1 s, and a history of 2,000 reports in 3 s.
- **Not tried: backups.** `stet release` passed, but this machine lacks the tools for `--verify` and `stet deploy docker`, so there was no out/backup.
