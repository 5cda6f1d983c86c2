# Reprieve

A veto with a deadline. Contributors propose switching off tests that fail at random. A maintainer can block a proposal only by promising a repair and pledging days from their allowance for the quarter, and gets the unused days back if the proposer confirms the repair early. The board shows who is blocking what and until when, and what the project lead is free to switch off. The app keeps a list of the tests that are off for your CI to read, and doesn't touch your repository. Anyone can report a repair of a test that's off, and a lead can switch it back on. NOTES.md has the rules.

Maintainers get the standard allowance, which is in the settings, unless a lead has given them their own on the Allowances screen. Neither kind can be cut below what's been spent of it this quarter.

Anyone but its proposer can second a proposal, which then can't be withdrawn. So people can't keep a test on for nothing by taking turns to propose it and withdraw. Two people can still close a proposal by confirming a false repair. The remedy is for a lead to propose the test, since only the proposer can confirm a repair while a proposal is open.

    ADMIN_EMAIL=you@example.com ADMIN_PASSWORD=… stet run --watch
    stet test

Open http://127.0.0.1:8081 and sign in as the lead. Anyone else can join as a contributor, with a code that's mailed to them, which `stet run` prints. A lead gives roles on the People screen, and can demote or disable any other lead. Both commands need Node 22.15 or later, and the tests of the timeline's labels need Chromium.

The server is in src/, the page in site/, and what both use in share/. Start reading at src/rows.stet, src/rules.stet and src/access.stet.

## The list for CI
Make a key on your account's screen, and put it in REPRIEVE_KEY. This then prints the name of each test that's off, one on a line, or nothing if none is:

    curl -fsS -H "Authorization: Bearer $REPRIEVE_KEY" https://reprieve.example.com/off.txt

A key opens that list and nothing else. It ends when it's revoked, or when its owner is disabled or gets a new password, and the command then fails with 401. Anyone who can join can propose a name, so have your script treat each line as plain text, and not as a pattern or part of a command.

## What's proved, and what's only tested
Proved for every mutation, including any that's added later:
- A test is only switched off by a lead, after its notice period and every block on it have ended.
- A saved block is never removed, shortened or handed on, and none is added once its proposal has closed.
- Only a maintainer blocks, with their own days from this quarter. A block starts at once, or just as its owner's running block on that proposal ends.
- A maintainer's blocks for this quarter never come to cost more than their allowance, whether that's their own or the standard one, and no other quarter's cost goes up. The recorded totals stay equal to what the blocks cost. Only a lead changes the settings, or gives, changes or removes someone's own allowance.
- When a proposal closes, everyone but the closer gets their unused days back. No days come back at any other time.
- While a proposal is open, only someone who has blocked it reports a repair, and only the proposer confirms that or sends it back. While its test is off, only a lead judges a repair. Nobody judges their own repair, and at any other time no repair is reported or judged.
- A test that's off isn't proposed. It stops being off only when a lead switches it back on, and becomes off only when a lead closes an open proposal that's clear.
- A proposal starts with the full notice period, and a test's name has one open proposal at most. Its test, proposer and notice never change, it closes once, and its history is never rewritten.
- Once a proposal is seconded, only a lead's decision or a confirmed repair closes it.
- A proposal is seconded once at most, while it's open, by someone other than its proposer and in their own name. The second is never removed or handed on.
- Nobody adds an edit or a report to a proposal's history once they've added 20 of those in 24 hours. Counting them is only tested.

Proved for one mutation or function, so that refusing everything or saving nothing wouldn't pass:
- A pledge is accepted exactly when a maintainer has the days, the proposal is open, and their page shows their own latest block. It then saves one block of that many days.
- A lead can give, change or remove someone's own allowance exactly when that person can block, the lead's page is up to date, and what they've spent this quarter still fits. It's then saved, and nothing else changes, so nobody else's days do, and no proposal is clear any sooner or later. That each change puts other leads' pages out of date is only tested.
- Someone's days left are their own allowance, or else the standard one, less what they've spent. Saving the settings leaves every own allowance as it is. Showing these figures is only tested.
- A lead can switch a test off exactly when its proposal is open and clear, and their page is up to date. Withdrawing, declining, and reporting or judging a repair are likewise accepted exactly when they should be, and each has its effect.
- A lead can switch a test back on exactly when it's off and their page is up to date. That credits nobody, and confirming a repair credits its maker. Neither changes anything else but the history, and a report or a sending back changes only the repairs and the history. So nothing that follows a switch-off changes anybody's days.
- The proposals that the list for CI is made from are exactly those whose tests are off, in order of number. No test is there twice, and none has an open proposal. Writing out their names and serving them is only tested.
- A second is accepted exactly when the proposal is open, has no seconder and isn't the caller's own. It then changes nothing but that proposal's seconder and the history, so no date moves and nobody's days change.
- A proposal is accepted exactly when its name passes the check for invisible characters, the caller is within the daily limit, and the test isn't off, and has no open proposal and none that they withdrew less than a week ago. It's then saved. The first two checks are only tested.
- A proposal's card says that it's free exactly when its notice and its blocks have ended.
- A block's unused days are the whole days that it has left, and a quarter is the right three months.
- The page asks before it confirms a repair. This rests on Stet's experimental model of a page.

Where the proofs stop:
- They trust Stet's store, its calendar, its comparison of names and its sign-in, and the server's clock. They say nothing of a call that panics, or that a full server refuses. Neither saves anything.
- They're about this build's changes, and not rows from a backup or another release. The allowance's proof takes the totals to have been right to begin with. That's proved of a new server, and checked when a release starts on rows that it hasn't checked before. That no test on the list has an open proposal likewise takes each open proposal to have been its test's latest to begin with. That's proved of a new server, and only tested on a sample of the last build's data.
- What has to be unchanged for a page to be up to date when it closes a proposal, or switches a test back on with a reason, is only tested. It's the time that the proposal becomes clear, and the number of repairs that are waiting. So it's also only tested that a second doesn't put a lead's page out of date.
- They're about one proposal, one name and one account at a time. Nothing stops a test from being proposed under another name, a new proposal from starting without a closed one's blocks, or one person from holding two accounts. NOTES.md lists these as limits.

The rules behind the first list are checked on every change as well, and src/state.tests breaks each on purpose.

The rest is only tested. That includes who may read what, all that keys do, that email addresses stay secret, that a valid edit or setting is accepted, that an own allowance lasts through a change of role or being disabled, the daily limit on proposals, which rows each screen lists, what the history says, the mail, races, crashes and lost replies, that the page asks before it seconds or switches a test on with a reason, that Cancel saves nothing, and the rest of the page. src/model.tests compares the server with a plain model over random steps, so a change to a rule belongs there too. The gate tries about a dozen orders of each race, and `stet test --for 2m src/races.tests` tries thousands.

## Stet's parts
The page uses the starter's look, data_table, code_view, dialog, toasts, menus, tooltips, avatar, relative_time and icons. The board isn't a data_table, since it's a timeline in a fixed order, with no columns to sort. It has no tabs, so that all three stages show at once, and there are too few commands to need shortcuts. A person's keys are a short list with no columns, and not a data_table. The question about seconding is a dialog with a form, and not `dialog.confirm`, which would be dismissed when a withdrawal overtook it, without saying why.

## Putting it online
Stet's pages are experimental. Run `stet accept` after any change to the saved types.

For a hosting service, run `stet release --verify --target x86_64-linux-gnu` and then `stet deploy docker`, which adds a Dockerfile and out/backup. Ship everything in out/, and give it these settings. `stet doc DEPLOY BACKUPS` has the rest.
- HOST=0.0.0.0 serves other machines, and PORT is 8080 by default. HOSTS lists the names that people call it by, separated by commas, such as notes.example.com or a router's nas.lan or nas.fritz.box. The server refuses any other, apart from an address or a local name such as localhost.
- STET_BEHIND_PROXY=https says that a proxy in front of it handles TLS. With no proxy, as on a local network, set it to `none`. Passwords and cookies then travel unencrypted.
- DATA is the folder that it saves in, which has to be on a disk that lasts. After the first start, set DATA_THERE=1, so that it won't start empty if that disk is missing. Back it up with `out/backup --from FOLDER --to NEW_FOLDER`, and never with cp.
- ADMIN_EMAIL and ADMIN_PASSWORD add a project lead. Use an address that's yours, since its mail can reset the password. If no lead can sign in, a new address adds another.
- SMTP is the mail relay's HOST:PORT, and SMTP_LOGIN is user:password@HOST if it needs a login. MAIL_FROM is the sender's address, and SITE_URL is where a mail's links lead.
