# Reprieve

A veto with a deadline. Contributors propose switching off tests that fail at random. A maintainer can block a proposal only by promising a repair and pledging days from their allowance for the quarter, and gets the unused days back if the proposer confirms the repair early. The board shows who is blocking what and until when, and what the project lead is free to switch off. The app keeps a list of the tests that are off for your CI to read, and doesn't touch your repository. Anyone can report a repair of a test that's off, and a lead can switch it back on. NOTES.md has the rules.

Maintainers get the standard allowance, which is in the settings, unless a lead has given them their own on the Allowances screen. Neither kind can be cut below what's been spent of it this quarter.

Anyone but its proposer can second a proposal, which then can't be withdrawn. So people can't keep a test on for nothing by taking turns to propose it and withdraw. Two people can still close a proposal by confirming a false repair. The remedy is for a lead to propose the test, since only the proposer can confirm a repair while a proposal is open.

    ADMIN_EMAIL=you@example.com ADMIN_PASSWORD=… stet run --watch
    stet test

Open http://127.0.0.1:8081 and sign in as the lead. Anyone else can join as a contributor, with a code that's mailed to them, which `stet run` prints. A lead gives roles on the People screen, and can demote or disable any other lead. That ends the invitations that the removed lead has waiting, but look through People afterwards: accounts that were already accepted keep their roles, and so do invitations from a release that didn't record their sender. Both commands need Node 22.15 or later, and the tests of the timeline's labels need Chromium.

The server is in src/, the page in site/, and what both use in share/. Start reading at src/rows.stet, src/rules.stet and src/access.stet.

## The list for CI
Make a key on your account's screen, and put it in REPRIEVE_KEY. This then prints the name of each test that's off, one on a line, or nothing if none is:

    curl -fsS -H "Authorization: Bearer $REPRIEVE_KEY" https://reprieve.example.com/off.txt

A key opens that list and nothing else. It ends when it's revoked, or when its owner is disabled or gets a new password, and the command then fails with 401. Anyone who can join can propose a name, so have your script treat each line as plain text, and not as a pattern or part of a command.

## What's proved, and what's only tested
Here a maintainer includes a lead, and a proposal is *clear* once its notice period and every block on it have ended.

Proved of every change that the server can save, including any kind that's added later:
- Only a lead switches a test off, and only by an open proposal that's clear. It then can't be proposed, and stays off until a lead switches it back on.
- A saved block is never removed, shortened or handed on, and none is added once its proposal has closed.
- Only a maintainer blocks, with their own days from this quarter. A block starts at once, or just as its owner's running block on that proposal ends.
- A maintainer's blocks never cost more this quarter than their allowance, whether that's their own or the standard one. No other quarter's cost goes up, and the days recorded as spent are what the blocks cost.
- Only a lead changes the settings, or gives, changes or removes someone's own allowance.
- When a proposal closes, everyone but the person who closed it gets their unused days back, and no days come back at any other time. They go to the quarter that paid for them, even if that's over.
- While a proposal is open, only someone who has blocked it reports a repair, and only the proposer confirms that or sends it back. While its test is off, only a lead does those last two. Nobody judges their own repair, and at any other time no repair is reported or judged.
- A proposal starts with the full notice period, and a test's name has one open proposal at most. Its test, proposer and notice never change, it closes once, and its history is never rewritten.
- A proposal is seconded once at most, while it's open, by someone other than its proposer and in their own name. The second is never removed or handed on, and after it only a lead's decision or a confirmed repair closes the proposal.
- In 24 hours, nobody adds more than 20 edits or 20 reports to one proposal's history. Counting them is only tested.

Those rules are also checked as each change is saved, and src/state.tests breaks each on purpose. A server that refused everything would keep them all, so it's also proved that each of these is accepted exactly when it should be, and then has its effect:
- A maintainer can pledge if they have the days, the proposal is open, and their page shows their own latest block. That saves one block of that many days.
- Anyone can propose a test that isn't off, has no open proposal, and has none that they withdrew in the last week. Its name also has to pass the check for invisible characters, and they have to be within the daily limit. Those two checks are only tested.
- Anyone but its proposer can second an open proposal that has no seconder. No date moves, and nobody's days change.
- If their page is up to date, a lead can switch off an open proposal that's clear, or decline any open one. Its proposer can likewise withdraw it, until it's seconded.
- Within the daily limit, a repair can be reported by someone who has blocked an open proposal, or by anyone while the test is off. Its judge can confirm it or send it back, if it's still the report that they saw. Confirming it credits its maker.
- If their page is up to date, a lead can switch a test that's off back on, which credits nobody. Nothing that follows a switch-off changes anybody's days.
- If their page is up to date, a lead can give, change or remove the own allowance of anyone who can block, so long as what that person has spent this quarter still fits. Nobody else's days change, and no proposal is clear any sooner or later.

Proved of what the server works out:
- Someone's days left are their own allowance, or else the standard one, less what they've spent.
- Saving the settings doesn't change how many days someone with their own allowance gets. That it never gives or removes an own allowance, even one that equals the standard, is only tested.
- A proposal is called free exactly when it's clear. Listing who blocks it, and until when, is only tested.
- The list for CI is made from exactly the proposals whose tests are off, in order of number. No test is there twice, and none has an open proposal. Writing out their names and serving them is only tested.
- A block's unused days are the whole days that it has left, and a quarter is the right three months.

One thing is proved of the page: it asks before it confirms a repair. That rests on Stet's experimental model of a page.

Where the proofs stop:
- They take each person's role as given. That only a lead can give roles, invite people or disable them is only tested.
- They're about one proposal, one name and one account at a time. A test can be proposed under another name, even one that looks the same. A new proposal starts without a closed one's blocks, and one person can hold two accounts. NOTES.md lists these as limits.
- What puts a page out of date is only tested. For closing a proposal or switching a test back on, it's a change in when the proposal becomes clear, or in how many repairs are waiting, and a second isn't one. For an own allowance, it's any change to that allowance.
- They trust Stet's store, its calendar, its comparison of names and its sign-in, and the server's clock. They say nothing of a call that panics, or that a full server refuses. Neither saves anything.
- They cover this build's changes, and so take data from a backup or an older release to be sound. A new server's is proved to be. In other data, a release checks at its start that the days spent add up. That a test with an open proposal has no later one, which the list for CI relies on, is only tested on a sample of older data.

Two rules aren't proved, but are checked on every call:
- A lead's change can't be saved if it leaves a waiting invitation whose sender is disabled or no longer a lead. That each invitation's sender is recorded, and that a withdrawn link is dead, is only tested.
- A person's name has no line break, control character or mark of direction when it's chosen, or when it's put on a page or in a mail. That a Hebrew or Arabic name leaves the words around it in order is only tested.

The rest is only tested:
- Who may read what, all that keys do, and that email addresses stay secret.
- That valid evidence and settings can be saved, and that an own allowance lasts through a change of role or being disabled.
- The mail, what the history says, races, crashes and lost replies.
- All that the screens show and do, including that they ask before seconding or switching a test on with a reason, and that Cancel saves nothing.

src/model.tests compares the server with a plain model over random steps, so a change to a rule belongs there too. src/invitations.tests does the same for invitations. The gate tries about a dozen orders of each race, and `stet test --for 2m src/races.tests` tries thousands.

## Stet's parts
The page uses the starter's look, data_table, code_view, dialog, toasts, menus, tooltips, avatar, relative_time and icons. The board isn't a data_table, since it's a timeline in a fixed order, with no columns to sort. It has no tabs, so that all three stages show at once, and there are too few commands to need shortcuts. A person's keys are a short list with no columns, and not a data_table. The question about seconding is a dialog with a form, and not `dialog.confirm`, which would be dismissed when a withdrawal overtook it, without saying why.

## Putting it online
Stet's pages are experimental. Run `stet accept` after any change to the saved types.

For a hosting service, run `stet release --verify --target x86_64-linux-gnu` and then `stet deploy docker`, which adds a Dockerfile and out/backup. Ship everything in out/, and give it these settings. `stet doc DEPLOY BACKUPS` has the rest.
- HOST=0.0.0.0 serves other machines, and PORT is 8080 by default. HOSTS lists the names that people call it by, separated by commas, such as notes.example.com or a router's nas.lan or nas.fritz.box. The server refuses any other, apart from an address or a local name such as localhost.
- STET_BEHIND_PROXY=https says that a proxy in front of it handles TLS. With no proxy, as on a local network, set it to `none`. Passwords and cookies then travel unencrypted.
- DATA is the folder that it saves in, which has to be on a disk that lasts. After the first start, set DATA_THERE=1, so that it won't start empty if that disk is missing. Back it up with `out/backup --from FOLDER --to NEW_FOLDER`, and never with cp.
- ADMIN_EMAIL and ADMIN_PASSWORD add a project lead. Use an address that's yours, since its mail can reset the password. If no lead can sign in, a new address adds another.
- SMTP is the mail relay's HOST:PORT, and SMTP_LOGIN is user:password@HOST if it needs a login. MAIL_FROM is the sender's address, and SITE_URL is where a mail's links lead.
