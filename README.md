# Reprieve

Reprieve helps an open source project decide what to do about tests that fail at random. It gives maintainers a veto with a deadline.

A contributor proposes switching a test off, which starts a notice period. A maintainer can block the proposal, but only by promising a repair and pledging days from their allowance for the quarter. If the proposer confirms the repair early, the unused days go back. Otherwise the proposal becomes *clear* once its notice period and every block have ended, and a project lead can switch the test off.

The board shows who is blocking what and until when. The app doesn't touch your repository. It keeps a list of the tests that are off, which your CI can read. NOTES.md has the detailed rules.

## Running it
You need Stet, and Node 22.15 or later. This starts the app at http://127.0.0.1:8080, with one project lead, and saves its data in the folder data/:

    ADMIN_EMAIL=lena@example.com ADMIN_PASSWORD=change-this-password stet run

No mail is sent. Each one is printed in the terminal instead, including the code that someone needs to create an account.

While you edit the code, you can add `--watch`, which serves the app on port 8081. Mailed links still say 8080 and open a blank page, so change the port in them by hand.

`stet test` runs the tests, a few of which need Chromium, and `stet prove` checks the proofs.

## An example
This takes one proposal to the list for CI. Even the shortest notice period is a day, so you'll have to come back for step 6.

1. Start the app with the command above, open http://127.0.0.1:8080, and sign in with that address and password.
2. On **Settings**, change the notice period to 1 day, and press **Save**.
3. On **People**, invite Mia at mia@example.com as a maintainer. Open the link that the terminal prints in a private window, choose a password, and sign in there as Mia.
4. As the lead, go to **Board** and press **New proposal**. Enter `test_reconnect` as the test, say what goes wrong, and press **Propose**.
5. As Mia, open the proposal and press **Block and promise a repair**. Pledge 1 day, say what you'll do, and press **Pledge**. The board now says that Mia is blocking it, and until when.
6. Let Mia's day run out without a repair. You can stop the app meanwhile, and start it again with the same command. As the lead, open the proposal, and press **Switch the test off** and then **Switch it off**.
7. Click your name to open your account. Say what a new key is for, and press **Make a key**. In a second terminal, set the variable REPRIEVE_KEY to that key, and run this, which prints `test_reconnect`:

       curl -fsS -H "Authorization: Bearer $REPRIEVE_KEY" http://127.0.0.1:8080/off.txt

If you'd rather not wait, `stet test src/readme.tests` takes the same steps on a simulated clock.

## The list for CI
/off.txt has the name of each test that's off, one on a line, and is empty if none is. Anyone who is signed in can make a key for it, as in the example. If the key has ended, the command fails with 401.

Anyone who can join can propose a name. So have your script treat each line as plain text, and not as a pattern or part of a command.

## What's proved, and what's only tested
A proof covers every input, while a test covers only those that it tries. In this section, a lead counts as a maintainer too.

### Proved of every change that's saved
These hold for any kind of change, even one that's added later.

- **Switching off.** Only a lead switches a test off, and only by an open proposal that's clear. The test can't be proposed again until a lead has switched it back on.
- **Proposals.** A test's name has one open proposal at most, which starts with the full notice period. Its test, proposer and notice never change, and it closes only once.
- **Blocks.** Only a maintainer blocks, on an open proposal, with their own days from this quarter. A block starts at once, or when its owner's running block ends. It's never removed, shortened or handed on.
- **Allowances.** A maintainer's blocks never cost more this quarter than their allowance, and no other quarter's cost goes up. Only a lead changes an allowance or the settings.
- **Unused days.** When a proposal closes, everyone but the person who closed it gets their unused days back, in the quarter that paid for them. No days come back at any other time.
- **Repairs.** While a proposal is open, only someone who has blocked it reports a repair, and only the proposer judges that. While its test is off, only a lead judges one. Nobody judges their own.
- **Seconding.** A proposal has one seconder at most, who isn't its proposer and can't take it back. After that, only a lead's decision or a confirmed repair closes it.
- **History.** A proposal's history is never rewritten. Nobody adds more than 20 edits or 20 reports to it in 24 hours, though counting them is only tested.

### Proved of what people can do
A server that refused everything would keep all of those rules. So it's also proved that each of these steps is accepted exactly when it should be, and then has its effect:

- Someone proposes a test, seconds a proposal, or withdraws their own.
- A maintainer pledges days.
- Someone reports a repair, and its judge confirms it or sends it back.
- A lead switches a test off, declines a proposal, or switches a test back on.
- A lead gives someone their own allowance, changes it or removes it.

It's proved too that the board calls a proposal free exactly when it's clear, and that someone's days left are their allowance less what they've spent. The list for CI is made from exactly the proposals whose tests are off, and no test is there twice or has an open proposal. Finally, the page asks before it confirms a repair, though that proof rests on Stet's experimental model of a page.

### Checked on every call, but not proved
- A lead's change isn't saved if it leaves a waiting invitation whose sender is disabled or no longer a lead.
- A person's name has no line break, control character or mark of direction when it's chosen, shown or mailed.

### Only tested
Everything else has tests but no proof.

- Tests cover signing in, roles, invitations and keys. They also cover who may read what, including that email addresses stay secret.
- They cover the mail, the wording of the history, the writing out of /off.txt, and all else that the screens show and do.
- They cover the check for invisible characters in a test's name, the daily limit on proposals, and which changes put a page out of date.
- They show that valid evidence and settings can be saved, and that an own allowance lasts through new settings or a change of role.
- They try races, crashes and lost replies. `stet test` tries a few orders of each race, and `stet test --for 2m src/races.tests` tries thousands.

### Where the proofs stop
- They take each person's role as given, and are about one spelling of a name and one account at a time. NOTES.md lists the limits that follow from that.
- They trust the server's clock, and Stet's store, calendar, sign-in and comparison of names. They say nothing of a call that panics or that a full server refuses, and neither of those saves anything.
- They take data from a backup or an older release to be sound. A release checks at its start that the days spent add up, and samples of older data are tested.

## The code
The server is in src/, the page is in site/, and what both use is in share/. Start with src/rows.stet for what's saved, src/rules.stet for the rules that every change has to pass, and src/access.stet for who may do what. AGENTS.md says how to make a change.

## Stet's parts
The page uses the starter's look, data_table, code_view, dialog, toasts, menus, tooltips, avatar, relative_time and icons. The board isn't a data_table, since it's a timeline in a fixed order, with no columns to sort. It has no tabs, so that all three stages show at once, and there are too few commands to need shortcuts. A person's keys are a short list with no columns, and not a data_table. The question about seconding is a dialog with a form, and not `dialog.confirm`, which would be dismissed when a withdrawal overtook it, without saying why.

## Putting it online
Stet's pages are experimental. Run `stet accept` after any change to the saved types.

For a hosting service, run `stet release --verify --target x86_64-linux-gnu` and then `stet deploy docker`, which adds a Dockerfile and out/backup. Ship everything in out/, and give it these settings. `stet doc DEPLOY BACKUPS` has the rest.
- HOST=0.0.0.0 serves other machines, and PORT is 8080 by default. HOSTS lists the names that people call it by, separated by commas, such as notes.example.com or a router's nas.lan or nas.fritz.box. The server refuses any other, apart from an address or a local name such as localhost.
- STET_BEHIND_PROXY=https says that a proxy in front of it handles TLS. With no proxy, as on a local network, set it to `none`. Passwords and cookies then travel unencrypted.
- DATA is the folder that it saves in, which has to be on a disk that lasts. After the first start, set DATA_THERE=1, so that it won't start empty if that disk is missing. Back it up with `out/backup --from FOLDER --to NEW_FOLDER`, and never with cp.
- ADMIN_EMAIL and ADMIN_PASSWORD add a project lead. Use an address that's yours, since its mail can reset the password. If no lead can sign in, a new address adds another.
- SMTP is the mail relay's HOST:PORT, and SMTP_LOGIN is user:password@HOST if it needs a login. MAIL_FROM is the sender's address, and SITE_URL is where a mail's links lead.
