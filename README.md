# Reprieve

A veto with a deadline. Contributors propose switching off tests that fail at random. A maintainer can block a proposal only by promising a repair and pledging days from their allowance for the quarter, and gets the unused days back if the proposer confirms the repair early. The board shows who is blocking what and until when, and what the project lead is free to switch off. The app records that decision, and doesn't touch your repository. NOTES.md has the rules.

    ADMIN_EMAIL=you@example.com ADMIN_PASSWORD=… stet run --watch
    stet test

Open http://127.0.0.1:8081 and sign in as the lead. Anyone else can join as a contributor, with a code that's mailed to them, which `stet run` prints. A lead gives roles on the People screen, and can demote or disable any other lead. Both commands need Node 22.15 or later.

The server is in src/, the page in site/, and what both use in share/. Start reading at src/rows.stet, src/rules.stet and src/access.stet.

## What's proved, and what's only tested
Proved for every mutation:
- A test is only switched off by a lead, after its notice period and every block that has been saved for it have ended.
- Only the proposer confirms a repair, and it has to be one that someone else reported.
- A proposal starts with the full notice period. Its test, proposer and notice never change, it closes once, and its history is never rewritten.
- Only a lead changes the allowance, and never to less than a total that's recorded for this quarter.

Proved for the functions that decide:
- A schedule is clear exactly when its notice and its blocks have ended. Gathering those for the board is only tested.
- A block's unused days are the whole days that it has left.
- The allowance check accepts a pledge exactly when the recorded total leaves room for it.

Checked on every change, which saves nothing if it fails, and tested:
- Nobody spends more than their allowance, and the recorded totals are what the blocks cost.
- Only a maintainer blocks, with their own days, and only while the proposal is open. A block is never removed, shortened or handed on.
- Only unused days come back, when someone else closes the proposal.
- A test has one open proposal at most.

The rest is only tested, including who may read what, which quarter a moment is in, the mail, crashes and lost replies, and all of the page. Nothing stops one person from holding two accounts.

## Stet's parts
The page uses the starter's look, data_table, code_view, dialog, toasts, menus, tooltips, avatar, relative_time and icons. The board isn't a data_table, since it's a timeline in a fixed order, with no columns to sort. It has no tabs, so that all three stages show at once, and there are too few commands to need shortcuts.

## Putting it online
Stet's pages are experimental. Run `stet accept` after any change to the saved types.

For a hosting service, run `stet release --verify --target x86_64-linux-gnu` and then `stet deploy docker`, which adds a Dockerfile and out/backup. Ship everything in out/, and give it these settings. `stet doc DEPLOY BACKUPS` has the rest.
- HOST=0.0.0.0 serves other machines, and PORT is 8080 by default. HOSTS lists the names that people call it by, separated by commas, such as notes.example.com or a router's nas.lan or nas.fritz.box. The server refuses any other, apart from an address or a local name such as localhost.
- STET_BEHIND_PROXY=https says that a proxy in front of it handles TLS. With no proxy, as on a local network, set it to `none`. Passwords and cookies then travel unencrypted.
- DATA is the folder that it saves in, which has to be on a disk that lasts. After the first start, set DATA_THERE=1, so that it won't start empty if that disk is missing. Back it up with `out/backup --from FOLDER --to NEW_FOLDER`, and never with cp.
- ADMIN_EMAIL and ADMIN_PASSWORD add a project lead. Use an address that's yours, since its mail can reset the password. If no lead can sign in, a new address adds another.
- SMTP is the mail relay's HOST:PORT, and SMTP_LOGIN is user:password@HOST if it needs a login. MAIL_FROM is the sender's address, and SITE_URL is where a mail's links lead.
