# Speakers' Register

A Cherokee language program's register of recordings, which are themselves kept elsewhere.

- **Speakers** grant, renew or withdraw permission for each passage that they're heard in, choosing an end date and the months of the year. They see their coming renewals, and the lessons that depend on them.
- **Teachers** list the passages in their dated lessons, and see which need replacing. They're mailed when a withdrawal affects one.
- **A coordinator** lists the passages, notes who is heard in each, and invites everyone.

NOTES.md has the rules in full, and the questions that are open for the owner.

## Starting it

    ADMIN_EMAIL=you@example.com ADMIN_PASSWORD=… stet run --watch

Open http://127.0.0.1:8081, and sign in with those as the first coordinator. Invite people from People. Their mail is printed in the terminal, so open each link in a private window to try the app as them. With no settings the server still starts, but nobody can sign in. `stet run --watch` and `stet test` need Node 22.15 or later, and one test needs Chromium.

## What's proved, and what's only tested

`stet prove` shows that no mutation or job can break these, and each is also checked at every save:
- Only the speaker grants or renews their permission, so silence never does. All that anyone else can do to it is a coordinator's withdrawing it.
- No lesson is saved with a passage that a speaker has withdrawn, or in a month that a speaker left out. That goes by the saved answers, whatever the teacher's screen showed.
- Nobody whose answer is a yes or a no is taken off a passage, and that passage isn't deleted.
- Only a coordinator changes the register, and only its teacher or a coordinator changes a lesson. Telling someone's role from their account is only tested.
- Past lessons and the history are never changed. Working out which day it is in Oklahoma is only tested.

These are proved of the functions that decide them. That each screen and mutation calls them with the right values is only tested.
- A passage is usable on a day exactly when everyone heard in it has granted a permission that covers that day's month and hasn't ended.
- A speaker's withdrawal is accepted whenever they're heard in the passage.
- Only a speaker and the coordinators can read that speaker's history.

These are checked at every save, but aren't proved: each answer adds to the history, everyone who is heard has an account, and a lesson's passages are in the register.

The rest is only tested. That includes everything that the screens show, who may see answers and lessons, the refusal of a grant from an old screen, and the mail.

The app can't stop someone from playing a recording, and it trusts coordinators to say truly who is heard and to invite each speaker at their own address. Any coordinator can demote another, or close their account.

## Finding your way
Start with share/permission.stet, which says what an answer means on a day. src/state.stet has the saved data, src/rules.stet the rules, src/access.stet who may see what, and src/changes/ the edits. The screens are in site/src/, and their tests in src/screens/.

The page uses Stet's data table, sortable list, combobox, dialogs, menus, tabs, toasts and avatars. The strip of twelve months is drawn by hand, since it's a picture and not a table to sort. Coming lessons and a speaker's passages are cards, since each holds a list of its own. Tooltips were left out, because nothing that a speaker needs should depend on hovering.

## Putting it online
Stet's pages are experimental. Run `stet accept` whenever the saved types change.

For a hosting service, run `stet release --verify --target x86_64-linux-gnu` and then `stet deploy docker`, which adds a Dockerfile and out/backup. Ship everything in out/, and give it these settings. `stet doc DEPLOY BACKUPS` has the rest.
- HOST=0.0.0.0 serves other machines, and PORT is 8080 by default. HOSTS lists the names that people call it by, separated by commas, such as notes.example.com or a router's nas.lan or nas.fritz.box. The server refuses any other, apart from an address or a local name such as localhost.
- STET_BEHIND_PROXY=https says that a proxy in front of it handles TLS. With no proxy, as on a local network, set it to `none`. Passwords and cookies then travel unencrypted.
- DATA is the folder that it saves in, which has to be on a disk that lasts. After the first start, set DATA_THERE=1, so that it won't start empty if that disk is missing. Back it up with `out/backup --from FOLDER --to NEW_FOLDER`, and never with cp.
- ADMIN_EMAIL and ADMIN_PASSWORD add a coordinator. Use an address that's yours, since its mail can reset the password. If no coordinator can sign in, a new address adds another.
- SMTP is the mail relay's HOST:PORT, and SMTP_LOGIN is user:password@HOST if it needs a login. MAIL_FROM is the sender's address, and SITE_URL is where a mail's links lead. Nobody can be invited without them. To print mail instead, set only SMTP=log.
