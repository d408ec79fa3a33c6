# Speakers' Register

A Cherokee language program's register of recordings, which are themselves kept elsewhere.

- **Speakers** grant, renew or withdraw permission for each passage that they're heard in, choosing an end date and the months of the year. They can answer for one passage, or tick several and answer once. They see their coming renewals, and the lessons that depend on them.
- **Teachers** list the passages in their dated lessons, and see which need replacing. They're mailed when a withdrawal affects one.
- **A coordinator** lists the passages, notes who is heard in each, and invites everyone. When a teacher leaves, a coordinator hands their coming lessons to another.

NOTES.md has the rules in full.

One save handles 1,000 passages, even with the longest titles, descriptions and notes. A yes sends those texts back, and may be up to 20 MB, which is at least 1,200 passages. Beyond that nothing is saved, and the screen asks for fewer. That size needs a server with 256 MB. One with 128 MB was tried with 1,000 of the longest in the syllabary.

One handover takes 1,000 lessons with the longest titles and notes, on a server with 128 MB. With more memory, the store's limit on one change is reached at about 7,000 of those, or a request's at about 57,000 short ones, and nothing is then handed over.

## Starting it

    ADMIN_EMAIL=you@example.com ADMIN_PASSWORD=… stet run --watch

Open http://127.0.0.1:8081, and sign in with those as the first coordinator. Invite people from People. Their mail is printed in the terminal, so open each link in a private window to try the app as them. With no settings the server still starts, but nobody can sign in. `stet run --watch` and `stet test` need Node 22.15 or later, and some tests need Chromium.

## What's proved, and what's only tested

### Proved for every mutation and job
These are also checked at every save:
- Only the speaker grants or renews their permission, so silence never does. All that anyone else can do to their answer is a coordinator's writing down a no.
- No lesson is saved with a passage while a listed speaker has said no or that it isn't their voice, or in a month that one left out. That goes by the saved answers, whatever the teacher's screen showed.
- No answer goes back to silence. So after a listed speaker's no, only their own yes lets a lesson in.
- No passage is given a title that another has. Which titles count as the same is only tested.
- Nobody whose answer is a yes or a no is taken off a passage, and that passage isn't deleted.
- Every answer gets a new entry in that speaker's history, which says what it is, who gave it and when. Every answer also raises the revision by which an old screen is known.
- Only a coordinator changes the register, and only its teacher or a coordinator changes a lesson.
- Only a coordinator hands a lesson over, and only to a teacher or coordinator who has accepted their invitation and has an open account. Its title, day, notes and passages stay as they were.
- Nobody is renamed by someone else, and canceling an invitation doesn't take its name out of the history.
- Past lessons and the history are never changed.
- Everyone who is heard has a name on file, and a lesson's passages are in the register.

These aren't rules of the store, so they rest on the proof alone:
- A screen that hasn't shown a speaker's latest answer can't replace it, except by a withdrawal. Nor can one from before a withdrawal that was counted, as each of the present kinds is (see below). The claims, in src/main.stet, watch the one function that may `put` an answer. The compiler refuses editing a row in place, and `insert` outside six functions that save no answer.
- No entry in the history is written for an answer that its speaker doesn't have.
- Only a speaker and the coordinators can read the entries in that speaker's history.

### Proved of particular mutations and queries
- A withdrawal by a speaker, or by a coordinator for them, is accepted whenever they're heard in the passage, and "Withdraw everything" always is. Those and closing an account each leave none of the permissions in question standing. For "Withdraw everything" and closing, that's proved of the transaction that finishes the job, and each only reports success once the store has taken one of those. They change nobody else's answer, and closing someone's account changes only their permissions. The compiler checks that no other change closes an account.
- A no that a coordinator writes down becomes that speaker's answer, whatever it was, and repeating it adds no history.
- After each of those, no screen from before it is up to date for those passages, even if there was no permission to end. So a grant that was on its way is refused.
- A grant is accepted exactly when its screen is up to date and its terms pass the test of covering a day from today on, and it saves those terms. That test itself is only tested.
- A yes for several is accepted exactly when its date hasn't passed, no passage is there twice, and each is up to date, is of the right kind, and either is left alone or passes that same test. Every ticked passage then has its new terms, and otherwise nothing changes. It never replaces a no or "This isn't my voice", and a renewal changes nothing but end dates, and only to later ones.
- A no for several, as one transaction, is always accepted. It makes the answer no for each ticked passage that the speaker is listed in, and makes every earlier screen of those old. The same is proved of each passage that a full server saves by itself. That the full server goes through them all is only tested.
- Neither touches anyone else's answer, or a passage that wasn't sent. That the page sends just the ticked ones, that no other passage gets a history entry, and the counts that it's told are only tested.
- The passage queries, and those for one lesson and for the coming lessons, send every speaker of each passage with their saved answer. A lesson comes with its saved day and all of its passages. From those voices, `obstacles` finds a passage usable on a day exactly when everyone has granted a permission that covers that month and hasn't ended. It's never given an empty list, even by the page. That each screen asks it about the right day, and draws its answer, is only tested.
- The check that a lesson gets before it's saved passes exactly when its day hasn't passed, and its passages exist, aren't repeated and aren't refused.
- A coordinator's handover is accepted exactly when it's to a different teacher or coordinator, who has accepted their invitation and has an open account, and no lesson is there twice. It then hands over just those of the lessons that were sent that are still the earlier teacher's, haven't passed and aren't refused by a speaker. Its reply counts those, and names the rest. That the page sends just the lessons that it listed, the reason for each that's left out, and the mail are only tested.
- Once a lesson is handed over, its earlier teacher can't open, change or delete it, unless they're a coordinator.
- A teacher's lists have only their own lessons, and asking for someone else's gets just the reply that a missing one would. That the lists leave nothing out is only tested.
- A speaker's queries send their own answer to each passage, and the reply about one passage doesn't depend on anyone else's answer.

### Where the proofs stop
They trust Stet's store, and its accounts to say who is calling and with what role. Working out which day it is in Oklahoma is only tested. They're about what this build changes, so rows from a backup or another release aren't covered, though a start checks that their speakers and passages exist. They say nothing of a call that panics, or of how long a reply takes. "Accepted" means by the app: a store that has no room can still refuse to save.

### Only checked as it runs
A passage has a speaker.

### Only tested
- The whole server agrees with a plain model of the rules on generated steps, which include old screens, restarts and passing days, and on every pair of things that can be done about one speaker (src/model.tests). Ten races are run in several orders.
- An invitation never changes the role of someone who is already in the program.
- When the server's memory is full, a single withdrawal still gets through, and so does one press of "Withdraw everything" or "Close the account", which was tried with 2,500 permissions (test/no_room*.mjs). Those two then save a passage at a time (src/short_of_room.stet), so one that's cut short leaves some standing, and the account open. A full disk was only simulated, where it refuses everything and the screen says that permissions still stand.
- So does a no for several, which was tried with 60 and with 1,000 passages (test/no_room_for_several.mjs). If its reply is then lost, the repeat counts those passages as left alone. A full server may have no room to draw a long "My words" when its address is opened directly. Its error page links to the home page, which does lead there.
- No route tells a teacher about another's lessons or a speaker's changes of mind, tells a speaker about a teacher's notes or another's answer, or tells either someone's email address (src/access.tests). A teacher who is heard in a passage does see, as any speaker does, which lessons list it.
- Mail goes to the right people at the right times, and no kind of mail names a speaker or a passage.
- Everything that the screens show, including their confirmations and their turning to the new day at midnight.

The app can't stop someone from playing a recording, and it trusts coordinators to say truly who is heard and to invite each speaker at their own address. Any coordinator can demote another, or close their account.

## Finding your way
Start with share/permission.stet, which says what an answer means on a day, and share/one_yes.stet, which says what a yes for several does to each passage. src/state.stet has the saved data, src/rules.stet the rules, src/access.stet who may see what, and src/changes/ the edits. The claims about the whole program are in src/main.stet, and the proofs that nothing hidden leaks are in src/privacy.stet. The screens are in site/src/, and their tests in src/screens/.

The page uses Stet's data table, sortable list, combobox, dialogs, menus, tabs, toasts and avatars. The strip of twelve months is drawn by hand, since it's a picture and not a table to sort. Coming lessons, a speaker's passages and the review of several aren't tables, since each item holds a list of its own. A handover's lessons are a plain list, since all of them have to show, in one order. Its new teacher is a radio button and not a combobox, since there are few, and each shows their address. The list for ticking is a data table, but has its own checkboxes, since the table's selection only counts rows that are still listed, and a tick has to last through a search or a change to its passage. MultiSelect was left for that, since it hides its rows in a popup and would make a chip of every tick. Tooltips were left out, because nothing that a speaker needs should depend on hovering.

## Putting it online
Stet's pages are experimental. Run `stet accept` whenever the saved types change.

For a hosting service, run `stet release --verify --target x86_64-linux-gnu` and then `stet deploy docker`, which adds a Dockerfile and out/backup. Ship everything in out/, and give it these settings. `stet doc DEPLOY BACKUPS` has the rest.
- HOST=0.0.0.0 serves other machines, and PORT is 8080 by default. HOSTS lists the names that people call it by, separated by commas, such as notes.example.com or a router's nas.lan or nas.fritz.box. The server refuses any other, apart from an address or a local name such as localhost.
- STET_BEHIND_PROXY=https says that a proxy in front of it handles TLS. With no proxy, as on a local network, set it to `none`. Passwords and cookies then travel unencrypted.
- DATA is the folder that it saves in, which has to be on a disk that lasts. After the first start, set DATA_THERE=1, so that it won't start empty if that disk is missing. Back it up with `out/backup --from FOLDER --to NEW_FOLDER`, and never with cp. Restoring a backup undoes the withdrawals since, so have the speakers check their answers afterwards.
- ADMIN_EMAIL and ADMIN_PASSWORD add a coordinator. Use an address that's yours, since its mail can reset the password. If no coordinator can sign in, a new address adds another.
- SMTP is the mail relay's HOST:PORT, and SMTP_LOGIN is user:password@HOST if it needs a login. MAIL_FROM is the sender's address, and SITE_URL is where a mail's links lead. Nobody can be invited without them. To print mail instead, set only SMTP=log.
