# Speakers' Register

A Cherokee language program's register of recordings, which are themselves kept elsewhere.

- **Speakers** grant, renew or withdraw permission for each passage that they're heard in, choosing an end date and the months of the year. They can answer for one passage, or tick several and answer once. They see their coming renewals, and the lessons that depend on them.
- **Teachers** list the passages in their dated lessons, and see which need replacing. They're mailed when a withdrawal affects one.
- **A coordinator** lists the passages, notes who is heard in each, and invites everyone. When a teacher leaves, a coordinator hands their coming lessons to another.

NOTES.md has the rules in full.

Nobody may change an address. If someone was invited at the wrong one, close that account from People, which ends its link, and invite the right person afresh. A no that was written down for the closed account stays, and so does its place in that passage. The new account can't lift that no, so the passage stays unusable.

One save handles 1,000 passages, even with the longest titles, descriptions and notes. A yes sends those texts back, and may be up to 20 MB, which is at least 1,200 passages. Beyond that nothing is saved, and the screen asks for fewer. That size needs a server with 256 MB. One with 128 MB was tried with 1,000 of the longest in the syllabary.

One handover takes 1,000 lessons with the longest titles and notes, on a server with 128 MB. With more memory, the store's limit on one change is reached at about 7,000 of those, or a request's at about 57,000 short ones, and nothing is then handed over.

No number of lessons keeps a speaker from saying no. The screens where a no is said or written down come with at most 128 KB of lessons, and offer a longer list by a button. For a speaker that's about 1,500 lessons with ordinary titles, and on a passage's screen about 300 with no notes, or 15 with the longest.

A long list of lessons can still fail to open. With 128 MB, a teacher's Lessons opened with 2,500 coming lessons with the longest notes and not with 3,000, or with 42,000 short ones and not with 52,000. The same limit holds for the whole list on a passage's screen, and for a coordinator's Lessons and Overview, which count every teacher's. The limit is lower on a fuller server. The links to the other screens still work, and so does another teacher's short list.

## Starting it

    ADMIN_EMAIL=you@example.com ADMIN_PASSWORD=… stet run --watch

Open http://127.0.0.1:8081, and sign in with those as the first coordinator. Invite people from People. Their mail is printed in the terminal, so open each link in a private window to try the app as them. With no settings the server still starts, but nobody can sign in. `stet run --watch` and `stet test` need Node 22.15 or later, and some tests need Chromium.

## What's proved, and what's only tested

### Proved of every change that the server makes
These are also checked at every save:
- Only the speaker grants or renews their permission, so silence never does. All that anyone else can do to their answer is a coordinator's writing down a no.
- No lesson is saved with a passage while a listed speaker has said no or that it isn't their voice, or in a month that one left out. That goes by the saved answers, whatever the teacher's screen showed. A lesson can still be saved while it waits for a first answer or a renewal.
- No answer goes back to silence. So after a speaker's no, only their own yes lets a lesson in, for as long as they're listed in the passage.
- Nobody whose answer is a yes or a no is taken off a passage, and that passage isn't deleted. They can be taken off once they say that it isn't their voice.
- No passage is given a title that another has. Which titles count as the same is only tested.
- Every answer gets a new entry in that speaker's history, which says what it is, who gave it and when.
- Only a coordinator changes the register, and only its teacher or a coordinator changes a lesson.
- Only a coordinator hands a lesson over, and only to a teacher or coordinator who has accepted their invitation and has an open account. Its title, day, notes and passages stay as they were.
- Nobody is renamed by someone else, and canceling an invitation doesn't take its name out of the history.
- Past lessons and the history are never changed.
- Everyone who is heard has a name on file, and a lesson's passages are in the register.

These rest on the proof alone:
- An old screen can say no, but can't give any other answer. A screen is old if the speaker has answered since, or the passage's title or description has changed.
- The history never tells of an answer that its speaker didn't have.
- Only a speaker and the coordinators can read that speaker's history.

### Proved of particular actions
**Saying no**
- A speaker's withdrawal, or a no that a coordinator writes down, is accepted whenever the speaker is listed in the passage. It ends their permission. A no that's written down becomes their answer, whatever that was, and repeating it adds no history.
- "Withdraw everything" is always accepted, and leaves none of the speaker's permissions standing. Closing their account leaves none either, and doesn't touch their other answers. There's no other way to close an account.
- A no for several is always accepted, and makes the answer no for each of those passages that the speaker is listed in.
- Each of these makes every earlier screen of those passages old, even if there was no permission to end. So a grant that was on its way is refused.
- Saving a no goes through no lessons. It only asks whether there are any, and a later change alerts their teachers. The compiler checks that of the one function that saves a no, and that it then fits in memory is only tested.
- None changes another speaker's answer. That isn't proved of a coordinator's withdrawing a single permission of their own.

**Saying yes**
- A grant is accepted exactly when its screen is up to date and it covers some day from today on. It then saves the terms that were sent.
- A yes for several is saved for all of its passages or for none. It's accepted exactly when its date hasn't passed, no passage is there twice, and each is up to date and belongs in that list. Each permission that it would save also has to cover some day from today on.
- A yes for several never replaces a no or "This isn't my voice", and a renewal changes nothing but end dates, and only to later ones.
- Neither a yes nor a no for several touches another speaker's answer, or a passage that wasn't sent.

**Lessons**
- A lesson passes the check before saving exactly when its day hasn't passed, and its passages exist, aren't repeated and aren't refused by a speaker.
- A coordinator's handover is accepted exactly when no lesson is there twice, and it's to a different teacher or coordinator, who has accepted their invitation and has an open account.
- Of the lessons that were sent, it hands over just those that are still the earlier teacher's, haven't passed and aren't refused by a speaker. Its reply counts those, and names the rest.
- Once a lesson is handed over, its earlier teacher can't open, change or delete it, unless they're a coordinator.

**What people are shown**
- A passage counts as usable on a day exactly when everyone heard in it has a permission that covers that month and hasn't ended.
- Teachers and coordinators are sent every speaker of a passage, each with their saved answer. A lesson comes with its saved day and all of its passages.
- A teacher's lists have only their own lessons, and opening someone else's gets just the reply that a missing one would.
- The answers that a speaker is sent are their own saved ones. What they're sent about one passage doesn't depend on anyone else's answer.

### Where the proofs stop
These are only tested:
- That the page sends what was shown, ticked or listed, and that each screen asks about the right day and draws the answer.
- That the server passes on just what was asked for, in "Withdraw everything", closing an account, an answer for several and a handover. The change itself is proved, but not that it's given all of the ticked passages, the chosen terms, or the right account or new teacher.
- That a full server, which then saves a no for several a passage at a time, goes through them all.
- That a list leaves nothing out, including a speaker's passages, their coming renewals and the lessons that depend on them.
- Finding the lessons that list a passage, which is what keeps it from being deleted, and counting them.
- Which day it is in Oklahoma, and whether a permission covers some day from today on.
- The counts after an answer for several, that no other passage gets a history entry, why a lesson wasn't handed over, and all mail.

The proofs trust Stet's store, and its accounts to say who is calling and with what role. They're about what this build changes, so rows from a backup or another release aren't covered, though a start checks that their speakers and passages exist. They say nothing of a call that panics, or of how long a reply takes. "Accepted" means by the app: a store that has no room can still refuse to save.

### Only checked as it runs
A passage has a speaker.

### Only tested
- The whole server agrees with a plain model of the rules on generated steps, which include old screens, restarts and passing days, and on every pair of things that can be done about one speaker (src/model.tests). Eleven races are run in several orders.
- An invitation never changes the role of someone who is already in the program.
- Closing an invited account ends its links for good, through generated resets, outages of the relay, crashes and reopenings (src/people.tests).
- When the server's memory is full, a single withdrawal still gets through, and so does one press of "Withdraw everything" or "Close the account", which was tried with 2,500 permissions (test/no_room*.mjs). Those two then save a passage at a time (src/short_of_room.stet), so one that's cut short leaves some standing, and the account open. A full disk was only simulated, where it refuses everything and the screen says that permissions still stand.
- So does a no for several, which was tried with 60 and with 1,000 passages (test/no_room_for_several.mjs). If its reply is then lost, the repeat counts those passages as left alone. A full server may have no room to draw a long "My words" when its address is opened directly. Its error page links to the home page, which does lead there.
- Each of the five ways of saying no gets through with 4,000 lessons with the longest notes at 128 MB, and with 8,000 at 256 MB (test/many_lessons.mjs). They also do, and their screens get their data, when a server is filled with long notes, long titles, many days, many passages or many teachers (test/long_texts.mjs and test/many_passages_or_teachers.mjs). slow/many_lessons_mail.mjs waits for the teacher's mail, so the gate leaves it out. To run it, copy it into test/ and use `stet test --scripts --only many_lessons_mail`.
- No route tells a teacher about another's lessons or a speaker's changes of mind, tells a speaker about a teacher's notes or another's answer, or tells either someone's email address (src/access.tests). A teacher who is heard in a passage does see, as any speaker does, which lessons list it.
- Mail goes to the right people at the right times, and no kind of mail names a speaker or a passage. A teacher is warned of each lesson that has a passage to replace, on generated steps that include late plans, closed accounts and outages (src/warning.tests).
- Everything that the screens show, including their confirmations, their turning to the new day at midnight, their searches in the syllabary, and their wrapping of long words.

The app can't stop someone from playing a recording, and it trusts coordinators to say truly who is heard and to invite each speaker at their own address. Any coordinator can demote another, or close their account.

## Finding your way
Start with share/permission.stet, which says what an answer means on a day, and share/one_yes.stet, which says what a yes for several does to each passage. src/state.stet has the saved data, src/rules.stet the rules, src/access.stet who may see what, and src/changes/ the edits. The claims about the whole program are in src/main.stet, and the proofs that nothing hidden leaks are in src/privacy.stet. The screens are in site/src/, and their tests in src/screens/.

Every search goes through site/src/searching.stet, since Stet's own tells the syllabary's cases apart. The page uses Stet's data table, sortable list, combobox, dialogs, menus, tabs, toasts and avatars. The strip of twelve months is drawn by hand, since it's a picture and not a table to sort. Coming lessons, a speaker's passages and the review of several aren't tables, since each item holds a list of its own. A handover's lessons are a plain list, since all of them have to show, in one order. Its new teacher is a radio button and not a combobox, since there are few, and each shows their address. The list for ticking is a data table, but has its own checkboxes, since the table's selection only counts rows that are still listed, and a tick has to last through a search or a change to its passage. MultiSelect was left for that, since it hides its rows in a popup and would make a chip of every tick. Tooltips were left out, because nothing that a speaker needs should depend on hovering.

## Putting it online
Stet's pages are experimental. Run `stet accept` whenever the saved types change.

For a hosting service, run `stet release --verify --target x86_64-linux-gnu` and then `stet deploy docker`, which adds a Dockerfile and out/backup. Ship everything in out/, and give it these settings. `stet doc DEPLOY BACKUPS` has the rest.
- HOST=0.0.0.0 serves other machines, and PORT is 8080 by default. HOSTS lists the names that people call it by, separated by commas, such as notes.example.com or a router's nas.lan or nas.fritz.box. The server refuses any other, apart from an address or a local name such as localhost.
- STET_BEHIND_PROXY=https says that a proxy in front of it handles TLS. With no proxy, as on a local network, set it to `none`. Passwords and cookies then travel unencrypted.
- DATA is the folder that it saves in, which has to be on a disk that lasts. After the first start, set DATA_THERE=1, so that it won't start empty if that disk is missing. Back it up with `out/backup --from FOLDER --to NEW_FOLDER`, and never with cp. Restoring a backup undoes the withdrawals since, so have the speakers check their answers afterwards.
- ADMIN_EMAIL and ADMIN_PASSWORD add a coordinator. Use an address that's yours, since its mail can reset the password. If no coordinator can sign in, a new address adds another.
- SMTP is the mail relay's HOST:PORT, and SMTP_LOGIN is user:password@HOST if it needs a login. MAIL_FROM is the sender's address, and SITE_URL is where a mail's links lead. Nobody can be invited without them. To print mail instead, set only SMTP=log.
