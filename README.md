# Speakers' Register

This is a web app for a Cherokee language program. The people who are heard in its recordings decide how long those may be used, and teachers see which lessons that affects. The recordings themselves are kept elsewhere.

- **A coordinator** invites everyone, lists each recorded passage, and notes who is heard in it.
- **Speakers** grant, renew or withdraw permission, and choose an end date and the months of the year.
- **Teachers** list the passages in their dated lessons, and are told when one needs replacing.

A passage is usable on a day only if everyone heard in it permits that day. NOTES.md has the rules in full.

## Trying it
Start the server from this folder, and wait until it prints `ready 8080`. It saves in data/, and prints its mail in the terminal instead of sending it.

    ADMIN_EMAIL=you@example.com ADMIN_PASSWORD=corn-beans-squash stet run

1. **Sign in.** Open http://127.0.0.1:8080, and sign in as `you@example.com` with the password `corn-beans-squash`. You're the first coordinator.
2. **Invite a speaker.** In People, press "Invite someone", enter `Ada` and `ada@example.com`, and press "Send the invitation". Open the link from the terminal in a private window, which will be Ada's. Set her password to `river-cane-basket`, and sign in with it.
3. **List a passage.** In your own window, go to Passages and press "List a passage". Call it `Corn`, choose Ada under "Who is heard in it", and press "Add to the register". It's "Not usable today", since she hasn't answered.
4. **Give permission.** In Ada's window, press "Answer" beside Corn, and then "1 year", "All year" and "I give permission". Your window now says "Usable today".
5. **Plan a lesson.** A coordinator can teach too, so go to Lessons and press "Plan a lesson". Call it `Planting`, and choose a day next week. Press "Add a passage", choose Corn, and press "Save the lesson". It's "Ready", and Ada now sees it under Corn.
6. **Withdraw.** In Ada's window, press "Change" beside Corn, and then "Withdraw permission" and "Don't use it". Your lesson now says "Needs replacing" and "Ada has said no." About two minutes later, the terminal prints the mail that tells you so.

## What's proved
The compiler proves these for every input, when you run `stet prove`.

**Permission**
- Only the speaker grants or renews their permission, so silence never does. All that anyone else can do to their answer is a coordinator's writing down a no.
- A passage counts as usable on a day exactly when everyone heard in it has a permission that covers that month and hasn't ended.
- A grant is accepted exactly when its screen is up to date and it covers some day from today on. It then saves the terms that were sent.
- A yes for several passages is saved for all of them or for none, and is only refused for the reasons in NOTES.md or for naming one twice. It never replaces a no or "This isn't my voice", and a renewal only moves end dates later.
- Every answer gets a true entry in its speaker's history, which is never changed. No answer goes back to silence.

**Saying no**
- A listed speaker's no is accepted from any screen, however old, and so is one that a coordinator writes down. It ends their permission.
- "Withdraw everything" leaves none of a speaker's permissions standing, and nor does closing their account.
- A no makes every earlier screen of its passages old, and an old screen can give no answer but no. So a grant that was on its way is refused.
- A no changes no other speaker's answer, and an answer for several changes no passage that wasn't sent.

**Passages and lessons**
- Only a coordinator lists, changes or deletes a passage, and nobody is renamed by someone else. Nobody whose answer is a yes or a no is taken off a passage, and that passage isn't deleted. No passage is given a title that another has.
- No lesson is saved with a passage while a listed speaker has said no, says that it isn't their voice, or has left out that month. That goes by the saved answers, whatever the teacher's screen showed.
- Only its teacher or a coordinator changes a lesson, and a past lesson is never changed.
- Only a coordinator hands a lesson over, and only to someone who can open it. Nothing else about the lesson changes.

**What people are sent**
- Teachers and coordinators are sent every speaker of a passage, each with their saved answer. A lesson comes with its saved day and all of its passages.
- A teacher's lists have only their own lessons, and opening someone else's gets the reply that a missing one would.
- What a speaker is sent about one passage doesn't depend on anyone else's answer. Only they and the coordinators can read their history.

The proofs trust Stet's store, and its accounts to say who is calling. They cover what this build changes, and not rows from a backup or another release. They say nothing of a call that panics, and "accepted" means by the app, since a store that has no room can still refuse to save.

## What's only tested
`stet test --scripts` runs the tests, which need Node 22.15 or later, and Chromium. One of them compares the whole server with a plain model of the rules, through old screens, restarts and passing days. These things are tested and not proved:
- The screens show the right thing for the right day, and send what was ticked or typed.
- The server passes on the passages, terms and people that were asked for, in "Withdraw everything", closing an account, an answer for several and a handover. The changes themselves are proved.
- A list leaves nothing out, and the counts after an answer for several are right. Finding the lessons that list a passage is only tested too.
- The server knows which day it is in Oklahoma, whether a permission covers some day from today on, and which titles count as the same.
- Every way of saying no gets through when there are thousands of lessons, or the server's memory is full.
- Mail goes to the right people at the right times, and names no speaker or passage.
- An invitation never changes someone's role, and closing an invited account ends its links for good.
- No other route gives away a lesson, a speaker's answer or history, or an email address.

That every passage has a speaker is checked as the program runs.

## Limits
- The app can't stop someone from playing a recording. It trusts coordinators to say truly who is heard, and to invite each speaker at their own address. Any coordinator can demote another, or close their account.
- Nobody may change an address. If someone was invited at the wrong one, close that account from People, which ends its link, and invite the right person afresh. A no that was written down for the closed account stays, and keeps that passage unusable.
- A coordinator's top bar is wider than a window of about 780 to 860 pixels.
- One answer for several handles 1,000 passages with the longest texts, on a server with 256 MB. A yes of over 20 MB saves nothing, and the screen asks for fewer.
- One handover takes 1,000 of the longest lessons with 128 MB. With any amount of memory, one of about 7,000 of those, or 57,000 short ones, is refused whole.
- A speaker's screens and a passage's screen come with about 128 KB of lessons. For a speaker that's about 1,500 with ordinary titles, and on a passage's screen about 300 with no notes, or 15 with the longest. A longer list shows its count, and "Show the lessons" fetches it, or says that it couldn't.
- A long list of lessons can fail to open. With 128 MB, a teacher's Lessons opened with 2,500 of the longest and not with 3,000, or with 42,000 short ones and not with 52,000. The same goes for a passage's whole list, and for a coordinator's Lessons and Overview, which count every teacher's. The limit is lower on a fuller server, and the links to the other screens still work.
- A full server saves a no for many passages one at a time, so one that's cut short leaves some permissions standing, and an account open. That was tried with 2,500 permissions. If the reply to a no for several is then lost, its repeat counts those passages as left alone. A long "My words" may only open from the home page, and a full disk, which was only simulated, refuses every save.

## Putting it online
Stet's pages are experimental. For a hosting service, run `stet release --verify --target x86_64-linux-gnu` and then `stet deploy docker`, which adds a Dockerfile and out/backup. Ship everything in out/, and give it these settings. `stet doc DEPLOY BACKUPS` has the rest.
- HOST=0.0.0.0 serves other machines, and PORT is 8080 by default. HOSTS lists the names that people call it by, separated by commas. The server refuses any other, apart from an address or a local name such as localhost.
- STET_BEHIND_PROXY=https says that a proxy in front of it handles TLS. With no proxy, set it to `none`. Passwords and cookies then travel unencrypted.
- DATA is the folder that it saves in, which has to be on a disk that lasts. After the first start, set DATA_THERE=1, so that it won't start empty if that disk is missing.
- ADMIN_EMAIL and ADMIN_PASSWORD add a coordinator. Use an address that's yours, since its mail can reset the password. If no coordinator can sign in, a new address adds another.
- SMTP is the mail relay's HOST:PORT, and SMTP_LOGIN is user:password@HOST if it needs a login. MAIL_FROM is the sender's address, and SITE_URL is where a mail's links lead. Nobody can be invited without them. To print mail instead, set only SMTP=log.

Back it up with `out/backup --from FOLDER --to NEW_FOLDER`, and never with cp. Restoring a backup brings back each permission that was withdrawn since, and nobody is told, so ask the speakers again.

## Working on it
AGENTS.md says where things are, and what to keep to. Where a screen does without one of Stet's ready-made parts, the reason is beside its code.
