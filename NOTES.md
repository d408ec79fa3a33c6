# Notes

## Open questions for the owner
None.

## Rules that must always hold

### Who sees and does what
Nobody joins without an invitation. Whoever is heard in a passage is its speaker, whatever their role, so a teacher or a coordinator can be one too.

| | Sees | Does |
|-|-|-|
| A speaker | The passages that they're heard in, their own answers and history, and the coming lessons that list those passages | Grants, renews or withdraws their own permission, for one passage or several at once, or says that a voice isn't theirs |
| A teacher | Also every passage, each speaker's present answer, and their own lessons | Plans, changes and deletes their own lessons |
| A coordinator | Also every lesson, everyone's history, and everyone's email address | Lists passages, notes who is heard, invites people, writes down a speaker's no, and changes or hands over any coming lesson |

### Permission
- Only I can grant or renew my permission, and only for a passage that I'm heard in. Nobody inherits my say.
- A no that a coordinator writes down holds as firmly as my own, and only I can lift it.
- Once an invited person's account is closed, nobody can answer in their name by a link that was mailed before.
- Once I've been invited, only I can change my name, so nobody else is put in my place.
- A passage is usable on a date only if everyone heard in it permits that date.
- My permission covers only the months that I chose, up to and including my end date.
- Silence never gives or renews permission. Neither does time, a reminder or a lesson.
- I can always withdraw, from any screen however old, and it holds until I say otherwise.
- Nothing that a teacher plans can keep me from saying no. Each way of saying it works however many lessons list the passage. Unless the server is full, the screens where it's said or written down open, and the teachers get their mail.
- On a full server, wherever single withdrawals get through, one press of "Withdraw everything" or "Close the account" ends all of my permissions. Where they don't, the screen says that permissions still stand.
- A grant from a screen that hasn't shown my latest answer is refused. So is one from before any withdrawal, even one that found no permission to end, however it's sent.
- Once I've said yes or no, nobody can take me off the passage or delete it, unless I say that it isn't my voice.
- "Withdraw everything", a coordinator's withdrawal and closing my account leave none of those permissions standing.
- Every answer is written in its speaker's history, with who gave it and when, and the history is never changed.

### Answering for several passages
- Only my own answers change, and only for the passages that I ticked.
- Renewing several changes nothing but end dates, and only to later ones.
- A yes for several is saved whole or not at all, and never replaces a no or "This isn't my voice", however it's sent. Those only become a yes on the passage's own screen.
- A yes for several is refused if its end date has passed, a passage isn't of the kind that its list offers, a permission that it would save covers no day from today on, or a ticked passage has changed in a way that would refuse a single grant. A change to an unticked passage refuses nothing.
- A no for several is never refused for coming from an old screen. It does to each ticked passage what a single no would, and skips those that I'm no longer listed in.
- On a full server, a no for several gets through wherever single withdrawals do, or else the screen says that permissions still stand.
- Each changed passage gets its own history entry, and the others get none.

### Lessons
- No lesson is saved with a passage that a speaker has withdrawn, or in a month that a speaker left out, even from an old screen.
- No lesson is saved with a passage while anyone listed in it says that it isn't their voice. The teacher is told that a coordinator has to correct it.
- While I'm listed in a passage, no lesson is saved with it after my no, unless I've since given permission.
- A teacher whose account is open is mailed before a lesson that has a passage to replace, however late it was planned.
- A lesson that's already saved shows each passage that isn't usable on its date as needing to be replaced.
- Only its teacher or a coordinator can change or delete a lesson.
- A lesson can't be put on a day that has passed, and once its day has passed it stays as it was.

### Handing lessons over
- Only a coordinator hands lessons over, and only to someone who can then open them: another teacher or coordinator, who has accepted their invitation and has an open account.
- Handing over changes a lesson's teacher, and never its title, day, notes or passages.
- Once a lesson is handed over, its earlier teacher can't read, change or delete it, even from an old screen, unless they're a coordinator. If they're heard in it, they still see what any speaker does.
- Handing a lesson over saves it, so one that has passed, or that a speaker's answer keeps from being saved, stays with its teacher.

### Passages
- Only a coordinator lists, changes or deletes a passage.
- Every passage has someone who is heard in it.
- No passage is given a title that another has. Titles that differ only in case or in runs of spaces are the same. An older pair that differs only in its spaces stays until either is retitled.
- A passage that a lesson lists can't be deleted.

## Other rules that you'd notice
- A permission has to cover at least one day from today on.
- A renewal is "coming" from 60 days before a permission ends, or as soon as a lesson is planned for after its end, in a month that it covers. A lesson in a month that was left out doesn't bring it up, since renewing wouldn't permit that lesson.
- A speaker's screens, the review of several and a passage's screen only come with short lists of lessons. A passage whose list is too long shows how many there are, and "Show the lessons" fetches them, or says that they couldn't be shown.
- The single form for renewing says that the permission won't last any longer, until a later date is chosen.
- "My words" offers three ways to answer for several passages, each when some passage qualifies. Renew lists the permissions, running or ended, by end date and then title, and takes one end date. Give permission lists those that are waiting, by title, and takes one set of terms. Say no lists both kinds, by title.
- Renewing several leaves alone a permission that already runs to the chosen date or later.
- Nothing is ticked or filled in at first, and nothing can be saved with nothing ticked. Typing narrows the rows by title. One press ticks or unticks those that are shown, and never one that arrives later.
- A ticked passage stays in its list until it's unticked, even if it no longer qualifies, and is marked if it has changed.
- Before saving, a review names every ticked passage, what will become of it, and the coming lessons that the answer won't permit. Afterwards, the screen counts those that were changed, and those that were left alone or skipped.
- The browser's Forward may return to an earlier review, which saves just what it shows.
- When a yes for several is refused, the screen names each passage at fault, unticks those that have changed, and keeps the rest of the form.
- If a ticked passage has become a no or "This isn't my voice" by the time that a no for several arrives, it gets my no and a history entry, as it would from a single no, and counts as changed.
- Outside the history, a no reads "said no", and never "withdrawn".
- A lesson may be planned ahead of an answer or a renewal. Its passage shows as needing to be replaced until the speaker says yes.
- The review of a yes for several says that a lesson comes after the end date, and doesn't speak of renewing. The dialog for choosing a replacement names the passage that's being replaced.
- People offers "Hand over lessons" for anyone who has coming lessons, including the coordinator themselves, a closed account, and someone who no longer teaches. No new teacher is chosen at first.
- The confirmation names both people, and lists the lessons by date. Its list doesn't change while it's open. Confirming hands over those lessons as they now stand, and none that was planned since.
- A lesson that a speaker refuses, by a no, a month that's left out or "This isn't my voice", isn't handed over until that passage is replaced. One that only awaits an answer or a renewal is.
- A listed lesson is left out if it has been deleted, or is now someone else's, even the new teacher's. Afterwards, the screen counts those that were handed over, and names each of the others, with the reason.
- A coordinator can write down a no for any listed speaker who phones or stops by, whatever their answer. The confirmation says that they then can't be taken off. The history names the coordinator, and only speaks of a withdrawal if a permission was running. Repeating it adds no history.
- When a speaker dies or leaves, their permissions run to their end dates. Closing their account withdraws those at once, and leaves their other answers alone.
- A coordinator can take someone off a passage while they haven't answered, to correct a mistake. Saving first asks them to confirm, by name, since the passage may then be used without that answer. The history shows it, by name, even if their invitation is then canceled.
- "This isn't my voice" replaces my answer, and lets a coordinator take me off. If I had said no, I'm warned that the passage may then be used despite it. If I'm listed again, it stands until it's replaced.
- Correcting a passage's title, description or whereabouts ends no permission. It's written in the history of everyone who is heard in it.
- The history shows each grant with its note.
- "Withdraw everything" also says no to the passages that are waiting for an answer.
- Each person needs an email address of their own. An invitation to one that's in use is refused, even if its first invitation is still waiting. Whoever reads a speaker's mail can reset their password.
- Every search, for a passage, a person or a past lesson, ignores case, in the syllabary too.
- A long word wraps wherever it's shown, down to a window of 320 pixels.
- Nobody is told that an invitation failed or expired.
- Two people may have the same name, and anyone can change theirs, which also changes it in the history. Only coordinators see the addresses that tell them apart.
- An invitation can't be canceled while its speaker is listed in a passage.
- People offers "Close account" for someone who is only invited, too. That ends their link for good, drops one that's still waiting to be mailed, and leaves their answers as they are. No other is mailed until they're reopened and a coordinator sends a new one.
- A form that's left for another screen isn't kept.
- If a passage is deleted or an invitation canceled while someone has it chosen in a form, the form says so, and isn't saved until they remove it.
- A day begins and ends in Oklahoma (America/Chicago), as src/today.stet says.
- Days that have passed aren't judged. A past lesson shows no verdict, since today's answers say nothing about that day.
- A screen that's left open moves on to the new day at midnight, so a permission that has ended stops showing as usable.
- About two minutes after an answer or a newly listed speaker stands in the way of a coming lesson, its teacher gets one mail, which lists each affected day once. They get another at 9 in the morning three days before a lesson that still needs a change, or as soon after as the server is up.
- If that time has passed when a save gives a lesson a new day or passage, and it then has a passage to replace, its teacher gets the mail about two minutes later, unless the lesson's day is over by then. Changing only its title, its notes or the order of its passages brings none, and nor does removing one.
- A teacher with a coming lesson that needs a change also gets it about two minutes after their account is reopened, or after they're made a teacher again.
- A lesson's mail goes to whoever teaches it by then. If a lesson that's handed over has a passage to replace, its new teacher gets that mail about two minutes later.
- At 9 in the morning, a speaker gets one mail if a new passage is waiting for their answer, or a permission has 30 days or fewer left. Each is brought up only once, so a speaker who is taken off a passage and listed again isn't mailed again.
- Mail names no speaker and no passage, and none goes to a closed account. A speaker's reminders wait until it's reopened.
- There's no quota. Anyone who can save can fill the server, and nobody can then grant or plan. "Withdraw everything" then adds no history where the answer was already no. Nor does a no for several, which counts those as left alone.
- Restoring a backup brings back each permission that was withdrawn after it was made, and nobody is told. Someone has to ask the speakers again.
