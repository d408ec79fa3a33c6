# Notes

SPEC.md has the owner's brief, and README.md the limits. "I" is a speaker.

## Rules that must always hold

### Who sees and does what
Nobody joins without an invitation. Whoever is heard in a passage is its speaker, whatever their role, so a teacher or a coordinator can be one too.

| | Sees | Does |
|-|-|-|
| A speaker | The passages that they're heard in, their own answers and history, and the coming lessons that list those passages | Grants, renews or withdraws their own permission, for one passage or several at once, or says that a voice isn't theirs |
| A teacher | Also every passage, each speaker's present answer, and their own lessons | Plans, changes and deletes their own lessons |
| A coordinator | Also every lesson, everyone's history, and everyone's email address | Lists, changes and deletes passages, notes who is heard, invites people, writes down a speaker's no, and changes, deletes or hands over any coming lesson |

Nobody sees or does more than that.

### Permission
- Only I can grant or renew my permission, and only for a passage that I'm heard in. Nobody inherits my say, and silence, time, a reminder or a lesson never gives or renews it.
- Nobody is put in my place. Once I've been invited, only I can change my name, and once my account is closed, no link that was mailed before works.
- A passage is usable on a date only if everyone heard in it permits that date. My permission covers only the months that I chose, up to and including my end date.
- A yes from a screen that hasn't shown my latest answer is refused. So is one from before any withdrawal, even one that found no permission to end, however it's sent.
- Every answer is written in its speaker's history, with who gave it and when, and the history is never changed.

### Saying no
- I can always say no, to one passage or several, from any screen however old. It holds until I say otherwise, and so does a no that a coordinator writes down.
- "Withdraw everything", a coordinator's withdrawal and closing my account leave none of those permissions standing.
- Nothing that a teacher plans can keep me from saying no. Each way of saying it works however many lessons list the passage. Unless the server is full, the screens where it's said or written down open, and the teachers get their mail.
- There's no quota, so anyone who can save can fill the server, and nobody can then grant or plan. Wherever single withdrawals still get through, so does one press of "Withdraw everything", a no for several or "Close the account". Where they don't, the screen says that permissions still stand. A full server adds no history for the first two where the answer was already no, and a no for several counts those as left alone.

### Answering for several passages
- Only my own answers change, and only for the passages that I ticked. Each changed passage gets its own history entry, and the others get none.
- Renewing several changes nothing but end dates, and only to later ones. It leaves alone a permission that already runs that long.
- A yes for several is saved whole or not at all, and never replaces a no or "This isn't my voice", however it's sent. Those only become a yes on the passage's own screen.
- A yes for several is refused if its end date has passed, a passage isn't of the kind that its list offers, a permission that it would save covers no day from today on, or a ticked passage has changed in a way that would refuse a single grant. A change to an unticked passage refuses nothing.
- A no for several does to each ticked passage what a single no would, and counts it as changed, even if it has become a no or "This isn't my voice" since. It skips those that I'm no longer listed in.

### Passages
- Every passage has someone who is heard in it.
- Once I've said yes or no, nobody can take me off the passage or delete it, unless I say that it isn't my voice. Nor can a passage be deleted while a lesson lists it.
- No passage is given a title that another has. Titles that differ only in case or in runs of spaces are the same. An older pair that differs only in its spaces stays until either is retitled.

### Lessons
- No lesson is saved with a passage, even from an old screen, while someone listed in it has said no, says that it isn't their voice, or has left out the lesson's month. After a no, only that speaker's own permission lets a lesson in, for as long as they're listed. A lesson may be planned ahead of a first answer or a renewal.
- A lesson that's already saved shows each passage that isn't usable on its date as needing to be replaced.
- A lesson can't be put on a day that has passed, and once its day has passed it stays as it was.
- A teacher whose account is open is mailed before a lesson that has a passage to replace, however late it was planned. The mail goes to whoever teaches it by then, lists each affected day once, and leaves out a day that's over by the time that it's sent. It comes:
  - About two minutes after an answer or a newly listed speaker stands in the way of a coming lesson.
  - At 9 in the morning three days before the lesson, or as soon after as the server is up.
  - If that time has passed, about two minutes after a save gives the lesson a new day or passage. Changing only its title, its notes or the order of its passages brings none, and nor does removing one.
  - About two minutes after the lesson is handed to them, their account is reopened, or they're made a teacher again.

### Handing lessons over
- Only a coordinator hands lessons over, and only to someone who can then open them: another teacher or coordinator, who has accepted their invitation and has an open account.
- Handing over changes a lesson's teacher, and never its title, day, notes or passages.
- Once a lesson is handed over, its earlier teacher can't read, change or delete it, even from an old screen, unless they're a coordinator. If they're heard in it, they still see what any speaker does.
- Handing a lesson over saves it, so one that has passed, or that a speaker's answer keeps from being saved, stays with its teacher.

## Other rules that you'd notice

### Answers
- A permission has to cover at least one day from today on.
- A renewal is "coming" from 60 days before a permission ends, or as soon as a lesson is planned for after its end, in a month that it covers.
- The single form for renewing says that the permission won't last any longer, until a later date is chosen.
- "Withdraw everything" also says no to the passages that are waiting for an answer.
- A coordinator can write down a no for any listed speaker who phones or stops by, whatever their answer. The confirmation says that they then can't be taken off. The history names the coordinator, and only speaks of a withdrawal if a permission was running. Repeating it adds no history.
- "This isn't my voice" replaces my answer, and lets a coordinator take me off. A teacher who tries to save a lesson with the passage is told that a coordinator has to correct it. If I had said no, I'm warned that the passage may then be used despite it. If I'm listed again, it stands until it's replaced.
- The history shows each grant with its note. Outside the history, a no reads "said no", and never "withdrawn".

### The screens for several passages
- "My words" offers three ways to answer for several passages, each when some passage qualifies. Renew lists the permissions, running or ended, by end date and then title, and takes one end date. Give permission lists those that are waiting, by title, and takes one set of terms. Say no lists both kinds, by title.
- Nothing is ticked or filled in at first, and nothing can be saved with nothing ticked. Typing narrows the rows by title. One press ticks or unticks those that are shown, and never one that arrives later.
- A ticked passage stays in its list until it's unticked, even if it no longer qualifies, and is marked if it has changed.
- Before saving, a review names every ticked passage, what will become of it, and the coming lessons that the answer won't permit. For a yes, it says that such a lesson comes after the end date, and doesn't speak of renewing. Afterwards, the screen counts those that were changed, and those that were left alone or skipped.
- When a yes is refused, the screen names each passage at fault, unticks those that have changed, and keeps the rest of the form.

### Passages and lessons
- A coordinator can take someone off a passage while they haven't answered, to correct a mistake. Saving first asks them to confirm, by name, since the passage may then be used without that answer. The history shows it, by name, even if their invitation is then canceled.
- Correcting a passage's title, description or whereabouts ends no permission. It's written in the history of everyone who is heard in it.
- If a passage is deleted or an invitation canceled while someone has it chosen in a form, the form says so, and isn't saved until they remove it.
- The dialog for choosing a lesson's passage offers 100 at most, and typing finds the rest. For a replacement, it names the passage that's being replaced.
- People offers "Hand over lessons" for anyone who has coming lessons, including the coordinator themselves, a closed account, and someone who no longer teaches. No new teacher is chosen at first.
- A handover's confirmation names both people, and lists the lessons by date. Its list doesn't change while it's open. Confirming hands over those lessons as they now stand, and none that was planned since.
- A handover leaves out a listed lesson that has been deleted, or is now someone else's, even the new teacher's. Afterwards, the screen counts those that were handed over, and names each of the others, with the reason.

### People and their mail
- Each person needs an email address of their own. An invitation to one that's in use is refused, even if its first invitation is still waiting. Whoever reads a speaker's mail can reset their password.
- Two people may have the same name, and anyone can change theirs, which also changes it in the history. Only coordinators see the addresses that tell them apart.
- An invitation can't be canceled while its speaker is listed in a passage.
- When a speaker dies or leaves, their permissions run to their end dates. Closing their account withdraws those at once, and leaves their other answers alone.
- Closing the account of someone who is only invited also drops a link that's still waiting to be mailed. No other is mailed until they're reopened and a coordinator sends a new one.
- At 9 in the morning, a speaker gets one mail if a new passage is waiting for their answer, or a permission has 30 days or fewer left. Each is brought up only once.
- Mail names no speaker and no passage, and none goes to a closed account. A speaker's reminders wait until it's reopened.

### Every screen
- A day begins and ends in Oklahoma (America/Chicago). A screen that's left open moves on to the new day at midnight, so a permission that has ended stops showing as usable.
- Days that have passed aren't judged. A past lesson shows no verdict, since today's answers say nothing about that day.
- Every search, for a passage, a person or a past lesson, ignores case, in the syllabary too.
- A long word wraps wherever it's shown, down to a window of 320 pixels.
