# Notes

## Open questions for the owner
Each has the answer that the app gives today.

1. **May anyone but the speaker withdraw?** The brief keeps only granting and renewing for the speaker. So a coordinator may write down a withdrawal for a speaker who phones or stops by. The history names the coordinator, and only the speaker can give permission again.
2. **What happens when a speaker dies or leaves?** Nobody inherits their say. Their permissions run to their end dates. If a coordinator closes the account, they're withdrawn at once, since the speaker could no longer withdraw them.
3. **May a lesson be planned ahead of an answer or a renewal?** Yes, or no lesson could depend on a renewal. The passage shows as needing to be replaced until the speaker says yes.
4. **Does correcting a passage's title, description or whereabouts end its permissions?** No. The change is written in the history of everyone who is heard in it.
5. **Whose calendar is it?** A day begins and ends in Oklahoma (America/Chicago). A program in North Carolina would change one line in src/today.stet.
6. **Should a speaker who hasn't answered be safe from being taken off a passage?** They aren't, so that a mistake can be corrected. But the passage may then be usable without them, and they aren't told. Nor can a coordinator write down a no for one who phones, since only a yes can be withdrawn for them. The alternatives are to allow that no, or to need their "This isn't my voice" first.
7. **Should "This isn't my voice" cancel an earlier no?** It does. The passage stays unusable while they're listed, but lessons can be saved with it again, and they can be taken off. If they're listed again later, that answer stands, and they aren't asked afresh.
8. **What if two speakers share a mailbox?** Each needs an address of their own, so the second can't be invited at the same one. Whoever reads a speaker's mail can reset their password.
9. **May two people have the same name?** Yes, and anyone can change theirs to another's, which also changes it in the history. Only coordinators see the addresses that tell them apart.
10. **Should one person be limited in how much they save?** Nobody is. A script signed in as a teacher can fill the server, and nobody can then grant or plan. A single withdrawal still gets through, but "Withdraw everything" is refused for more than about six passages. The alternative is a quota.
11. **Who makes up for a restored backup?** It brings back each permission that was withdrawn after the backup was made, and nobody is told. Someone would have to ask the speakers again.

## Rules that must always hold

### Who sees and does what
Nobody joins without an invitation. Whoever is heard in a passage is its speaker, whatever their role, so a teacher or a coordinator can be one too.

| | Sees | Does |
|-|-|-|
| A speaker | The passages that they're heard in, their own answers and history, and the coming lessons that list those passages | Grants, renews or withdraws their own permission, or says that a voice isn't theirs |
| A teacher | Also every passage, each speaker's present answer, and their own lessons | Plans, changes and deletes their own lessons |
| A coordinator | Also every lesson, everyone's history, and everyone's email address | Lists passages, notes who is heard, invites people, writes down a withdrawal, and changes any coming lesson |

### Permission
- Only I can grant or renew my permission, and only for a passage that I'm heard in.
- Once I've been invited, only I can change my name, so nobody else is put in my place.
- A passage is usable on a date only if everyone heard in it permits that date.
- My permission covers only the months that I chose, up to and including my end date.
- Silence never gives or renews permission. Neither does time, a reminder or a lesson.
- I can always withdraw, from any screen however old, and it holds until I say otherwise. Question 10 has the limit on a full server.
- A grant from a screen that hasn't shown my latest answer is refused. So is one from before any withdrawal, even one that found no permission to end.
- Once I've said yes or no, nobody can take me off the passage or delete it, unless I say that it isn't my voice.
- "Withdraw everything", a coordinator's withdrawal and closing my account leave none of those permissions standing.
- Every answer is written in its speaker's history, with who gave it and when, and the history is never changed.

### Lessons
- No lesson is saved with a passage that a speaker has withdrawn, or in a month that a speaker left out, even from an old screen.
- A lesson that's already saved shows each passage that isn't usable on its date as needing to be replaced.
- Only its teacher or a coordinator can change or delete a lesson.
- A lesson can't be put on a day that has passed, and once its day has passed it stays as it was.

### Passages
- Only a coordinator lists, changes or deletes a passage.
- Every passage has someone who is heard in it, and no two have the same title.
- A passage that a lesson lists can't be deleted.

## Other rules that you'd notice
- A permission has to cover at least one day from today on.
- A renewal is "coming" from 60 days before a permission ends, or as soon as a lesson is planned for after its end.
- A coordinator can take someone off a passage while they haven't answered, to correct a mistake. The history shows it, by name, even if their invitation is then canceled.
- "Withdraw everything" also says no to the passages that are waiting for an answer.
- Each person needs an email address of their own. An invitation to one that's in use is refused, even if its first invitation is still waiting.
- An invitation can't be canceled while its speaker is listed in a passage.
- If a passage is deleted or an invitation canceled while someone has it chosen in a form, the form says so, and isn't saved until they remove it.
- Days that have passed aren't judged. A past lesson shows no verdict, since today's answers say nothing about that day.
- A screen that's left open moves on to the new day at midnight, so a permission that has ended stops showing as usable.
- About two minutes after an answer or a newly listed speaker stands in the way of a coming lesson, its teacher gets one mail with the days that are affected. They get another three days before a lesson that still needs a change, or as soon after as the server is up.
- At 9 in the morning, a speaker gets one mail if a new passage is waiting for their answer, or a permission has 30 days or fewer left. Each is brought up only once.
- Mail names no speaker and no passage, and none goes to a closed account. Its reminders wait until it's reopened.
