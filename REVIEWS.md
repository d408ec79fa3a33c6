# Reviews

## January 9, 2027, at 65660c9

I drove the built server over HTTP and in Chromium, and used scenes where days had to pass. I tried strangers and wrong roles, a repeated grant after a withdrawal, two people editing one passage or lesson, old forms, Back, Forward and reload, a withdrawal during an outage, restarts with other ADMIN_EMAILs, odd titles, addresses and dates, a phone's width, 3,000 passages with 600 lessons, and a full server with 128 MB. I didn't try a real mail relay or a backup.

I found no lost data, no leak, no passage wrongly called usable, and no way for someone else to undo a no, apart from question 2.

The cases below start as TICKET.md's do, on March 1, 2027, and times are Oklahoma's.

### Bugs, worst first
All three are small.

1. **A lesson can reach its day with a passage to replace, and its teacher never gets a mail.** At 10 in the morning on March 1, the coordinator moves Tom's "Baskets", whose Cane awaits Ada's answer, to March 4. NOTES.md promises a mail "three days before a lesson that still needs a change, or as soon after as the server is up", so Tom should get one. Through March 5 he got none, with the server up throughout. Nor did Una, who at that hour planned a new lesson with Cane for March 4.
2. **A lesson after a permission's end doesn't always bring up the renewal.** Tom plans a lesson with Cane for May 1, 2028. Ada then permits Cane from November to February, through December 31, 2027. NOTES.md says that a renewal is coming "as soon as a lesson is planned for after its end", so Cane belongs under "Coming renewals". It was under "Permitted", and the lesson said only "You left out that month". If the month is meant to come first, it's NOTES.md that's wrong.
3. **On a phone, a long word in a passage's title runs off the lesson's form.** List "1998_03_04_Ada_Smith_corn_story_part2.wav", put it in a lesson, and edit that lesson at 390 pixels wide. The title should wrap, as it does on the other screens. It ran out of its card, the page scrolled sideways, and "part2" was out of sight.

### For the owner to decide
1. **Should a lesson that a speaker refuses be handed over?** This is the open question in NOTES.md, and it can hurt. Close Tom's account, have Ada say no to Cane, and hand Tom's lessons to Una. "Baskets" stays with the closed account, and through its day nobody is mailed about it: not Una, Tom or the coordinator. The ticket would have given Una both the lesson and the mail. It can happen with no speaker having said no, since closing the account of a teacher who is heard in their own lessons turns their permissions into noes, so those lessons stay behind too. The confirmation lists them with no warning, and only the screen afterwards says so.
2. **Should a coordinator be able to mend a mistyped invitation?** Invite Wil at wli@example.com, list him in a passage, and write down his no. Canceling the invitation and taking him off are then both refused, People offers no "Close account" for someone who is only invited, and nothing changes an address. Whoever gets that mail can accept it and turn Wil's no into a yes, which I did. Wil himself can never answer for that passage.
3. **Should a reopened teacher get the mail that they missed?** Close Tom's account, have Ada withdraw Corn, and reopen it on March 6. He gets no mail about "Planting" on March 8. NOTES.md says that a closed account's "reminders wait until it's reopened", which holds only for a speaker's.
4. **Should one teacher's many lessons be able to shut others out?** NOTES.md says that there's no quota, but this begins well before the server is full, which took 8,800 lessons with the longest notes at 128 MB. With 3,000 of those coming, the coordinator's screen for a passage said only "Something went wrong", and that's the only place to write down a no. With 6,000, Una couldn't open her list of one lesson. Once it was full, her mail about a withdrawal failed at each of the five tries that I saw. Speakers could still sign in and withdraw, and 2,000 gave no trouble.
5. **Should Forward return to an outdated review?** In "Give permission for several", choose 2 years, press Review and "Go back", choose 6 months, and press the browser's Forward. The review offers to save the 2 years, though it does show that date.
6. **Should a speaker who is listed again be asked again by mail?** Wil gets the morning's mail about a passage, is taken off it, and is listed again a day later. It waits for his answer, but he gets no new mail.

### What's called proved
In a scratch copy I planted six slips together, and `stet prove` still proved all 129 claims. I didn't run the tests on them. README.md now says that these aren't proved.
- `several.say_no` leaves out the first ticked passage.
- `several.say_yes` gives permission for all twelve months, whichever were chosen.
- `handover.confirm` gives the lessons to the coordinator, whoever was chosen.
- `people.set_disabled` reports success without closing the account.
- `permissions.mine` leaves out some of a speaker's passages.
- A coordinator's withdrawal of their own permission also withdraws another speaker's.

## January 9, 2027, at a2c8868

This looked where the review above didn't. The code is the same, so its findings stand. I didn't check what's called proved.

I drove the built server over HTTP and in Chromium, with an SMTP relay on the same machine, and used scenes where days had to pass.
- **Withdrawing** a passage that many lessons list, on a server that's short of memory.
- **Mail:** a relay that puts off or refuses one address, a restart while a mail waits, the morning that the clocks change, and expired invitations.
- **Saved data:** an upgrade from the first saved layout, a file that's cut short, damaged or missing, a linked folder, and a second server on the same folder.
- **The page:** eight tabs at once, another account in the same browser, an account that's closed under an open screen, an answer that changes under a dialog, leaving a form and coming back, searching in the syllabary, printing, and 15 screens at 320 and 390 pixels.

I didn't try a relay with TLS or a login, or a backup, since this toolchain couldn't write out/backup.

### Bugs, worst first
The cases start as TICKET.md's do. "The longest notes" are 2,000 emoji, as in test/support/full_server.mjs.

1. **A teacher's lessons can keep a speaker from withdrawing.** NOTES.md says "I can always withdraw", and README.md that a single withdrawal gets through even when memory is full. The review above found that speakers could still withdraw, but that doesn't hold for a passage that the lessons list.
   - With STET_MEMORY=128M, Tom plans 4,000 lessons for September 1, each with Corn and the longest notes. The server isn't full: Una can still plan a lesson, and Ada can say no to Cane. Ada's withdrawal of Corn should be saved. It was refused with 507, and "Withdraw everything", a no for several, a coordinator's written no and closing her account all failed too. Each was tried three times, and three more after a restart. Corn went on showing as "Usable". A screen that Ada already had open said "That didn't get through, and wasn't saved. Please try again." Opened afresh, "My words" and Corn's own screen said only "Something went wrong", and so did the coordinator's Lessons.
   - The single withdrawal first failed at 3,000 lessons, and worked at 2,000. More memory only moves the limit: all five ways failed with 8,000 lessons at 256 MB, and with 16,000 at 512 MB.
   - On a full server it takes far fewer. At 128 MB, list a passage in 200 such lessons, and then fill the server with lessons that list nothing. Withdrawing that passage was refused with 507 in all three runs, while one that no lesson lists went through. With 100 lessons it failed in one run of four. "Withdraw everything" did get through there.
2. **Searching in the syllabary misses a title that's in the other case.** List "Ꮳꮃꭹ", and search for "ᏣᎳᎩ". It should be found, since "CORN" finds "Corn", and the register refuses "ᏣᎳᎩ" as the same title. Nothing was found in Passages, in a lesson's dialog for choosing a passage, or in "Say no to several". This is small.
3. **On a phone, a long word in a title runs off the notice that confirms a no.** At 390 pixels wide, say no to "1998_03_04_Ada_Smith_corn_story_part2.wav". The title should wrap, as it does in the dialog just before. It was cut off, and the notice's close button was off the screen. This is small too, and is like bug 3 above.

### For the owner to decide
1. **Should a coordinator be told that an invitation has failed?** One that the relay refuses is still reported as sent, and after eight days People shows an expired one as just "Invited". A speaker who is only invited still gets the one mail about a waiting passage, though they can't yet sign in to answer it.
2. **Should a lesson's form keep its passages when the teacher looks away?** Fill in a new lesson with two passages, open Passages to check something, and press Back. The form is empty. A notice quotes the title, day and notes, but the passages have to be chosen again. A new passage's form loses its speakers in the same way. In a saved lesson, an unsaved replacement is dropped with no notice.
