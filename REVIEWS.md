# Reviews

## 2027-01-08, at b24ebab

Two bugs, both on a day that was confirmed before its subject went last.

### What was tried
- On the built server, 1,360 random dates of planning, confirming, declining, replacing, changing, asking and moving the setting. Some 97,000 cards were compared with a separate search of every lineup. The proposals, the fewest people disturbed, the shortfall, who could help and "Nobody moves" all agreed. Which requests show didn't, which is bug 2. A changed day's suggested hours matched what saving it gave.
- Also there: a visitor and an interviewer making recruiters' calls, a repeated confirmation, two at once for the same people, an address or a subject entered twice in other capitals, and a kill and restart. All were handled rightly.
- With 200 colleagues who are free for everything and 300 unconfirmed days, Schedule and Candidates each take 2 s, and the suggested hours 0.6 s.
- In the page: dialogs left open while someone else changes the day, a day under way, a missed day, the years 0 and 9999, and long names on a phone.
- Not tried: declines saved before requests were added, and a real mail relay.

### Bugs
Both start from the ticket's people, with no subject going last. Rita confirms Zoe's Tuesday as Manager with Mo at 10, Coding with Ann at 11, and Design with Bo at 12. Mo is free only at 10, and Cy is free at 11.

**1. Dropping another interview cancels Mo's, though a replacement is free for the day's gap.**
- Input: Rita sets Manager to go last. Ann declines her hour, and the card proposes Cy for it, with all the times kept. Before confirming that, Rita opens "Change time or subjects", unticks Design, and saves.
- Right answer: Mo keeps Manager at 10, and Cy is proposed for Coding at 11. NOTES.md says that such a day "keeps its order when its gaps can simply be filled, or when a change only drops interviews", and both are true here. README.md says that it "keeps its times for as long as replacements are free". If Rita confirms the repair first and then drops Design, Mo does stay.
- What it did: Mo is released, and mailed "Canceled: Manager on Tue, Mar 2 at 10 AM". Nobody is booked any more, and the card says "No lineup fits".
- The last line of NOTES.md can be read as asking for this, if an hour that was already empty counts as one that the change "leaves". The two lines can't both stand.

**2. A request stays open though the setting leaves its colleague nothing to take.**
- Input: Ann also covers Design, and has unmarked 12. Bo declines the date. The list is Ann 12, Cy 12, Mo 12, and Rita asks Ann for 12. She then sets Manager to go last.
- Right answer: Ann's request is hidden from them both. The ticket says "A request is hidden while this leaves its colleague nothing to take in that hour", and so does NOTES.md. Ann doesn't cover Manager. Design can only stay at 12 if the gap is simply filled, and then Ann keeps Coding at 11, and can't have both. So no lineup has her at 12, whoever else is free.
- What it did: the list rightly shrinks to Mo 12, but the card still has Ann under "Waiting for an answer", and she's still asked "Can you interview on Tue, Mar 2 at 12 PM?". Her "I'm free" is accepted and recorded, and the day is still one hour short. The grid then shows Ann for Design at 12, which she can't be given.

### For the owner to decide
Each of these was seen, and looks deliberate.
- **A change can release someone whom the form didn't warn about.** Coding with Ann at 10 and Design with Bo at 11 are confirmed. Rita adds Manager, which goes last, and starts at 9. The form says only "Interviewers whose hour and subject still fit stay booked", and Bo is released. On the day in the bugs above, swapping Coding for another subject releases all three people, and the form warns only of Manager's interviewer. Should it name everyone who will be released?
- **A repair can book the last subject first, in an hour that was never confirmed.** With no setting, Rita adds Manager at 10 to a day that's confirmed for 11 and 12, and leaves that gap open. She sets Manager to go last. The repair still books Mo at 10. The first question in NOTES.md covers this only if a gap that nobody ever had counts as confirmed.
- **"Repeat the week before" undoes a decline without saying so.** Ann declines Tue, Mar 9 with "I can't make that day", and later repeats the week before. Those hours are free again, and she's proposed for the very interview that she declined.
- **A deleted candidate can meet the same interviewer again.** Once Zoe was deleted and entered again with the same address, she was offered Ann, who had interviewed her, and Bo, who had declined her for good. README.md and the dialog both warn of it.
- **A wrong time zone can't always be taken back.** At 9 PM on Monday, an admin picks Pacific/Auckland by mistake. Tuesday's 10 AM interview is at once under way, so it can't be declined or canceled, and UTC is refused until that hour really comes. Nothing warns before the first change.
- **Small things on a card.** A missed day that was never confirmed shows Manager at 10 AM if it was ticked first, though it goes last. Once Ann has begun Coding at 10, the grid still shows her for Coding at 11, and the card says "Change the day", which is no longer offered. A subject's name of 40 wide letters runs off a phone's screen.
