# Reviews

## 2027-01-08, at b24ebab

Two bugs, both on a day that was confirmed before its subject went last.

### What was tried
- On the built server, 1,360 random dates of planning, confirming, declining, replacing, changing, asking and moving the setting. Some 97,000 cards were compared with a separate search of every lineup. The proposals, the fewest people disturbed, the shortfall, who could help and "Nobody moves" all agreed. Which requests show didn't, which is bug 2. A changed day's suggested hours matched what saving it gave.
- Also there: a visitor and an interviewer making recruiters' calls, a repeated confirmation, two at once for the same people, an address or a subject entered twice in other capitals, and a kill and restart. All were handled rightly.
- With 200 colleagues who are free for everything and 300 unconfirmed days, Schedule and Candidates each take 2 s, and the suggested hours 0.6 s.
- In the page: dialogs left open while someone else changes the day, a day under way, a missed day, the years 0 and 9999, and long names on a phone.
- Not tried: declines saved before requests were added, and a real mail relay.

### Bugs
Both start from the ticket's people, with no subject going last. Rita confirms Zoe's Tuesday as Manager with Mo at 10, Coding with Ann at 11, and Design with Bo at 12. Mo is free only at 10, and Cy is free at 11.

**1. Dropping another interview cancels Mo's, though a replacement is free for the day's gap.**
- Input: Rita sets Manager to go last. Ann declines her hour, and the card proposes Cy for it, with all the times kept. Before confirming that, Rita opens "Change time or subjects", unticks Design, and saves.
- Right answer: Mo keeps Manager at 10, and Cy is proposed for Coding at 11. NOTES.md says that such a day "keeps its order when its gaps can simply be filled, or when a change only drops interviews", and both are true here. README.md says that it "keeps its times for as long as replacements are free". If Rita confirms the repair first and then drops Design, Mo does stay.
- What it did: Mo is released, and mailed "Canceled: Manager on Tue, Mar 2 at 10 AM". Nobody is booked any more, and the card says "No lineup fits".
- The last line of NOTES.md can be read as asking for this, if an hour that was already empty counts as one that the change "leaves". The two lines can't both stand.

**2. A request stays open though the setting leaves its colleague nothing to take.**
- Input: Ann also covers Design, and has unmarked 12. Bo declines the date. The list is Ann 12, Cy 12, Mo 12, and Rita asks Ann for 12. She then sets Manager to go last.
- Right answer: Ann's request is hidden from them both. The ticket says "A request is hidden while this leaves its colleague nothing to take in that hour", and so does NOTES.md. Ann doesn't cover Manager. Design can only stay at 12 if the gap is simply filled, and then Ann keeps Coding at 11, and can't have both. So no lineup has her at 12, whoever else is free.
- What it did: the list rightly shrinks to Mo 12, but the card still has Ann under "Waiting for an answer", and she's still asked "Can you interview on Tue, Mar 2 at 12 PM?". Her "I'm free" is accepted and recorded, and the day is still one hour short. The grid then shows Ann for Design at 12, which she can't be given.

### For the owner to decide
Each of these was seen, and looks deliberate.
- **A change can release someone whom the form didn't warn about.** Coding with Ann at 10 and Design with Bo at 11 are confirmed. Rita adds Manager, which goes last, and starts at 9. The form says only "Interviewers whose hour and subject still fit stay booked", and Bo is released. On the day in the bugs above, swapping Coding for another subject releases all three people, and the form warns only of Manager's interviewer. Should it name everyone who will be released?
- **A repair can book the last subject first, in an hour that was never confirmed.** With no setting, Rita adds Manager at 10 to a day that's confirmed for 11 and 12, and leaves that gap open. She sets Manager to go last. The repair still books Mo at 10. The first question in NOTES.md covers this only if a gap that nobody ever had counts as confirmed.
- **"Repeat the week before" undoes a decline without saying so.** Ann declines Tue, Mar 9 with "I can't make that day", and later repeats the week before. Those hours are free again, and she's proposed for the very interview that she declined.
- **A deleted candidate can meet the same interviewer again.** Once Zoe was deleted and entered again with the same address, she was offered Ann, who had interviewed her, and Bo, who had declined her for good. README.md and the dialog both warn of it.
- **A wrong time zone can't always be taken back.** At 9 PM on Monday, an admin picks Pacific/Auckland by mistake. Tuesday's 10 AM interview is at once under way, so it can't be declined or canceled, and UTC is refused until that hour really comes. Nothing warns before the first change.
- **Small things on a card.** A missed day that was never confirmed shows Manager at 10 AM if it was ticked first, though it goes last. Once Ann has begun Coding at 10, the grid still shows her for Coding at 11, and the card says "Change the day", which is no longer offered. A subject's name of 40 wide letters runs off a phone's screen.

## 2027-01-08, at e0a6eb5

One more bug, a small one, in the mail. The code hasn't changed since the review above, so its two bugs stand. This one looked where that didn't.

### What was tried
- Mail, from the built server to a local SMTP relay, with no TLS or login: subjects in other scripts or with control characters, a SITE_URL that ends in a slash or a path, and one mailbox that's deferred or refused among good ones. The others weren't held up, and a deferred mail came five minutes later. Outages of hours and days were tried in scenes.
- Upgrades from the builds at 0a2dd1b and 0b6b507, with a decline saved and mail still queued. The days, hours and history came through, and the mail went.
- Accounts: inviting someone again, or someone of a higher rank, a disabled person's link, two admins removing each other at once, each kind of ADMIN_EMAIL at a restart, and losing a role or an account with a page open. All were handled rightly.
- In Chromium: dragging hours onto a booked one, quick clicks on a slow or lost connection, double clicks on answers and confirmations, two recruiters editing one candidate, typing a date, and joining by a link. Nothing was lost or done twice.
- With 100 colleagues who are free for a year and 3,000 coming days, Schedule takes 6 s to draw, and Candidates, People and a restart each take under 1 s. A second server on the same data, and a data file cut short, are refused at the start.
- Not tried: a relay with TLS or a login, and restoring a backup.

### Bug
**"Needs repair" is mailed for a missed day, even when the rest of it has just been canceled.**
- Input: with the ticket's people, Rita confirms Zoe's Tuesday as Coding with Ann at 10, Design with Bo at 11, and Manager with Mo at 12. Ann declines the date, and nobody replaces her. At 11:10 the card says "Missed", and "Cancel the rest of the day, and plan the remaining subjects as a new day". Sam cancels the rest.
- Right answer: Mo is told that his interview is canceled, and nobody is asked for a repair. NOTES.md says that a missed day "isn't repaired", and this one has no hour left to come.
- What it did: Rita is also mailed "Needs repair: Tue, Mar 2 at 10 AM". That's all that she hears of the cancellation, and the card has nothing left to press.
- A held-up mail does the same. On that confirmed day, Bo declines at 9:30 while the relay is down, and it comes back at 2:30 PM. Rita is then mailed "Needs repair" for a day that was missed and ended at 1 PM. NOTES.md says that such a mail "says only what's still true when it goes, and isn't sent if nothing is".
- She also gets it if Mo declines at 11:10, in place of Sam's canceling. The owner may want some mail there, but no repair can be made.

### For the owner to decide
Each of these was seen, and could be deliberate.
- **"Needs repair" can reach nobody.** If the relay refuses the planner's address with a 550, even for a full mailbox, the mail is dropped at once, and no other recruiter is told. It's also dropped after an outage of three days: it came after 68 hours, and not after 74, though the day could still be repaired. The day does show on Schedule. NOTES.md says that this mail always reaches someone, and neither it nor README.md gives these limits.
- **A colleague who applies for a job can interview herself.** Ann is entered as a candidate with her own address. She's proposed and confirmed as her own Coding interviewer, and then reads her own briefing. She can also be interviewed by Bo in the hour in which she interviews Yuri, though NOTES.md says that nobody is in two interviews at once, "whether interviewer or candidate". Can colleagues be candidates?
- **Someone who is replaced stays free for everyone else.** Ann calls in sick, and Rita presses Replace. Ann is at once proposed for Yuri in that same hour, and only she can unmark it.
- **The planner isn't told when another recruiter undoes her day.** Sam adds a subject that nobody can cover to Rita's confirmed day, or moves it to a date on which no lineup fits. Rita gets no mail, though she would if he replaced one interviewer.
- **A date that was declined under the first build can come back.** Ann declined a date at 0a2dd1b while she had another interview on it. Once that's canceled on today's build, its hour is free again. README.md only warns that she may be listed and asked.
- **"Copy agenda" has no time zone.** It's meant for the candidate, who may be elsewhere, and says only "Fri, Jan 15 · 10 AM – 12 PM" above the interviews.
