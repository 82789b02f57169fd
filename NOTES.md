# Notes

## Open questions about the spec
None.

## Rules that must always hold
"Limits" in README.md says where a rule stops short.

Who may see and do what:
- A visitor sees nothing, and people only get in by invitation.
- An interviewer sees their own free hours, the hours that they're asked for, and their own interviews, with the name, position and briefing of those candidates. They never see a proposal, another candidate, a candidate's email address, whom a request is for, or why someone else declined. No mail names a candidate.
- Only you can change your free hours, and all that an interviewer can do to a day is to give up their own interview.
- Only recruiters change subjects, who covers them, which goes last, and candidates. Only they plan and confirm days, see who could help, and ask. Only admins give out roles and set the time zone.

Bookings:
- A day has one to four one-hour interviews, back to back, and confirming a proposal or a repair covers each of its subjects exactly once.
- Nobody interviews the same candidate twice, so someone who is on one of their days is never put on another.
- Someone is only booked for a subject that they cover, in an hour that they've marked free and that hasn't begun, and never for a candidate whom they've declined for good. So a proposal can't be confirmed once one of its interviewers is busy. The hour stays marked free for as long as it's booked.
- Nobody is in two interviews at once, whether interviewer or candidate. So no change books a colleague in an hour of their own day as a candidate, even one that isn't confirmed.
- Nobody is booked in, or asked for, an hour that's recorded as declined, for any candidate, until they mark that very hour again.
- The app never proposes or books the subject that goes last in an earlier hour, except one that a confirmed day already has it in. A day without that subject is planned as if none went last.
- An interview that has begun never changes, unless its candidate is deleted. If it's booked, it stays begun whatever time zone is set.
- A change to a day releases nobody whom its form didn't name.

Repairs and requests:
- A repair keeps everyone else's time and subject whenever qualified replacements are free for all of the day's gaps.
- "Needs repair" reaches someone who can repair the day, unless they made the gap themselves, and never anyone who can't. No mail asks for a repair to a missed day.
- An hour that's listed as helping really does: marking it lowers the shortfall by one, and at zero there's a proposal.
- Asking and answering book nobody, and change only the answerer's own hours.
- A request that has closed never comes back.

## Other rules that a user would notice
Hours and the clock:
- Interviews start on the hour, and run between 7 AM and 8 PM on any day of the week. Hours can be marked, and days planned, up to a year ahead.
- Every time is on the office's clock, which is UTC until an admin sets it. Changing the zone leaves 10 AM at 10 AM. A refused zone names the latest booked hour that wouldn't have begun in it, and says to try again once that has come there.
- An interview counts as held once its hour has begun, even if the candidate doesn't turn up. Its interviewer sees it for 30 days.

People and subjects:
- Recruiters all share the same candidates, and can interview too. Admins can demote or disable each other.
- Taking a subject from someone, or retiring it, leaves confirmed interviews as they are. Disabling an account takes that person off their subjects and coming interviews.
- Wherever a recruiter picks, asks or releases a colleague, an email address is shown beside any name that two people share, ignoring capitals. Everyone on People counts, even if they're only invited, or disabled. A copied agenda has no addresses.
- Planning or changing a colleague's own day, or editing a candidate's address, is refused if it would make a clash with their interviews in an hour that hasn't begun. The refusal names the earliest.

Proposals and repairs:
- A proposal reserves nobody, so the first recruiter to confirm gets the hour. Among equal choices, it picks whoever has the fewest interviews that week.
- A proposal that's on screen holds still. If it goes out of date, it says why, and can be proposed again. It starts over if the day changes, if for a while no lineup fits, or on a reload.
- A repair that can't keep the times may reorder the whole day within the same hours, and disturbs as few of the remaining interviewers as it can. It never moves the date or the starting hour.
- An interview can be declined until its hour begins. Whoever declines rules out that hour, each hour of that date, or that candidate, which can't be undone. Those hours are cleared, even any that have begun. Another interview on that date stands, though its hour is recorded as declined too.
- Someone whom a recruiter replaces isn't proposed for that day again until it has another start or other subjects.
- If an hour begins with nobody booked, the day is missed, and isn't repaired even after a later decline. It can be moved if none of its interviews has been held. Otherwise, while it has hours to come, its card says to cancel the rest and plan the remaining subjects as a new day.

Changing a day:
- A change keeps whoever's hour and subject are both still in the day, and releases the others at once. If that leaves nobody booked, the day is unconfirmed. A save with the same start and the same subjects, in any order, alters nothing, not even the history.
- A change only drops interviews when its hours are some of the day's own, and its subjects are just those that these hours have. Each hour then keeps its subject, and its interviewer or its gap. If any other change keeps someone booked, and the subject that goes last wouldn't be last, it swaps with the one that would, and whoever had either is released.
- After each choice, a confirmed day's form names just those whom saving would release, in the order of their hours, or says that nobody is. A save that would release anyone else is refused, and one that releases fewer is accepted.

The subject that goes last:
- At most one subject goes last, and at first none does. Setting it on another moves it, and taking it off a subject that no longer has it does nothing. It survives renaming and retiring. It shows on Subjects, even when it's retired, and where a day's subjects are chosen.
- Every proposal for a day with that subject ends with it, unless it only fills a confirmed day's gaps, or that subject has begun. If no such order can be staffed, nothing fits, and the card says which subject goes last. The suggested hours and who could help go by the same lineups, and the grid rules out the hours that a subject can't have.
- The setting applies at once, so a proposal on screen that doesn't follow it can't be confirmed. Changing it alters no saved day, and mails nobody.

Asking for cover:
- When no lineup or repair fits a day that isn't missed, its card gives the shortfall: the fewest extra free hours, each one colleague's, that would let a lineup be confirmed. It lists every colleague and hour that's in some such smallest set, five at first, or says that nobody can help. It never counts on someone who hasn't joined.
- While anyone is booked, an entry is marked "Nobody moves" if some smallest set that has it lets them all keep their hour and subject. Those come first, and then it goes by fewest other interviews that week, earlier hour, and name, ignoring capitals.
- Any recruiter may ask for any entries. Asking is refused if the entry isn't on the list, even if its request is open, and otherwise asking again does nothing. The card shows a day's waiting requests, even once there's a proposal, and Schedule counts them. The history has each request and answer.
- My interviews shows each hour that's asked for once, earliest first, and one answer settles every day's request for it. "I can't" declines the hour. "I'm free" marks it, and marking it in any way is that answer.
- A request closes when it's answered, or when its day is confirmed, repaired, given another start or other subjects, canceled or deleted. A decline or a replacement leaves it open.
- A request is hidden from both sides while its hour has begun or is declined, or its day is missed. It's also hidden while the colleague has declined the candidate, was taken off the day, has another interview in that hour, is a candidate in it, is on another of the candidate's days, or has begun an interview on this one. So it is while they cover no subject that's still to begin and that the one going last allows in that hour. Whether the rest of the day could then be staffed makes no difference, and nor does a waiting repair.
- Answering a closed or hidden request changes nothing, and says that it's no longer open. A hidden request closes, with no mail and no history, when its hour is marked, or is answered for another day.

Mail:
- Nobody is mailed about their own change. Each request has one mail, so two days that ask for one hour send two, and each day's answer has one too.
- "Needs repair" and answers go to the recruiter who planned the day. If she is disabled or only an interviewer when one is to go, or the relay refuses her address for good, it goes instead to every other recruiter and admin who has joined and isn't disabled. A mail that's only deferred waits for her. So does one whose refusal may be the relay's own fault, unless the relay takes it for one of the others.
- A mail says only what's still true when it goes, and isn't sent if nothing is. If the day has been missed, "Needs repair" reads "Missed" instead, with the day's start. A request's mail needs that very request to be open and not hidden. An answer's needs its day to exist and its hour not to have begun, and the hour to be still free and unbooked, or still declined.
