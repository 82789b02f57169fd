# Notes

## Open questions about the spec
None.

## Rules that must always hold
Who may see and do what:
- A visitor sees nothing. People get in by invitation.
- An interviewer sees their own free hours, the hours that they're asked for, and their own interviews, with the name, position and briefing of those candidates. They never see another candidate, a candidate's email address, or why someone else declined.
- Only you can change your free hours.
- All that an interviewer can do to a day is to give up their own interview.
- Only recruiters change subjects, who covers them, which goes last, and candidates. Only they plan and confirm days, see who could help, and ask. They all share the same candidates, and can interview too.
- An admin is a recruiter who also gives out roles and sets the office's time zone.

Interview days:
- A day has one to four one-hour interviews, back to back, each on a different subject.
- Confirming a proposal or a repair covers each of the day's subjects exactly once.
- Nobody interviews the same candidate twice, so someone who is on one of their days is never put on another. A candidate is known by their email address.
- Nobody is in two interviews at once, whether interviewer or candidate.
- Nobody is booked to interview in an hour of their own day as a candidate, confirmed or not. A colleague with a candidate's address, ignoring capitals, is that candidate. Only such clashes as were already saved stay.
- Someone is only booked for a subject that they cover, in an hour that they've marked free and that hasn't begun. So a proposal can't be confirmed if one of its interviewers has since become busy.
- Someone who has declined a candidate for good is never booked for them.
- A declined hour takes no new interview until its owner marks that very hour again. Declining a date declines each of its hours.
- A repair keeps everyone else's time and subject whenever qualified replacements are free.
- The app never puts the subject that goes last in an earlier hour. It only leaves it in one that a confirmed day already has it in.
- A day without that subject is planned as if no subject went last.
- An hour stays marked free while it's booked. To get it back, decline the interview.
- An interview that has begun never changes, unless its candidate is deleted.
- A booked interview that has begun stays begun, whatever time zone is set.
- A change to a day releases nobody whom its form didn't name.
- "Needs repair" reaches someone who can repair the day, unless they made the gap themselves, and never anyone who can't. That needs a relay that takes it for one of them within about three days.
- No mail asks for a repair to a missed day.

Asking for cover:
- Nobody is asked for an hour that they've declined, for any candidate, until they've marked it again. "I can't" declines an hour too.
- A listed hour really helps: marking it lowers the shortfall by one, and at zero there's a proposal.
- Asking and answering book nobody, change only the answerer's own hours, and tell an interviewer nothing about any candidate but themselves.
- A request that has closed never comes back.

## Other rules that a user would notice
- Interviews start on the hour, and run between 7 AM and 8 PM on any day of the week.
- Every time is on the office's clock, which is UTC until an admin sets it. Changing the zone leaves 10 AM at 10 AM.
- A zone is refused while a booked interview that has begun wouldn't have begun in it. The refusal names the latest such hour, and says to try again once that has come in the new zone. An hour with nobody booked holds nothing up.
- An interview counts as held once its hour has begun, even if the candidate doesn't turn up, and its interviewer isn't offered for that candidate again.
- A proposal reserves nobody, and interviewers don't see it. The first recruiter to confirm gets the hour.
- Among equal choices, a proposal picks whoever has the fewest interviews that week.
- Hours can be marked, and days planned, up to a year ahead.
- A proposal that's on screen holds still. If it goes out of date, it says why, and can be proposed again. It starts over if the day changes, if for a while no lineup fits, or on a reload.
- A repair only keeps the times if every gap can be filled. Otherwise it may reorder the whole day within the same hours, and disturbs as few of the remaining interviewers as it can. It never moves the date or the starting hour, which only a recruiter does.
- Whoever declines chooses what that rules out: that hour, that whole date, or that candidate for good.
- Declining an hour or a date clears those free hours, even any that have begun, and marking them again undoes that. Any other interview on that date stands, but its hour doesn't become free if it's released. Declining a candidate can't be undone.
- An interview can be declined until its hour begins. If an hour begins with nobody booked, the day is missed. It isn't repaired, even after a later decline, since every subject must be covered. It can be moved if none of its interviews has been held. Otherwise, while it has hours to come, its card says to cancel the rest and plan the remaining subjects as a new day.
- Changing a day keeps whoever's hour and subject are both still in it, and releases the others at once. The subject that goes last can release two more, as below. A save with the same start and the same subjects, in any order, leaves the day and its history as they were.
- For a confirmed day, the form names just those whom saving would release, in the order of their hours, or says that nobody is, after each choice. Shared names have their addresses. A save that would release anyone else is refused, and changes nothing. One that releases fewer is accepted.
- A change only drops interviews when its hours are some of the day's own, and its subjects are just those that these hours have. Each of those hours then keeps its subject, and its interviewer or its gap, whether or not that can be filled. Any change that leaves nobody booked makes the day unconfirmed.
- Planning or changing a colleague's own day, or editing a candidate's address, is refused if it would make a clash with their interviews in an hour that hasn't begun. The refusal names the earliest. A clash that's already saved holds up no change or repair that leaves it as it is.
- Someone whom a recruiter replaces isn't proposed for that day again until it has another start or other subjects.
- Taking a subject from someone, or retiring it, leaves confirmed interviews as they are. Disabling an account takes that person off their subjects and coming interviews.
- Where a recruiter picks who covers a subject or takes an interview, and on whoever is chosen, an email address is shown beside any name that two colleagues share, ignoring capitals. Everyone on People counts, even if they're only invited, or disabled. A copied agenda has no addresses.
- An interviewer's past interviews are listed for 30 days.
- Mail never names a candidate. Nobody is mailed about their own change.
- "Needs repair" goes to the recruiter who planned the day. If she is disabled or only an interviewer when it's to go, even after being held up, or the relay refuses her address for good, it goes instead to every other recruiter and admin who has joined and isn't disabled. A mail that's only deferred waits for her. So does one whose refusal may be the relay's own fault, unless the relay takes it for one of the others.
- If the day is missed when that mail goes, it reads "Missed" instead, with the day's start, and goes to the same people.
- A mail that has been held up says only what's still true when it goes, and isn't sent if nothing is. So a request's mail needs that very request to be open and not hidden. An answer's needs its day to exist and its hour not to have begun, and the hour to be still free and unbooked, or still declined.
- Deleting a candidate erases their days and history, so the app forgets who has met or declined them, as its dialog warns. It keeps no trace of them, or of an address that has been edited. Copies stay for a time in the store's files, and in backups.

Asking for cover:
- When no lineup or repair fits a day that isn't missed, its card gives the shortfall: the fewest extra free hours, each one colleague's, that would let a lineup be confirmed. It lists every colleague and hour that's in some such smallest set, five at first, or says that nobody can help. It never counts on a declined hour, or on someone who hasn't joined.
- While anyone is booked, an entry is marked "Nobody moves" if some smallest set that has it lets them all keep their hour and subject. Those come first, and then it goes by fewest other interviews that week, earlier hour, and name, ignoring capitals. Shared names have their addresses.
- Any recruiter may ask for any entries. Asking is refused if the entry isn't on the list, even if its request is open, and otherwise asking again does nothing. Each request has one mail, so two days that ask for one hour send two.
- The card shows a day's waiting requests, even once there's a proposal, and Schedule counts them. The history has each request and answer.
- My interviews shows each hour that's asked for once, earliest first, and one answer settles every day's request for it. "I'm free" marks the hour, and marking it in any way is that answer. Each day's answer is mailed to whoever would get its "Needs repair".
- A request closes when it's answered, or when its day is confirmed, repaired, given another start or other subjects, canceled or deleted. A decline or a replacement leaves it open.
- A request is hidden from both sides while its hour has begun, its day is missed, or the colleague has declined that hour or couldn't be booked in it even if free. That is, they cover none of the day's subjects that are still to begin, have declined the candidate, were taken off the day, have another interview in that hour, are a candidate in it, are on another of the candidate's days, or have begun an interview on this one, or the subject that goes last leaves them nothing to take in that hour. It stays in view when only the rest of its day can't be staffed, or when a repair that doesn't need it is waiting.
- Answering a closed or hidden request changes nothing, and says that it's no longer open. A hidden request closes, with no mail and no history, when its hour is marked, or is answered for another day.

The subject that goes last:
- At most one subject goes last, and at first none does. Setting it on another moves it, and taking it off a subject that no longer has it does nothing. It survives renaming and retiring. It shows on Subjects, even when it's retired, and where a day's subjects are chosen.
- Every proposal for a day with that subject ends with it, and so does every repair that does more than fill the gaps. If no such order can be staffed, nothing fits, and the card says which subject goes last. The suggested hours, the grid of who is available and who could help all go by the same lineups.
- The setting applies at once. A proposal on screen that doesn't follow it says so, and can't be confirmed. Changing it alters no saved day, and mails nobody.
- A confirmed day that has the subject earlier keeps its order when its gaps can simply be filled, or when a change only drops interviews. Once that subject has begun, the rest of the day can go in any order.
- If a change that does more than drop interviews leaves a confirmed day with an hour to fill, and that subject wouldn't be last, it swaps with the subject that would. Whoever had either is released.
