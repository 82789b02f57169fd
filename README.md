# Interview Day Builder

Assembles a candidate's back-to-back interviews from qualified colleagues' free hours, and repairs the day when someone declines.

- **Recruiters** record who covers which subject, and choose a candidate's date, starting hour and up to four subjects. The app shows which starting hours would work, and proposes an order and an interviewer for each subject, to adjust and confirm.
- **One subject can go last,** such as the hiring manager's talk. It's set on Subjects, and then closes every day that the app puts in order. A day that was confirmed with it earlier keeps its times for as long as replacements are free.
- **Interviewers** mark their free hours on a week grid, see their own interviews, and may decline one. They're mailed when an interview is booked, moved or canceled.
- **After a decline,** the day's recruiter is mailed, or all the others if she has stopped recruiting or the relay refuses her address. They find a repair waiting to be confirmed, or else a grid that shows why there's none. If the day has been missed by then, the mail says that instead.
- **Changing a confirmed day** may release people. The form names them before it's saved.
- **When nothing fits,** the day's card says how many free hours it's short, and whose would help. A recruiter can ask for any of them. The colleague is mailed, and answers "I'm free" or "I can't" on My interviews. A recruiter still confirms.

## Starting it

    ADMIN_EMAIL=you@example.com ADMIN_PASSWORD=a-long-password stet run --watch

That needs Node 22.15 or later. Sign in at http://127.0.0.1:8081, set the office's time zone in Settings, and invite your colleagues from People. Nobody can join without an invitation, and until you set up mail, each one is printed. Admins give out roles, and can demote or disable each other.

To check a change, run `stet prove --thorough` and then `stet test --thorough --scripts`. After changing a saved type, run `stet accept`.

## What's proved, and what isn't

NOTES.md has the rules in full.

**Proved for every change that the server can make**
- Someone is only booked for a subject that they cover, in an hour that they've marked free and that hasn't begun.
- A change that books anyone leaves each of the day's subjects covered exactly once, by a different person.
- Nobody is on two of a candidate's days, no interviewer has two interviews at once, and nor has any candidate.
- A colleague who is linked to a candidate isn't newly booked in an hour of that candidate's days. Nor are those days given another hour, or a candidate linked to them by a new address, if that puts one of their coming interviews inside such a day. That the links follow the addresses is checked on every change.
- If there are qualified, free replacements for all of a day's gaps, a repair moves no subject and nobody else.
- While a subject goes last, no change puts it ahead of another interview on a confirmed day. If the day had it there before the setting, it may stay in that hour, even with a new interviewer.
- Confirming a proposal or a repair gives that subject the last hour, unless it has begun, or the repair only fills gaps.
- Someone who is recorded as taken off a day isn't booked on it until it has another start or other subjects. That replacing them records it is only tested.
- A booked hour stays marked free. A declined hour stays declined until its owner marks that very hour again.
- Only recruiters make a request, and never for a declined hour. An interviewer can only close their own. No request outlasts its day's being staffed, given another start or other subjects, or removed.
- Unless the candidate is deleted, an interview that has begun doesn't change, and someone who has declined them for good is never on their days again.
- No change of time zone makes a booked interview that has begun a coming one.
- Only recruiters change subjects, which goes last, qualifications and candidates. All that an interviewer can do to a day is to give up their own interview.
- Only you change your free hours or decline a candidate for good, and only an admin changes the time zone.

`State.rules`, the days' unique indexes and Day's `where` still check each change as the server runs.

**Proved of particular calls**
- Confirming succeeds just when a recruiter sends a lineup that follows those rules, for a day that has a gap and is still as she saw it, with nobody whom she has taken off it. It saves that lineup.
- A candidate's screen is sent all of their days. Every proposal for one can be confirmed at that moment, and there's a proposal whenever any lineup could be.
- Given an up-to-date plan, the page objects to a lineup just when the server would refuse it. Keeping the plan up to date, and disabling Confirm, are only tested.
- For a day without the subject that goes last, the same lineups can be confirmed, and the same hours would help, as if none went last. That its proposals are also picked and ranked as before is only tested.
- A change that only drops interviews leaves each other hour its subject, and its interviewer or its gap. That's proved of working out the changed day, and saving it is only tested.
- Changing a day leaves everyone their hour and subject, apart from those whom the page sent as named. That the form shows just those people, and the right ones, is only tested.
- Setting which subject goes last changes no day, hour or request. That the choice is saved, lasts through renaming and retiring, and mails nobody is only tested.
- A decline that's accepted takes its sender off the day, and leaves them unbookable for the hour, the date or the candidate that they chose, whatever the clock says later. Each of those hours is recorded as declined.
- Marking hours changes whether the sender is free in just those hours, and changes nobody else's. That nothing but marking adds a free hour is only tested.
- My hours is never sent a declined hour as free, unless it's booked. "Repeat the week before" only copies hours that were free in that earlier week. It counts as marking them, so it does undo a decline in the week that it fills.
- Given who has joined, each day that has a gap and isn't missed is sent its true shortfall, and just the colleagues and hours that are in some smallest set. It says that nobody can help just when no set would do. Finding who has joined, "Nobody moves" and the order are only tested.
- If a listed hour becomes free and nothing else changes, the shortfall falls by exactly one. It's zero just when there's a proposal.
- Asking changes nothing in the tables but requests and history. Answering changes no day, and no hour but the sender's own that they answered for, which ends up free or declined as they said. My interviews is never sent a request for a declined hour.
- Those who are picked to be asked for a repair are recruiters and admins who have joined and aren't disabled, and whom the relay hasn't refused: the day's own recruiter if she is one, and otherwise all of them, less any who know already. Recording who knows and who was refused, and that "Needs repair" goes to just those people, are only tested.
- The mail about a confirmed day's gap is worded "Missed" if a gap's hour has begun, and otherwise "Needs repair". That it's worded as it goes, and mail that the first release queued, are only tested.
- An interviewer who asks for a recruiter's data gets the same refusal, whatever is saved. What they are sent never depends on the history, which has the reasons for declines. Only their requests depend on who has declined a candidate. Those also depend on which candidate they are themselves, if any, but on no other detail of a candidate. This covers the queries that src/privacy.stet lists, and the list on People isn't among them.
- An interviewer only gets a candidate's name, position and briefing while they're on that candidate's day. No other code can open a candidate or their history, except for a recruiter.

**Where the proofs stop**
- src/eligibility.stet says what "qualified and free" means, from the saved rows alone. A mistake there would be proved too, so a scene also compares the server with a separate model, src/model.tests.
- "Begun" goes by the office's clock at the time of the change. Working out that hour is only tested, and the machine's own clock is trusted not to go back.
- They're about calls that return, so they don't rule out a panic. They trust Stet's store, its sign-in, and how it carries a call between the page and the server.
- They're about this build's changes. Rows that another build saved are checked at the start, and the server doesn't start if they have a double booking, a second meeting, a booked hour that isn't free, a booking with a declined candidate or on an unconfirmed day, or a day with no candidate.

**Only checked on every change, which is refused if it fails**
- A day has one to four different subjects, within office hours.
- Only recruiters set someone else's name.
- A colleague is linked to just the candidate who has their address.

**Only tested**
- That the first proposal disturbs the fewest people, and then spreads the work. That's compared with trying every lineup.
- The suggested hours, and that a valid request to mark hours, or to plan, change, cancel or decline, is accepted and does what it should. Those are compared with the model.
- Whom a change to a day releases so that a subject can go last. That's compared with the model too.
- Which hour a refusal names when a colleague's own day would clash, and that a start links the colleagues and candidates whom an earlier release saved.
- When asking and answering are accepted, which requests are hidden, and that marking an hour answers them. Those are compared with the model too.
- That a card's queries take under a second with 200 colleagues, in test/large_office.py.
- That an interviewer can't tell a candidate's email address, who else has applied, whom a request is for, or a colleague's address, free hours or bookings, and that no mutation's reply gives away a secret.
- That only admins give out roles, and who may invite or disable someone. The proofs take each person's role as given.
- That any other time zone is accepted, and which hour a refusal names.
- That someone who is disabled loses their subjects and coming interviews.
- The mail, including after an outage, the history, and all that the screens show.
- Pages that are out of date, lost replies, restarts, and people acting at once. The gate tries each race in only a few orders.

## Limits

**Who is who**
- A candidate is known by their email address. Deleting one erases their days and history, so the app forgets who has met or declined them, as its dialog warns, and can offer those people if they're entered again. Copies stay for a time in the store's files, and in backups.
- Editing an address keeps the candidate's record, but someone who is then entered with the old address is a stranger to the app.
- A colleague is only known to be a candidate if the two have the same address, ignoring capitals, so enter them with the one that they sign in with. A recruiter who applies can read her own record, as she can any other.

**Hours and mail**
- A wrong time zone that puts an interview under way can't be taken back until that hour really comes.
- "Repeat the week before" counts as marking each hour that it copies, so it undoes a decline in the week that it fills.
- Mail that the relay can't take, as in an outage or for a full mailbox, is tried again for about three days, and is then given up. So "Needs repair" can reach nobody, though the day still shows on Schedule.

**What earlier releases saved**
- Most declines from before requests were added weren't recorded, so someone may be listed, and asked, for an hour or a date that they declined back then.
- If a date was declined under the first release, another interview's hour on it becomes free when that is canceled.
- If a colleague was booked during their own day as a candidate before the app refused that, the clash stays until someone changes it. It holds up no change or repair that leaves it as it is.

**The screens**
- On a day that was confirmed before its subject went last, someone who is already on it can still be asked for, and shown in the grid in, an hour that no lineup could give them.
- A missed day that was never confirmed lists its subjects as they were ticked, even the one that goes last.
- On a day that's under way, the grid shows a subject that has begun in later hours, and the card still says "Change the day", which is no longer offered.
- A very wide subject's name runs off a phone's screen.
- Stet's pages are experimental, so they may have bugs of their own.

## Finding your way

| For | Read |
|-|-|
| What's saved, and its rules | src/state.stet, day.stet, rules.stet, booking_rules.stet and invariants.stet |
| Which lineups may be confirmed | src/eligibility.stet, and for the page, share/plans.stet |
| Colleagues who are candidates too | src/applicants.stet |
| Who may see what | src/access.stet, and its proofs in privacy.stet |
| How a day is planned | src/availability.stet, planner.stet, staffing.stet and endings.stet, and then confirming.stet |
| Who could help, and requests | src/shortfall.stet, cover.stet and requests.stet |
| The screens | site/src/app.stet, and the files that it imports |
| The tests | The .tests files. src/company.tests has the people that they share |

The page uses Stet's look, data table, dialogs, menus, toasts, tooltips and MultiSelect. The week grid and the grid of who is available aren't extra/data_table, since they're pictures of hours, with no rows to sort or turn into cards. Nor is the list of who could help, which has one fixed order and shows five at first. A day's subjects are checkboxes and not a MultiSelect, so that all of them are in view. A lineup isn't extra/sortable, since many orders can't be staffed, so a button steps through those that can.

## Putting it online
For a hosting service, run `stet release --verify --target x86_64-linux-gnu` and then `stet deploy docker`, which adds a Dockerfile and out/backup. Ship everything in out/, and give it these settings.
- HOST=0.0.0.0 serves other machines, and PORT is 8080 by default. HOSTS lists the names that people call it by, separated by commas, such as notes.example.com or a router's nas.lan or nas.fritz.box. The server refuses any other, apart from an address or a local name such as localhost.
- STET_BEHIND_PROXY=https says that a proxy in front of it handles TLS. With no proxy, as on a local network, set it to `none`. Passwords and cookies then travel unencrypted.
- DATA is the folder that it saves in, which has to be on a disk that lasts. After the first start, set DATA_THERE=1, so that it won't start empty if that disk is missing. Back it up with `out/backup --from FOLDER --to NEW_FOLDER`, and never with cp.
- ADMIN_EMAIL and ADMIN_PASSWORD add an admin. Use an address that's yours, since its mail can reset the password. If no admin can sign in, a new address adds another.
- SMTP is the mail relay's HOST:PORT, and SMTP_LOGIN is user:password@HOST if it needs a login. MAIL_FROM is the sender's address, and SITE_URL is where a mail's links lead.
