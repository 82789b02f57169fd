# Interview Day Builder

This web app assembles a candidate's back-to-back interviews from qualified colleagues' free hours, and repairs the day when someone declines.

A recruiter records who covers which subject, and colleagues mark their free hours. She then chooses a candidate's date, starting hour and up to four subjects. The app proposes an order and an interviewer for each subject, which she can adjust before she confirms it. She can also set one subject, such as the hiring manager's talk, to go last.

Interviewers see their own interviews, and are mailed when one is booked, moved or canceled. If one of them declines, the recruiter is mailed, and finds a repair waiting for her to confirm. When nothing fits, the day's card shows whose free hours would help, and she can ask those people.

SPEC.md is the owner's brief, and NOTES.md has the other rules.

## Running it

You need Stet, and Node 22.15 or later. Run this in the project's folder:

    ADMIN_EMAIL=you@example.com ADMIN_PASSWORD=a-long-password stet run

That serves the app at http://127.0.0.1:8080, saves in the folder data/, and adds an admin, who is also a recruiter. Everyone else has to be invited. Until you set up a relay, mail isn't sent, but is printed in the terminal, on the lines marked `mail:`. In a real office, set the time zone in Settings before anyone marks their hours.

### An example
This goes from an empty start to a repaired day. You interview on Design yourself, under the name Admin.

1. Open http://127.0.0.1:8080, and sign in as `you@example.com` with `a-long-password`.
2. On **People**, press **Invite someone**, and invite Ann at `ann@example.com`. Then invite Cy at `cy@example.com`. The terminal prints a link for each.
3. On **Subjects**, add Coding and Design. Choose Ann and Cy to cover Coding, and Admin to cover Design.
4. On **My hours**, press **Next week**, and mark Tuesday at 11 AM.
5. In a private window, open Cy's link, choose a password, and sign in as him. On **My hours**, mark that Tuesday at 10 AM. Then do the same with Ann's link, and leave her signed in.
6. Back in your own window, go to **Candidates**, press **New candidate**, and add Zoe at `zoe@example.com`.
7. Press **Plan a day**, tick Coding and Design, choose that Tuesday at 10 AM, and press **Propose a lineup**. The card proposes Coding with Ann at 10 and Design with Admin at 11. Press **Confirm day**.
8. In Ann's window, go to **My interviews**, and press **Decline**. Choose **I can't make that hour**, and press **Decline interview**. The terminal prints a mail to you that says "Needs repair".
9. Zoe's card now says "Repair proposed", with Cy for Coding at 10, and your own interview unchanged. Press **Confirm repair**, and the day is confirmed again.

src/example.tests takes those same steps.

## What's proved, and what's only tested

A rule that's proved holds for every input, and one that's tested has only been tried on some.

### The brief's own rules
These are proved for every change that the server can make.
- **Every subject is covered exactly once.** A change that books anyone leaves each of the day's subjects with one interviewer.
- **Nobody interviews the same candidate twice,** whether on one day or on two.
- **A repair keeps the times when it can.** If there are qualified, free replacements for all of a day's gaps, it moves no subject and nobody else.
- **A proposal can't be confirmed once an interviewer has become busy.** Someone is only booked for a subject that they cover, in an hour that they've marked free, that hasn't begun, and that they have no other interview in.

It's also proved that the app doesn't just refuse everything. A candidate's screen is sent all of their days, with a proposal whenever any lineup could be confirmed, and every proposal can be confirmed at that moment. Confirming succeeds just when a recruiter sends a lineup that follows the rules, for a day that has a gap and is still as she saw it, and it saves that lineup. That the first proposal disturbs the fewest people, and then spreads the work, is only tested, by comparing it with every lineup.

### The other rules

**Bookings.** It's proved of every change that a candidate is never in two interviews at once, and that a booked hour stays marked free. Unless the candidate is deleted, an interview that has begun doesn't change, and someone who has declined them for good is never on their days again. No time zone makes a booked interview that has begun a coming one. Someone who is recorded as taken off a day isn't booked on it until it has another start or other subjects. Given an up-to-date plan, the page objects to a lineup just when the server would refuse it. It's only tested that replacing someone records it, that any other time zone is accepted, which hour a refusal names, and that the page keeps its plan up to date and disables Confirm.

**Hours and declines.** It's proved that an accepted decline takes its sender off the day, and leaves them unbookable for the hour, the date or the candidate that they chose, whatever the clock says later. Each of those hours is recorded as declined, and stays so until its owner marks that very hour again. Marking hours changes whether the sender is free in just those hours, and changes nobody else's. My hours is never sent a declined hour as free unless it's booked, and is only given hours to repeat that were free a week earlier. That nothing but marking adds a free hour is only tested.

**Changing a day.** It's proved that a change leaves everyone their hour and subject, apart from those whom the page sent as named. It's also proved of working out the changed day that dropping interviews leaves each other hour its subject, and its interviewer or its gap. Saving that is only tested, and so is that the form names the right people.

**The subject that goes last.** It's proved that no change puts it ahead of another interview on a confirmed day, though it may stay in an hour that it had before the setting. Confirming gives it the last hour, unless it has begun, or the repair only fills gaps. Setting it changes no day, hour or request. For a day without it, the same lineups can be confirmed, and the same hours would help, as if none went last. It's only tested that such a day's proposals are ranked the same too, whom a change releases so that the subject can go last, and that the setting is saved, lasts and mails nobody.

**Colleagues who apply.** It's proved that a colleague who is linked to a candidate isn't newly booked in an hour of that candidate's days. Nor are those days given another hour, or a candidate linked to them by a new address, if that puts one of their coming interviews inside such a day. That the links follow the addresses isn't proved, but is checked on every change. It's only tested which hour a refusal names, and that a start links the people whom an earlier release saved.

**Asking for cover.** Given who has joined, it's proved that each day that has a gap and isn't missed is sent its true shortfall, and just the colleagues and hours that are in some smallest set. It says that nobody can help just when no set would do. If a listed hour becomes free and nothing else changes, the shortfall falls by exactly one, and it's zero just when there's a proposal. Finding who has joined, "Nobody moves" and the list's order are only tested.

**Requests.** It's proved that no request is made, or sent to My interviews, for a declined hour, and that none outlasts its day's being staffed, given another start or other subjects, or removed. Asking changes nothing in the tables but requests and history. Answering changes no day, and no hour but the one that the sender answered for, which ends up as they said. It's only tested when asking and answering are accepted, which requests are hidden, and that marking an hour answers them.

**Mail.** It's proved that those who are picked to hear of a gap or an answer are recruiters and admins who have joined, aren't disabled and haven't been refused by the relay. That's the day's own recruiter if she is one, and otherwise all of them, less any who know already. It's also proved that the mail about a gap is worded "Missed" if a gap's hour has begun, and otherwise "Needs repair". All the rest is only tested, including that mail goes to just those people, what happens in an outage, and the mail that the first release queued.

**Who may do what.** It's proved of every change that only recruiters change subjects, which goes last, qualifications and candidates, and that only they make a request. An interviewer can only give up their own interview, and close their own requests. Only you change your free hours or decline a candidate for good, and only an admin changes the time zone. The proofs take each person's role as given, so it's only tested who may give out roles, invite or disable, and that someone who is disabled loses their subjects and coming interviews.

**Who may see what.** It's proved that an interviewer only gets a candidate's name, position and briefing while they're on that candidate's day, and that no other code can open a candidate or their history, except for a recruiter. An interviewer who asks for a recruiter's data gets the same refusal, whatever is saved. What they're sent never depends on the history, which has the reasons for declines. Only their requests depend on who has declined a candidate. Those also depend on which candidate they are themselves, but on no other detail of one. This covers the queries that src/privacy.stet lists, and the list on People isn't among them. It's only tested that an interviewer can't tell a candidate's address, who else has applied, whom a request is for, or a colleague's address, hours or bookings, and that no mutation's reply gives away a secret.

### What else isn't proved
- That a day has one to four different subjects within office hours, and that only recruiters set someone else's name, are checked on every change, which is refused if it fails.
- The suggested hours are only tested, and so is that a valid call to mark hours, or to plan, change, cancel or decline, is accepted and does what it should. Those are compared with a separate model, src/model.tests.
- The history and all that the screens show are only tested. So are pages that are out of date, lost replies, restarts, and people acting at once, for which each race is tried in only a few orders.
- test/large_office.py tests that a card's queries take under a second with 200 colleagues.

### Where the proofs stop
- src/eligibility.stet says what "qualified and free" means. A mistake there would be proved too, which is why the server is also compared with the model.
- "Begun" goes by the office's clock at the time of the change. Working out that hour is only tested, and the machine's own clock is trusted not to go back.
- The proofs are about calls that return, so they don't rule out a panic. They trust Stet's store, its sign-in, and how it carries a call between the page and the server. The store's rules still check each change as the server runs.
- They're about this build's changes. Rows that another build saved are checked at the start, and the server doesn't start if they have a double booking, a second meeting, a booked hour that isn't free, a booking with a declined candidate or on an unconfirmed day, or a day with no candidate.

## Limits

**Who is who**
- A candidate is known by their email address. Deleting one erases their days and history, so the app forgets who has met or declined them, as its dialog warns, and can offer those people if they're entered again. Copies stay for a time in the store's files, and in backups.
- Editing an address keeps the candidate's record, but someone who is then entered with the old address is a stranger to the app.
- A colleague is only known to be a candidate if the two have the same address, ignoring capitals, so enter them with the one that they sign in with. A recruiter who applies can read her own record, as she can any other.

**Hours and mail**
- A wrong time zone that puts an interview under way can't be taken back until that hour really comes.
- "Repeat the week before" counts as marking each hour that it copies, so it undoes a decline in the week that it fills.
- Mail that the relay can't take, as in an outage or for a full mailbox, is tried again for about three days, and is then given up. So "Needs repair" can reach nobody, though the day still shows on Schedule.

**What earlier releases saved**
- Most declines from before requests were added weren't recorded, so someone may be listed, and asked, for an hour or a date that they declined back then.
- If a date was declined under the first release, another interview's hour on it becomes free when that is canceled.
- If a colleague was booked during their own day as a candidate before the app refused that, the clash stays until someone changes it. It holds up no change or repair that leaves it as it is.

**The screens**
- On a day that was confirmed before its subject went last, someone who is already on it can still be asked for, and shown in the grid in, an hour that no lineup could give them.
- A missed day that was never confirmed lists its subjects as they were ticked, even the one that goes last.
- On a day that's under way, the grid shows a subject that has begun in later hours, and the card still says "Change the day", which is no longer offered.
- A very wide subject's name runs off a phone's screen.
- Stet's pages are experimental, so they may have bugs of their own.

## Working on it

With `stet run --watch`, the page follows your edits, and is at http://127.0.0.1:8081. The links in printed mail still say 8080, so change that as you open one.

To check a change, run `stet prove --thorough` and then `stet test --thorough --scripts`. After changing a saved type, run `stet accept`. AGENTS.md says what has to be changed together.

| For | Read |
|-|-|
| What's saved, and its rules | src/state.stet, day.stet, rules.stet, booking_rules.stet and invariants.stet |
| Which lineups may be confirmed | src/eligibility.stet, and for the page, share/plans.stet |
| How a day is planned | src/availability.stet, planner.stet, staffing.stet and endings.stet, and then confirming.stet |
| Changing or canceling a day | src/days.stet, and `Day.changed` in day.stet |
| Who could help, and requests | src/shortfall.stet, cover.stet and requests.stet |
| Colleagues who are candidates too | src/applicants.stet |
| Mail | src/notices.stet, and then notice_wording.stet, notice_readers.stet and notice_delivery.stet |
| Who may see what | src/access.stet, and its proofs in privacy.stet |
| The screens | site/src/app.stet, and the files that it imports |
| The tests | The .tests files. src/company.tests has the people that they share and what those do, mailboxes.tests reads their mail, and screens.tests reads a candidate's screen |

The page uses Stet's look, data table, dialogs, menus, toasts, tooltips and MultiSelect. The week grid and the grid of who is available aren't extra/data_table, since they're pictures of hours, with no rows to sort or turn into cards. Nor is the list of who could help, which has one fixed order and shows five at first. A day's subjects are checkboxes and not a MultiSelect, so that all of them are in view. A lineup isn't extra/sortable, since many orders can't be staffed, so a button steps through those that can.

## Putting it online
For a hosting service, run `stet release --verify --target x86_64-linux-gnu` and then `stet deploy docker`, which adds a Dockerfile and out/backup. Ship everything in out/, and give it these settings.
- HOST=0.0.0.0 serves other machines, and PORT is 8080 by default. HOSTS lists the names that people call it by, separated by commas, such as notes.example.com or a router's nas.lan or nas.fritz.box. The server refuses any other, apart from an address or a local name such as localhost.
- STET_BEHIND_PROXY=https says that a proxy in front of it handles TLS. With no proxy, as on a local network, set it to `none`. Passwords and cookies then travel unencrypted.
- DATA is the folder that it saves in, which has to be on a disk that lasts. After the first start, set DATA_THERE=1, so that it won't start empty if that disk is missing. Back it up with `out/backup --from FOLDER --to NEW_FOLDER`, and never with cp.
- ADMIN_EMAIL and ADMIN_PASSWORD add an admin. Use an address that's yours, since its mail can reset the password. If no admin can sign in, a new address adds another.
- SMTP is the mail relay's HOST:PORT, and SMTP_LOGIN is user:password@HOST if it needs a login. MAIL_FROM is the sender's address, and SITE_URL is where a mail's links lead.
