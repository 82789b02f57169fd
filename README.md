# Interview Day Builder

Assembles a candidate's back-to-back interviews from qualified colleagues' free hours, and repairs the day when someone declines.

- **Recruiters** record who covers which subject, and choose a candidate's date, starting hour and up to four subjects. The app shows which starting hours would work, and proposes an order and an interviewer for each subject, to adjust and confirm.
- **Interviewers** mark their free hours on a week grid, see their own interviews, and may decline one. They're mailed when an interview is booked, moved or canceled.
- **After a decline,** the recruiter is mailed, and finds a repair waiting to be confirmed, or else a grid that shows why there's none.

## Starting it

    ADMIN_EMAIL=you@example.com ADMIN_PASSWORD=a-long-password stet run --watch

That needs Node 22.15 or later. Sign in at http://127.0.0.1:8081, set the office's time zone in Settings, and invite your colleagues from People. Nobody can join without an invitation, and until you set up mail, each one is printed. Admins give out roles, and can demote or disable each other.

To check a change, run `stet prove --thorough` and then `stet test --thorough --scripts`. After changing a saved type, run `stet accept`.

## What's proved, and what isn't

NOTES.md has the rules in full, and the open questions.

**Proved for every change that the server can make**
- Someone is only booked for a subject that they cover, in an hour that they've marked free and that hasn't begun, and never for a candidate whom they've declined for good. Working out the office's current hour is only tested.
- Whenever anyone is booked, each of the day's subjects has an interviewer, and the day has no extra interviews.
- Only recruiters change subjects, qualifications and candidates. All that an interviewer can do to a day is to give up their own interview.
- Only you change your free hours, and only an admin changes the time zone.

**Proved of one part**
- If the people who are found to be available can fill a day's gaps, the planner proposes just one repair, in which no subject and nobody else moves. Finding who is available is only tested.
- A candidate's briefing is only returned for someone who is on that day, and only that function and one for recruiters can open a candidate or their history. That no reply leaks them in another way is only tested.

**Checked on every change, which is refused if it fails**
- A day has one to four different subjects. Nobody interviews a candidate twice, or is in two interviews at once.
- A repair that moves someone is refused if the planner finds one that doesn't.
- A booked hour stays marked free, a declined candidate stays declined, and an interview that has begun doesn't change, unless the candidate is deleted.

**Only tested**
- That a lineup is proposed whenever there is one, and that it disturbs the fewest people. That's compared with trying every lineup.
- The suggested hours, the mail, the history, and all that the screens show.
- Pages that are out of date, people acting at once, lost replies and restarts.

## Finding your way

| For | Read |
|-|-|
| What's saved, and its rules | src/state.stet, day.stet, rules.stet and booking_rules.stet |
| Who may see what | src/access.stet |
| How a day is planned | src/availability.stet, planner.stet and staffing.stet, and then confirming.stet |
| The screens | site/src/app.stet, and the files that it imports |
| The tests | The .tests files. src/company.tests has the people that they share |

The page uses Stet's look, data table, dialogs, menus, toasts, tooltips and MultiSelect. The week grid and the grid of who is available aren't extra/data_table, since they're pictures of hours, with no rows to sort or turn into cards. A day's subjects are checkboxes and not a MultiSelect, so that all of them are in view. A lineup isn't extra/sortable, since many orders can't be staffed, so a button steps through those that can.

## Putting it online
Stet's pages are experimental, and `stet doc KNOWN.pages` lists their known bugs.

For a hosting service, run `stet release --verify --target x86_64-linux-gnu` and then `stet deploy docker`, which adds a Dockerfile and out/backup. Ship everything in out/, and give it these settings. `stet doc DEPLOY BACKUPS` has the rest.
- HOST=0.0.0.0 serves other machines, and PORT is 8080 by default. HOSTS lists the names that people call it by, separated by commas, such as notes.example.com or a router's nas.lan or nas.fritz.box. The server refuses any other, apart from an address or a local name such as localhost.
- STET_BEHIND_PROXY=https says that a proxy in front of it handles TLS. With no proxy, as on a local network, set it to `none`. Passwords and cookies then travel unencrypted.
- DATA is the folder that it saves in, which has to be on a disk that lasts. After the first start, set DATA_THERE=1, so that it won't start empty if that disk is missing. Back it up with `out/backup --from FOLDER --to NEW_FOLDER`, and never with cp.
- ADMIN_EMAIL and ADMIN_PASSWORD add an admin. Use an address that's yours, since its mail can reset the password. If no admin can sign in, a new address adds another.
- SMTP is the mail relay's HOST:PORT, and SMTP_LOGIN is user:password@HOST if it needs a login. MAIL_FROM is the sender's address, and SITE_URL is where a mail's links lead.
