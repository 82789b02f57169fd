// Mails people when their interviews change. A mail never names the candidate, since it may be
// read long after its reader has been taken off the day.
import error
import json { Json }
import smtp
import server/jobs
import server/mail
import server/saved_state { Tx }
import ../share/slots { Slot }
import ./account_mail
import ./day { Day }
import ./mail_settings { Mailer }
import ./office
import ./roles { Role }
import ./state { database, State }
import ./subjects

data Booking { subject_id: Text, slot: Slot }

Booking is Json { is_saved = true }

// What has changed for someone. Notices are sent in any order, and perhaps days late, so each is
// worded as it's sent.
data Notice {
  person_id: Text,
  lost: Booking? = none,
  gained: Booking? = none,
  broken_day_id: Text? = none,
  headline: Text? = none,  // only in a notice that an earlier release queued
}

Notice is Json { is_saved = true }

data Notices {}

Notices is jobs.Queue {
  name = "notices"
  Value = Notice
}

// Queues the mail for a change to a day. `after` is none if the day has been removed.
pub fn announce(edit tx: Tx, db: State, day_id: Str, before: Day, after: Day?) {
  now = office.slot_at(db, tx.now)
  (had, has) = (coming_interviews(before, now), coming_interviews(after, now))
  var found = for_interviewers(had, has)
  if after is some(day) and is_broken(day) and has.size < had.size {
    found.push(Notice { person_id: before.recruiter_id, broken_day_id: day_id })
  }

  for notice in found {
    if notice.person_id != tx.user_id { Notices {}.add(edit tx, notice.person_id, notice) }
  }
}

fn is_broken(day: Day) -> Bool { day.is_confirmed and day.has_gaps() }

fn for_interviewers(had: Map<Text, Booking>, has: Map<Text, Booking>) -> List<Notice> {
  var found = List<Notice>()
  for person_id, lost in had {
    if not has.has(person_id) { found.push(Notice { person_id, lost }) }
  }

  for person_id, gained in has {
    lost = had.get(person_id)
    if lost != gained { found.push(Notice { person_id, lost, gained }) }
  }

  found
}

// Each interview that hasn't begun, by its interviewer's id.
fn coming_interviews(version: Day?, now: Slot) -> Map<Text, Booking> {
  var found = Map<Text, Booking>()
  day = version else return found
  for position, interview in day.interviews {
    slot = day.slot(position)
    if interview.interviewer_id is some(id) and not slot.has_begun(now) {
      found[id] = Booking { subject_id: interview.subject_id, slot }
    }
  }

  found
}

// Says as much of a notice as is still true. Whatever undid the rest has a notice of its own.
fn Notice.wording(self, db: State) -> Text? {
  if @broken_day_id is some(id) and db.days.get(id) is some(day) and is_broken(day) {
    return "Needs repair: {day.start.label()}"
  }

  lost = if @lost?.is_held_by(db, @person_id) == false { @lost } else { none }
  gained = if @gained?.is_held_by(db, @person_id) == true { @gained } else { none }
  match (lost, gained) {
    (some(earlier), some(later)) => "Changed: {later.label(db)}, instead of {earlier.label(db)}"
    (some(earlier), none) => "Canceled: {earlier.label(db)}"
    (none, some(later)) => "New interview: {later.label(db)}"
    (none, none) => @headline
  }
}

fn Booking.is_held_by(self, db: State, person_id: Str) -> Bool {
  db.days.find(it => it.interviewer_hour, (person_id, @slot)) is some((_, day))
    and day.interview_at(@slot)?.subject_id == @subject_id
}

fn Booking.label(self, db: State) -> Text {
  "{subjects.saved(db, @subject_id).name} on {@slot.label()}"
}

// Sends what's queued until the server stops. `account_mail` logs what's wrong with the settings.
// allow(mass-assignment): Only the server writes a notice.
pub fn send_queued() {
  (mailer, site_url) = account_mail.read_settings() catch _ { return }

  // One at a time for each person, so that a mail can't overtake one that was worded before it.
  options = jobs.Options { max_concurrent_per_owner: 1 }
  Notices {}.run_calls(
    database,
    :one_peer,
    job => send(mailer, site_url, job.value),
    options: options,
  )
}

fn send(mailer: Mailer, site_url: Href, notice: Notice) {
  member = database.members().get(notice.person_id) else return
  if member.disabled { return }
  if notice.broken_day_id is not none and member.role < Role.recruiter.rank() { return }
  headline = notice.wording(database.state()) else return
  address =
    smtp.Address.parse_international(member.name) else fail jobs.give_up(error.other("bad address"))
  message = smtp.Mail {
    sender: smtp.Mailbox { name: "Interview Day Builder", address: mailer.sender },
    to: [smtp.Mailbox { name: "", address }],
    subject: headline,
    // The link leads to the reader's own first screen, which has the latest state of things.
    text: "{headline}\n\nSee the details at {site_url}\n",
  }

  // It has no key, since a second try may be worded differently, and a mailbox would hide that.
  jobs.require_sent(mail.try_send_smtp(mailer.relay, "", message))
}
