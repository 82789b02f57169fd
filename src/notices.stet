// Mails people when their interviews change. A mail never names the candidate, since it may be
// read long after its reader has been taken off the day.
import error
import json { Json }
import smtp
import server/jobs
import server/mail
import server/saved_state { Tx }
import ../share/slots { Slot }
import ./account_mail
import ./day { Day }
import ./mail_settings { Mailer }
import ./office
import ./roles { Role }
import ./state { database, State }
import ./subjects

// Its link leads to the reader's own first screen, which has the latest state of things.
data Notice { person_id: Text, headline: Text }

Notice is Json { is_saved = true }

data Notices {}

Notices is jobs.Queue {
  name = "notices"
  Value = Notice
}

// Queues the mail for a change to a day. `after` is none if the day has been removed.
pub fn announce(edit tx: Tx, db: State, before: Day, after: Day?) {
  now = office.slot_at(db, tx.now)
  (had, has) = (coming_interviews(db, before, now), coming_interviews(db, after, now))
  var found = for_interviewers(had, has)
  needs_repair = after is some(day) and day.is_confirmed and day.has_gaps() and has.size < had.size
  if needs_repair and after is some(broken) and still_recruits(tx, broken.recruiter_id) {
    headline: Text = "Needs repair: {broken.start.label()}"
    found.push(Notice { person_id: broken.recruiter_id, headline })
  }

  for notice in found {
    if notice.person_id != tx.user_id { Notices {}.add(edit tx, notice.person_id, notice) }
  }
}

fn still_recruits(tx: Tx, person_id: Str) -> Bool {
  tx.members.get(person_id) is some(member) and member.role >= Role.recruiter.rank()
}

fn for_interviewers(had: Map<Text, Text>, has: Map<Text, Text>) -> List<Notice> {
  var found = List<Notice>()
  for person_id, interview in had {
    if not has.has(person_id) {
      found.push(Notice { person_id, headline: "Canceled: {interview}" })
    }
  }

  for person_id, interview in has {
    if had.get(person_id) == interview { continue }
    headline: Text = match had.get(person_id) {
      some(earlier) => "Changed: {interview}, instead of {earlier}"
      none => "New interview: {interview}"
    }

    found.push(Notice { person_id, headline })
  }

  found
}

// Describes each interview that hasn't begun, by its interviewer's id.
fn coming_interviews(db: State, version: Day?, now: Slot) -> Map<Text, Text> {
  var found = Map<Text, Text>()
  day = version else return found
  for position, interview in day.interviews {
    slot = day.slot(position)
    if interview.interviewer_id is some(id) and not slot.has_begun(now) {
      found[id] = "{subjects.saved(db, interview.subject_id).name} on {slot.label()}"
    }
  }

  found
}

// Sends what's queued until the server stops. `account_mail` logs what's wrong with the settings.
pub fn send_queued() {
  (mailer, site_url) = account_mail.read_settings() catch _ { return }
  Notices {}.run_calls(database, :one_peer, job => send(mailer, site_url, job))
}

fn send(mailer: Mailer, site_url: Href, job: jobs.Job<Notice>) {
  member = database.members().get(job.value.person_id) else return
  if member.disabled { return }
  address =
    smtp.Address.parse_international(member.name) else fail jobs.give_up(error.other("bad address"))
  message = smtp.Mail {
    sender: smtp.Mailbox { name: "Interview Day Builder", address: mailer.sender },
    to: [smtp.Mailbox { name: "", address }],
    subject: job.value.headline,
    text: "{job.value.headline}\n\nSee the details at {site_url}\n",
  }

  jobs.require_sent(mail.try_send_smtp(mailer.relay, job.idempotency_key, message))
}
