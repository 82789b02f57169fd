// Mails people when their interviews change, and about requests to cover an hour. A mail never
// names the candidate, since it may be read long after its reader has been taken off the day.
import error
import json { Json }
import smtp
import server/jobs
import server/mail
import server/members { Member }
import server/saved_state { Tx }
import ../share/slots { Slot }
import ./access
import ./account
import ./account_mail
import ./day { Day }
import ./earlier_notices { NoticeV1 }
import ./hours
import ./mail_settings { Mailer }
import ./office
import ./requests
import ./state { database, Request, RequestKey, State }
import ./subjects

pub data Booking { subject_id: Text, slot: Slot }

pub Booking is Json { is_saved = true }

pub data Question { day_id: Text, slot: Slot, request_id: Text }

pub Question is Json { is_saved = true }

pub data Answer { day_id: Text, colleague_id: Text, slot: Slot, is_free: Bool }

pub Answer is Json { is_saved = true }

pub type News =
  | booking(lost: Booking?, gained: Booking?)  // One of the reader's interviews has changed.
  | question(Question)  // The reader is asked to cover an hour.
  | gap(day_id: Text)  // A confirmed day has lost an interviewer.
  | answer(Answer)  // A colleague has said whether they can cover an hour.
  // The first release worded its mail as it queued it, so this is all that's known of those.
  | old_booking(headline: Text)
  | old_gap(start_label: Text)

pub News is Json

// Something to tell someone. Notices are sent in any order, and perhaps days late, so each is only
// worded and addressed as it's sent.
pub data Notice {
  addressee_id: Text,
  news: News,
  known_to: List<Text> = [],  // whoever made the gap or answered, and those who have been mailed
  refused: List<Text> = [],   // those whose addresses the relay has refused
}

pub Notice is Json {
  is_saved = true
  version = 2

  fn upgrade(take old: NoticeV1) -> Notice {
    news = old.news()
    Notice { addressee_id: old.person_id, news, known_to: old.known_to, refused: old.refused }
  }
}

data Notices {}

Notices is jobs.Queue {
  name = "notices"
  Value = Notice
}

// Queues the mail for a change to a day. `after` is none if the day has been removed.
pub fn announce(edit tx: Tx, db: State, day_id: Str, before: Day, after: Day?) {
  now = office.slot_at(db, tx.now)
  (had, has) = (coming_interviews(before, now), coming_interviews(after, now))
  for notice in for_interviewers(had, has) {
    if notice.addressee_id != tx.user_id { queue(edit tx, notice) }
  }

  if after is some(day) and is_broken(day) and has.size < had.size {
    news = News.gap(day_id)
    queue(edit tx, Notice { addressee_id: before.recruiter_id, news, known_to: [tx.user_id] })
  }
}

pub fn announce_request(edit tx: Tx, key: RequestKey, request: Request) {
  (day_id, addressee_id, slot) = key
  if addressee_id == tx.user_id { return }
  news = News.question(Question { day_id, slot, request_id: request.id })
  queue(edit tx, Notice { addressee_id, news })
}

pub fn announce_answer(edit tx: Tx, day: Day, key: RequestKey, is_free: Bool) {
  (day_id, colleague_id, slot) = key
  news = News.answer(Answer { day_id, colleague_id, slot, is_free })
  queue(edit tx, Notice { addressee_id: day.recruiter_id, news, known_to: [colleague_id] })
}

pub fn queue(edit tx: Tx, notice: Notice) { Notices {}.add(edit tx, notice.addressee_id, notice) }

pub fn is_broken(day: Day) -> Bool { day.is_confirmed and day.has_gaps() }

fn for_interviewers(had: Map<Text, Booking>, has: Map<Text, Booking>) -> List<Notice> {
  var found = List<Notice>()
  for addressee_id, lost in had {
    if not has.has(addressee_id) {
      found.push(Notice { addressee_id, news: :booking(lost, none) })
    }
  }

  for addressee_id, gained in has {
    lost = had.get(addressee_id)
    if lost != gained {
      found.push(Notice { addressee_id, news: :booking(lost, gained) })
    }
  }

  found
}

// Each interview that hasn't begun, by its interviewer's id.
fn coming_interviews(version: Day?, now: Slot) -> Map<Text, Booking> {
  var found = Map<Text, Booking>()
  day = version else return found
  for position, interview in day.interviews {
    slot = day.slot(position)
    if interview.interviewer_id is some(id) and not slot.has_begun(now) {
      found[id] = Booking { subject_id: interview.subject_id, slot }
    }
  }

  found
}

// Says as much of a notice as is still true. Whatever undid the rest has a notice of its own.
fn Notice.wording(self, db: State, now: Slot) -> Text? {
  // However late it goes, a mail only asks for a repair while every gap can still be filled.
  claim if @news is :gap(id) and db.days.row(id) is some(day) and is_broken(day) {
    result
      == if is_too_late(day, now) {
        "Missed: {day.start.label()}"
      } else {
        "Needs repair: {day.start.label()}"
      }
  }

  match @news {
    :booking(lost, gained) => about_booking(db, @addressee_id, lost, gained)
    :question(question) => question.wording(db, @addressee_id, now)
    :gap(day_id) => about_gap(db, day_id, now)
    :answer(answer) => answer.wording(db, now)
    :old_booking(headline) => headline
    :old_gap(start_label) => about_old_gap(db, @addressee_id, start_label, now)
  }
}

fn about_booking(db: State, person_id: Str, lost: Booking?, gained: Booking?) -> Text? {
  still_lost = if lost?.is_held_by(db, person_id) == false { lost } else { none }
  still_gained = if gained?.is_held_by(db, person_id) == true { gained } else { none }
  match (still_lost, still_gained) {
    (some(earlier), some(later)) => "Changed: {later.label(db)}, instead of {earlier.label(db)}"
    (some(earlier), none) => "Canceled: {earlier.label(db)}"
    (none, some(later)) => "New interview: {later.label(db)}"
    (none, none) => none
  }
}

fn about_gap(db: State, day_id: Str, now: Slot) -> Text? {
  day = try db.days.get(day_id)
  if not is_broken(day) { return none }
  gap_headline(day.start.label(), is_missed: day.has_missed_an_interview(now))
}

// The day's id wasn't saved, so it has to be found by its recruiter and its start.
fn about_old_gap(db: State, recruiter_id: Str, start_label: Str, now: Slot) -> Text {
  is_missed = db.days.all().values().any(day => {
    day.recruiter_id == recruiter_id
      and day.start.label() == start_label
      and day.has_missed_an_interview(now)
  })

  gap_headline(start_label, is_missed)
}

fn gap_headline(start_label: Str, is_missed: Bool) -> Text {
  if is_missed { "Missed: {start_label}" } else { "Needs repair: {start_label}" }
}

spec fn is_too_late(day: Day, now: Slot) -> Bool {
  any i in 0..day.interviews.size {
    day.interviews[i].interviewer_id is none and day.slot(i).has_begun(now)
  }
}

fn Question.wording(self, db: State, person_id: Text, now: Slot) -> Text? {
  key = (@day_id, person_id, @slot)
  if db.requests.get(key)?.id != @request_id or requests.is_hidden(db, key, now) { return none }
  "Can you interview on {@slot.label()}?"
}

fn Answer.wording(self, db: State, now: Slot) -> Text? {
  is_still_true = if @is_free {
    hours.is_marked_free(db, @colleague_id, @slot) and not db.is_booked(@colleague_id, @slot)
  } else {
    db.declined_hours.has((@colleague_id, @slot))
  }

  if not is_still_true or @slot.has_begun(now) or not db.days.has(@day_id) { return none }
  name = account.name_of(db, @colleague_id)
  "{name} {if @is_free { "is free" } else { "can't" }}: {@slot.label()}"
}

fn Booking.is_held_by(self, db: State, person_id: Str) -> Bool {
  db.days.find(it => it.interviewer_hour, (person_id, @slot)) is some((_, day))
    and day.interview_at(@slot)?.subject_id == @subject_id
}

fn Booking.label(self, db: State) -> Text {
  "{subjects.saved(db, @subject_id).name} on {@slot.label()}"
}

// Sends what's queued until the server stops. `account_mail` logs what's wrong with the settings.
// allow(mass-assignment): Only the server writes a notice.
pub fn send_queued() {
  (mailer, site_url) = account_mail.read_settings() catch _ { return }

  // One at a time for each person, so that a mail can't overtake one that was worded before it.
  options = jobs.Options { max_concurrent_per_owner: 1 }
  Notices {}.run(
    database,
    :one_peer,
    job => send(mailer, site_url, job.value),
    pass_on,
    options: options,
  )
}

// Mails just one of a notice's readers, and returns the notice for any others. So each is chosen as
// their mail goes, and a failure repeats nobody else's.
fn send(mailer: Mailer, site_url: Href, notice: Notice) -> Notice? {
  db = database.state()
  headline = notice.wording(db, office.slot_at(db, Clock.now())) else return none

  // The first screen has the latest state of things, except that a recruiter's has no requests.
  link: Href = if notice.news is :question(_) { "{site_url}/interviews" } else { site_url }

  // A mailbox that's gone, or full, mustn't keep the mail from the rest.
  var rest = copy notice, waiting = readers(notice), first_failure: error.Verdict<Text>? = none
  while not waiting.is_empty() {
    member = waiting.remove(0)
    (verdict, is_refused) = try_to_mail(mailer, link, member, headline)
    if verdict is :done(_) {
      if member.id == notice.addressee_id { return none }
      return Notice { ..rest, known_to: rest.known_to + [member.id] }
    }

    without = Notice { ..rest, refused: rest.refused + [member.id] }
    if verdict is :give_up(refusal, _) and not readers(without).is_empty() {
      Log.line("couldn't mail {member.id} about a day: {refusal}")
      return without
    }

    // Any other refusal may be the relay's own fault, so it's forgotten if every stand-in fails
    // too.
    if is_refused and member.id == notice.addressee_id {
      waiting = readers(without)
      rest = without
    }

    if first_failure is none { first_failure = verdict }
  }

  if first_failure is some(failure) { jobs.require_sent(failure) }
  none
}

fn pass_on(edit _db: State, edit tx: Tx, _sent: Notice, rest: Notice?) {
  if rest is some(notice) { queue(edit tx, notice) }
}

// Another recruiter can act on these, if the day's own can't.
fn News.is_for_a_recruiter(self) -> Bool {
  match self {
    :gap(_) | :answer(_) | :old_gap(_) => true
    :booking(_, _) | :question(_) | :old_booking(_) => false
  }
}

fn readers(notice: Notice) -> List<Member> {
  if notice.news.is_for_a_recruiter() {
    everyone = database.members().list().items
    return to_ask_for_repair(everyone, notice.addressee_id, notice.known_to, notice.refused)
  }

  member = database.members().get(notice.addressee_id) else return []
  if member.disabled or notice.refused.has(member.id) { [] } else { [member] }
}

fn to_ask_for_repair(
  everyone: [Member],
  recruiter_id: Str,
  known_to: [Text],
  refused: [Text],
) -> List<Member> {
  claim every asked in result {
    asked.role >= 1
      and not asked.disabled
      and not asked.invited
      and not known_to.has(asked.id)
      and not refused.has(asked.id)
  }

  spec is_stranded = refused.has(recruiter_id)
    or not (any it in everyone { it.id == recruiter_id and access.can_repair(it) })
  claim every it in everyone {
    if access.can_repair(it) and not known_to.has(it.id) and not refused.has(it.id) {
      result.has(it) == (it.id == recruiter_id or is_stranded)
    }
  }

  able = everyone.filter(member => access.can_repair(member) and not refused.has(member.id))
  own = able.filter(member => member.id == recruiter_id)
  responsible = if own.is_empty() { able } else { own }
  responsible.filter(member => not known_to.has(member.id))
}

// Also returns whether the relay refused the address, and didn't only defer it.
fn try_to_mail(
  mailer: Mailer,
  link: Href,
  member: Member,
  headline: Text,
) -> (error.Verdict<Text>, Bool) {
  address = smtp.Address.parse_international(member.name)
    else return (:give_up(error.other("bad address"), none), true)
  message = smtp.Mail {
    sender: smtp.Mailbox { name: "Interview Day Builder", address: mailer.sender },
    to: [smtp.Mailbox { name: "", address }],
    subject: headline,
    text: "{headline}\n\nSee the details at {link}\n",
  }

  // Each try has a new id, since it may be worded differently, and a mailbox would hide that.
  sent = mail.send(mailer.relay, message, mail.Options {})
  is_refused = sent is :rejected(receipt) and receipt.stage is :recipients
  (mail.verdict(sent), is_refused)
}
