// What a notice says. It never names the candidate, since it may be read long after its reader has
// been taken off the day.
import ../share/slots { Slot }
import ./account
import ./day { Day }
import ./hours
import ./notices { Answer, Booking, is_broken, Notice, Question }
import ./requests
import ./state { State }
import ./subjects

// Says as much of a notice as is still true. Whatever undid the rest has a notice of its own.
pub fn headline(notice: Notice, db: State, now: Slot) -> Text? {
  // However late it goes, a mail only asks for a repair while every gap can still be filled.
  claim if notice.news is :gap(id) and db.days.row(id) is some(day) and is_broken(day) {
    result
      == if is_too_late(day, now) {
        "Missed: {day.start.label()}"
      } else {
        "Needs repair: {day.start.label()}"
      }
  }

  match notice.news {
    :booking(lost, gained) => about_booking(db, notice.addressee_id, lost, gained)
    :question(question) => about_question(db, notice.addressee_id, question, now)
    :gap(day_id) => about_gap(db, day_id, now)
    :answer(answer) => about_answer(db, answer, now)
    :old_booking(worded) => worded
    :old_gap(start_label) => about_old_gap(db, notice.addressee_id, start_label, now)
  }
}

spec fn is_too_late(day: Day, now: Slot) -> Bool {
  any i in 0..day.interviews.size {
    day.interviews[i].interviewer_id is none and day.slot(i).has_begun(now)
  }
}

fn about_booking(db: State, person_id: Str, lost: Booking?, gained: Booking?) -> Text? {
  canceled = if lost is some(it) and not holds(db, person_id, it) { label(db, it) } else { none }
  booked = if gained is some(it) and holds(db, person_id, it) { label(db, it) } else { none }
  match (canceled, booked) {
    (some(earlier), some(later)) => "Changed: {later}, instead of {earlier}"
    (some(earlier), none) => "Canceled: {earlier}"
    (none, some(later)) => "New interview: {later}"
    (none, none) => none
  }
}

fn holds(db: State, person_id: Str, booking: Booking) -> Bool {
  db.days.find(it => it.interviewer_hour, (person_id, booking.slot)) is some((_, day))
    and day.interview_at(booking.slot)?.subject_id == booking.subject_id
}

fn label(db: State, booking: Booking) -> Text {
  "{subjects.saved(db, booking.subject_id).name} on {booking.slot.label()}"
}

fn about_question(db: State, person_id: Text, question: Question, now: Slot) -> Text? {
  Question { day_id, slot, request_id } = question
  key = (day_id, person_id, slot)
  if db.requests.get(key)?.id != request_id or requests.is_hidden(db, key, now) { return none }
  "Can you interview on {slot.label()}?"
}

fn about_answer(db: State, answer: Answer, now: Slot) -> Text? {
  Answer { day_id, colleague_id, slot, is_free } = answer
  is_still_true = if is_free {
    hours.is_marked_free(db, colleague_id, slot) and not db.is_booked(colleague_id, slot)
  } else {
    db.declined_hours.has((colleague_id, slot))
  }

  if not is_still_true or slot.has_begun(now) or not db.days.has(day_id) { return none }
  name = account.name_of(db, colleague_id)
  "{name} {if is_free { "is free" } else { "can't" }}: {slot.label()}"
}

fn about_gap(db: State, day_id: Str, now: Slot) -> Text? {
  day = try db.days.get(day_id)
  if not is_broken(day) { return none }
  gap_headline(day.start.label(), is_missed: day.has_missed_an_interview(now))
}

// The day's id wasn't saved, so it has to be found by its recruiter and its start.
fn about_old_gap(db: State, recruiter_id: Str, start_label: Str, now: Slot) -> Text {
  is_missed = db.days.all().values().any(day => {
    day.recruiter_id == recruiter_id
      and day.start.label() == start_label
      and day.has_missed_an_interview(now)
  })

  gap_headline(start_label, is_missed)
}

fn gap_headline(start_label: Str, is_missed: Bool) -> Text {
  if is_missed { "Missed: {start_label}" } else { "Needs repair: {start_label}" }
}
