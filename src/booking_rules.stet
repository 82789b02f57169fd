// What the rules about bookings in `State.rules` mean.
import ../share/slots { Slot }
import ./applicants
import ./confirming
import ./day { Day, Interview }
import ./eligibility
import ./state { State }

pub fn only_books_the_available(before: State, after: State, now: Slot) -> Bool {
  after.days.all_changes(before.days, (_, old_day, new_day) => {
    day = new_day else return true
    day.positions().all(
      position => not day.is_booked_unlike(old_day, position)
        or may_book(before, day.candidate_id, day.interviews[position], day.slot(position), now)
    )
  })
}

// This reads the tables itself, so that it doesn't share a mistake with availability.stet.
pub fn may_book(db: State, candidate_id: Str, interview: Interview, slot: Slot, now: Slot) -> Bool {
  person_id = interview.interviewer_id else return true
  not slot.has_begun(now)
    and db.qualifications.has((interview.subject_id, person_id))
    and db.free_hours.has((person_id, slot))
    and not db.declined_hours.has((person_id, slot))
    and not db.recusals.has((candidate_id, person_id))
}

pub fn booking_covers_every_subject(before: State, after: State) -> Bool {
  after.days.all_changes(before.days, (_, old_day, new_day) => {
    day = new_day else return true
    books_someone = day.positions().any(position => day.is_booked_unlike(old_day, position))
    not books_someone or (old_day is some(planned) and planned.is_covered_by(day.interviews))
  })
}

pub fn repairs_keep_times(before: State, after: State, now: Slot) -> Bool {
  after.days.all_changes(before.days, (id, old_day, new_day) => {
    (some(broken), some(mended)) = (old_day, new_day) else return true
    not broken.is_covered_by(mended.interviews)
      or not confirming.moves_needlessly(before, id, broken, mended.interviews, now)
  })
}

// A day's order means nothing until it's confirmed. From then on, the subject that goes last can
// only be followed by another interview if it already was, and is still in the same hour.
pub fn last_subject_is_never_put_earlier(before: State, after: State) -> Bool {
  after.days.all_changes(before.days, (_, old_day, new_day) => {
    day = new_day else return true
    slot = day.early_hour(before.last_subject_id) else return true
    old_day is some(was) and was.early_hour(before.last_subject_id) == slot
  })
}

pub proof fn confirming_puts_nothing_earlier(
  db: State,
  id: Str,
  planned: Day,
  day: Day,
  now: Slot,
) {
  require day.start == planned.start
  require eligibility.may_confirm(db, id, planned, day.interviews, now)
  claim if day.early_hour(db.last_subject_id) is some(slot) {
    planned.early_hour(db.last_subject_id) == slot
  }

  // If the subject has begun, nothing else can take its hour.
  prove every i in 0..planned.interviews.size {
    if planned.slot(i).has_begun(now) { day.interviews[i] == planned.interviews[i] }
  }
}

// Until the day has another start, or other subjects.
pub fn the_replaced_stay_off(before: State, after: State) -> Bool {
  after.days.all_changes(before.days, (_, old_day, new_day) => {
    (some(was), some(day)) = (old_day, new_day) else return true
    was.taken_off.all(id => day.taken_off.has(id))
      or day.start != was.start
      or day.interviews.size != was.interviews.size
      or was.interviews.any(had => not day.interviews.any(it => it.subject_id == had.subject_id))
  })
}

// Whether each day on which someone has been booked was given a lineup that could be confirmed, and
// changed in no other way.
pub spec fn only_books_by_confirming(before: State, after: State, now: Slot) -> Bool {
  every id: Text {
    if after.days.row(id) is some(day)
        and any i in 0..day.interviews.size { day.is_booked_unlike(before.days.row(id), i) } {
      before.days.row(id) is some(planned)
        and day.start == planned.start
        and day.candidate_id == planned.candidate_id
        and day.is_confirmed
        and eligibility.may_confirm(before, id, planned, day.interviews, now)
    }
  }
}

// In a clash, a colleague is booked in an hour of their own day as a candidate. One could be made
// by a booking, by giving a day another hour, or by giving a candidate another address.
pub fn makes_no_clash(before: State, after: State, now: Slot) -> Bool {
  books_nobody_on_their_own_day(before, after, now)
    and plans_over_no_booking(before, after, now)
    and links_over_no_booking(before, after, now)
}

fn books_nobody_on_their_own_day(before: State, after: State, now: Slot) -> Bool {
  after.days.all_changes(before.days, (_, old_day, new_day) => {
    day = new_day else return true
    day.positions().all(position => {
      person_id = day.interviews[position].interviewer_id else return true
      not day.is_booked_unlike(old_day, position)
        or day.slot(position).has_begun(now)
        or not applicants.has_own_day_at(before, person_id, day.slot(position))
    })
  })
}

fn plans_over_no_booking(before: State, after: State, now: Slot) -> Bool {
  after.days.all_changes(before.days, (_, old_day, new_day) => {
    day = new_day else return true
    person_id = applicants.colleague_for(after, day.candidate_id) else return true
    day.positions().all(position => {
      slot = day.slot(position)
      slot.has_begun(now)
        or (old_day?.candidate_id == day.candidate_id and old_day?.interview_at(slot) is not none)
        or not after.is_booked(person_id, slot)
    })
  })
}

// A link to a candidate who hasn't changed only brings to light what an earlier release saved.
fn links_over_no_booking(before: State, after: State, now: Slot) -> Bool {
  after.candidates.all_changes(before.candidates, (id, _, _) => {
    person_id = applicants.colleague_for(after, id) else return true
    before.applicants.get(person_id) == id
      or applicants.first_booking_during(after, id, person_id, now) is none
  })
}

pub fn booked_hours_stay_free(before: State, after: State) -> Bool {
  after.free_hours.all_changes(before.free_hours, (key, _, marked) => {
    marked is not none or not after.is_booked(key.0, key.1)
  })
}

pub fn begun_interviews_stay(before: State, after: State, now: Slot) -> Bool {
  after.days.all_changes(before.days, (_, old_day, new_day) => {
    day = old_day else return true
    not after.candidates.has(day.candidate_id) or day.positions().all(position => {
      not (day.slot(position).has_begun(now) and day.is_booked_unlike(new_day, position))
    })
  })
}

// The two hours are one moment, on the office's clock before a change and after it.
pub fn begun_interviews_stay_begun(before: State, old_now: Slot, new_now: Slot) -> Bool {
  new_now == old_now or before.days.all().to_list().all(((_, day)) => {
    day.positions().all(position => {
      day.interviews[position].interviewer_id is none
        or not day.slot(position).has_begun(old_now)
        or day.slot(position).has_begun(new_now)
    })
  })
}
