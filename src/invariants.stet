// What's true of the saved days at all times. `State.invariants` tests it on the rows that a server
// starts with, and no change can then make it false.
import ../share/slots { Slot }
import ./day { Day }
import ./eligibility { is_booked_elsewhere, meets_elsewhere }
import ./state { State }

pub spec fn hold(db: State) -> Bool {
  every id: Text {
    if db.days.row(id) is some(day) { is_sound(db, id, day) }
  }
}

// Day's own `where` adds that nobody is on the same day twice.
pub spec fn is_sound(db: State, id: Str, day: Day) -> Bool {
  db.candidates.row(day.candidate_id) is not none and every i in 0..day.interviews.size {
    not is_seen_elsewhere(db, id, day.candidate_id, day.slot(i))
      and if day.interviews[i].interviewer_id is some(person_id) {
        day.is_confirmed
          and not meets_elsewhere(db, id, day.candidate_id, person_id)
          and not is_booked_elsewhere(db, id, person_id, day.slot(i))
          and db.free_hours.row((person_id, day.slot(i))) is not none
          and db.recusals.row((day.candidate_id, person_id)) is none
      }
  }
}

pub spec fn is_seen_elsewhere(db: State, day_id: Str, candidate_id: Str, slot: Slot) -> Bool {
  any id: Text {
    id != day_id and db.days.row(id) is some(other) and other.occupies(candidate_id, slot)
  }
}

pub fn hold_of_every_day(db: State) -> Bool {
  claim result == hold(db)

  db.days.all().to_list().all(((id, day)) => agrees_with_other_rows(db, id, day))
}

fn agrees_with_other_rows(db: State, id: Str, day: Day) -> Bool {
  claim result == is_sound(db, id, day)

  db.candidates.has(day.candidate_id) and day.positions().all(position => {
    (candidate_id, slot) = (day.candidate_id, day.slot(position))
    if is_seen_on_another(db, id, candidate_id, slot) { return false }
    person_id = day.interviews[position].interviewer_id else return true
    day.is_confirmed
      and not meets_on_another(db, id, candidate_id, person_id)
      and not is_booked_on_another(db, id, person_id, slot)
      and db.free_hours.has((person_id, slot))
      and not db.recusals.has((candidate_id, person_id))
  })
}

fn is_seen_on_another(db: State, id: Str, candidate_id: Str, slot: Slot) -> Bool {
  claim result == is_seen_elsewhere(db, id, candidate_id, slot)

  db.days.all_with_key(it => it.candidate_hour, (candidate_id, slot)).keys().any(it => it != id)
}

fn meets_on_another(db: State, id: Str, candidate_id: Str, person_id: Str) -> Bool {
  claim result == meets_elsewhere(db, id, candidate_id, person_id)

  db.days.all_with_key(it => it.meeting, (candidate_id, person_id)).keys().any(it => it != id)
}

fn is_booked_on_another(db: State, id: Str, person_id: Str, slot: Slot) -> Bool {
  claim result == is_booked_elsewhere(db, id, person_id, slot)

  db.days.all_with_key(it => it.interviewer_hour, (person_id, slot)).keys().any(it => it != id)
}

// ## Lemmas

pub proof fn hold_at_first() { claim hold(State {}) }

pub proof fn hold_after_confirming(
  before: State,
  after: State,
  id: Str,
  planned: Day,
  day: Day,
  now: Slot,
) {
  require before.days.row(id) == planned and after.days.row(id) == day
  require every other: Text {
    other == id or after.days.row(other) == before.days.row(other)
  }

  require identical(after.candidates, before.candidates)
    and identical(after.free_hours, before.free_hours)
    and identical(after.recusals, before.recusals)
  require day.is_confirmed
    and day.start == planned.start
    and day.candidate_id == planned.candidate_id
  require eligibility.may_confirm(before, id, planned, day.interviews, now)
  claim if hold(before) { hold(after) }

  if hold(before) {
    prove is_sound(before, id, planned)
    prove is_sound(before, id, day)
    prove is_sound(after, id, day)
  }
}

pub proof fn hold_after_changing(before: State, after: State, id: Str, was: Day, day: Day) {
  require before.days.row(id) == was and after.days.row(id) == day
  require every other: Text {
    other == id or after.days.row(other) == before.days.row(other)
  }

  require identical(after.candidates, before.candidates)
    and identical(after.free_hours, before.free_hours)
    and identical(after.recusals, before.recusals)
  require day.candidate_id == was.candidate_id and every i in 0..day.interviews.size {
    not is_seen_elsewhere(before, id, day.candidate_id, day.slot(i))
      and if day.interviews[i].interviewer_id is some(person_id) {
        (day.is_confirmed or not was.is_confirmed) and was.books(person_id, day.slot(i))
      }
  }

  claim if hold(before) { hold(after) }

  if hold(before) {
    prove is_sound(before, id, was)
    prove is_sound(before, id, day)
    prove is_sound(after, id, day)
  }
}
