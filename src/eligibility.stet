// Who may take which interview, for claims. This reads the saved rows themselves, and uses no index
// or search, so that it can't share a mistake with the code that it judges.
import ../share/slots { Slot }
import ./day { Day, Interview }
import ./state { State }

// Whether someone may have a subject at a position in the day that's saved as `day_id`. Whoever has
// an interview may keep it, even if they've since stopped covering its subject.
pub spec fn may_take(
  db: State,
  day_id: Str,
  day: Day,
  position: Size,
  subject_id: Text,
  person_id: Text,
  now: Slot,
) -> Bool {
  saved = day.interviews.get(position) else return false
  if saved.subject_id == subject_id and saved.interviewer_id == person_id { return true }
  slot = day.slot(position)
  not slot.has_begun(now)
    and db.qualifications.row((subject_id, person_id)) is not none
    and db.free_hours.row((person_id, slot)) is not none
    and db.recusals.row((day.candidate_id, person_id)) is none
    and not day.taken_off.has(person_id)
    and not is_booked_elsewhere(db, day_id, person_id, slot)
    and not meets_elsewhere(db, day_id, day.candidate_id, person_id)
}

pub spec fn is_booked_elsewhere(db: State, day_id: Str, person_id: Str, slot: Slot) -> Bool {
  any id: Text { id != day_id and db.days.row(id) is some(other) and other.books(person_id, slot) }
}

pub spec fn meets_elsewhere(db: State, day_id: Str, candidate_id: Str, person_id: Str) -> Bool {
  any id: Text {
    id != day_id and db.days.row(id) is some(other) and other.introduces(candidate_id, person_id)
  }
}
