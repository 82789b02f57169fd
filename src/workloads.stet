// What each colleague covers and how much time they have, so that recruiters know whom to ask.
import time
import server/backend { Now, User }
import ../share/slots { Slot }
import ./access
import ./hours
import ./office
import ./state { State }

// The counts are of hours that haven't begun, from today to two weeks from today.
pub data Workload { person_id: Text, subjects: List<Text>, free_hours: Int, interviews: Int }

export query list(user: User, db: State, now: Now) -> List<Workload> {
  _ = access.recruiter(user)
  current = office.slot_at(db, now)
  db.names.all().keys().map(person_id => workload(db, person_id, current))
}

fn workload(db: State, person_id: Str, now: Slot) -> Workload {
  var found = Workload { person_id, subjects: [], free_hours: 0, interviews: 0 }
  for (id, subject) in db.subjects.all().to_list() {
    if not subject.is_retired and db.qualifications.has((id, person_id)) {
      found.subjects.push(subject.name)
    }
  }

  for (_, slot) in db.free_hours.all().under(person_id).after((person_id, now)).keys() {
    if time.days_between(now.date, slot.date) > 14 { break }
    if db.is_booked(person_id, slot) {
      found.interviews += 1
    } else if hours.is_marked_free(db, person_id, slot) {
      found.free_hours += 1
    }
  }

  found
}
