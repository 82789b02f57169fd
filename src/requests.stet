// Requests to cover an hour, which cover.stet makes. A request is saved until it closes, and is
// waiting whenever it isn't hidden.
import ../share/slots { Slot }
import ./agendas
import ./availability
import ./planner { Offer }
import ./state { RequestKey, State }

// A day's waiting requests.
pub fn waiting_for(db: State, day_id: Str, now: Slot) -> List<RequestKey> {
  db.requests.all().under(day_id).keys().filter(key => not is_hidden(db, key, now))
}

pub fn is_hidden(db: State, key: RequestKey, now: Slot) -> Bool {
  (day_id, person_id, slot) = key
  day = db.days.get(day_id) else return true
  position = day.positions().first_where(it => day.slot(it) == slot) else return true

  // An interview that has begun has used up both its interviewer and its subject.
  settled = day.settled_count(now)
  not agendas.is_open(day, now)
    or day.interviews[..settled].any(it => it.interviewer_id == person_id)
    or not day.interviews[settled..].any(it => {
      offer = Offer { position, subject_id: it.subject_id, person_id }
      availability.only_lacks_the_hour(db, day_id, day, offer, now)
    })
}

pub fn close_all(edit db: State, day_id: Str) {
  for key in db.requests.all().under(day_id).keys() { db.requests.remove(key) }
}
