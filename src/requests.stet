// Answering and closing requests to cover an hour, which cover.stet makes. A request is saved until
// it closes, and is waiting whenever it isn't hidden.
import calls
import server/backend { Now, Tx, User }
import ../share/slots { Slot }
import ./agendas
import ./availability
import ./history
import ./hours
import ./notices
import ./office
import ./planner { Offer }
import ./state { RequestKey, State }

// The hours that the caller is asked for, earliest first.
export query mine(user: User, db: State, now: Now) -> List<Slot> {
  current = office.slot_at(db, now)
  theirs = db.requests.all_by(it => it.hour).under(user.id).keys()
  var asked = List<Slot>()
  for key in theirs {
    if not is_hidden(db, key, current) and not asked.has(key.2) { asked.push(key.2) }
  }

  asked
}

// allow(mass-assignment): A Slot is only a date and an hour.
export mutation answer(edit db: State, edit tx: Tx, slot: Slot, is_free: Bool) {
  now = office.slot_at(db, tx.now)
  if for_hour(db, tx.user_id, slot).all(key => is_hidden(db, key, now)) {
    fail calls.invalid("That request is no longer open.")
  }

  if is_free { return hours.mark(edit db, edit tx, slot) }
  settle(edit db, edit tx, slot, is_free)
  db.declined_hours.put((tx.user_id, slot), tx.now)
}

// Closes every request for one of the caller's hours, and answers those that are waiting. Call this
// before the hour is marked or declined, which would hide them all.
pub fn settle(edit db: State, edit tx: Tx, slot: Slot, is_free: Bool) {
  now = office.slot_at(db, tx.now)
  for key in for_hour(db, tx.user_id, slot) {
    if not is_hidden(db, key, now) and db.days.get(key.0) is some(day) {
      deed = if is_free { "is free" } else { "can't interview" }
      history.record(edit db, edit tx, day.candidate_id, "{deed} on {slot.label()}")
      notices.announce_answer(edit tx, day, key, is_free)
    }

    db.requests.remove(key)
  }
}

fn for_hour(db: State, person_id: Str, slot: Slot) -> List<RequestKey> {
  db.requests.all_with_key(it => it.hour, (person_id, slot)).keys()
}

// A day's waiting requests.
pub fn waiting_for(db: State, day_id: Str, now: Slot) -> List<RequestKey> {
  db.requests.all().under(day_id).keys().filter(key => not is_hidden(db, key, now))
}

pub fn is_hidden(db: State, key: RequestKey, now: Slot) -> Bool {
  (day_id, person_id, slot) = key
  day = db.days.get(day_id) else return true
  position = day.positions().first_where(it => day.slot(it) == slot) else return true

  // An interview that has begun has used up both its interviewer and its subject.
  settled = day.settled_count(now)
  not agendas.is_open(day, now)
    or day.interviews[..settled].any(it => it.interviewer_id == person_id)
    or not day.interviews[settled..].any(it => {
      offer = Offer { position, subject_id: it.subject_id, person_id }
      availability.only_lacks_the_hour(db, day_id, day, offer, now)
    })
}

pub fn close_all(edit db: State, day_id: Str) {
  for key in db.requests.all().under(day_id).keys() { db.requests.remove(key) }
}
