// Answering and closing requests to cover an hour, which cover.stet makes. A request is saved until
// it closes, and is waiting whenever it isn't hidden.
import calls
import server/backend { Now, Tx, User }
import ../share/slots { Slot }
import ./agendas
import ./availability
import ./history
import ./hours
import ./notices
import ./office
import ./planner { Offer }
import ./state { RequestKey, State }

// The hours that the caller is asked for, earliest first.
export query mine(user: User, db: State, now: Now) -> List<Slot> {
  claim if succeeds {
    every slot in result { db.declined_hours.row((user.id, slot)) is none }
  }

  current = office.slot_at(db, now)
  theirs = db.requests.all_by(it => it.hour).under(user.id).keys()
  var asked = List<Slot>()
  for key in theirs {
    invariant every slot in asked { db.declined_hours.row((user.id, slot)) is none }

    if not is_hidden(db, key, current) and not asked.has(key.2) { asked.push(key.2) }
  }

  asked
}

// allow(mass-assignment): A Slot is only a date and an hour.
export mutation answer(edit db: State, edit tx: Tx, slot: Slot, is_free: Bool) {
  spec hour = (old tx.user_id, slot)
  claim identical(db.days, (old db).days)
  claim db.free_hours.differs_only_at((old db).free_hours, hour)
    and db.declined_hours.differs_only_at((old db).declined_hours, hour)
  claim if succeeds {
    (db.declined_hours.row(hour) is none) == is_free
      and if is_free { db.free_hours.row(hour) is not none }
  }

  now = office.slot_at(db, tx.now)
  if for_hour(db, tx.user_id, slot).all(key => is_hidden(db, key, now)) {
    fail calls.invalid("That request is no longer open.")
  }

  if is_free { return hours.mark(edit db, edit tx, slot) }
  settle(edit db, edit tx, slot, is_free)
  db.declined_hours.put((tx.user_id, slot), tx.now)
}

// Closes every request for one of the caller's hours, and answers those that are waiting. Call this
// before the hour is marked or declined, which would hide them all.
pub fn settle(edit db: State, edit tx: Tx, slot: Slot, is_free: Bool) {
  claim every key: RequestKey {
    db.requests.row(key)
      == if key.1 == old tx.user_id and key.2 == slot { none } else { (old db).requests.row(key) }
  }

  now = office.slot_at(db, tx.now)
  keys = for_hour(db, tx.user_id, slot)
  for done, key in keys {
    invariant has_closed(old db, db, keys[..done])

    if not is_hidden(db, key, now) and db.days.get(key.0) is some(day) {
      deed = if is_free { "is free" } else { "can't interview" }
      history.record(edit db, edit tx, day.candidate_id, "{deed} on {slot.label()}")
      notices.announce_answer(edit tx, day, key, is_free)
    }

    db.requests.remove(key)
  }
}

fn for_hour(db: State, person_id: Str, slot: Slot) -> List<RequestKey> {
  claim every key: RequestKey {
    result.has(key) == (db.requests.row(key) is not none and key.1 == person_id and key.2 == slot)
  }

  db.requests.all_with_key(it => it.hour, (person_id, slot)).keys()
}

// A day's waiting requests.
pub fn waiting_for(db: State, day_id: Str, now: Slot) -> List<RequestKey> {
  db.requests.all().under(day_id).keys().filter(key => not is_hidden(db, key, now))
}

pub fn is_hidden(db: State, key: RequestKey, now: Slot) -> Bool {
  claim result or db.declined_hours.row((key.1, key.2)) is none

  (day_id, person_id, slot) = key
  day = db.days.get(day_id) else return true
  position = day.positions().first_where(it => day.slot(it) == slot) else return true

  // An interview that has begun has used up both its interviewer and its subject.
  settled = day.settled_count(now)
  ending = availability.ending(db, day, now)
  not agendas.is_open(day, now)
    or day.interviews[..settled].any(it => it.interviewer_id == person_id)
    or not day.interviews[settled..].any(it => {
      offer = Offer { position, subject_id: it.subject_id, person_id }
      ending.has_room_for(day.interviews, offer)
        and availability.only_lacks_the_hour(db, day_id, day, offer, now)
    })
}

pub fn close_all(edit db: State, day_id: Str) {
  claim every key: RequestKey {
    db.requests.row(key) == if key.0 == day_id { none } else { (old db).requests.row(key) }
  }

  keys = db.requests.all().under(day_id).keys()
  for done, key in keys {
    invariant has_closed(old db, db, keys[..done])

    db.requests.remove(key)
  }
}

spec fn has_closed(before: State, after: State, keys: [RequestKey]) -> Bool {
  every key: RequestKey {
    after.requests.row(key) == if keys.has(key) { none } else { before.requests.row(key) }
  }
}
