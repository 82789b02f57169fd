// The hours in which each colleague is free to interview.
import calls
import time
import server/backend { Now, Tx, User }
import ../share/slots { dates_from, Slot }
import ./office
import ./requests
import ./state { RequestKey, State }

pub type Slots = List<Slot> where it.size <= 100, "Change at most a week at a time."

pub data Week {
  monday: time.Date,
  now: Slot,
  free: List<Slot>,
  booked: List<Slot>,          // those of `free` that have an interview
  like_last_week: List<Slot>,  // the hours still to come that were free a week earlier
}

// The caller's own week, which is the one that has `date` in it, or else the current one.
export query week(user: User, db: State, now: Now, date: time.Date?) -> Week {
  claim if succeeds {
    every slot in result.free {
      counts_as_free(db, user.id, slot) or db.is_booked(user.id, slot)
    }
  }

  claim if succeeds {
    every slot in result.like_last_week {
      slot.date.plus_days(-7) is some(earlier)
        and counts_as_free(db, user.id, Slot { date: earlier, hour: slot.hour })
    }
  }

  current = office.slot_at(db, now)
  monday = (date else current.date).monday()
  hours = dates_from(monday, 7).flat_map(day => slots.office_hours(day))
  Week {
    monday,
    now: current,
    free: hours.filter(slot => is_marked_free(db, user.id, slot) or db.is_booked(user.id, slot)),
    booked: hours.filter(slot => db.is_booked(user.id, slot)),
    like_last_week: hours.filter(slot => {
      not slot.has_begun(current) and was_free_a_week_before(db, user.id, slot)
    }),
  }
}

// allow(mass-assignment): A Slot is only a date and an hour.
export mutation set_free(edit db: State, edit tx: Tx, hours: Slots, is_free: Bool) {
  claim every person_id: Text {
    every slot: Slot {
      if succeeds {
        counts_as_free(db, person_id, slot)
          == if person_id == old tx.user_id and hours.has(slot) {
            is_free
          } else {
            counts_as_free(old db, person_id, slot)
          }
      }
    }
  }

  now = office.slot_at(db, tx.now)
  for slot in hours {
    invariant keeps_booked_hours(old db, db)
    invariant every key: RequestKey {
      db.requests.row(key) == (old db).requests.row(key)
        or (db.requests.row(key) is none and key.1 == tx.user_id)
    }

    invariant every key: (Text, Slot) {
      if (old db).declined_hours.row(key) is not none and db.declined_hours.row(key) is none {
        is_free and db.free_hours.row(key) == tx.now
      }
    }

    office.check_usable(slot, 1, now)
    if is_free {
      mark(edit db, edit tx, slot)
    } else if db.is_booked(tx.user_id, slot) {
      fail calls.invalid("You have an interview on {slot.label()}. Decline it first.")
    } else {
      db.free_hours.remove((tx.user_id, slot))
    }
  }
}

// Marks one of the caller's hours free, which answers any request for it.
pub fn mark(edit db: State, edit tx: Tx, slot: Slot) {
  requests.settle(edit db, edit tx, slot, is_free: true)
  db.free_hours.put((tx.user_id, slot), tx.now)
  db.declined_hours.remove((tx.user_id, slot))
}

// For claims, so that they don't share a mistake with `is_marked_free`.
spec fn counts_as_free(db: State, person_id: Str, slot: Slot) -> Bool {
  db.free_hours.row((person_id, slot)) is not none
    and db.declined_hours.row((person_id, slot)) is none
}

pub spec fn keeps_booked_hours(before: State, after: State) -> Bool {
  every key: (Text, Slot) {
    if before.free_hours.row(key) is not none and before.is_booked(key.0, key.1) {
      after.free_hours.row(key) is not none
    }
  }
}

pub fn is_marked_free(db: State, person_id: Str, slot: Slot) -> Bool {
  db.free_hours.has((person_id, slot)) and not db.declined_hours.has((person_id, slot))
}

fn was_free_a_week_before(db: State, person_id: Str, slot: Slot) -> Bool {
  date = slot.date.plus_days(-7) else return false
  is_marked_free(db, person_id, Slot { date, hour: slot.hour })
}
