// The office's time zone, which decides when an hour has begun.
import calls { Edit }
import time
import tzdata
import server/backend { Now, Tx, User }
import ../share/slots { Slot }
import ./access
import ./state { State }

pub data OfficeClock { zone: Text, now: Slot }

export query clock(_user: User, db: State, now: Now) -> OfficeClock {
  OfficeClock { zone: db.time_zone, now: slot_at(db, now) }
}

export query zones(_user: User) -> List<Text> { tzdata.names() }

export mutation set_zone(user: User, edit db: State, edit tx: Tx, zone: Edit<Text>) -> Text {
  access.check_admin(user)
  name = zone.over(db.time_zone)
  if tzdata.load(name) is none { fail calls.invalid("Choose a time zone from the list.") }
  old_now = slot_at(db, tx.now)
  db.time_zone = name

  // It could otherwise be canceled, and its interviewer booked for that candidate again.
  if latest_booking_between(db, slot_at(db, tx.now), old_now) is some(slot) {
    fail calls.invalid(
      "The interview on {slot.label()} has begun, but wouldn't have in that zone. "
        + "Try again once that hour has come there."
    )
  }

  name
}

fn latest_booking_between(db: State, earlier: Slot, later: Slot) -> Slot? {
  claim every id: Text {
    if result is none and db.days.row(id) is some(day) {
      day.latest_booking_between(earlier, later) is none
    }
  }

  db.days.all().to_list().filter_map(((_, day)) => day.latest_booking_between(earlier, later)).max()
}

pub fn slot_at(db: State, moment: Moment) -> Slot {
  zone = tzdata.load(db.time_zone) else panic("only a known zone is saved")
  local = zone.to_local(moment)
  Slot { date: local.date, hour: local.time.hour }
}

// Why nobody could interview for this many hours from `start`, whoever was free.
pub fn why_unusable(start: Slot, hours: Int, now: Slot) -> Text? {
  if start.has_begun(now) { return "{start.label()} has already passed." }
  if not start.has_room_for(hours) { return "Interviews run between 7 AM and 8 PM." }
  if time.days_between(now.date, start.date) > 366 { return "Choose a date within the next year." }
  none
}

pub fn check_usable(start: Slot, hours: Int, now: Slot) {
  if why_unusable(start, hours, now) is some(reason) { fail calls.invalid(reason) }
}
