// The office's time zone, which decides when an hour has begun.
import calls { Edit }
import time
import tzdata
import server/backend { Now, User }
import ../share/slots { Slot }
import ./access
import ./state { State }

pub data OfficeClock { zone: Text, now: Slot }

export query clock(_user: User, db: State, now: Now) -> OfficeClock {
  OfficeClock { zone: db.time_zone, now: slot_at(db, now) }
}

export query zones(_user: User) -> List<Text> { tzdata.names() }

export mutation set_zone(user: User, edit db: State, zone: Edit<Text>) -> Text {
  access.check_admin(user)
  name = zone.over(db.time_zone)
  if tzdata.load(name) is none { fail calls.invalid("Choose a time zone from the list.") }
  db.time_zone = name
  name
}

pub fn slot_at(db: State, moment: Moment) -> Slot {
  zone = tzdata.load(db.time_zone) else panic("only a known zone is saved")
  local = zone.to_local(moment)
  Slot { date: local.date, hour: local.time.hour }
}

// Why nobody could interview for this many hours from `start`, whoever was free.
pub fn why_unusable(start: Slot, hours: Int, now: Slot) -> Text? {
  if start.has_begun(now) { return "{start.label()} has already passed." }
  if not start.has_room_for(hours) { return "Interviews run between 7 AM and 8 PM." }
  if time.days_between(now.date, start.date) > 366 { return "Choose a date within the next year." }
  none
}

pub fn check_usable(start: Slot, hours: Int, now: Slot) {
  if why_unusable(start, hours, now) is some(reason) { fail calls.invalid(reason) }
}
