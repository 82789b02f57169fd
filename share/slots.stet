// Hours on the office's clock, which is the only clock that anyone is shown.
import json { Json }
import time

pub const opening_hour = 7
pub const closing_hour = 20

// The hour that begins at `hour` o'clock on `date`.
pub data Slot { date: time.Date, hour: time.Hour }

pub Slot is Ordered, Json

// Whether this many hours in a row, starting here, are all within office hours.
pub fn Slot.has_room_for(self, hours: Int) -> Bool {
  claim result == (@hour >= 7 and @hour + hours <= 20)

  opening_hour <= @hour and hours <= closing_hour - @hour
}

// `now` is the hour that's under way.
pub fn Slot.has_begun(self, now: Slot) -> Bool {
  claim result == (@date < now.date or (@date == now.date and @hour <= now.hour))

  self <= now
}

pub fn Slot.label(self) -> Text { "{date_label(@date)} at {hour_label(@hour)}" }

pub fn office_hours(date: time.Date) -> List<Slot> {
  claim every slot: Slot {
    result.has(slot) == (slot.date == date and 7 <= slot.hour < 20)
  }

  var hours = List<Slot>()
  for hour in opening_hour..closing_hour { hours.push(Slot { date, hour }) }
  hours
}

pub fn dates_from(first: time.Date, count: Int) -> List<time.Date> {
  first.through(first.plus_days(count - 1) else first)
}

pub fn hour_label(hour: Int) -> Text {
  on_the_dial = if hour % 12 == 0 { 12 } else { hour % 12 }
  if hour < 12 { "{on_the_dial} AM" } else { "{on_the_dial} PM" }
}

const weekday_names: [Str; 7] = ["Mon", "Tue", "Wed", "Thu", "Fri", "Sat", "Sun"]

pub fn weekday_label(date: time.Date) -> Text { weekday_names[date.weekday() - 1] }

pub fn date_label(date: time.Date) -> Text {
  "{weekday_label(date)}, {time.month_names[date.month - 1].first_bytes(3)} {date.day}"
}

expect [7, 11, 12, 13, 20].map(hour_label) == ["7 AM", "11 AM", "12 PM", "1 PM", "8 PM"]
expect date_label(time.Date { year: 2027, month: 3, day: 7 }) == "Sun, Mar 7"
