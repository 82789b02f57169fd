import calls { Edit }
import server/scenarios { anonymous }
import ./account { joined, signed_in }
import ./main { play }

with scenarios

// Every scene starts on Monday, March 1, 2027, just after 9 AM in UTC.
pub fn march(day: Int, hour: time.Hour) -> Slot {
  Slot { date: time.Date.of(2027, 3, day) else panic("not in March"), hour }
}

test "each person has their own free hours" {
  play(() => {
    (ann, bo) = (joined("Ann"), joined("Bo"))
    ann.send(Server.hours.set_free([march(2, 9), march(7, 19), march(8, 7)], true))
    bo.send(Server.hours.set_free([march(2, 9)], false))
    expect ann.send(Server.hours.week(none)).free == [march(2, 9), march(7, 19)]
    expect ann.send(Server.hours.week(march(10, 0).date)).free == [march(8, 7)]
    expect bo.send(Server.hours.week(none)).free.is_empty()
    expect anonymous().send(Server.hours.week(none)) fails e and e.kind is :signed_out
  })
}

test "an hour that can't be used is refused, along with the rest of its batch" {
  play(() => {
    ann = joined("Ann")
    far_off = Slot { date: time.Date { year: 9999, month: 12, day: 31 }, hour: 9 }
    (slot, message) = each(
      (march(1, 9), "Mon, Mar 1 at 9 AM has already passed."),
      (march(2, 6), "Interviews run between 7 AM and 8 PM."),
      (march(2, 20), "Interviews run between 7 AM and 8 PM."),
      (far_off, "Choose a date within the next year."),
    )
    expect ann.send(Server.hours.set_free([march(1, 10), slot], true)) fails e
      and e.message == message
    expect ann.send(Server.hours.week(slot.date)).free.is_empty()
  })
}

test "the office's zone decides which hours have passed, and only an admin sets it" {
  play(() => {
    (admin, ann) = (signed_in("admin"), joined("Ann"))
    moving = Server.office.set_zone(Edit.of("UTC", "America/New_York"))
    expect ann.send(moving) fails e and e.kind is :forbidden
    expect admin.send(Server.office.set_zone(Edit.of("UTC", "Mars"))) fails e
      and e.message == "Choose a time zone from the list."
    _ = admin.send(moving)
    expect ann.send(Server.office.clock()).now == march(1, 4)
    ann.send(Server.hours.set_free([march(1, 7)], true))
  })
}
