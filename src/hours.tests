import calls { Edit }
import test_tabs { css }
import server/scenarios { anonymous, wait }
import ./account { joined, signed_in }
import ./company { march }
import ./main { play }

with scenarios

test "each person has their own free hours" {
  play(() => {
    (ann, bo) = (joined("Ann"), joined("Bo"))
    ann.send(Server.hours.set_free([march(2, 9), march(7, 19), march(8, 7)], true))
    bo.send(Server.hours.set_free([march(2, 9)], false))
    expect ann.send(Server.hours.week(none)).free == [march(2, 9), march(7, 19)]
    expect ann.send(Server.hours.week(march(10, 0).date)).free == [march(8, 7)]
    expect bo.send(Server.hours.week(none)).free.is_empty()
    expect anonymous().send(Server.hours.week(none)) fails e and e.kind is :signed_out
  })
}

test "an hour that can't be used is refused, along with the rest of its batch" {
  play(() => {
    ann = joined("Ann")
    far_off = Slot { date: time.Date { year: 9999, month: 12, day: 31 }, hour: 9 }
    (slot, message) = each(
      (march(1, 9), "Mon, Mar 1 at 9 AM has already passed."),
      (march(2, 6), "Interviews run between 7 AM and 8 PM."),
      (march(2, 20), "Interviews run between 7 AM and 8 PM."),
      (far_off, "Choose a date within the next year."),
    )
    expect ann.send(Server.hours.set_free([march(1, 10), slot], true)) fails e
      and e.message == message
    expect ann.send(Server.hours.week(slot.date)).free.is_empty()
  })
}

test "the office's zone decides which hours have passed, and only an admin sets it" {
  play(() => {
    (admin, ann) = (signed_in("admin"), joined("Ann"))
    moving = Server.office.set_zone(Edit.of("UTC", "America/New_York"))
    expect ann.send(moving) fails e and e.kind is :forbidden
    expect admin.send(Server.office.set_zone(Edit.of("UTC", "Mars"))) fails e
      and e.message == "Choose a time zone from the list."
    _ = admin.send(moving)
    expect ann.send(Server.office.clock()).now == march(1, 4)
    ann.send(Server.hours.set_free([march(1, 7)], true))
  })
}

// ## Through the page

test "hours are marked by clicking and dragging, and repeated the next week" with test_tabs {
  play(() => {
    ann = joined("Ann")
    tab = ann.open_tab("/hours")
    expect tab.is_disabled("Mon, Mar 1 at 9 AM")

    // The block has Monday at 9 AM in it, which has begun.
    tab.drag("Tue, Mar 2 at 9 AM", "Mon, Mar 1 at 11 AM")
    tab.click("Tue, Mar 2 at 10 AM")
    expect ann.send(Server.hours.week(none)).free
      == [march(1, 10), march(1, 11), march(2, 9), march(2, 11)]
    expect tab.texts(css("#hours-left")) == ["4 free hours ahead · UTC time"]

    tab.click("Next week")
    expect tab.is_visible("Week of Mon, Mar 8") and tab.count(css("[aria-pressed=true]")) == 0
    tab.click("Repeat the week before")
    expect tab.count(css("[aria-pressed=true]")) == 4
    expect tab.attribute("Tue, Mar 9 at 11 AM", "aria-pressed") == "true"
  })
}

test "an hour shows as free at once, and goes back if it can't be saved" with test_tabs {
  play(() => {
    tab = joined("Ann").open_tab("/hours")
    tab.set_network(:offline)
    tab.click("Tue, Mar 2 at 9 AM")
    expect tab.count(css("[aria-pressed=true]")) == 1
    wait(1m)
    expect tab.count(css("[aria-pressed=true]")) == 0
  })
}

test "an admin sets the zone and their own name" with test_tabs {
  play(() => {
    admin = signed_in("admin")
    tab = admin.open_tab("/account")
    tab.type("Office time zone", "Asia/Tokyo")
    tab.click("Save time zone")
    tab.type("Your name", "Ada")
    tab.click("Save name")
    expect admin.send(Server.office.clock()).now == march(1, 18)
    expect admin.send(Server.account.me()).name == "Ada"
    expect not joined("Ann").open_tab("/account").is_visible("Save time zone")
  })
}
