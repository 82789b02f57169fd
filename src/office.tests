// Every proved rule about time takes the current hour from `slot_at`, which has no proof.
import calls { Seen }
import server/scenarios { wait }
import ./account { signed_in }
import ./assignments
import ./candidates { add_candidate }
import ./company { Company, march }
import ./main { play }

fn hour_in(time_zone: Text, moment: Str) -> Slot {
  slot_at(State { time_zone }, time.parse(moment) else panic("not a time"))
}

test hour_in {
  "UTC", "2027-03-02T09:59:59Z"                 => march(2, 9)
  "UTC", "2027-03-02T10:00:00Z"                 => march(2, 10)
  "Asia/Kolkata", "2027-03-02T04:29:59Z"        => march(2, 9)
  "Asia/Kolkata", "2027-03-02T04:30:00Z"        => march(2, 10)
  "Pacific/Auckland", "2027-03-01T20:00:00Z"    => march(2, 9)
  "America/Los_Angeles", "2027-03-03T02:00:00Z" => march(2, 18)
  "America/New_York", "2027-03-13T14:00:00Z"    => march(13, 9)
  "America/New_York", "2027-03-14T14:00:00Z"    => march(14, 10)
}

fn change_zone(name: Str) {
  _ = signed_in("admin").send(Server.office.set_zone(Edit.of("UTC", name)))
}

test "a zone that turns the clock back has to wait until the interviews have begun in it too"
    with scenarios {
  play(() => {
    firm = Company.with_short_day()
    bos = Seen.of(firm.bo.upcoming()[0].assignment)
    refusal = "The interview on Tue, Mar 2 at 11 AM has begun, but wouldn't have in that zone. "
      + "Try again once that hour has come there."

    // Tuesday at 1 PM, and at 6:59 PM.
    for time_passing in [28h, 5h + 59m] {
      wait(time_passing)
      expect change_zone("America/Los_Angeles") fails e and e.message == refusal
      expect firm.rita.send(Server.office.clock()).zone == "UTC"
      expect firm.latest(firm.zoe).stage is :finished
    }

    wait(1m)
    change_zone("America/Los_Angeles")
    expect firm.rita.send(Server.office.clock()).now == march(2, 11)
    expect firm.cancel(firm.zoe) fails e and e.message == "There's nothing left to cancel."
    expect firm.change(firm.zoe, [firm.coding], day: 3) fails e
      and e.message == "This day has already begun."
    expect firm.bo.client.send(Server.assignments.decline(bos, :hour, "")) fails e
      and e.message == "That interview has already begun."
  })
}

test "a zone is accepted before anything has begun, or if it turns the clock forward"
    with scenarios {
  play(() => {
    firm = Company.with_short_day()
    (time_passing, zone) = each((24h + 30m, "America/Los_Angeles"), (28h, "Europe/Berlin"))
    wait(time_passing)
    change_zone(zone)
    expect firm.rita.send(Server.office.clock()).zone == zone
  })
}

test "a refused zone names the latest hour that has begun with someone booked, on any day"
    with scenarios {
  play(() => {
    firm = Company.with_short_day()
    firm.cy.set_free([9, 15])
    for (name, hour) in [("Yuri", time.Hour(9)), ("Xena", 15)] {
      id = add_candidate(firm.rita, name)
      firm.confirm(firm.plan(id, [firm.coding], hour: hour))
    }

    firm.bo.decline(:hour)
    wait(28h)
    expect change_zone("America/Los_Angeles") fails e and e.message.contains("Tue, Mar 2 at 10 AM")

    // It's 10 AM there, and nobody is booked at 11.
    change_zone("America/Sao_Paulo")
  })
}

test "a zone that turns the clock back doesn't free the early hours of a date that was declined"
    with scenarios {
  play(() => {
    firm = Company.with_short_day()
    firm.ann.set_free([9])
    wait(24h + 30m)
    firm.ann.decline(:date)
    change_zone("America/Los_Angeles")

    yuri = add_candidate(firm.rita, "Yuri")
    firm.plan(yuri, [firm.coding], hour: 9)
    expect firm.latest(yuri).stage is :no_lineup
    firm.ann.set_free([9])
    expect firm.latest(yuri).stage is :to_confirm
  })
}
