// Every proved rule about time takes the current hour from `slot_at`, which has no proof.
import server/scenarios { wait }
import ./account { signed_in }
import ./company { Company }
import ./hours { march }
import ./main { play }

fn hour_in(time_zone: Text, moment: Str) -> Slot {
  slot_at(State { time_zone }, time.parse(moment) else panic("not a time"))
}

test hour_in {
  "UTC", "2027-03-02T09:59:59Z"                 => march(2, 9)
  "UTC", "2027-03-02T10:00:00Z"                 => march(2, 10)
  "Asia/Kolkata", "2027-03-02T04:29:59Z"        => march(2, 9)
  "Asia/Kolkata", "2027-03-02T04:30:00Z"        => march(2, 10)
  "Pacific/Auckland", "2027-03-01T20:00:00Z"    => march(2, 9)
  "America/Los_Angeles", "2027-03-03T02:00:00Z" => march(2, 18)
  "America/New_York", "2027-03-13T14:00:00Z"    => march(13, 9)
  "America/New_York", "2027-03-14T14:00:00Z"    => march(14, 10)
}

test "a zone that turns the office's clock back makes a begun interview a coming one"
    with scenarios {
  play(() => {
    firm = Company.with_confirmed_day()
    wait(25h)
    expect firm.ann.upcoming()[0].has_begun
    _ = signed_in("admin").send(Server.office.set_zone(Edit.of("UTC", "America/New_York")))
    expect firm.ann.upcoming()[0].assignment.slot == march(2, 10)
    expect firm.ann.decline(:hour) succeeds
  })
}
