// A mail that has been held up says only what's still true.
import calls { Edit, Seen }
import random
import server/scenarios { checkpoint, set_disk_fault, set_peer, wait }
import ./account { address_of, signed_in }
import ./agendas
import ./company { Cast, Company, march, Panel, set_standing }
import ./confirming
import ./days
import ./mailboxes { mail_since, needs_repair, restore_relay, stop_relay }
import ./main { play }
import ./people { invited }

with scenarios

test "a mail that an outage held up doesn't bring back an interview that has been canceled" {
  play(() => {
    (firm, since) = (Company(), checkpoint())
    stop_relay()
    firm.confirm(firm.plan_short_day(firm.zoe))
    wait(20m)
    restore_relay()
    firm.cancel(firm.zoe)
    expect mail_since(since).to("Ann") == ["Canceled: Coding on Tue, Mar 2 at 10 AM"]
  })
}

test "after an outage, a recruiter is asked for a repair only if it's still needed" {
  play(() => {
    (firm, since) = (Company.with_short_day(), checkpoint())
    stop_relay()
    firm.ann.decline(:hour)
    is_repaired = each(true, false)
    if is_repaired { firm.confirm(firm.latest(firm.zoe)) }
    wait(20m)
    restore_relay()
    expect mail_since(since).to("Rita") == if is_repaired { [] } else { [needs_repair] }
  })
}

test "when a day is repaired and broken again in an outage, each mail says what's still true" {
  play(() => {
    (firm, _) = (Panel.with_short_day().firm, invited("Sam", :recruiter))
    wait(30s)
    since = checkpoint()
    stop_relay()
    firm.ann.decline(:hour)
    firm.confirm(firm.latest(firm.zoe))
    expect firm.lineup(firm.zoe) == "Design: Bo, Coding: Ann"
    firm.take_off(firm.zoe, firm.bo)
    restore_relay()
    expect mail_since(since).all().sorted() == [
      "Ann <- New interview: Coding on Tue, Mar 2 at 11 AM",
      "Bo <- Canceled: Design on Tue, Mar 2 at 10 AM",
      "Bo <- Canceled: Design on Tue, Mar 2 at 11 AM",
      "Rita <- {needs_repair}",
    ]
  })
}

test "a notice isn't dropped as untrue while its change is still being saved" {
  play(() => {
    (firm, since) = (Company(), checkpoint())
    set_disk_fault(:slow(2s))
    firm.confirm(firm.plan_short_day(firm.zoe))
    expect mail_since(since, waiting: 30s).to("Ann")
      == ["New interview: Coding on Tue, Mar 2 at 10 AM"]
  })
}

test "however the relay behaves, whoever goes by their mail ends up with the right interviews" {
  set_time_limit(3m)
  seed = each(0..16)
  play(() => {
    var rng = random.new(seed)
    firm = Company()
    (members, since) = ([copy firm.ann, copy firm.bo, copy firm.cy], checkpoint())
    for member in [firm.ann, firm.bo] { member.set_free([12]) }
    firm.cy.set_free([11])  // so that some repairs have to move Bo

    responses: List<scenarios.PeerResponse> = [:ok, :down, :slow(20s)]
    for _ in 0..12 {
      set_peer("smtp", responses[rng.below(3)], optional: true)
      rearrange(firm, edit rng)
      wait([1s, 30s, 5m][rng.below(3)])
    }

    restore_relay()
    mail = mail_since(since, waiting: 1h)
    for member in members {
      booked =
        member.upcoming().map(it => Text("{it.assignment.subject} on {it.assignment.slot.label()}"))
      expect calendar_from(mail.to(member.name)) == booked
    }
  })
}

// Rita confirms Zoe's day if she can, and otherwise upsets it.
fn rearrange(firm: Company, edit rng: random.Rng) {
  plans = firm.rita.send(Server.agendas.for_candidate(firm.zoe))
  plan = plans.first() else return firm.confirm(firm.plan_short_day(firm.zoe))
  seen = Seen.of(plan.agenda)
  named = plan.agenda.seats.filter_map(seat => seat.interviewer?.id)
  ways = if plan.proposals.is_empty() {
    [
      Server.days.cancel(seen),
      Server.days.change(seen, march(2, 10 + rng.below(2)), [firm.coding, firm.design], named),
    ]
      + plan.agenda.seats.filter_map(
        seat => some(Server.days.take_off(seen, try seat.interviewer?.id))
      )
  } else {
    plan.proposals.map(seats => Server.confirming.confirm(seen, seats))
  }

  firm.rita.send(ways[rng.below(ways.size)])
}

// The interviews that someone would have written down, had they done as each mail said.
fn calendar_from(headlines: [Text]) -> List<Text> {
  var calendar = List<Text>()
  for headline in headlines {
    (kind, some(details)) = headline.cut_text(": ") else panic("not a notice")
    (interview, earlier) = details.cut_text(", instead of ")
    calendar.retain(it => it != interview and earlier != it)
    if kind != "Canceled" { calendar.push(interview) }
  }

  calendar
}

test "nobody stands in for a recruiter once her day has been repaired" {
  play(() => {
    (firm, admin, since) = (Company.with_short_day(), signed_in("admin"), checkpoint())
    stop_relay()
    firm.ann.decline(:hour)
    firm.confirm(firm.latest(firm.zoe))
    set_standing(admin, "Rita", :demoted)
    restore_relay()
    expect mail_since(since).readers_of(needs_repair) == []
  })
}

// ## Requests to cover an hour

test "a request that closes during an outage isn't mailed, even if it's made again" {
  play(() => {
    (firm, since) = (Cast.without_ann().firm, checkpoint())
    stop_relay()
    firm.ask(firm.zoe, firm.cy, 10)
    for day in [2, 3, 2] {
      firm.change(firm.zoe, [firm.coding, firm.design], day: day)
      expect firm.cy.requests().is_empty() == firm.bo.upcoming().is_empty()
    }

    expect firm.cy.requests() == []
    times = each(0, 1)
    if times == 1 { firm.ask(firm.zoe, firm.cy, 10) }
    restore_relay()
    expect mail_since(since).to("Cy").size == times
  })
}

test "a held-up request isn't mailed while it's hidden, or once it has been answered" {
  play(() => {
    (firm, since) = (Cast.without_ann().firm, checkpoint())
    stop_relay()
    firm.ask(firm.zoe, firm.cy, 11)
    meanwhile = each("nothing", "unqualified", "missed", "declined")
    match meanwhile {
      "unqualified" => firm.qualify(firm.cy, firm.coding, can_cover: false)
      "missed" => wait(25h)
      "declined" => firm.cy.answer(11, false)
      else => {}
    }

    restore_relay()
    expect mail_since(since).to("Cy").size == if meanwhile == "nothing" { 1 } else { 0 }
  })
}

test "a held-up answer is only mailed if it's still true" {
  play(() => {
    firm = Cast.without_ann().firm
    firm.ask(firm.zoe, firm.cy, 10)
    wait(30s)
    (since, is_free) = (checkpoint(), each(true, false))
    stop_relay()
    firm.cy.answer(10, is_free)
    meanwhile = each("nothing", "undone", "booked", "canceled", "begun")
    match meanwhile {
      "undone" => firm.cy.set_free([10], is_free: not is_free)
      "booked" => {
        firm.cy.set_free([10])
        firm.confirm(firm.latest(firm.zoe))
      }
      "canceled" => firm.cancel(firm.zoe)
      "begun" => wait(25h)
      else => {}
    }

    restore_relay()
    expect mail_since(since).to("Rita").size == if meanwhile == "nothing" { 1 } else { 0 }
  })
}

test "an answer is mailed whatever its sender calls themselves" {
  play(() => {
    firm = Cast.without_ann().firm
    firm.ask(firm.zoe, firm.cy, 10)
    wait(30s)
    since = checkpoint()
    _ = firm.cy.client.send(Server.account.rename(Edit.of("Cy", each("Cy\nTo:", "Cy\u{0}To:"))))
    firm.cy.answer(10, true)

    // `mail_since` expects the body to repeat the subject, but only a subject has to be cleaned up.
    wait(30m)
    [sent] = since.outgoing_calls("MAIL") else panic("there's just one")
    expect since.outgoing_calls("MAIL {address_of("Rita")}").size == 1 and not sent.contains("Zoe")
    expect sent.header("subject") == "Cy To: is free: Tue, Mar 2 at 10 AM"
  })
}

// ## A day that has been missed

test "a later decline or cancellation on a missed day is mailed as missed" {
  play(() => {
    Panel { firm, mo, .. } = Panel.with_manager_last()
    (sam, monday) = (invited("Sam", :recruiter).0, checkpoint())
    firm.ann.decline(:date)
    expect mail_since(monday).to("Rita") == [needs_repair]

    wait(25h + 40m)
    tuesday = checkpoint()
    if each(true, false) { mo.decline(:hour) } else { firm.run_by(sam).cancel(firm.zoe) }

    expect mail_since(tuesday).to("Rita") == ["Missed: Tue, Mar 2 at 10 AM"]
  })
}

test "a mail that's held up until its day has been missed says so" {
  play(() => {
    (firm, since) = (Panel.with_manager_last().firm, checkpoint())
    wait(24h + 30m)
    stop_relay()
    firm.bo.decline(:hour)
    wait(5h)
    restore_relay()
    expect mail_since(since).to("Rita") == ["Missed: Tue, Mar 2 at 10 AM"]
  })
}
