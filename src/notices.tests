import calls { Edit, Seen }
import random
import test_tabs { css }
import time
import server/scenarios { checkpoint, kill, set_disk_fault, set_peer, start, TestClient, wait }
import ./account { address_of, signed_in }
import ./agendas
import ./company { Cast, Company, march, Panel }
import ./confirming
import ./days
import ./mailboxes { everyone, mail_since, restore_relay, set_mailbox, stop_relay }
import ./main { play }
import ./people { id_of, invited }
import ./roles { Role }
import ./rules
import ./screens { open_change_form, warning }

with scenarios

const needs_repair = "Needs repair: Tue, Mar 2 at 10 AM"

test "everyone whom a change affects is mailed, and nobody else" {
  play(() => {
    firm = Company()
    confirming = checkpoint()
    firm.confirm(firm.plan_short_day(firm.zoe))
    kill()
    start([])
    expect mail_since(confirming, waiting: 30s).all() == [
      "Ann <- New interview: Coding on Tue, Mar 2 at 10 AM",
      "Bo <- New interview: Design on Tue, Mar 2 at 11 AM",
    ]

    declining = checkpoint()
    firm.ann.decline(:hour)
    expect mail_since(declining, waiting: 30s).all() == ["Rita <- {needs_repair}"]

    repairing = checkpoint()
    firm.confirm(firm.latest(firm.zoe))
    expect mail_since(repairing, waiting: 30s).all() == [
      "Ann <- New interview: Coding on Tue, Mar 2 at 11 AM",
      "Bo <- Changed: Design on Tue, Mar 2 at 10 AM, instead of Design on Tue, Mar 2 at 11 AM",
    ]
  })
}

test "an interviewer is told, however a recruiter releases them" {
  play(() => {
    firm = Company.with_short_day()
    wait(30s)
    since = checkpoint()
    match each("cancel", "replace", "move", "delete") {
      "cancel" => firm.cancel(firm.zoe)
      "replace" => firm.take_off(firm.zoe, firm.ann)
      "move" => firm.change(firm.zoe, [firm.coding], day: 3)
      else => firm.delete(firm.zoe)
    }

    expect mail_since(since, waiting: 30s).to("Ann") == ["Canceled: Coding on Tue, Mar 2 at 10 AM"]
  })
}

test "changing which subject goes last mails nobody, and leaves a confirmed day as it is" {
  play(() => {
    Panel { firm, manager, .. } = Panel.with_manager_last()
    wait(30s)
    (agenda, since) = (firm.latest(firm.zoe).agenda, checkpoint())
    for (id, goes_last) in [(firm.coding, true), (firm.coding, false), (manager, true)] {
      firm.set_last(id, goes_last)
      expect firm.latest(firm.zoe).agenda == agenda
    }

    expect mail_since(since).all() == []
  })
}

test "dropping one interview cancels no other, whether or not the day's gap can be filled"
    with test_tabs {
  play(() => {
    Panel { firm, mo, .. } = Panel.with_manager_first()
    mo.set_free([11, 12], is_free: false)
    firm.ann.decline(:hour)
    is_cy_free = each(false, true)
    if is_cy_free { firm.cy.set_free([11]) }
    wait(30s)

    (tab, since) = (open_change_form(firm), checkpoint())
    tab.click("Design")
    expect warning(tab) == "If you save, Bo is released."
    tab.click("Save changes")
    expect firm.lineup(firm.zoe) == "Manager: Mo, Coding: nobody"
    expect mail_since(since).all() == ["Bo <- Canceled: Design on Tue, Mar 2 at 12 PM"]
    if not is_cy_free {
      expect tab.is_visible("No repair fits") and firm.help_for(firm.zoe) == "1: Cy 11*, Mo 11"
      firm.cy.set_free([11])
    }

    expect firm.proposals(firm.zoe) == ["Manager: Mo, Coding: Cy"]
  })
}

test "someone who no longer recruits isn't told about the days that they planned" {
  play(() => {
    (firm, admin) = (Company.with_short_day(), signed_in("admin"))
    admin.send(Server.people.set_role(id_of(admin, "Rita"), :interviewer))
    since = checkpoint()
    firm.ann.decline(:hour)
    expect mail_since(since).to("Rita") == []
  })
}

test "a mail that an outage held up doesn't bring back an interview that has been canceled" {
  play(() => {
    (firm, since) = (Company(), checkpoint())
    stop_relay()
    firm.confirm(firm.plan_short_day(firm.zoe))
    wait(20m)
    restore_relay()
    firm.cancel(firm.zoe)
    expect mail_since(since).to("Ann") == ["Canceled: Coding on Tue, Mar 2 at 10 AM"]
  })
}

test "after an outage, a recruiter is asked for a repair only if it's still needed" {
  play(() => {
    (firm, since) = (Company.with_short_day(), checkpoint())
    stop_relay()
    firm.ann.decline(:hour)
    is_repaired = each(true, false)
    if is_repaired { firm.confirm(firm.latest(firm.zoe)) }
    wait(20m)
    restore_relay()
    expect mail_since(since).to("Rita") == if is_repaired { [] } else { [needs_repair] }
  })
}

test "when a day is repaired and broken again in an outage, each mail says what's still true" {
  play(() => {
    (firm, _) = (Panel.with_short_day().firm, invited("Sam", :recruiter))
    wait(30s)
    since = checkpoint()
    stop_relay()
    firm.ann.decline(:hour)
    firm.confirm(firm.latest(firm.zoe))
    expect firm.lineup(firm.zoe) == "Design: Bo, Coding: Ann"
    firm.take_off(firm.zoe, firm.bo)
    restore_relay()
    expect mail_since(since).all().sorted() == [
      "Ann <- New interview: Coding on Tue, Mar 2 at 11 AM",
      "Bo <- Canceled: Design on Tue, Mar 2 at 10 AM",
      "Bo <- Canceled: Design on Tue, Mar 2 at 11 AM",
      "Rita <- {needs_repair}",
    ]
  })
}

test "a recruiter who is demoted while their mail is held up isn't sent it" {
  play(() => {
    (firm, admin, since) = (Company.with_short_day(), signed_in("admin"), checkpoint())
    stop_relay()
    firm.ann.decline(:hour)
    admin.send(Server.people.set_role(id_of(admin, "Rita"), :interviewer))
    restore_relay()
    expect mail_since(since).to("Rita") == []
  })
}

test "a notice isn't dropped as untrue while its change is still being saved" {
  play(() => {
    (firm, since) = (Company(), checkpoint())
    set_disk_fault(:slow(2s))
    firm.confirm(firm.plan_short_day(firm.zoe))
    expect mail_since(since, waiting: 30s).to("Ann")
      == ["New interview: Coding on Tue, Mar 2 at 10 AM"]
  })
}

test "however the relay behaves, whoever goes by their mail ends up with the right interviews" {
  set_time_limit(3m)
  seed = each(0..16)
  play(() => {
    var rng = random.new(seed)
    firm = Company()
    (members, since) = ([copy firm.ann, copy firm.bo, copy firm.cy], checkpoint())
    for member in [firm.ann, firm.bo] { member.set_free([12]) }
    firm.cy.set_free([11])  // so that some repairs have to move Bo

    responses: List<scenarios.PeerResponse> = [:ok, :down, :slow(20s)]
    for _ in 0..12 {
      set_peer("smtp", responses[rng.below(3)], optional: true)
      rearrange(firm, edit rng)
      wait([1s, 30s, 5m][rng.below(3)])
    }

    restore_relay()
    mail = mail_since(since, waiting: 1h)
    for member in members {
      booked =
        member.upcoming().map(it => Text("{it.assignment.subject} on {it.assignment.slot.label()}"))
      expect calendar_from(mail.to(member.name)) == booked
    }
  })
}

// Rita confirms Zoe's day if she can, and otherwise upsets it.
fn rearrange(firm: Company, edit rng: random.Rng) {
  plans = firm.rita.send(Server.agendas.for_candidate(firm.zoe))
  plan = plans.first() else return firm.confirm(firm.plan_short_day(firm.zoe))
  seen = Seen.of(plan.agenda)
  named = plan.agenda.seats.filter_map(seat => seat.interviewer?.id)
  ways = if plan.proposals.is_empty() {
    [
      Server.days.cancel(seen),
      Server.days.change(seen, march(2, 10 + rng.below(2)), [firm.coding, firm.design], named),
    ]
      + plan.agenda.seats.filter_map(
        seat => some(Server.days.take_off(seen, try seat.interviewer?.id))
      )
  } else {
    plan.proposals.map(seats => Server.confirming.confirm(seen, seats))
  }

  firm.rita.send(ways[rng.below(ways.size)])
}

// The interviews that someone would have written down, had they done as each mail said.
fn calendar_from(headlines: [Text]) -> List<Text> {
  var calendar = List<Text>()
  for headline in headlines {
    (kind, some(details)) = headline.cut_text(": ") else panic("not a notice")
    (interview, earlier) = details.cut_text(", instead of ")
    calendar.retain(it => it != interview and earlier != it)
    if kind != "Canceled" { calendar.push(interview) }
  }

  calendar
}

// ## Who is asked for a repair

type Standing = recruiting | demoted | disabled

fn set_standing(admin: TestClient, name: Str, standing: Standing) {
  (id, role) =
    (id_of(admin, name), if standing is :demoted { Role.interviewer } else { :recruiter })
  admin.send(Server.people.set_role(id, role))
  admin.send(Server.people.set_disabled(id, standing is :disabled))
}

test "a decline goes to the day's recruiter, or if she can't repair it, to everyone who can" {
  play(() => {
    (firm, admin, _) = (Company.with_short_day(), signed_in("admin"), invited("Sam", :recruiter))
    admin.send(Server.people.invite("Tia", address_of("Tia"), :recruiter))
    standing = each(Standing.all)
    set_standing(admin, "Rita", standing)
    wait(30s)
    since = checkpoint()
    firm.ann.decline(:hour)
    expected: List<Text> = if standing is :recruiting { ["Rita"] } else { ["admin", "Sam"] }
    expect mail_since(since).all() == expected.map(name => Text("{name} <- {needs_repair}"))
  })
}

test "a held-up mail goes to the other recruiters if the day's own is demoted meanwhile" {
  play(() => {
    (firm, admin, _) = (Company.with_short_day(), signed_in("admin"), invited("Sam", :recruiter))
    since = checkpoint()
    stop_relay()
    firm.ann.decline(:hour)
    set_standing(admin, "Rita", :demoted)
    restore_relay()
    expect mail_since(since).readers_of(needs_repair) == ["admin", "Sam"]
  })
}

// Ann loses her interview, by her own doing or by that of someone who can take her off it.
fn make_gap(firm: Company, name: Str) {
  if name == "Ann" { return firm.ann.decline(:hour) }
  firm.run_by(signed_in(name)).take_off(firm.zoe, firm.ann)
}

test "whoever comes and goes during an outage, those who can repair a day by then are asked, once" {
  set_time_limit(3m)
  seed = each(0..24)
  play(() => {
    var rng = random.new(seed)
    (firm, admin) = (Company.with_short_day(), signed_in("admin"))
    names: List<Text> = ["Rita", "Sam", "Tia"]
    for name in ["Sam", "Tia", "Uma"] { _ = invited(name, :recruiter) }
    var standings = Map.of(names, name => (name, Standing.recruiting))
    (maker, since) = (["Ann", "admin", "Uma"][seed % 3], checkpoint())

    stop_relay(optional: true)
    for round in 0..3 {
      if round == 1 { make_gap(firm, maker) }
      for name in names {
        standings[name] = Standing.all[rng.below(3)]
        set_standing(admin, name, standings[name])
      }

      wait(2m)
    }

    able =
      everyone.filter(name => name is "admin" | "Uma" or standings.get(name) == some(:recruiting))
    expected: List<Str> = if able.has("Rita") { ["Rita"] } else { able.filter(it => it != maker) }
    restore_relay()
    expect mail_since(since).readers_of(needs_repair) == expected.map(name => Text(name))
  })
}

test "a recruiter's own gap isn't mailed to anyone, unless she has stopped recruiting" {
  play(() => {
    (firm, admin, _) = (Company(), signed_in("admin"), invited("Sam", :recruiter))
    rita = company.Member { client: copy firm.rita, id: id_of(admin, "Rita"), name: "Rita" }
    firm.qualify(firm.bo, firm.design, can_cover: false)
    firm.qualify(rita, firm.design)
    rita.set_free([11])
    firm.confirm(firm.plan_short_day(firm.zoe))

    // Disabling her is what makes the gap then, so the admin knows of it.
    cases: List<(Standing, List<Text>)> = [
      (:recruiting, []),
      (:demoted, ["admin", "Sam"]),
      (:disabled, ["Sam"]),
    ]
    (standing, expected) = cases[each(0..3)]
    since = checkpoint()
    set_standing(admin, "Rita", standing)
    if standing is not :disabled { rita.decline(:hour) }
    expect mail_since(since).readers_of(needs_repair) == expected
  })
}

test "nobody stands in for a recruiter once her day has been repaired" {
  play(() => {
    (firm, admin, since) = (Company.with_short_day(), signed_in("admin"), checkpoint())
    stop_relay()
    firm.ann.decline(:hour)
    firm.confirm(firm.latest(firm.zoe))
    set_standing(admin, "Rita", :demoted)
    restore_relay()
    expect mail_since(since).readers_of(needs_repair) == []
  })
}

test "a mailbox that's full or gone doesn't keep a repair from the other recruiters" {
  play(() => {
    (firm, admin) = (Company.with_short_day(), signed_in("admin"))
    for name in ["Sam", "Uma"] { _ = invited(name, :recruiter) }
    set_standing(admin, "Rita", :disabled)
    (since, code) = (checkpoint(), each(452, 550))
    set_mailbox("admin", code)
    firm.ann.decline(:hour)
    expect mail_since(since, waiting: 30s).readers_of(needs_repair) == ["Sam", "Uma"]
    restore_relay()
    expect mail_since(since).readers_of(needs_repair)
      == if code == 452 { ["admin", "Sam", "Uma"] } else { ["Sam", "Uma"] }
  })
}

test "if the relay refuses the day's recruiter, the others are asked, but not if it only defers" {
  play(() => {
    (firm, _) = (Company.with_short_day(), invited("Sam", :recruiter))
    cases: List<(Int, Text, List<Text>)> = [
      (550, "Ann", ["admin", "Sam"]),
      (550, "Sam", ["admin"]),
      (452, "Ann", ["Rita"]),
    ]
    ((code, maker, expected), since) = (cases[each(0..3)], checkpoint())
    set_mailbox("Rita", code)
    make_gap(firm, maker)
    expect mail_since(since, waiting: 2h).to("Rita") == []
    restore_relay()
    expect mail_since(since).readers_of(needs_repair) == expected
  })
}

test "a refusal that may be the relay's own fault only passes her over if another's mail is taken" {
  play(() => {
    (firm, _) = (Company.with_short_day(), invited("Sam", :recruiter))
    (is_only_hers, since) = (each(true, false), checkpoint())
    set_mailbox("Rita", 554)
    if not is_only_hers {
      for name in ["admin", "Sam"] { set_mailbox(name, 554, optional: true) }
    }

    firm.ann.decline(:hour)
    wait(1h)
    restore_relay()
    expect mail_since(since).readers_of(needs_repair)
      == if is_only_hers { ["admin", "Sam"] } else { ["Rita"] }
  })
}

test "an interviewer's mail goes to nobody else, and waits for them unless it's refused for good" {
  play(() => {
    (firm, _) = (Panel().firm, invited("Sam", :recruiter))
    (since, code) = (checkpoint(), each(550, 452, 554))
    set_mailbox("Bo", code)
    firm.confirm(firm.plan_short_day(firm.zoe))
    expect mail_since(since, waiting: 2h).all()
      == ["Ann <- New interview: Coding on Tue, Mar 2 at 10 AM"]

    afterwards = checkpoint()
    restore_relay()
    expect mail_since(afterwards, waiting: 2h).all()
      == if code == 550 { [] } else { ["Bo <- New interview: Design on Tue, Mar 2 at 11 AM"] }
  })
}

test "a request stays in view though the relay refuses its mail" with test_tabs {
  play(() => {
    (firm, since) = (settled_cast().firm, checkpoint())
    set_mailbox("Cy", 550)
    firm.ask(firm.zoe, firm.cy, 10)
    wait(30s)
    restore_relay()
    expect mail_since(since).all() == []
    expect firm.open(firm.zoe).texts(css(".asked :is(time, .name)")) == ["10 AM", "Cy"]
    expect firm.cy.client.open_tab("/interviews").texts(css(".request h2"))
      == ["Can you interview on Tue, Mar 2 at 10 AM?"]
  })
}

type Mailbox = working | full | gone

test "whichever mailboxes are full or gone, a repair reaches those who are to see to it, once" {
  set_time_limit(3m)
  play(() => {
    (firm, admin) = (Company.with_short_day(), signed_in("admin"))
    for name in ["Sam", "Tia"] { _ = invited(name, :recruiter) }
    (maker, standing) =
      each(("Ann", Standing.recruiting), ("Tia", Standing.recruiting), ("Ann", Standing.demoted))

    set_standing(admin, "Rita", standing)
    var mailboxes = Map<Text, Mailbox>()
    for name in ["admin", "Rita", "Sam"] {
      mailboxes[name] = each(Mailbox.all)
      if mailboxes[name] is :full { set_mailbox(name, 452, optional: true) }
      if mailboxes[name] is :gone { set_mailbox(name, 550, optional: true) }
    }

    since = checkpoint()
    make_gap(firm, maker)
    is_hers = standing is :recruiting and mailboxes["Rita"] is not :gone
    responsible: List<Text> = if is_hers { ["Rita"] } else { ["admin", "Sam", "Tia"] }
    expected = responsible.filter(name => name != maker and mailboxes.get(name) is not some(:gone))
    expect mail_since(since, waiting: 10m).readers_of(needs_repair)
      == expected.filter(name => mailboxes.get(name) is not some(:full))
    restore_relay()
    expect mail_since(since).readers_of(needs_repair) == expected
  })
}

// ## Requests to cover an hour

// Ann has declined, and the mail about that has gone.
fn settled_cast() -> Cast {
  people = Cast.without_ann()
  wait(30s)
  people
}

test "each request is mailed once, and each answer goes to the day's recruiter alone" {
  play(() => {
    Cast { firm, sam, di } = settled_cast()
    asking = checkpoint()
    for member in [firm.cy, di] { firm.ask(firm.zoe, member, 10) }
    firm.run_by(sam).ask(firm.zoe, firm.cy, 10)
    firm.run_by(sam).ask(firm.zoe, di, 11)
    expect mail_since(asking).all() == [
      "Cy <- Can you interview on Tue, Mar 2 at 10 AM?",
      "Di <- Can you interview on Tue, Mar 2 at 10 AM?",
      "Di <- Can you interview on Tue, Mar 2 at 11 AM?",
    ]
    expect asking.outgoing_calls("MAIL")
      .all(sent => sent.contains("https://app.example/interviews"))

    (answering, is_free) = (checkpoint(), each(true, false))
    firm.cy.answer(10, is_free)
    for hour in [10, 11] { di.answer(time.Hour(hour), false) }
    expect mail_since(answering).all().sorted() == [
      "Rita <- Cy {if is_free { "is free" } else { "can't" }}: Tue, Mar 2 at 10 AM",
      "Rita <- Di can't: Tue, Mar 2 at 10 AM",
      "Rita <- Di can't: Tue, Mar 2 at 11 AM",
    ]
  })
}

test "marking an hour answers each day that's waiting for it, and not one whose request is hidden" {
  play(() => {
    people = settled_cast()
    (firm, yuri, is_hidden) = (people.firm, people.plan_yuri(), each(false, true))
    firm.qualify(firm.cy, firm.design)
    firm.ask(firm.zoe, firm.cy, 10)
    firm.run_by(people.sam).ask(yuri, firm.cy, 10)
    if is_hidden { firm.qualify(firm.cy, firm.coding, can_cover: false) }
    wait(30s)
    since = checkpoint()
    firm.cy.set_free([9, 10, 11])
    told: List<Text> = if is_hidden { ["Rita"] } else { ["Rita", "Sam"] }
    expect mail_since(since).all()
      == told.map(name => Text("{name} <- Cy is free: Tue, Mar 2 at 10 AM"))
  })
}

test "an answer goes to the other recruiters if the day's own has stopped recruiting" {
  play(() => {
    firm = settled_cast().firm
    firm.ask(firm.zoe, firm.cy, 10)
    wait(30s)
    since = checkpoint()
    stop_relay()
    firm.cy.answer(10, false)
    set_standing(signed_in("admin"), "Rita", each(Standing.demoted, Standing.disabled))
    restore_relay()
    expect mail_since(since).all()
      == ["admin <- Cy can't: Tue, Mar 2 at 10 AM", "Sam <- Cy can't: Tue, Mar 2 at 10 AM"]
  })
}

test "an answer goes to the other recruiters if the relay refuses the day's own" {
  play(() => {
    firm = settled_cast().firm
    firm.ask(firm.zoe, firm.cy, 10)
    wait(30s)
    since = checkpoint()
    set_mailbox("Rita", 550)
    firm.cy.answer(10, true)
    wait(30s)
    restore_relay()
    expect mail_since(since).all()
      == ["admin <- Cy is free: Tue, Mar 2 at 10 AM", "Sam <- Cy is free: Tue, Mar 2 at 10 AM"]
  })
}

test "a recruiter who asks herself, and answers, mails nobody" {
  play(() => {
    firm = settled_cast().firm
    rita = company.Member { client: copy firm.rita, id: id_of(firm.rita, "Rita"), name: "Rita" }
    firm.qualify(rita, firm.coding)
    since = checkpoint()
    firm.ask(firm.zoe, rita, 10)
    wait(30s)
    rita.answer(10, true)
    expect mail_since(since).all() == []
  })
}

test "a request that closes during an outage isn't mailed, even if it's made again" {
  play(() => {
    (firm, since) = (settled_cast().firm, checkpoint())
    stop_relay()
    firm.ask(firm.zoe, firm.cy, 10)
    for day in [2, 3, 2] {
      firm.change(firm.zoe, [firm.coding, firm.design], day: day)
      expect firm.cy.requests().is_empty() == firm.bo.upcoming().is_empty()
    }

    expect firm.cy.requests() == []
    times = each(0, 1)
    if times == 1 { firm.ask(firm.zoe, firm.cy, 10) }
    restore_relay()
    expect mail_since(since).to("Cy").size == times
  })
}

test "a held-up request isn't mailed while it's hidden, or once it has been answered" {
  play(() => {
    (firm, since) = (settled_cast().firm, checkpoint())
    stop_relay()
    firm.ask(firm.zoe, firm.cy, 11)
    meanwhile = each("nothing", "unqualified", "missed", "declined")
    match meanwhile {
      "unqualified" => firm.qualify(firm.cy, firm.coding, can_cover: false)
      "missed" => wait(25h)
      "declined" => firm.cy.answer(11, false)
      else => {}
    }

    restore_relay()
    expect mail_since(since).to("Cy").size == if meanwhile == "nothing" { 1 } else { 0 }
  })
}

test "a held-up answer is only mailed if it's still true" {
  play(() => {
    firm = settled_cast().firm
    firm.ask(firm.zoe, firm.cy, 10)
    wait(30s)
    (since, is_free) = (checkpoint(), each(true, false))
    stop_relay()
    firm.cy.answer(10, is_free)
    meanwhile = each("nothing", "undone", "booked", "canceled", "begun")
    match meanwhile {
      "undone" => firm.cy.set_free([10], is_free: not is_free)
      "booked" => {
        firm.cy.set_free([10])
        firm.confirm(firm.latest(firm.zoe))
      }
      "canceled" => firm.cancel(firm.zoe)
      "begun" => wait(25h)
      else => {}
    }

    restore_relay()
    expect mail_since(since).to("Rita").size == if meanwhile == "nothing" { 1 } else { 0 }
  })
}

test "an answer is mailed whatever its sender calls themselves" {
  play(() => {
    firm = settled_cast().firm
    firm.ask(firm.zoe, firm.cy, 10)
    wait(30s)
    since = checkpoint()
    _ = firm.cy.client.send(Server.account.rename(Edit.of("Cy", each("Cy\nTo:", "Cy\u{0}To:"))))
    firm.cy.answer(10, true)

    // `mail_since` expects the body to repeat the subject, but only a subject has to be cleaned up.
    wait(30m)
    [sent] = since.outgoing_calls("MAIL") else panic("there's just one")
    expect since.outgoing_calls("MAIL {address_of("Rita")}").size == 1 and not sent.contains("Zoe")
    expect sent.header("subject") == "Cy To: is free: Tue, Mar 2 at 10 AM"
  })
}

// ## A day that has been missed

test "a later decline or cancellation on a missed day is mailed as missed" {
  play(() => {
    Panel { firm, mo, .. } = Panel.with_manager_last()
    (sam, monday) = (invited("Sam", :recruiter).0, checkpoint())
    firm.ann.decline(:date)
    expect mail_since(monday).to("Rita") == [needs_repair]

    wait(25h + 40m)
    tuesday = checkpoint()
    if each(true, false) { mo.decline(:hour) } else { firm.run_by(sam).cancel(firm.zoe) }

    expect mail_since(tuesday).to("Rita") == ["Missed: Tue, Mar 2 at 10 AM"]
  })
}

test "that mail goes to the other recruiters when a repair would have" {
  play(() => {
    (firm, _) = (Company.with_short_day(), invited("Sam", :recruiter))
    firm.ann.decline(:date)
    wait(25h)
    since = checkpoint()
    if each(true, false) {
      set_mailbox("Rita", 550)
    } else {
      set_standing(signed_in("admin"), "Rita", :disabled)
    }

    firm.bo.decline(:hour)
    wait(30s)
    restore_relay()
    expect mail_since(since).all()
      == ["admin <- Missed: Tue, Mar 2 at 10 AM", "Sam <- Missed: Tue, Mar 2 at 10 AM"]
  })
}

test "a mail that's held up until its day has been missed says so" {
  play(() => {
    (firm, since) = (Panel.with_manager_last().firm, checkpoint())
    wait(24h + 30m)
    stop_relay()
    firm.bo.decline(:hour)
    wait(5h)
    restore_relay()
    expect mail_since(since).to("Rita") == ["Missed: Tue, Mar 2 at 10 AM"]
  })
}

// ## What earlier releases queued

test "a notice that an earlier release queued is sent as it was worded" {
  queued = json.decode_saved<Notice>(`{"person_id": "ann", "headline": "Canceled: Golf"}`)
  expect queued.wording(State {}, march(1, 9)) == "Canceled: Golf"
}

test "a request for a repair that an earlier release queued is still only for recruiters" {
  queued = each(
    `{"person_id": "rita", "headline": "Needs repair: Tue, Mar 2 at 10 AM"}`,
    `{"person_id": "rita", "broken_day_id": "day"}`,
  )
  expect json.decode_saved<Notice>(queued).news.is_for_a_recruiter()
}

test "a request for a repair that an earlier release queued says if the day has been missed" {
  queued = json.decode_saved<Notice>(
    each(
      `{"person_id": "rita", "headline": "Needs repair: Tue, Mar 2 at 10 AM"}`,
      `{"person_id": "rita", "broken_day_id": "day"}`,
    )
  )
  db = rules.sample("code:ann design:-")
  expect queued.wording(db, march(2, 10)) == "Needs repair: Tue, Mar 2 at 10 AM"
  expect queued.wording(db, march(2, 11)) == "Missed: Tue, Mar 2 at 10 AM"
}

test "every other notice that an earlier release queued keeps its news, and who has had it" {
  slot = march(2, 10)
  (coding, design) = (Booking { subject_id: "code", slot }, Booking { subject_id: "design", slot })
  at = `"slot": {"date": "2027-03-02", "hour": 10}`
  cases: List<(Text, News)> = [
    (`"lost": {"subject_id": "code", AT}`, :booking(coding, none)),
    (`"gained": {"subject_id": "design", AT}`, :booking(none, design)),
    (
      `"lost": {"subject_id": "code", AT}, "gained": {"subject_id": "design", AT}`,
      :booking(coding, design),
    ),
    (
      `"question": {"day_id": "day", AT, "request_id": "1"}`,
      :question(Question { day_id: "day", slot, request_id: "1" }),
    ),
    (
      `"answer": {"day_id": "day", "colleague_id": "cy", AT, "is_free": true}`,
      :answer(Answer { day_id: "day", colleague_id: "cy", slot, is_free: true }),
    ),
  ]

  for (fields, news) in cases {
    queued: Text = `{"person_id": "rita", "known_to": ["cy"], "refused": ["sam"], `
      + fields.replace("AT", at)
      + "}"
    expect json.decode_saved<Notice>(queued)
      == (Notice { addressee_id: "rita", news, known_to: ["cy"], refused: ["sam"] })
  }
}
