import calls
import random
import server/scenarios { checkpoint, wait }
import ./account { address_of, signed_in }
import ./company { Cast, Company, set_standing, Standing }
import ./mailboxes { everyone, mail_since, needs_repair, restore_relay, set_mailbox, stop_relay }
import ./main { play }
import ./people { id_of, invited }

with scenarios

test "someone who no longer recruits isn't told about the days that they planned" {
  play(() => {
    (firm, admin) = (Company.with_short_day(), signed_in("admin"))
    admin.send(Server.people.set_role(id_of(admin, "Rita"), :interviewer))
    since = checkpoint()
    firm.ann.decline(:hour)
    expect mail_since(since).to("Rita") == []
  })
}

test "a recruiter who is demoted while their mail is held up isn't sent it" {
  play(() => {
    (firm, admin, since) = (Company.with_short_day(), signed_in("admin"), checkpoint())
    stop_relay()
    firm.ann.decline(:hour)
    admin.send(Server.people.set_role(id_of(admin, "Rita"), :interviewer))
    restore_relay()
    expect mail_since(since).to("Rita") == []
  })
}

test "a decline goes to the day's recruiter, or if she can't repair it, to everyone who can" {
  play(() => {
    (firm, admin, _) = (Company.with_short_day(), signed_in("admin"), invited("Sam", :recruiter))
    admin.send(Server.people.invite("Tia", address_of("Tia"), :recruiter))
    standing = each(Standing.all)
    set_standing(admin, "Rita", standing)
    wait(30s)
    since = checkpoint()
    firm.ann.decline(:hour)
    expected: List<Text> = if standing is :recruiting { ["Rita"] } else { ["admin", "Sam"] }
    expect mail_since(since).all() == expected.map(name => Text("{name} <- {needs_repair}"))
  })
}

test "a held-up mail goes to the other recruiters if the day's own is demoted meanwhile" {
  play(() => {
    (firm, admin, _) = (Company.with_short_day(), signed_in("admin"), invited("Sam", :recruiter))
    since = checkpoint()
    stop_relay()
    firm.ann.decline(:hour)
    set_standing(admin, "Rita", :demoted)
    restore_relay()
    expect mail_since(since).readers_of(needs_repair) == ["admin", "Sam"]
  })
}

test "whoever comes and goes during an outage, those who can repair a day by then are asked, once" {
  set_time_limit(3m)
  seed = each(0..24)
  play(() => {
    var rng = random.new(seed)
    (firm, admin) = (Company.with_short_day(), signed_in("admin"))
    names: List<Text> = ["Rita", "Sam", "Tia"]
    for name in ["Sam", "Tia", "Uma"] { _ = invited(name, :recruiter) }
    var standings = Map.of(names, name => (name, Standing.recruiting))
    (maker, since) = (["Ann", "admin", "Uma"][seed % 3], checkpoint())

    stop_relay(optional: true)
    for round in 0..3 {
      if round == 1 { firm.make_gap(maker) }
      for name in names {
        standings[name] = Standing.all[rng.below(3)]
        set_standing(admin, name, standings[name])
      }

      wait(2m)
    }

    able =
      everyone.filter(name => name is "admin" | "Uma" or standings.get(name) == some(:recruiting))
    expected: List<Str> = if able.has("Rita") { ["Rita"] } else { able.filter(it => it != maker) }
    restore_relay()
    expect mail_since(since).readers_of(needs_repair) == expected.map(name => Text(name))
  })
}

test "a recruiter's own gap isn't mailed to anyone, unless she has stopped recruiting" {
  play(() => {
    (firm, admin, _) = (Company(), signed_in("admin"), invited("Sam", :recruiter))
    rita = company.Member { client: copy firm.rita, id: id_of(admin, "Rita"), name: "Rita" }
    firm.qualify(firm.bo, firm.design, can_cover: false)
    firm.qualify(rita, firm.design)
    rita.set_free([11])
    firm.confirm(firm.plan_short_day(firm.zoe))

    // Disabling her is what makes the gap then, so the admin knows of it.
    cases: List<(Standing, List<Text>)> = [
      (:recruiting, []),
      (:demoted, ["admin", "Sam"]),
      (:disabled, ["Sam"]),
    ]
    (standing, expected) = cases[each(0..3)]
    since = checkpoint()
    set_standing(admin, "Rita", standing)
    if standing is not :disabled { rita.decline(:hour) }
    expect mail_since(since).readers_of(needs_repair) == expected
  })
}

test "an answer goes to the other recruiters if the day's own has stopped recruiting" {
  play(() => {
    firm = Cast.without_ann().firm
    firm.ask(firm.zoe, firm.cy, 10)
    wait(30s)
    since = checkpoint()
    stop_relay()
    firm.cy.answer(10, false)
    set_standing(signed_in("admin"), "Rita", each(Standing.demoted, Standing.disabled))
    restore_relay()
    expect mail_since(since).all()
      == ["admin <- Cy can't: Tue, Mar 2 at 10 AM", "Sam <- Cy can't: Tue, Mar 2 at 10 AM"]
  })
}

test "the mail about a missed day goes to the other recruiters when a repair would have" {
  play(() => {
    (firm, _) = (Company.with_short_day(), invited("Sam", :recruiter))
    firm.ann.decline(:date)
    wait(25h)
    since = checkpoint()
    if each(true, false) {
      set_mailbox("Rita", 550)
    } else {
      set_standing(signed_in("admin"), "Rita", :disabled)
    }

    firm.bo.decline(:hour)
    wait(30s)
    restore_relay()
    expect mail_since(since).all()
      == ["admin <- Missed: Tue, Mar 2 at 10 AM", "Sam <- Missed: Tue, Mar 2 at 10 AM"]
  })
}
