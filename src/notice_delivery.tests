// What happens when the relay defers or refuses one person's mail.
import test_tabs { css }
import server/scenarios { checkpoint, wait }
import ./account { signed_in }
import ./company { Cast, Company, Panel, set_standing, Standing }
import ./mailboxes { mail_since, needs_repair, restore_relay, set_mailbox }
import ./main { play }
import ./people { invited }

with scenarios

test "an interviewer's mail goes to nobody else, and waits for them unless it's refused for good" {
  play(() => {
    (firm, _) = (Panel().firm, invited("Sam", :recruiter))
    (since, code) = (checkpoint(), each(550, 452, 554))
    set_mailbox("Bo", code)
    firm.confirm(firm.plan_short_day(firm.zoe))
    expect mail_since(since, waiting: 2h).all()
      == ["Ann <- New interview: Coding on Tue, Mar 2 at 10 AM"]

    afterwards = checkpoint()
    restore_relay()
    expect mail_since(afterwards, waiting: 2h).all()
      == if code == 550 { [] } else { ["Bo <- New interview: Design on Tue, Mar 2 at 11 AM"] }
  })
}

test "a request stays in view though the relay refuses its mail" with test_tabs {
  play(() => {
    (firm, since) = (Cast.without_ann().firm, checkpoint())
    set_mailbox("Cy", 550)
    firm.ask(firm.zoe, firm.cy, 10)
    wait(30s)
    restore_relay()
    expect mail_since(since).all() == []
    expect firm.open(firm.zoe).texts(css(".asked :is(time, .name)")) == ["10 AM", "Cy"]
    expect firm.cy.client.open_tab("/interviews").texts(css(".request h2"))
      == ["Can you interview on Tue, Mar 2 at 10 AM?"]
  })
}

test "a mailbox that's full or gone doesn't keep a repair from the other recruiters" {
  play(() => {
    (firm, admin) = (Company.with_short_day(), signed_in("admin"))
    for name in ["Sam", "Uma"] { _ = invited(name, :recruiter) }
    set_standing(admin, "Rita", :disabled)
    (since, code) = (checkpoint(), each(452, 550))
    set_mailbox("admin", code)
    firm.ann.decline(:hour)
    expect mail_since(since, waiting: 30s).readers_of(needs_repair) == ["Sam", "Uma"]
    restore_relay()
    expect mail_since(since).readers_of(needs_repair)
      == if code == 452 { ["admin", "Sam", "Uma"] } else { ["Sam", "Uma"] }
  })
}

test "if the relay refuses the day's recruiter, the others are asked, but not if it only defers" {
  play(() => {
    (firm, _) = (Company.with_short_day(), invited("Sam", :recruiter))
    cases: List<(Int, Text, List<Text>)> = [
      (550, "Ann", ["admin", "Sam"]),
      (550, "Sam", ["admin"]),
      (452, "Ann", ["Rita"]),
    ]
    ((code, maker, expected), since) = (cases[each(0..3)], checkpoint())
    set_mailbox("Rita", code)
    firm.make_gap(maker)
    expect mail_since(since, waiting: 2h).to("Rita") == []
    restore_relay()
    expect mail_since(since).readers_of(needs_repair) == expected
  })
}

test "an answer goes to the other recruiters if the relay refuses the day's own" {
  play(() => {
    firm = Cast.without_ann().firm
    firm.ask(firm.zoe, firm.cy, 10)
    wait(30s)
    since = checkpoint()
    set_mailbox("Rita", 550)
    firm.cy.answer(10, true)
    wait(30s)
    restore_relay()
    expect mail_since(since).all()
      == ["admin <- Cy is free: Tue, Mar 2 at 10 AM", "Sam <- Cy is free: Tue, Mar 2 at 10 AM"]
  })
}

test "a refusal that may be the relay's own fault only passes her over if another's mail is taken" {
  play(() => {
    (firm, _) = (Company.with_short_day(), invited("Sam", :recruiter))
    (is_only_hers, since) = (each(true, false), checkpoint())
    set_mailbox("Rita", 554)
    if not is_only_hers {
      for name in ["admin", "Sam"] { set_mailbox(name, 554, optional: true) }
    }

    firm.ann.decline(:hour)
    wait(1h)
    restore_relay()
    expect mail_since(since).readers_of(needs_repair)
      == if is_only_hers { ["admin", "Sam"] } else { ["Rita"] }
  })
}

type Mailbox = working | full | gone

test "whichever mailboxes are full or gone, a repair reaches those who are to see to it, once" {
  set_time_limit(3m)
  play(() => {
    (firm, admin) = (Company.with_short_day(), signed_in("admin"))
    for name in ["Sam", "Tia"] { _ = invited(name, :recruiter) }
    (maker, standing) =
      each(("Ann", Standing.recruiting), ("Tia", Standing.recruiting), ("Ann", Standing.demoted))

    set_standing(admin, "Rita", standing)
    var mailboxes = Map<Text, Mailbox>()
    for name in ["admin", "Rita", "Sam"] {
      mailboxes[name] = each(Mailbox.all)
      if mailboxes[name] is :full { set_mailbox(name, 452, optional: true) }
      if mailboxes[name] is :gone { set_mailbox(name, 550, optional: true) }
    }

    since = checkpoint()
    firm.make_gap(maker)
    is_hers = standing is :recruiting and mailboxes["Rita"] is not :gone
    responsible: List<Text> = if is_hers { ["Rita"] } else { ["admin", "Sam", "Tia"] }
    expected = responsible.filter(name => name != maker and mailboxes.get(name) is not some(:gone))
    expect mail_since(since, waiting: 10m).readers_of(needs_repair)
      == expected.filter(name => mailboxes.get(name) is not some(:full))
    restore_relay()
    expect mail_since(since).readers_of(needs_repair) == expected
  })
}
