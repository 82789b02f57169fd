import test_tabs
import time
import server/scenarios { checkpoint, kill, start, wait }
import ./company { Cast, Company, Panel }
import ./mailboxes { mail_since, needs_repair }
import ./main { play }
import ./people { id_of }
import ./screens { open_change_form, warning }

with scenarios

test "everyone whom a change affects is mailed, and nobody else" {
  play(() => {
    firm = Company()
    confirming = checkpoint()
    firm.confirm(firm.plan_short_day(firm.zoe))
    kill()
    start([])
    expect mail_since(confirming, waiting: 30s).all() == [
      "Ann <- New interview: Coding on Tue, Mar 2 at 10 AM",
      "Bo <- New interview: Design on Tue, Mar 2 at 11 AM",
    ]

    declining = checkpoint()
    firm.ann.decline(:hour)
    expect mail_since(declining, waiting: 30s).all() == ["Rita <- {needs_repair}"]

    repairing = checkpoint()
    firm.confirm(firm.latest(firm.zoe))
    expect mail_since(repairing, waiting: 30s).all() == [
      "Ann <- New interview: Coding on Tue, Mar 2 at 11 AM",
      "Bo <- Changed: Design on Tue, Mar 2 at 10 AM, instead of Design on Tue, Mar 2 at 11 AM",
    ]
  })
}

test "an interviewer is told, however a recruiter releases them" {
  play(() => {
    firm = Company.with_short_day()
    wait(30s)
    since = checkpoint()
    match each("cancel", "replace", "move", "delete") {
      "cancel" => firm.cancel(firm.zoe)
      "replace" => firm.take_off(firm.zoe, firm.ann)
      "move" => firm.change(firm.zoe, [firm.coding], day: 3)
      else => firm.delete(firm.zoe)
    }

    expect mail_since(since, waiting: 30s).to("Ann") == ["Canceled: Coding on Tue, Mar 2 at 10 AM"]
  })
}

test "changing which subject goes last mails nobody, and leaves a confirmed day as it is" {
  play(() => {
    Panel { firm, manager, .. } = Panel.with_manager_last()
    wait(30s)
    (agenda, since) = (firm.latest(firm.zoe).agenda, checkpoint())
    for (id, goes_last) in [(firm.coding, true), (firm.coding, false), (manager, true)] {
      firm.set_last(id, goes_last)
      expect firm.latest(firm.zoe).agenda == agenda
    }

    expect mail_since(since).all() == []
  })
}

test "dropping one interview cancels no other, whether or not the day's gap can be filled"
    with test_tabs {
  play(() => {
    Panel { firm, mo, .. } = Panel.with_manager_first()
    mo.set_free([11, 12], is_free: false)
    firm.ann.decline(:hour)
    is_cy_free = each(false, true)
    if is_cy_free { firm.cy.set_free([11]) }
    wait(30s)

    (tab, since) = (open_change_form(firm), checkpoint())
    tab.click("Design")
    expect warning(tab) == "If you save, Bo is released."
    tab.click("Save changes")
    expect firm.lineup(firm.zoe) == "Manager: Mo, Coding: nobody"
    expect mail_since(since).all() == ["Bo <- Canceled: Design on Tue, Mar 2 at 12 PM"]
    if not is_cy_free {
      expect tab.is_visible("No repair fits") and firm.help_for(firm.zoe) == "1: Cy 11*, Mo 11"
      firm.cy.set_free([11])
    }

    expect firm.proposals(firm.zoe) == ["Manager: Mo, Coding: Cy"]
  })
}

// ## Requests to cover an hour

test "each request is mailed once, and each answer goes to the day's recruiter alone" {
  play(() => {
    Cast { firm, sam, di } = Cast.without_ann()
    asking = checkpoint()
    for member in [firm.cy, di] { firm.ask(firm.zoe, member, 10) }
    firm.run_by(sam).ask(firm.zoe, firm.cy, 10)
    firm.run_by(sam).ask(firm.zoe, di, 11)
    expect mail_since(asking).all() == [
      "Cy <- Can you interview on Tue, Mar 2 at 10 AM?",
      "Di <- Can you interview on Tue, Mar 2 at 10 AM?",
      "Di <- Can you interview on Tue, Mar 2 at 11 AM?",
    ]
    expect asking.outgoing_calls("MAIL")
      .all(sent => sent.contains("https://app.example/interviews"))

    (answering, is_free) = (checkpoint(), each(true, false))
    firm.cy.answer(10, is_free)
    for hour in [10, 11] { di.answer(time.Hour(hour), false) }
    expect mail_since(answering).all().sorted() == [
      "Rita <- Cy {if is_free { "is free" } else { "can't" }}: Tue, Mar 2 at 10 AM",
      "Rita <- Di can't: Tue, Mar 2 at 10 AM",
      "Rita <- Di can't: Tue, Mar 2 at 11 AM",
    ]
  })
}

test "marking an hour answers each day that's waiting for it, and not one whose request is hidden" {
  play(() => {
    people = Cast.without_ann()
    (firm, yuri, is_hidden) = (people.firm, people.plan_yuri(), each(false, true))
    firm.qualify(firm.cy, firm.design)
    firm.ask(firm.zoe, firm.cy, 10)
    firm.run_by(people.sam).ask(yuri, firm.cy, 10)
    if is_hidden { firm.qualify(firm.cy, firm.coding, can_cover: false) }
    wait(30s)
    since = checkpoint()
    firm.cy.set_free([9, 10, 11])
    told: List<Text> = if is_hidden { ["Rita"] } else { ["Rita", "Sam"] }
    expect mail_since(since).all()
      == told.map(name => Text("{name} <- Cy is free: Tue, Mar 2 at 10 AM"))
  })
}

test "a recruiter who asks herself, and answers, mails nobody" {
  play(() => {
    firm = Cast.without_ann().firm
    rita = company.Member { client: copy firm.rita, id: id_of(firm.rita, "Rita"), name: "Rita" }
    firm.qualify(rita, firm.coding)
    since = checkpoint()
    firm.ask(firm.zoe, rita, 10)
    wait(30s)
    rita.answer(10, true)
    expect mail_since(since).all() == []
  })
}
