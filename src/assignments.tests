import tasks
import test_tabs { css }
import server/scenarios { becomes_true, wait }
import ./candidates { add_candidate }
import ./company { Company, march, Member }
import ./confirming
import ./main { play }
import ./screens { shown_lineup }
import ./workloads

with scenarios

test "an interviewer sees only their own interviews, and only once they're confirmed" {
  play(() => {
    firm = Company()
    plan = firm.plan_short_day(firm.zoe)
    expect firm.bo.upcoming().is_empty()
    firm.confirm(plan)
    [bos] = firm.bo.upcoming() else panic("Bo has just one")
    expect bos.assignment.slot == march(2, 11) and bos.assignment.subject == "Design"
    expect bos.candidate.name == "Zoe" and firm.cy.upcoming().is_empty()

    declining = Server.assignments.decline(Seen.of(bos.assignment), :hour, "")
    expect firm.cy.client.send(declining) fails e and e.kind is :not_found
    expect firm.ann.client.send(declining) fails e and e.code == "changed_elsewhere"
    expect firm.latest(firm.zoe).stage is :confirmed
  })
}

test "a repair keeps the times when a replacement is free" {
  play(() => {
    firm = Company.with_short_day()
    firm.cy.set_free([10, 11])
    firm.ann.decline(each(:hour, :date, :candidate))
    plan = firm.latest(firm.zoe)
    expect plan.stage is :to_repair and firm.ann.upcoming().is_empty()
    expect firm.proposals(firm.zoe) == ["Coding: Cy, Design: Bo"]

    reordering = Server.confirming.confirm(Seen.of(plan.agenda), [
      firm.bo.taking(firm.design),
      firm.cy.taking(firm.coding),
    ])
    expect firm.rita.send(reordering) fails e and e.message.contains("A replacement is free")
    firm.confirm(plan)
    expect firm.cy.upcoming()[0].assignment.slot == march(2, 10)
  })
}

test "with no replacement, a repair reorders the day, as far as the decline allows" {
  play(() => {
    firm = Company.with_short_day()
    (scope, hours_left) = each((Scope.hour, 1), (Scope.date, 0), (Scope.candidate, 2))
    firm.ann.decline(scope)
    expect firm.ann.client.send(Server.hours.week(none)).free.size == hours_left
    expect firm.proposals(firm.zoe) == if scope is :hour { ["Design: Bo, Coding: Ann"] } else { [] }
  })
}

test "two people who decline at once leave two gaps, which one repair fills" {
  play(() => {
    (firm, di) = (Company.with_short_day(), Member("Di"))
    firm.qualify(di, firm.design)
    di.set_free([10, 11])
    firm.cy.set_free([10, 11])
    _ = tasks.map_index(2, i => if i == 0 {
      firm.ann.decline(:date)
    } else {
      firm.bo.decline(:date)
    })

    expect firm.lineup(firm.zoe) == "Coding: nobody, Design: nobody"
    expect firm.proposals(firm.zoe) == ["Coding: Cy, Design: Di"]
  })
}

test "a booked hour can't be withdrawn, even by declining another on that date" {
  play(() => {
    firm = Company.with_short_day()
    expect firm.ann.set_free([10], is_free: false) fails e
      and e.message == "You have an interview on Tue, Mar 2 at 10 AM. Decline it first."
    firm.confirm(firm.plan_short_day(add_candidate(firm.rita, "Yuri")))
    firm.ann.decline(:date)
    week = firm.ann.client.send(Server.hours.week(none))
    expect week.free == [march(2, 11)] and week.booked == [march(2, 11)]
  })
}

test "someone who has declined a date isn't booked on it again, until they mark an hour free" {
  play(() => {
    firm = Company.with_short_day()
    yuri = add_candidate(firm.rita, "Yuri")
    firm.confirm(firm.plan_short_day(yuri))
    firm.ann.decline(:date)

    // This releases her from 11 AM.
    firm.cancel(yuri)
    expect firm.proposals(firm.zoe) == []
    expect firm.ann.client.send(Server.hours.week(none)).free == []
    loads = firm.rita.send(Server.workloads.list())
    expect loads.first_where(it => it.person_id == firm.ann.id)?.free_hours == 0

    firm.ann.set_free([11])
    firm.confirm(firm.latest(firm.zoe))
    expect firm.lineup(firm.zoe) == "Design: Bo, Coding: Ann"
  })
}

test "marking another hour doesn't free a declined one, and nor does repeating its week"
    with test_tabs {
  play(() => {
    firm = Company.with_short_day()
    yuri = add_candidate(firm.rita, "Yuri")
    firm.confirm(firm.plan_short_day(yuri))
    expect firm.lineup(yuri) == "Design: Bo, Coding: Ann"
    firm.ann.decline(:date)
    firm.cancel(yuri)

    firm.ann.set_free([12])
    expect firm.ann.client.send(Server.hours.week(none)).free == [march(2, 12)]
    expect firm.latest(firm.zoe).stage is :no_repair

    tab = firm.ann.client.open_tab("/hours")
    for target in ["Next week", "Repeat the week before"] { tab.click(target) }
    expect firm.ann.client.send(Server.hours.week(march(9, 0).date)).free == [march(9, 12)]
  })
}

test "a day that's under way is repaired around the interview that has begun" {
  play(() => {
    firm = Company.with_short_day()
    for member in [firm.ann, firm.cy] { firm.qualify(member, firm.design) }
    wait(25h)
    expect firm.ann.decline(:hour) fails e and e.message == "That interview has already begun."
    firm.bo.decline(:hour)
    expect firm.latest(firm.zoe).stage is :no_repair
    firm.cy.set_free([11])
    is_repaired = each(true, false)
    if is_repaired { firm.confirm(firm.latest(firm.zoe)) }
    wait(1h)
    expect firm.latest(firm.zoe).stage == if is_repaired { :confirmed } else { :missed }
    wait(1h)
    expect firm.latest(firm.zoe).stage == if is_repaired { :finished } else { :missed }
  })
}

// ## Through the page

test "an interviewer declines, the recruiter confirms the repair, and the replacement sees it"
    with test_tabs {
  play(() => {
    firm = Company.with_short_day()
    firm.cy.set_free([10])
    (rita, ann, cy) = (
      firm.open(firm.zoe),
      firm.ann.client.open_tab("/interviews"),
      firm.cy.client.open_tab("/interviews"),
    )
    card = css(".interview :is(.when > *, h2, .badge, .briefing)")
    expected: List<Text> = ["Tue, Mar 2", "10 AM – 11 AM", "Zoe", "Coding", "Meet in room 4."]
    expect ann.texts(card) == expected and cy.count(card) == 0

    ann.click("Decline Zoe")
    ann.click("I can't make that day")
    ann.click("Decline interview")
    expect ann.count(card) == 0
    wait(3s)
    expect shown_lineup(rita) == "10 AM Coding Cy, 11 AM Design Bo"
    expect rita.texts(css(".change")) == ["New", "Unchanged"]
    expect rita.has_text(css(".repair-summary"), "all the times stay")
    rita.click("Confirm repair")
    expect becomes_true(5s, () => cy.texts(card) == expected)
  })
}

test "a repair that moves someone says so, and is withdrawn when a replacement turns up"
    with test_tabs {
  play(() => {
    firm = Company.with_short_day()
    firm.ann.decline(:hour)
    tab = firm.open(firm.zoe)
    expect shown_lineup(tab) == "10 AM Design Bo, 11 AM Coding Ann"
    expect tab.texts(css(".change")) == ["Was at 11 AM", "New"]
    expect tab.has_text(css(".repair-summary"), "rearranges the day")

    firm.cy.set_free([10])
    wait(3s)
    expect tab.is_visible("A replacement has become free, so nobody else has to move.")
    expect tab.is_disabled("Confirm repair")
    tab.click("Propose again")
    expect shown_lineup(tab) == "10 AM Coding Cy, 11 AM Design Bo"
  })
}

test "an interview is booked in the week, can't be declined once begun, and is then past"
    with test_tabs {
  play(() => {
    bo = Company.with_short_day().bo.client
    week = bo.open_tab("/hours")
    expect week.is_disabled("Tue, Mar 2 at 11 AM, booked")
    expect week.texts(css("#hours-left")) == ["1 free hour ahead · UTC time"]
    week.close()

    wait(26h + 59m)
    tab = bo.open_tab("/interviews")
    expect tab.is_visible("Under way") and not tab.is_visible("Decline Zoe")
    expect becomes_true(2m, () => tab.texts(css(".list small")) == ["Tue, Mar 2 at 11 AM"])
    expect tab.is_visible("0 interviews coming up · UTC time")
  })
}

test "a repair says whom it releases, and would rather give them another subject" with test_tabs {
  play(() => {
    (firm, di) = (Company.with_short_day(), Member("Di"))
    firm.qualify(di, firm.design)
    di.set_free([10])
    firm.cy.set_free([11])
    firm.bo.set_free([10], is_free: false)
    firm.ann.decline(:date)
    expect firm.open(firm.zoe).has_text(css(".repair-summary"), "Bo would no longer be needed.")

    firm.qualify(firm.bo, firm.coding)
    tab = firm.open(firm.zoe)
    expect shown_lineup(tab) == "10 AM Design Di, 11 AM Coding Bo"
    expect tab.texts(css(".change")) == ["New", "Was on Design"]

    // Di is already in the lineup, and Bo's interview on this day isn't counted against him.
    firm.qualify(di, firm.coding)
    di.set_free([11])
    wait(3s)
    tab.click("Interviewer for Coding")
    expect tab.texts(css("[role=option] :is(.name, small)"))
      == ["Bo", "0 interviews that week", "Cy", "0 interviews that week"]
  })
}

test "interviews are listed soonest first, and past ones latest first" with test_tabs {
  play(() => {
    firm = Company.with_short_day()
    firm.confirm(firm.plan_short_day(add_candidate(firm.rita, "Yuri")))
    tab = firm.bo.client.open_tab("/interviews")
    expect tab.texts(css(".interview h2")) == ["Yuri", "Zoe"]
    expect tab.is_visible("2 interviews coming up · UTC time")
    tab.close()
    wait(48h)
    expect firm.bo.client.open_tab("/interviews").texts(css(".list small"))
      == ["Tue, Mar 2 at 11 AM", "Tue, Mar 2 at 10 AM"]
  })
}
