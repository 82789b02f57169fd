// The subject that goes last, from a proposal through to its repairs.
import calls { Edit, Seen }
import tasks
import test_tabs { css }
import time
import server/scenarios { becomes_true, kill, start, wait }
import ../share/plans { Seat }
import ./candidates { add_candidate }
import ./company { Company, march, Panel }
import ./confirming
import ./days { SubjectIds }
import ./main { play }
import ./people { invited }
import ./screens { open_change_form, shown_grid, shown_help, shown_lineup, warning }
import ./subjects

with scenarios

fn orders(firm: Company, candidate_id: Str) -> List<Text> {
  firm.latest(candidate_id).proposals.map(seats => seats.map(it => it.subject).join(", "))
}

test "every order ends with the subject that goes last, whichever that is" {
  play(() => {
    Panel { firm, manager, .. } = Panel.with_planned_day()
    expect orders(firm, firm.zoe) == ["Coding, Design, Manager", "Design, Coding, Manager"]
    _ = firm.rita.send(Server.subjects.rename(manager, Edit.of("Manager", "Boss")))
    firm.rita.send(Server.subjects.set_retired(manager, each(false, true)))
    kill()
    start([])
    expect orders(firm, firm.zoe) == ["Coding, Design, Boss", "Design, Coding, Boss"]

    firm.set_last(firm.design)
    expect orders(firm, firm.zoe) == ["Boss, Coding, Design", "Coding, Boss, Design"]
    firm.set_last(firm.design, goes_last: false)
    expect firm.bo.client.send(Server.subjects.set_goes_last(manager, true)) fails e
      and e.kind is :forbidden
    expect orders(firm, firm.zoe).size == 6
  })
}

test "a day without that subject is planned as before, and so is one with nothing else" {
  play(() => {
    Panel { firm, manager, .. } = Panel.with_planned_day()
    (yuri, xia) = (add_candidate(firm.rita, "Yuri"), add_candidate(firm.rita, "Xia"))
    plan = firm.plan_short_day(yuri)
    expect orders(firm, yuri) == ["Coding, Design", "Design, Coding"]
    firm.plan(xia, [manager])
    expect firm.proposals(xia) == ["Manager: Mo"]
    firm.set_last(manager, goes_last: false)
    expect firm.latest(yuri) == plan
  })
}

test "a proposal on screen that has the subject earlier says so, and is refused" with test_tabs {
  play(() => {
    Panel { firm, mo, manager } = Panel.with_planned_day(manager_goes_last: false)
    (sam, tab) = (invited("Sam", :recruiter).0, firm.open(firm.zoe))
    expect shown_lineup(tab) == "10 AM Manager Mo, 11 AM Coding Ann, 12 PM Design Bo"
    tab.set_network(:late_request(2s))
    tab.click("Confirm day")
    sam.send(Server.subjects.set_goes_last(manager, true))
    expect becomes_true(10s, () => tab.is_visible("Manager goes last. Propose again."))
    tab.set_network(:ok)
    wait(5s)
    expect tab.is_visible("Manager goes last, so this order no longer fits.")
    expect tab.is_disabled("Confirm day")
    expect [firm.ann, firm.bo, mo].all(it => it.upcoming().is_empty())

    for target in ["Propose again", "Confirm day"] { tab.click(target) }
    expect tab.is_visible("Confirmed")
    expect shown_lineup(tab) == "10 AM Coding Ann, 11 AM Design Bo, 12 PM Manager Mo"
  })
}

test "a proposal that already ends with it stays, and the next order is another" with test_tabs {
  play(() => {
    Panel { firm, manager, .. } = Panel.with_planned_day(manager_goes_last: false)
    tab = firm.open(firm.zoe)
    for _ in 0..3 { tab.click("Try another order") }
    firm.set_last(manager)
    wait(3s)
    for _ in 0..2 {
      expect shown_lineup(tab) == "10 AM Coding Ann, 11 AM Design Bo, 12 PM Manager Mo"
      tab.click("Try another order")
      expect shown_lineup(tab) == "10 AM Design Bo, 11 AM Coding Ann, 12 PM Manager Mo"
      tab.click("Try another order")
    }
  })
}

test "a confirmation that races the setting is either saved whole or refused" {
  play(() => {
    Panel { firm, mo, manager } = Panel.with_planned_day(manager_goes_last: false)
    (sam, plan) = (invited("Sam", :recruiter).0, firm.latest(firm.zoe))
    calls_made = [
      Server.confirming.confirm(Seen.of(plan.agenda), plan.proposals[0]),
      Server.subjects.set_goes_last(manager, true),
    ]

    first = each(0, 1)
    replies = tasks.map_index(2, i => sam.post_call(calls_made[(first + i) % 2]))
    expect replies[1 - first].status() == 200
    if replies[first].status() == 200 {
      expect firm.latest(firm.zoe).agenda.seats == plan.proposals[0]
    } else {
      expect replies[first].status() == 400 and mo.upcoming().is_empty()
      expect orders(firm, firm.zoe) == ["Coding, Design, Manager", "Design, Coding, Manager"]
    }
  })
}

// ## Repairs

test "a repair that rearranges the day still ends with that subject" {
  play(() => {
    firm = Panel.with_manager_last().firm
    expect firm.lineup(firm.zoe) == "Coding: Ann, Design: Bo, Manager: Mo"
    firm.ann.decline(:hour)
    expect firm.proposals(firm.zoe) == ["Design: Bo, Coding: Ann, Manager: Mo"]
  })
}

test "a day that has it earlier keeps its times if it can, and otherwise has it put last" {
  play(() => {
    Panel { firm, mo, manager } = Panel.with_manager_first()
    expect firm.latest(firm.zoe).stage is :confirmed
    expect firm.lineup(firm.zoe) == "Manager: Mo, Coding: Ann, Design: Bo"

    firm.ann.decline(:hour)
    expect firm.proposals(firm.zoe) == ["Coding: Ann, Design: Bo, Manager: Mo"]
    swapped: List<Seat> = [
      mo.taking(manager),
      firm.bo.taking(firm.design),
      firm.ann.taking(firm.coding),
    ]
    broken = firm.latest(firm.zoe)
    expect broken.objection(swapped) == :wrong_ending
    expect firm.rita.send(Server.confirming.confirm(Seen.of(broken.agenda), swapped)) fails e
      and e.message == "Manager goes last. Propose again."

    firm.cy.set_free([11])
    expect firm.proposals(firm.zoe) == ["Manager: Mo, Coding: Cy, Design: Bo"]
    firm.confirm(firm.latest(firm.zoe))
  })
}

test "a replacement for that very subject keeps its hour" with test_tabs {
  play(() => {
    Panel { firm, mo, manager } = Panel.with_manager_first()
    firm.qualify(firm.cy, manager)
    firm.cy.set_free([10, 12])
    mo.decline(:hour)
    tab = firm.open(firm.zoe)
    tab.click("Confirm repair")
    expect tab.is_visible("Confirmed")
    expect shown_lineup(tab) == "10 AM Manager Cy, 11 AM Coding Ann, 12 PM Design Bo"
  })
}

test "once that subject has begun, the rest of the day can still be rearranged" {
  play(() => {
    firm = Panel.with_manager_first().firm
    wait(25h)
    firm.ann.decline(:hour)
    expect firm.proposals(firm.zoe) == ["Manager: Mo, Design: Bo, Coding: Ann"]
    firm.confirm(firm.latest(firm.zoe))
  })
}

// ## Changing a confirmed day

test "a day that's made longer, or starts later, releases whoever had the subject too early" {
  play(() => {
    Panel { firm, mo, manager } = Panel.with_manager_last()
    values = firm.rita.send(Server.subjects.add("Values"))
    firm.qualify(firm.cy, values)
    firm.cy.set_free([12, 13])
    all: SubjectIds = [firm.coding, firm.design, manager, values]
    day_id = copy firm.latest(firm.zoe).agenda.id
    expect firm.suggested(firm.zoe, all, day_id) == []
    mo.set_free([13])
    expect firm.suggested(firm.zoe, all, day_id) == [march(2, 10)]

    if each(true, false) {
      firm.change(firm.zoe, all)
      expect firm.lineup(firm.zoe) == "Coding: Ann, Design: Bo, Values: nobody, Manager: nobody"
      expect firm.proposals(firm.zoe) == ["Coding: Ann, Design: Bo, Values: Cy, Manager: Mo"]
    } else {
      firm.change(firm.zoe, all[..3], hour: 11)
      expect firm.lineup(firm.zoe) == "Design: Bo, Coding: nobody, Manager: nobody"
      expect firm.proposals(firm.zoe) == ["Design: Bo, Coding: Ann, Manager: Mo"]
    }

    expect mo.upcoming().is_empty() and firm.bo.upcoming().size == 1
  })
}

test "the form warns when the subject's interviewer would be released" with test_tabs {
  play(() => {
    firm = Panel.with_manager_last().firm
    _ = firm.rita.send(Server.subjects.add("Values"))
    tab = open_change_form(firm)
    tab.click("Values")
    expect warning(tab) == "If you save, Mo is released."
  })
}

test "a subject that's added takes the last hour, and only releases someone who has it" {
  play(() => {
    Panel { firm, manager, .. } = Panel.with_planned_day()
    firm.change(firm.zoe, [firm.coding, firm.design])
    firm.confirm(firm.latest(firm.zoe))
    (hour, expected) = each(
      (time.Hour(9), "Design: nobody, Coding: Ann, Manager: nobody"),
      (time.Hour(10), "Coding: Ann, Design: Bo, Manager: nobody"),
      (time.Hour(11), "Design: Bo, Coding: nobody, Manager: nobody"),
    )
    firm.change(firm.zoe, [manager, firm.coding, firm.design], hour: hour)
    expect firm.lineup(firm.zoe) == expected
  })
}

test "a day that has the subject earlier keeps everyone if it's saved as it is, or cut short" {
  play(() => {
    Panel { firm, manager, .. } = Panel.with_manager_first()
    firm.change(firm.zoe, [firm.coding, firm.design, manager])
    expect firm.lineup(firm.zoe) == "Manager: Mo, Coding: Ann, Design: Bo"
    firm.change(firm.zoe, [firm.coding, manager])
    expect firm.lineup(firm.zoe) == "Manager: Mo, Coding: Ann"
  })
}

// ## When nothing fits

test "if the subject can't be last, the card says so, and asks for the last hour" with test_tabs {
  play(() => {
    Panel { firm, mo, manager } = Panel.with_planned_day()
    yuri = add_candidate(firm.rita, "Yuri")
    all: SubjectIds = [manager, firm.coding, firm.design]
    expect firm.suggested(yuri, all) == [march(2, 10)]
    mo.set_free([12], is_free: false)
    expect firm.suggested(yuri, all) == []

    tab = firm.open(firm.zoe)
    expect tab.is_visible("No lineup fits")
    expect tab.has_text(css(".day-card .alert"), "Manager goes last, and no such order")
    expect shown_grid(tab) == ["Manager - - Nobody", "Coding Ann Ann -", "Design Bo Bo -"]
    expect firm.help_for(firm.zoe) == "1: Mo 12" and shown_help(tab) == "12 PM Mo"
    tab.click("Ask Mo for 12 PM")
    mo.client.open_tab("/").click("I'm free on Tue, Mar 2 at 12 PM")
    wait(3s)
    expect shown_lineup(tab) == "10 AM Coding Ann, 11 AM Design Bo, 12 PM Manager Mo"
  })
}

test "a repair doesn't move the subject earlier, until the setting is taken off" {
  play(() => {
    Panel { firm, mo, manager } = Panel.with_manager_last()
    mo.decline(:hour)
    expect firm.latest(firm.zoe).stage is :no_repair and firm.help_for(firm.zoe) == "nobody"
    firm.set_last(manager, goes_last: false)
    expect firm.proposals(firm.zoe).first()
      is some("Coding: Ann, Manager: Mo, Design: Bo" | "Manager: Mo, Design: Bo, Coding: Ann")
  })
}

test "a request is hidden while the setting leaves nothing to take in its hour" {
  play(() => {
    Panel { firm, manager, .. } = Panel.with_planned_day(manager_goes_last: false)
    firm.ann.set_free([10, 11, 12], is_free: false)
    expect firm.help_for(firm.zoe) == "1: Ann 10, Cy 10, Ann 11, Cy 11, Ann 12, Cy 12"
    firm.ask(firm.zoe, firm.cy, 12)

    firm.set_last(manager)
    expect firm.help_for(firm.zoe) == "1: Ann 10, Cy 10, Ann 11, Cy 11"
    expect firm.cy.requests() == [] and firm.asked_for(firm.zoe) == ""
    expect firm.cy.answer(12, true) fails e and e.message == "That request is no longer open."
    expect firm.ask(firm.zoe, firm.ann, 12) fails e and e.kind is :invalid

    if each(true, false) {
      firm.set_last(manager, goes_last: false)
    } else {
      firm.qualify(firm.cy, manager)
    }

    expect firm.cy.requests() == [march(2, 12)] and firm.asked_for(firm.zoe) == "Cy 12"
  })
}

test "a day that has the subject earlier can be helped in place, or into order" with test_tabs {
  play(() => {
    Panel { firm, mo, manager } = Panel.with_manager_first()
    firm.qualify(firm.cy, manager)
    mo.set_free([12], is_free: false)
    mo.decline(:hour)
    expect firm.help_for(firm.zoe) == "1: Cy 10*, Cy 12, Mo 12"
    expect shown_grid(firm.open(firm.zoe))
      == ["Manager Nobody - Nobody", "Coding Ann Ann -", "Design Bo Bo Bo"]

    firm.qualify(firm.cy, firm.coding, can_cover: false)
    firm.ask(firm.zoe, firm.cy, 10)
    firm.cy.answer(10, true)
    expect firm.proposals(firm.zoe) == ["Manager: Cy, Coding: Ann, Design: Bo"]
  })
}

test "in an hour that a subject can only keep, the grid shows just whoever has it" with test_tabs {
  play(() => {
    Panel { firm, mo, .. } = Panel.with_manager_first()
    firm.qualify(firm.cy, firm.coding, can_cover: false)
    firm.qualify(firm.cy, firm.design)
    firm.cy.set_free([12])
    mo.set_free([12], is_free: false)
    firm.ann.decline(:date)
    tab = firm.open(firm.zoe)
    expect shown_grid(tab) == ["Manager Mo - Nobody", "Coding Nobody Nobody -", "Design Bo Bo Bo"]
    expect tab.is_visible("Nobody can help at this time.")
  })
}
