// A recruiter plans and confirms days through the page.
import calls { Edit }
import test_tabs { css }
import server/scenarios { becomes_true, wait }
import ./account { signed_in }
import ./candidates { add_candidate }
import ./company { Company, Member }
import ./main { play }
import ./screens { shown_lineup }

with scenarios, test_tabs

test "a recruiter plans a day, tries another order and interviewer, and confirms it" {
  play(() => {
    firm = Company()
    firm.cy.set_free([11])
    tab = firm.open(firm.zoe)
    tab.click("Plan a day")
    tab.click("Propose a lineup")
    expect tab.is_visible("Choose one to four subjects.")
    tab.click("Coding")
    tab.click("Design")
    tab.type("Date", "2027-03-02")
    tab.type("Starting hour", "7 PM")
    tab.click("Propose a lineup")
    expect tab.is_visible("Interviews run between 7 AM and 8 PM.")
    tab.type("Starting hour", "10 AM")
    tab.click("Propose a lineup")
    expect tab.is_visible("Tue, Mar 2 · 10 AM – 12 PM") and tab.is_visible("Ready to confirm")
    expect shown_lineup(tab) == "10 AM Coding Ann, 11 AM Design Bo"

    tab.click("Try another order")
    name = each("Ann", "Cy")
    tab.click("Interviewer for Coding")
    tab.click(css("[role=option] .name", text: name))
    tab.set_network(:lost_reply(1))
    tab.click("Confirm day")
    expect becomes_true(45s, () => tab.is_visible("Confirmed"))
    expect shown_lineup(tab) == "10 AM Design Bo, 11 AM Coding {name}"
    expect firm.lineup(firm.zoe) == "Design: Bo, Coding: {name}"
    tab.click("Copy agenda")
    expect tab.copied()
      == "Tue, Mar 2 · 10 AM – 12 PM\n10 AM: Design with Bo\n11 AM: Coding with {name}"
  })
}

test "a proposal that's on screen says when its interviewer has become busy" {
  play(() => {
    firm = Company()
    firm.plan_short_day(firm.zoe)
    tab = firm.open(firm.zoe)
    firm.ann.set_free([10], is_free: false)
    wait(3s)
    expect tab.is_visible("Ann is no longer available at 10 AM.") and tab.is_disabled("Confirm day")
    tab.click("Propose again")
    tab.click("Confirm day")
    expect tab.is_visible("Confirmed") and shown_lineup(tab) == "10 AM Design Bo, 11 AM Coding Ann"
  })
}

test "a confirmation that's overtaken on its way is refused, with the reason" {
  play(() => {
    firm = Company()
    firm.plan_short_day(firm.zoe)
    tab = firm.open(firm.zoe)
    tab.set_network(:late_request(2s))
    tab.click("Confirm day")
    firm.bo.set_free([11], is_free: false)
    expect becomes_true(10s, () => tab.is_visible("Bo is no longer free on Tue, Mar 2 at 11 AM."))
  })
}

test "a day that can't be staffed shows why, and gets a proposal when someone frees an hour" {
  play(() => {
    firm = Company()
    firm.qualify(firm.ann, firm.coding, can_cover: false)
    firm.qualify(firm.ann, firm.design)
    firm.ann.set_free([10], is_free: false)
    firm.plan_short_day(firm.zoe)
    tab = firm.open(firm.zoe)
    expect tab.texts(css(".shortage :is(.badge, .cell)"))
      == ["Coding", "Nobody", "Nobody", "Design", "Bo", "2 people"]
    firm.cy.set_free([11])
    expect becomes_true(5s, () => shown_lineup(tab) == "10 AM Design Bo, 11 AM Coding Cy")
  })
}

test "whoever has fewer interviews in that week is proposed" {
  play(() => {
    firm = Company()
    for day in [1, 7, 8] {
      for member in [firm.ann, firm.bo] { member.set_free([10, 11], day: day) }
      firm.confirm(firm.plan_short_day(add_candidate(firm.rita, "On {day}"), day))
    }

    firm.cy.set_free([10])
    firm.plan_short_day(firm.zoe)
    tab = firm.open(firm.zoe)
    expect shown_lineup(tab) == "10 AM Coding Cy, 11 AM Design Bo"
    tab.click("Interviewer for Coding")
    expect tab.texts(css("[role=option] :is(.name, small)"))
      == ["Cy", "0 interviews that week", "Ann", "2 interviews that week"]
  })
}

test "a subject that's retired while it's ticked can be unticked" {
  play(() => {
    firm = Company()
    tab = firm.open(firm.zoe)
    for target in ["Plan a day", "Coding", "Design"] { tab.click(target) }
    signed_in("admin").send(Server.subjects.set_retired(firm.coding, true))
    wait(3s)
    tab.click("Propose a lineup")
    expect tab.is_visible("Coding has been retired.")
    tab.click("Coding")
    tab.click("Propose a lineup")
    expect shown_lineup(tab) == "10 AM Design Bo"
  })
}

test "whichever subjects are retired meanwhile, a day's form keeps each tick in view" {
  play(() => {
    firm = Company.with_short_day()
    values = firm.rita.send(Server.subjects.add("Values"))
    (tab, admin) = (firm.open(firm.zoe), signed_in("admin"))
    clicks: List<Str> = each(
      ["Plan a day", "Coding", "Design", "Values"],
      ["Day options", "Change time or subjects", "Values"],
    )
    for target in clicks { tab.click(target) }
    for id in [firm.coding, values] {
      admin.send(Server.subjects.set_retired(id, each(true, false)))
    }

    wait(3s)
    expect ["Coding", "Design", "Values"].all(name => tab.is_checked(name))
  })
}

test "a lineup that has been adjusted holds still when one of its subjects is renamed" {
  play(() => {
    firm = Company()
    firm.plan_short_day(firm.zoe)
    tab = firm.open(firm.zoe)
    tab.click("Try another order")
    _ = signed_in("admin").send(Server.subjects.rename(firm.coding, Edit.of("Coding", "Code")))
    wait(3s)
    expect shown_lineup(tab) == "10 AM Design Bo, 11 AM Code Ann"
  })
}

test "an adjusted repair starts over only if the day changes, and shows everyone's current name" {
  play(() => {
    (firm, di, admin) = (Company.with_short_day(), Member("Di"), signed_in("admin"))
    for subject_id in [firm.coding, firm.design] { firm.qualify(di, subject_id) }
    for member in [firm.cy, di] { member.set_free([10, 11]) }
    firm.ann.decline(:date)
    tab = firm.open(firm.zoe)
    tab.click("Interviewer for Coding")
    tab.click(css("[role=option] .name", text: "Di"))

    (coding, bos_name, dis_name) = (each("Coding", "Code"), each("Bo", "Bob"), each("Di", "Diana"))
    _ = admin.send(Server.subjects.rename(firm.coding, Edit.of("Coding", coding)))
    _ = firm.bo.client.send(Server.account.rename(Edit.of("Bo", bos_name)))
    _ = di.client.send(Server.account.rename(Edit.of("Di", dis_name)))
    wait(3s)
    expect shown_lineup(tab) == "10 AM {coding} {dis_name}, 11 AM Design {bos_name}"
    expect tab.texts(css(".change")) == ["New", "Unchanged"]

    firm.bo.decline(:date)
    wait(3s)
    expect shown_lineup(tab) == "10 AM {coding} Cy, 11 AM Design {dis_name}"
  })
}
