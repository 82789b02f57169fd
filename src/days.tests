import calls { Edit }
import random
import test_tabs { css }
import server/scenarios { checkpoint, wait }
import ./company { Company, march, Panel }
import ./confirming
import ./mailboxes { mail_since }
import ./main { play }
import ./people { invited }
import ./screens { open_change_form, shown_lineup, warning }

with scenarios

test "a day that makes no sense is refused, with the reason" {
  play(() => {
    firm = Company()
    firm.plan_short_day(firm.zoe)
    firm.rita.send(Server.subjects.set_retired(firm.design, true))
    mistakes: List<(Slot, SubjectIds, Text)> = [
      (march(1, 9), [firm.coding], "Mon, Mar 1 at 9 AM has already passed."),
      (
        march(2, 11),
        [firm.coding],
        "This candidate already has an interview on Tue, Mar 2 at 11 AM.",
      ),
      (march(3, 9), [firm.coding, firm.coding], "Choose each subject only once."),
      (march(3, 9), [firm.design], "Design has been retired."),
      (march(3, 9), ["golf"], "There's no such subject."),
    ]

    for (start, subject_ids, message) in mistakes {
      expect firm.rita.send(Server.days.add(firm.zoe, start, subject_ids)) fails e
        and e.message == message
    }
  })
}

test "a day that's moved by an hour keeps the interview that still fits" with test_tabs {
  play(() => {
    firm = Company.with_short_day()
    firm.cy.set_free([12])
    tab = firm.open(firm.zoe)
    tab.click("Day options")
    tab.click("Change time or subjects")
    tab.type("Starting hour", "11 AM")
    tab.click("Save changes")
    expect shown_lineup(tab) == "11 AM Design Bo, 12 PM Coding Cy"
    expect firm.ann.upcoming().is_empty() and firm.bo.upcoming().size == 1
  })
}

test "someone who is taken off a day isn't proposed for it again" with test_tabs {
  play(() => {
    firm = Company.with_short_day()
    tab = firm.open(firm.zoe)
    tab.click("Replace Ann")
    tab.click("Take off the day")
    expect tab.is_visible("No repair fits") and firm.ann.upcoming().is_empty()

    tab.click("Day options")
    tab.click("Cancel the day")
    tab.click("Cancel interviews")
    expect tab.count(css(".day-card")) == 0 and firm.bo.upcoming().is_empty()
  })
}

test "saving a day as it is brings nobody back, and isn't in its history" with test_tabs {
  play(() => {
    firm = Company.with_short_day()
    tab = firm.open(firm.zoe)
    for target in ["Replace Ann", "Take off the day"] { tab.click(target) }
    events = firm.rita.send(Server.history.for_candidate(firm.zoe))

    for target in ["Day options", "Change time or subjects"] { tab.click(target) }

    // Ticking Coding again puts it last.
    if each(false, true) {
      for _ in 0..2 { tab.click("Coding") }
    }

    tab.click("Save changes")
    expect not tab.is_visible("Change this day") and tab.is_visible("No repair fits")
    expect shown_lineup(tab) == "10 AM Coding No interviewer, 11 AM Design Bo"
    expect firm.bo.upcoming().size == 1
    expect firm.rita.send(Server.history.for_candidate(firm.zoe)) == events
  })
}

test "a real change to a day lets someone who was replaced be proposed again" {
  play(() => {
    firm = Company.with_short_day()
    firm.take_off(firm.zoe, firm.ann)
    firm.change(firm.zoe, [firm.coding])
    expect firm.proposals(firm.zoe)[0] == "Coding: Ann"
    expect firm.rita.send(Server.history.for_candidate(firm.zoe))[0].text
      == "Rita changed a day to 1 interview from Tue, Mar 2 at 10 AM."
  })
}

test "once a day has begun, only the rest of it can be canceled" {
  play(() => {
    firm = Company.with_short_day()
    wait(25h)
    expect firm.change(firm.zoe, [firm.coding], day: 3) fails e
      and e.message.contains("already begun")
    expect firm.take_off(firm.zoe, firm.ann) fails e and e.message.contains("already begun")
    firm.cancel(firm.zoe)
    expect firm.lineup(firm.zoe) == "Coding: Ann"
  })
}

const advice = "Cancel the rest of the day, and plan the remaining subjects as a new day."

test "a missed day that can't be moved says what to do, while it has hours to come" with test_tabs {
  play(() => {
    firm = Panel.with_long_day().firm
    firm.bo.decline(:date)
    wait(25h + 59m)
    tab = firm.open(firm.zoe)
    expect tab.is_visible("No repair fits") and not tab.is_visible(advice)
    wait(11m)
    expect tab.is_visible("Missed") and tab.is_visible(advice)
    wait(52m)
    expect tab.is_visible("Missed") and not tab.is_visible(advice)
  })
}

test "a missed day isn't to be canceled if it can be moved, or if its last hour has begun"
    with test_tabs {
  play(() => {
    (firm, is_movable) = (Company.with_short_day(), each(true, false))
    if is_movable { firm.ann.decline(:date) } else { firm.bo.decline(:date) }
    wait(if is_movable { 25h } else { 26h })
    tab = firm.open(firm.zoe)
    expect tab.is_visible("Missed") and not tab.is_visible(advice)
    expect tab.is_visible("Find another time") == is_movable
  })
}

test "neither an interviewer nor a page that's behind can change a day" {
  play(() => {
    firm = Company.with_short_day()
    seen = Seen.of(firm.latest(firm.zoe).agenda)
    firm.ann.decline(:hour)
    for call in [
      Server.days.cancel(seen),
      Server.days.take_off(seen, firm.bo.id),
      Server.days.change(seen, march(3, 10), [firm.coding], [firm.ann.id, firm.bo.id]),
    ] {
      expect firm.bo.client.send(call) fails e and e.kind is :forbidden
      expect firm.rita.send(call) fails e and e.code == "changed_elsewhere"
    }
  })
}

test "someone who leaves is taken off their days, and a deleted candidate frees everyone" {
  play(() => {
    firm = Company.with_short_day()
    firm.rita.send(Server.people.set_disabled(firm.ann.id, true))
    expect firm.lineup(firm.zoe) == "Coding: nobody, Design: Bo"
    expect firm.latest(firm.zoe).stage is :no_repair
    firm.delete(firm.zoe)
    expect firm.bo.upcoming().is_empty()
  })
}

test "a request outlasts a save with the same subjects in another order, but not other subjects" {
  play(() => {
    Panel { firm, manager, .. } = Panel.with_short_day()
    firm.take_off(firm.zoe, firm.ann)
    firm.ask(firm.zoe, firm.cy, 10)
    firm.change(firm.zoe, [firm.design, firm.coding])
    expect firm.asked_for(firm.zoe) == "Cy 10" and firm.latest(firm.zoe).stage is :no_repair

    firm.change(firm.zoe, [firm.coding, manager])
    expect firm.asked_for(firm.zoe) == "" and firm.latest(firm.zoe).stage is :to_confirm
    expect firm.proposals(firm.zoe)[0] == "Coding: Ann, Manager: Mo"
  })
}

// ## Whom a change releases

test "dropping a day's gap confirms the rest, closes its request, and mails nobody" with test_tabs {
  play(() => {
    firm = Panel.with_long_day().firm
    firm.ann.decline(:date)
    firm.ask(firm.zoe, firm.cy, 10)
    wait(30s)

    (tab, since) = (open_change_form(firm), checkpoint())
    tab.click("Coding")
    tab.type("Starting hour", "11 AM")
    expect warning(tab) == "If you save, nobody is released."
    tab.click("Save changes")
    expect tab.is_visible("Confirmed") and shown_lineup(tab) == "11 AM Design Bo, 12 PM Manager Mo"
    expect firm.cy.requests() == [] and mail_since(since).all() == []
  })
}

test "dropping all but a day's gap cancels the others, and asks for no repair" with test_tabs {
  play(() => {
    (firm, _) = (Panel.with_long_day().firm, invited("Sam", :recruiter))
    firm.bo.decline(:date)
    wait(30s)

    (tab, since) = (open_change_form(firm), checkpoint())
    for target in ["Coding", "Manager"] { tab.click(target) }
    tab.type("Starting hour", "11 AM")
    expect warning(tab) == "If you save, Ann and Mo are released."
    tab.click("Save changes")
    expect tab.is_visible("No lineup fits") and tab.is_visible("Nobody can help at this time.")
    expect mail_since(since).all() == [
      "Ann <- Canceled: Coding on Tue, Mar 2 at 10 AM",
      "Mo <- Canceled: Manager on Tue, Mar 2 at 12 PM",
    ]
  })
}

test "the form names whom saving would release, after each choice" with test_tabs {
  play(() => {
    Panel { firm, manager, .. } = Panel.with_short_day()
    firm.set_last(manager)
    tab = open_change_form(firm)
    expect warning(tab) == "If you save, nobody is released."
    tab.click("Manager Goes last")
    expect warning(tab) == "If you save, nobody is released."
    tab.type("Starting hour", "9 AM")
    expect warning(tab) == "If you save, Bo is released."
    tab.type("Date", "2027-03-03")
    expect warning(tab) == "If you save, Ann and Bo are released."

    tab.type("Date", "2027-03-02")
    tab.click("Save changes")
    expect firm.ann.upcoming().size == 1 and firm.bo.upcoming().is_empty()
  })
}

test "the form tells namesakes apart, and names nobody for what can't be saved" with test_tabs {
  play(() => {
    firm = Panel.with_manager_last().firm
    _ = firm.bo.client.send(Server.account.rename(Edit.of("Bo", "Cy")))
    tab = open_change_form(firm)
    tab.type("Starting hour", "3 PM")
    expect warning(tab) == "If you save, Ann, Cy (bo@example.com) and Mo are released."
    tab.type("Starting hour", "7 PM")
    expect warning(tab) == "This can't be saved, so nobody is released."
    tab.type("Starting hour", "10 AM")
    tab.type("Date", "")
    expect warning(tab) == "This can't be saved, so nobody is released."
  })
}

test "the form for a day that isn't confirmed says nothing of releasing" with test_tabs {
  play(() => {
    expect open_change_form(Panel.with_planned_day().firm).count(css(".releases")) == 0
  })
}

test "a save that would release someone whom the form didn't name is refused" with test_tabs {
  play(() => {
    Panel { firm, manager, .. } = Panel.with_short_day()
    (sam, tab) = (invited("Sam", :recruiter).0, open_change_form(firm))
    events = firm.rita.send(Server.history.for_candidate(firm.zoe))
    tab.click("Manager")
    tab.type("Starting hour", "9 AM")
    tab.set_network(:late_request(2s))
    tab.click("Save changes")
    sam.send(Server.subjects.set_goes_last(manager, true))
    wait(5s)
    expect firm.lineup(firm.zoe) == "Coding: Ann, Design: Bo"
    expect firm.rita.send(Server.history.for_candidate(firm.zoe)) == events
    expect tab.is_visible("This would now release Bo, so it wasn't saved. Check it and save again.")
    expect warning(tab) == "If you save, Bo is released."

    tab.click("Save changes")
    expect firm.ann.upcoming().size == 1 and firm.bo.upcoming().is_empty()
  })
}

test "whatever is chosen, and however late the save is, it releases just those who were named"
    with test_tabs {
  set_time_limit(3m)
  seed = each(0..32)
  play(() => {
    var rng = random.new(seed)
    Panel { firm, mo, manager } = Panel.with_planned_day(manager_goes_last: false)
    ids = [firm.coding, firm.design, manager, firm.rita.send(Server.subjects.add("Values"))]
    plan = firm.latest(firm.zoe)
    firm.rita.send(Server.confirming.confirm(Seen.of(plan.agenda), plan.proposals[rng.below(6)]))
    members =
      [copy firm.ann, copy firm.bo, copy mo].sorted_by(it => it.upcoming()[0].assignment.slot)
    if members.get(rng.below(9)) is some(member) { member.decline(:hour) }
    booked = members.filter(it => not it.upcoming().is_empty())
    firm.set_last(ids[rng.below(4)], goes_last: rng.below(3) > 0)

    tab = open_change_form(firm)
    for _ in 0..rng.below(3) {
      tab.click(css(".boxes label:nth-child({1 + rng.below(4)}) input"))
    }

    tab.type("Starting hour", ["9 AM", "10 AM", "10 AM", "11 AM"][rng.below(4)])
    said = warning(tab)
    named = said.replace(",", "").words().list().filter(word => members.any(it => it.name == word))

    (is_overtaken, before) = (seed % 2 == 1, firm.latest(firm.zoe).agenda)
    tab.set_network(:late_request(1s))
    tab.click("Save changes")
    if is_overtaken { firm.set_last(ids[rng.below(4)]) }
    wait(5s)
    released = booked.filter(it => it.upcoming().is_empty()).map(it => it.name)
    if tab.is_visible("Change this day") {
      expect is_overtaken and firm.latest(firm.zoe).agenda == before and warning(tab) != said
    } else if is_overtaken {
      expect released.all(name => named.has(name))
    } else {
      expect released.join(" ") == named.join(" ")
    }

    expect said.contains("nobody") == named.is_empty()
  })
}
