import calls { Seen }
import tasks
import test_tabs { css }
import time
import server/scenarios { becomes_true, kill, start, wait }
import ./board
import ./candidates { add_candidate }
import ./company { Cast, Company, march, Member, summary }
import ./confirming
import ./cover { ask_for, asked_for, help_for, history_of }
import ./days
import ./main { play }

with scenarios

fn proposal_for(firm: Company, candidate_id: Str) -> Text {
  firm.latest(candidate_id).proposals.map(seats => summary(seats)).join("; ")
}

fn free_hours_of(member: Member) -> List<Slot> { member.client.send(Server.hours.week(none)).free }

test "an answer books nobody, and a repair closes the other requests for good" with test_tabs {
  play(() => {
    cast = Cast.without_ann()
    (firm, di) = (cast.firm, cast.di)
    for member in [firm.cy, di] { ask_for(firm.rita, firm.zoe, member, 10) }
    ask_for(cast.sam, firm.zoe, firm.cy, 10)
    expect cast.sam.open_tab("/schedule").is_visible("2 requests waiting")
    (cys, dis) = (firm.cy.client.open_tab("/"), di.client.open_tab("/"))
    for tab in [cys, dis] {
      expect tab.texts(css(".request h2")) == ["Can you interview on Tue, Mar 2 at 10 AM?"]
      expect tab.has_text(css(".request"), "A recruiter still has to confirm.")
      expect not tab.screen().contains("Zoe") and not tab.screen().contains("Coding")
    }

    cys.click("I'm free on Tue, Mar 2 at 10 AM")
    expect cys.count(css(".request")) == 0 and firm.cy.upcoming().is_empty()
    expect proposal_for(firm, firm.zoe) == "Coding: Cy, Design: Bo"
    expect di.requests() == [march(2, 10)] and asked_for(firm, firm.zoe) == "Di 10"

    dis.set_network(:late_request(2s))
    dis.click(each("I'm free on Tue, Mar 2 at 10 AM", "I can't on Tue, Mar 2 at 10 AM"))
    firm.confirm(firm.latest(firm.zoe))
    expect becomes_true(10s, () => dis.is_visible("That request is no longer open."))
    expect free_hours_of(di) == []

    firm.cy.decline(:hour)
    expect di.requests() == [] and asked_for(firm, firm.zoe) == ""
    expect help_for(firm, firm.zoe) == "1: Di 10*, Cy 11, Di 11"
  })
}

test "someone who is on the day can be asked for another of its hours" {
  play(() => {
    firm = Cast().firm
    firm.bo.set_free([10], is_free: false)
    firm.ann.decline(:hour)
    expect help_for(firm, firm.zoe) == "1: Cy 10*, Di 10*, Bo 10"
    ask_for(firm.rita, firm.zoe, firm.bo, 10)
    firm.bo.answer(10, true)
    expect proposal_for(firm, firm.zoe) == "Design: Bo, Coding: Ann"
  })
}

test "someone who can't isn't listed for that hour, on any day, until they mark it" {
  play(() => {
    cast = Cast.without_ann()
    firm = cast.firm
    for member in [firm.cy, cast.di] { ask_for(firm.rita, firm.zoe, member, 10) }
    for member in [firm.cy, cast.di] { member.answer(10, false) }
    expect history_of(firm, firm.zoe)[3..] == [
      "Rita asked Cy to interview on Tue, Mar 2 at 10 AM.",
      "Rita asked Di to interview on Tue, Mar 2 at 10 AM.",
      "Cy can't interview on Tue, Mar 2 at 10 AM.",
      "Di can't interview on Tue, Mar 2 at 10 AM.",
    ]
    expect help_for(firm, firm.zoe) == "1: Cy 11, Di 11"
    kill()
    start([])
    expect help_for(firm, firm.zoe) == "1: Cy 11, Di 11"
    expect ask_for(firm.rita, firm.zoe, firm.cy, 10) fails e and e.kind is :invalid

    yuri = cast.plan_yuri()
    expect help_for(firm, yuri) == "nobody"
    firm.cy.set_free([10])
    expect proposal_for(firm, firm.zoe) == "Coding: Cy, Design: Bo"
    expect proposal_for(firm, yuri) == "Coding: Cy"
    firm.cy.set_free([10], is_free: false)
    expect help_for(firm, firm.zoe) == "1: Cy 10*, Cy 11, Di 11"
  })
}

test "each answer brings a day that's two hours short one closer" {
  play(() => {
    (firm, ed) = (Cast.without_ann().firm, Member("Ed"))
    firm.qualify(ed, firm.design)
    firm.bo.decline(:date)
    expect help_for(firm, firm.zoe) == "2: Cy 10, Di 10, Ed 10, Cy 11, Di 11, Ed 11"
    ask_for(firm.rita, firm.zoe, ed, 10)
    ed.answer(10, true)
    expect help_for(firm, firm.zoe) == "1: Cy 11, Di 11"
  })
}

test "two days' requests for one hour show as one, and marking it answers both" with test_tabs {
  play(() => {
    cast = Cast.without_ann()
    (firm, yuri) = (cast.firm, cast.plan_yuri())
    expect help_for(firm, yuri) == "1: Cy 10, Di 10"
    ask_for(firm.rita, firm.zoe, firm.cy, 10)
    ask_for(cast.sam, yuri, firm.cy, 10)
    tab = firm.cy.client.open_tab("/")
    expect tab.count(css(".request")) == 1
    for target in ["My hours", "Tue, Mar 2 at 10 AM", "My interviews"] { tab.click(target) }
    expect tab.count(css(".request")) == 0
    for id in [firm.zoe, yuri] {
      expect history_of(firm, id).last() == "Cy is free on Tue, Mar 2 at 10 AM."
    }

    expect proposal_for(firm, firm.zoe) == "Coding: Cy, Design: Bo"
    expect proposal_for(firm, yuri) == "Coding: Cy"
    (ritas, sams) = (firm.latest(firm.zoe), firm.latest(yuri))
    cast.sam.send(Server.confirming.confirm(Seen.of(sams.agenda), sams.proposals[0]))
    expect firm.confirm(ritas) fails e and e.kind is :invalid
    expect help_for(firm, firm.zoe) == "1: Di 10*, Di 11, Cy 11"
  })
}

test "requests are listed earliest first" with test_tabs {
  play(() => {
    cast = Cast.without_ann()
    (firm, yuri) = (cast.firm, cast.plan_yuri(day: 1))
    for hour in [11, 10] { ask_for(firm.rita, firm.zoe, firm.cy, time.Hour(hour)) }
    cast.sam.send(Server.cover.ask(firm.latest(yuri).agenda.id, firm.cy.id, march(1, 10)))
    expect firm.cy.client.open_tab("/").texts(css(".request h2")) == [
      "Can you interview on Mon, Mar 1 at 10 AM?",
      "Can you interview on Tue, Mar 2 at 10 AM?",
      "Can you interview on Tue, Mar 2 at 11 AM?",
    ]
  })
}

test "a request is only its colleague's, and is hidden while they couldn't be booked" {
  play(() => {
    firm = Cast.without_ann().firm
    ask_for(firm.rita, firm.zoe, firm.cy, 11)
    (bo, day_id) = (firm.bo.client, copy firm.latest(firm.zoe).agenda.id)
    expect bo.send(Server.cover.for_candidate(firm.zoe)) fails e and e.kind is :forbidden
    expect bo.send(Server.cover.ask(day_id, firm.cy.id, march(2, 10))) fails e
      and e.kind is :forbidden
    expect firm.bo.answer(11, false) fails e and e.message == "That request is no longer open."

    firm.qualify(firm.cy, firm.coding, can_cover: false)
    expect firm.cy.requests() == [] and asked_for(firm, firm.zoe) == ""
    expect firm.rita.send(Server.board.upcoming()).waiting[0].requests == 0
    expect firm.cy.answer(11, each(true, false)) fails e
      and e.message == "That request is no longer open."
    firm.qualify(firm.cy, firm.coding)
    expect firm.cy.requests() == [march(2, 11)] and asked_for(firm, firm.zoe) == "Cy 11"
    kill()
    start([])
    expect firm.cy.requests() == [march(2, 11)] and asked_for(firm, firm.zoe) == "Cy 11"

    wait(25h)
    expect help_for(firm, firm.zoe) == "no list" and firm.cy.requests() == []
    expect firm.cy.answer(11, true) fails e and e.message == "That request is no longer open."
  })
}

test "declining a date hides its requests, and marking a hidden one's hour closes it" {
  play(() => {
    cast = Cast.without_ann()
    (firm, yuri) = (cast.firm, add_candidate(cast.sam, "Yuri"))
    firm.cy.set_free([15])
    _ = cast.sam.send(Server.days.add(yuri, march(2, 15), [firm.coding]))
    firm.confirm(firm.latest(yuri))
    ask_for(firm.rita, firm.zoe, firm.cy, 10)
    events = history_of(firm, firm.zoe)

    firm.cy.decline(:date)
    expect firm.cy.requests() == []
    for is_free in [true, false] { firm.cy.set_free([10], is_free: is_free) }
    expect firm.cy.requests() == [] and history_of(firm, firm.zoe) == events
    expect help_for(firm, firm.zoe) == "1: Cy 10*, Di 10*, Di 11"
  })
}

test "an interview that has begun hides the requests that needed it to move" {
  play(() => {
    (firm, ed) = (Company.with_short_day(), Member("Ed"))
    firm.qualify(ed, firm.design)
    firm.ann.set_free([11], is_free: false)
    firm.bo.decline(:hour)
    expect help_for(firm, firm.zoe) == "1: Ed 11*, Ann 11, Cy 11"
    for member in [ed, firm.ann, firm.cy] { ask_for(firm.rita, firm.zoe, member, 11) }
    firm.qualify(firm.ann, firm.design)
    wait(25h)
    expect asked_for(firm, firm.zoe) == "Ed 11" and help_for(firm, firm.zoe) == "1: Ed 11*"
  })
}

test "of two answers at once, just one counts" {
  play(() => {
    firm = Cast.without_ann().firm
    ask_for(firm.rita, firm.zoe, firm.cy, 10)
    first_is_free = each(true, false)
    accepted = tasks.map([first_is_free, not first_is_free], is_free => {
      firm.cy.answer(10, is_free) catch _ { return none }
      some(is_free)
    })

    [is_free] = accepted.filter_map(it => it) else panic("one is refused")
    expect free_hours_of(firm.cy).has(march(2, 10)) == is_free
    expect history_of(firm, firm.zoe).count(it => it.starts_with("Cy")) == 1
  })
}
