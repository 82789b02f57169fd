import calls { Seen }
import tasks
import test_tabs { css }
import time
import server/scenarios { becomes_true, kill, start, wait }
import ./board
import ./candidates { add_candidate }
import ./company { Cast, Company, march, Member }
import ./confirming
import ./cover
import ./main { play }

with scenarios

fn free_hours_of(member: Member) -> List<Slot> { member.client.send(Server.hours.week(none)).free }

test "an answer books nobody, and a repair closes the other requests for good" with test_tabs {
  play(() => {
    cast = Cast.without_ann()
    (firm, di) = (cast.firm, cast.di)
    for member in [firm.cy, di] { firm.ask(firm.zoe, member, 10) }
    firm.run_by(cast.sam).ask(firm.zoe, firm.cy, 10)
    expect cast.sam.open_tab("/schedule").is_visible("2 requests waiting")
    (cys, dis) = (firm.cy.client.open_tab("/"), di.client.open_tab("/"))
    for tab in [cys, dis] {
      expect tab.texts(css(".request h2")) == ["Can you interview on Tue, Mar 2 at 10 AM?"]
      expect tab.has_text(css(".request"), "A recruiter still has to confirm.")
      expect not tab.screen().contains("Zoe") and not tab.screen().contains("Coding")
    }

    cys.click("I'm free on Tue, Mar 2 at 10 AM")
    expect cys.count(css(".request")) == 0 and firm.cy.upcoming().is_empty()
    expect firm.proposals(firm.zoe) == ["Coding: Cy, Design: Bo"]
    expect di.requests() == [march(2, 10)] and firm.asked_for(firm.zoe) == "Di 10"

    dis.set_network(:late_request(2s))
    dis.click(each("I'm free on Tue, Mar 2 at 10 AM", "I can't on Tue, Mar 2 at 10 AM"))
    firm.confirm(firm.latest(firm.zoe))
    expect becomes_true(10s, () => dis.is_visible("That request is no longer open."))
    expect free_hours_of(di) == []

    firm.cy.decline(:hour)
    expect di.requests() == [] and firm.asked_for(firm.zoe) == ""
    expect firm.help_for(firm.zoe) == "1: Di 10*, Cy 11, Di 11"
  })
}

test "someone who is on the day can be asked for another of its hours" {
  play(() => {
    firm = Cast().firm
    firm.bo.set_free([10], is_free: false)
    firm.ann.decline(:hour)
    expect firm.help_for(firm.zoe) == "1: Cy 10*, Di 10*, Bo 10"
    firm.ask(firm.zoe, firm.bo, 10)
    firm.bo.answer(10, true)
    expect firm.proposals(firm.zoe) == ["Design: Bo, Coding: Ann"]
  })
}

test "someone who can't isn't listed for that hour, on any day, until they mark it" {
  play(() => {
    cast = Cast.without_ann()
    firm = cast.firm
    for member in [firm.cy, cast.di] { firm.ask(firm.zoe, member, 10) }
    for member in [firm.cy, cast.di] { member.answer(10, false) }
    expect firm.history_of(firm.zoe)[3..] == [
      "Rita asked Cy to interview on Tue, Mar 2 at 10 AM.",
      "Rita asked Di to interview on Tue, Mar 2 at 10 AM.",
      "Cy can't interview on Tue, Mar 2 at 10 AM.",
      "Di can't interview on Tue, Mar 2 at 10 AM.",
    ]
    expect firm.help_for(firm.zoe) == "1: Cy 11, Di 11"
    kill()
    start([])
    expect firm.help_for(firm.zoe) == "1: Cy 11, Di 11"
    expect firm.ask(firm.zoe, firm.cy, 10) fails e and e.kind is :invalid

    yuri = cast.plan_yuri()
    expect firm.help_for(yuri) == "nobody"
    firm.cy.set_free([10])
    expect firm.proposals(firm.zoe) == ["Coding: Cy, Design: Bo"]
    expect firm.proposals(yuri) == ["Coding: Cy"]
    firm.cy.set_free([10], is_free: false)
    expect firm.help_for(firm.zoe) == "1: Cy 10*, Cy 11, Di 11"
  })
}

test "each answer brings a day that's two hours short one closer" {
  play(() => {
    (firm, ed) = (Cast.without_ann().firm, Member("Ed"))
    firm.qualify(ed, firm.design)
    firm.bo.decline(:date)
    expect firm.help_for(firm.zoe) == "2: Cy 10, Di 10, Ed 10, Cy 11, Di 11, Ed 11"
    firm.ask(firm.zoe, ed, 10)
    ed.answer(10, true)
    expect firm.help_for(firm.zoe) == "1: Cy 11, Di 11"
  })
}

test "two days' requests for one hour show as one, and marking it answers both" with test_tabs {
  play(() => {
    cast = Cast.without_ann()
    (firm, yuri) = (cast.firm, cast.plan_yuri())
    expect firm.help_for(yuri) == "1: Cy 10, Di 10"
    firm.ask(firm.zoe, firm.cy, 10)
    firm.run_by(cast.sam).ask(yuri, firm.cy, 10)
    tab = firm.cy.client.open_tab("/")
    expect tab.count(css(".request")) == 1
    for target in ["My hours", "Tue, Mar 2 at 10 AM", "My interviews"] { tab.click(target) }
    expect tab.count(css(".request")) == 0
    for id in [firm.zoe, yuri] {
      expect firm.history_of(id).last() == "Cy is free on Tue, Mar 2 at 10 AM."
    }

    expect firm.proposals(firm.zoe) == ["Coding: Cy, Design: Bo"]
    expect firm.proposals(yuri) == ["Coding: Cy"]
    (ritas, sams) = (firm.latest(firm.zoe), firm.latest(yuri))
    cast.sam.send(Server.confirming.confirm(Seen.of(sams.agenda), sams.proposals[0]))
    expect firm.confirm(ritas) fails e and e.kind is :invalid
    expect firm.help_for(firm.zoe) == "1: Di 10*, Di 11, Cy 11"
  })
}

test "requests are listed earliest first" with test_tabs {
  play(() => {
    cast = Cast.without_ann()
    (firm, yuri) = (cast.firm, cast.plan_yuri(day: 1))
    for hour in [11, 10] { firm.ask(firm.zoe, firm.cy, time.Hour(hour)) }
    firm.run_by(cast.sam).ask(yuri, firm.cy, 10, day: 1)
    expect firm.cy.client.open_tab("/").texts(css(".request h2")) == [
      "Can you interview on Mon, Mar 1 at 10 AM?",
      "Can you interview on Tue, Mar 2 at 10 AM?",
      "Can you interview on Tue, Mar 2 at 11 AM?",
    ]
  })
}

test "a request is only its colleague's, and is hidden while they couldn't be booked" {
  play(() => {
    firm = Cast.without_ann().firm
    firm.ask(firm.zoe, firm.cy, 11)
    (bo, day_id) = (firm.bo.client, copy firm.latest(firm.zoe).agenda.id)
    expect bo.send(Server.cover.for_candidate(firm.zoe)) fails e and e.kind is :forbidden
    expect bo.send(Server.cover.ask(day_id, firm.cy.id, march(2, 10))) fails e
      and e.kind is :forbidden
    expect firm.bo.answer(11, false) fails e and e.message == "That request is no longer open."

    firm.qualify(firm.cy, firm.coding, can_cover: false)
    expect firm.cy.requests() == [] and firm.asked_for(firm.zoe) == ""
    expect firm.rita.send(Server.board.upcoming()).waiting[0].requests == 0
    expect firm.cy.answer(11, each(true, false)) fails e
      and e.message == "That request is no longer open."
    firm.qualify(firm.cy, firm.coding)
    expect firm.cy.requests() == [march(2, 11)] and firm.asked_for(firm.zoe) == "Cy 11"
    kill()
    start([])
    expect firm.cy.requests() == [march(2, 11)] and firm.asked_for(firm.zoe) == "Cy 11"

    wait(25h)
    expect firm.help_for(firm.zoe) == "no list" and firm.cy.requests() == []
    expect firm.cy.answer(11, true) fails e and e.message == "That request is no longer open."
  })
}

test "declining a date hides its requests, and marking a hidden one's hour closes it" {
  play(() => {
    cast = Cast.without_ann()
    (firm, yuri) = (cast.firm, add_candidate(cast.sam, "Yuri"))
    firm.cy.set_free([15])
    firm.confirm(firm.run_by(cast.sam).plan(yuri, [firm.coding], hour: 15))
    firm.ask(firm.zoe, firm.cy, 10)
    events = firm.history_of(firm.zoe)

    firm.cy.decline(:date)
    expect firm.cy.requests() == []
    for is_free in [true, false] { firm.cy.set_free([10], is_free: is_free) }
    expect firm.cy.requests() == [] and firm.history_of(firm.zoe) == events
    expect firm.help_for(firm.zoe) == "1: Cy 10*, Di 10*, Di 11"
  })
}

test "an interview that has begun hides the requests that needed it to move" {
  play(() => {
    (firm, ed) = (Company.with_short_day(), Member("Ed"))
    firm.qualify(ed, firm.design)
    firm.ann.set_free([11], is_free: false)
    firm.bo.decline(:hour)
    expect firm.help_for(firm.zoe) == "1: Ed 11*, Ann 11, Cy 11"
    for member in [ed, firm.ann, firm.cy] { firm.ask(firm.zoe, member, 11) }
    firm.qualify(firm.ann, firm.design)
    wait(25h)
    expect firm.asked_for(firm.zoe) == "Ed 11" and firm.help_for(firm.zoe) == "1: Ed 11*"
  })
}

test "of two answers at once, just one counts" {
  play(() => {
    firm = Cast.without_ann().firm
    firm.ask(firm.zoe, firm.cy, 10)
    first_is_free = each(true, false)
    accepted = tasks.map([first_is_free, not first_is_free], is_free => {
      firm.cy.answer(10, is_free) catch _ { return none }
      some(is_free)
    })

    [is_free] = accepted.filter_map(it => it) else panic("one is refused")
    expect free_hours_of(firm.cy).has(march(2, 10)) == is_free
    expect firm.history_of(firm.zoe).count(it => it.starts_with("Cy")) == 1
  })
}
