// A colleague who applies for another job here, and so is a candidate too.
import calls { Edit, Seen }
import tasks
import test_tabs { css, role }
import time
import server/members
import server/saved_state
import server/scenarios { kill, start, stored_rows, wait }
import ../share/plans { Seat }
import ./account { address_of }
import ./agendas
import ./candidates { add_candidate, Details, details_of, set_address }
import ./company { Company, march, Member, Panel }
import ./confirming
import ./days
import ./main { play, serve, test_settings }
import ./people { invited }

with scenarios

fn link_count() -> Int { stored_rows("applicants").size }

test "the link comes and goes with the address, whichever of the two has it first" {
  play(() => {
    rita = invited("Rita", :recruiter).0
    di = add_candidate(rita, "Di")
    expect link_count() == 0
    rita.send(Server.people.invite("Di", "DI@Example.com", :interviewer))
    expect link_count() == 1

    // She's still only invited.
    for (name, count) in [("Ed", 0), ("admin", 1), ("Rita", 1), ("Di", 1)] {
      set_address(rita, di, name)
      expect link_count() == count
    }

    if each(true, false) {
      invitation = rita.send(Server.people.list()).first_where(it => it.is_invited)
      rita.send(Server.people.withdraw(invitation?.id else ""))
    } else {
      rita.send(Server.candidates.delete(Seen.of(rita.send(Server.candidates.one(di)))))
    }

    expect link_count() == 0
  })
}

test "a colleague isn't offered, listed or confirmed as her own interviewer" with test_tabs {
  play(() => {
    firm = Panel().firm
    tab = firm.rita.open_tab("/candidates")
    tab.click("New candidate")
    tab.type(role(:field, "Name"), "Ann Lee")
    tab.type(role(:field, "Email"), "ANN@EXAMPLE.COM")
    tab.click("Add candidate")
    ann = copy firm.rita.send(Server.candidates.list())[0].profile.id
    expect firm.plan_short_day(ann).stage is :no_lineup
    expect firm.help_for(ann) == "1: Cy 10, Cy 11"
    expect firm.open(ann).texts(css(".shortage .cell")) == ["Nobody", "Nobody", "Bo", "Bo"]

    firm.cy.set_free([10])
    plan = firm.latest(ann)
    expect firm.proposals(ann) == ["Coding: Cy, Design: Bo"]
    herself: List<Seat> = [firm.ann.taking(firm.coding), firm.bo.taking(firm.design)]
    expect firm.rita.send(Server.confirming.confirm(Seen.of(plan.agenda), herself)) fails e
      and e.message == "Ann is a candidate on Tue, Mar 2 at 10 AM."
    expect firm.ann.upcoming().is_empty()
  })
}

test "her own day and her interviews keep out of each other's hours" {
  play(() => {
    firm = Panel().firm
    (ann, yuri) = (add_candidate(firm.rita, "Ann"), add_candidate(firm.rita, "Yuri"))
    firm.plan(ann, [firm.design])
    expect firm.suggested(yuri, [firm.coding]) == [march(2, 11), march(2, 12)]

    firm.cancel(ann)
    firm.confirm(firm.plan(yuri, [firm.coding]))
    expect firm.suggested(ann, [firm.design]) == [march(2, 11), march(2, 12)]
    refusal = "This candidate is booked as an interviewer on Tue, Mar 2 at 10 AM."
    expect firm.plan(ann, [firm.design]) fails e and e.message == refusal
    firm.plan(ann, [firm.design], hour: 11)
    expect firm.change(ann, [firm.design]) fails e and e.message == refusal
  })
}

test "a candidate who is then invited is kept from her own hours, for as long as she's linked" {
  play(() => {
    firm = Panel().firm
    candidate_id = add_candidate(firm.rita, "Di")
    firm.plan(candidate_id, [firm.design], hour: 14)
    di = Member("Di")
    firm.qualify(di, firm.coding)
    di.set_free([14, 15])
    expect firm.suggested(firm.zoe, [firm.coding]).map(it => it.hour) == [10, 11, 12, 15]

    if each(true, false) {
      firm.delete(candidate_id)
    } else {
      set_address(firm.rita, candidate_id, "Someone else")
    }

    expect firm.suggested(firm.zoe, [firm.coding]).map(it => it.hour) == [10, 11, 12, 14, 15]
  })
}

test "a candidate isn't given the address of someone who interviews during their day" {
  play(() => {
    firm = Panel().firm
    firm.confirm(firm.plan(firm.zoe, [firm.coding]))
    expect set_address(firm.rita, firm.zoe, "Ann") fails e
      and e.message
        == "That's the address of a colleague who interviews on Tue, Mar 2 at 10 AM, "
          + "during this candidate's day."
    expect firm.rita.send(Server.candidates.one(firm.zoe)).details == details_of("Zoe")

    firm.take_off(firm.zoe, firm.ann)
    set_address(firm.rita, firm.zoe, "Ann")
  })
}

test "a refusal names the earliest hour that hasn't begun" {
  play(() => {
    Panel { firm, manager, .. } = Panel()
    for (name, hour) in [("Xia", time.Hour(12)), ("Yuri", time.Hour(11))] {
      firm.confirm(firm.plan(add_candidate(firm.rita, name), [firm.coding], hour: hour))
    }

    ann = add_candidate(firm.rita, "Ann")
    expect firm.plan(ann, [firm.coding, firm.design, manager]) fails e
      and e.message.contains("11 AM")
    set_address(firm.rita, ann, "Someone else")

    firm.plan(firm.zoe, [firm.design], hour: 12)
    firm.plan(firm.zoe, [firm.design, manager])
    wait(25h)
    for hour in ["11 AM", "12 PM"] {
      expect set_address(firm.rita, firm.zoe, "Ann") fails e and e.message.contains(hour)
      wait(1h)
    }

    set_address(firm.rita, firm.zoe, "Ann")
  })
}

test "a request is hidden while its hour is part of her own day" {
  play(() => {
    firm = Company.with_short_day()
    firm.ann.decline(:date)
    firm.ask(firm.zoe, firm.cy, 10)
    cy = add_candidate(firm.rita, "Cy")
    firm.plan(cy, [firm.design])
    expect firm.help_for(firm.zoe) == "1: Cy 11"
    expect firm.cy.requests() == [] and firm.asked_for(firm.zoe) == ""
    expect firm.cy.answer(10, true) fails e and e.message == "That request is no longer open."

    firm.cancel(cy)
    expect firm.cy.requests() == [march(2, 10)]
  })
}

test "when her day is planned just as she's booked for that hour, only one of them is saved" {
  play(() => {
    firm = Panel().firm
    (ann, sam) = (add_candidate(firm.rita, "Ann"), invited("Sam", :recruiter).0)
    plan = firm.plan(firm.zoe, [firm.coding])
    racing = [
      firm.rita.new_call(Server.confirming.confirm(Seen.of(plan.agenda), plan.proposals[0])),
      sam.new_call(Server.days.add(ann, march(2, 10), [firm.design])),
    ]

    first = each(0, 1)
    replies = tasks.map_index(2, i => racing[(first + i) % 2].send())
    expect replies.map(it => it.status()).sorted() == [200, 400]
    expect firm.ann.upcoming().size + sam.send(Server.agendas.for_candidate(ann)).size == 1
  })
}

// ## What an earlier release saved

// Gives Ann's account Zoe's address behind the app's back, which leaves the two unlinked.
fn change_anns_address() {
  with saved_state.Store = database.open(state.store_options) {
    database.change(rules.no_caller(), (_, tx) => {
      ann = tx.members.by_name(address_of("Ann")) else return
      members.set_name(edit tx, ann.id, address_of("Zoe"), members.allowed_by_app(), database)
    })
  }
}

fn start_with_unlinked_ann() -> u8 {
  change_anns_address() catch _ { return 1 }
  serve()
}

test "a clash that's already saved stays, and holds up no change that doesn't add to it" {
  scenarios.run(start_with_unlinked_ann, settings: test_settings(), () => {
    firm = Panel.with_manager_last().firm
    firm.ann.set_free([13])
    firm.confirm(firm.plan(add_candidate(firm.rita, "Yuri"), [firm.coding], hour: 13))
    kill()
    start([])
    expect link_count() == 1 and firm.latest(firm.zoe).stage is :confirmed

    saved = details_of("Zoe")
    _ = firm.rita.send(Server.candidates.update(firm.zoe, Edit.of(saved, Details {
      ..saved,
      position: "Lead",
    })))

    expect firm.change(firm.zoe, [firm.coding, firm.design], hour: 12) fails e
      and e.message.contains("1 PM")
    firm.change(firm.zoe, [firm.coding, firm.design])
    firm.bo.decline(:date)
    firm.qualify(firm.cy, firm.design)
    firm.cy.set_free([11])
    firm.confirm(firm.latest(firm.zoe))
    expect firm.lineup(firm.zoe) == "Coding: Ann, Design: Cy"
  })
}
