// A colleague who applies for another job here, and so is a candidate too.
import calls { Edit, Seen }
import test_tabs { css, role }
import time
import server/scenarios { stored_rows, TestClient }
import ../share/plans { Plan, Seat }
import ../share/slots { Slot }
import ./candidates { add_candidate, Details, details_of }
import ./company { Company, summary }
import ./confirming
import ./cover { help_for }
import ./days { SubjectIds }
import ./endings { Panel }
import ./hours { march }
import ./main { play }
import ./openings
import ./people { invited }

with scenarios

fn plan_day(
  firm: Company,
  candidate_id: Str,
  hour: time.Hour,
  subject_ids: SubjectIds,
) -> ignorable Plan {
  _ = firm.rita.send(Server.days.add(candidate_id, march(2, hour), subject_ids))
  firm.latest(candidate_id)
}

fn change_day(firm: Company, candidate_id: Str, hour: time.Hour, subject_ids: SubjectIds) {
  seen = Seen.of(firm.latest(candidate_id).agenda)
  firm.rita.send(Server.days.change(seen, march(2, hour), subject_ids))
}

fn suggested(firm: Company, candidate_id: Str, subject_id: Str) -> List<Slot> {
  firm.rita.send(Server.openings.find(candidate_id, none, march(2, 0).date, [subject_id]))
}

// Gives a candidate the address that goes with a name.
pub fn set_address(recruiter: TestClient, candidate_id: Str, name: Str) {
  saved = recruiter.send(Server.candidates.one(candidate_id)).details
  edited = Details { ..saved, email: details_of(name).email }
  _ = recruiter.send(Server.candidates.update(candidate_id, Edit.of(saved, edited)))
}

fn link_count() -> Int { stored_rows("applicants").size }

test "the link comes and goes with the address, whichever of the two has it first" {
  play(() => {
    rita = invited("Rita", :recruiter).0
    di = add_candidate(rita, "Di")
    expect link_count() == 0
    rita.send(Server.people.invite("Di", "DI@Example.com", :interviewer))
    expect link_count() == 1

    // She's still only invited.
    for (name, count) in [("Ed", 0), ("Rita", 1), ("Di", 1)] {
      set_address(rita, di, name)
      expect link_count() == count
    }

    if each(true, false) {
      invitation = rita.send(Server.people.list()).first_where(it => it.is_invited)
      rita.send(Server.people.withdraw(invitation?.id else ""))
    } else {
      rita.send(Server.candidates.delete(Seen.of(rita.send(Server.candidates.one(di)))))
    }

    expect link_count() == 0
  })
}

test "a colleague isn't offered, listed or confirmed as her own interviewer" with test_tabs {
  play(() => {
    firm = Panel.without_a_day().firm
    tab = firm.rita.open_tab("/candidates")
    tab.click("New candidate")
    tab.type(role(:field, "Name"), "Ann Lee")
    tab.type(role(:field, "Email"), "ANN@EXAMPLE.COM")
    tab.click("Add candidate")
    ann = copy firm.rita.send(Server.candidates.list())[0].profile.id
    expect firm.add_day(ann).stage is :no_lineup
    expect help_for(firm, ann) == "1: Cy 10, Cy 11"
    expect firm.open(ann).texts(css(".shortage .cell")) == ["Nobody", "Nobody", "Bo", "Bo"]

    firm.cy.set_free([10])
    plan = firm.latest(ann)
    expect plan.proposals.map(seats => summary(seats)) == ["Coding: Cy, Design: Bo"]
    herself: List<Seat> = [firm.ann.taking(firm.coding), firm.bo.taking(firm.design)]
    expect firm.rita.send(Server.confirming.confirm(Seen.of(plan.agenda), herself)) fails e
      and e.message == "Ann is a candidate on Tue, Mar 2 at 10 AM."
    expect firm.ann.upcoming().is_empty()
  })
}

test "her own day and her interviews keep out of each other's hours" {
  play(() => {
    firm = Panel.without_a_day().firm
    (ann, yuri) = (add_candidate(firm.rita, "Ann"), add_candidate(firm.rita, "Yuri"))
    own_day = plan_day(firm, ann, 10, [firm.design])
    expect suggested(firm, yuri, firm.coding) == [march(2, 11), march(2, 12)]

    firm.rita.send(Server.days.cancel(Seen.of(own_day.agenda)))
    firm.confirm(plan_day(firm, yuri, 10, [firm.coding]))
    expect suggested(firm, ann, firm.design) == [march(2, 11), march(2, 12)]
    refusal = "This candidate is booked as an interviewer on Tue, Mar 2 at 10 AM."
    expect plan_day(firm, ann, 10, [firm.design]) fails e and e.message == refusal
    plan_day(firm, ann, 11, [firm.design])
    expect change_day(firm, ann, 10, [firm.design]) fails e and e.message == refusal
  })
}

test "a candidate isn't given the address of someone who interviews during their day" {
  play(() => {
    firm = Panel.without_a_day().firm
    firm.confirm(plan_day(firm, firm.zoe, 10, [firm.coding]))
    expect set_address(firm.rita, firm.zoe, "Ann") fails e
      and e.message
        == "That's the address of a colleague who interviews on Tue, Mar 2 at 10 AM, "
          + "during this candidate's day."
    expect firm.rita.send(Server.candidates.one(firm.zoe)).details == details_of("Zoe")

    firm.rita.send(Server.days.take_off(Seen.of(firm.latest(firm.zoe).agenda), firm.ann.id))
    set_address(firm.rita, firm.zoe, "Ann")
  })
}
