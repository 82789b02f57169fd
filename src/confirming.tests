import tasks
import server/scenarios { kill, start, wait }
import ./candidates { add_candidate }
import ./company { Company, march }
import ./hours
import ./main { play }

with scenarios

test "a proposal fits people's hours, and is confirmed once, even across a restart" {
  play(() => {
    firm = Company()
    firm.ann.set_free([10], is_free: false)
    plan = firm.plan_short_day(firm.zoe)
    expect plan.stage is :to_confirm and plan.proposals.size == 1

    same_call = firm.rita.with_header("idempotency-key", "k1")
    confirming = Server.confirming.confirm(Seen.of(plan.agenda), plan.proposals[0])
    same_call.send(confirming)
    kill()
    start([])
    same_call.send(confirming)
    expect firm.rita.send(confirming) fails e and e.code == "changed_elsewhere"
    expect firm.lineup(firm.zoe) == "Design: Bo, Coding: Ann"
    expect firm.latest(firm.zoe).stage is :confirmed
  })
}

type Mishap = withdraws_hour | is_booked | is_unqualified | is_too_late

test "a proposal can't be confirmed once one of its interviewers isn't available" {
  play(() => {
    firm = Company()
    plan = firm.plan_short_day(firm.zoe)
    var message: Text = "Ann is no longer free on Tue, Mar 2 at 10 AM."
    match each(Mishap.withdraws_hour, :is_booked, :is_unqualified, :is_too_late) {
      :withdraws_hour => firm.ann.set_free([10], is_free: false)
      :is_booked => firm.confirm(firm.plan_short_day(add_candidate(firm.rita, "Yuri")))
      :is_unqualified => {
        firm.qualify(firm.ann, firm.coding, can_cover: false)
        message = "Ann doesn't cover Coding."
      }
      :is_too_late => {
        wait(25h)
        message = "Tue, Mar 2 at 10 AM has already passed."
      }
    }

    expect firm.confirm(plan) fails e and e.message == message
    expect not firm.latest(firm.zoe).agenda.is_confirmed
  })
}

test "of three days that race for the same people, exactly one is confirmed" {
  play(() => {
    firm = Company()
    plans = ["Vi", "Wes", "Yuri"].map(name => firm.plan_short_day(add_candidate(firm.rita, name)))
    confirmations =
      plans.map(plan => Server.confirming.confirm(Seen.of(plan.agenda), plan.proposals[0]))
    simulate(only: [], () => {
      replies = tasks.map_index(3, i => firm.rita.post_call(confirmations[i]))
      expect replies.map(reply => reply.status()).sorted() == [200, 400, 400]
    })
  })
}

test "of a confirmation and the withdrawal of one of its hours, exactly one succeeds" {
  play(() => {
    firm = Company()
    plan = firm.plan_short_day(firm.zoe)
    simulate(only: [], () => {
      replies = tasks.map_index(2, i => if i == 0 {
        firm.rita.post_call(Server.confirming.confirm(Seen.of(plan.agenda), plan.proposals[0]))
      } else {
        firm.ann.client.post_call(Server.hours.set_free([march(2, 10)], false))
      })

      expect replies.map(reply => reply.status()).sorted() == [200, 400]
      (is_confirmed, week) =
        (replies[0].status() == 200, firm.ann.client.send(Server.hours.week(none)))
      expect week.booked.has(march(2, 10)) == is_confirmed
      expect week.free.has(march(2, 10)) == is_confirmed
    })
  })
}

test "of two days that race to bring a candidate the same people, exactly one is confirmed" {
  play(() => {
    firm = Company()
    for member in [firm.ann, firm.bo] { member.set_free([10, 11], day: 3) }
    confirmations = [2, 3]
      .map(day => firm.plan_short_day(firm.zoe, day))
      .map(plan => Server.confirming.confirm(Seen.of(plan.agenda), plan.proposals[0]))
    simulate(only: [], () => {
      replies = tasks.map_index(2, i => firm.rita.post_call(confirmations[i]))
      expect replies.map(reply => reply.status()).sorted() == [200, 400]
      expect firm.ann.upcoming().size == 1
    })
  })
}

test "a lineup that's made by hand follows the same rules" {
  play(() => {
    firm = Company()
    firm.qualify(firm.ann, firm.design)
    firm.cy.set_free([11])
    seen = Seen.of(firm.plan_short_day(firm.zoe).agenda)
    Company { ann, bo, cy, coding, design, .. } = firm
    mistakes: List<(List<Seat>, Text)> = [
      ([ann.taking(coding)], "covered exactly once"),
      ([ann.taking(coding), cy.taking(coding)], "covered exactly once"),
      ([ann.taking(coding), bo.taking(design), cy.taking(coding)], "covered exactly once"),
      (
        [ann.taking(coding), Seat { ..bo.taking(design), interviewer: none }],
        "covered exactly once",
      ),
      ([ann.taking(coding), ann.taking(design)], "the same candidate twice"),
      ([ann.taking(coding), cy.taking(design)], "Cy doesn't cover Design"),
    ]

    for (seats, words) in mistakes {
      expect firm.rita.send(Server.confirming.confirm(seen, seats)) fails e
        and e.message.contains(words)
    }

    valid = Server.confirming.confirm(seen, [ann.taking(design), cy.taking(coding)])
    expect ann.client.send(valid) fails e and e.kind is :forbidden
    firm.rita.send(valid)
  })
}

test "nobody meets a candidate again on a second day" {
  play(() => {
    firm = Company()
    first = firm.plan_short_day(firm.zoe)
    for member in [firm.ann, firm.bo] { member.set_free([10, 11], day: 3) }
    second = firm.plan_short_day(firm.zoe, day: 3)
    firm.confirm(first)
    expect firm.confirm(second) fails e
      and e.message == "Ann interviews this candidate on another day."
    expect firm.latest(firm.zoe).stage is :no_lineup
  })
}
