// Everyone does things at random while the clock runs through the candidates' days. This looks for
// bad combinations, such as changing a day that's half repaired.
import calls { Seen }
import random
import time
import server/scenarios { wait }
import ../share/plans { Plan }
import ./agendas
import ./assignments { Scope }
import ./candidates { add_candidate }
import ./company { Company, Member }
import ./days { SubjectIds }
import ./hours { march }
import ./main { play }
import ./subjects

type Deed = free | unfree | qualify | plan | decline | change | cancel | take_off | let_time_pass

data Step { deed: Deed, member: Member, hour: time.Hour, subject_ids: SubjectIds, scope: Scope }

test "whatever happens, a fresh proposal can be confirmed, and nobody is booked twice"
    with scenarios {
  set_time_limit(5m)
  seed = each(0..24)
  play(() => {
    var rng = random.new(seed)
    firm = Company()
    members = [copy firm.ann, copy firm.bo, copy firm.cy, Member("Di")]
    candidate_ids = [copy firm.zoe, add_candidate(firm.rita, "Yuri")]
    var topics: List<Text> = [
      firm.coding,
      firm.design,
      firm.rita.send(Server.subjects.add("Values")),
    ]
    for member in members {
      member.set_free([10, 11, 12, 13, 14], day: 1)
      for id in topics { firm.qualify(member, id, can_cover: rng.below(4) > 0) }
    }

    for _ in 0..40 {
      rng.shuffle(edit topics)
      candidate_id = candidate_ids[rng.below(2)]
      step = Step {
        deed: Deed.all[rng.below(Deed.all.size)],
        member: copy members[rng.below(4)],
        hour: 10 + rng.below(3),
        subject_ids: copy topics[rng.below(3)..],
        scope: Scope.all[rng.below(3)],
      }

      // A broken rule or a panic would be another kind of failure.
      perform(firm, candidate_id, step) catch e { expect e.kind is :invalid }
      if plans_of(firm, candidate_id).first_where(it => not it.proposals.is_empty()) is some(plan)
          and rng.below(3) > 0 {
        firm.confirm(plan)
      }

      for member in members { check_diary(member) }
    }
  })
}

fn plans_of(firm: Company, candidate_id: Str) -> List<Plan> {
  firm.rita.send(Server.agendas.for_candidate(candidate_id))
}

fn perform(firm: Company, candidate_id: Str, step: Step) {
  Step { member, hour, subject_ids, .. } = step
  adding = Server.days.add(candidate_id, march(1, hour), subject_ids)
  plans = plans_of(firm, candidate_id)
  latest = plans.first() else {
    _ = firm.rita.send(adding)
    return
  }

  seen = Seen.of(latest.agenda)
  match step.deed {
    :free | :unfree => member.set_free([hour], is_free: step.deed is :free, day: 1)
    :qualify => firm.qualify(member, subject_ids[0], can_cover: hour > 10)
    :plan => _ = firm.rita.send(adding)
    :decline => if not member.upcoming().is_empty() { member.decline(step.scope) }
    :change => firm.rita.send(Server.days.change(seen, march(1, hour), subject_ids))
    :cancel => firm.rita.send(Server.days.cancel(seen))
    :take_off => firm.rita.send(Server.days.take_off(seen, member.id))
    :let_time_pass => wait(35m)
  }
}

fn check_diary(member: Member) {
  diary = member.client.send(Server.assignments.mine())
  all = diary.upcoming + diary.recent
  expect Set.of(all.map(it => it.candidate.name)).size == all.size
  expect Set.of(all.map(it => it.assignment.slot.hour)).size == all.size
}
