// Everyone does things at random while the clock runs through the candidates' days, and the server
// is compared with model.tests after each step. This looks for bad combinations, such as changing a
// day that's half repaired.
import calls { Seen }
import random
import time
import server/scenarios { wait }
import ../share/plans { Plan, Seat }
import ./account { address_of }
import ./agendas
import ./assignments { Scope }
import ./candidates { add_candidate, set_address }
import ./company { Company, march, Member }
import ./confirming
import ./cover { Cover }
import ./days { SubjectIds }
import ./history
import ./main { play }
import ./model { Model, Place, Places, subjects_of, Visit }
import ./openings
import ./subjects

type Deed =
  | free
  | unfree
  | qualify
  | plan
  | decline
  | change
  | resave
  | cancel
  | take_off
  | let_time_pass

data Step {
  deed: Deed,
  candidate_id: Text,
  member: Member,
  hour: time.Hour,
  subject_ids: SubjectIds,
  scope: Scope,
}

test "whatever happens, the server accepts, saves and proposes what a plain model does"
    with scenarios {
  set_time_limit(5m)
  seed = each(0..24)
  play(() => run_morning(seed, is_short_of_hours: false))
}

test "whoever is asked and however they answer, the lists and requests are a plain model's"
    with scenarios {
  set_time_limit(5m)
  seed = each(0..24)
  play(() => run_morning(seed, is_short_of_hours: true))
}

test "whichever subject goes last, and whenever that changes, the server does what the model does"
    with scenarios {
  set_time_limit(5m)
  seed = each(0..32)
  play(() => run_morning(seed, is_short_of_hours: seed % 2 == 1, has_last_subject: true))
}

test "whichever colleagues are the candidates, the server does what the model does" with scenarios {
  set_time_limit(5m)
  seed = each(0..24)
  play(() => run_morning(seed, is_short_of_hours: seed % 2 == 1, has_applicants: true))
}

fn run_morning(
  seed: Int,
  is_short_of_hours: Bool,
  has_last_subject: Bool = false,
  has_applicants: Bool = false,
) {
  var rng = random.new(seed)
  firm = Company()
  members: List<Member> = [copy firm.ann, copy firm.bo, copy firm.cy, Member("Di"), Member("Ed")]
  candidate_ids = [copy firm.zoe, add_candidate(firm.rita, "Yuri")]
  var topics: List<Text> = [firm.coding, firm.design]
  for name in ["Values", "Writing"] { topics.push(firm.rita.send(Server.subjects.add(name))) }
  var office = Model { people: members.map(it => it.id) }
  for member in members {
    var marked: List<time.Hour> = [10, 11, 12, 13, 14]
    if is_short_of_hours { marked = [10 + rng.below(5)] }
    member.set_free(marked, day: 1)
    for hour in marked { office.set_free(member.id, hour, true) }
    for id in topics {
      can_cover = rng.below(4) > seed % 3  // so that some companies are short of people
      firm.qualify(member, id, can_cover)
      office.qualify(member.id, id, can_cover)
    }
  }

  for _ in 0..45 {
    rng.shuffle(edit topics)
    step = Step {
      deed: Deed.all[rng.below(Deed.all.size)],
      candidate_id: candidate_ids[rng.below(2)],
      member: copy members[rng.below(5)],
      hour: 10 + rng.below(3),
      subject_ids: copy topics[rng.below(4)..],
      scope: Scope.all[rng.below(3)],
    }

    perform(firm, edit office, step)
    if has_last_subject and rng.below(3) == 0 {
      (id, goes_last) = (topics[rng.below(4)], rng.below(4) > 0)
      firm.set_last(id, goes_last)
      office.set_last(id, goes_last)
    }

    if has_applicants and rng.below(3) == 0 {
      (id, colleague) = (candidate_ids[rng.below(2)], members.get(rng.below(6)))
      expect is_accepted(() => set_address(firm.rita, id, colleague?.name else id))
        == office.set_address(id, colleague?.id)
    }

    for id in candidate_ids { check_plans(firm, office, id) }
    if is_short_of_hours { ask_and_answer(firm, edit office, members, step, edit rng) }
    for id in candidate_ids { check_cover(firm, office, members, id) }
    if step.deed is :plan | :change { check_openings(firm, office, step) }
    if rng.below(2) == 0 { adjust_and_confirm(firm, edit office, step) }
    if plans_of(firm, step.candidate_id).first_where(it => not it.proposals.is_empty())
          is some(plan)
        and rng.below(3) > 0 {
      firm.confirm(plan)
      expect office.confirm(index_of(office, plan), places(plan.proposals[0]))
    }

    for member in members { check_diary(office, member) }
    if has_applicants {
      for id in candidate_ids { check_nobody_interviews_on_their_own_day(firm, members, id) }
    }
  }
}

// This doesn't go by the model, or by the saved link.
fn check_nobody_interviews_on_their_own_day(firm: Company, members: [Member], candidate_id: Str) {
  address: Text = "{firm.rita.send(Server.candidates.one(candidate_id)).details.email}"
  colleague = members.first_where(it => address_of(it.name) == address) else return
  booked = colleague.upcoming().filter(it => not it.has_begun).map(it => it.assignment.slot.hour)
  for Plan { agenda, .. } in plans_of(firm, candidate_id) {
    expect not booked.any(hour => agenda.start.hour <= hour < agenda.start.hour + agenda.seats.size)
  }
}

fn plans_of(firm: Company, candidate_id: Str) -> List<Plan> {
  firm.rita.send(Server.agendas.for_candidate(candidate_id))
}

fn index_of(office: Model, plan: Plan) -> Int {
  office.visits.find_where(
    it => it.candidate_id == plan.candidate_id and it.hour == plan.agenda.start.hour
  ) else panic("the model has no such day")
}

fn places(seats: [Seat]) -> Places {
  seats.map(seat => Place { subject_id: seat.subject_id, person_id: seat.interviewer?.id })
}

fn new_visit(step: Step, hour: Int) -> Visit {
  Visit {
    candidate_id: step.candidate_id,
    hour,
    places: step.subject_ids.map(subject_id => Place { subject_id }),
  }
}

// A broken rule or a panic would be another kind of failure.
fn is_accepted(call: fn() fails calls.CallError) -> Bool {
  call() catch e {
    expect e.kind is :invalid
    return false
  }

  true
}

// Takes a step on both the server and the model, which have to agree on whether it's allowed.
fn perform(firm: Company, edit office: Model, step: Step) {
  Step { candidate_id, hour, subject_ids, .. } = step
  (rita, member) = (firm.rita, step.member)
  sent = plans_of(firm, candidate_id)
  latest = sent.first() else return add_day(firm, edit office, step)
  (seen, index) = (Seen.of(latest.agenda), index_of(office, latest))
  match step.deed {
    :free | :unfree => {
      is_free = step.deed is :free
      expect is_accepted(() => member.set_free([hour], is_free, day: 1))
        == office.set_free(member.id, hour, is_free)
    }
    :qualify => {
      firm.qualify(member, subject_ids[0], can_cover: hour > 10)
      office.qualify(member.id, subject_ids[0], can_cover: hour > 10)
    }
    :plan => add_day(firm, edit office, step)
    :decline => if member.upcoming().first() is some(next) {
      declined = office.visits.find_where(
        it => it.hour_of(member.id) == Int(next.assignment.slot.hour)
      ) else panic("the model has no such interview")
      expect is_accepted(() => member.decline(step.scope))
        == office.decline(declined, member.id, step.scope)
    }
    :change => change_day(firm, edit office, latest, step)
    :resave => {
      (start, same) = (latest.agenda.start, latest.agenda.seats.map(it => it.subject_id).reversed())
      events = rita.send(Server.history.for_candidate(candidate_id))
      expect is_accepted(() => rita.send(Server.days.change(seen, start, same, [])))
        == office.change(index, start.hour, same)
      expect rita.send(Server.history.for_candidate(candidate_id)) == events
    }
    :cancel => expect is_accepted(() => rita.send(Server.days.cancel(seen))) == office.cancel(index)
    :take_off => expect is_accepted(() => rita.send(Server.days.take_off(seen, member.id)))
      == office.take_off(index, member.id)
    :let_time_pass => {
      wait(35m)
      office.minute += 35
    }
  }
}

// First it's tried without naming each of those whom it would release.
fn change_day(firm: Company, edit office: Model, plan: Plan, step: Step) {
  (seen, start, index) = (Seen.of(plan.agenda), march(1, step.hour), index_of(office, plan))
  named = office.released(index, step.hour, step.subject_ids)
  for left_out in named {
    hasty = Server.days.change(seen, start, step.subject_ids, named.filter(it => it != left_out))
    expect not is_accepted(() => firm.rita.send(hasty))
  }

  is_allowed = office.change(index, step.hour, step.subject_ids)
  asking = Server.days.releases(plan.agenda.id, start, step.subject_ids)
  expect is_accepted(() => {
    sent = firm.rita.send(asking)
    expect sent.map(it => it.id) == named
  }) == is_allowed

  saving = Server.days.change(seen, start, step.subject_ids, named)
  expect is_accepted(() => firm.rita.send(saving)) == is_allowed
}

// Turns a proposal around, or gives one of its seats to the step's member, who may not be free.
fn adjust_and_confirm(firm: Company, edit office: Model, step: Step) {
  plan =
    plans_of(firm, step.candidate_id).first_where(it => not it.proposals.is_empty()) else return
  var seats = copy plan.proposals[0]
  position = step.subject_ids.size % seats.size
  if step.hour == 10 {
    seats.reverse()
  } else {
    seats[position] = step.member.taking(seats[position].subject_id)
  }

  is_allowed = office.confirm(index_of(office, plan), places(seats))
  expect (plan.objection(seats) is none) == is_allowed
  confirmation = Server.confirming.confirm(Seen.of(plan.agenda), seats)
  expect is_accepted(() => firm.rita.send(confirmation)) == is_allowed
}

fn add_day(firm: Company, edit office: Model, step: Step) {
  adding = Server.days.add(step.candidate_id, march(1, step.hour), step.subject_ids)
  expect is_accepted(() => { _ = firm.rita.send(adding) })
    == office.plan(new_visit(step, step.hour))
}

fn check_plans(firm: Company, office: Model, candidate_id: Str) {
  sent = plans_of(firm, candidate_id)
  hours = office.visits.filter(it => it.candidate_id == candidate_id).map(it => it.hour)
  expect sent.map(it => Int(it.agenda.start.hour)) == hours.sorted().reversed()
  for plan in sent {
    index = index_of(office, plan)
    (visit, valid) = (office.visits[index], office.confirmable(index))
    expect places(plan.agenda.seats) == visit.places
      and plan.agenda.is_confirmed == visit.is_confirmed
      and plan.last_subject_id == office.closing_subject(visit)

    // There's a proposal for each order that works, so a day with none couldn't have had one.
    proposed = plan.proposals.map(seats => places(seats))
    expect proposed.all(it => valid.has(it))
    expect Set.of(proposed.map(it => subjects_of(it))) == Set.of(valid.map(it => subjects_of(it)))
    expect proposed.first().map(it => visit.disturbed_by(it))
      == valid.map(it => visit.disturbed_by(it)).min()
  }
}

// The suggested hours, both for a new day and for changing the candidate's latest.
fn check_openings(firm: Company, office: Model, step: Step) {
  expect suggested(firm, step, none) == working_hours(office, hour => new_visit(step, hour))
  if plans_of(firm, step.candidate_id).first() is some(latest) and latest.settled == 0 {
    visit = office.visits[index_of(office, latest)]
    expect suggested(firm, step, latest.agenda.id) == working_hours(
      office.without(visit),
      hour => visit.changed(hour, step.subject_ids, office.goes_last),
    )
  }
}

// The week that's asked about ends today, which is the model's one date.
fn suggested(firm: Company, step: Step, day_id: Text?) -> List<Int> {
  first_date = time.Date { year: 2027, month: 2, day: 23 }
  firm.rita.send(Server.openings.find(step.candidate_id, day_id, first_date, step.subject_ids))
    .map(it => Int(it.hour))
}

fn working_hours(office: Model, visit_from: fn(Int) -> Visit) -> List<Int> {
  var found = List<Int>()
  for hour in 7..20 {
    visit = visit_from(hour)
    if office.has_room_for(visit) and not office.lineups(visit).is_empty() { found.push(hour) }
  }

  found
}

fn check_diary(office: Model, member: Member) {
  expect member.requests().map(it => Int(it.hour)) == office.asked_of(member.id)
  diary = member.client.send(Server.assignments.mine())
  all = diary.recent.reversed() + diary.upcoming
  expect Set.of(all.map(it => it.candidate.name)).size == all.size
  expect Set.of(all.map(it => it.assignment.slot.hour)).size == all.size
  expect all.map(it => Int(it.assignment.slot.hour))
    == office.visits.filter_map(it => it.hour_of(member.id)).sorted()
}

// ## Asking for cover

fn cover_of(firm: Company, plan: Plan) -> Cover? {
  sent = firm.rita.send(Server.cover.for_candidate(plan.candidate_id))
  sent.first_where(it => it.day_id == plan.agenda.id)
}

// Rita asks for an hour that's listed and one that may not be, and then someone may answer.
fn ask_and_answer(
  firm: Company,
  edit office: Model,
  members: [Member],
  step: Step,
  edit rng: random.Rng,
) {
  for plan in plans_of(firm, step.candidate_id) {
    listed = cover_of(firm, plan)?.help.helpers else []
    var wanted: List<(Text, time.Hour)> = [(step.member.id, step.hour)]
    if listed.get(rng.below(listed.size + 1)) is some(it) {
      wanted.push((it.person.id, it.slot.hour))
    }

    for (id, hour) in wanted {
      expect is_accepted(() => firm.rita.send(Server.cover.ask(plan.agenda.id, id, march(1, hour))))
        == office.ask(index_of(office, plan), (id, Int(hour)))
    }
  }

  for member in members {
    if rng.below(3) > 0 { continue }
    (hour, is_free) = (member.requests().last()?.hour else step.hour, rng.below(4) > 0)
    helped = plans_of(firm, step.candidate_id).filter_map(plan => {
      help = try cover_of(firm, plan)?.help
      is_listed = help.helpers.any(it => it.person.id == member.id and it.slot.hour == hour)
      if is_listed { some((copy plan, try help.shortfall)) } else { none }
    })

    is_answered = office.answer(member.id, hour, is_free)
    expect is_accepted(() => member.answer(hour, is_free, day: 1)) == is_answered
    if not (is_answered and is_free) { continue }

    // This doesn't go by the model.
    for (plan, shortfall) in helped {
      expect cover_of(firm, plan)?.help.shortfall == shortfall - 1
      later = plans_of(firm, step.candidate_id).first_where(it => it.agenda.id == plan.agenda.id)
      expect later?.proposals.is_empty() == (shortfall > 1)
    }
  }
}

fn check_cover(firm: Company, office: Model, members: [Member], candidate_id: Str) {
  for plan in plans_of(firm, candidate_id) {
    (index, found) = (index_of(office, plan), cover_of(firm, plan))
    expect (found is not none) == office.is_open(index)
    sent = found else continue
    expect sent.asked.map(it => (it.person.id, Int(it.slot.hour))).sorted()
      == office.waiting(index).sorted()

    expected = office.help(index)
    expect sent.help.shortfall.map(it => Int(it)) == expected.map(it => it.0)
    var ranks = List<(Bool, Int, Int, Text)>()
    for (id, hour), moves_nobody in expected.map(it => it.1) else Map() {
      name = members.first_where(it => it.id == id)?.name else panic("not a colleague")
      ranks.push((not moves_nobody, office.other_interviews(index, id), hour, name))
    }

    expect sent.help.helpers.map(
      it => (not it.moves_nobody, it.workload, Int(it.slot.hour), it.person.name)
    ) == ranks.sorted()
  }
}
