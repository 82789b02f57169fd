// A day as recruiters see it, with what the planner proposes for it.
import server/backend { Now, User }
import ../share/plans { Agenda, Option, Plan, Seat, Stage }
import ../share/slots { Slot }
import ./access
import ./account
import ./availability
import ./day { Day, Interview }
import ./office
import ./planner { Lineup, Offer }
import ./state { State }
import ./subjects

// A candidate's days, with the latest first.
export query for_candidate(user: User, db: State, now: Now, id: Text) -> List<Plan> {
  _ = access.candidate(db, access.recruiter(user), id)
  current = office.slot_at(db, now)
  var found = List<Plan>()
  for row in db.days.all_with_key(it => it.candidate, id) {
    found.push(plan(db, row.key(), row.value(), current))
  }

  found.sorted_by(it => it.agenda.start).reversed()
}

fn plan(db: State, id: Str, day: Day, now: Slot) -> Plan {
  offers = offers_if_open(db, id, day, now)
  lineups = proposals(day, offers)
  Plan {
    candidate_id: day.candidate_id,
    agenda: agenda(db, id, day),
    stage: stage(day, now, has_proposal: not lineups.is_empty()),
    settled: day.settled_count(now),
    proposals: lineups.map(lineup => seats(db, lineup)),
    options: offers.map(offer => Option {
      position: offer.position,
      subject_id: offer.subject_id,
      person: account.colleague(db, offer.person_id),
      workload: offer.workload,
    }),
  }
}

pub fn stage_of(db: State, id: Str, day: Day, now: Slot) -> Stage {
  stage(day, now, has_proposal: not proposals(day, offers_if_open(db, id, day, now)).is_empty())
}

fn offers_if_open(db: State, id: Str, day: Day, now: Slot) -> List<Offer> {
  if not day.has_gaps() or day.has_missed_an_interview(now) { return [] }
  availability.offers(db, id, day, now)
}

fn proposals(day: Day, offers: [Offer]) -> List<Lineup> {
  if not day.has_gaps() { return [] }
  if day.is_confirmed { return planner.repairs(day.interviews, offers) }
  planner.arrangements(day.interviews, offers)
}

pub fn agenda(db: State, id: Str, day: Day) -> Agenda {
  Agenda { id, start: day.start, seats: seats(db, day.interviews), is_confirmed: day.is_confirmed }
}

fn seats(db: State, interviews: [Interview]) -> List<Seat> {
  interviews.map(interview => Seat {
    subject_id: interview.subject_id,
    subject: subjects.saved(db, interview.subject_id).name,
    hue: subjects.saved(db, interview.subject_id).hue,
    interviewer: interview.interviewer_id.map(id => account.colleague(db, id)),
  })
}

fn stage(day: Day, now: Slot, has_proposal: Bool) -> Stage {
  if day.has_missed_an_interview(now) { return :missed }
  if not day.has_gaps() {
    return if day.slot(day.interviews.size - 1) < now { :finished } else { :confirmed }
  }

  open_stage(day.is_confirmed, has_proposal)
}

table open_stage(is_confirmed: Bool, has_proposal: Bool) -> Stage {
  false | true  => :to_confirm
  false | false => :no_lineup
  true  | true  => :to_repair
  true  | false => :no_repair
}
