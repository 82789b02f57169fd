// A day as recruiters see it, with what the planner proposes for it.
part proofs/agendas

import server/backend { Now, User }
import ../share/plans { Agenda, Option, Plan, Seat, Stage }
import ../share/slots { Slot }
import ./access
import ./account
import ./availability
import ./day { Day, Interview }
import ./eligibility { can_be_staffed, may_confirm }
import ./endings { Ending }
import ./office
import ./planner { Lineup, Offer }
import ./state { State }
import ./subjects

// A candidate's days, with the latest first.
export query for_candidate(user: User, db: State, now: Now, id: Text) -> List<Plan> {
  claim succeeds == (user.role >= 1 and db.candidates.row(id) is not none)
  claim if succeeds {
    every sent in result {
      db.days.row(sent.agenda.id) is some(day)
        and day.candidate_id == id
        and proposes_rightly(sent, db, day, office.slot_at(db, now))
        and objects_rightly(sent, db, day, office.slot_at(db, now))
    }
  }

  claim every day_id: Text {
    if succeeds and db.days.row(day_id)?.candidate_id == id {
      any sent in result { sent.agenda.id == day_id }
    }
  }

  _ = access.candidate(db, access.recruiter(user), id)
  current = office.slot_at(db, now)
  latest_first = db.days_of_candidate(id).sorted_by(((_, day)) => day.start).reversed()
  latest_first.map(((day_id, day)) => plan(db, day_id, day, current))
}

fn plan(db: State, id: Str, day: Day, now: Slot) -> Plan {
  claim result.agenda.id == id and lineup_of(result.agenda.seats) == day.interviews
  claim proposes_rightly(result, db, day, now)
  claim objects_rightly(result, db, day, now)

  (offers, lineups) = proposals(db, id, day, now)
  sent = Plan {
    candidate_id: day.candidate_id,
    agenda: agenda(db, id, day),
    stage: stage(day, now, has_proposal: not lineups.is_empty()),
    settled: day.settled_count(now),
    last_subject_id: availability.ending(db, day, now).subject_id,
    proposals: lineups.map(lineup => seats(db, lineup)),
    options: options(db, offers),
  }

  proof lists_who_may_take(db, id, day, now, sent, offers)
  prove proposes_rightly(sent, db, day, now)
  prove every chosen: List<Seat> {
    (sent.objection(chosen) is none) == may_confirm(db, id, day, lineup_of(chosen), now)
  } by {
    objects_as_the_server_does(db, id, day, now, sent, chosen)
  }

  sent
}

fn options(db: State, offers: [Offer]) -> List<Option> {
  claim are_options_for(offers, result)

  offers.map(offer => Option {
    position: offer.position,
    subject_id: offer.subject_id,
    person: account.colleague(db, offer.person_id),
    workload: offer.workload,
  })
}

spec fn are_options_for(offers: [Offer], listed: [Option]) -> Bool {
  listed.size == offers.size and every i in 0..offers.size {
    listed[i].position == offers[i].position
      and listed[i].subject_id == offers[i].subject_id
      and listed[i].person.id == offers[i].person_id
  }
}

// Whether each proposal can be confirmed, and there's one whenever some lineup could be.
spec fn proposes_rightly(sent: Plan, db: State, day: Day, now: Slot) -> Bool {
  id = sent.agenda.id
  (every proposal in sent.proposals { may_confirm(db, id, day, lineup_of(proposal), now) })
    and sent.proposals.is_empty() != can_be_staffed(db, id, day, now)
    and sent.proposals.is_empty() != (sent.stage is :to_confirm | :to_repair)
}

// Whether the page lets a recruiter confirm just what the server would accept.
spec fn objects_rightly(sent: Plan, db: State, day: Day, now: Slot) -> Bool {
  every chosen: List<Seat> {
    (sent.objection(chosen) is none) == may_confirm(db, sent.agenda.id, day, lineup_of(chosen), now)
  }
}

pub fn stage_of(db: State, id: Str, day: Day, now: Slot) -> Stage {
  claim (result is :to_confirm | :to_repair) == can_be_staffed(db, id, day, now)

  (_, lineups) = proposals(db, id, day, now)
  stage(day, now, has_proposal: not lineups.is_empty())
}

// Who is on offer for a day, and the lineups that the planner makes of them.
fn proposals(db: State, id: Str, day: Day, now: Slot) -> (List<Offer>, List<Lineup>) {
  claim every lineup in result.1 { may_confirm(db, id, day, lineup, now) }
  claim result.1.is_empty() != can_be_staffed(db, id, day, now)
  claim if is_open(day, now) {
    availability.are_exact(db, id, day, now, result.0)
  } else {
    result.0.is_empty() and result.1.is_empty()
  }

  if not is_open(day, now) { return ([], []) }
  offers = availability.offers(db, id, day, now)
  staffed = if day.is_confirmed {
    planner.repairs(day.interviews, offers)
  } else {
    planner.arrangements(day.interviews, offers)
  }

  ending = availability.ending(db, day, now)
  lineups = staffed.filter(lineup => ending.allows(day.interviews, lineup))
  prove every lineup: Lineup {
    if may_confirm(db, id, day, lineup, now) {
      any it in staffed { ending.allows(day.interviews, it) }
    }
  }

  (offers, lineups)
}

pub fn is_open(day: Day, now: Slot) -> Bool {
  day.has_gaps() and not day.has_missed_an_interview(now)
}

pub fn agenda(db: State, id: Str, day: Day) -> Agenda {
  claim result.id == id and result.start == day.start and result.is_confirmed == day.is_confirmed
  claim lineup_of(result.seats) == day.interviews

  Agenda { id, start: day.start, seats: seats(db, day.interviews), is_confirmed: day.is_confirmed }
}

fn seats(db: State, interviews: [Interview]) -> List<Seat> {
  claim lineup_of(result) == interviews

  interviews.map(interview => Seat {
    subject_id: interview.subject_id,
    subject: subjects.saved(db, interview.subject_id).name,
    hue: subjects.saved(db, interview.subject_id).hue,
    interviewer: interview.interviewer_id.map(id => account.colleague(db, id)),
  })
}

pub fn lineup_of(shown: [Seat]) -> Lineup {
  claim result.size == shown.size and every i in 0..shown.size {
    result[i].subject_id == shown[i].subject_id
      and result[i].interviewer_id == shown[i].interviewer?.id
  }

  shown.map(seat => Interview { subject_id: seat.subject_id, interviewer_id: seat.interviewer?.id })
}

fn stage(day: Day, now: Slot, has_proposal: Bool) -> Stage {
  if day.has_missed_an_interview(now) { return :missed }
  if not day.has_gaps() {
    return if day.slot(day.interviews.size - 1) < now { :finished } else { :confirmed }
  }

  open_stage(day.is_confirmed, has_proposal)
}

table open_stage(is_confirmed: Bool, has_proposal: Bool) -> Stage {
  false | true  => :to_confirm
  false | false => :no_lineup
  true  | true  => :to_repair
  true  | false => :no_repair
}
