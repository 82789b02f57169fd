// Who could take which of a day's interviews. This is what the planner is told.
import time
import ../share/slots { Slot }
import ./applicants
import ./day { Day, Interview }
import ./eligibility { can_keep_times, ends_rightly, is_staffed, may_ask, may_take }
import ./endings { Ending }
import ./hours
import ./planner { has_subject, is_offered, Lineup, Offer, reorders }
import ./state { State }
import ./subjects

pub type Obstacle =
  | hour_has_begun
  | not_qualified
  | recused
  | taken_off
  | busy
  | meets_on_another_day
  | is_a_candidate

// Why someone can't take a subject at a position in the day that's saved as `day_id`.
pub fn obstacle(db: State, day_id: Str, day: Day, offer: Offer, now: Slot) -> Obstacle? {
  require offer.position < day.interviews.size
  claim (result is none)
    == may_take(db, day_id, day, offer.position, offer.subject_id, offer.person_id, now)

  Offer { position, subject_id, person_id, .. } = offer
  if day.interviews[position] == (Interview { subject_id, interviewer_id: person_id }) {
    return none
  }

  is_hour_free = hours.is_marked_free(db, person_id, day.slot(position))
  obstacle_to_booking(db, day_id, day, offer, now, is_hour_free)
}

// Whether all that's in the way is an hour that its owner has neither marked nor declined.
pub fn only_lacks_the_hour(db: State, day_id: Str, day: Day, offer: Offer, now: Slot) -> Bool {
  require offer.position < day.interviews.size
  claim result == may_ask(db, day_id, day, offer.position, offer.subject_id, offer.person_id, now)

  key = (offer.person_id, day.slot(offer.position))
  not db.free_hours.has(key)
    and not db.declined_hours.has(key)
    and obstacle_to_booking(db, day_id, day, offer, now, is_hour_free: true) is none
}

// For an interview that they don't have yet. The caller says whether to take their hour as free.
fn obstacle_to_booking(
  db: State,
  day_id: Str,
  day: Day,
  offer: Offer,
  now: Slot,
  is_hour_free: Bool,
) -> Obstacle? {
  require offer.position < day.interviews.size

  Offer { position, subject_id, person_id, .. } = offer
  slot = day.slot(position)
  if slot.has_begun(now) { return :hour_has_begun }
  if not db.qualifications.has((subject_id, person_id)) { return :not_qualified }
  if db.recusals.has((day.candidate_id, person_id)) { return :recused }
  if day.taken_off.has(person_id) { return :taken_off }
  if not is_hour_free { return :busy }
  if db.days.find(it => it.interviewer_hour, (person_id, slot)) is some((id, _)) and id != day_id {
    return :busy
  }

  if db.days.find(it => it.meeting, (day.candidate_id, person_id)) is some((id, _))
      and id != day_id {
    return :meets_on_another_day
  }

  if applicants.is_kept_from(db, person_id, day, slot) { return :is_a_candidate }
  none
}

// Once the subject that goes last has begun, it stays where it is, and holds up no other.
pub fn ending(db: State, day: Day, now: Slot) -> Ending {
  claim is_exact_ending(db, day, now, result) and result.is_confirmed == day.is_confirmed

  is_to_come = day.positions().any(position => {
    day.interviews[position].subject_id == db.last_subject_id
      and not day.slot(position).has_begun(now)
  })

  Ending {
    subject_id: if is_to_come { db.last_subject_id } else { none },
    is_confirmed: day.is_confirmed,
  }
}

pub spec fn is_exact_ending(db: State, day: Day, now: Slot, found: Ending) -> Bool {
  every lineup: Lineup {
    lineup.is_empty() or found.allows(day.interviews, lineup) == ends_rightly(db, day, lineup, now)
  }
}

pub fn offers(db: State, day_id: Str, day: Day, now: Slot) -> List<Offer> {
  claim are_exact(db, day_id, day, now, result)
  claim planner.may_stay(day.interviews, result)
  claim planner.can_fill_gaps(day.interviews, result) == can_keep_times(db, day_id, day, now)
  claim every lineup: Lineup {
    if reorders(day.interviews, lineup) {
      planner.is_staffed_from(result, lineup) == is_staffed(db, day_id, day, lineup, now)
    }
  }

  var found = List<Offer>()
  for done, interview in day.interviews {
    invariant every position: Size {
      every subject_id: Text {
        every person_id: Text {
          is_offered(found, position, subject_id, person_id)
            == (has_subject(day.interviews[..done], subject_id)
              and may_take(db, day_id, day, position, subject_id, person_id, now))
        }
      }
    }

    found.append(offers_for(db, day_id, day, interview, now))
  }

  found
}

fn offers_for(db: State, day_id: Str, day: Day, interview: Interview, now: Slot) -> List<Offer> {
  proved require day.interviews.has(interview)
  claim every offer in result { offer.subject_id == interview.subject_id }
  claim every position: Size {
    every person_id: Text {
      is_offered(result, position, interview.subject_id, person_id)
        == may_take(db, day_id, day, position, interview.subject_id, person_id, now)
    }
  }

  var found = List<Offer>()
  people = possible_interviewers(db, interview)
  for done, person_id in people {
    invariant every position: Size {
      every id: Text {
        is_offered(found, position, interview.subject_id, id)
          == (people[..done].has(id)
            and may_take(db, day_id, day, position, interview.subject_id, id, now))
      }
    }

    found.append(offers_by(db, day_id, day, interview.subject_id, person_id, now))
  }

  found
}

// Whether the offers have everyone who may take one of the day's subjects, and nobody else.
pub spec fn are_exact(db: State, day_id: Str, day: Day, now: Slot, found: [Offer]) -> Bool {
  every position: Size {
    every subject_id: Text {
      every person_id: Text {
        is_offered(found, position, subject_id, person_id)
          == (has_subject(day.interviews, subject_id)
            and may_take(db, day_id, day, position, subject_id, person_id, now))
      }
    }
  }
}

// Each position at which one person could take one subject.
fn offers_by(
  db: State,
  day_id: Str,
  day: Day,
  subject_id: Text,
  person_id: Text,
  now: Slot,
) -> List<Offer> {
  claim every offer in result {
    offer.subject_id == subject_id and offer.person_id == person_id
  }

  claim every position: Size {
    is_offered(result, position, subject_id, person_id)
      == may_take(db, day_id, day, position, subject_id, person_id, now)
  }

  workload = workload_in_week(db, person_id, day_id, day.start.date)
  day.positions()
    .map(position => Offer { position, subject_id, person_id, workload })
    .filter(offer => obstacle(db, day_id, day, offer, now) is none)
}

// The offers that there would also be if those who have `joined` marked more hours.
pub fn extra_offers(db: State, joined: Set<Text>, day_id: Str, day: Day, now: Slot) -> List<Offer> {
  claim are_exact_extras(db, joined, day_id, day, now, result)

  var found = List<Offer>()
  for done, interview in day.interviews {
    invariant every position: Size {
      every subject_id: Text {
        every person_id: Text {
          is_offered(found, position, subject_id, person_id)
            == (has_subject(day.interviews[..done], subject_id)
              and joined.has(person_id)
              and may_ask(db, day_id, day, position, subject_id, person_id, now))
        }
      }
    }

    found.append(extra_offers_for(db, joined, day_id, day, interview.subject_id, now))
  }

  found
}

fn extra_offers_for(
  db: State,
  joined: Set<Text>,
  day_id: Str,
  day: Day,
  subject_id: Text,
  now: Slot,
) -> List<Offer> {
  claim every offer in result { offer.subject_id == subject_id }
  claim every position: Size {
    every person_id: Text {
      is_offered(result, position, subject_id, person_id)
        == (joined.has(person_id)
          and may_ask(db, day_id, day, position, subject_id, person_id, now))
    }
  }

  people = subjects.qualified(db, subject_id).filter(id => joined.has(id))
  var found = List<Offer>()
  for position in 0..day.interviews.size {
    invariant every at: Size {
      every id: Text {
        is_offered(found, at, subject_id, id)
          == (at < position
            and people.has(id)
            and may_ask(db, day_id, day, at, subject_id, id, now))
      }
    }

    found.append(
      people
        .map(person_id => Offer { position, subject_id, person_id })
        .filter(offer => only_lacks_the_hour(db, day_id, day, offer, now))
    )
  }

  found
}

pub spec fn are_exact_extras(
  db: State,
  joined: Set<Text>,
  day_id: Str,
  day: Day,
  now: Slot,
  found: [Offer],
) -> Bool {
  every position: Size {
    every subject_id: Text {
      every person_id: Text {
        is_offered(found, position, subject_id, person_id)
          == (has_subject(day.interviews, subject_id)
            and joined.has(person_id)
            and may_ask(db, day_id, day, position, subject_id, person_id, now))
      }
    }
  }
}

// Whoever has an interview keeps it, even if they've since stopped covering its subject.
fn possible_interviewers(db: State, interview: Interview) -> List<Text> {
  var people = subjects.qualified(db, interview.subject_id)
  if interview.interviewer_id is some(id) and not people.has(id) { people.push(id) }
  people
}

// How many interviews someone has in the week of `date`, apart from any on this day.
pub fn workload_in_week(db: State, person_id: Str, day_id: Str, date: time.Date) -> u8 {
  first = Slot { date: date.monday(), hour: 0 }
  last = Slot { date: first.date.plus_days(6) else date, hour: 23 }
  in_week =
    db.days.all_by(it => it.interviewer_hour).from((person_id, first)).through((person_id, last))
  u8(in_week.keys().count(id => id != day_id))
}
