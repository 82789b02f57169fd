// Who could take which of a day's interviews. This is what the planner is told.
import time
import ../share/slots { Slot }
import ./day { Day, Interview }
import ./planner { Offer }
import ./state { State }
import ./subjects

pub type Obstacle =
  | hour_has_begun
  | not_qualified
  | recused
  | taken_off
  | busy
  | meets_on_another_day

// Why someone can't take a subject at a position in the day that's saved as `day_id`.
pub fn obstacle(db: State, day_id: Str, day: Day, offer: Offer, now: Slot) -> Obstacle? {
  require offer.position < day.interviews.size

  Offer { position, subject_id, person_id, .. } = offer
  slot = day.slot(position)
  if day.interviews[position] == (Interview { subject_id, interviewer_id: person_id }) {
    return none
  }

  if slot.has_begun(now) { return :hour_has_begun }
  if not db.qualifications.has((subject_id, person_id)) { return :not_qualified }
  if db.recusals.has((day.candidate_id, person_id)) { return :recused }
  if day.taken_off.has(person_id) { return :taken_off }
  if not db.free_hours.has((person_id, slot)) { return :busy }
  if db.days.find(it => it.interviewer_hour, (person_id, slot)) is some((id, _)) and id != day_id {
    return :busy
  }

  if db.days.find(it => it.meeting, (day.candidate_id, person_id)) is some((id, _))
      and id != day_id {
    return :meets_on_another_day
  }

  none
}

pub fn offers(db: State, day_id: Str, day: Day, now: Slot) -> List<Offer> {
  var found = List<Offer>()
  for interview in day.interviews {
    for person_id in people_to_ask(db, interview) {
      workload = workload_in_week(db, person_id, day_id, day.start.date)
      for position in 0..day.interviews.size {
        offer = Offer { position, subject_id: interview.subject_id, person_id, workload }
        if obstacle(db, day_id, day, offer, now) is none { found.push(offer) }
      }
    }
  }

  found
}

// Whoever has an interview keeps it, even if they've since stopped covering its subject.
fn people_to_ask(db: State, interview: Interview) -> List<Text> {
  var people = subjects.qualified(db, interview.subject_id)
  if interview.interviewer_id is some(id) and not people.has(id) { people.push(id) }
  people
}

// How many interviews someone has in the week of `date`, apart from any on this day.
fn workload_in_week(db: State, person_id: Str, day_id: Str, date: time.Date) -> u8 {
  first = Slot { date: date.monday(), hour: 0 }
  last = Slot { date: first.date.plus_days(6) else date, hour: 23 }
  in_week =
    db.days.all_by(it => it.interviewer_hour).from((person_id, first)).through((person_id, last))
  u8(in_week.keys().count(id => id != day_id))
}
