// Choosing when a candidate comes in, and what they're interviewed on.
import calls { Seen }
import server/backend { Tx, User }
import ../share/slots { Slot }
import ./access
import ./access { Recruiter }
import ./agendas { Agenda }
import ./day { Day, Interview }
import ./office
import ./state { State }
import ./subjects

pub type SubjectIds = List<Text> where 1 <= it.size <= 4, "Choose one to four subjects."

// allow(mass-assignment): A Slot is only a date and an hour.
export mutation add(
  user: User,
  edit db: State,
  edit tx: Tx,
  candidate_id: Text,
  start: Slot,
  subject_ids: SubjectIds,
) -> Text {
  _ = access.candidate(db, access.recruiter(user), candidate_id)
  office.check_usable(start, subject_ids.size, office.slot_at(db, tx.now))
  check_subjects(db, subject_ids)
  interviews = subject_ids.map(subject_id => Interview { subject_id })
  (id, day) = (tx.new_id(), Day { candidate_id, recruiter_id: user.id, start, interviews })
  check_candidate_is_free(db, id, day)
  db.days.insert(id, day)
  id
}

// The saved day, provided that it's still as the recruiter saw it.
pub fn as_seen(db: State, recruiter: Recruiter, seen: Seen<Agenda>) -> Day {
  day = access.day(db, recruiter, seen.value.id)
  seen.check_unchanged(agendas.agenda(db, seen.value.id, day))
  day
}

fn check_subjects(db: State, ids: [Text]) {
  if Set.of(ids).size < ids.size { fail calls.invalid("Choose each subject only once.") }
  for id in ids {
    subject = subjects.find(db, id)
    if subject.is_retired { fail calls.invalid("{subject.name} has been retired.") }
  }
}

fn check_candidate_is_free(db: State, id: Str, day: Day) {
  for position in 0..day.interviews.size {
    slot = day.slot(position)
    if db.days.find(it => it.candidate_hour, (day.candidate_id, slot)) is some((other, _))
        and other != id {
      fail calls.invalid("This candidate already has an interview on {slot.label()}.")
    }
  }
}
