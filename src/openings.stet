// Finds the starting hours at which a day could be staffed, so that a recruiter needn't guess.
import time
import server/backend { Now, User }
import ../share/slots { dates_from, office_hours, Slot }
import ./access
import ./agendas
import ./day { Day }
import ./days { SubjectIds }
import ./office
import ./state { State }

// Stands for the id of a day that's only being considered. No saved day has it, so they're all in
// that one's way.
const unsaved_id = ""

// Looks at the seven days from `first_date`. Pass `day_id` for a day that's being changed, whose
// own bookings aren't in its way.
export query find(
  user: User,
  db: State,
  now: Now,
  candidate_id: Text,
  day_id: Text?,
  first_date: time.Date,
  subject_ids: SubjectIds,
) -> List<Slot> {
  recruiter = access.recruiter(user)
  _ = access.candidate(db, recruiter, candidate_id)
  saved = day_id.map(id => access.day(db, recruiter, id))
  days.check_subjects(db, subject_ids, current: saved?.interviews else [])
  current = office.slot_at(db, now)

  dates_from(first_date, 7).flat_map(date => office_hours(date)).filter(start => {
    if office.why_unusable(start, subject_ids.size, current) is not none { return false }
    day = saved?.changed(start, subject_ids, db.last_subject_id)
      else Day(candidate_id, user.id, start, subject_ids)
    would_work(db, day_id else unsaved_id, day, current)
  })
}

fn would_work(db: State, id: Str, day: Day, now: Slot) -> Bool {
  if days.first_clash(db, id, day) is not none { return false }
  agendas.stage_of(db, id, day, now) is :to_confirm | :to_repair | :confirmed
}
