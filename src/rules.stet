// What each of the rules in `State.rules` means. They compare the saved data before a change with
// the same data after it.
import server/saved_state { Tx }
import ./applicants
import ./roles { Role }
import ./state { RequestKey, State }

fn is_by_recruiter(tx: Tx) -> Bool { tx.role >= Role.recruiter.rank() }

pub fn may_change_names(before: State, after: State, tx: Tx) -> Bool {
  is_by_recruiter(tx) or after.names.all_changes(before.names, (id, _, _) => id == tx.user_id)
}

pub fn may_change_records(before: State, after: State, tx: Tx) -> Bool {
  // A new table won't compile until it's listed here.
  State {
    subjects,
    last_subject_id,
    qualifications,
    candidates,
    applicants: _,
    days: _,
    recusals: _,
    history: _,
    requests: _,
    names: _,
    free_hours: _,
    declined_hours: _,
    time_zone: _,
  } = after

  if is_by_recruiter(tx) { return true }
  subjects.all_changes(before.subjects, (_, _, _) => false)
    and last_subject_id == before.last_subject_id
    and qualifications.all_changes(before.qualifications, (_, _, _) => false)
    and candidates.all_changes(before.candidates, (_, _, _) => false)
}

// An account comes and goes with its name, and its address never changes.
pub fn applicants_follow_addresses(before: State, after: State, tx: Tx) -> Bool {
  is_unaffected = after.names.all_changes(before.names, (_, _, _) => false)
    and after.candidates.all_changes(before.candidates, (_, _, _) => false)
    and after.applicants.all_changes(before.applicants, (_, _, _) => false)
  if is_unaffected { return true }
  due = tx.members.list().items.filter_map(member => {
    some((member.id, try applicants.candidate_with(after, member.name)))
  })

  after.applicants.all().to_list() == due.sorted()
}

pub fn may_change_hours(before: State, after: State, tx: Tx) -> Bool {
  after.free_hours.all_changes(before.free_hours, (key, _, _) => key.0 == tx.user_id)
    and after.declined_hours.all_changes(before.declined_hours, (key, _, _) => key.0 == tx.user_id)
}

// A row of `free_hours` has this change's time if this change marked that hour.
pub fn declined_hours_stay(before: State, after: State, tx: Tx) -> Bool {
  after.declined_hours.all_changes(before.declined_hours, (key, _, declined) => {
    declined is not none or after.free_hours.get(key) == tx.now
  })
}

// The colleague who is asked can only close a request.
pub fn may_change_requests(before: State, after: State, tx: Tx) -> Bool {
  after.requests.all_changes(before.requests, ((_, person_id, slot), _, request) => {
    if request is none { return is_by_recruiter(tx) or person_id == tx.user_id }
    is_by_recruiter(tx) and not after.declined_hours.has((person_id, slot))
  })
}

pub fn requests_close_with_their_day(before: State, after: State) -> Bool {
  after.days.all_changes(before.days, (id, old_day, new_day) => {
    was = old_day else return true
    is_still_wanted = new_day is some(day)
      and day.has_gaps()
      and day.start == was.start
      and day.interviews.size == was.interviews.size
      and was.interviews.all(had => day.interviews.any(it => it.subject_id == had.subject_id))
    is_still_wanted or not has_requests(after, id)
  })
}

fn has_requests(db: State, day_id: Str) -> Bool {
  claim result == any key: RequestKey { key.0 == day_id and db.requests.row(key) is not none }

  not db.requests.all().under(day_id).keys().is_empty()
}

pub fn may_change_zone(before: State, after: State, tx: Tx) -> Bool {
  after.time_zone == before.time_zone or tx.role >= Role.admin.rank()
}

pub fn may_change_days(before: State, after: State, tx: Tx) -> Bool {
  if is_by_recruiter(tx) { return true }
  after.days.all_changes(before.days, (_, old_day, new_day) => {
    day = old_day else return false
    position = day.position_of(tx.user_id) else return false
    new_day == day.with_gap_at(position)
  })
}

pub fn may_change_recusals(before: State, after: State, tx: Tx) -> Bool {
  after.recusals.all_changes(before.recusals, ((candidate_id, person_id), _, recusal) => {
    if recusal is none { not after.candidates.has(candidate_id) } else { person_id == tx.user_id }
  })
}
