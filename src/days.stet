// Choosing when a candidate comes in, and what they're interviewed on.
import calls { Seen }
import server/backend { Now, Tx, User }
import ../share/plans { Agenda, Colleague }
import ../share/slots { Slot }
import ./access
import ./access { Recruiter }
import ./account
import ./agendas
import ./applicants
import ./day { Day, Interview }
import ./history
import ./invariants
import ./notices
import ./office
import ./requests
import ./state { RequestKey, State }
import ./subjects

pub type SubjectIds = List<Text> where 1 <= it.size <= 4, "Choose one to four subjects."

// allow(mass-assignment): A Slot is only a date and an hour.
export mutation add(
  user: User,
  edit db: State,
  edit tx: Tx,
  candidate_id: Text,
  start: Slot,
  subject_ids: SubjectIds,
) -> Text {
  _ = access.candidate(db, access.recruiter(user), candidate_id)
  office.check_usable(start, subject_ids.size, office.slot_at(db, tx.now))
  check_subjects(db, subject_ids, current: [])
  (id, day) = (tx.new_id(), Day(candidate_id, user.id, start, subject_ids))
  check_candidate_is_free(db, id, day)
  db.days.insert(id, day)
  history.record(edit db, edit tx, candidate_id, "planned a day for {start.label()}")
  id
}

// Whom `change` would release, in the order of their hours.
// allow(mass-assignment): A Slot is only a date and an hour.
export query releases(
  user: User,
  db: State,
  now: Now,
  id: Text,
  start: Slot,
  subject_ids: SubjectIds,
) -> List<Colleague> {
  day = access.day(db, access.recruiter(user), id)
  changed = checked_change(db, id, day, start, subject_ids, office.slot_at(db, now))
  day.released_by(changed).map(person_id => account.colleague(db, person_id))
}

// `named` has the ids of those whom the form said that this would release.
// allow(mass-assignment): A Slot is only a date and an hour.
export mutation change(
  user: User,
  edit db: State,
  edit tx: Tx,
  seen: Seen<Agenda>,
  start: Slot,
  subject_ids: SubjectIds,
  named: List<Text>,
) {
  claim if succeeds and (old db).days.row(seen.value.id) is some(was) {
    db.days.row(seen.value.id) is some(saved) and every i in 0..was.interviews.size {
      if was.interviews[i].interviewer_id is some(person_id) and not named.has(person_id) {
        saved.interview_at(was.slot(i)) == was.interviews[i]
      }
    }
  }

  id = seen.value.id
  day = as_seen(db, access.recruiter(user), seen)
  changed = checked_change(db, id, day, start, subject_ids, office.slot_at(db, tx.now))
  if changed == day { return }
  if day.released_by(changed).first_where(it => not named.has(it)) is some(person_id) {
    name = account.name_of(db, person_id)
    fail calls.invalid(
      "This would now release {name}, so it wasn't saved. Check it and save again."
    )
  }

  save(edit db, edit tx, id, changed)
  count = subject_ids.size.with_noun("interview", "interviews")
  history.record(
    edit db,
    edit tx,
    day.candidate_id,
    "changed a day to {count} from {start.label()}",
  )

  // The rest is for `State.rules`. The day still agrees with the other rows, since it has no hour
  // of the candidate's other days, and no booking that it didn't have.
  proof invariants.hold_after_changing(old db, db, id, day, changed)

  // Nor does it clash with the interviews of a candidate who is a colleague. The change books
  // nobody, so each of its new hours is as free of those as it was when it was checked.
  prove every person_id: Text {
    every slot: Slot {
      if changed.books(person_id, slot) { day.books(person_id, slot) }
    }
  }

  prove every i in 0..changed.interviews.size {
    day.occupies(day.candidate_id, changed.slot(i))
      or not applicants.is_booked_as_interviewer(db, day.candidate_id, changed.slot(i))
  }
}

// What a day would become, unless the change is refused.
fn checked_change(
  db: State,
  id: Str,
  day: Day,
  start: Slot,
  subject_ids: [Text],
  now: Slot,
) -> Day {
  if day.settled_count(now) > 0 { fail calls.invalid("This day has already begun.") }
  office.check_usable(start, subject_ids.size, now)
  check_subjects(db, subject_ids, day.interviews)
  changed = day.changed(start, subject_ids, db.last_subject_id)
  check_candidate_is_free(db, id, changed)
  changed
}

// Interviews that have begun stay on record, so that those people don't meet the candidate again.
// allow(mass-assignment): The agenda's Slot is only compared.
export mutation cancel(user: User, edit db: State, edit tx: Tx, seen: Seen<Agenda>) {
  id = seen.value.id
  day = as_seen(db, access.recruiter(user), seen)
  settled = day.settled_count(office.slot_at(db, tx.now))
  if settled == day.interviews.size { fail calls.invalid("There's nothing left to cancel.") }
  if settled == 0 {
    remove(edit db, edit tx, id)
  } else {
    save(edit db, edit tx, id, Day { ..day, interviews: day.interviews[..settled] })
  }

  deed: Text = "canceled the interviews from {day.slot(settled).label()}"
  history.record(edit db, edit tx, day.candidate_id, deed)
}

// For an interviewer who can't decline for themselves, such as one who has called in sick.
// allow(mass-assignment): The agenda's Slot is only compared.
export mutation take_off(
  user: User,
  edit db: State,
  edit tx: Tx,
  seen: Seen<Agenda>,
  person_id: Text,
) {
  day = as_seen(db, access.recruiter(user), seen)
  position = day.position_of(person_id) else fail calls.invalid("They aren't on this day.")
  if day.slot(position).has_begun(office.slot_at(db, tx.now)) {
    fail calls.invalid("That interview has already begun.")
  }

  taken_off = day.taken_off + [person_id]
  save(edit db, edit tx, seen.value.id, Day { ..day.with_gap_at(position), taken_off })
  deed: Text = "took {account.name_of(db, person_id)} off {day.slot(position).label()}"
  history.record(edit db, edit tx, day.candidate_id, deed)
}

// Leaves a gap wherever someone was still to interview.
pub fn take_off_all(edit db: State, edit tx: Tx, person_id: Str, now: Slot) {
  for id in db.day_ids_of_interviewer(person_id, since: now) {
    invariant only_releases(old db, db, now)
    invariant identical(db.requests, (old db).requests)
    invariant every key: Text {
      db.days.row(key) == (old db).days.row(key)
        or ((old db).days.row(key) is some(was)
          and db.days.row(key) is some(it)
          and it.has_gaps()
          and was.is_planned_as(it.start, it.subject_ids()))
    }

    invariant if invariants.hold(old db) { invariants.hold(db) }

    day = db.days.get(id) else continue
    if day.position_of(person_id) is some(position) and not day.slot(position).has_begun(now) {
      leave_gap(edit db, edit tx, id, day, position)
    }
  }
}

pub fn leave_gap(edit db: State, edit tx: Tx, day_id: Str, day: Day, position: Size) {
  proved require db.days.row(day_id) == day and position < day.interviews.size
  claim if invariants.hold(old db) { invariants.hold(db) }
  claim if invariants.hold(old db) and day.interviews[position].interviewer_id is some(person_id) {
    every id: Text {
      if db.days.row(id) is some(it) { not it.introduces(day.candidate_id, person_id) }
    }
  }

  save(edit db, edit tx, day_id, day.with_gap_at(position))
}

// Replaces a day, tells the people whom that affects, and closes any requests that it outdates.
pub fn save(edit db: State, edit tx: Tx, id: Str, day: Day) {
  if db.days.get(id) is some(before) {
    notices.announce(edit tx, db, id, before, day)
    is_same_plan = before.is_planned_as(day.start, day.subject_ids())
    if not is_same_plan or not day.has_gaps() { requests.close_all(edit db, id) }
  }

  db.days.put(id, day)
}

pub fn remove(edit db: State, edit tx: Tx, id: Str) {
  if db.days.get(id) is some(before) { notices.announce(edit tx, db, id, before, none) }
  requests.close_all(edit db, id)
  db.days.remove(id)
}

pub fn remove_all(edit db: State, edit tx: Tx, candidate_id: Str) {
  claim every id: Text {
    db.days.row(id)
      == if (old db).days.row(id)?.candidate_id == candidate_id {
        none
      } else {
        (old db).days.row(id)
      }
  }

  claim every key: RequestKey {
    db.requests.row(key)
      == if (old db).days.row(key.0)?.candidate_id == candidate_id {
        none
      } else {
        (old db).requests.row(key)
      }
  }

  ids = db.days_of_candidate(candidate_id).map(((id, _)) => id)
  for done, id in ids {
    invariant every key: RequestKey {
      db.requests.row(key) == if ids[..done].has(key.0) { none } else { (old db).requests.row(key) }
    }

    invariant every i in 0..done { db.days.row(ids[i]) is none }
    invariant every key: Text {
      db.days.row(key) == (old db).days.row(key)
        or (db.days.row(key) is none and (old db).days.row(key)?.candidate_id == candidate_id)
    }

    remove(edit db, edit tx, id)
  }
}

// Whether the days differ only in having lost interviewers from hours that haven't begun.
spec fn only_releases(before: State, after: State, now: Slot) -> Bool {
  every id: Text {
    if after.days.row(id) is some(day) {
      before.days.row(id) is some(was)
        and was.start == day.start
        and was.candidate_id == day.candidate_id
        and was.is_confirmed == day.is_confirmed
        and was.interviews.size == day.interviews.size
        and every i in 0..day.interviews.size {
          day.interviews[i] == was.interviews[i]
            or (day.interviews[i].interviewer_id is none and not was.slot(i).has_begun(now))
        }
    } else {
      before.days.row(id) is none
    }
  }
}

// The saved day, provided that it's still as the recruiter saw it.
pub fn as_seen(db: State, recruiter: Recruiter, seen: Seen<Agenda>) -> Day {
  day = access.day(db, recruiter, seen.value.id)
  seen.check_unchanged(agendas.agenda(db, seen.value.id, day))
  day
}

pub fn check_subjects(db: State, ids: [Text], current: [Interview]) {
  if Set.of(ids).size < ids.size { fail calls.invalid("Choose each subject only once.") }
  for id in ids {
    subject = subjects.find(db, id)
    if subject.is_retired and not current.any(it => it.subject_id == id) {
      fail calls.invalid("{subject.name} has been retired.")
    }
  }
}

fn check_candidate_is_free(db: State, id: Str, day: Day) {
  clash = first_clash(db, id, day) else return
  fail calls.invalid(match clash {
    :another_day(slot) => "This candidate already has an interview on {slot.label()}."
    :interviewing(slot) => "This candidate is booked as an interviewer on {slot.label()}."
  })
}

// What else a candidate has in an hour. Only one who is a colleague can be interviewing.
pub type Clash = another_day(Slot) | interviewing(Slot)

// The earliest among a day's hours, apart from those that it's already saved with.
pub fn first_clash(db: State, id: Str, day: Day) -> Clash? {
  claim (result is none) == every i in 0..day.interviews.size {
    not invariants.is_seen_elsewhere(db, id, day.candidate_id, day.slot(i))
      and if applicants.is_booked_as_interviewer(db, day.candidate_id, day.slot(i)) {
        db.days.row(id) is some(saved) and saved.occupies(day.candidate_id, day.slot(i))
      }
  }

  applicant = applicants.colleague_for(db, day.candidate_id)
  for position in 0..day.interviews.size {
    slot = day.slot(position)
    if db.days.find(it => it.candidate_hour, (day.candidate_id, slot)) is some((holder_id, _)) {
      if holder_id != id { return :another_day(slot) }
    } else if applicant is some(person_id) and db.is_booked(person_id, slot) {
      return :interviewing(slot)
    }
  }

  none
}
