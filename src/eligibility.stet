// Who may take which interview, for claims. This reads the saved rows themselves, and uses no index
// or search, so that it can't share a mistake with the code that it judges.
import ../share/slots { Slot }
import ./day { Day, Interview }
import ./planner { keeps_times, Lineup, reorders }
import ./state { State }

// Whether a recruiter may confirm this lineup for the day that's saved as `day_id`.
pub spec fn may_confirm(db: State, day_id: Str, day: Day, lineup: [Interview], now: Slot) -> Bool {
  (any interview in day.interviews { interview.interviewer_id is none })
    and reorders(day.interviews, lineup)
    and is_staffed(db, day_id, day, lineup, now)
    and ends_rightly(db, day, lineup, now)
    and if day.is_confirmed and can_keep_times(db, day_id, day, now) {
      keeps_times(day.interviews, lineup)
    }
}

// Whether a lineup gives the last hour to the subject that goes last. It needn't if it only fills a
// confirmed day's gaps, or if the day has no such interview to come.
pub spec fn ends_rightly(db: State, day: Day, lineup: [Interview], now: Slot) -> Bool {
  (day.is_confirmed and keeps_times(day.interviews, lineup)) or every i in 0..day.interviews.size {
    if day.interviews[i].subject_id == db.last_subject_id and not day.slot(i).has_begun(now) {
      lineup.last()?.subject_id == db.last_subject_id
    }
  }
}

pub spec fn can_be_staffed(db: State, day_id: Str, day: Day, now: Slot) -> Bool {
  any lineup: Lineup { may_confirm(db, day_id, day, lineup, now) }
}

// Whether there are replacements for all of a day's gaps, so that nothing else has to move.
pub spec fn can_keep_times(db: State, day_id: Str, day: Day, now: Slot) -> Bool {
  any lineup: Lineup {
    keeps_times(day.interviews, lineup) and is_staffed(db, day_id, day, lineup, now)
  }
}

// Whether each interview has someone who may take it, and nobody has two.
pub spec fn is_staffed(db: State, day_id: Str, day: Day, lineup: [Interview], now: Slot) -> Bool {
  every i in 0..lineup.size {
    lineup[i].interviewer_id is some(person_id)
      and may_take(db, day_id, day, i, lineup[i].subject_id, person_id, now)
      and every earlier in 0..i { lineup[earlier].interviewer_id != person_id }
  }
}

// Whether someone may have a subject at a position in the day. Whoever has an interview may keep
// it, even if they've since stopped covering its subject.
pub spec fn may_take(
  db: State,
  day_id: Str,
  day: Day,
  position: Size,
  subject_id: Text,
  person_id: Text,
  now: Slot,
) -> Bool {
  saved = day.interviews.get(position) else return false
  if saved.subject_id == subject_id and saved.interviewer_id == person_id { return true }
  slot = day.slot(position)
  not slot.has_begun(now)
    and db.qualifications.row((subject_id, person_id)) is not none
    and db.free_hours.row((person_id, slot)) is not none
    and db.declined_hours.row((person_id, slot)) is none
    and db.recusals.row((day.candidate_id, person_id)) is none
    and not day.taken_off.has(person_id)
    and not is_booked_elsewhere(db, day_id, person_id, slot)
    and not meets_elsewhere(db, day_id, day.candidate_id, person_id)
    and db.applicants.row(person_id) != day.candidate_id
    and not is_a_candidate_at(db, person_id, slot)
}

pub spec fn is_booked_elsewhere(db: State, day_id: Str, person_id: Str, slot: Slot) -> Bool {
  any id: Text {
    id != day_id and db.days.row(id) is some(other) and other.books(person_id, slot)
  }
}

pub spec fn is_a_candidate_at(db: State, person_id: Str, slot: Slot) -> Bool {
  db.applicants.row(person_id) is some(candidate_id) and any id: Text {
    db.days.row(id) is some(own) and own.occupies(candidate_id, slot)
  }
}

pub spec fn meets_elsewhere(db: State, day_id: Str, candidate_id: Str, person_id: Str) -> Bool {
  any id: Text {
    id != day_id and db.days.row(id) is some(other) and other.introduces(candidate_id, person_id)
  }
}

// ## Who could help

// Whether someone could take a subject at a position, if only they marked that hour.
pub spec fn may_ask(
  db: State,
  day_id: Str,
  day: Day,
  position: Size,
  subject_id: Text,
  person_id: Text,
  now: Slot,
) -> Bool {
  if position >= day.interviews.size { return false }
  slot = day.slot(position)
  db.free_hours.row((person_id, slot)) is none
    and db.declined_hours.row((person_id, slot)) is none
    and not slot.has_begun(now)
    and db.recusals.row((day.candidate_id, person_id)) is none
    and not day.taken_off.has(person_id)
    and not is_booked_elsewhere(db, day_id, person_id, slot)
    and not meets_elsewhere(db, day_id, day.candidate_id, person_id)
    and db.applicants.row(person_id) != day.candidate_id
    and not is_a_candidate_at(db, person_id, slot)
    and db.qualifications.row((subject_id, person_id)) is not none
}

// Whether a lineup would staff the day once each of its people for whom `to_mark` is true had
// marked their hour.
pub spec fn would_do(
  db: State,
  joined: Set<Text>,
  day_id: Str,
  day: Day,
  lineup: [Interview],
  to_mark: [Bool],
  now: Slot,
) -> Bool {
  reorders(day.interviews, lineup)
    and ends_rightly(db, day, lineup, now)
    and to_mark.size == lineup.size
    and every i in 0..lineup.size {
      lineup[i].interviewer_id is some(person_id)
        and (if to_mark[i] {
          joined.has(person_id)
            and may_ask(db, day_id, day, i, lineup[i].subject_id, person_id, now)
        } else {
          may_take(db, day_id, day, i, lineup[i].subject_id, person_id, now)
        })
        and every earlier in 0..i { lineup[earlier].interviewer_id != person_id }
    }
}

// Whether marking some set of this many hours would do.
pub spec fn is_enough(
  db: State,
  joined: Set<Text>,
  day_id: Str,
  day: Day,
  hours: Int,
  now: Slot,
) -> Bool {
  any lineup: Lineup {
    any to_mark: List<Bool> {
      to_mark.count(it => it) == hours and would_do(db, joined, day_id, day, lineup, to_mark, now)
    }
  }
}

// Whether one of those sets has this person's hour.
pub spec fn is_needed(
  db: State,
  joined: Set<Text>,
  day_id: Str,
  day: Day,
  hours: Int,
  position: Size,
  person_id: Text,
  now: Slot,
) -> Bool {
  any lineup: Lineup {
    any to_mark: List<Bool> {
      to_mark.count(it => it) == hours
        and would_do(db, joined, day_id, day, lineup, to_mark, now)
        and to_mark.get(position) == true
        and lineup[position].interviewer_id == person_id
    }
  }
}

pub spec fn is_short_by(
  db: State,
  joined: Set<Text>,
  day_id: Str,
  day: Day,
  hours: Int,
  now: Slot,
) -> Bool {
  is_enough(db, joined, day_id, day, hours, now)
    and every fewer in 0..hours { not is_enough(db, joined, day_id, day, fewer, now) }
}

// ## Days that lack the subject that goes last

// Just the same lineups can be confirmed, or would do with more hours, as if no subject went last.
pub proof fn other_days_are_as_before(
  db: State,
  unset: State,
  joined: Set<Text>,
  day_id: Str,
  day: Day,
  lineup: [Interview],
  to_mark: [Bool],
  now: Slot,
) {
  require identical(unset, State { ..db, last_subject_id: none })
  require every it in day.interviews { it.subject_id != db.last_subject_id }
  claim may_confirm(db, day_id, day, lineup, now) == may_confirm(unset, day_id, day, lineup, now)
  claim would_do(db, joined, day_id, day, lineup, to_mark, now)
    == would_do(unset, joined, day_id, day, lineup, to_mark, now)
}
