// An interviewer's own interviews, and declining one.
import calls { Seen }
import server/backend { Now, Tx, User }
import ../share/slots { office_hours, Slot }
import ./access
import ./account
import ./booking_rules
import ./day { Day, Interview }
import ./days
import ./history
import ./hours
import ./invariants
import ./office
import ./state { State }
import ./subjects

// What someone has been asked to do. They send it back to decline, in case it has changed.
pub data Assignment { day_id: Text, slot: Slot, subject: Text }

// One of someone's interviews, as My interviews shows it.
pub data OwnInterview {
  assignment: Assignment,
  hue: Int,
  candidate: access.Briefing,
  recruiter: Text,
  has_begun: Bool,
}

// `upcoming` includes one that's under way, and `recent` has the last 30 days, latest first.
pub data Diary { upcoming: List<OwnInterview> = [], recent: List<OwnInterview> = [] }

pub type Reason = state.Note

// What a decline rules out.
pub type Scope = hour | date | candidate

export query mine(user: User, db: State, now: Now) -> Diary {
  (current, since) = (office.slot_at(db, now), office.slot_at(db, now - 24h * 30))
  var diary = Diary {}
  for day_id in db.day_ids_of_interviewer(user.id, since) {
    (day, position) = access.own_interview(db, user.id, day_id)
    interview = OwnInterview {
      assignment: assignment(db, day_id, day, position),
      hue: subjects.saved(db, day.interviews[position].subject_id).hue,
      candidate: access.briefing(db, user, day_id),
      recruiter: account.name_of(db, day.recruiter_id),
      has_begun: day.slot(position).has_begun(current),
    }

    if day.slot(position) < current {
      diary.recent.insert(0, interview)
    } else {
      diary.upcoming.push(interview)
    }
  }

  diary
}

// allow(mass-assignment): The assignment's Slot is only compared.
export mutation decline(
  edit db: State,
  edit tx: Tx,
  seen: Seen<Assignment>,
  scope: Scope,
  reason: Reason,
) {
  claim if succeeds {
    db.days.row(seen.value.day_id) is some(saved)
      and saved.position_of(old tx.user_id) is none
      and if scope is :candidate {
        db.recusals.row((saved.candidate_id, old tx.user_id)) is not none
      }
  }

  claim every slot: Slot {
    if succeeds and rules_out(scope, seen.value.slot, slot) {
      db.declined_hours.row((old tx.user_id, slot)) is not none
        and every clock: Slot { not may_be_booked(db, old tx.user_id, slot, clock) }
    }
  }

  (day_id, now) = (seen.value.day_id, office.slot_at(db, tx.now))
  (day, position) = access.own_interview(db, tx.user_id, day_id)
  seen.check_unchanged(assignment(db, day_id, day, position))
  slot = day.slot(position)
  if slot.has_begun(now) { fail calls.invalid("That interview has already begun.") }

  days.leave_gap(edit db, edit tx, day_id, day, position)
  match scope {
    :hour => clear_hours(edit db, tx.user_id, [slot], tx.now)
    :date => clear_hours(edit db, tx.user_id, office_hours(slot.date), tx.now)
    :candidate => db.recusals.put((day.candidate_id, tx.user_id), tx.now)
  }

  prove if invariants.hold(old db) { invariants.hold(db) }
  subject = assignment(db, day_id, day, position).subject
  history.record(edit db, edit tx, day.candidate_id, "declined {subject} on {slot.label()}", reason)
}

spec fn rules_out(scope: Scope, declined: Slot, slot: Slot) -> Bool {
  match scope {
    :hour => slot == declined
    :date => slot.date == declined.date and slot.has_room_for(1)
    :candidate => false
  }
}

// Whether `State.rules` would let a change give someone a new interview in this hour.
spec fn may_be_booked(db: State, person_id: Text, slot: Slot, now: Slot) -> Bool {
  any candidate_id: Text {
    any interview: Interview {
      interview.interviewer_id == person_id
        and booking_rules.may_book(db, candidate_id, interview, slot, now)
    }
  }
}

// Any other interviews that they have in those hours still stand. Hours that have begun are cleared
// too, since a new time zone can bring them back.
fn clear_hours(edit db: State, person_id: Str, declined: [Slot], at: Moment) {
  claim if invariants.hold(old db) { invariants.hold(db) }
  claim every slot in declined { db.declined_hours.row((person_id, slot)) is not none }

  for slot in declined {
    invariant hours.keeps_booked_hours(old db, db)
    invariant every key: (Text, Slot) {
      if (old db).declined_hours.row(key) is not none { db.declined_hours.row(key) is not none }
    }

    invariant if invariants.hold(old db) { invariants.hold(db) }

    db.declined_hours.put((person_id, slot), at)
    if not db.is_booked(person_id, slot) { db.free_hours.remove((person_id, slot)) }
  }
}

fn assignment(db: State, day_id: Str, day: Day, position: Size) -> Assignment {
  subject = subjects.saved(db, day.interviews[position].subject_id)
  Assignment { day_id, slot: day.slot(position), subject: subject.name }
}
