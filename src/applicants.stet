// Colleagues who are candidates too. Only the address links the two, and a query can't see an
// account's, so the link is saved whenever an address comes or goes.
import calls
import unicode
import server/rules
import server/saved_state { Tx }
import ../share/slots { Slot }
import ./day { Day }
import ./eligibility
import ./office
import ./state { database, State }

// ## Keeping the links

// For an account that has just been added.
pub fn link_colleague(edit db: State, person_id: Str, address: Str) {
  if candidate_with(db, address) is some(id) and db.applicants.get(person_id) != id {
    db.applicants.put(person_id, id)
  }
}

// For a candidate who is being saved with this address.
pub fn link_candidate(edit db: State, tx: Tx, id: Str, address: Str) {
  // `Members.by_name` would miss an account whose address isn't confirmed.
  colleague = tx.members.list().items.first_where(it => unicode.fold_simple(it.name) == address)
  person_id = colleague?.id else return unlink_candidate(edit db, id)
  if db.applicants.get(person_id) == id { return }
  if first_booking_during(db, id, person_id, office.slot_at(db, tx.now)) is some(slot) {
    fail calls.invalid(
      "That's the address of a colleague who interviews on {slot.label()}, "
        + "during this candidate's day.",
      field: "email",
    )
  }

  unlink_candidate(edit db, id)
  db.applicants.put(person_id, id)
}

pub fn unlink_colleague(edit db: State, person_id: Str) { db.applicants.remove(person_id) }

pub fn unlink_candidate(edit db: State, candidate_id: Str) {
  if colleague_for(db, candidate_id) is some(person_id) { unlink_colleague(edit db, person_id) }
}

// An earlier release saved no links.
pub fn link_everyone() {
  database.change(rules.no_caller(), (db, tx) => {
    for member in tx.members.list().items { link_colleague(edit db, member.id, member.name) }
  })
}

// ## Who is who

// The id of the candidate who has an account's address. An Email is ASCII, in lower case.
pub fn candidate_with(db: State, address: Str) -> Text? {
  db.candidates.find(it => it.email, unicode.fold_simple(address)).map(((id, _)) => id)
}

// The id of the colleague who is this candidate.
pub fn colleague_for(db: State, candidate_id: Str) -> Text? {
  claim every person_id: Text {
    (result == person_id) == (db.applicants.row(person_id) == candidate_id)
  }

  db.applicants.find(it => it.candidate, candidate_id).map(((person_id, _)) => person_id)
}

// ## When a colleague is busy as a candidate

// Whether an hour is part of one of a colleague's own days.
pub fn has_own_day_at(db: State, person_id: Str, slot: Slot) -> Bool {
  claim result == eligibility.is_a_candidate_at(db, person_id, slot)

  candidate_id = db.applicants.get(person_id) else return false
  db.days.count_by(it => it.candidate_hour, (candidate_id, slot)) > 0
}

// Whether that keeps them from interviewing in one of this day's hours.
pub fn is_kept_from(db: State, person_id: Str, day: Day, slot: Slot) -> Bool {
  candidate_id = db.applicants.get(person_id) else return false

  // This day may be their own, and not yet saved with these hours.
  candidate_id == day.candidate_id or has_own_day_at(db, person_id, slot)
}

// ## When a candidate is busy as an interviewer

pub spec fn is_booked_as_interviewer(db: State, candidate_id: Str, slot: Slot) -> Bool {
  any person_id: Text {
    db.applicants.row(person_id) == candidate_id
      and any id: Text { db.days.row(id) is some(day) and day.books(person_id, slot) }
  }
}

// The earliest hour of a candidate's days that hasn't begun, and that someone is booked in.
pub fn first_booking_during(db: State, candidate_id: Str, person_id: Str, now: Slot) -> Slot? {
  claim (result is none) == every id: Text {
    if db.days.row(id) is some(day) and day.candidate_id == candidate_id {
      every i in 0..day.interviews.size {
        day.slot(i).has_begun(now) or not db.is_booked(person_id, day.slot(i))
      }
    }
  }

  theirs = db.days_of_candidate(candidate_id)
  theirs.filter_map(((_, day)) => first_booking_in(db, day, person_id, now)).min()
}

fn first_booking_in(db: State, day: Day, person_id: Str, now: Slot) -> Slot? {
  claim (result is none) == every i in 0..day.interviews.size {
    day.slot(i).has_begun(now) or not db.is_booked(person_id, day.slot(i))
  }

  hours = day.positions().map(position => day.slot(position))
  hours.first_where(slot => not slot.has_begun(now) and db.is_booked(person_id, slot))
}
