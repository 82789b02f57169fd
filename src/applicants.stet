// Colleagues who are candidates too. Only the address links the two, and a query can't see an
// account's, so the link is saved whenever an address comes or goes.
import calls
import unicode
import server/rules
import server/saved_state { Tx }
import ./office
import ./state { database, State }

// The id of the candidate who has an account's address. An Email is ASCII, in lower case.
pub fn candidate_with(db: State, address: Str) -> Text? {
  db.candidates.find(it => it.email, unicode.fold_simple(address)).map(((id, _)) => id)
}

// For an account that has just been added.
pub fn link(edit db: State, person_id: Str, address: Str) {
  if candidate_with(db, address) is some(id) and db.applicants.get(person_id) != id {
    db.applicants.put(person_id, id)
  }
}

// For a candidate who is being saved with this address.
pub fn link_candidate(edit db: State, tx: Tx, id: Str, address: Str) {
  // `Members.by_name` would miss an account whose address isn't confirmed.
  colleague = tx.members.list().items.first_where(it => unicode.fold_simple(it.name) == address)
  person_id = colleague?.id else return unlink(edit db, id)
  if db.applicants.get(person_id) == id { return }
  if db.first_booking_during(id, person_id, office.slot_at(db, tx.now)) is some(slot) {
    fail calls.invalid(
      "That's the address of a colleague who interviews on {slot.label()}, "
        + "during this candidate's day.",
      field: "email",
    )
  }

  unlink(edit db, id)
  db.applicants.put(person_id, id)
}

pub fn unlink(edit db: State, candidate_id: Str) {
  if db.applicant(candidate_id) is some(person_id) { db.applicants.remove(person_id) }
}

// An earlier release saved no links.
pub fn link_everyone() {
  database.change(rules.no_caller(), (db, tx) => {
    for member in tx.members.list().items { link(edit db, member.id, member.name) }
  })
}
