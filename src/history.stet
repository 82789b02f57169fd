// What has happened to a candidate's days, so that any recruiter can pick up where another left
// off.
import server/backend { Tx, User }
import ./access
import ./account
import ./state { Event, Note, State }

pub data Entry { key id: Text, at: Moment, text: Text, reason: Text }

// The newest entry comes first.
export query for_candidate(user: User, db: State, id: Text) -> List<Entry> {
  recruiter = access.recruiter(user)
  db.history.all().under(id).reversed().to_list().map((((_, event_id), stored)) => {
    Event { at, text, reason } = access.open(recruiter, stored)
    Entry { id: event_id, at, text, reason }
  })
}

// `deed` finishes a sentence that begins with the caller's name.
pub fn record(edit db: State, edit tx: Tx, candidate_id: Str, deed: Str, reason: Note = "") {
  text: Text = "{account.name_of(db, tx.user_id)} {deed}."
  db.history.insert((candidate_id, tx.new_id()), access.for_recruiters(Event {
    at: tx.now,
    text,
    reason,
  }))
}
