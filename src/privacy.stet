// Proves that no query tells an interviewer what's hidden from them. Nothing calls this code. Add
// each new query that reads the State to one of the lists here.
import calls { CallError }
import error
import time
import server/backend { Now, User }
import server/private_rows { Private }
import ../share/slots { Slot }
import ./account
import ./agendas
import ./assignments
import ./board
import ./candidates
import ./cover
import ./days { SubjectIds }
import ./history
import ./hours
import ./office
import ./openings
import ./requests
import ./state { Candidate, Event, State }
import ./subjects
import ./workloads

pub type RecruiterQuery =
  | plans(candidate_id: Text)
  | board
  | candidate_list
  | candidate(id: Text)
  | cover(candidate_id: Text, joined: Set<Text>)
  | history(candidate_id: Text)
  | openings(candidate_id: Text, day_id: Text?, first_date: time.Date, subject_ids: SubjectIds)
  | releases(day_id: Text, start: Slot, subject_ids: SubjectIds)
  | subjects
  | workloads

// An interviewer gets the same refusal from each of those, whatever is saved.
pub fn refuses_interviewers(
  user: User,
  db: State,
  now: Now,
  asked: RecruiterQuery,
) -> ProofOnly<Bool> fails nothing {
  claim result

  if user.role >= 1 { return proof_only(true) }
  ask(user, db, now, asked) catch refusal {
    expected = calls.forbidden("That's only for recruiters.")
    return match refusal {
      CallError(sent) => proof_only(identical(sent, expected))
      else => proof_only(false)
    }
  }

  proof_only(false)
}

fn ask(user: User, db: State, now: Now, asked: RecruiterQuery) {
  match asked {
    :plans(id) => _ = agendas.for_candidate(user, db, now, id)
    :board => _ = board.upcoming(user, db, now)
    :candidate_list => _ = candidates.list(user, db, now)
    :candidate(id) => _ = candidates.one(user, db, id)
    :cover(id, joined) => _ = cover.covers(user, db, now, joined, id)
    :history(id) => _ = history.for_candidate(user, db, id)
    :openings(id, day_id, date, subject_ids) =>
      _ = openings.find(user, db, now, id, day_id, date, subject_ids)
    :releases(id, start, subject_ids) => _ = days.releases(user, db, now, id, start, subject_ids)
    :subjects => _ = subjects.list(user, db)
    :workloads => _ = workloads.list(user, db, now)
  }
}

pub type OwnQuery = me | clock | week(date: time.Date?) | diary

type Reply =
  | me(account.Me)
  | clock(office.OfficeClock)
  | week(hours.Week)
  | diary(assignments.Diary)
  | refused(CallError)
  | failed(error.Error)

// A decline's reason is saved in the history, and a decline for good among the recusals.
pub type Secret = event(key: (Text, Text), row: Private<Event>) | recusal(key: (Text, Text))

// Saving a secret makes no difference to any of those queries.
pub fn hides_secrets(
  user: User,
  edit db: State,
  now: Now,
  asked: OwnQuery,
  secret: Secret,
) -> ProofOnly<Bool> fails nothing {
  claim result

  before = reply(user, db, now, asked)
  match secret {
    :event(key, row) => db.history.put(key, row)
    :recusal(key) => db.recusals.put(key, now)
  }

  after = reply(user, db, now, asked)
  proof_only(identical(before, after))
}

fn reply(user: User, db: State, now: Now, asked: OwnQuery) -> Reply {
  answer(user, db, now, asked) catch refusal {
    match refusal {
      CallError(sent) => :refused(sent)
      error.Error(cause) => :failed(cause)
    }
  }
}

fn answer(user: User, db: State, now: Now, asked: OwnQuery) -> Reply {
  match asked {
    :me => :me(account.me(user, db))
    :clock => :clock(office.clock(user, db, now))
    :week(date) => :week(hours.week(user, db, now, date))
    :diary => :diary(assignments.mine(user, db, now))
  }
}

// Someone's requests do depend on whom they've declined, and on which candidate they are
// themselves, but not on any history, or on anything else that's saved about who a candidate is.
pub fn requests_hide_candidates(
  user: User,
  edit db: State,
  now: Now,
  id: Text,
  candidate: Private<Candidate>,
  event_id: Text,
  event: Private<Event>,
) -> ProofOnly<Bool> fails nothing {
  claim result

  before = requests.mine(user, db, now) catch _ { return proof_only(true) }
  db.candidates.put(id, candidate)
  db.history.put((id, event_id), event)
  after = requests.mine(user, db, now) catch _ { return proof_only(false) }
  proof_only(identical(before, after))
}
