// Who may see and do what. Queries and mutations ask these functions, and don't test the user
// themselves.
import calls
import server/backend { User }
import server/members
import server/private_rows { Private }
import ./day { Day }
import ./roles { Role }
import ./state { Candidate, State }

// A caller who may recruit. Only this module can make one, so code that needs one can't skip the
// test.
pub check Recruiter { pub readonly id: Text }

pub fn is_recruiter(user: User) -> Bool { user.role >= Role.recruiter.rank() }
pub fn is_admin(user: User) -> Bool { user.role >= Role.admin.rank() }

pub fn can_repair(member: members.Member) -> Bool {
  claim result == (member.role >= 1 and not member.invited and not member.disabled)

  member.role >= Role.recruiter.rank() and not member.invited and not member.disabled
}

pub fn recruiter(user: User) -> Recruiter {
  claim succeeds == (user.role >= 1)

  if not is_recruiter(user) { fail calls.forbidden("That's only for recruiters.") }
  Recruiter { id: user.id }
}

pub fn check_admin(user: User) {
  if not is_admin(user) { fail calls.forbidden("That's only for admins.") }
}

pub fn day(db: State, _recruiter: Recruiter, id: Str) -> Day {
  db.days.get(id) else fail calls.not_found("That day has been canceled.")
}

// A day on which the caller interviews, and where in it they come.
pub fn own_interview(db: State, caller_id: Str, day_id: Str) -> (Day, Size) {
  if db.days.get(day_id) is some(saved) and saved.position_of(caller_id) is some(position) {
    return (saved, position)
  }

  fail calls.not_found("You no longer have that interview.")
}

// ## Private rows

pub fn for_recruiters<T>(take row: T) -> Private<T> { Private("recruiters", row) }

pub fn open<T>(_recruiter: Recruiter, stored: Private<T>) -> read T {
  from stored

  stored.read(private_rows.read_as(stored.owner)) else never
}

pub fn candidate(db: State, asker: Recruiter, id: Str) -> Candidate {
  stored = db.candidates.get(id) else fail calls.not_found("That candidate has been deleted.")
  open(asker, stored)
}

// All that an interviewer may know about a candidate.
pub data Briefing { name: Text, position: Text, notes: Text }

pub fn briefing(db: State, user: User, day_id: Str) -> Briefing {
  claim if succeeds {
    db.days.row(day_id) is some(saved)
      and saved.interviews.any(it => it.interviewer_id == user.id)
      and db.candidates.row(saved.candidate_id) is some(row)
      and row.read(private_rows.read_as(row.owner)) is some(theirs)
      and result
        == (Briefing { name: theirs.name, position: theirs.position, notes: theirs.briefing })
  }

  (own_day, _) = own_interview(db, user.id, day_id)
  stored = db.candidates.get(own_day.candidate_id) else panic("a day goes with its candidate")
  found = stored.read(private_rows.read_as(stored.owner)) else never
  Briefing { name: found.name, position: found.position, notes: found.briefing }
}
