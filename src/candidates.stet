// The people who are being interviewed. Only recruiters can call these.
import calls { Edit, Seen }
import email { Email }
import time
import server/backend { Now, Tx, User }
import ../share/plans { Stage }
import ../share/slots { Slot }
import ./access
import ./access { Recruiter }
import ./agendas
import ./applicants
import ./days
import ./office
import ./state { Candidate, State }

pub data Details {
  name: state.UserName,
  email: Email,
  position: state.Position,
  briefing: state.Note,
}

pub data Profile { id: Text, details: Details }

pub data LatestDay { date: time.Date, stage: Stage }
pub data Listed { profile: Profile, latest: LatestDay? }

export query list(user: User, db: State, now: Now) -> List<Listed> {
  (recruiter, current) = (access.recruiter(user), office.slot_at(db, now))
  newest_first = db.candidates.all().reversed().keys()
  newest_first.map(id => Listed {
    profile: profile(db, recruiter, id),
    latest: latest_day(db, id, current),
  })
}

fn latest_day(db: State, id: Str, now: Slot) -> LatestDay? {
  (day_id, day) = try db.days_of_candidate(id).max_by(((_, it)) => it.start)
  LatestDay { date: day.start.date, stage: agendas.stage_of(db, day_id, day, now) }
}

export query one(user: User, db: State, id: Text) -> Profile {
  profile(db, access.recruiter(user), id)
}

export mutation add(user: User, edit db: State, edit tx: Tx, details: Details) -> Text {
  _ = access.recruiter(user)
  id = tx.new_id()
  save(edit db, tx, id, details)
  id
}

export mutation update(
  user: User,
  edit db: State,
  edit tx: Tx,
  id: Text,
  change: Edit<Details>,
) -> Details {
  details = change.over(profile(db, access.recruiter(user), id).details)
  save(edit db, tx, id, details)
  details
}

export mutation delete(user: User, edit db: State, edit tx: Tx, seen: Seen<Profile>) {
  id = seen.value.id
  seen.check_unchanged(profile(db, access.recruiter(user), id))
  days.remove_all(edit db, edit tx, id)
  forget_recusals(edit db, id)
  for key in db.history.all().under(id).keys() { db.history.remove(key) }
  applicants.unlink_candidate(edit db, id)
  db.candidates.remove(id)
}

fn forget_recusals(edit db: State, id: Str) {
  for key in db.recusals.all().under(id).keys() {
    invariant every other: (Text, Text) {
      db.recusals.row(other) == (old db).recusals.row(other)
        or (other.0 == id and db.recusals.row(other) is none)
    }

    db.recusals.remove(key)
  }
}

fn profile(db: State, recruiter: Recruiter, id: Str) -> Profile {
  Candidate { name, email: address, position, briefing } = access.candidate(db, recruiter, id)
  parsed = Email.read(address) else panic("only a valid address is saved")
  Profile { id, details: Details { name, email: parsed, position, briefing } }
}

// If one person could be entered twice, they could meet the same interviewer twice.
fn save(edit db: State, tx: Tx, id: Str, details: Details) {
  Details { name, position, briefing, .. } = details
  address: Text = "{details.email}"
  if db.candidates.find(it => it.email, address.lower_ascii()) is some((other_id, _))
      and other_id != id {
    fail calls.invalid("There's already a candidate with that email address.", field: "email")
  }

  applicants.link_candidate(edit db, tx, id, address)
  db.candidates.put(id, access.for_recruiters(Candidate {
    name,
    email: address,
    position,
    briefing,
  }))
}
