// These tests break each rule on purpose. The mutations never do, so nothing else would notice if
// a rule were weakened or removed.
import server/private_rows { Private }
import ./access
import ./company { march }
import ./day { Day }
import ./planner { lineup }
import ./state { Candidate, Request, Subject, UserName }

// Zoe's day starts on Tuesday at 10. Ann, Bo and Cy cover both subjects and are free for both
// hours. Di covers nothing, Ed has no hours, Flo has declined Zoe, and Gus has declined 10 AM.
pub fn sample(interviews: Str) -> State {
  var db = State {}
  db.candidates.put("zoe", candidate("Zoe"))
  for person in ["ann", "bo", "cy", "di", "ed", "flo", "gus"] {
    for (subject, slot) in [("code", march(2, 10)), ("design", march(2, 11))] {
      if person != "di" { db.qualifications.put((subject, person), Moment.epoch()) }
      if person != "ed" { db.free_hours.put((person, slot), Moment.epoch()) }
    }
  }

  db.recusals.put(("zoe", "flo"), Moment.epoch())
  db.declined_hours.put(("gus", march(2, 10)), Moment.epoch())
  set_day(edit db, interviews)
  db
}

pub fn candidate(name: UserName) -> Private<Candidate> {
  access.for_recruiters(Candidate { name, email: "{name}@example.com", position: "", briefing: "" })
}

pub fn set_day(edit db: State, interviews: Str) {
  db.days.put("day", Day {
    candidate_id: "zoe",
    recruiter_id: "rita",
    start: march(2, 10),
    interviews: lineup(interviews),
    is_confirmed: true,
  })
}

fn is_allowed(user_id: Str, make_edit: fn(edit State)) -> Bool {
  broken_rule(sample("code:ann design:bo"), user_id, Moment.epoch(), make_edit) is none
}

table role_of(user_id: Str) -> Role {
  "admin" => :admin
  "rita"  => :recruiter
  else    => :interviewer
}

pub fn broken_rule(before: State, user_id: Str, now: Moment, make_edit: fn(edit State)) -> Text? {
  var after = copy before, tx = saved_state.fake_tx(user_id, now, role_of(user_id).rank())
  make_edit(edit after)
  saved_state.run_rules(before, after, edit tx)
  tx.broken_rule.map(rule => "{rule.text()}")
}

test "only recruiters set someone else's name" {
  expect is_allowed(each("ann", "rita"), db => db.names.put("ann", "Ann"))
  expect not is_allowed("bo", db => db.names.put("ann", "Ann"))
}

test "only recruiters change their records" {
  who = each("ann", "rita")
  expect is_allowed(who, db => db.subjects.put("golf", Subject { name: "Golf" })) == (who == "rita")
  expect is_allowed(who, db => db.qualifications.put(("golf", "ann"), Moment.epoch()))
    == (who == "rita")
  expect is_allowed(who, db => { db.last_subject_id = "code" }) == (who == "rita")
}

test "a colleague is the candidate who has their address" {
  rule = broken_rule(sample("code:-"), "rita", Moment.epoch(), db => db.applicants.put("di", "zoe"))
  expect rule == "a colleague is the candidate who has their address"
}

test "only you can change your free hours" {
  who = each("ann", "bo", "rita")
  expect is_allowed(who, db => db.free_hours.put(("ann", march(3, 9)), Moment.epoch()))
    == (who == "ann")
  expect is_allowed(who, db => db.declined_hours.put(("ann", march(2, 10)), Moment.epoch()))
    == (who == "ann")
}

test "a declined hour stays so until it's marked again" {
  (now, marked) = (Moment.epoch() + 1h, each(march(2, 10), march(2, 11)))
  rule = broken_rule(sample("code:ann"), "gus", now, db => {
    db.free_hours.put(("gus", marked), now)
    db.declined_hours.remove(("gus", march(2, 10)))
  })

  expect (rule is none) == (marked == march(2, 10))
}

test "only recruiters ask, and never for a declined hour" {
  (who, whom) = (each("ed", "rita"), each("ed", "gus"))
  expect is_allowed(who, db => db.requests.put(("day", whom, march(2, 10)), Request { id: "1" }))
    == (who == "rita" and whom == "ed")
}

fn with_request() -> State {
  var db = sample("code:- design:bo")
  db.requests.put(("day", "ed", march(2, 10)), Request { id: "1" })
  db
}

test "an interviewer can only close their own request" {
  who = each("ed", "bo")
  rule = broken_rule(with_request(), who, Moment.epoch(), db => {
    db.requests.remove(("day", "ed", march(2, 10)))
  })

  expect (rule is none) == (who == "ed")
}

test "a request closes when its day is staffed, changed or removed" {
  change =
    each("code:ann design:bo", "code:-", "code:- golf:-", "later", "removed", "code:- design:-")
  rule = broken_rule(with_request(), "rita", Moment.epoch(), db => match change {
    "removed" => db.days.remove("day")
    "later" => {
      set_day(edit db, "code:- design:-")
      _ = db.days.update("day", day => { day = Day { ..day, start: march(3, 10) } })
    }
    else => set_day(edit db, change)
  })

  expect (rule is none) == (change == "code:- design:-")
  expect rule?.starts_with("a request closes") != false
}

test "only an admin sets the time zone" {
  expect not is_allowed("rita", db => { db.time_zone = "Asia/Tokyo" })
}

test "an interviewer can only give up their own interview" {
  expect is_allowed("ann", db => set_day(edit db, "code:- design:bo"))
  wrong = each("code:ann design:-", "code:- design:-", "code:cy design:bo")
  expect not is_allowed("ann", db => set_day(edit db, wrong))
  expect not is_allowed("ann", db => db.days.remove("day"))
}

test "only you can decline a candidate, and it lasts" {
  who = each("cy", "rita")
  expect is_allowed(who, db => db.recusals.put(("zoe", "cy"), Moment.epoch())) == (who == "cy")
  expect not is_allowed(who, db => db.recusals.remove(("zoe", "flo")))
}
