// Like rules.tests, these break each rule on purpose.
import ./company { march }
import ./rules { broken_rule, sample, set_day }

// The rule that a recruiter breaks by changing the day at this hour on its date.
fn broken_by(before: Str, after: Str, hour: Int = 9) -> Text? {
  now = march(2, 0).date.start_of_day() + 1h * hour
  broken_rule(sample(before), "rita", now, db => set_day(edit db, after))
}

test "only someone who is qualified and free is booked" {
  rule = "only someone who is qualified and free is booked"
  expect broken_by("code:-", "code:ann") is none
  expect broken_by("code:-", each("code:di", "code:ed", "code:flo", "code:gus")) == rule
  expect broken_by("code:-", "code:ann", hour: 10) == rule
}

test "confirming covers every subject" {
  expect broken_by("code:- design:-", each("code:ann", "code:ann design:-"))
    == "confirming covers every subject"
}

test "a repair keeps the times if it can" {
  expect broken_by("code:- design:bo", "code:cy design:bo") is none
  moved = each("design:bo code:cy", "code:bo design:cy", "code:cy design:ann")
  expect broken_by("code:- design:bo", moved) == "a repair keeps the times if it can"
}

test "the subject that goes last is never put earlier" {
  (was, is_confirmed, after, is_allowed) = each(
    ("code:- design:-", false, "design:bo code:ann", true),
    ("code:- design:-", false, "code:ann design:bo", false),
    ("code:- design:bo", true, "code:cy design:bo", true),
    ("code:ann", true, "code:ann design:-", false),
    ("design:bo code:ann", true, "code:- design:-", false),
  )
  var before = sample(was)
  before.last_subject_id = "code"
  _ = before.days.update("day", day => { day.is_confirmed = is_confirmed })
  rule = broken_rule(before, "rita", Moment.epoch(), db => set_day(edit db, after))
  expect (rule is none) == is_allowed
  expect rule?.starts_with("the subject that goes last") != false
}

test "someone who is replaced stays off the day" {
  var before = sample("code:- design:bo")
  _ = before.days.update("day", day => day.taken_off.push("ann"))
  (after, is_same_day) = each(
    ("code:- design:bo", true),
    ("design:- code:-", true),
    ("code:-", false),
    ("golf:- design:bo", false),
  )
  rule = broken_rule(before, "rita", Moment.epoch(), db => set_day(edit db, after))
  expect rule == if is_same_day { some("someone who is replaced stays off the day") } else { none }
}

const no_clash = "nobody is booked during their own day as a candidate"

// Gives Ann, who has applied, a day of one interview.
fn plan_own_day(edit db: State, start: Slot) {
  interviews: List<Interview> = [Interview { subject_id: "design" }]
  db.days.put("own", Day { candidate_id: "her", recruiter_id: "rita", start, interviews })
}

test "nobody is booked during their own day as a candidate" {
  var before = sample("code:-")
  before.candidates.put("her", rules.candidate("Ann"))
  (start, hour) = (each(march(2, 10), march(2, 11)), each(9, 10))
  var steps: List<Text> = ["link", "plan", "book"]
  steps.swap(each(0..3), 2)
  for step in steps[..2] { take_step(edit before, step, start) }

  now = march(2, 0).date.start_of_day() + 1h * hour
  rule = broken_rule(before, "rita", now, db => take_step(edit db, steps[2], start))
  expect (rule == no_clash) == (start == march(2, 10) and hour == 9)
}

fn take_step(edit db: State, step: Str, start: Slot) {
  match step {
    "link" => {
      db.candidates.put("her", rules.candidate("ANN"))
      db.applicants.put("ann", "her")
    }
    "plan" => plan_own_day(edit db, start)
    else => set_day(edit db, "code:ann")
  }
}

test "an interview that has begun never changes" {
  expect broken_by("code:ann design:bo", "code:ann design:-", hour: 10) is none
  expect broken_by("code:ann design:bo", "code:- design:bo", hour: 10)
    == "an interview that has begun never changes"
}

// The rule that the admin breaks by turning the clock back an hour, at this hour on the day's date.
fn broken_by_zone(interviews: Str, hour: Int) -> Text? {
  now = march(2, 0).date.start_of_day() + 1h * hour
  broken_rule(sample(interviews), "admin", now, db => { db.time_zone = "Atlantic/Azores" })
}

test "an interview that has begun stays begun" {
  expect broken_by_zone("code:ann design:bo", hour: each(9, 12)) is none
  expect broken_by_zone("code:ann design:-", hour: 11) is none
  expect broken_by_zone("code:ann design:bo", hour: each(10, 11))
    == "an interview that has begun stays begun"
}

test "a booked hour stays marked free" {
  rule = broken_rule(
    sample("code:ann"),
    "ann",
    Moment.epoch(),
    db => db.free_hours.remove(("ann", march(2, 10))),
  )
  expect rule == "a booked hour stays marked free"
}

test "the store refuses a day that double-books someone, or repeats a meeting" {
  (candidate_id, start, person_id, is_refused) = each(
    ("yuri", march(2, 10), "ann", true),
    ("zoe", march(2, 10), "bo", true),
    ("zoe", march(3, 10), "ann", true),
    ("yuri", march(2, 11), "ann", false),
  )
  interview = Interview { subject_id: "design", interviewer_id: person_id }
  other = Day { candidate_id, recruiter_id: "rita", start, interviews: [interview] }
  expect sample("code:ann").days.has_conflict("other", other) == is_refused
}
