// No mutation can save rows like these, but a backup or another release could have them.
import ./company { march }
import ./day { Interview }
import ./rules { broken_rule, sample, set_day }

type Damage =
  | no_candidate
  | hour_not_free
  | recused
  | not_confirmed
  | second_meeting
  | interviewer_in_two_places
  | candidate_in_two_places

// Zoe meets Ann on Tuesday at 10, and Yuri meets her at 11.
fn two_days() -> State {
  var db = sample("code:ann")
  db.candidates.put("yuri", rules.candidate("Yuri"))
  add_day(edit db, "yuri", march(2, 11), "ann")
  db
}

fn add_day(edit db: State, candidate_id: Str, start: Slot, interviewer_id: Text) {
  interviews: List<Interview> = [Interview { subject_id: "design", interviewer_id }]
  db.days.put("other", Day {
    candidate_id,
    recruiter_id: "rita",
    start,
    interviews,
    is_confirmed: true,
  })
}

test "each kind of damage to the saved rows is noticed" {
  var db = two_days()
  expect hold_of_every_day(db)
  match each(Damage.all) {
    :no_candidate => db.candidates.remove("zoe")
    :hour_not_free => db.free_hours.remove(("ann", march(2, 10)))
    :recused => db.recusals.put(("zoe", "ann"), Moment.epoch())
    :not_confirmed => _ = db.days.update("day", it => { it.is_confirmed = false })
    :second_meeting => add_day(edit db, "zoe", march(2, 11), "ann")
    :interviewer_in_two_places => add_day(edit db, "yuri", march(2, 10), "ann")
    :candidate_in_two_places => add_day(edit db, "zoe", march(2, 10), "bo")
  }

  expect not hold_of_every_day(db)
}

test "rows that disagree are refused when they come from nowhere, as they do at a start" {
  expect broken_rule(State {}, "rita", Moment.epoch(), db => set_day(edit db, "code:-"))
    == "each day agrees with the other rows"
}
