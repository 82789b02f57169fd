// These tests break each rule on purpose. The mutations never do, so nothing else would notice if
// a rule were weakened or removed.
import ./hours { march }
import ./state { Subject }

// Rita is the only recruiter.
fn is_allowed(user_id: Str, make_edit: fn(edit State)) -> Bool {
  before = State {}
  role = if user_id == "rita" { Role.recruiter } else { Role.interviewer }
  var after = copy before, tx = saved_state.fake_tx(user_id, Moment.epoch(), role.rank())
  make_edit(edit after)
  saved_state.run_rules(before, after, edit tx)
  tx.broken_rule is none
}

test "only recruiters set someone else's name" {
  expect is_allowed(each("ann", "rita"), db => db.names.put("ann", "Ann"))
  expect not is_allowed("bo", db => db.names.put("ann", "Ann"))
}

test "only recruiters change their records" {
  who = each("ann", "rita")
  expect is_allowed(who, db => db.subjects.put("golf", Subject { name: "Golf" })) == (who == "rita")
  expect is_allowed(who, db => db.qualifications.put(("golf", "ann"), Moment.epoch()))
    == (who == "rita")
}

test "only you can change your free hours" {
  who = each("ann", "bo", "rita")
  expect is_allowed(who, db => db.free_hours.put(("ann", march(3, 9)), Moment.epoch()))
    == (who == "ann")
}

test "only an admin sets the time zone" {
  expect not is_allowed("rita", db => { db.time_zone = "Asia/Tokyo" })
}
