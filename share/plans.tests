import time

fn seat(subject_id: Str, id: Str, name: Str = "") -> Seat {
  Seat { subject_id, subject: subject_id, hue: 1, interviewer: Colleague { id, name } }
}

// Coding has a gap that Cy could fill, and Bo has Design. They could also swap hours.
fn broken_day() -> Plan {
  var options = List<Option>()
  for position in 0..2 {
    for (subject_id, id) in [("code", "cy"), ("design", "bo")] {
      options.push(Option { position, subject_id, person: Colleague { id, name: "" }, workload: 0 })
    }
  }

  agenda = Agenda {
    id: "day",
    start: Slot { date: time.Date { year: 2027, month: 3, day: 2 }, hour: 10 },
    seats: [Seat { ..seat("code", ""), interviewer: none }, seat("design", "bo")],
    is_confirmed: true,
  }

  proposals: List<List<Seat>> = [[seat("code", "cy"), seat("design", "bo")]]
  Plan {
    candidate_id: "zoe",
    agenda,
    stage: :to_repair,
    settled: 0,
    last_subject_id: none,
    proposals,
    options,
  }
}

test "each objection has its own reason" {
  plan = broken_day()
  expect plan.objection([seat("code", "cy")]) == :does_not_fit
  expect plan.objection([seat("code", "cy"), seat("design", "di")]) == :unavailable(1)
  expect plan.objection([seat("design", "bo"), seat("code", "cy")]) == :needless_move
}

test "someone who has changed their name hasn't been moved" {
  expect broken_day().objection([seat("code", "cy"), seat("design", "bo", name: "Robert")]) is none
}
