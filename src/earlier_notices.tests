import ./company { march }
import ./notice_readers { is_for_a_recruiter }
import ./notice_wording { headline }
import ./rules
import ./state { State }

test "a notice that an earlier release queued is sent as it was worded" {
  queued = json.decode_saved<Notice>(`{"person_id": "ann", "headline": "Canceled: Golf"}`)
  expect headline(queued, State {}, march(1, 9)) == "Canceled: Golf"
}

test "a request for a repair that an earlier release queued is still only for recruiters" {
  queued = each(
    `{"person_id": "rita", "headline": "Needs repair: Tue, Mar 2 at 10 AM"}`,
    `{"person_id": "rita", "broken_day_id": "day"}`,
  )
  expect is_for_a_recruiter(json.decode_saved<Notice>(queued).news)
}

test "a request for a repair that an earlier release queued says if the day has been missed" {
  queued = json.decode_saved<Notice>(
    each(
      `{"person_id": "rita", "headline": "Needs repair: Tue, Mar 2 at 10 AM"}`,
      `{"person_id": "rita", "broken_day_id": "day"}`,
    )
  )
  db = rules.sample("code:ann design:-")
  expect headline(queued, db, march(2, 10)) == "Needs repair: Tue, Mar 2 at 10 AM"
  expect headline(queued, db, march(2, 11)) == "Missed: Tue, Mar 2 at 10 AM"
}

test "every other notice that an earlier release queued keeps its news, and who has had it" {
  slot = march(2, 10)
  (coding, design) = (Booking { subject_id: "code", slot }, Booking { subject_id: "design", slot })
  at = `"slot": {"date": "2027-03-02", "hour": 10}`
  cases: List<(Text, News)> = [
    (`"lost": {"subject_id": "code", AT}`, :booking(coding, none)),
    (`"gained": {"subject_id": "design", AT}`, :booking(none, design)),
    (
      `"lost": {"subject_id": "code", AT}, "gained": {"subject_id": "design", AT}`,
      :booking(coding, design),
    ),
    (
      `"question": {"day_id": "day", AT, "request_id": "1"}`,
      :question(Question { day_id: "day", slot, request_id: "1" }),
    ),
    (
      `"answer": {"day_id": "day", "colleague_id": "cy", AT, "is_free": true}`,
      :answer(Answer { day_id: "day", colleague_id: "cy", slot, is_free: true }),
    ),
  ]

  for (fields, news) in cases {
    queued: Text = `{"person_id": "rita", "known_to": ["cy"], "refused": ["sam"], `
      + fields.replace("AT", at)
      + "}"
    expect json.decode_saved<Notice>(queued)
      == (Notice { addressee_id: "rita", news, known_to: ["cy"], refused: ["sam"] })
  }
}
