import ./company { march }
import ./model { Place, Places, Visit }
import ./planner { lineup }

fn places_of(day: Day) -> Places {
  day.interviews.map(it => Place { subject_id: it.subject_id, person_id: it.interviewer_id })
}

// A busy morning seldom happens to drop just some of a day's interviews.
test "whichever gaps a day has, and whatever goes last, each change to it is the model's" {
  words = [each("a:ann", "a:-"), each("b:bo", "b:-"), each("c:cy", "c:-")]
  day = Day {
    candidate_id: "zoe",
    recruiter_id: "rita",
    start: march(2, 10),
    interviews: lineup(words.join(" ")),
    is_confirmed: true,
  }

  visit = Visit { candidate_id: "zoe", hour: 10, places: places_of(day), is_confirmed: true }
  (last_id, hour) = (each("a", "b", "c", "d", "e"), each(8..14))
  for letters in "a b c d ab ba bc cb ac ad abc cba abd dcb abcd dcba".split(' ') {
    subject_ids = List.filled_by(letters.size, i => Text("{Char(letters[i])}"))
    changed = day.changed(march(2, hour), subject_ids, last_id)
    expected = visit.changed(hour, subject_ids, last_id)
    expect places_of(changed) == expected.places and changed.is_confirmed == expected.is_confirmed
  }
}
