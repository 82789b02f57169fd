import random
import ./planner { every_lineup, lineup, offer }

fn listed(needs: Set<Need>) -> List<Text> {
  var found = List<Text>()
  for need in needs { found.push("{need.person_id} {need.position}") }
  found.sorted()
}

test "an hour is only listed if it's in a smallest set" {
  free = [offer(1, "design", "bo")]
  extra = [offer(0, "code", "cy"), offer(1, "code", "cy"), offer(0, "design", "bo")]
  found = find(lineup("code:- design:bo"), Ending {}, free, extra) else panic("Cy could help")
  expect found.hours == 1 and listed(found.needs) == ["cy 0"]
}

test "someone who is needed for one subject isn't listed for another" {
  extra = [offer(0, "code", "ann"), offer(0, "code", "cy"), offer(1, "design", "ann")]
  found = find(lineup("code:- design:-"), Ending {}, [], extra) else panic("they could help")
  expect found.hours == 2 and listed(found.needs) == ["ann 1", "cy 0"]
  expect find(lineup("code:- design:-"), Ending {}, [], [extra[0], extra[2]]) is none
}

test "nobody moves if two gaps swap their subjects" {
  (free, extra) = ([offer(1, "b", "bo"), offer(0, "c", "cy")], [offer(2, "a", "ann")])
  expect listed(needs_that_move_nobody(1, lineup("a:- b:bo c:-"), Ending {}, free, extra))
    == ["ann 2"]
}

test "the shortfall and its hours are what trying every lineup finds" (seed: Int) {
  var rng = random.new(seed)
  var current = List<Interview>()
  var free = List<Offer>()
  var extra = List<Offer>()
  (size, rarity) = (rng.below(4) + 1, rng.below(3) + 2)
  for position in 0..size {
    interviewer_id: Text? = if rng.below(2) == 0 { "p{position}" } else { none }
    current.push(Interview { subject_id: "s{position}", interviewer_id })
    for person in 0..6 {
      is_booked = interviewer_id == "p{person}"
      is_free = is_booked or rng.below(5) == 0
      for subject in 0..size {
        if not (is_booked and subject == position) and rng.below(rarity) > 0 { continue }
        made = offer(position, "s{subject}", "p{person}")
        if is_free { free.push(made) } else { extra.push(made) }
      }
    }
  }

  all = every_lineup(size, free + extra)
  compare_with(all, current, Ending {}, free, extra)

  ending = Ending { subject_id: "s{rng.below(size)}", is_confirmed: rng.below(2) == 0 }
  allowed = all.filter(picked => {
    picked.any(it => it.position == size - 1 and it.subject_id == ending.subject_id)
      or (ending.is_confirmed and picked.all(it => {
        was = current[it.position]
        was.subject_id == it.subject_id and (was.interviewer_id else it.person_id) == it.person_id
      }))
  })

  compare_with(allowed, current, ending, free, extra)
}

fn compare_with(
  all: [List<Offer>],
  current: [Interview],
  ending: Ending,
  free: [Offer],
  extra: [Offer],
) {
  fewest = all.map(picked => picked.count(it => extra.has(it))).min()
  found = find(current, ending, free, extra)
  expect found?.hours == fewest
  Shortfall { hours, needs } = found else return

  smallest = all.filter(picked => picked.count(it => extra.has(it)) == hours)
  expect listed(needs) == hours_used(smallest, extra)
  unmoved = smallest.filter(picked => {
    picked.all(it => {
      was = current[it.position]
      was.interviewer_id is none
        or was == (Interview { subject_id: it.subject_id, interviewer_id: it.person_id })
    })
  })

  expect listed(needs_that_move_nobody(hours, current, ending, free, extra))
    == hours_used(unmoved, extra)
}

fn hours_used(lineups: [List<Offer>], extra: [Offer]) -> List<Text> {
  used = extra.filter(it => lineups.any(picked => picked.has(it)))
  listed(Set.of(used.map(it => Need { position: it.position, person_id: it.person_id })))
}
