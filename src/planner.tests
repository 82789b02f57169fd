import random

// A lineup is written as "code:ann design:-", where a dash is a gap.
pub fn lineup(text: Str) -> Lineup {
  text.split(' ').list().map(word => {
    (subject_id, person) = word.cut(':')
    Interview {
      subject_id,
      interviewer_id: if person == "-" { none } else { person.map(it => Text(it)) },
    }
  })
}

pub fn offer(position: Size, subject_id: Str, person_id: Str, workload: u8 = 0) -> Offer {
  Offer { position, subject_id, person_id, workload }
}

test "the subjects are reordered to fit people's hours" {
  offers = [offer(1, "code", "ann"), offer(0, "design", "bo")]
  expect arrangements(lineup("code:- design:-"), offers) == [lineup("design:bo code:ann")]
}

test "someone who can do anything is saved for what nobody else can" {
  offers = [offer(0, "code", "ann"), offer(0, "code", "bo", workload: 9), offer(1, "design", "ann")]
  expect arrangements(lineup("code:- design:-"), offers) == [lineup("code:bo design:ann")]
}

test "one person can't cover two subjects" {
  offers = [offer(0, "code", "ann"), offer(1, "design", "ann")]
  expect arrangements(lineup("code:- design:-"), offers).is_empty()
}

test "a repair takes an overworked replacement before it moves anyone" {
  by_moving = [offer(0, "design", "bo"), offer(1, "design", "bo"), offer(1, "code", "di")]
  broken = lineup("code:- design:bo")
  expect repairs(broken, by_moving) == [lineup("design:bo code:di")]
  expect repairs(broken, by_moving + [offer(0, "code", "cy", workload: 255)])
    == [lineup("code:cy design:bo")]
}

test "a large team is searched quickly, even when there's no answer" {
  var offers = List<Offer>()
  for position in 0..4 {
    for person in 0..300 {
      offers += [offer(position, "a", "{person}"), offer(position, "b", "{person}")]
    }

    offers += [offer(position, "c", "ann"), offer(position, "d", "ann")]
  }

  expect arrangements(lineup("a:- b:- c:- d:-"), offers).is_empty()
  expect arrangements(lineup("a:- b:- c:- d:-"), offers + [offer(3, "d", "bo")]).size == 6
}

// ## Against trying everything

const team_size = 6

// Every valid lineup, found by trying each offer at each position.
pub fn every_lineup(size: Int, offers: [Offer]) -> List<List<Offer>> {
  if size == 0 { return [[]] }
  var found = List<List<Offer>>()
  for start in every_lineup(size - 1, offers) {
    for next in offers {
      is_new = start.all(it => it.subject_id != next.subject_id and it.person_id != next.person_id)
      if next.position == size - 1 and is_new { found.push(copy start + [copy next]) }
    }
  }

  found
}

// How many people are disturbed, dropped and given another hour, and how busy the new ones are.
fn harm(current: [Interview], picked: [Offer]) -> (Int, Int, Int, Int) {
  var disturbed = 0, dropped = 0, moved = 0
  for position, interview in current {
    person = interview.interviewer_id else continue
    now = picked.first_where(it => it.person_id == person)
    if now?.position != position or now?.subject_id != interview.subject_id { disturbed += 1 }
    if now is none { dropped += 1 } else if now?.position != position { moved += 1 }
  }

  newcomers =
    picked.filter(it => not current.any(old_one => old_one.interviewer_id == it.person_id))
  (disturbed, dropped, moved, newcomers.sum(it => Int(it.workload)))
}

fn as_lineup(picked: [Offer]) -> Lineup {
  picked.map(it => Interview { subject_id: it.subject_id, interviewer_id: it.person_id })
}

test "an arrangement is found whenever there is one, and the first does the least harm" (
  seed: Int,
) {
  var rng = random.new(seed), current = Lineup(), offers = List<Offer>()
  (size, rarity) = (rng.below(4) + 1, rng.below(8) + 3)
  for position in 0..size {
    interviewer_id: Text? = if rng.below(2) == 0 { "p{position}" } else { none }
    for subject in 0..size {
      for person in 0..team_size {
        is_there = subject == position and interviewer_id == "p{person}"
        if is_there or rng.below(if size < 3 { 2 } else { rarity }) == 0 {
          offers.push(offer(position, "s{subject}", "p{person}", u8(rng.below(9))))
        }
      }
    }

    current.push(Interview { subject_id: "s{position}", interviewer_id })
  }

  (valid, proposed) = (every_lineup(size, offers), arrangements(current, offers))
  expect proposed.is_empty() == valid.is_empty()
  valid_lineups = valid.map(picked => as_lineup(picked))
  expect proposed.all(it => valid_lineups.has(it))
  best = valid_lineups.find(proposed.first() else return) else never
  expect valid.all(other => harm(current, valid[best]) <= harm(current, other))
}
