// Works out proposals and repairs. It knows nothing of the store or the clock, and is only told
// who could do what, and when.
import ./day { Interview }
import ./staffing { Choice, Team }

// A day's interviews, in order.
pub type Lineup = List<Interview>

// Someone who could take a subject at a position in the day. `workload` is how many other
// interviews they have that week.
pub data Offer { position: Size, subject_id: Text, person_id: Text, workload: u8 = 0 }

// The best lineup for each order of the subjects that works, with the best of those first.
pub fn arrangements(current: [Interview], offers: [Offer]) -> List<Lineup> {
  proved require has_distinct_subjects(current)
  claim every lineup in result {
    reorders(current, lineup) and is_staffed_from(offers, lineup)
  }

  claim every lineup: Lineup {
    if reorders(current, lineup) and is_staffed_from(offers, lineup) {
      has_order_of(result, lineup)
    }
  }

  var found = List<(Int, Lineup)>()
  all_orders = orders(current)
  for tried, order in all_orders {
    invariant every it in found { reorders(current, it.1) and is_staffed_from(offers, it.1) }
    invariant every lineup: Lineup {
      if is_staffed_from(offers, lineup) and has_order_of(all_orders[..tried], lineup) {
        any it in found { is_in_order(it.1, lineup) }
      }
    }

    if best_in_order(current, offers, order) is some(best) { found.push(best) }
  }

  found.sorted_by(((cost, _)) => cost).map(((_, lineup)) => lineup)
}

// The cheapest lineup that has the subjects in this order, and what it costs.
fn best_in_order(current: [Interview], offers: [Offer], order: [Interview]) -> (Int, Lineup)? {
  claim if result is some((_, best)) { is_in_order(order, best) and is_staffed_from(offers, best) }
  claim every lineup: Lineup {
    if is_in_order(order, lineup) and is_staffed_from(offers, lineup) { result is not none }
  }

  choices = choices_in_order(current, offers, order)
  prove every lineup: Lineup {
    if is_in_order(order, lineup) and is_staffed_from(offers, lineup) {
      staffing.fills(choices, choices.size, people_in(lineup))
    }
  }

  team = try staffing.cheapest_team(choices)
  (team.cost, seated(order, team))
}

// Everyone who has this position in some lineup. They may be listed more than once.
pub fn who_can_take(current: [Interview], offers: [Offer], position: Size) -> List<Text> {
  require position < current.size
  proved require has_distinct_subjects(current)
  claim every person_id: Text {
    result.has(person_id) == any lineup: Lineup {
      reorders(current, lineup) and is_seated_in(offers, lineup, position, person_id)
    }
  }

  all_orders = orders(current)
  var found = List<Text>()
  for tried, order in all_orders {
    invariant every person_id: Text {
      found.has(person_id) == any lineup: Lineup {
        has_order_of(all_orders[..tried], lineup)
          and is_seated_in(offers, lineup, position, person_id)
      }
    }

    found.append(who_can_take_in_order(offers, order, position))
  }

  found
}

fn who_can_take_in_order(offers: [Offer], order: [Interview], position: Size) -> List<Text> {
  require position < order.size
  claim every person_id: Text {
    result.has(person_id) == any lineup: Lineup {
      is_in_order(order, lineup) and is_seated_in(offers, lineup, position, person_id)
    }
  }

  choices = choices_in_order(order, offers, order)
  prove every lineup: Lineup {
    if is_in_order(order, lineup) and is_staffed_from(offers, lineup) {
      staffing.fills(choices, choices.size, people_in(lineup))
    }
  }

  prove every people: List<Text> {
    if staffing.fills(choices, choices.size, people) {
      any lineup: Lineup {
        is_in_order(order, lineup) and is_seated_in(offers, lineup, position, people[position])
      }
    }
  } by {
    team_makes_a_lineup(offers, order, people, position)
  }

  staffing.who_can_fill(choices, position)
}

fn choices_in_order(
  current: [Interview],
  offers: [Offer],
  order: [Interview],
) -> List<List<Choice>> {
  List.filled_by(order.size, position => {
    choices_for(current, offers, position, order[position].subject_id)
  })
}

// The ways to mend a day that has gaps. Nothing moves unless it has to.
pub fn repairs(current: [Interview], offers: [Offer]) -> List<Lineup> {
  proved require has_distinct_subjects(current)
  claim every people: List<Text> {
    if are_replacements(current, offers, people) {
      result.size == 1 and keeps_times(current, result[0])
    }
  }

  claim if can_fill_gaps(current, offers) {
    every lineup in result { keeps_times(current, lineup) }
  }

  claim if may_stay(current, offers) {
    every lineup in result {
      reorders(current, lineup) and is_staffed_from(offers, lineup)
    }
  }

  claim every lineup: Lineup {
    if reorders(current, lineup) and is_staffed_from(offers, lineup) { not result.is_empty() }
  }

  claim if may_stay(current, offers) and not can_fill_gaps(current, offers) {
    every lineup: Lineup {
      if reorders(current, lineup) and is_staffed_from(offers, lineup) {
        has_order_of(result, lineup)
      }
    }
  }

  if fill_gaps(current, offers) is some(mended) { [mended] } else { arrangements(current, offers) }
}

// Whether every subject, and everyone who has an interview, stays in the same place.
pub fn keeps_times(current: [Interview], mended: [Interview]) -> Bool {
  claim result
    == (mended.size == current.size and every i in 0..current.size {
      mended[i].subject_id == current[i].subject_id
        and (current[i].interviewer_id is none
          or mended[i].interviewer_id == current[i].interviewer_id)
    })

  if mended.size != current.size { return false }
  for i, interview in current {
    if mended[i].subject_id != interview.subject_id { return false }
    if interview.interviewer_id is not none and mended[i] != interview { return false }
  }

  true
}

// Finds someone for each gap, and leaves the rest of the day alone.
pub fn fill_gaps(current: [Interview], offers: [Offer]) -> Lineup? {
  claim if result is some(mended) { keeps_times(current, mended) }
  claim if result is some(mended) and may_stay(current, offers) { is_staffed_from(offers, mended) }
  claim if result is none {
    every people: List<Text> { not are_replacements(current, offers, people) }
  }

  claim every lineup: Lineup {
    if keeps_times(current, lineup) and is_staffed_from(offers, lineup) { result is not none }
  } by {
    prove are_replacements(current, offers, people_in(lineup))
  }

  choices = List.filled_by(current.size, position => match current[position].interviewer_id {
    some(person) => [Choice { person, cost: 0 }]
    none => choices_for(current, offers, position, current[position].subject_id)
  })

  seated(current, try staffing.cheapest_team(choices))
}

fn choices_for(
  current: [Interview],
  offers: [Offer],
  position: Int,
  subject_id: Str,
) -> List<Choice> {
  claim every person: Text {
    result.any(choice => choice.person == person)
      == is_offered(offers, position, subject_id, person)
  }

  offers
    .filter(offer => offer.position == position and offer.subject_id == subject_id)
    .map(offer => Choice { person: offer.person_id, cost: cost_of(current, offer) })
    .sorted_by(choice => choice.cost)
}

// Each step outweighs any sum of the smaller ones. So a lineup first leaves as many people alone as
// it can, then keeps the rest on the day, in their own hours if possible, and last spreads the
// work.
fn cost_of(current: [Interview], offer: Offer) -> u32 {
  match current.find_where(interview => interview.interviewer_id == offer.person_id) {
    none => 1_010_000 + u32(offer.workload)
    some(position) if position != offer.position => 1_002_000
    some(position) if current[position].subject_id != offer.subject_id => 1_000_000
    some(_) => 0
  }
}

fn seated(order: [Interview], team: Team) -> Lineup {
  List.filled_by(order.size, position => Interview {
    subject_id: order[position].subject_id,
    interviewer_id: team.people[position],
  })
}

// Every order of the interviews, beginning with the one that they're in.
// allow(deep-input): A day has at most four interviews.
fn orders(interviews: [Interview]) -> List<Lineup> {
  proved require has_distinct_subjects(interviews)
  claim terminates
  claim every order in result { reorders(interviews, order) }
  claim every lineup: Lineup {
    if reorders(interviews, lineup) { has_order_of(result, lineup) }
  }

  if interviews.is_empty() { return [[]] }
  var all = List<Lineup>()
  for first in 0..interviews.size {
    invariant every lineup: Lineup {
      every earlier in 0..first {
        if reorders(interviews, lineup) and lineup[0].subject_id == interviews[earlier].subject_id {
          has_order_of(all, lineup)
        }
      }
    }

    others = interviews[..first] + interviews[first + 1..]
    endings = orders(others)
    more = with_first(interviews[first], endings)

    // A lineup that begins with this interview goes on with some order of the others.
    prove every lineup: Lineup {
      if reorders(interviews, lineup) and lineup[0].subject_id == interviews[first].subject_id {
        has_order_of(more, lineup)
      }
    } by {
      prove reorders(others, lineup[1..])
      prove has_order_of(endings, lineup[1..])
    }

    all.append(more)
  }

  all
}

fn with_first(first: Interview, endings: [Lineup]) -> List<Lineup> {
  claim result.size == endings.size
    and every i in 0..endings.size { result[i] == [first] + endings[i] }
  claim every lineup: Lineup {
    if lineup.size > 0
        and lineup[0].subject_id == first.subject_id
        and has_order_of(endings, lineup[1..]) {
      has_order_of(result, lineup)
    }
  }

  endings.map(rest => [first] + rest)
}

// ## What the claims mean

pub spec fn has_distinct_subjects(lineup: [Interview]) -> Bool {
  every later in 0..lineup.size {
    every earlier in 0..later { lineup[earlier].subject_id != lineup[later].subject_id }
  }
}

pub spec fn has_subject(lineup: [Interview], subject_id: Str) -> Bool {
  any interview in lineup { interview.subject_id == subject_id }
}

// Whether a lineup has each of the day's subjects exactly once, and no others.
pub spec fn reorders(current: [Interview], lineup: [Interview]) -> Bool {
  lineup.size == current.size
    and has_distinct_subjects(lineup)
    and (every wanted in current { has_subject(lineup, wanted.subject_id) })
    and (every given in lineup { has_subject(current, given.subject_id) })
}

// Whether each interview has someone who is on offer for it, and nobody has two.
pub spec fn is_staffed_from(offers: [Offer], lineup: [Interview]) -> Bool {
  every i in 0..lineup.size {
    lineup[i].interviewer_id is some(person_id)
      and is_offered(offers, i, lineup[i].subject_id, person_id)
      and every earlier in 0..i { lineup[earlier].interviewer_id != person_id }
  }
}

pub spec fn is_seated_in(
  offers: [Offer],
  lineup: [Interview],
  position: Size,
  person_id: Text,
) -> Bool {
  is_staffed_from(offers, lineup) and lineup.get(position)?.interviewer_id == person_id
}

pub spec fn can_fill_gaps(current: [Interview], offers: [Offer]) -> Bool {
  any lineup: Lineup {
    keeps_times(current, lineup) and is_staffed_from(offers, lineup)
  }
}

// Whether `people` has everyone where they are now, and someone new who is on offer in each gap.
pub spec fn are_replacements(current: [Interview], offers: [Offer], people: [Text]) -> Bool {
  people.size == current.size and every i in 0..current.size {
    (every earlier in 0..i { people[earlier] != people[i] })
      and if current[i].interviewer_id is some(staying) {
        people[i] == staying
      } else {
        is_offered(offers, i, current[i].subject_id, people[i])
      }
  }
}

// Whether everyone who has an interview is on offer for it.
pub spec fn may_stay(current: [Interview], offers: [Offer]) -> Bool {
  every i in 0..current.size {
    if current[i].interviewer_id is some(id) { is_offered(offers, i, current[i].subject_id, id) }
  }
}

pub fn is_offered(offers: [Offer], position: Int, subject_id: Str, person_id: Str) -> Bool {
  claim result == any offer in offers {
    offer.position == position and offer.subject_id == subject_id and offer.person_id == person_id
  }

  offers.any(offer => {
    offer.position == position and offer.subject_id == subject_id and offer.person_id == person_id
  })
}

spec fn is_in_order(order: [Interview], lineup: [Interview]) -> Bool {
  lineup.size == order.size
    and every i in 0..order.size { lineup[i].subject_id == order[i].subject_id }
}

spec fn has_order_of(all: [Lineup], lineup: [Interview]) -> Bool {
  any order in all { is_in_order(order, lineup) }
}

spec fn people_in(lineup: [Interview]) -> [Text] { lineup.map(it => it.interviewer_id else "") }

proof fn team_makes_a_lineup(
  offers: [Offer],
  order: [Interview],
  people: List<Text>,
  position: Size,
) {
  require position < order.size <= people.size and every i in 0..order.size {
    is_offered(offers, i, order[i].subject_id, people[i])
      and every earlier in 0..i { people[earlier] != people[i] }
  }

  claim any lineup: Lineup {
    is_in_order(order, lineup) and is_seated_in(offers, lineup, position, people[position])
  }

  lineup = List.filled_by(order.size, i => Interview {
    subject_id: order[i].subject_id,
    interviewer_id: people[i],
  })

  prove is_in_order(order, lineup) and is_seated_in(offers, lineup, position, people[position])
}
