// Picks a different person for each of a few seats, as cheaply as possible.

pub data Choice { person: Text, cost: u32 }
pub data Team { people: List<Text> = [], cost: Int = 0 }

// Whether `people` gives each of the first `count` seats one of its choices, with nobody twice.
pub spec fn fills(choices: [List<Choice>], count: Int, people: [Text]) -> Bool {
  count <= choices.size and count <= people.size and every seat in 0..count {
    choices[seat].any(choice => choice.person == people[seat])
      and every earlier in 0..seat { people[earlier] != people[seat] }
  }
}

spec fn avoids(people: [Text], count: Int, taken: [Text]) -> Bool {
  count <= people.size and every seat in 0..count { not taken.has(people[seat]) }
}

// `choices` has a list for each seat, with its cheapest first.
pub fn cheapest_team(choices: [List<Choice>]) -> Team? {
  claim if result is some(team) { fills(choices, choices.size, team.people) }
  claim if result is none {
    every people: List<Text> { not fills(choices, choices.size, people) }
  }

  search(choices, choices.size, [])
}

// Everyone who has this seat in some full team.
pub fn who_can_fill(choices: [List<Choice>], seat: Size) -> List<Text> {
  require seat < choices.size
  claim every person: Text { result.has(person) == can_fill(choices, seat, person) }

  team = cheapest_team(choices) else return []
  prove every choice in choices[seat] {
    if not team.people.has(choice.person) { can_fill(choices, seat, choice.person) }
  } by {
    shows_can_fill(choices, seat, team.people.with_item_at(seat, choice.person))
  }

  // Anyone who isn't in that team can simply step in, so only a few people need a search.
  choices[seat]
    .filter(choice => not team.people.has(choice.person) or has_team_with(choices, seat, choice))
    .map(choice => choice.person)
}

fn has_team_with(choices: [List<Choice>], seat: Size, choice: Choice) -> Bool {
  require seat < choices.size
  claim if choices[seat].has(choice) { result == can_fill(choices, seat, choice.person) }

  var narrowed: List<List<Choice>> = choices
  narrowed[seat] = [choice]
  cheapest_team(narrowed) is not none
}

pub spec fn can_fill(choices: [List<Choice>], seat: Size, person: Text) -> Bool {
  any people: List<Text> {
    fills(choices, choices.size, people) and people.get(seat) == person
  }
}

proof fn shows_can_fill(choices: [List<Choice>], seat: Size, people: List<Text>) {
  require seat < choices.size and fills(choices, choices.size, people)
  claim can_fill(choices, seat, people[seat])
}

// Fills the first `count` seats without anyone who is `taken`.
// allow(deep-input): It goes one deeper for each seat, and a day has at most four.
fn search(choices: [List<Choice>], count: Size, taken: List<Text>) -> Team? {
  require count <= choices.size
  claim terminates
  claim if result is some(team) {
    team.people.size == count
      and fills(choices, count, team.people)
      and avoids(team.people, count, taken)
  }

  claim if result is none {
    every people: List<Text> {
      not (fills(choices, count, people) and avoids(people, count, taken))
    }
  }

  if count == 0 { return Team {} }
  last = count - 1

  // If the other seats can't be filled at all, it's no use trying everyone in this one.
  if search(choices, last, taken) is none { return none }

  var best: Team? = none
  for tried, choice in choices[last] {
    invariant if best is none {
      every people: List<Text> {
        if fills(choices, count, people) and avoids(people, count, taken) {
          every earlier in 0..tried { choices[last][earlier].person != people[last] }
        }
      }
    }

    // The other seats can't take all of the cheapest few, so a dearer choice never wins.
    if best is not none and tried >= choices.size { break }
    if taken.has(choice.person) { continue }
    var team = search(choices, last, copy taken + [choice.person]) else continue
    team.people.push(choice.person)
    team.cost += choice.cost
    if best is some(cheapest) and cheapest.cost <= team.cost { continue }
    best = team
  }

  best
}
