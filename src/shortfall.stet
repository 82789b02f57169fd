// Works out the fewest extra free hours that would let a day be staffed, and whose they could be.
// Like the planner, it knows nothing of the store or the clock.
import ./day { Interview }
import ./endings { Ending }
import ./planner { has_distinct_subjects, is_offered, Lineup, Offer, reorders }

// One person's hour, at a position in the day.
pub data Need { position: Size, person_id: Text }

// `needs` has each hour that's in some set of that many which would do.
pub data Shortfall { hours: Size, needs: Set<Need> }

// Says for each position whether it's staffed in an hour that has yet to be marked.
pub type Pattern = List<Bool>

pub fn extra_hours(pattern: [Bool]) -> Int { pattern.count(is_extra => is_extra) }

// `free` has the offers that there are, and `extra` those that marking an hour would add. Returns
// none if no set of hours would do.
pub fn find(current: [Interview], ending: Ending, free: [Offer], extra: [Offer]) -> Shortfall? {
  proved require has_distinct_subjects(current)
  claim every hours: Size {
    if is_enough(hours, current, ending, free, extra) {
      result is some(found) and found.hours <= hours
    }
  }

  claim if result is some(found) {
    is_enough(found.hours, current, ending, free, extra) and every need: Need {
      found.needs.has(need) == is_in_set_of(found.hours, current, ending, free, extra, need)
    }
  }

  proof none_are_enough_if_staffed(current, ending, free, extra)
  if ending.pools(current, free).any(pool => not planner.arrangements(current, pool).is_empty()) {
    return Shortfall { hours: 0, needs: Set() }
  }

  for hours in 1..=current.size {
    invariant every fewer in 0..hours { not is_enough(fewer, current, ending, free, extra) }

    proof enough_has_a_need(hours, current, ending, free, extra)
    needs = needs_in_sets_of(hours, current, ending, free, extra)
    if not needs.is_empty() { return Shortfall { hours, needs } }
  }

  none
}

// The hours in those sets of this many that let everyone who is booked keep their hour and subject.
pub fn needs_that_move_nobody(
  hours: Size,
  current: [Interview],
  ending: Ending,
  free: [Offer],
  extra: [Offer],
) -> Set<Need> {
  proved require has_distinct_subjects(current)

  needs_in_sets_of(
    hours,
    current,
    ending,
    free.filter(offer => displaces_nobody(current, offer)),
    extra.filter(offer => displaces_nobody(current, offer)),
  )
}

fn displaces_nobody(current: [Interview], offer: Offer) -> Bool {
  Interview { subject_id, interviewer_id } = current.get(offer.position) else return false
  interviewer_id is none or (interviewer_id == offer.person_id and subject_id == offer.subject_id)
}

fn needs_in_sets_of(
  hours: Size,
  current: [Interview],
  ending: Ending,
  free: [Offer],
  extra: [Offer],
) -> Set<Need> {
  proved require has_distinct_subjects(current)
  claim every need: Need {
    result.has(need) == is_in_set_of(hours, current, ending, free, extra, need)
  }

  wanted = patterns(current.size).filter(pattern => extra_hours(pattern) == hours)
  var needs = List<Need>()
  for tried, pattern in wanted {
    invariant every need: Need {
      needs.has(need)
        == any it in wanted[..tried] { is_used_by(it, current, ending, free, extra, need) }
    }

    needs.append(needs_of(pattern, current, ending, free, extra))
  }

  Set.of(needs)
}

fn needs_of(
  pattern: [Bool],
  current: [Interview],
  ending: Ending,
  free: [Offer],
  extra: [Offer],
) -> List<Need> {
  proved require has_distinct_subjects(current) and pattern.size == current.size
  claim every need: Need {
    result.has(need) == is_used_by(pattern, current, ending, free, extra, need)
  }

  pools = ending.pools(current, offers_in(pattern, free, extra))
  var needs = List<Need>()
  for position, is_extra in pattern {
    invariant every need: Need {
      needs.has(need)
        == (need.position < position and is_used_by(pattern, current, ending, free, extra, need))
    }

    if is_extra { needs.append(needs_at(position, current, pools)) }
  }

  needs
}

fn needs_at(position: Size, current: [Interview], pools: [List<Offer>]) -> List<Need> {
  proved require has_distinct_subjects(current) and position < current.size
  claim every need: Need {
    result.has(need)
      == (need.position == position and any lineup: Lineup {
        reorders(current, lineup)
          and any pool in pools { planner.is_seated_in(pool, lineup, position, need.person_id) }
      })
  }

  var people = List<Text>()
  for tried, pool in pools {
    invariant every person_id: Text {
      people.has(person_id) == any lineup: Lineup {
        reorders(current, lineup)
          and any it in pools[..tried] { planner.is_seated_in(it, lineup, position, person_id) }
      }
    }

    people.append(planner.who_can_take(current, pool, position))
  }

  people.map(person_id => Need { position, person_id })
}

fn offers_in(pattern: [Bool], free: [Offer], extra: [Offer]) -> List<Offer> {
  claim every i in 0..pattern.size {
    every subject_id: Text {
      every person_id: Text {
        is_offered(result, i, subject_id, person_id)
          == if pattern[i] {
            is_offered(extra, i, subject_id, person_id)
          } else {
            is_offered(free, i, subject_id, person_id)
          }
      }
    }
  }

  free.filter(offer => pattern.get(offer.position) == false)
    + extra.filter(offer => pattern.get(offer.position) == true)
}

// allow(deep-input): A day has at most four interviews.
fn patterns(size: Size) -> List<Pattern> {
  claim terminates
  claim every pattern: Pattern { result.has(pattern) == (pattern.size == size) }

  if size == 0 { return [[]] }
  shorter = patterns(size - 1)
  prove every pattern: Pattern {
    if pattern.size == size {
      shorter.has(pattern[1..]) and pattern == [pattern[0]] + pattern[1..]
    }
  }

  shorter.map(rest => [false] + rest) + shorter.map(rest => [true] + rest)
}

// ## What the claims mean

// Whether a lineup would staff the day once the pattern's hours were marked.
pub spec fn would_do(
  current: [Interview],
  ending: Ending,
  free: [Offer],
  extra: [Offer],
  lineup: [Interview],
  pattern: [Bool],
) -> Bool {
  reorders(current, lineup)
    and ending.allows(current, lineup)
    and pattern.size == lineup.size
    and every i in 0..lineup.size {
      lineup[i].interviewer_id is some(person_id)
        and (if pattern[i] {
          is_offered(extra, i, lineup[i].subject_id, person_id)
        } else {
          is_offered(free, i, lineup[i].subject_id, person_id)
        })
        and every earlier in 0..i { lineup[earlier].interviewer_id != person_id }
    }
}

// Whether some set of this many hours would do.
pub spec fn is_enough(
  hours: Int,
  current: [Interview],
  ending: Ending,
  free: [Offer],
  extra: [Offer],
) -> Bool {
  any lineup: Lineup {
    any pattern: Pattern {
      extra_hours(pattern) == hours and would_do(current, ending, free, extra, lineup, pattern)
    }
  }
}

pub spec fn is_in_set_of(
  hours: Int,
  current: [Interview],
  ending: Ending,
  free: [Offer],
  extra: [Offer],
  need: Need,
) -> Bool {
  any pattern: Pattern {
    extra_hours(pattern) == hours and is_used_by(pattern, current, ending, free, extra, need)
  }
}

pub spec fn is_used_by(
  pattern: [Bool],
  current: [Interview],
  ending: Ending,
  free: [Offer],
  extra: [Offer],
  need: Need,
) -> Bool {
  pattern.get(need.position) == true and any lineup: Lineup {
    would_do(current, ending, free, extra, lineup, pattern)
      and lineup[need.position].interviewer_id == need.person_id
  }
}

proof fn none_are_enough_if_staffed(
  current: [Interview],
  ending: Ending,
  free: [Offer],
  extra: [Offer],
) {
  claim is_enough(0, current, ending, free, extra) == any lineup: Lineup {
    reorders(current, lineup)
      and planner.is_staffed_from(free, lineup)
      and ending.allows(current, lineup)
  }

  prove every lineup: Lineup {
    if reorders(current, lineup)
        and planner.is_staffed_from(free, lineup)
        and ending.allows(current, lineup) {
      is_enough(0, current, ending, free, extra)
    }
  } by {
    pattern = List.filled(lineup.size, false)
    prove extra_hours(pattern) == 0 and would_do(current, ending, free, extra, lineup, pattern)
  }
}

proof fn enough_has_a_need(
  hours: Int,
  current: [Interview],
  ending: Ending,
  free: [Offer],
  extra: [Offer],
) {
  require hours > 0
  claim is_enough(hours, current, ending, free, extra)
    == any need: Need { is_in_set_of(hours, current, ending, free, extra, need) }

  prove every lineup: Lineup {
    every pattern: Pattern {
      if extra_hours(pattern) == hours and would_do(current, ending, free, extra, lineup, pattern) {
        any need: Need { is_in_set_of(hours, current, ending, free, extra, need) }
      }
    }
  } by {
    if pattern.find(true) is some(position) and lineup[position].interviewer_id is some(person_id) {
      prove is_in_set_of(hours, current, ending, free, extra, Need { position, person_id })
    }
  }
}
