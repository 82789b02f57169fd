// Works out the fewest extra free hours that would let a day be staffed, and whose they could be.
// Like the planner, it knows nothing of the store or the clock.
import ./day { Interview }
import ./planner { Offer }

// One person's hour, at a position in the day.
pub data Need { position: Size, person_id: Text }

// `needs` has each hour that's in some set of that many which would do.
pub data Shortfall { hours: Size, needs: Set<Need> }

// Says for each position whether it's staffed in an hour that has yet to be marked.
pub type Pattern = List<Bool>

// `free` has the offers that there are, and `extra` those that marking an hour would add. Returns
// none if no set of hours would do.
pub fn find(current: [Interview], free: [Offer], extra: [Offer]) -> Shortfall? {
  if not planner.arrangements(current, free).is_empty() {
    return Shortfall { hours: 0, needs: Set() }
  }

  for hours in 1..=current.size {
    needs = needs_in_sets_of(hours, current, free, extra)
    if not needs.is_empty() { return Shortfall { hours, needs } }
  }

  none
}

// The hours in those sets of this many that let everyone who is booked keep their hour and subject.
pub fn needs_that_move_nobody(
  hours: Size,
  current: [Interview],
  free: [Offer],
  extra: [Offer],
) -> Set<Need> {
  needs_in_sets_of(
    hours,
    current,
    free.filter(offer => displaces_nobody(current, offer)),
    extra.filter(offer => displaces_nobody(current, offer)),
  )
}

fn displaces_nobody(current: [Interview], offer: Offer) -> Bool {
  Interview { subject_id, interviewer_id } = current.get(offer.position) else return false
  interviewer_id is none or (interviewer_id == offer.person_id and subject_id == offer.subject_id)
}

fn needs_in_sets_of(hours: Size, current: [Interview], free: [Offer], extra: [Offer]) -> Set<Need> {
  var needs = Set<Need>()
  for pattern in patterns(current.size) {
    if pattern.count(is_extra => is_extra) != hours { continue }
    offers = free.filter(offer => pattern.get(offer.position) == false)
      + extra.filter(offer => pattern.get(offer.position) == true)
    for position, is_extra in pattern {
      if not is_extra { continue }
      for person_id in planner.who_can_take(current, offers, position) {
        _ = needs.add(Need { position, person_id })
      }
    }
  }

  needs
}

// allow(deep-input): A day has at most four interviews.
fn patterns(size: Size) -> List<Pattern> {
  if size == 0 { return [[]] }
  shorter = patterns(size - 1)
  shorter.map(rest => [false] + rest) + shorter.map(rest => [true] + rest)
}
