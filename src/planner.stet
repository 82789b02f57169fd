// Works out proposals and repairs. It knows nothing of the store or the clock, and is only told
// who could do what, and when.
import ./day { Interview }
import ./staffing { Choice, Team }

// A day's interviews, in order.
pub type Lineup = List<Interview>

// Someone who could take a subject at a position in the day. `workload` is how many other
// interviews they have that week.
pub data Offer { position: Size, subject_id: Text, person_id: Text, workload: u8 = 0 }

// The best lineup for each order of the subjects that works, with the best of those first.
pub fn arrangements(current: [Interview], offers: [Offer]) -> List<Lineup> {
  var found = List<(Int, Lineup)>()
  for order in orders(current) {
    choices = List.filled_by(order.size, position => {
      choices_for(current, offers, position, order[position].subject_id)
    })

    team = staffing.cheapest_team(choices) else continue
    found.push((team.cost, seated(order, team)))
  }

  found.sorted_by(((cost, _)) => cost).map(((_, lineup)) => lineup)
}

// The ways to mend a day that has gaps. Nothing moves unless it has to.
pub fn repairs(current: [Interview], offers: [Offer]) -> List<Lineup> {
  claim every people: List<Text> {
    if are_replacements(current, offers, people) {
      result.size == 1 and keeps_times(current, result[0])
    }
  }

  if fill_gaps(current, offers) is some(mended) { [mended] } else { arrangements(current, offers) }
}

// Whether `people` has everyone where they are now, and someone new who is on offer in each gap.
pub spec fn are_replacements(current: [Interview], offers: [Offer], people: [Text]) -> Bool {
  people.size == current.size and every i in 0..current.size {
    (every earlier in 0..i { people[earlier] != people[i] })
      and if current[i].interviewer_id is some(staying) {
        people[i] == staying
      } else {
        is_offered(offers, i, current[i].subject_id, people[i])
      }
  }
}

pub fn is_offered(offers: [Offer], position: Int, subject_id: Str, person_id: Str) -> Bool {
  claim result == any offer in offers {
    offer.position == position and offer.subject_id == subject_id and offer.person_id == person_id
  }

  offers.any(offer => {
    offer.position == position and offer.subject_id == subject_id and offer.person_id == person_id
  })
}

// Whether every subject, and everyone who has an interview, stays in the same place.
pub fn keeps_times(current: [Interview], mended: [Interview]) -> Bool {
  claim result
    == (mended.size == current.size and every i in 0..current.size {
      mended[i].subject_id == current[i].subject_id
        and (current[i].interviewer_id is none
          or mended[i].interviewer_id == current[i].interviewer_id)
    })

  if mended.size != current.size { return false }
  for i, interview in current {
    if mended[i].subject_id != interview.subject_id { return false }
    if interview.interviewer_id is not none and mended[i] != interview { return false }
  }

  true
}

// Finds someone for each gap, and leaves the rest of the day alone.
pub fn fill_gaps(current: [Interview], offers: [Offer]) -> Lineup? {
  claim if result is some(mended) { keeps_times(current, mended) }
  claim if result is none {
    every people: List<Text> { not are_replacements(current, offers, people) }
  }

  choices = List.filled_by(current.size, position => match current[position].interviewer_id {
    some(person) => [Choice { person, cost: 0 }]
    none => choices_for(current, offers, position, current[position].subject_id)
  })

  seated(current, try staffing.cheapest_team(choices))
}

fn choices_for(
  current: [Interview],
  offers: [Offer],
  position: Int,
  subject_id: Str,
) -> List<Choice> {
  claim every person: Text {
    result.any(choice => choice.person == person)
      == is_offered(offers, position, subject_id, person)
  }

  offers
    .filter(offer => offer.position == position and offer.subject_id == subject_id)
    .map(offer => Choice { person: offer.person_id, cost: cost_of(current, offer) })
    .sorted_by(choice => choice.cost)
}

// Each step outweighs any sum of the smaller ones. So a lineup first leaves as many people alone as
// it can, then keeps the rest on the day, in their own hours if possible, and last spreads the
// work.
fn cost_of(current: [Interview], offer: Offer) -> u32 {
  match current.find_where(interview => interview.interviewer_id == offer.person_id) {
    none => 1_010_000 + u32(offer.workload)
    some(position) if position != offer.position => 1_002_000
    some(position) if current[position].subject_id != offer.subject_id => 1_000_000
    some(_) => 0
  }
}

fn seated(order: [Interview], team: Team) -> Lineup {
  List.filled_by(order.size, position => Interview {
    subject_id: order[position].subject_id,
    interviewer_id: team.people[position],
  })
}

// Every order of the interviews, beginning with the one that they're in.
// allow(deep-input): A day has at most four interviews.
fn orders(interviews: [Interview]) -> List<Lineup> {
  claim terminates

  if interviews.is_empty() { return [[]] }
  var all = List<Lineup>()
  for i, first in interviews {
    for rest in orders(interviews[..i] + interviews[i + 1..]) { all.push([first] + rest) }
  }

  all
}
