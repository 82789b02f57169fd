// Which lineups a day may have, given the subject that goes last. Like the planner, this knows
// nothing of the store or the clock.
import ./day { Interview }
import ./planner { is_staffed_from, keeps_times, Lineup, Offer, reorders }

// `subject_id` is none if the day may end with any of its subjects.
pub data Ending { subject_id: Text? = none, is_confirmed: Bool = false }

// Filling a confirmed day's gaps doesn't put it in order, so that's allowed wherever the subject
// is.
pub fn Ending.allows(self, current: [Interview], lineup: [Interview]) -> Bool {
  last = lineup.last() else return true
  @subject_id is none
    or last.subject_id == @subject_id
    or (@is_confirmed and keeps_times(current, lineup))
}

// Whether some lineup that's allowed could use this offer, whoever else was free.
pub fn Ending.has_room_for(self, current: [Interview], offer: Offer) -> Bool {
  last_id = @subject_id else return true
  fits_ending(last_id, current, offer) or (@is_confirmed and is_in_place(current, offer))
}

// Sorts offers into pools, so that the allowed lineups are those that a single pool can staff.
pub fn Ending.pools(self, current: [Interview], offers: [Offer]) -> List<List<Offer>> {
  claim every lineup: Lineup {
    if reorders(current, lineup) {
      (any pool in result { is_staffed_from(pool, lineup) })
        == (is_staffed_from(offers, lineup) and @allows(current, lineup))
    }
  }

  last_id = @subject_id else return [offers]
  ordered = offers.filter(offer => fits_ending(last_id, current, offer))
  if @is_confirmed {
    [ordered, offers.filter(offer => is_in_place(current, offer))]
  } else {
    [ordered]
  }
}

fn fits_ending(last_id: Str, current: [Interview], offer: Offer) -> Bool {
  (offer.subject_id == last_id) == (offer.position == current.size - 1)
}

fn is_in_place(current: [Interview], offer: Offer) -> Bool {
  Interview { subject_id, interviewer_id } = current.get(offer.position) else return false
  subject_id == offer.subject_id and (interviewer_id is none or interviewer_id == offer.person_id)
}
