// Shows that a listed hour really helps.
part of cover

// Marking a listed hour, and changing nothing else that bookings go by, lowers the shortfall by
// one.
pub proof fn marking_lowers_the_shortfall(
  before: State,
  after: State,
  joined: Set<Text>,
  id: Str,
  day: Day,
  hours: Size,
  position: Size,
  person_id: Text,
  now: Slot,
) {
  require position < day.interviews.size
  require only_marks(before, after, person_id, day.slot(position))
  require is_short_by(before, joined, id, day, hours, now)
  require is_needed(before, joined, id, day, hours, position, person_id, now)
  claim is_short_by(after, joined, id, day, hours - 1, now)

  // A set that had this hour now needs one fewer.
  prove every lineup: Lineup {
    every to_mark: List<Bool> {
      if eligibility.would_do(before, joined, id, day, lineup, to_mark, now)
          and to_mark.get(position) == true
          and lineup[position].interviewer_id == person_id {
        is_enough(after, joined, id, day, to_mark.count(it => it) - 1, now)
      }
    }
  } by {
    rest = to_mark.with_item_at(position, false)
    prove eligibility.would_do(after, joined, id, day, lineup, rest, now)
  }

  // And no set has gained more than that.
  prove every lineup: Lineup {
    every to_mark: List<Bool> {
      if eligibility.would_do(after, joined, id, day, lineup, to_mark, now) {
        is_enough(before, joined, id, day, to_mark.count(it => it), now)
          or is_enough(before, joined, id, day, to_mark.count(it => it) + 1, now)
      }
    }
  } by {
    more = to_mark.with_item_at(position, true)
    count_with(to_mark, position, true, it => it)
    prove eligibility.would_do(before, joined, id, day, lineup, to_mark, now)
      or eligibility.would_do(before, joined, id, day, lineup, more, now)
  }
}

spec fn only_marks(before: State, after: State, person_id: Text, slot: Slot) -> Bool {
  identical(after.days, before.days)
    and identical(after.qualifications, before.qualifications)
    and after.last_subject_id == before.last_subject_id
    and identical(after.recusals, before.recusals)
    and identical(after.applicants, before.applicants)
    and every key: (Text, Slot) {
      (after.free_hours.row(key) is not none)
          == (before.free_hours.row(key) is not none or key == (person_id, slot))
        and after.declined_hours.row(key) == before.declined_hours.row(key)
    }
}

// agendas.stet proves that there's a proposal just when a day can be staffed.
pub proof fn no_shortfall_means_a_proposal(
  db: State,
  joined: Set<Text>,
  id: Str,
  day: Day,
  now: Slot,
) {
  require day.has_gaps()
  claim is_enough(db, joined, id, day, 0, now) == can_be_staffed(db, id, day, now)

  prove every lineup: Lineup {
    if eligibility.may_confirm(db, id, day, lineup, now) { is_enough(db, joined, id, day, 0, now) }
  } by {
    to_mark = List.filled(lineup.size, false)
    prove to_mark.count(it => it) == 0
      and eligibility.would_do(db, joined, id, day, lineup, to_mark, now)
  }

  prove every lineup: Lineup {
    if day.is_confirmed
        and planner.keeps_times(day.interviews, lineup)
        and eligibility.is_staffed(db, id, day, lineup, now) {
      eligibility.may_confirm(db, id, day, lineup, now)
    }
  }
}

proof fn offers_tell_what_would_do(
  db: State,
  joined: Set<Text>,
  id: Str,
  day: Day,
  now: Slot,
  ending: Ending,
  free: [Offer],
  extra: [Offer],
) {
  require availability.is_exact_ending(db, day, now, ending)
  require availability.are_exact(db, id, day, now, free)
  require availability.are_exact_extras(db, joined, id, day, now, extra)
  claim every hours: Size {
    shortfall.is_enough(hours, day.interviews, ending, free, extra)
      == is_enough(db, joined, id, day, hours, now)
  }

  claim every hours: Size {
    every need: Need {
      shortfall.is_in_set_of(hours, day.interviews, ending, free, extra, need)
        == is_needed(db, joined, id, day, hours, need.position, need.person_id, now)
    }
  }

  prove every lineup: Lineup {
    every pattern: List<Bool> {
      shortfall.would_do(day.interviews, ending, free, extra, lineup, pattern)
        == eligibility.would_do(db, joined, id, day, lineup, pattern, now)
    }
  }
}
