// Confirming a proposal or a repair. The lineup comes from the browser, where it may have been
// adjusted or left for hours, so all of it is checked again here.
import calls { Seen }
import server/backend { Tx, User }
import ../share/plans { Agenda, Seat }
import ../share/slots { Slot }
import ./access
import ./account
import ./agendas
import ./availability { Obstacle }
import ./booking_rules
import ./day { are_distinct, Day, Interview }
import ./days
import ./eligibility { can_keep_times, may_confirm, may_take }
import ./history
import ./invariants
import ./office
import ./planner { Offer }
import ./state { State }
import ./subjects

// allow(mass-assignment): The agenda's Slot is only compared.
export mutation confirm(
  user: User,
  edit db: State,
  edit tx: Tx,
  seen: Seen<Agenda>,
  seats: List<Seat>,
) {
  claim succeeds
    == (user.role >= 1
      and (old db).days.row(seen.value.id) is some(saved)
      and seen.value == agendas.agenda(old db, seen.value.id, saved)
      and may_confirm(
        old db,
        seen.value.id,
        saved,
        agendas.lineup_of(seats),
        office.slot_at(old db, old tx.now),
      ))
  claim if succeeds {
    db.days.row(seen.value.id)?.interviews == agendas.lineup_of(seats)
  }

  (id, now) = (seen.value.id, office.slot_at(db, tx.now))
  day = days.as_seen(db, access.recruiter(user), seen)
  lineup = agendas.lineup_of(seats)
  check_lineup(db, id, day, lineup, now)
  spec planned = day
  confirmed = Day { ..day, interviews: lineup, is_confirmed: true }
  days.save(edit db, edit tx, id, confirmed)
  what = if day.is_confirmed { "a repair" } else { "the lineup" }
  history.record(edit db, edit tx, day.candidate_id, "confirmed {what} for {day.start.label()}")
  proof invariants.hold_after_confirming(old db, db, id, planned, confirmed, now)
  proof booking_rules.confirming_puts_nothing_earlier(old db, id, planned, confirmed, now)
}

fn check_lineup(db: State, id: Str, day: Day, lineup: [Interview], now: Slot) {
  claim succeeds == may_confirm(db, id, day, lineup, now)

  if not day.has_gaps() { fail calls.invalid("This day has already been confirmed.") }
  if not day.is_covered_by(lineup) {
    fail calls.invalid("Every subject has to be covered exactly once.")
  }

  if not are_distinct(lineup) {
    fail calls.invalid("Nobody can interview the same candidate twice.")
  }

  prove planner.reorders(day.interviews, lineup)
  check_available(db, id, day, lineup, now)
  if moves_needlessly(db, id, day, lineup, now) {
    fail calls.invalid("A replacement is free, so nobody else has to move. Propose again.")
  }

  ending = availability.ending(db, day, now)
  if ending.subject_id is some(last_id) and not ending.allows(day.interviews, lineup) {
    fail calls.invalid("{subjects.saved(db, last_id).name} goes last. Propose again.")
  }
}

// Whether a repair changes more than the gaps, though they could simply be filled.
pub fn moves_needlessly(db: State, id: Str, day: Day, lineup: [Interview], now: Slot) -> Bool {
  claim result
    == (day.is_confirmed
      and can_keep_times(db, id, day, now)
      and not planner.keeps_times(day.interviews, lineup))

  day.is_confirmed
    and not planner.keeps_times(day.interviews, lineup)
    and planner.fill_gaps(day.interviews, availability.offers(db, id, day, now)) is not none
}

fn check_available(db: State, id: Str, day: Day, lineup: [Interview], now: Slot) {
  require lineup.size == day.interviews.size
  claim if succeeds {
    every i in 0..lineup.size {
      lineup[i] == day.interviews[i]
        or booking_rules.may_book(db, day.candidate_id, lineup[i], day.slot(i), now)
    }
  }

  claim succeeds == every i in 0..lineup.size {
    if lineup[i].interviewer_id is some(person_id) {
      may_take(db, id, day, i, lineup[i].subject_id, person_id, now)
    }
  }

  for position, interview in lineup {
    person_id = interview.interviewer_id else continue
    offer = Offer { position, subject_id: interview.subject_id, person_id }
    if availability.obstacle(db, id, day, offer, now) is some(obstacle) {
      fail calls.invalid(explain(db, obstacle, offer, day.slot(position)))
    }
  }
}

fn explain(db: State, obstacle: Obstacle, offer: Offer, slot: Slot) -> Text {
  name = account.name_of(db, offer.person_id)
  match obstacle {
    :hour_has_begun => "{slot.label()} has already passed."
    :not_qualified => "{name} doesn't cover {subjects.saved(db, offer.subject_id).name}."
    :recused => "{name} has declined to interview this candidate."
    :taken_off => "{name} has been taken off this day."
    :busy => "{name} is no longer free on {slot.label()}."
    :meets_on_another_day => "{name} interviews this candidate on another day."
    :is_a_candidate => "{name} is a candidate on {slot.label()}."
  }
}
