// Shows that the page, which only has a Plan, judges a lineup as the server does.
part of agendas

proof fn objects_as_the_server_does(
  db: State,
  id: Str,
  day: Day,
  now: Slot,
  sent: Plan,
  chosen: List<Seat>,
) {
  require shows(sent.agenda, day)
  require knows_who_is_available(db, id, day, now, sent)
  require availability.is_exact_ending(db, day, now, Ending {
    subject_id: sent.last_subject_id,
    is_confirmed: day.is_confirmed,
  })

  require every proposal in sent.proposals { may_confirm(db, id, day, lineup_of(proposal), now) }
  require sent.proposals.is_empty() != can_be_staffed(db, id, day, now)
  require is_open(day, now) or sent.proposals.is_empty()
  claim (sent.objection(chosen) is none) == may_confirm(db, id, day, lineup_of(chosen), now)

  lineup = lineup_of(chosen)
  fits_alike(sent.agenda, day, chosen)
  rearranges_alike(sent.agenda, day, chosen)
  prove every it in sent.proposals {
    sent.agenda.is_rearranged_by(it)
      == (day.is_confirmed and not planner.keeps_times(day.interviews, lineup_of(it)))
  }

  prove (sent.agenda.fits(chosen) and every i in 0..chosen.size { sent.is_available(chosen[i], i) })
    == (is_open(day, now)
      and planner.reorders(day.interviews, lineup)
      and eligibility.is_staffed(db, id, day, lineup, now))
  prove if is_open(day, now) and day.is_confirmed {
    (any it in sent.proposals { not sent.agenda.is_rearranged_by(it) })
      == eligibility.can_keep_times(db, id, day, now)
  }
}

spec fn shows(shown: Agenda, day: Day) -> Bool {
  shown.is_confirmed == day.is_confirmed and lineup_of(shown.seats) == day.interviews
}

proof fn fits_alike(shown: Agenda, day: Day, chosen: List<Seat>) {
  require shows(shown, day)
  claim shown.fits(chosen)
    == (planner.reorders(day.interviews, lineup_of(chosen)) and every i in 0..chosen.size {
      every earlier in 0..i { chosen[earlier].interviewer?.id != chosen[i].interviewer?.id }
    })
}

proof fn rearranges_alike(shown: Agenda, day: Day, chosen: List<Seat>) {
  require shows(shown, day)
  claim shown.is_rearranged_by(chosen)
    == (day.is_confirmed and not planner.keeps_times(day.interviews, lineup_of(chosen)))
}

spec fn knows_who_is_available(db: State, id: Str, day: Day, now: Slot, sent: Plan) -> Bool {
  every seat: Seat {
    every position: Size {
      sent.is_available(seat, position)
        == (is_open(day, now)
          and seat.interviewer is some(person)
          and planner.has_subject(day.interviews, seat.subject_id)
          and eligibility.may_take(db, id, day, position, seat.subject_id, person.id, now))
    }
  }
}

proof fn lists_who_may_take(db: State, id: Str, day: Day, now: Slot, sent: Plan, offers: [Offer]) {
  require are_options_for(offers, sent.options)
  require if is_open(day, now) {
    availability.are_exact(db, id, day, now, offers)
  } else {
    offers.is_empty()
  }

  claim knows_who_is_available(db, id, day, now, sent)

  prove every seat: Seat {
    every position: Size {
      sent.is_available(seat, position)
        == (seat.interviewer is some(person)
          and planner.is_offered(offers, position, seat.subject_id, person.id))
    }
  }
}
