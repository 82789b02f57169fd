// What the screens work out about a lineup.
import ../../share/slots { hour_label }
import ../../src/agendas { Agenda, Option, Plan, Seat }

pub fn hours_label(agenda: Agenda) -> Text {
  "{hour_label(agenda.start.hour)} – {hour_label(agenda.start.hour + agenda.seats.size)}"
}

// Everyone who could take one of a lineup's seats, leaving out those who have another of them.
pub fn options_for(plan: Plan, seats: [Seat], position: Int) -> List<Option> {
  seat = seats.get(position) else return []
  plan.options
    .filter(option => {
      option.position == position
        and option.subject_id == seat.subject_id
        and not seats.any(other => other != seat and other.interviewer?.id == option.person.id)
    })
    .sorted_by(option => option.workload)
}

pub fn is_available(plan: Plan, seat: Seat, position: Int) -> Bool {
  plan.options.any(option => {
    option.position == position
      and option.subject_id == seat.subject_id
      and option.person.id == seat.interviewer?.id
  })
}

// Why a lineup that was proposed earlier can't be confirmed now.
pub fn problem(plan: Plan, seats: [Seat]) -> Text? {
  for position, seat in seats {
    if not is_available(plan, seat, position) and seat.interviewer is some(person) {
      return "{person.name} is no longer available at {hour_label(plan.agenda.start.hour + position)}."
    }
  }

  none
}
