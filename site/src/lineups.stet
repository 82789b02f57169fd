// What the screens work out about a lineup.
import ../../share/plans { Agenda, Option, Plan, Seat }
import ../../share/slots { date_label, hour_label, Slot }

pub fn title(agenda: Agenda) -> Text {
  Slot { date, hour } = agenda.start
  "{date_label(date)} · {hour_label(hour)} – {hour_label(hour + agenda.seats.size)}"
}

pub fn has_hours_to_come(agenda: Agenda, now: Slot) -> Bool {
  last = Slot { ..agenda.start, hour: agenda.start.hour + agenda.seats.size - 1 }
  not last.has_begun(now)
}

// The day as a recruiter would send it to the candidate.
pub fn as_text(agenda: Agenda) -> Text {
  var text = title(agenda)
  for position, seat in agenda.seats {
    text += "\n{hour_label(agenda.start.hour + position)}: {seat.subject}"
    if seat.interviewer is some(person) { text += " with {person.name}" }
  }

  text
}

pub fn without_names(agenda: Agenda) -> (Slot, Bool, List<(Text, Text?)>) {
  ids = agenda.seats.map(seat => (seat.subject_id, seat.interviewer?.id))
  (agenda.start, agenda.is_confirmed, ids)
}

// Someone who is no longer on offer keeps the name that they had.
pub fn with_current_names(plan: Plan, seats: [Seat]) -> List<Seat> {
  seats.map(seat => {
    saved = plan.agenda.seats.first_where(it => it.subject_id == seat.subject_id)
    option = plan.options.first_where(it => it.person.id == seat.interviewer?.id)
    var named = Seat { ..seat, subject: saved?.subject else seat.subject }
    if option is some(found) { named.interviewer = found.person }
    named
  })
}

// Everyone who could take a subject at a position, with the least busy first.
pub fn options_at(plan: Plan, subject_id: Str, position: Int) -> List<Option> {
  plan.options
    .filter(option => option.position == position and option.subject_id == subject_id)
    .sorted_by(option => option.workload)
}

// The same for one of a lineup's seats, leaving out those who have another of them.
pub fn options_for(plan: Plan, seats: [Seat], position: Int) -> List<Option> {
  seat = seats.get(position) else return []
  options_at(plan, seat.subject_id, position).filter(option => {
    not seats.any(other => other != seat and other.interviewer?.id == option.person.id)
  })
}

// Why a lineup that was proposed earlier can't be confirmed now.
pub fn problem(plan: Plan, seats: [Seat]) -> Text? {
  claim (result is none) == (plan.objection(seats) is none)

  match try plan.objection(seats) {
    :does_not_fit => "This lineup no longer fits the day."
    :unavailable(position) => {
      name = seats[position].interviewer?.name else "An interviewer"
      "{name} is no longer available at {hour_label(plan.agenda.start.hour + position)}."
    }
    :needless_move => "A replacement has become free, so nobody else has to move."
    :wrong_ending => {
      name = last_subject(plan) else "Another subject"
      "{name} goes last, so this order no longer fits."
    }
  }
}

// The name of the subject that goes last, if the day has it still to come.
pub fn last_subject(plan: Plan) -> Text? {
  plan.agenda.seats.first_where(seat => seat.subject_id == plan.last_subject_id)?.subject
}

// Whether a subject can't be put at a position, on account of the one that goes last.
fn is_ruled_out(plan: Plan, subject_id: Str, position: Int) -> Bool {
  last_id = plan.last_subject_id else return false
  (subject_id == last_id) != (position == plan.agenda.seats.size - 1)
}

// Who could take a subject at a position, or none if it can't be there. A confirmed day's own
// interviews can stay, but only as they are.
pub fn who_could_take(plan: Plan, subject_id: Str, position: Int) -> List<Text>? {
  names = options_at(plan, subject_id, position).map(option => option.person.name)
  if not is_ruled_out(plan, subject_id, position) { return names }
  saved = plan.agenda.seats[position]
  if not plan.agenda.is_confirmed or saved.subject_id != subject_id { return none }
  if saved.interviewer is some(person) { [person.name] } else { names }
}

// The proposal after the one with these seats' order, which may have moved since it was shown.
pub fn next_order(plan: Plan, seats: [Seat]) -> Int {
  order = seats.map(seat => seat.subject_id)
  index = plan.proposals.find_where(it => it.map(seat => seat.subject_id) == order) else return 0
  (index + 1) % plan.proposals.size
}

// What a repair means for the person in one of its seats.
pub type Change = unchanged | newcomer | moved(from_hour: Int) | switched(from_subject: Text)

pub fn change(agenda: Agenda, seat: Seat, position: Int) -> Change {
  was_at =
    agenda.seats.find_where(saved => saved.interviewer == seat.interviewer) else return :newcomer
  if was_at != position { return :moved(agenda.start.hour + was_at) }
  if agenda.seats[was_at] == seat { :unchanged } else { :switched(agenda.seats[was_at].subject) }
}

// The names of the people whom a repair takes off the day.
pub fn released(agenda: Agenda, seats: [Seat]) -> List<Text> {
  agenda.seats
    .filter(saved => not seats.any(seat => seat.interviewer == saved.interviewer))
    .filter_map(saved => saved.interviewer?.name)
}
