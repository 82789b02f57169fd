// A day as recruiters are sent it, with what the planner proposes for it.
import ./slots { Slot }

pub data Colleague { key id: Text, name: Text }

pub data Seat { key subject_id: Text, subject: Text, hue: Int, interviewer: Colleague? }

// What's saved. A recruiter sends this back with a decision, which is refused if it has changed.
pub data Agenda { id: Text, start: Slot, seats: List<Seat>, is_confirmed: Bool }

// Someone who could be put in a seat, and how many other interviews they have that week.
pub data Option { position: Size, subject_id: Text, person: Colleague, workload: Int }

pub type Stage = to_confirm | no_lineup | to_repair | no_repair | confirmed | missed | finished

// `proposals` has one lineup for each order that works, with the best first. The first `settled`
// seats can no longer change. `last_subject_id` is the subject that goes last, if the day has it
// still to come.
pub data Plan {
  candidate_id: Text,
  agenda: Agenda,
  stage: Stage,
  settled: Size,
  last_subject_id: Text?,
  proposals: List<List<Seat>>,
  options: List<Option>,
}

pub type Objection = does_not_fit | unavailable(position: Size) | needless_move | wrong_ending

// Why the server would refuse to confirm these seats. The page disables Confirm by this, and
// agendas.stet proves that the two agree.
pub fn Plan.objection(self, seats: [Seat]) -> Objection? {
  if not @agenda.fits(seats) { return :does_not_fit }
  for position, seat in seats {
    if not @is_available(seat, position) { return :unavailable(position) }
  }

  if @agenda.is_rearranged_by(seats) and @proposals.any(it => not @agenda.is_rearranged_by(it)) {
    return :needless_move
  }

  if @ends_rightly(seats) { none } else { :wrong_ending }
}

// A repair that only fills the gaps can end as the day does.
pub fn Plan.ends_rightly(self, seats: [Seat]) -> Bool {
  @last_subject_id is none
    or seats.last()?.subject_id == @last_subject_id
    or (@agenda.is_confirmed and not @agenda.is_rearranged_by(seats))
}

pub fn Plan.is_available(self, seat: Seat, position: Int) -> Bool {
  @options.any(it => {
    it.position == position
      and it.subject_id == seat.subject_id
      and it.person.id == seat.interviewer?.id
  })
}

// Whether the seats have each of the day's subjects, and no two have the same person. Whether
// each has anyone at all is left to `is_available`.
pub fn Agenda.fits(self, seats: [Seat]) -> Bool {
  for position, seat in seats {
    if seats[..position].any(it => it.interviewer?.id == seat.interviewer?.id) { return false }
  }

  seats.size == @seats.size
    and @seats.all(saved => seats.any(it => it.subject_id == saved.subject_id))
}

// Whether a repair changes more than the day's gaps. A new name for someone isn't a change.
pub fn Agenda.is_rearranged_by(self, seats: [Seat]) -> Bool {
  if not @is_confirmed { return false }
  for position, saved in @seats {
    seat = seats.get(position) else return true
    if seat.subject_id != saved.subject_id { return true }
    if saved.interviewer is some(person) and seat.interviewer?.id != person.id { return true }
  }

  seats.size != @seats.size
}
