// A day as recruiters are sent it, with what the planner proposes for it.
import ./slots { Slot }

pub data Colleague { key id: Text, name: Text }

pub data Seat { key subject_id: Text, subject: Text, hue: Int, interviewer: Colleague? }

// What's saved. A recruiter sends this back with a decision, which is refused if it has changed.
pub data Agenda { id: Text, start: Slot, seats: List<Seat>, is_confirmed: Bool }

// Someone who could be put in a seat, and how many other interviews they have that week.
pub data Option { position: Size, subject_id: Text, person: Colleague, workload: Int }

pub type Stage = to_confirm | no_lineup | to_repair | no_repair | confirmed | missed | finished

// `proposals` has one lineup for each order that works, with the best first. The first `settled`
// seats can no longer change.
pub data Plan {
  candidate_id: Text,
  agenda: Agenda,
  stage: Stage,
  settled: Size,
  proposals: List<List<Seat>>,
  options: List<Option>,
}
