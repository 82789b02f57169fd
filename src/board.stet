// The recruiters' overview of every day from today on.
import time
import server/backend { Now, User }
import ../share/plans { Agenda, Stage }
import ../share/slots { Slot }
import ./access
import ./agendas
import ./office
import ./requests
import ./state { State }

// `requests` counts those that are waiting for an answer.
pub data Entry { candidate_id: Text, name: Text, agenda: Agenda, stage: Stage, requests: Int }

// `waiting` has the days that a recruiter has to do something about. Both lists are soonest first.
pub data Board { today: time.Date, waiting: List<Entry> = [], staffed: List<Entry> = [] }

export query upcoming(user: User, db: State, now: Now) -> Board {
  (recruiter, current) = (access.recruiter(user), office.slot_at(db, now))
  var board = Board { today: current.date }
  for row in db.days.all_by(it => it.start).from(Slot { date: current.date, hour: 0 }) {
    (id, day) = (row.key(), row.value())
    candidate = access.candidate(db, recruiter, day.candidate_id)
    entry = Entry {
      candidate_id: day.candidate_id,
      name: candidate.name,
      agenda: agendas.agenda(db, id, day),
      stage: agendas.stage_of(db, id, day, current),
      requests: requests.waiting_for(db, id, current).size,
    }

    if day.has_gaps() { board.waiting.push(entry) } else { board.staffed.push(entry) }
  }

  board
}
