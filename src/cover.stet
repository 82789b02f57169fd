// Who could help with a day that no lineup fits, and asking them. Only recruiters can call these.
import calls
import unicode
import server/backend { Now, Request, Tx, User }
import server/members
import ../share/plans { Colleague }
import ../share/slots { Slot }
import ./access
import ./account
import ./agendas
import ./availability
import ./day { Day }
import ./history
import ./notices
import ./office
import ./requests
import ./shortfall
import ./state { database, State }

// An hour that would help if it were marked. `workload` is their other interviews that week.
pub data Helper { person: Colleague, slot: Slot, moves_nobody: Bool, workload: Int }

// `shortfall` is 0 if the day has a proposal, and none if nobody can help.
pub data Help { shortfall: Size?, helpers: List<Helper> = [] }

pub data Asked { person: Colleague, slot: Slot }

// `asked` has the day's waiting requests, earliest first.
pub data Cover { day_id: Text, help: Help, asked: List<Asked> }

// A query that takes the State couldn't see who has joined.
export query for_candidate(user: User, request: Request, now: Now, id: Text) -> List<Cover> {
  joined = joined_among(database.members().list().items)
  database.read(request, db => covers(user, db, now, joined, id))
}

// One for each of a candidate's days that has a gap and isn't missed.
pub fn covers(user: User, db: State, now: Now, joined: Set<Text>, id: Str) -> List<Cover> {
  _ = access.candidate(db, access.recruiter(user), id)
  current = office.slot_at(db, now)
  theirs = db.days.all_with_key(it => it.candidate, id).to_list()
  theirs.filter(((_, day)) => agendas.is_open(day, current)).map(((day_id, day)) => Cover {
    day_id,
    help: help(db, joined, day_id, day, current),
    asked: asked(db, day_id, current),
  })
}

// allow(mass-assignment): A Slot is only a date and an hour.
export mutation ask(
  user: User,
  edit db: State,
  edit tx: Tx,
  day_id: Text,
  person_id: Text,
  slot: Slot,
) {
  day = access.day(db, access.recruiter(user), day_id)
  (now, joined) = (office.slot_at(db, tx.now), joined_among(tx.members.list().items))
  name = account.name_of(db, person_id)
  if not help(db, joined, day_id, day, now).helpers
      .any(it => it.person.id == person_id and it.slot == slot) {
    fail calls.invalid("{name} is no longer on the list for {slot.label()}.")
  }

  key = (day_id, person_id, slot)
  if db.requests.has(key) { return }
  request = state.Request { id: tx.new_id() }
  db.requests.insert(key, request)
  notices.announce_request(edit tx, key, request)
  history.record(edit db, edit tx, day.candidate_id, "asked {name} to interview on {slot.label()}")
}

fn asked(db: State, day_id: Str, now: Slot) -> List<Asked> {
  requests.waiting_for(db, day_id, now)
    .map(((_, person_id, slot)) => Asked { person: account.colleague(db, person_id), slot })
    .sorted_by(it => (it.slot.hour, unicode.name_key(it.person.name)))
}

fn joined_among(everyone: [members.Member]) -> Set<Text> {
  Set.of(everyone.filter(it => not it.invited and not it.disabled).map(it => it.id))
}

fn help(db: State, joined: Set<Text>, day_id: Str, day: Day, now: Slot) -> Help {
  free = availability.offers(db, day_id, day, now)
  extra = availability.extra_offers(db, joined, day_id, day, now)
  found = shortfall.find(day.interviews, free, extra) else return Help { shortfall: none }
  moving_nobody = if day.interviews.any(it => it.interviewer_id is not none) {
    shortfall.needs_that_move_nobody(found.hours, day.interviews, free, extra)
  } else {
    Set<shortfall.Need>()
  }

  var helpers = List<Helper>()
  for need in found.needs {
    helpers.push(Helper {
      person: account.colleague(db, need.person_id),
      slot: day.slot(need.position),
      moves_nobody: moving_nobody.has(need),
      workload: availability.workload_in_week(db, need.person_id, day_id, day.start.date),
    })
  }

  helpers.sort_by(it => {
    (not it.moves_nobody, it.workload, it.slot.hour, unicode.name_key(it.person.name), it.person.id)
  })

  Help { shortfall: found.hours, helpers }
}
