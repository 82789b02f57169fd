// Who could help with a day that no lineup fits, and asking them. Only recruiters can call these.
part proofs/cover

import calls
import unicode
import server/backend { Now, Request, Tx, User }
import server/members
import ../share/plans { Colleague }
import ../share/slots { Slot }
import ./access
import ./account
import ./agendas
import ./availability
import ./day { Day }
import ./eligibility { can_be_staffed, is_enough, is_needed, is_short_by }
import ./endings { Ending }
import ./history
import ./notices
import ./office
import ./planner { Lineup, Offer }
import ./requests
import ./shortfall { Need }
import ./state { database, State }

// An hour that would help if it were marked. `workload` is their other interviews that week.
pub data Helper { person: Colleague, slot: Slot, moves_nobody: Bool, workload: Int }

// `shortfall` is 0 if the day has a proposal, and none if nobody can help.
pub data Help { shortfall: Size?, helpers: List<Helper> = [] }

pub data Asked { person: Colleague, slot: Slot }

// `asked` has the day's waiting requests, earliest first.
pub data Cover { day_id: Text, help: Help, asked: List<Asked> }

// A query that takes the State couldn't see who has joined.
export query for_candidate(user: User, request: Request, now: Now, id: Text) -> List<Cover> {
  joined = joined_among(database.members().list().items)
  database.read(request, db => covers(user, db, now, joined, id))
}

// One for each of a candidate's days that has a gap and isn't missed.
pub fn covers(user: User, db: State, now: Now, joined: Set<Text>, id: Str) -> List<Cover> {
  claim if succeeds {
    every sent in result {
      db.days.row(sent.day_id) is some(day)
        and is_right(sent.help, db, joined, sent.day_id, day, office.slot_at(db, now))
    }
  }

  claim every day_id: Text {
    if succeeds
        and db.days.row(day_id) is some(day)
        and day.candidate_id == id
        and agendas.is_open(day, office.slot_at(db, now)) {
      any sent in result { sent.day_id == day_id }
    }
  }

  _ = access.candidate(db, access.recruiter(user), id)
  current = office.slot_at(db, now)
  open_days(db, id, current).map(((day_id, day)) => Cover {
    day_id,
    help: help(db, joined, day_id, day, current),
    asked: asked(db, day_id, current),
  })
}

fn open_days(db: State, candidate_id: Str, now: Slot) -> List<(Text, Day)> {
  claim every it in result { db.days.row(it.0) == it.1 }
  claim every id: Text {
    if db.days.row(id) is some(day)
        and day.candidate_id == candidate_id
        and agendas.is_open(day, now) {
      any it in result { it.0 == id }
    }
  }

  db.days_of_candidate(candidate_id).filter(((_, day)) => agendas.is_open(day, now))
}

// allow(mass-assignment): A Slot is only a date and an hour.
export mutation ask(
  user: User,
  edit db: State,
  edit tx: Tx,
  day_id: Text,
  person_id: Text,
  slot: Slot,
) {
  claim identical(db, State { ..old db, requests: db.requests, history: db.history })

  day = access.day(db, access.recruiter(user), day_id)
  (now, joined) = (office.slot_at(db, tx.now), joined_among(tx.members.list().items))
  name = account.name_of(db, person_id)
  if not help(db, joined, day_id, day, now).helpers
      .any(it => it.person.id == person_id and it.slot == slot) {
    fail calls.invalid("{name} is no longer on the list for {slot.label()}.")
  }

  key = (day_id, person_id, slot)
  if db.requests.has(key) { return }
  request = state.Request { id: tx.new_id() }
  db.requests.insert(key, request)
  notices.announce_request(edit tx, key, request)
  history.record(edit db, edit tx, day.candidate_id, "asked {name} to interview on {slot.label()}")
}

fn asked(db: State, day_id: Str, now: Slot) -> List<Asked> {
  requests.waiting_for(db, day_id, now)
    .map(((_, person_id, slot)) => Asked { person: account.colleague(db, person_id), slot })
    .sorted_by(it => (it.slot.hour, unicode.name_key(it.person.name)))
}

fn joined_among(everyone: [members.Member]) -> Set<Text> {
  Set.of(everyone.filter(it => not it.invited and not it.disabled).map(it => it.id))
}

fn help(db: State, joined: Set<Text>, day_id: Str, day: Day, now: Slot) -> Help {
  claim is_right(result, db, joined, day_id, day, now)
  claim every it in result.helpers { db.declined_hours.row((it.person.id, it.slot)) is none }

  free = availability.offers(db, day_id, day, now)
  extra = availability.extra_offers(db, joined, day_id, day, now)
  ending = availability.ending(db, day, now)
  proof offers_tell_what_would_do(db, joined, day_id, day, now, ending, free, extra)
  found = shortfall.find(day.interviews, ending, free, extra) else return Help { shortfall: none }
  moving_nobody = if day.interviews.any(it => it.interviewer_id is not none) {
    shortfall.needs_that_move_nobody(found.hours, day.interviews, ending, free, extra)
  } else {
    Set<Need>()
  }

  Help { shortfall: found.hours, helpers: ranked(db, day_id, day, found.needs, moving_nobody) }
}

fn ranked(
  db: State,
  day_id: Str,
  day: Day,
  needs: Set<Need>,
  moving_nobody: Set<Need>,
) -> List<Helper> {
  claim every it in result {
    any need: Need {
      needs.has(need) and it.is_for(day, need.position, need.person_id)
    }
  }

  claim every need: Need {
    if needs.has(need) {
      any it in result { it.is_for(day, need.position, need.person_id) }
    }
  }

  helpers = needs.keys().map(need => Helper {
    person: account.colleague(db, need.person_id),
    slot: day.slot(need.position),
    moves_nobody: moving_nobody.has(need),
    workload: availability.workload_in_week(db, need.person_id, day_id, day.start.date),
  })

  helpers.sorted_by(it => {
    (not it.moves_nobody, it.workload, it.slot.hour, unicode.name_key(it.person.name), it.person.id)
  })
}

// Whether it has the day's shortfall, and just the hours that are in some smallest set.
spec fn is_right(
  sent: Help,
  db: State,
  joined: Set<Text>,
  day_id: Str,
  day: Day,
  now: Slot,
) -> Bool {
  hours = sent.shortfall
    else return sent.helpers.is_empty()
      and every count: Size { not is_enough(db, joined, day_id, day, count, now) }

  is_short_by(db, joined, day_id, day, hours, now)
    and (every it in sent.helpers {
      any position: Size {
        it.is_for(day, position, it.person.id)
          and is_needed(db, joined, day_id, day, hours, position, it.person.id, now)
      }
    })
    and every position: Size {
      every person_id: Text {
        if is_needed(db, joined, day_id, day, hours, position, person_id, now) {
          any it in sent.helpers { it.is_for(day, position, person_id) }
        }
      }
    }
}

spec fn Helper.is_for(self, day: Day, position: Size, person_id: Text) -> Bool {
  position < day.interviews.size and @slot == day.slot(position) and @person.id == person_id
}
