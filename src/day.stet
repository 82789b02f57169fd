// A candidate's day of interviews, as it's saved.
import server/store
import ../share/slots { Slot }

// It has no interviewer until the day is confirmed, or once they've declined.
pub data Interview { subject_id: Text, interviewer_id: Text? = none }

// The interviews take an hour each, and run back to back from `start`. `recruiter_id` is whoever
// planned the day. A day stays confirmed when someone declines, and then has a gap to repair.
pub data Day {
  candidate_id: Text,
  recruiter_id: Text,
  start: Slot,
  interviews: List<Interview>,
  is_confirmed: Bool = false,
  taken_off: List<Text> = [],  // whom a recruiter has replaced since she last changed the day
}
  where 1 <= interviews.size <= 4
    and start.has_room_for(interviews.size)
    and are_distinct(interviews)

pub data DayIndexes {
  start: store.Index<Slot>,
  candidate: store.Index<Text>,

  // The store gives each of these keys to only one day. So nobody is in two interviews at once, and
  // no interviewer meets a candidate on two days.
  candidate_hour: store.Index<(Text, Slot)>,
  interviewer_hour: store.Index<(Text, Slot)>,
  meeting: store.Index<(Text, Text)>,
}

pub DayIndexes is store.Indexes<Text, Day> {
  fn add_keys(edit self, _id: Text, day: Day) {
    claim every key: (Text, Slot) {
      @candidate_hour.has(key) == ((old @candidate_hour).has(key) or day.occupies(key.0, key.1))
    }

    claim every key: (Text, Slot) {
      @interviewer_hour.has(key) == ((old @interviewer_hour).has(key) or day.books(key.0, key.1))
    }

    claim every key: (Text, Text) {
      @meeting.has(key) == ((old @meeting).has(key) or day.introduces(key.0, key.1))
    }

    claim every id: Text {
      @candidate.has(id) == ((old @candidate).has(id) or day.candidate_id == id)
    }

    @start.add(day.start)
    @candidate.add(day.candidate_id)
    for position, interview in day.interviews {
      @candidate_hour.add_unique((day.candidate_id, day.slot(position)))
      person_id = interview.interviewer_id else continue
      @interviewer_hour.add_unique((person_id, day.slot(position)))
      @meeting.add_unique((day.candidate_id, person_id))
    }
  }
}

pub spec fn Day.occupies(self, candidate_id: Str, slot: Slot) -> Bool {
  @candidate_id == candidate_id and any i in 0..@interviews.size { @slot(i) == slot }
}

pub spec fn Day.books(self, person_id: Str, slot: Slot) -> Bool {
  any i in 0..@interviews.size {
    @interviews[i].interviewer_id == person_id and @slot(i) == slot
  }
}

pub spec fn Day.introduces(self, candidate_id: Str, person_id: Str) -> Bool {
  @candidate_id == candidate_id and any it in @interviews { it.interviewer_id == person_id }
}

pub fn Day.slot(self, position: Size) -> Slot {
  require position < @interviews.size
  claim result.date == @start.date and result.hour - @start.hour == position

  Slot { date: @start.date, hour: @start.hour + position }
}

pub fn Day.positions(self) -> List<Size> {
  claim result.size == @interviews.size and every i in 0..result.size { result[i] == i }

  List.filled_by(@interviews.size, position => Size(position))
}

pub fn Day.has_gaps(self) -> Bool {
  @interviews.any(interview => interview.interviewer_id is none)
}

pub fn Day.position_of(self, person_id: Str) -> Size? {
  claim if result is some(position) { @interviews.get(position)?.interviewer_id == person_id }
  claim (result is none) == every it in @interviews { it.interviewer_id != person_id }

  @interviews.find_where(interview => interview.interviewer_id == person_id)
}

pub fn Day.with_gap_at(self, position: Size) -> Day {
  claim result == (Day { ..self, interviews: result.interviews })
  claim result.interviews.size == @interviews.size and every i in 0..@interviews.size {
    result.interviews[i].subject_id == @interviews[i].subject_id
      and result.interviews[i].interviewer_id
        == if i == position { none } else { @interviews[i].interviewer_id }
  }

  var interviews = copy @interviews
  interviews[position].interviewer_id = none
  Day { ..self, interviews }
}

pub fn Day.interview_at(self, slot: Slot) -> Interview? {
  claim every i in 0..@interviews.size { (result == @interviews[i]) == (@slot(i) == slot) }
  claim if result is some(found) { @interviews.has(found) }

  if slot.date == @start.date { @interviews.get(slot.hour - @start.hour) } else { none }
}

// Whether someone is booked at this position, and another version of the day lacks that booking.
pub fn Day.is_booked_unlike(self, other: Day?, position: Size) -> Bool {
  require position < @interviews.size
  claim result
    == (@interviews[position].interviewer_id is not none
      and not (other is some(it)
        and it.candidate_id == @candidate_id
        and any i in 0..it.interviews.size {
          it.slot(i) == @slot(position) and it.interviews[i] == @interviews[position]
        }))

  interview = @interviews[position]
  if interview.interviewer_id is none { return false }
  version = other else return true
  version.candidate_id != @candidate_id or version.interview_at(@slot(position)) != interview
}

// How many interviews are settled, which is all of them up to the last that has begun with an
// interviewer in it.
pub fn Day.settled_count(self, now: Slot) -> Size {
  claim result <= @interviews.size and every i in result..@interviews.size {
    @interviews[i].interviewer_id is none or not @slot(i).has_begun(now)
  }

  claim if result > 0 {
    @interviews[result - 1].interviewer_id is not none and @slot(result - 1).has_begun(now)
  }

  for position, interview in reverse @interviews {
    if interview.interviewer_id is not none and @slot(position).has_begun(now) {
      return position + 1
    }
  }

  0
}

// The latest hour that someone is booked in, of those that begin after `earlier` and by `later`.
pub fn Day.latest_booking_between(self, earlier: Slot, later: Slot) -> Slot? {
  settled = @settled_count(later)
  if settled == 0 or @slot(settled - 1).has_begun(earlier) { none } else { @slot(settled - 1) }
}

// The hour that a subject has been given, unless that's the day's last.
pub fn Day.early_hour(self, subject_id: Text?) -> Slot? {
  claim every slot: Slot {
    (result == slot) == any i in 0..@interviews.size - 1 {
      @interviews[i].subject_id == subject_id
        and @slot(i) == slot
        and (@is_confirmed or @interviews[i].interviewer_id is not none)
    }
  }

  position = try @interviews.find_where(it => it.subject_id == subject_id)
  is_given = @is_confirmed or @interviews[position].interviewer_id is not none
  if is_given and position < @interviews.size - 1 { @slot(position) } else { none }
}

// Whether an hour has begun with nobody to take it.
pub fn Day.has_missed_an_interview(self, now: Slot) -> Bool {
  first_gap =
    @interviews.find_where(interview => interview.interviewer_id is none) else return false
  @slot(first_gap).has_begun(now)
}

// Whether a lineup has someone for each of this day's subjects, and nothing more.
pub fn Day.is_covered_by(self, lineup: [Interview]) -> Bool {
  claim result
    == (lineup.size == @interviews.size and every wanted in @interviews {
      any given in lineup {
        given.subject_id == wanted.subject_id and given.interviewer_id is not none
      }
    })

  claim if result {
    every given in lineup { given.interviewer_id is not none }
  }

  lineup.size == @interviews.size and @interviews.all(wanted => {
    lineup.any(it => it.subject_id == wanted.subject_id and it.interviewer_id is not none)
  })
}

// Whether each interview has a subject of its own, and nobody is in two of them.
pub fn are_distinct(interviews: [Interview]) -> Bool {
  claim result == every later in 0..interviews.size {
    every earlier in 0..later {
      interviews[earlier].subject_id != interviews[later].subject_id
        and (interviews[later].interviewer_id is none
          or interviews[earlier].interviewer_id != interviews[later].interviewer_id)
    }
  }

  for position, interview in interviews {
    if interviews[..position].any(earlier => clash(earlier, interview)) { return false }
  }

  true
}

fn clash(one: Interview, other: Interview) -> Bool {
  one.subject_id == other.subject_id
    or (one.interviewer_id is not none and one.interviewer_id == other.interviewer_id)
}

// ## Planning and changing a day

// Nobody is booked yet, and the subjects are in the order in which they were ticked.
pub fn Day.new(candidate_id: Str, recruiter_id: Str, start: Slot, subject_ids: [Text]) -> Day {
  interviews = subject_ids.map(subject_id => Interview { subject_id })
  Day { candidate_id, recruiter_id, start, interviews }
}

pub fn Day.subject_ids(self) -> List<Text> { @interviews.map(it => it.subject_id) }

// Whether the day has this start and these subjects, in any order.
pub fn Day.is_planned_as(self, start: Slot, subject_ids: [Text]) -> Bool {
  start == @start
    and subject_ids.size == @interviews.size
    and @interviews.all(interview => subject_ids.has(interview.subject_id))
}

// This day at another time or with other subjects. The subjects are put in order first, and then
// whoever's hour still has their subject stays booked.
pub fn Day.changed(self, start: Slot, subject_ids: [Text], last_id: Text?) -> Day {
  claim result.start == start
    and result.candidate_id == @candidate_id
    and result.interviews.size == subject_ids.size

  claim every interview in result.interviews { subject_ids.has(interview.subject_id) }
  claim if @is_planned_as(start, subject_ids) { result == self }

  // Dropping some interviews leaves every other hour as it was, whichever subject goes last.
  claim if @only_drops(start, subject_ids) {
    every i in 0..result.interviews.size {
      @interviews.get(start.hour + i - @start.hour) == result.interviews[i]
    }
  }

  claim if result.early_hour(last_id) is some(slot) {
    @early_hour(last_id) == slot and @only_drops(start, subject_ids)
  }

  // Without the subject that goes last, it releases nobody whose hour and subject are still there.
  claim if not subject_ids.any(id => id == last_id) and start.date == @start.date {
    every i in 0..result.interviews.size {
      if @interviews.get(start.hour + i - @start.hour) is some(it)
          and it.interviewer_id is not none
          and subject_ids.has(it.subject_id) {
        result.interviews[i] == it
      }
    }
  }

  // It books nobody, and moves nobody.
  claim every i in 0..result.interviews.size {
    if result.interviews[i].interviewer_id is not none {
      (result.is_confirmed or not @is_confirmed)
        and start.date == @start.date
        and @interviews.get(start.hour + i - @start.hour) == result.interviews[i]
    }
  }

  claim if result.interviews.size == @interviews.size and not result.has_gaps() {
    start == @start and result.interviews == @interviews
  } by {
    is_in_place_if_all_stay(self, result)
  }

  if @is_planned_as(start, subject_ids) { return self }

  // What each of the new hours has now, provided that its subject is still wanted.
  standing = List.filled_by(subject_ids.size, position => {
    there = try @interview_at(Slot { date: start.date, hour: start.hour + position })
    if subject_ids.has(there.subject_id) { some(there) } else { none }
  })

  order = order_of_subjects(standing, subject_ids, last_id)
  interviews = List.filled_by(order.size, position => match standing[position] {
    some(there) if there.subject_id == order[position] => there
    else => Interview { subject_id: order[position] }
  })

  is_confirmed = @is_confirmed and interviews.any(it => it.interviewer_id is not none)
  Day { ..self, start, interviews, is_confirmed, taken_off: [] }
}

fn order_of_subjects(standing: [Interview?], subject_ids: [Text], last_id: Text?) -> List<Text> {
  proved require every there in standing {
    if there is some(it) { subject_ids.has(it.subject_id) }
  }

  claim result.size == standing.size and every id in result { subject_ids.has(id) }

  // A change that only drops interviews moves nothing, not even a gap.
  only_drops = standing.all(it => it is not none)
  pinned = standing.map(it => {
    if only_drops or it?.interviewer_id is not none { it?.subject_id } else { none }
  })

  var order = filled_in(pinned, subject_ids)

  // If anyone stays, a repair will fill the new gaps just where they are. So the subject that goes
  // last has to be there already.
  needs_repair = not only_drops and pinned.any(it => it is not none)
  if needs_repair and order.find_where(id => id == last_id) is some(position) {
    order.swap(position, order.size - 1)
  }

  order
}

// The subjects that aren't pinned to an hour take the other hours, in the order of their ticks.
fn filled_in(pinned: [Text?], subject_ids: [Text]) -> List<Text> {
  claim result.size == pinned.size and every i in 0..pinned.size {
    if pinned[i] is some(id) { result[i] == id } else { subject_ids.has(result[i]) }
  }

  var unplaced = subject_ids.filter(id => not pinned.has(id)), order = List<Text>()
  for subject_id in pinned { order.push(subject_id else unplaced.remove(0)) }
  order
}

// Whether the hours are some of the day's own, and the subjects are just those that they have.
spec fn Day.only_drops(self, start: Slot, subject_ids: [Text]) -> Bool {
  start.date == @start.date and every i in 0..subject_ids.size {
    @interviews.get(start.hour + i - @start.hour) is some(it) and subject_ids.has(it.subject_id)
  }
}

// A day that had moved would have lost its first interview or its last.
proof fn is_in_place_if_all_stay(was: Day, day: Day) {
  spec shift = day.start.hour - was.start.hour
  claim if day.interviews.size == was.interviews.size
      and (every i in 0..day.interviews.size { was.interviews.get(i + shift) is not none }) {
    shift == 0
  }
}

// Those whose booking a later version of the day lacks, in the order of their hours.
pub fn Day.released_by(self, later: Day) -> List<Text> {
  claim every i in 0..@interviews.size {
    if @interviews[i].interviewer_id is some(id) { result.has(id) == @is_booked_unlike(later, i) }
  }

  @positions()
    .filter(position => @is_booked_unlike(later, position))
    .filter_map(position => @interviews[position].interviewer_id)
}
