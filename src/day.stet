// A candidate's day of interviews, as it's saved.
import server/store
import ../share/slots { Slot }

// It has no interviewer until the day is confirmed, or once they've declined.
pub data Interview { subject_id: Text, interviewer_id: Text? = none }

// The interviews take an hour each, and run back to back from `start`. `recruiter_id` is whoever
// planned the day. A day stays confirmed when someone declines, and then has a gap to repair.
pub data Day {
  candidate_id: Text,
  recruiter_id: Text,
  start: Slot,
  interviews: List<Interview>,
  is_confirmed: Bool = false,
}
  where 1 <= interviews.size <= 4
    and start.has_room_for(interviews.size)
    and are_distinct(interviews)

pub data DayIndexes {
  start: store.Index<Slot>,
  candidate: store.Index<Text>,

  // The store gives each of these keys to only one day. So nobody is in two interviews at once, and
  // no interviewer meets a candidate on two days.
  candidate_hour: store.Index<(Text, Slot)>,
  interviewer_hour: store.Index<(Text, Slot)>,
  meeting: store.Index<(Text, Text)>,
}

pub DayIndexes is store.Indexes<Text, Day> {
  fn add_keys(edit self, _id: Text, day: Day) {
    @start.add(day.start)
    @candidate.add(day.candidate_id)
    for position, interview in day.interviews {
      @candidate_hour.add_unique((day.candidate_id, day.slot(position)))
      person_id = interview.interviewer_id else continue
      @interviewer_hour.add_unique((person_id, day.slot(position)))
      @meeting.add_unique((day.candidate_id, person_id))
    }
  }
}

pub fn Day.slot(self, position: Size) -> Slot {
  require position < @interviews.size

  Slot { date: @start.date, hour: @start.hour + position }
}

pub fn Day.has_gaps(self) -> Bool {
  @interviews.any(interview => interview.interviewer_id is none)
}

pub fn Day.position_of(self, person_id: Str) -> Size? {
  @interviews.find_where(interview => interview.interviewer_id == person_id)
}

pub fn Day.with_gap_at(self, position: Size) -> Day {
  var interviews = copy @interviews
  interviews[position].interviewer_id = none
  Day { ..self, interviews }
}

// Whether an hour has begun with nobody to take it.
pub fn Day.has_missed_an_interview(self, now: Slot) -> Bool {
  first_gap =
    @interviews.find_where(interview => interview.interviewer_id is none) else return false
  @slot(first_gap).has_begun(now)
}

// Whether a lineup has someone for each of this day's subjects, and nothing more.
pub fn Day.is_covered_by(self, lineup: [Interview]) -> Bool {
  lineup.size == @interviews.size and @interviews.all(wanted => {
    lineup.any(it => it.subject_id == wanted.subject_id and it.interviewer_id is not none)
  })
}

// Whether each interview has a subject of its own, and nobody is in two of them.
pub fn are_distinct(interviews: [Interview]) -> Bool {
  claim result == every later in 0..interviews.size {
    every earlier in 0..later {
      interviews[earlier].subject_id != interviews[later].subject_id
        and (interviews[later].interviewer_id is none
          or interviews[earlier].interviewer_id != interviews[later].interviewer_id)
    }
  }

  for position, interview in interviews {
    if interviews[..position].any(earlier => clash(earlier, interview)) { return false }
  }

  true
}

fn clash(one: Interview, other: Interview) -> Bool {
  one.subject_id == other.subject_id
    or (one.interviewer_id is not none and one.interviewer_id == other.interviewer_id)
}
