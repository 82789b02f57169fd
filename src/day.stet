// A candidate's day of interviews, as it's saved.

// It has no interviewer until the day is confirmed, or once they've declined.
pub data Interview { subject_id: Text, interviewer_id: Text? = none }

// Whether each interview has a subject of its own, and nobody is in two of them.
pub fn are_distinct(interviews: [Interview]) -> Bool {
  claim result == every later in 0..interviews.size {
    every earlier in 0..later {
      interviews[earlier].subject_id != interviews[later].subject_id
        and (interviews[later].interviewer_id is none
          or interviews[earlier].interviewer_id != interviews[later].interviewer_id)
    }
  }

  for position, interview in interviews {
    if interviews[..position].any(earlier => clash(earlier, interview)) { return false }
  }

  true
}

fn clash(one: Interview, other: Interview) -> Bool {
  one.subject_id == other.subject_id
    or (one.interviewer_id is not none and one.interviewer_id == other.interviewer_id)
}
