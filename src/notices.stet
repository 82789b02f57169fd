// Queues the mail about changes to people's interviews, and about requests to cover an hour.
// notice_delivery.stet sends it, in the words of notice_wording.stet, to those whom
// notice_readers.stet picks.
import json { Json }
import server/jobs
import server/saved_state { Tx }
import ../share/slots { Slot }
import ./day { Day }
import ./earlier_notices { NoticeV1 }
import ./office
import ./state { Request, RequestKey, State }

pub data Booking { subject_id: Text, slot: Slot }

pub Booking is Json { is_saved = true }

pub data Question { day_id: Text, slot: Slot, request_id: Text }

pub Question is Json { is_saved = true }

pub data Answer { day_id: Text, colleague_id: Text, slot: Slot, is_free: Bool }

pub Answer is Json { is_saved = true }

pub type News =
  | booking(lost: Booking?, gained: Booking?)  // The reader's interview is new, changed or gone.
  | question(Question)                         // The reader is asked to cover an hour.
  | gap(day_id: Text)                          // A confirmed day has lost an interviewer.
  | answer(Answer)                             // A colleague has replied to a question.
  // The first release worded its mail as it queued it, so this is all that's known of those.
  | old_booking(headline: Text)
  | old_gap(start_label: Text)

pub News is Json

// Something to tell someone. Notices are sent in any order, and perhaps days late, so each is only
// worded and addressed as it's sent.
pub data Notice {
  addressee_id: Text,
  news: News,
  known_to: List<Text> = [],  // whoever made the gap or answered, and those who have been mailed
  refused: List<Text> = [],   // those whose addresses the relay has refused
}

pub Notice is Json {
  is_saved = true
  version = 2

  fn upgrade(take old: NoticeV1) -> Notice {
    news = old.news()
    Notice { addressee_id: old.person_id, news, known_to: old.known_to, refused: old.refused }
  }
}

pub data Notices {}

pub Notices is jobs.Queue {
  name = "notices"
  Value = Notice
}

// Queues the mail for a change to a day. `after` is none if the day has been removed.
pub fn announce(edit tx: Tx, db: State, day_id: Str, before: Day, after: Day?) {
  now = office.slot_at(db, tx.now)
  (had, has) = (coming_interviews(before, now), coming_interviews(after, now))
  for notice in for_interviewers(had, has) {
    if notice.addressee_id != tx.user_id { queue(edit tx, notice) }
  }

  if after is some(day) and is_broken(day) and has.size < had.size {
    news = News.gap(day_id)
    queue(edit tx, Notice { addressee_id: before.recruiter_id, news, known_to: [tx.user_id] })
  }
}

pub fn announce_request(edit tx: Tx, key: RequestKey, request: Request) {
  (day_id, addressee_id, slot) = key
  if addressee_id == tx.user_id { return }
  news = News.question(Question { day_id, slot, request_id: request.id })
  queue(edit tx, Notice { addressee_id, news })
}

pub fn announce_answer(edit tx: Tx, day: Day, key: RequestKey, is_free: Bool) {
  (day_id, colleague_id, slot) = key
  news = News.answer(Answer { day_id, colleague_id, slot, is_free })
  queue(edit tx, Notice { addressee_id: day.recruiter_id, news, known_to: [colleague_id] })
}

pub fn queue(edit tx: Tx, notice: Notice) { Notices {}.add(edit tx, notice.addressee_id, notice) }

pub fn is_broken(day: Day) -> Bool { day.is_confirmed and day.has_gaps() }

fn for_interviewers(had: Map<Text, Booking>, has: Map<Text, Booking>) -> List<Notice> {
  var found = List<Notice>()
  for addressee_id, lost in had {
    if not has.has(addressee_id) {
      found.push(Notice { addressee_id, news: :booking(lost, none) })
    }
  }

  for addressee_id, gained in has {
    lost = had.get(addressee_id)
    if lost != gained {
      found.push(Notice { addressee_id, news: :booking(lost, gained) })
    }
  }

  found
}

// Each interview that hasn't begun, by its interviewer's id.
fn coming_interviews(version: Day?, now: Slot) -> Map<Text, Booking> {
  var found = Map<Text, Booking>()
  day = version else return found
  for position, interview in day.interviews {
    slot = day.slot(position)
    if interview.interviewer_id is some(id) and not slot.has_begun(now) {
      found[id] = Booking { subject_id: interview.subject_id, slot }
    }
  }

  found
}
