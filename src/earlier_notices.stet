// A notice as earlier releases queued it. Each is upgraded as it's read, so no other code sees one.
import json { Json }
import ./notices { Answer, Booking, News, Notice, Question }

// It has just one kind of news. The first release saved only a `headline`.
pub data NoticeV1 {
  person_id: Text,
  lost: Booking? = none,
  gained: Booking? = none,
  broken_day_id: Text? = none,
  question: Question? = none,
  answer: Answer? = none,
  known_to: List<Text> = [],
  refused: List<Text> = [],
  headline: Text? = none,
}

pub NoticeV1 is Json

pub fn NoticeV1.news(self) -> News {
  // So that what's proved of the mail about a gap holds for these too.
  claim if @question is none and @answer is none and @broken_day_id is some(id) {
    result == :gap(id)
  }

  if @question is some(question) { return :question(question) }
  if @answer is some(answer) { return :answer(answer) }
  if @broken_day_id is some(id) { return :gap(id) }
  headline = @headline else return :booking(lost: @lost, gained: @gained)
  start = headline.strip_prefix("Needs repair: ") else return :old_booking(headline)
  :old_gap(start)
}
