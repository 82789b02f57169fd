// The starting hours that would get a proposal, to pick from.
import time
import ../../share/slots { date_label, dates_from, hour_label, Slot }
import ../../src/days { SubjectIds }
import ../../src/openings

pub view Openings(
  candidate_id: Text,
  day_id: Text?,
  around: time.Date,
  subject_ids: SubjectIds,
  picked: Slot?,
  on.pick: Slot,
) {
  live first_date = around.plus_days(-3) else around
  live found = Server.openings.find(candidate_id, day_id, @first_date, subject_ids)

  starts = @found else return

  if starts.is_empty() {
    <p class="muted">
      "Nothing works within three days of {date_label(around)}. You can still save the day, and ask for more free hours."
    </p>
  }
  <dl class="openings">
    for date in dates_from(@first_date, 7) key date.day_number() {
      on_date = starts.filter(start => start.date == date)
      if on_date.is_empty() { continue }
      <dt>{date_label(date)}</dt>
      <dd>
        for start in on_date key start.hour {
          <button
            type="button"
            class="small"
            aria-label={start.label()}
            aria-pressed={picked == start}
            on.click={on.pick(start)}
          >
            {hour_label(start.hour)}
          </button>
        }
      </dd>
    }
  </dl>
}
