// Where a colleague marks the hours in which they're free, a week at a time.
import icons { Icon }
import time
import ../../share/slots { date_label }
import ../../src/hours
import ../../src/office
import ./layout { Heading }
import ./shell { Shell }
import ./week_grid { WeekGrid }

view HoursScreen(date: time.Date? = none) at "/hours" in Shell {
  live week = await Server.hours.week(date)
  live clock = await Server.office.clock()
  live to_copy = @week.like_last_week.filter(slot => not @week.free.has(slot))
  live hours_left =
    @week.free.count(slot => not slot.has_begun(@week.now) and not @week.booked.has(slot))

  <Heading
    title="My hours"
    hint="Click or drag over the hours when you could interview. They're saved as you go."
  >
    <button disabled={@to_copy.is_empty()} on.click={await Server.hours.set_free(@to_copy, true)}>
      <Icon name={icons.repeat}/>"Repeat the week before"
    </button>
  </Heading>
  <div class="row">
    if @week.monday.plus_days(-7) is some(earlier) {
      <a class="button icon" href="/hours?date={earlier}" aria-label="Previous week">
        <Icon name={icons.chevron_left}/>
      </a>
    }
    if @week.monday.plus_days(7) is some(later) {
      <a class="button icon" href="/hours?date={later}" aria-label="Next week">
        <Icon name={icons.chevron_right}/>
      </a>
    }
    <h2>"Week of {date_label(@week.monday)}"</h2>
    if @week.monday != @week.now.date.monday() { <a href="/hours">"This week"</a> }
    <p class="muted end" id="hours-left">
      "{@hours_left.with_noun("free hour", "free hours")} ahead · {@clock.zone} time"
    </p>
  </div>
  <WeekGrid week={@week}/>
}
