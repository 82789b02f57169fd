// A recruiter's first screen: what needs her attention, and then the rest of the schedule.
import icons { Icon }
import time
import ../../share/slots { date_label, hour_label }
import ../../src/board { Board, Entry }
import ./badges { StageBadge, SubjectBadge }
import ./candidates_screen { NewCandidateButton }
import ./layout { Heading }
import ./shell { Shell }

view BoardScreen() at "/schedule" in Shell {
  live upcoming = await Server.board.upcoming()

  <Heading title="Schedule" hint="Every interview day from today, {date_label(@upcoming.today)}.">
    <NewCandidateButton/>
  </Heading>
  if @upcoming.waiting.is_empty() and @upcoming.staffed.is_empty() {
    <GettingStarted/>
  } else {
    <Totals upcoming={@upcoming}/>
    <Days title="Needs your attention" entries={@upcoming.waiting} today={@upcoming.today}/>
    <Days title="All set" entries={@upcoming.staffed} today={@upcoming.today}/>
  }
}

view Totals(upcoming: Board) {
  <dl class="stats">
    <div>
      <dt>"Days to confirm"</dt><dd>"{upcoming.waiting.count(it => it.stage is :to_confirm)}"</dd>
    </div>
    <div>
      <dt>"Repairs to confirm"</dt><dd>"{upcoming.waiting.count(it => it.stage is :to_repair)}"</dd>
    </div>
    <div>
      <dt>"Need another time"</dt>
      <dd>"{upcoming.waiting.count(it => it.stage is :no_lineup | :no_repair | :missed)}"</dd>
    </div>
    <div><dt>"All set"</dt><dd>"{upcoming.staffed.size}"</dd></div>
  </dl>
}

view Days(title: Str, entries: List<Entry>, today: time.Date) {
  if entries.is_empty() { return }
  <div class="days">
    <h2>{title}</h2>
    for entry in entries key entry.agenda.id { <DayStrip entry={entry} today={today}/> }
  </div>
}

view DayStrip(entry: Entry, today: time.Date) {
  start = entry.agenda.start

  <a class="card strip" href="/candidates/{entry.candidate_id}">
    <div class="about">
      <strong>{entry.name}</strong>
      <small class="muted">
        match time.days_between(today, start.date) {
          0 => "Today"
          1 => "Tomorrow"
          else => "{date_label(start.date)}"
        }
        " at {hour_label(start.hour)}"
      </small>
      <StageBadge stage={entry.stage}/>
      if entry.requests > 0 {
        <small class="muted">"{entry.requests.with_noun("request", "requests")} waiting"</small>
      }
    </div>
    <ol>
      for position, seat in entry.agenda.seats {
        <li
          class.vacant={seat.interviewer is none}
          class.gap={seat.interviewer is none and entry.agenda.is_confirmed}
        >
          // The order isn't settled until the day is confirmed.
          if entry.agenda.is_confirmed { <time>{hour_label(start.hour + position)}</time> }
          <SubjectBadge name={seat.subject} hue={seat.hue}/>
          <span class="name">{seat.interviewer?.name else "Not booked"}</span>
        </li>
      }
    </ol>
  </a>
}

view GettingStarted() {
  <p class="muted">"There are no interview days coming up. This is how one comes together."</p>
  <div class="columns">
    <Step href="/people" title="1. Invite your colleagues" icon={icons.users}>
      "They each mark the hours when they're free."
    </Step>
    <Step href="/subjects" title="2. Say who covers what" icon={icons.shapes}>
      "List the subjects, and who can interview on each."
    </Step>
    <Step href="/candidates" title="3. Plan a candidate's day" icon={icons.calendar_plus}>
      "Choose a date and an hour, and confirm the proposal."
    </Step>
  </div>
  <p class="muted">
    "Before anyone marks their hours, check the office's time zone in "
    <a href="/account">"Settings"</a> "."
  </p>
}

view Step(title: Str, icon: icons.Drawing, children: view(), ...a) {
  <a class="card step" ...>
    <Icon name={icon}/>
    <strong>{title}</strong>
    <span class="muted">children()</span>
  </a>
}
