// One candidate, as a recruiter sees them.
import calls
import icons { Icon }
import router
import widgets/dialog
import widgets/menus
import ../../share/slots { Slot }
import ../../src/agendas
import ../../src/candidates { Profile }
import ../../src/cover { Cover }
import ../../src/days
import ../../src/history
import ../../src/office
import ../../src/people
import ./candidate_forms { EditCandidateDialog }
import ./day_card { DayCard }
import ./day_form { DayDialog, Wanted }
import ./history_list { HistoryList }
import ./layout { Heading }
import ./namesakes
import ./shell { Shell }

view CandidateScreen(id: Text) at "/candidates/{id}" in Shell {
  live profile = await Server.candidates.one(id)
  live plans = await Server.agendas.for_candidate(id)
  live covers = await Server.cover.for_candidate(id)
  live events = await Server.history.for_candidate(id)
  live clock = await Server.office.clock()
  live everyone = await Server.people.list()
  var is_planning = false
  live addresses = namesakes.among(@everyone)
  live details = @profile.details
  live about =
    [Text(@details.position), "{@details.email}"].filter(part => not part.is_blank()).join(" · ")

  <Heading title={@details.name} hint={@about}>
    <button class.primary={@plans.is_empty()} on.click={@is_planning = true}>
      <Icon name={icons.calendar_plus}/>"Plan a day"
    </button>
    <CandidateMenu profile={@profile}/>
  </Heading>
  <div class="candidate">
    <div class="stack">
      if @plans.is_empty() {
        <p class="empty">
          "Nothing is planned yet. Choose a date and up to four subjects, and you'll get a proposal."
        </p>
      }
      for plan in @plans key plan.agenda.id {
        found: read Cover? = @covers.first_where(it => it.day_id == plan.agenda.id)
        <DayCard plan={plan} cover={found} now={@clock.now} addresses={@addresses}/>
      }
    </div>
    <aside class="stack">
      <h2>"Briefing"</h2>
      if @details.briefing.is_blank() {
        <p class="muted">"There's no briefing for the interviewers."</p>
      } else {
        <p class="briefing">{@details.briefing}</p>
      }
      if not @events.is_empty() {
        <h2>"History"</h2>
        <HistoryList entries={@events} zone={@clock.zone}/>
      }
    </aside>
  </div>
  if @is_planning {
    <DayDialog
      title="Plan a day for {@details.name}"
      candidate_id={id}
      initial={Wanted { start: next_working_morning(@clock.now) }}
      accept="Propose a lineup"
      on.save={_ = await Server.days.add(id, value.start, value.subject_ids)}
      on.close={@is_planning = false}
    />
  }
}

fn next_working_morning(now: Slot) -> Slot {
  days_ahead = if now.date.weekday() >= 5 { 8 - now.date.weekday() } else { 1 }
  Slot { date: now.date.plus_days(days_ahead) else now.date, hour: 10 }
}

view CandidateMenu(profile: Profile) {
  live decision = calls.deciding_on(profile)
  var is_editing = false

  action delete() {
    skip if running

    detail = "Their details, days and history will be erased, and their interviewers released. "
      + "The app will forget who has met or declined {profile.details.name}."
    if await dialog.confirm(
      "Delete {profile.details.name}?",
      detail,
      accept: "Delete",
      is_destructive: true,
    ) {
      await Server.candidates.delete(@decision.seen)
      router.replace("/candidates")
    }
  }

  <menus.Menu class="icon" aria-label="Candidate options">
    view label() { <Icon name={icons.ellipsis}/> }
    <menus.MenuItem on.click={@is_editing = true}>"Edit details"</menus.MenuItem>
    <menus.MenuItem on.click={delete()}>"Delete candidate"</menus.MenuItem>
  </menus.Menu>
  if @is_editing {
    <EditCandidateDialog profile={profile} on.close={@is_editing = false}/>
  }
}
