// Changing or canceling a day, and replacing one of its interviewers.
import calls
import icons { Icon }
import widgets/dialog
import widgets/menus
import ../../share/plans { Agenda, Colleague, Plan }
import ../../src/days
import ./day_form { DayDialog, Wanted }
import ./namesakes { Addresses }

pub view DayMenu(plan: Plan, addresses: Addresses, edit is_changing: Bool) {
  live agenda = plan.agenda
  live decision = calls.deciding_on(@agenda)

  action cancel() {
    skip if running

    is_sure = await dialog.confirm(
      "Cancel these interviews?",
      detail: "Everyone whose interview hasn't begun gets their hour back.",
      accept: "Cancel interviews",
      decline: "Keep them",
      is_destructive: true,
    )

    if is_sure { await Server.days.cancel(@decision.seen) }
  }

  <menus.Menu class="ghost icon end" aria-label="Day options">
    view label() { <Icon name={icons.ellipsis}/> }
    if plan.settled == 0 {
      <menus.MenuItem on.click={@is_changing = true}>"Change time or subjects"</menus.MenuItem>
      <menus.MenuItem on.click={cancel()}>"Cancel the day"</menus.MenuItem>
    } else {
      <menus.MenuItem on.click={cancel()}>"Cancel the rest of the day"</menus.MenuItem>
    }
  </menus.Menu>
  if @is_changing {
    <DayDialog
      title="Change this day"
      accept="Save changes"
      candidate_id={plan.candidate_id}
      day_id={@agenda.id}
      is_confirmed={@agenda.is_confirmed}
      addresses={addresses}
      initial={Wanted {
        start: @agenda.start,
        subject_ids: @agenda.seats.map(seat => seat.subject_id),
      }}
      on.save={
        await Server.days.change(@decision.seen, value.start, value.subject_ids, value.named)
      }
      on.close={@is_changing = false}
    />
  }
}

pub view ReplaceButton(agenda: Agenda, person: Colleague) {
  live decision = calls.deciding_on(agenda)

  <button
    class="ghost small end"
    aria-label="Replace {person.name}"
    on.click={
      detail = "They're released at once, and you get a repair to confirm if there is one."
      if await dialog.confirm("Replace {person.name}?", detail, accept: "Take off the day") {
        await Server.days.take_off(@decision.seen, person.id)
      }
    }
  >
    "Replace"
  </button>
}
