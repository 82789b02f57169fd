// A proposed lineup, which the recruiter can adjust and then confirm.
import calls
import icons { Icon }
import widgets/menus
import widgets/toasts
import ../../share/plans { Agenda, Colleague, Option, Plan, Seat }
import ../../share/slots { hour_label }
import ../../src/confirming
import ./badges { PersonName }
import ./day_card { SeatRow }
import ./lineups { Change }
import ./namesakes { Addresses }

pub view Proposal(plan: Plan, addresses: Addresses) {
  // The lineup holds still while it's being read. If it goes out of date, the recruiter is told.
  var chosen: List<Seat> = plan.proposals.first() else []
  live seats = lineups.with_current_names(plan, @chosen)
  live decision = calls.deciding_on(plan.agenda)
  live problem = lineups.problem(plan, @seats)

  fn propose(index: Int) { @chosen = plan.proposals.get(index) else [] }

  fn assign(subject_id: Str, person: Colleague) {
    for edit seat in @chosen {
      if seat.subject_id == subject_id { seat.interviewer = copy person }
    }
  }

  task start_over {
    restart on lineups.without_names(plan.agenda)

    propose(0)
  }

  if @problem is some(problem) {
    <p class="alert warning" role="alert"><Icon name={icons.triangle_alert}/>{problem}</p>
  } else if plan.agenda.is_confirmed {
    <RepairSummary agenda={plan.agenda} seats={@seats}/>
  }
  <ol class="timeline">
    for position, seat in @seats {
      change = lineups.change(plan.agenda, seat, position)
      <SeatRow hour={plan.agenda.start.hour + position} seat={seat}>
        if change is :unchanged {
          <Interviewer seat={seat} addresses={addresses}/>
        } else {
          <InterviewerPicker
            seat={seat}
            options={lineups.options_for(plan, @seats, position)}
            addresses={addresses}
            on.pick={assign(seat.subject_id, value)}
          />
        }
        if not plan.is_available(seat, position) {
          <span class="badge danger">"Unavailable"</span>
        } else if plan.agenda.is_confirmed {
          <ChangeBadge change={change}/>
        }
      </SeatRow>
    }
  </ol>
  <footer class="row">
    <small class="muted">"This is only a proposal until you confirm it."</small>
    <div class="row end">
      if @problem is not none {
        <button on.click={propose(0)}><Icon name={icons.refresh_cw}/>"Propose again"</button>
      } else if plan.proposals.size > 1 {
        <button on.click={propose(lineups.next_order(plan, @seats))}>
          <Icon name={icons.shuffle}/>"Try another order"
        </button>
      }
      <button
        class="primary"
        disabled={@problem is not none}
        on.click={
          await Server.confirming.confirm(@decision.seen, @seats)
          toasts.show("The day is confirmed.", kind: :success)
        }
      >
        if plan.agenda.is_confirmed { "Confirm repair" } else { "Confirm day" }
      </button>
    </div>
  </footer>
}

view RepairSummary(agenda: Agenda, seats: List<Seat>) {
  <p class="repair-summary">
    if agenda.is_rearranged_by(seats) {
      "No replacement is free, so this repair rearranges the day. It starts and ends as before."
    } else {
      "A replacement is free, so all the times stay as they are."
    }
    for i, name in lineups.released(agenda, seats) key i { " {name} would no longer be needed." }
  </p>
}

view ChangeBadge(change: Change) {
  match change {
    :unchanged => <small class="change muted">"Unchanged"</small>
    :newcomer => <span class="change badge success">"New"</span>
    :moved(hour) => <span class="change badge warning">"Was at {hour_label(hour)}"</span>
    :switched(subject) => <span class="change badge warning">"Was on {subject}"</span>
  }
}

view Interviewer(seat: Seat, addresses: Addresses) {
  person = seat.interviewer else return

  <PersonName name={person.name} address={addresses.get(person.id)}/>
}

view InterviewerPicker(
  seat: Seat,
  options: List<Option>,
  addresses: Addresses,
  on.pick: Colleague,
) {
  <menus.Select
    class="interviewer-picker"
    aria-label="Interviewer for {seat.subject}"
    disabled={options.is_empty()}
  >
    view label() { <Interviewer seat={seat} addresses={addresses}/> }
    for option in options key option.person.id {
      <menus.Option
        selected={option.person.id == seat.interviewer?.id}
        on.click={on.pick(option.person)}
      >
        <PersonName name={option.person.name} address={addresses.get(option.person.id)}/>
        <small class="muted">
          "{option.workload.with_noun("interview", "interviews")} that week"
        </small>
      </menus.Option>
    }
  </menus.Select>
}
