// Shows why a day can't be staffed, with how many people could take each subject in each hour.
import icons { Icon }
import ../../share/plans { Plan }
import ../../share/slots { hour_label }
import ./badges { SubjectBadge }
import ./lineups

pub view Shortage(plan: Plan) {
  live first_hour = plan.agenda.start.hour
  live size = plan.agenda.seats.size
  live reason: Text = match lineups.last_subject(plan) {
    some(name) => "{name} goes last, and no such order gives every subject its own interviewer."
    none => "No order gives every subject its own interviewer."
  }

  <p class="alert warning">
    <Icon name={icons.triangle_alert}/>
    "{@reason} Change the day or ask for more free hours, and a proposal will appear here."
  </p>
  <div class="shortage">
    <div aria-hidden="true">
      <span></span>
      for position in 0..@size {
        <small class="muted">{hour_label(@first_hour + position)}</small>
      }
    </div>
    for seat in plan.agenda.seats {
      <div>
        <span><SubjectBadge name={seat.subject} hue={seat.hue}/></span>
        for position in 0..@size {
          <span class="sr-only">{hour_label(@first_hour + position)}</span>
          match lineups.who_could_take(plan, seat.subject_id, position) {
            some(names) => <Cell names={names}/>
            none => <span class="cell ruled-out"><span class="sr-only">"Not this hour"</span></span>
          }
        }
      </div>
    }
  </div>
}

view Cell(names: List<Text>) {
  match names.size {
    0 => <span class="cell nobody">"Nobody"</span>
    1 => <span class="cell">{names[0]}</span>
    else => <span class="cell" tabindex="0" data-tip={names.join(", ")}>"{names.size} people"</span>
  }
}
