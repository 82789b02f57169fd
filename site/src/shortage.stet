// Shows why a day can't be staffed, with how many people could take each subject in each hour.
import icons { Icon }
import ../../share/plans { Plan }
import ../../share/slots { hour_label }
import ./badges { SubjectBadge }
import ./lineups

pub view Shortage(plan: Plan) {
  live first_hour = plan.agenda.start.hour
  live size = plan.agenda.seats.size

  <p class="alert warning">
    <Icon name={icons.triangle_alert}/>
    "No order gives every subject its own interviewer. Change the day or ask for more free hours, and a proposal will appear here."
  </p>
  <div class="shortage">
    <div aria-hidden="true">
      <span></span>
      for position in 0..@size {
        <small class="muted">{hour_label(@first_hour + position)}</small>
      }
    </div>
    for seat in plan.agenda.seats {
      <div>
        <span><SubjectBadge name={seat.subject} hue={seat.hue}/></span>
        for position in 0..@size {
          names =
            lineups.options_at(plan, seat.subject_id, position).map(option => option.person.name)
          <Cell hour={@first_hour + position} names={names}/>
        }
      </div>
    }
  </div>
}

view Cell(hour: Int, names: List<Text>) {
  <span class="sr-only">{hour_label(hour)}</span>
  match names.size {
    0 => <span class="cell nobody">"Nobody"</span>
    1 => <span class="cell">{names[0]}</span>
    else => <span class="cell" tabindex="0" data-tip={names.join(", ")}>"{names.size} people"</span>
  }
}
