// One of a candidate's days, with whatever the recruiter has to do about it.
import icons { Icon }
import ../../share/slots { date_label, hour_label }
import ../../src/agendas { Plan, Seat }
import ./badges { PersonName, StageBadge, SubjectBadge }
import ./day_menu { DayMenu, ReplaceButton }
import ./lineups
import ./proposal { Proposal }

pub view DayCard(plan: Plan) {
  var is_changing = false

  <article class="card stack day-card">
    <header class="row">
      <h2>"{date_label(plan.agenda.start.date)} · {lineups.hours_label(plan.agenda)}"</h2>
      <StageBadge stage={plan.stage}/>
      if plan.settled < plan.agenda.seats.size {
        <DayMenu plan={plan} is_changing={edit @is_changing}/>
      }
    </header>
    if plan.proposals.is_empty() {
      <SavedLineup plan={plan}/>
    } else {
      <Proposal plan={plan}/>
    }
    if plan.stage is :no_lineup | :no_repair { <Shortage plan={plan}/> }
    if plan.stage is :missed {
      <p class="muted">"An interview's hour came with nobody booked for it."</p>
    }
    if plan.stage is :no_lineup | :no_repair | :missed and plan.settled == 0 {
      <footer class="row">
        <button class="primary end" on.click={@is_changing = true}>"Find another time"</button>
      </footer>
    }
  </article>
}

view SavedLineup(plan: Plan) {
  <ol class="timeline">
    for position, seat in plan.agenda.seats {
      <SeatRow hour={plan.agenda.start.hour + position} seat={seat}>
        if seat.interviewer is some(person) {
          <PersonName name={person.name}/>
          if position >= plan.settled { <ReplaceButton agenda={plan.agenda} person={person}/> }
        } else {
          <span class="muted name">"No interviewer"</span>
        }
      </SeatRow>
    }
  </ol>
}

pub view SeatRow(hour: Int, seat: Seat, children: view()) {
  <li class="seat" class.vacant={seat.interviewer is none}>
    <time>{hour_label(hour)}</time>
    <div class="block">
      <div><SubjectBadge name={seat.subject} hue={seat.hue}/></div>
      <div class="who">children()</div>
    </div>
  </li>
}

// Shows who is available for each subject, so that the recruiter can see whom to ask for hours.
view Shortage(plan: Plan) {
  fn available_for(seat: Seat) -> Text {
    var hours_by_name = Map<Text, List<Text>>()
    for option in plan.options.filter(option => option.subject_id == seat.subject_id) {
      hours_by_name.get_or_insert(option.person.name, [])
        .push(hour_label(plan.agenda.start.hour + option.position))
    }

    hours_by_name.map((name, hours) => "{name} ({hours.join(", ")})").join(", ")
  }

  <p class="alert warning">
    <Icon name={icons.triangle_alert}/>
    "No order gives every subject its own interviewer. Change the time or the subjects, or ask for more free hours, and a proposal will appear here."
  </p>
  <h3>"Who is available in these hours"</h3>
  <dl class="shortage">
    for seat in plan.agenda.seats {
      people = available_for(seat)
      <dt>{seat.subject}</dt>
      if people.is_empty() {
        <dd class="danger">"Nobody"</dd>
      } else {
        <dd class="muted">{people}</dd>
      }
    }
  </dl>
}
