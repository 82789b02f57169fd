// One of a candidate's days, with whatever the recruiter has to do about it.
import icons { Icon }
import widgets/toasts
import ../../share/plans { Agenda, Plan, Seat }
import ../../share/slots { hour_label, Slot }
import ../../src/cover { Cover }
import ./badges { PersonName, StageBadge, SubjectBadge }
import ./day_menu { DayMenu, ReplaceButton }
import ./help_list { AskedList, HelpList }
import ./lineups
import ./namesakes { Addresses }
import ./proposal { Proposal }
import ./shortage { Shortage }

pub view DayCard(plan: Plan, cover: read Cover?, now: Slot, addresses: Addresses) {
  var is_changing = false

  <div class="card stack day-card">
    <div class="top">
      <div class="row">
        <h2>{lineups.title(plan.agenda)}</h2>
        <StageBadge stage={plan.stage}/>
      </div>
      if plan.settled < plan.agenda.seats.size {
        <DayMenu plan={plan} addresses={addresses} is_changing={edit @is_changing}/>
      }
    </div>
    if not plan.proposals.is_empty() {
      <Proposal plan={plan} addresses={addresses}/>
    } else if plan.stage is not :no_lineup {
      <SavedLineup plan={plan} addresses={addresses}/>
    }
    if plan.stage is :no_lineup | :no_repair {
      <Shortage plan={plan}/>
      if cover is some(known) { <HelpList cover={known} addresses={addresses}/> }
    }
    if cover is some(known) { <AskedList asked={known.asked} addresses={addresses}/> }
    if plan.stage is :missed {
      <p class="muted">"An interview's hour came with nobody booked for it."</p>
      if plan.settled > 0 and lineups.has_hours_to_come(plan.agenda, now) {
        <p>"Cancel the rest of the day, and plan the remaining subjects as a new day."</p>
      }
    }
    if plan.stage is :no_lineup | :no_repair | :missed and plan.settled == 0 {
      <footer class="row">
        <button class="primary end" on.click={@is_changing = true}>"Find another time"</button>
      </footer>
    } else if plan.stage is :confirmed {
      <footer class="row"><CopyButton agenda={plan.agenda}/></footer>
    }
  </div>
}

view CopyButton(agenda: Agenda) {
  <button
    class="end"
    on.click={
      if await Clipboard.write(lineups.as_text(agenda)) {
        toasts.show("Copied. Paste it into your email to the candidate.", kind: :success)
      } else {
        toasts.show("This browser wouldn't copy it.", kind: :error)
      }
    }
  >
    <Icon name={icons.clipboard}/>"Copy agenda"
  </button>
}

view SavedLineup(plan: Plan, addresses: Addresses) {
  <ol class="timeline">
    for position, seat in plan.agenda.seats {
      <SeatRow hour={plan.agenda.start.hour + position} seat={seat}>
        if seat.interviewer is some(person) {
          <PersonName name={person.name} address={addresses.get(person.id)}/>
          if position >= plan.settled { <ReplaceButton agenda={plan.agenda} person={person}/> }
        } else {
          <span class="muted name">"No interviewer"</span>
        }
      </SeatRow>
    }
  </ol>
}

pub view SeatRow(hour: Int, seat: Seat, children: view()) {
  <li class="seat" class.vacant={seat.interviewer is none}>
    <time>{hour_label(hour)}</time>
    <div class="block">
      <div><SubjectBadge name={seat.subject} hue={seat.hue}/></div>
      <div class="who">children()</div>
    </div>
  </li>
}
