// The colleagues and hours that would let a day be staffed, and those that have been asked for.
import ../../share/slots { hour_label }
import ../../src/cover { Asked, Cover, Helper }
import ./badges { PersonName }
import ./namesakes { Addresses }

const shown_at_first = 5

pub view HelpList(cover: Cover, addresses: Addresses) {
  var shows_all = false
  live helpers = cover.help.helpers
  live shown = if @shows_all { @helpers.size } else { min(@helpers.size, shown_at_first) }

  // It can lag behind the rest of the card.
  if cover.help.shortfall == 0 { return }
  <div class="help">
    <h3>"Who could help"</h3>
    match cover.help.shortfall {
      none => <p>"Nobody can help at this time."</p>
      some(1) => <p>"This day is 1 free hour short. Any one of these would do."</p>
      some(hours) => <p>
        "This day is {hours} free hours short. Each of these would bring it one closer."
      </p>
    }
    if not @helpers.is_empty() {
      <ul class="list">
        for helper in @helpers[..@shown] key (helper.person.id, helper.slot.hour) {
          <HelperRow cover={cover} helper={helper} address={addresses.get(helper.person.id)}/>
        }
      </ul>
    }
    if @helpers.size > shown_at_first {
      <button class="link" aria-expanded={@shows_all} on.click={@shows_all = not @shows_all}>
        if @shows_all { "Show fewer" } else { "Show all {@helpers.size}" }
      </button>
    }
  </div>
}

view HelperRow(cover: Cover, helper: Helper, address: Text?) {
  live is_asked = cover.asked.any(it => it.person.id == helper.person.id and it.slot == helper.slot)
  live verb = if @is_asked { "Asked" } else { "Ask" }

  <li>
    <time>{hour_label(helper.slot.hour)}</time>
    <div class="about">
      <PersonName name={helper.person.name} address={address}/>
      <small class="muted">
        "{helper.workload.with_noun("interview", "interviews")} that week"
      </small>
      if helper.moves_nobody { <span class="badge success">"Nobody moves"</span> }
    </div>
    <button
      aria-label="{@verb} {address else helper.person.name} for {hour_label(helper.slot.hour)}"
      disabled={@is_asked}
      on.click={await Server.cover.ask(cover.day_id, helper.person.id, helper.slot)}
    >
      {@verb}
    </button>
  </li>
}

pub view AskedList(asked: List<Asked>, addresses: Addresses) {
  if asked.is_empty() { return }
  <div class="asked">
    <h3>"Waiting for an answer"</h3>
    <ul class="list">
      for request in asked key (request.person.id, request.slot.hour) {
        <li>
          <time>{hour_label(request.slot.hour)}</time>
          <PersonName name={request.person.name} address={addresses.get(request.person.id)}/>
        </li>
      }
    </ul>
  </div>
}
