// The colleagues and hours that would let a day be staffed.
import ../../share/slots { hour_label }
import ../../src/cover { Cover, Helper }
import ./badges { PersonName }
import ./namesakes { Addresses }

const shown_at_first = 5

pub view HelpList(cover: Cover, addresses: Addresses) {
  var shows_all = false
  live helpers = cover.help.helpers
  live shown = if @shows_all { @helpers.size } else { min(@helpers.size, shown_at_first) }

  <div class="help">
    <h3>"Who could help"</h3>
    match cover.help.shortfall {
      none => <p>"Nobody can help at this time."</p>
      some(1) => <p>"This day is 1 free hour short. Any one of these would do."</p>
      some(hours) => <p>"This day is {hours} free hours short. Each of these would bring it one closer."</p>
    }
    if not @helpers.is_empty() {
      <ul class="list">
        for helper in @helpers[..@shown] key (helper.person.id, helper.slot.hour) {
          <HelperRow helper={helper} address={addresses.get(helper.person.id)}/>
        }
      </ul>
    }
    if @helpers.size > shown_at_first {
      <button class="link" aria-expanded={@shows_all} on.click={@shows_all = not @shows_all}>
        if @shows_all { "Show fewer" } else { "Show all {@helpers.size}" }
      </button>
    }
  </div>
}

view HelperRow(helper: Helper, address: Text?) {
  <li>
    <time>{hour_label(helper.slot.hour)}</time>
    <div class="about">
      <PersonName name={helper.person.name} address={address}/>
      <small class="muted">"{helper.workload.with_noun("interview", "interviews")} that week"</small>
      if helper.moves_nobody { <span class="badge success">"Nobody moves"</span> }
    </div>
  </li>
}
