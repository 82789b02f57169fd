// A week of hours, which are switched by a click or by dragging over a block of them.
import ../../share/slots { dates_from, hour_label, office_hours, Slot, weekday_label }
import ../../src/hours { Week }

// A drag makes every hour in its block the opposite of what its first hour was.
data Drag { first: Slot, last: Slot, is_free: Bool }

fn Drag.covers(self, slot: Slot) -> Bool {
  (@first.date <= slot.date <= @last.date or @last.date <= slot.date <= @first.date)
    and min(@first.hour, @last.hour) <= slot.hour <= max(@first.hour, @last.hour)
}

pub view WeekGrid(week: Week) {
  var drag: Drag? = none
  live dates = dates_from(week.monday, 7)

  // Changes show at once, and go back by themselves if they can't be saved.
  fn looks_free(slot: Slot) -> Bool {
    if @drag is some(drag) and drag.first != drag.last and drag.covers(slot) and can_change(slot) {
      return drag.is_free
    }

    for call in reverse Server.hours.set_free.pending {
      if call.args.hours.has(slot) { return call.args.is_free }
    }

    week.free.has(slot)
  }

  fn can_change(slot: Slot) -> Bool { not slot.has_begun(week.now) and not week.booked.has(slot) }

  fn finish_drag() {
    finished = @drag.take() else return
    if finished.first == finished.last { return }  // That's a click, which has its own handler.
    block = @dates
      .flat_map(date => office_hours(date))
      .filter(slot => finished.covers(slot) and can_change(slot))
    Server.hours.set_free(block, finished.is_free)
  }

  <div class="week" on.pointerup={finish_drag()} on.pointerleave={finish_drag()}>
    <div class="day axis" aria-hidden="true">
      <span></span>
      for slot in office_hours(week.monday) key slot.hour { <span>{hour_label(slot.hour)}</span> }
    </div>
    for date in @dates key date.day_number() {
      <div class="day" class.today={date == week.now.date}>
        <h3><small>{weekday_label(date)}</small> <span>"{date.day}"</span></h3>
        for slot in office_hours(date) key slot.hour {
          <button
            class="plain hour"
            class.booked={week.booked.has(slot)}
            aria-label={if week.booked.has(slot) { "{slot.label()}, booked" } else { slot.label() }}
            aria-pressed={looks_free(slot)}
            disabled={not can_change(slot)}
            on.click={Server.hours.set_free([slot], not looks_free(slot))}
            on.pointerdown={
              if event.button == 0 and not event.touch {
                @drag = Drag { first: slot, last: slot, is_free: not looks_free(slot) }
              }
            }
            on.pointerenter={if edit @drag is some(drag) { drag.last = slot }}
          >
            if week.booked.has(slot) { "Booked" } else if looks_free(slot) { "Free" }
          </button>
        }
      </div>
    }
  </div>
}
