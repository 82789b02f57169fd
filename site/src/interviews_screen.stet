// An interviewer's own interviews, and the hours that they're asked to cover.
import calls
import icons { Icon }
import widgets/dialog
import widgets/toasts
import ../../share/slots { date_label, hour_label, Slot }
import ../../src/assignments { OwnInterview, Reason, Scope }
import ../../src/office
import ../../src/requests
import ./badges { SubjectBadge }
import ./layout { DialogButtons, Heading }
import ./shell { Shell }

view InterviewsScreen() at "/interviews" in Shell {
  live diary = await Server.assignments.mine()
  live asked = await Server.requests.mine()
  live clock = await Server.office.clock()

  <Heading
    title="My interviews"
    hint="{@diary.upcoming.size.with_noun("interview", "interviews")} coming up · {@clock.zone} time"
  />
  if not @asked.is_empty() {
    <div class="stack" tabindex="-1">
      for slot in @asked key (slot.date.day_number(), slot.hour) { <RequestCard slot={slot}/> }
    </div>
  }
  if @diary.upcoming.is_empty() {
    <div class="empty">
      <p>
        "You have no interviews coming up. You're only ever booked in hours that you've marked free."
      </p>
      <a class="button primary" href="/hours">"Mark your free hours"</a>
    </div>
  }
  <div class="stack" tabindex="-1">
    for interview in @diary.upcoming key interview.assignment.day_id {
      <InterviewCard interview={interview}/>
    }
  </div>
  if not @diary.recent.is_empty() {
    <section>
      <h2>"The last 30 days"</h2>
      <ul class="list">
        for past in @diary.recent key past.assignment.day_id {
          <li>
            <div>{past.candidate.name}<small>{past.assignment.slot.label()}</small></div>
            <SubjectBadge name={past.assignment.subject} hue={past.hue}/>
          </li>
        }
      </ul>
    </section>
  }
}

view RequestCard(slot: Slot) {
  fn answer(is_free: Bool) {
    await Server.requests.answer(slot, is_free)
    toasts.show(
      if is_free { "That hour is marked free." } else { "That hour is declined." },
      kind: :success,
    )
  }

  <div class="card request">
    <div class="about">
      <h2>"Can you interview on {slot.label()}?"</h2>
      <p class="muted">
        "Saying that you're free doesn't book you. A recruiter still has to confirm."
      </p>
    </div>
    <div class="row">
      <button class="primary" aria-label="I'm free on {slot.label()}" on.click={await answer(true)}>
        "I'm free"
      </button>
      <button aria-label="I can't on {slot.label()}" on.click={await answer(false)}>
        "I can't"
      </button>
    </div>
  </div>
}

view InterviewCard(interview: OwnInterview) {
  live slot = interview.assignment.slot
  live candidate = interview.candidate
  live decision = calls.deciding_on(interview.assignment)
  var is_declining = false

  <div class="card interview">
    <p class="when">
      <strong>{date_label(@slot.date)}</strong>
      <span>"{hour_label(@slot.hour)} – {hour_label(@slot.hour + 1)}"</span>
    </p>
    <div class="about">
      <div class="row">
        <h2>{@candidate.name}</h2>
        <SubjectBadge name={interview.assignment.subject} hue={interview.hue}/>
      </div>
      <p class="muted">
        if not @candidate.position.is_blank() { "{@candidate.position} · " }
        "Arranged by {interview.recruiter}"
      </p>
      if not @candidate.notes.is_blank() { <p class="briefing">{@candidate.notes}</p> }
    </div>
    <div class="row">
      if interview.has_begun {
        <span class="status success">"Under way"</span>
      } else {
        <button aria-label="Decline {@candidate.name}" on.click={@is_declining = true}>
          <Icon name={icons.calendar_x}/>"Decline"
        </button>
      }
    </div>
    if @is_declining {
      <DeclineDialog
        interview={interview}
        on.decline={
          await Server.assignments.decline(@decision.seen, value.scope, value.reason)
          toasts.show("You're off that interview.", kind: :success)
        }
        on.close={@is_declining = false}
      />
    }
  </div>
}

data Regrets { scope: Scope, reason: Reason }

view DeclineDialog(interview: OwnInterview, on.decline: Regrets, on.close) {
  <dialog.Dialog aria-label="Decline this interview?" on.close={on.close()}>
    <form on.submit={await on.decline(form)}>
      <hgroup>
        <h2>"Decline this interview?"</h2>
        <p>"{interview.candidate.name}, {interview.assignment.slot.label()}"</p>
      </hgroup>
      <fieldset class="scopes">
        for scope in Scope.all {
          (title, effect) = wording(scope)
          <label>
            <input type="radio" name="scope" value={scope.name} aria-label={title} required/>
            <span>{title}<small>{effect}</small></span>
          </label>
        }
      </fieldset>
      <label>
        "Note for the recruiters (optional)" <textarea name="reason" rows="2"></textarea>
      </label>
      <DialogButtons accept="Decline interview" on.close={on.close()}/>
    </form>
  </dialog.Dialog>
}

table wording(scope: Scope) -> (Str, Str) {
  :hour      => ("I can't make that hour", "You may be moved to another of your free hours.")
  :date      => ("I can't make that day", "Your other free hours on that day are cleared.")
  :candidate => ("I shouldn't interview this candidate", "You'll never be proposed for them again.")
}
