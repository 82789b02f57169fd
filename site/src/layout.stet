// What the screens share.
import icons { Icon }
import ./sign_in { SignInAgain }

// Goes around every screen.
pub view Layout(children: view()) {
  <title>"Interview Day Builder"</title>
  if Server.session_ended { <SignInAgain/> }

  // An invisible screen keeps its typing and its scroll position.
  <div class.signed-out={Server.session_ended}>children()</div>

  // The last title wins, and the screen's may be private.
  if Server.session_ended { <title>"Sign in again"</title> }
}

// Goes around the screens that a visitor can see.
pub view VisitorLayout(children: view()) in Layout { <Doorway>children()</Doorway> }

pub view Doorway(children: view()) {
  <main class="flow narrow doorway">
    <div class="wordmark">
      <Icon name={icons.calendar_range}/>
      <strong>"Interview Day Builder"</strong>
      <span class="muted">"Back-to-back interviews, built from your team's free hours."</span>
    </div>
    children()
  </main>
}

// The top of a screen. Its children are the screen's buttons.
pub view Heading(title: Str, hint: Str, children: view()) {
  <title>"{title} · Interview Day Builder"</title>
  <header>
    <hgroup><h1>{title}</h1><p>{hint}</p></hgroup>
    children()
  </header>
}

// An input and its label. If what's typed is refused, Stet puts the reason after the label, inside
// the div.
pub view Field(label: Str, ...input) {<div><label>{label} <input .../></label></div>}

// The foot of a form that's in a dialog.
pub view DialogButtons(accept: Str, on.close) {
  <footer>
    <button type="button" on.click={on.close()}>"Cancel"</button>
    <button class="primary">{accept}</button>
  </footer>
}
