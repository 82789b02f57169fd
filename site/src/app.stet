// The page. Each screen is a view with an address. To add one, write it in a file of its own and
// import that file here.
import calls { CallError }
import router
import site
import ../../src/account
import ./layout { Doorway, Layout }
import ./account_screen
import ./board_screen
import ./candidate_screen
import ./candidates_screen
import ./hours_screen
import ./interviews_screen
import ./people_screen
import ./reset_screens
import ./shell { Shell }
import ./sign_in { SignInForm }
import ./subjects_screen

// The page's settings, which an ordinary app leaves as they are.
const config = site.Config {}

view Home() at "/" in Shell {
  live me = await Server.account.me()

  task go_on {
    router.replace(if @me.is_recruiter { "/schedule" } else { "/interviews" })
  }

  <p class="sr-only">"Opening…"</p>
}

// This takes a screen's place if there's no such address, or if a query that the screen awaits is
// refused.
view ErrorPage(error: CallError) at else in Layout {
  <Doorway>
    // If a session has just ended, the layout is already offering a sign-in.
    if error.kind is :signed_out and not Server.session_ended {
      <SignInForm/>
    } else {
      <div class="card stack">
        <h1>{error.message}</h1>
        <a href="/">"Go to the home page"</a>
      </div>
    }
  </Doorway>
}
