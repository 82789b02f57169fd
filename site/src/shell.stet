// The frame around the screens that need an account.
import avatar { Avatar }
import icons { Icon }
import router
import widgets/dialog
import widgets/menus
import widgets/toasts
import widgets/tooltips
import ../../src/account
import ./layout { Layout }

pub view Shell(children: view()) in Layout {
  live me = await Server.account.me()

  task live { await Server.follow_changes() }

  <div class="shell side">
    <header>
      <a class="brand" href="/"><Icon name={icons.calendar_range}/>"Interview Days"</a>
      <nav>
        if @me.is_recruiter {
          <NavLink to="schedule"><Icon name={icons.calendar_days}/>"Schedule"</NavLink>
          <NavLink to="candidates"><Icon name={icons.contact}/>"Candidates"</NavLink>
          <NavLink to="subjects"><Icon name={icons.shapes}/>"Subjects"</NavLink>
          <NavLink to="people"><Icon name={icons.users}/>"People"</NavLink>
        }
        <NavLink to="interviews"><Icon name={icons.messages_square}/>"My interviews"</NavLink>
        <NavLink to="hours"><Icon name={icons.clock}/>"My hours"</NavLink>
      </nav>
      <div class="row">
        <menus.Menu class="ghost" aria-label="Account menu">
          view label() {
            <Avatar name={@me.name}/>
            <span class="wide-only">{@me.name}</span>
          }
          <menus.MenuLink href="/account">"Settings"</menus.MenuLink>
          <menus.MenuItem on.click={Server.sign_out("/")}>"Sign out"</menus.MenuItem>
        </menus.Menu>
      </div>
    </header>
    <main class="flow">children()</main>
  </div>
  <dialog.ConfirmDialog/>
  <toasts.ToastList/>
  <tooltips.Tooltips/>
}

view NavLink(to: Str, children: view()) {
  <a href="/{to}" aria-current={if router.segments().first() == to { "page" }}>
    children()
  </a>
}
