// The frames that go around the screens.
import avatar { Avatar }
import icons { Icon }
import router
import widgets/dialog
import widgets/menus
import widgets/toasts
import ../../src/account
import ./brand { Brand }
import ./sign_in { SignInAgain }
import ./unsent_bar { UnsentBar }

// Goes around every screen.
pub view Layout(children: view()) {
  <title>"Roll Call"</title>
  if Server.session_ended { <SignInAgain/> }

  // An invisible screen keeps its typing and its scroll position.
  <div class.signed-out={Server.session_ended} class.has-unsent-bar={unsent_bar.is_shown}>
    children()
    <dialog.ConfirmDialog/>
    <toasts.ToastList/>
  </div>

  // The last title wins, and the screen's may be private.
  if Server.session_ended { <title>"Sign in again"</title> }
}

// Goes around the screens that someone sees before they've signed in.
pub view Doorway(children: view()) in Layout {
  <main class="flow narrow"><Brand/>children()</main>
}

// Goes around the screens that need an account.
pub view Shell(children: view()) in Layout {
  live name = await Server.account.my_name()
  live is_officer = await Server.account.is_officer()

  task live { await Server.follow_changes() }

  <div class="shell">
    <header>
      <Brand/>
      // A warden has only one screen.
      if @is_officer { <OfficerNav/> }
      <menus.Menu class="ghost end" aria-label="Your account">
        view label() {
          <Avatar name={@name}/><span class="wide-only">{@name}</span>
        }
        <menus.MenuLink href="/account">"Change your password"</menus.MenuLink>
        <menus.MenuItem on.click={Server.sign_out("/")}>"Sign out"</menus.MenuItem>
      </menus.Menu>
    </header>
    children()
    <UnsentBar/>
  </div>
}

view OfficerNav() {
  <nav>
    <NavLink section=""><Icon name={icons.siren}/>"Drill"</NavLink>
    <NavLink section="roll-call"><Icon name={icons.list_checks}/>"Roll call"</NavLink>
    <NavLink section="reports"><Icon name={icons.file_text}/>"Reports"</NavLink>
    <NavLink section="staff"><Icon name={icons.users}/>"Staff"</NavLink>
    <NavLink section="away"><Icon name={icons.calendar_off}/>"Away"</NavLink>
    <NavLink section="building"><Icon name={icons.building}/>"Building"</NavLink>
    <NavLink section="people"><Icon name={icons.hard_hat}/>"Wardens"</NavLink>
  </nav>
}

view NavLink(section: Str, children: view()) {
  // A hole in a path can't be empty.
  href: Href = if section.is_empty() { "/" } else { "/{section}" }

  <a href={href} aria-current={if (router.segments().first() else "") == section { "page" }}>
    children()
  </a>
}
