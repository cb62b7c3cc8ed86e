// The page. Each screen is a view with an address. To add one, write it in a file of its own and
// import that file here.
import calls { CallError }
import site
import widgets/dialog
import widgets/toasts
import ../../src/drills
import ../../src/sightings
import ./account_screen
import ./away_screen
import ./brand { Brand }
import ./building_screen
import ./home_screen
import ./layout { Layout }
import ./people_screen
import ./presses { Presses }
import ./report_screen
import ./reports_screen
import ./reset_screens
import ./roll_call_screen
import ./sign_in { SignInForm }
import ./staff_screen
import ./ticking
import ./waiting/list_watcher { ListWatcher }
import ./waiting/waits
import ./waiting/watching { BrowserWatcher }

with ListWatcher = BrowserWatcher {}

// Ending a drill can't be undone.
claim before Server.drills.finish(_, _) { dialog.confirm returned true }

// No tap ticks anyone without asking whether their button is still waiting.
claim before ticking.tick(_, person, _) { waits.is_meant_for(person_id: person.id) returned true }

// A tick is only let go once it's saved or refused, or after a message or a yes.
claim before Presses.forget(_, press) {
  Server.sightings.tick(press_id: press.id) returned _
    or Presses.saved_in called
    or ticking.is_refusal returned true
    or toasts.show called
    or dialog.confirm returned true
}

// The page uses Stet's default settings.
const config = site.Config {}

// This takes a screen's place if there's no such address, or if a query that the screen awaits is
// refused.
view ErrorPage(error: CallError) at else in Layout {
  <main class="flow narrow">
    // If a session has just ended, the layout is already offering a sign-in.
    if error.kind is :signed_out and not Server.session_ended {
      <SignInForm/>
    } else {
      <Brand/>
      <h1>{error.message}</h1>
      <a href="/">"Go to the first screen"</a>
    }
  </main>
}
