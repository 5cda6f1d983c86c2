// The page. Each screen is a view with an address. To add one, write it in a file of its own and
// import that file here.
import calls { CallError }
import site
import widgets/dialog
import ../../src/repairs
import ./layout { Layout }
import ./account_screen
import ./allowances_screen
import ./archive_screen
import ./board_screen
import ./off_screen
import ./proposal_screen
import ./propose_screen
import ./front_door { FrontDoor }
import ./people_screen
import ./reset_screens
import ./settings_screen

// A confirmation closes the proposal for good, so the page never sends one without asking.
claim before Server.repairs.confirm(_) { dialog.confirm returned true }

// The page's settings, which an ordinary app leaves as they are.
const config = site.Config {}

// This takes a screen's place if there's no such address, or if a query that the screen awaits is
// refused.
view ErrorPage(error: CallError) at else in Layout {
  // If a session has just ended, the layout is already offering a sign-in.
  if error.kind is :signed_out and not Server.session_ended {
    <FrontDoor/>
  } else {
    <main class="flow narrow">
      <h1>{error.message}</h1>
      <a href="/">"Go to the board"</a>
    </main>
  }
}
