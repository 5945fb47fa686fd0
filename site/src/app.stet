// The page. Each screen is a view with an address, in one of the files that's imported here.
import calls { CallError }
import site
import widgets/dialog
import ../../src/reports
import ./layout { Layout, PlainPage }
import ./abilities_screen
import ./account_screen
import ./answers_screen
import ./barriers_screen
import ./extensions_screen
import ./method_editor
import ./methods_screen
import ./overview_screen
import ./participant_screen
import ./participants_screen
import ./people_screen
import ./plan_screen
import ./reset_screens
import ./steps_screen
import ./welcome { Welcome }

// The page never reports a success until the person has said yes to it.
claim before Server.reports.worked(_) { dialog.confirm returned true }

const config = site.Config {}

// This takes a screen's place if there's no such address, or if a query that the screen awaits is
// refused.
view ErrorPage(error: CallError) at else in Layout {
  // If a session has just ended, the layout is already offering a sign-in.
  if error.kind is :signed_out and not Server.session_ended {
    <Welcome/>
  } else {
    <PlainPage>
      <h1>{error.message}</h1>
      <a href="/">"Go to the start"</a>
    </PlainPage>
  }
}
