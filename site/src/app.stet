// The page. Each screen is a view with an address. To add one, write it in a file of its own and
// import that file here.
import calls { CallError }
import site
import ./layout { Layout, Placeholder }
import ./account_screen
import ./bills_screen
import ./history_screen
import ./lunch_screens
import ./menu_screens
import ./people_screen
import ./reset_screens
import ./sign_in { WaitingRoom, Welcome }
import ./statement_screen

// Unsent picks are kept on the device, which may be shared, and their notes are private.
const config = site.Config { erase_unsent_at_sign_out: true }

// This takes a screen's place if there's no such address, or if a query that the screen awaits is
// refused.
view ErrorPage(error: CallError) at else in Layout {
  // If a session has just ended, the layout is already offering a sign-in.
  if error.kind is :signed_out and not Server.session_ended {
    <Welcome/>
  } else if error.code == "waiting" {
    <WaitingRoom/>
  } else {
    <main>
      <Placeholder title={error.message}><a href="/">"Go to today's lunch"</a></Placeholder>
    </main>
  }
}
