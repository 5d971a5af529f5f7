// The page. Each screen is a view with an address. To add one, write it in a file of its own and
// import that file here.
import calls { CallError }
import site
import ../../share/joining
import ./layout { Layout }
import ./account_screen
import ./apartment_screen
import ./apartments_screen
import ./draw_screen
import ./home_screen
import ./logbook_screen
import ./people_screen
import ./reset_screens
import ./results_screen
import ./season_screen
import ./waiting_room { WaitingRoom }
import ./welcome { Welcome }

const config = site.Config {}

// This takes a screen's place if there's no such address, or if a query that the screen awaits is
// refused.
view ErrorPage(error: CallError) at else in Layout {
  // If a session has just ended, the layout is already offering a sign-in.
  if error.kind is :signed_out and not Server.session_ended {
    <Welcome/>
  } else if error.code == joining.waiting_code {
    <WaitingRoom/>
  } else {
    <div class="empty">
      <h1>{error.message}</h1>
      <a href="/">"Go to the draws"</a>
    </div>
  }
}
