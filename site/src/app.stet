// The page. Each screen is a view with an address, in one of the files that's imported here.
import calls { CallError }
import icons { Icon }
import site
import ./account_screen
import ./admissions_screen
import ./booking_form
import ./bookings_screen
import ./calendar_screen
import ./equipment_screen
import ./firm_screen
import ./home_screen
import ./layout { Layout }
import ./loans_screen
import ./people_screen
import ./request_screen
import ./requests_screen
import ./reset_screens
import ./sign_in { SignInForm }
import ./stock_screen
import ./welcome { Stage }

const config = site.Config {}

// This takes a screen's place if there's no such address, or if a query that the screen awaits is
// refused.
view ErrorPage(error: CallError) at else in Layout {
  // If a session has just ended, the layout is already offering a sign-in.
  if error.kind is :signed_out and not Server.session_ended {
    <Stage><SignInForm/></Stage>
  } else {
    <main class="flow narrow dead-end">
      <Icon name={icons.lightbulb_off}/>
      <h1>{error.message}</h1>
      <a href="/" class="button">"Go to the board"</a>
    </main>
  }
}
