// The page. Each screen is a view with an address. To add one, write it in a file of its own and
// import that file here.
import calls { CallError }
import site
import ./layout { Plain }
import ./account_screen
import ./home_screen
import ./people_screen
import ./plan_screens
import ./reset_screens
import ./session_screen
import ./sheet_screen
import ./studies_screen
import ./study_screen
import ./welcome { Welcome }

// Every screen waits for the server, so there's nothing worth drawing ahead of time.
const config = site.Config { render: :in_browser }

// This takes a screen's place if there's no such address, or if a query that the screen awaits is
// refused.
view ErrorPage(error: CallError) at else in Plain {
  // If a session has just ended, the layout is already offering a sign-in.
  if error.kind is :signed_out and not Server.session_ended {
    <Welcome/>
  } else {
    <h1>{error.message}</h1>
    <a href="/">"Go to your sessions"</a>
  }
}
