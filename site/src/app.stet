// The page. Each screen is a view with an address. It's only drawn if its file is imported here.
import calls { CallError }
import router
import site
import ../../src/account
import ./layout { Layout, Shell }
import ./account_screen
import ./airlines_screen
import ./archive_screen
import ./booking_screen
import ./bookings_screen
import ./people_screen
import ./queue_screen
import ./reset_screens
import ./review_screen
import ./welcome { Welcome }

const config = site.Config {}

view Home() at "/" in Shell {
  live me = await Server.account.me()

  task go_to_first_screen {
    router.replace(if @me.role is :traveler { "/bookings" } else { "/desk" })
  }
}

// This takes a screen's place if there's no such address, or if a query that the screen awaits is
// refused.
view ErrorPage(error: CallError) at else in Layout {
  // If a session has just ended, the layout is already offering a sign-in.
  if error.kind is :signed_out and not Server.session_ended {
    <Welcome/>
  } else {
    <main class="flow narrow">
      <h1>{error.message}</h1>
      <a href="/">"Back to the Name Desk"</a>
    </main>
  }
}
