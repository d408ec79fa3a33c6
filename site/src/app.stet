// The page. Each screen is a view with an address, in one of the files that are imported here.
import calls { CallError }
import router
import site
import ../../src/account
import ./layout { Layout, Shell }
import ./account_screen
import ./decide_screen
import ./handover_screen
import ./lesson_form
import ./lesson_screen
import ./lessons_screen
import ./my_words_screen
import ./overview_screen
import ./passage_form
import ./passage_screen
import ./passages_screen
import ./people_screen
import ./reset_screens
import ./several_screen
import ./sign_in { Welcome }

const config = site.Config {}

// Sends each person to the screen that they'll want most.
view Home() at "/" in Shell {
  live me = await Server.account.me()

  task go_on {
    router.replace(
      if @me.coordinates { "/overview" } else if @me.teaches { "/lessons" } else { "/my-words" }
    )
  }
}

// This takes a screen's place if there's no such address, or if a query that the screen awaits is
// refused.
view ErrorPage(error: CallError) at else in Layout {
  // If a session has just ended, the layout is already offering a sign-in.
  if error.kind is :signed_out and not Server.session_ended {
    <Welcome/>
  } else {
    <main class="flow narrow">
      <h1>{error.message}</h1>
      <a href="/">"Go to your first page"</a>
    </main>
  }
}
