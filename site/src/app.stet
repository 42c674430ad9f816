// The page. Each screen is a view with an address, in one of the files that's imported here.
import calls { CallError }
import site
import ./layout { Layout }
import ./account_screen
import ./class_screen
import ./draft_screen
import ./edit_draft_screen
import ./exercise_screen
import ./home_screen
import ./new_draft_screen
import ./people_screen
import ./reset_screens
import ./version_screen
import ./welcome { Welcome }

// An editor's unsaved ratings are kept on the device, which a trainee may be the next to use.
const config = site.Config { erase_unsent_at_sign_out: true }

// This takes a screen's place if there's no such address, or if a query that the screen awaits is
// refused.
view ErrorPage(error: CallError) at else in Layout {
  // If a session has just ended, the layout is already offering a sign-in.
  if error.kind is :signed_out and not Server.session_ended {
    <Welcome/>
  } else {
    <main class="flow narrow">
      <h1>{error.message}</h1>
      <a href="/">"Go to the exercises"</a>
    </main>
  }
}
