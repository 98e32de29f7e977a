// The page. Each screen is a view with an address. To add one, write it in a file of its own and
// import that file here.
import calls { CallError }
import icons { Icon }
import site
import ./layout { Layout }
import ./account_screen
import ./catalog_screen
import ./comparison_screen
import ./home_screen
import ./order_screen
import ./people_screen
import ./remake_screen
import ./reset_screens
import ./run_screen
import ./runs_screen
import ./sign_in { Welcome }

// A lab's computers are shared, and a draft has a comparison's title and notes.
const config = site.Config { erase_unsent_at_sign_out: true }

// This takes a screen's place if there's no such address, or if a query that the screen awaits is
// refused.
view ErrorPage(error: CallError) at else in Layout {
  // If a session has just ended, the layout is already offering a sign-in.
  if error.kind is :signed_out and not Server.session_ended {
    <Welcome/>
  } else if error.code == "not_let_in" {
    <div class="empty notice">
      <Icon name={icons.hourglass}/>
      <h1>"You've joined"</h1>
      <p>"Ask a lab manager to let you in. This page will open as soon as they have."</p>
    </div>
  } else {
    <div class="empty notice">
      <h1>{error.message}</h1>
      <a href="/">"Go to your comparisons"</a>
    </div>
  }
}
