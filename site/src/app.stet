// The page. Each screen is a view with an address. To add one, write it in a file of its own and
// import that file here.
import calls { CallError }
import site
import ../../src/account
import ./layout { Doorway, Layout }
import ./account_screen
import ./add_screen
import ./board_screen
import ./edit_screen
import ./job_screen
import ./jobs_screen
import ./order_screen
import ./paths_screen
import ./people_screen
import ./reset_screens
import ./sign_in { SignInForm }
import ./work_screen

const config = site.Config {}

// This takes a screen's place if there's no such address, or if a query that the screen awaits is
// refused.
view ErrorPage(error: CallError) at else in Layout {
  // If a session has just ended, the layout is already offering a sign-in.
  if error.kind is :signed_out and not Server.session_ended {
    <Doorway><SignInForm/></Doorway>
  } else {
    <Refusal message={error.message}/>
  }
}

view Refusal(message: Str) {
  live me = Server.account.me()

  <div class="empty">
    <h1>{message}</h1>
    if @me?.role == :waiting {
      <p>"Tell the foreman that you've joined. The board will open here once you're in."</p>
      <button on.click={Server.sign_out("/")}>"Sign out"</button>
    } else {
      <a class="button" href="/">"Go to the board"</a>
    }
  </div>
}
