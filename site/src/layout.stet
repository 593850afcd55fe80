// The frames round the screens.
import avatar { Avatar }
import icons { Icon }
import router
import widgets/dialog
import widgets/toasts
import ../../src/account
import ./sign_in { SignInAgain }

// Goes round every screen.
pub view Layout(children: view()) {
  <title>"Next Homes to Light"</title>
  if Server.session_ended { <SignInAgain/> }

  // An invisible screen keeps its typing and its scroll position.
  <div class.signed-out={Server.session_ended}>children()</div>
  <dialog.ConfirmDialog/>
  <toasts.ToastList/>

  // The last title wins, and the screen's may be private.
  if Server.session_ended { <title>"Sign in again"</title> }
}

// Goes round the screens for people who aren't in yet.
pub view VisitorLayout(children: view()) in Layout { <Doorway>children()</Doorway> }

pub view Doorway(children: view()) {
  <div class="doorway">
    <header>
      <Icon name={icons.lightbulb}/>
      <strong>"Next Homes to Light"</strong>
      <p>"The wiring crew's board, from the supply to the last house in the village."</p>
    </header>
    <main class="stack">children()</main>
  </div>
}

// Goes round the screens that need an account.
pub view Shell(children: view()) in Layout {
  live me = await Server.account.me()

  task live { await Server.follow_changes() }

  <div class="shell">
    <header>
      <a class="brand" href="/"><Icon name={icons.lightbulb}/>"Next Homes to Light"</a>
      <nav>
        <a href="/" aria-current={current("")}><Icon name={icons.utility_pole}/>"Board"</a>
        <a href="/work" aria-current={current("work")}><Icon name={icons.hard_hat}/>"My work"</a>
        <a href="/order" aria-current={current("order")}>
          <Icon name={icons.clipboard_list}/>"Order"
        </a>
        <a href="/paths" aria-current={current("paths")}><Icon name={icons.route}/>"Paths"</a>
        <a href="/jobs" aria-current={current("jobs")}><Icon name={icons.list}/>"Jobs"</a>
        if @me.role is :foreman {
          <a href="/people" aria-current={current("people")}><Icon name={icons.users}/>"People"</a>
        }
      </nav>
      <a class="row account-link" href="/account" aria-label="Your account">
        <Avatar name={@me.name}/>
        <span>{@me.name}</span>
      </a>
    </header>
    <main class="flow">children()</main>
  </div>
}

fn current(section: Str) -> Literal? {
  if (router.segments().first() else "") == section { "page" } else { none }
}

// An input and its label. If what's typed is refused, Stet puts the reason after the label, inside
// the div.
pub view Field(label: Str, ...input) {<div><label>{label} <input .../></label></div>}
