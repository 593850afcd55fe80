// The first screen.
import ../../src/account
import ./layout { Layout }

view BoardScreen() at "/" in Layout {
  live me = await Server.account.me()

  <h1>"Next Homes to Light"</h1>
  <a href="/account">{@me.name}</a>
  <button on.click={Server.sign_out("/")}>"Sign out"</button>
}
