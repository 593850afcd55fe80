// The first screen.
import ../../src/account
import ./layout { Shell }

view BoardScreen() at "/" in Shell {
  live me = await Server.account.me()

  <h1>"Next Homes to Light"</h1>
  <a href="/account">{@me.name}</a>
  <button on.click={Server.sign_out("/")}>"Sign out"</button>
}
