// The first screen.
import ../../src/account
import ./layout { Shell }

view DeskScreen() at "/" in Shell {
  live me = await Server.account.me()

  <h1>"Welcome, {@me.name}"</h1>
  <a href="/poems">"Browse the poems"</a>
}
