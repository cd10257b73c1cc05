// The catalog.
import ../../src/poems
import ./layout { Layout }

view PoemsScreen() at "/" in Layout {
  live catalog = await Server.poems.list()

  <h1>"Poems"</h1>
  <ul class="list">
    for poem in @catalog { <li>"{poem.details.title}, by {poem.poet}"</li> }
  </ul>
  <button on.click={Server.sign_out("/")}>"Sign out"</button>
}
