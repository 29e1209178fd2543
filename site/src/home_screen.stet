// The first screen lists the user's studies.
import ../../src/studies
import ./layout { Layout }

view HomeScreen() at "/" in Layout {
  live titles = await Server.studies.titles()

  <header>
    <h1>"Studies"</h1>
    <button on.click={Server.sign_out("/")}>"Sign out"</button>
  </header>
  <ul class="list">
    for i, title in @titles key i { <li>{title}</li> }
  </ul>
}
