// The first screen lists the user's studies.
import ../../src/studies
import ./layout { Shell }

view HomeScreen() at "/" in Shell {
  live titles = await Server.studies.titles()

  <h1>"Studies"</h1>
  <ul class="list">
    for i, title in @titles key i { <li>{title}</li> }
  </ul>
}
