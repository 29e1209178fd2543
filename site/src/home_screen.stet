// The first screen lists the user's studies.
import ../../src/studies
import ./layout { Shell }

view HomeScreen() at "/" in Shell {
  live led = await Server.studies.mine()

  <h1>"Studies"</h1>
  <ul class="list">
    for setup in @led { <li>{setup.plan.title}</li> }
  </ul>
}
