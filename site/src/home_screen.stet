// The first screen lists the user's studies.
import icons { Icon }
import ../../share/square
import ../../src/account
import ../../src/studies { Setup }
import ./layout { Shell }
import ./study_layout { StatusBadge }
import ./tiles { TileRow }

view HomeScreen() at "/" in Shell {
  live is_lead = await Server.account.is_lead()
  live led = await Server.studies.mine()

  <title>"Studies"</title>
  <header>
    <h1>"Studies"</h1>
    if @is_lead {
      <a class="button primary" href="/new-study"><Icon name={icons.plus}/>"New study"</a>
    }
  </header>
  if @is_lead {
    <section id="led">
      <h2>"Led by you"</h2>
      if @led.is_empty() {
        <p class="empty">"Start a new study, and list the prototypes that you want compared."</p>
      }
      <ul class="cards">
        for setup in @led { <LedCard setup={setup}/> }
      </ul>
    </section>
  }
}

view LedCard(setup: Setup) {
  <li class="card stack">
    <h3><a href="/studies/{setup.id}/setup">{setup.plan.title}</a></h3>
    <p class="muted">{setup.plan.prototypes.map(it => Text(it.name)).join(", ")}</p>
    <div class="row">
      <TileRow prototypes={square.all(setup.plan.prototypes.size)}/>
      <span class="end"><StatusBadge status={setup.status}/></span>
    </div>
  </li>
}
