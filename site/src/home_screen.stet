// The first screen lists the user's studies.
import icons { Icon }
import ../../share/square
import ../../src/account
import ../../src/sessions { Session }
import ../../src/studies { Setup }
import ./layout { Shell }
import ./stranded_studies { StrandedStudies }
import ./study_layout { StatusBadge }
import ./tiles { TileRow }

view HomeScreen() at "/" in Shell {
  live is_lead = await Server.account.is_lead()
  live is_admin = await Server.account.is_admin()
  live led = await Server.studies.mine()
  live offered = await Server.sessions.list()
  live joined = @offered.filter(session => session.stage is not none)
  live recruiting = @offered.filter(session => session.stage is none)

  <title>"Studies"</title>
  <header>
    <h1>"Studies"</h1>
    if @is_lead {
      <a class="button primary" href="/new-study"><Icon name={icons.plus}/>"New study"</a>
    }
  </header>
  if @is_admin { <StrandedStudies/> }
  if @is_lead {
    <section id="led">
      <h2>"Led by you"</h2>
      if @led.is_empty() {
        <p class="empty">"Start a new study, and list the prototypes that you want compared."</p>
      }
      <ul class="cards">
        for setup in @led { <LedCard setup={setup}/> }
      </ul>
    </section>
  } else if @offered.is_empty() {
    <p class="empty">
      "No study is looking for testers right now. If you were sent a link, open that."
    </p>
  }
  <SessionCards id="joined" heading="Joined by you" listed={@joined}/>
  <SessionCards id="recruiting" heading="Looking for testers" listed={@recruiting}/>
}

view LedCard(setup: Setup) {
  live wanted = setup.plan.goal * setup.plan.prototypes.size

  <li class="card stack">
    <h3><a href="/studies/{setup.id}">{setup.plan.title}</a></h3>
    <p class="muted">{setup.plan.prototypes.map(it => Text(it.name)).join(", ")}</p>
    <progress aria-label="Counted testers" value="{setup.counted}" max="{@wanted}"></progress>
    <small class="muted">"{setup.counted} of {@wanted} in the balanced comparison"</small>
    <div class="row">
      <TileRow prototypes={square.all(setup.plan.prototypes.size)}/>
      <span class="end"><StatusBadge status={setup.status}/></span>
    </div>
  </li>
}

view SessionCards(heading: Str, listed: [Session], ...section) {
  if not listed.is_empty() {
    <section ...>
      <h2>{heading}</h2>
      <ul class="cards">
        for session in listed { <SessionCard session={session}/> }
      </ul>
    </section>
  }
}

view SessionCard(session: Session) {
  live done = session.trials.count(trial => trial.feedback is not none)

  <li class="card stack">
    <h3><a href="/take-part/{session.study_id}">{session.title}</a></h3>
    <p class="muted">"{session.side} headsets · Led by {session.lead_name}"</p>
    <div class="row">
      <TileRow prototypes={session.trials.map(trial => trial.prototype)}/>
      match session.stage {
        some(:finished) => <span class="badge success end">"Finished"</span>
        some(:withdrawn) => <span class="badge end">"Withdrawn"</span>
        some(:testing) if session.status is :closed => <span class="badge end">"Closed"</span>
        some(:testing) => <span class="badge primary end">
          "{@done} of {session.side} answered"
        </span>
        none => <span class="badge primary end">"Open to join"</span>
      }
    </div>
  </li>
}
