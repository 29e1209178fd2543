// Where a tester joins a study and goes through its trials. This is the link that a lead gives out.
import drafts
import icons { Icon }
import ../../src/account
import ../../src/sessions { Session, Trial }
import ./layout { Field, Shell }
import ./rest { Rest }
import ./tiles { Tile }
import ./trial_form { TrialForm }
import ./withdraw_dialog { WithdrawDialog }

view SessionScreen(id: Text) at "/take-part/{id}" in Shell {
  live session = await Server.sessions.one(id)
  live name = await Server.account.my_name()

  // With no trial due, the tester may have put the device down, so their answers wait to be asked
  // for.
  var has_asked = false
  live standing = (@session.stage, @session.status)
  live is_trial_due = @standing is (some(:testing), :open)
  live shows_answers = @is_trial_due or @has_asked

  task hide_again {
    restart on @standing

    @has_asked = false
  }

  <title>{@session.title}</title>
  <hgroup class="reading"><h1>{@session.title}</h1><p>"Led by {@session.lead_name}"</p></hgroup>
  match @session.stage {
    none => <Invitation session={@session}/>
    some(:testing) => <NextTrial session={@session} tester_name={@name}/>
    some(:finished) => <NoTrialDue id={id}><Thanks/></NoTrialDue>
    some(:withdrawn) => <NoTrialDue id={id}>
      <p>"You're no longer in this study, and your answers aren't used."</p>
    </NoTrialDue>
  }
  if @session.stage is not none {
    <section>
      <header>
        <h2>"Your order"</h2>
        if not @is_trial_due {
          <button on.click={@has_asked = not @has_asked}>
            if @has_asked { "Hide my answers" } else { "Show my answers" }
          </button>
        }
      </header>
      <OwnOrder session={@session} shows_answers={@shows_answers}/>
    </section>
    if not @session.briefing.is_blank() {
      <details><summary>"Briefing"</summary><p class="prose">{@session.briefing}</p></details>
    }
    if @session.stage != :withdrawn {
      <WithdrawButton id={id} tester_name={@name} is_closed={@session.status is :closed}/>
    }
  }

  // If this weren't drawn at all, Stet would quote an unsent comment in a notice.
  <div hidden={not @shows_answers}><drafts.UnsavedDrafts/></div>
}

view Invitation(session: Session) {
  <div class="card stack">
    if not session.briefing.is_blank() { <p class="prose">{session.briefing}</p> }
    <h2>"What to expect"</h2>
    <ul class="expectations">
      <li>
        <Icon name={icons.rectangle_goggles}/>
        "You'll try {session.side} headsets, in an order that you get when you join."
      </li>
      <li>
        <Icon name={icons.list_checks}/>"After each one, you'll rate its sharpness and comfort."
      </li>
      <li>
        <Icon name={icons.lock}/>
        "{session.lead_name} will see your name and your answers. If the study is handed to a new lead, that successor will see them too. Other testers won't."
      </li>
      <li>
        <Icon name={icons.door_open}/>
        "You can withdraw at any time, even after the study has closed."
      </li>
    </ul>
    if session.is_lead {
      <p class="alert">"This is what testers see. You lead this study, so you can't join it."</p>
    } else if session.is_former_lead {
      <p class="alert">"You used to lead this study, so you can't join it."</p>
    } else if session.status is :open {
      <button class="primary big" on.click={await Server.sessions.join(session.study_id)}>
        "Join this study"
      </button>
    } else {
      <p class="alert">"This study is closed."</p>
    }
  </div>
}

view NextTrial(session: Session, tester_name: Str) {
  var rest_ends: Moment? = none

  fn start_rest() {
    if session.rest_minutes > 0 { @rest_ends = Clock.now() + 1m * session.rest_minutes }
  }

  trial = next_trial(session) else return

  if session.status is not :open {
    <NoTrialDue id={session.study_id}>
      <p>"This study is closed. If it reopens, you can go on from here."</p>
    </NoTrialDue>
  } else if @rest_ends is some(ends) {
    <Rest ends={ends} next={trial.name} on.over={@rest_ends = none}/>
  } else {
    <TrialForm
      key={trial.position}
      session={session}
      trial={trial}
      tester_name={tester_name}
      on.saved={start_rest()}
    />
  }
}

fn next_trial(session: Session) -> Trial? {
  if session.stage != :testing { return none }
  copy session.trials.first_where(trial => trial.feedback is none)
}

// Signing out comes back to the study's link, which the next tester at this device may need.
view NoTrialDue(id: Str, children: view()) {
  <div class="card stack centered">
    children()
    <button class="primary big" on.click={Server.sign_out("/take-part/{id}")}>"Sign out"</button>
    <small class="muted">
      "Until you sign out, whoever uses this device can read your answers."
    </small>
  </div>
}

view Thanks() {
  <Icon name={icons.circle_check_big} class="emblem"/>
  <h2>"That's every headset. Thank you!"</h2>
  <p class="muted">"Your answers are saved. Give your eyes a break before you go."</p>
}

view OwnOrder(session: Session, shows_answers: Bool) {
  <ol class="list" id="own-order">
    for trial in session.trials {
      shown = if shows_answers { trial.feedback } else { none }
      <li>
        <Tile prototype={trial.prototype}/>
        <div>
          "{trial.position + 1}. {trial.name}"
          if shown is some(given) and not given.comment.is_blank() {
            <small class="prose">{given.comment}</small>
          }
        </div>
        if shown is some(given) {
          <span class="muted">"Sharpness {given.sharpness} · Comfort {given.comfort}"</span>
        } else if next_trial(session)?.position == trial.position {
          <span class="badge primary">"Now"</span>
        }
      </li>
    }
  </ol>
}

view WithdrawButton(id: Str, tester_name: Str, is_closed: Bool) {
  var is_asking = false

  <div>
    if is_closed {
      <p class="muted">"The study is closed, but you can still withdraw."</p>
    }
    <button class="link" on.click={@is_asking = true}>"Withdraw from this study"</button>
  </div>

  // Whoever has picked up the device may not be the tester who is signed in on it.
  if @is_asking {
    // allow(unchecked-edit): the only field is a password, which starts empty and replaces nothing
    <WithdrawDialog
      question="Withdraw {tester_name} from this study?"
      detail="Your answers will be left out of the results, and you won't be able to join again."
      accept="Withdraw"
      on.submit={await Server.sessions.withdraw(id, form)}
      on.close={@is_asking = false}
    >
      <Field
        label="Your password"
        name="password"
        type="password"
        required
        autocomplete="off"
        autofocus
      />
    </WithdrawDialog>
  }
}
