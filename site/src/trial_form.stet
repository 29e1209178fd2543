// The form that a tester answers after one trial.
import drafts
import editing { Draft }
import ../../share/scale { top_rating, Measure, Rating }
import ../../src/sessions { Feedback, Session, Trial }
import ./tiles { Tile }

pub view TrialForm(session: Session, trial: Trial, tester_name: Str, on.saved) {
  var draft = Draft<Feedback>.blank()

  <form
    class="card full"
    edits={edit @draft}
    key={trial.position}
    on.submit={
      await Server.sessions.submit(session.study_id, trial.position, form)
      await on.saved()
    }
  >
    // The focus brings this into view, so that nobody rates a headset without seeing which it is,
    // and whose form this is.
    <div class="headset" tabindex="-1" autofocus>
      <Tile prototype={trial.prototype} is_large={true}/>
      <hgroup>
        <p>"Trial {trial.position + 1} of {session.side}"</p>
        <h2>"Try {trial.name}"</h2>
        <p>"Answering as "<strong>{tester_name}</strong></p>
      </hgroup>
    </div>
    <drafts.Autosave name="trial {trial.position}"/>
    <Scale measure={:sharpness} chosen={edit @draft.sharpness}/>
    <Scale measure={:comfort} chosen={edit @draft.comfort}/>
    <label>
      "Anything else that you noticed? (optional)"
      <textarea
        value={edit @draft.comment}
        rows="2"
        placeholder="Glare, blur at the edges, pressure, dizziness…"
      ></textarea>
    </label>
    <button class="primary big">
      if trial.position + 1 == session.side { "Save and finish" } else { "Save and go on" }
    </button>
    <small class="muted">"You can't change an answer once it's saved."</small>
  </form>
}

// Nothing is chosen at first, since a default would pull the ratings toward itself.
view Scale(measure: Measure, edit chosen: Draft<Rating>) {
  <fieldset name={measure.name}>
    <legend>{measure.question}</legend>
    <div class="ratings">
      for rating in 1..=top_rating {
        <label>
          <input
            type="radio"
            name={measure.name}
            value="{rating}"
            checked={edit @chosen}
            aria-label="{measure.label} {rating}"
            required
          />
          "{rating}"
        </label>
      }
    </div>
    <p class="ends muted"><span>{measure.worst}</span><span>{measure.best}</span></p>
  </fieldset>
}
