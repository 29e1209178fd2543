// For admins, the studies whose lead can no longer run them.
import calls
import widgets/dialog
import widgets/toasts
import ../../src/handovers { Stranded }
import ./study_layout { StatusBadge }

pub view StrandedStudies() {
  live found = Server.handovers.stranded()

  if @found is some(listed) and not listed.is_empty() {
    <section id="stranded">
      <hgroup>
        <h2>"Stranded studies"</h2>
        <p>"Their leads were disabled or made testers, so nobody can read or close them."</p>
      </hgroup>
      <ul class="cards">
        for study in listed { <StrandedCard study={study}/> }
      </ul>
    </section>
  }
}

view StrandedCard(study: Stranded) {
  var successor_id = ""
  live decision = calls.deciding_on(study.lead_id)
  live chosen = study.successors.first_where(it => it.id == @successor_id)

  action hand_over() {
    skip if running

    successor = @chosen else return
    is_sure = await dialog.confirm(
      "Hand “{study.title}” to {successor.name}?",
      detail: "They'll see its testers' names and answers. {study.lead_name} loses it, even if they're restored.",
      accept: "Hand over study",
    )
    if is_sure {
      await Server.handovers.hand_over(study.id, @decision.seen, successor.id)
      toasts.show("{successor.name} now leads “{study.title}”.", kind: :success)
    }
  }

  <li class="card stack">
    <h3>{study.title}</h3>
    <p class="muted"><StatusBadge status={study.status}/>" Led by {study.lead_name}"</p>
    if study.successors.is_empty() {
      <p>"Every lead and admin has joined it as a tester. Make someone else a lead first."</p>
    } else {
      <label>
        "New lead"
        <select aria-label="New lead for {study.title}" value={edit @successor_id}>
          <option value="">"Choose someone"</option>
          for successor in study.successors {
            <option value={successor.id}>"{successor.name} ({successor.email})"</option>
          }
        </select>
        <small>"Nobody who has joined it as a tester can lead it."</small>
      </label>
      <button
        aria-label="Hand over {study.title}"
        disabled={@chosen is none}
        on.click={hand_over()}
      >
        "Hand over"
      </button>
    }
  </li>
}
