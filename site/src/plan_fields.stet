// The fields of a study's plan, for a new study and for one that's being edited.
import editing { Draft }
import icons { Icon }
import ../../share/scale { points_text, smallest_gaps }
import ../../share/square
import ../../share/square { max_prototypes, Index, Side }
import ../../src/study { Plan }
import ./layout { Field }
import ./tiles { Square, Tile }

pub view PlanFields(edit plan: Draft<Plan>, has_testers: Bool = false) {
  <div class="columns">
    <div class="card stack">
      <h2>"About the study"</h2>
      <Field label="Title" value={edit @plan.title} required/>
      <label>
        "Briefing"
        <textarea aria-label="Briefing" rows="4" value={edit @plan.briefing}></textarea>
        <small>"Testers read this before they join. Say where to go and what to look at."</small>
      </label>
      <Field
        label="Finishers wanted in each order"
        hint="That makes {(@plan.goal.value() else 0) * @plan.prototypes.size} finishers in all."
        type="number"
        value={edit @plan.goal}
        required
      />
      <label>
        "Smallest gap that matters"
        <select
          aria-label="Smallest gap that matters"
          value={edit @plan.smallest_gap}
          disabled={has_testers}
        >
          for gap in smallest_gaps { <option value="{gap}">{points_text(gap)}</option> }
        </select>
        <small>
          "Prototypes whose mean ratings are surely closer than this are called alike. "
          if has_testers {
            "Someone has joined, so it's fixed."
          } else {
            "It's fixed once someone joins."
          }
        </small>
      </label>
      <Field
        label="Minutes of rest between trials"
        hint="Testers get a countdown, which they can skip."
        type="number"
        value={edit @plan.rest_minutes}
        required
      />
      <label>
        <input type="checkbox" role="switch" checked={edit @plan.is_listed}/>
        "List it for everyone with an account"
        <small>
          "Anyone who can reach this site can sign up and join a listed study. Otherwise testers need its link."
        </small>
      </label>
    </div>
    <PrototypeFields plan={edit @plan} is_fixed={has_testers}/>
  </div>
}

view PrototypeFields(edit plan: Draft<Plan>, is_fixed: Bool) {
  live count = @plan.prototypes.size

  <div class="card stack">
    <hgroup>
      <h2>"Prototypes"</h2>
      <p>
        "Put each one's letter on its headset."
        if is_fixed { " Someone has joined, so this list is fixed." }
      </p>
    </hgroup>
    for i, prototype in @plan.prototypes {
      // Edits from two devices can add up to too many rows, and the form then asks for fewer.
      index = Index.of(i) else continue
      <div class="prototype">
        <Tile prototype={index}/>
        <div>
          <input
            aria-label="Prototype {square.letter(index)}"
            placeholder="Name"
            value={edit @plan.prototypes[i].name}
            readonly={is_fixed}
            required
          />
        </div>
        <button
          type="button"
          class="ghost icon"
          aria-label="Remove prototype {square.letter(index)}"
          hidden={is_fixed}
          disabled={@count <= 2}
          on.click={_ = @plan.prototypes.remove(i)}
        >
          <Icon name={icons.x}/>
        </button>
      </div>
    }
    <div hidden={is_fixed}>
      <button
        type="button"
        disabled={@count >= max_prototypes}
        on.click={@plan.prototypes.add().id.set(Random.below(1 << 50))}
      >
        <Icon name={icons.plus}/>"Add a prototype"
      </button>
    </div>
    <label>
      <input type="checkbox" role="switch" checked={edit @plan.is_blind}/>
      "Hide these names from testers"
      <small>"They see only “Headset A”, “Headset B” and so on."</small>
    </label>
    if Side.of(@count) is some(side) {
      <hgroup>
        <h3>"The {side} orders"</h3>
        <p>"Each tester gets one row. Every prototype takes every position once."</p>
      </hgroup>
      <Square side={side}/>
    }
  </div>
}
