// The screens where a lead plans a new study, and edits one.
import drafts
import editing { Draft }
import router
import widgets/dialog
import ../../src/account
import ../../src/studies
import ../../src/study { Plan }
import ./layout { Shell }
import ./plan_fields { PlanFields }
import ./saved_notice { SavedNotice }
import ./study_layout { StudyLayout }

view NewStudyScreen() at "/new-study" in Shell {
  live is_lead = await Server.account.is_lead()
  var draft = Draft<Plan>.blank().preset((edit plan) => {
    for id in 0..3 { plan.prototypes.add().id.set(id) }
    plan.is_blind.set(true)
    plan.is_listed.set(false)
  })

  <title>"New study"</title>
  if not @is_lead {
    <hgroup><h1>"This page is only for study leads"</h1><p>"An admin can make you one."</p></hgroup>
    <a href="/">"Back to your studies"</a>
    return
  }

  <hgroup><h1>"New study"</h1><p>"Testers won't see it until you open it."</p></hgroup>
  <form
    class="full"
    edits={edit @draft}
    key={1}
    on.submit={
      id = await Server.studies.create(form)
      router.push("/studies/{id}")
    }
  >
    <drafts.Autosave name="new study"/>
    <PlanFields plan={edit @draft}/>
    <footer>
      <button class="primary">"Create study"</button>
      <button
        type="button"
        class="ghost"
        on.click={
          form.reset()
          router.push("/")
        }
      >
        "Cancel"
      </button>
    </footer>
  </form>
}

view SetupScreen(id: Text) at "/studies/{id}/setup" in StudyLayout {
  live setup = await Server.studies.setup(id)
  var draft = Draft.of(@setup.plan)
  var is_just_saved = false

  // If someone joins while these parts are being edited, those edits can no longer be saved.
  task restore_fixed_parts {
    run while @setup.has_testers

    @draft.prototypes.set(@setup.plan.prototypes)
    @draft.smallest_gap.set(@setup.plan.smallest_gap)
  }

  action delete() {
    skip if running

    if await dialog.confirm("Delete this study?", accept: "Delete", is_destructive: true) {
      await Server.studies.delete(id)
      router.replace("/")
    }
  }

  <form
    class="full"
    edits={edit @draft}
    key={id}
    on.submit={
      @is_just_saved = false
      await Server.studies.update(id, form)
      @is_just_saved = true
    }
  >
    <drafts.Autosave name="setup"/>
    <PlanFields plan={edit @draft} has_testers={@setup.has_testers}/>
    <footer>
      <button class="primary">"Save changes"</button>
      if not @setup.has_testers {
        <button type="button" class="ghost danger end" on.click={delete()}>"Delete study"</button>
      }
    </footer>
  </form>
  if @is_just_saved {
    <SavedNotice
      path="/studies/{id}/setup"
      has_edits={@draft.value() != @setup.plan}
      on.over={@is_just_saved = false}
    />
  }
}
