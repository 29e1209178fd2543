// Goes around the screens that a lead has for one study.
import router
import widgets/tabs
import ../../src/studies
import ../../src/study { Status }
import ./layout { Shell }

table Tab  | label: Str {
  progress | "Progress"
  results  | "Results"
  setup    | "Setup"
}

pub view StudyLayout(id: Text, children: view()) at "/studies/{id}" in Shell {
  live setup = await Server.studies.setup(id)
  live selected = Tab.from_name(router.segments().get(2) else "") else :progress

  fn show(chosen: Tab) {
    if chosen is :progress {
      router.push("/studies/{id}")
    } else {
      router.push("/studies/{id}/{chosen.name}")
    }
  }

  <title>{@setup.plan.title}</title>
  <header>
    <hgroup>
      <h1>{@setup.plan.title}</h1>
      <p><StatusBadge status={@setup.status}/>" {explain(@setup.status)}"</p>
    </hgroup>
    if @setup.status is :open {
      <button on.click={await Server.studies.set_open(id, false)}>"Close study"</button>
    } else {
      <button
        class.primary={@setup.status is :draft}
        on.click={await Server.studies.set_open(id, true)}
      >
        if @setup.status is :draft { "Open to testers" } else { "Reopen study" }
      </button>
    }
  </header>
  <tabs.Tabs
    id="study"
    aria-label="Study"
    items={Tab.all}
    selected={@selected}
    on.select={show(value)}
  >
    view label(item) { {item.label} }
  </tabs.Tabs>
  <tabs.Panel id="study" class="study-panel">children()</tabs.Panel>
}

table explain(status: Status) -> Str {
  :draft  => "Only you can see this study."
  :open   => "Testers can join and answer."
  :closed => "Nobody can join or answer. Testers can still withdraw."
}

pub view StatusBadge(status: Status) {
  match status {
    :draft => <span class="badge warning">"Draft"</span>
    :open => <span class="badge success">"Open"</span>
    :closed => <span class="badge">"Closed"</span>
  }
}
