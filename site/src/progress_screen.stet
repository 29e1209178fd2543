// A lead's first screen for a study: which orders still need a finisher, and who is where.
import browser
import icons { Icon }
import locale
import widgets/toasts
import ../../share/square
import ../../share/square { Side }
import ../../src/progress { OrderRow, Progress }
import ../../src/studies
import ./study_layout { StudyLayout }
import ./tester_table { TesterTable }
import ./tiles { Tile, TileRow }

view ProgressScreen(id: Text) at "/studies/{id}" in StudyLayout {
  live setup = await Server.studies.setup(id)
  live so_far = await Server.progress.of_study(id)

  <Totals so_far={@so_far}/>
  if @setup.status is :open { <TesterLink id={id}/> }
  <section>
    <hgroup><h2>"Orders"</h2><p id="next-step">{next_step(@so_far)}</p></hgroup>
    <ul class="list" id="orders">
      for row in @so_far.orders { <OrderLine row={row} side={@so_far.side}/> }
    </ul>
    <ul class="row legend" aria-label="Prototypes">
      for prototype in square.all(@setup.plan.prototypes.size) {
        <li><Tile prototype={prototype}/>{@setup.plan.prototypes[prototype].name}</li>
      }
    </ul>
  </section>
  <section>
    <h2>"Testers"</h2>
    if @so_far.testers.is_empty() {
      <p class="empty">"Nobody has joined yet."</p>
    } else {
      <TesterTable study_id={id} so_far={@so_far}/>
    }
  </section>
}

// Names the orders that the balanced comparison is waiting for.
fn next_step(so_far: Progress) -> Text {
  behind = so_far.orders.filter(row => row.needed > 0 and row.finished == so_far.rounds)
  numbers = locale.list(behind.map(row => "{row.order + 1}"))
  effect = if so_far.rounds == 0 { "start" } else { "grow" }
  match behind.size {
    0 => "Every order has met the goal, and every finisher is counted."
    1 => "Order {numbers} needs a finisher before the balanced comparison can {effect}."
    else => "Orders {numbers} each need a finisher before the balanced comparison can {effect}."
  }
}

view Totals(so_far: Progress) {
  <dl class="stats">
    <div>
      <dt>"In the balanced comparison"</dt>
      <dd>"{so_far.rounds * so_far.side}"</dd>
      <dd>"The goal is {so_far.goal * so_far.side}"</dd>
    </div>
    <div><dt>"Finished"</dt><dd>"{so_far.orders.sum(row => row.finished)}"</dd></div>
    <div><dt>"Testing"</dt><dd>"{so_far.orders.sum(row => row.testing)}"</dd></div>
    <div>
      <dt>"Withdrew"</dt>
      <dd>"{so_far.testers.count(row => row.standing is :withdrawn)}"</dd>
    </div>
  </dl>
}

view TesterLink(id: Str) {
  var link = ""

  task find_link { @link = "{window.origin}/take-part/{id}" }

  action copy_link() {
    skip if running

    if await Clipboard.write(@link) {
      toasts.show("The link is copied.", kind: :success)
    } else {
      toasts.show("Your browser wouldn't copy the link. Copy it by hand.", kind: :warning)
    }
  }

  <div class="row share">
    <strong>"Link for testers"</strong>
    <a href="/take-part/{id}">{@link}</a>
    <button class="end" on.click={copy_link()}><Icon name={icons.copy_icon}/>"Copy link"</button>
  </div>
}

view OrderLine(row: OrderRow, side: Side) {
  live seats = row.finished + max(row.needed, row.testing)

  <li class="order">
    <strong>"Order {row.order + 1}"</strong>
    <TileRow prototypes={square.sequence(side, row.order)}/>
    <div>
      <span class="seats" aria-hidden="true">
        for seat in 0..@seats {
          <i
            class.finished={seat < row.finished}
            class.testing={row.finished <= seat < row.finished + row.testing}
          ></i>
        }
      </span>
      <small>"{row.finished} finished · {row.testing} testing"</small>
    </div>
    <span class="need">
      if row.needed == 0 {
        <span class="badge success">"Complete"</span>
      } else {
        <span class="badge warning">"Needs {row.needed.with_noun("finisher", "finishers")}"</span>
      }
    </span>
  </li>
}
