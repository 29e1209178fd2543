// Everyone who has joined a study, for its lead.
import calls { Seen }
import extra/data_table
import extra/data_table { DataTable }
import widgets/relative_time { RelativeTime }
import ../../share/square
import ../../share/square { Index, Side }
import ../../src/progress { Progress, TesterRow }
import ./withdraw_dialog { WithdrawDialog }

pub view TesterTable(study_id: Str, so_far: Progress) {
  live columns = [
    data_table.column("name", "Tester"),
    data_table.column("order", "Order", searchable: false),
    data_table.column("answered", "Answered", searchable: false),
    data_table.column("standing", "Status", filter: true),
    data_table.column("active_at", "Last active"),
    data_table.actions_column("Actions", width: 110),
  ]
  live table = data_table.table(so_far.testers, row => row.user_id, @columns, default_sort: "name")

  // The row whose "Withdraw" was pressed, as it was shown then.
  var asked_about: TesterRow? = none

  action withdraw(row: TesterRow) {
    overlap if running

    @asked_about = none

    // allow(unchecked-edit): the count keeps changing as the lead watches, and this is its value at the press
    await Server.progress.withdraw_tester(study_id, row.user_id, Seen.of(row.answered))
  }

  <DataTable table={@table} label="Testers">
    view cell(row, field) {
      match field {
        "name" => "{row.name}"
        "order" => "{row.order + 1}"
        "answered" => "{row.answered} of {so_far.side}"
        "standing" => <StandingBadge row={row} side={so_far.side}/>
        "active_at" => <RelativeTime at={row.active_at} is_past={true}/>
        else => if row.may_withdraw {
          <button
            class="ghost small"
            aria-label="Withdraw {row.name}"
            on.click={@asked_about = row}
          >
            "Withdraw"
          </button>
        }
      }
    }
  </DataTable>

  if @asked_about is some(row) {
    <WithdrawDialog
      question="Withdraw {row.name}?"
      detail="That frees their order for a new tester. Their answers won't be used, and they can't come back."
      accept="Withdraw tester"
      on.submit={withdraw(row)}
      on.close={@asked_about = none}
    />
  }
}

// For someone who is testing, this says which headset to hand them.
view StandingBadge(row: TesterRow, side: Side) {
  match row.standing {
    :counted => <span class="badge success">"Counted"</span>
    :waiting => <span class="badge warning">"Waiting for other orders"</span>
    :withdrawn => <span class="badge">"Withdrawn"</span>
    :testing => {
      prototype = prototype_due(row, side) else return
      <span class="badge primary">"Testing headset {square.letter(prototype)}"</span>
    }
  }
}

fn prototype_due(row: TesterRow, side: Side) -> Index? {
  // It's the first in their order that they haven't answered for.
  claim if 0 <= row.answered < side { result == square.sequence(side, row.order)[row.answered] }

  square.prototype_at(side, row.order, try Index.of(row.answered))
}
