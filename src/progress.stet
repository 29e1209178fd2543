// How far a study has got, for its lead: who is where, and which orders still need a finisher.
import calls { Seen }
import fields
import server/backend { User }
import ../share/square
import ../share/square { Index, Side }
import ./access
import ./account
import ./balance
import ./balance { Entry }
import ./leadership { leads }
import ./state { State }

// A finisher is `counted` in the balanced comparison, or is `waiting` for other orders to catch up.
pub type Standing = counted | waiting | testing | withdrawn

pub data TesterRow {
  key user_id: Text,
  name: Text,
  order: Index,
  answered: Int,
  standing: Standing,
  active_at: Moment,
  may_withdraw: Bool,
}

pub TesterRow is fields.Fields

pub data OrderRow { key order: Index, finished: Int, testing: Int, needed: Int }

pub data Progress {
  side: Side,
  goal: Int,
  rounds: Int,
  orders: List<OrderRow>,
  testers: List<TesterRow>,
}

export query of_study(user: User, db: State, study_id: Text) -> Progress {
  // Every tester is listed, and is counted just if the balanced comparison uses them.
  claim if succeeds {
    db.studies.row(study_id) is some(saved)
      and lists_testers(result.testers, db.entries_of(study_id), saved.side())
  }

  // The lead goes by the name to hand over a headset, or to withdraw someone.
  claim if succeeds {
    every row in result.testers { row.name == account.name_of(db, row.user_id) }
  }

  // Every order is listed, with its finishers and what it still needs.
  claim if succeeds {
    db.studies.row(study_id) is some(saved)
      and result.side == saved.side()
      and result.goal == saved.plan.goal
      and lists_orders(result.orders, db.entries_of(study_id), saved.side(), saved.plan.goal)
  }

  // The page gives this product as the size of the balanced comparison.
  claim if succeeds {
    result.rounds * result.side == balance.balanced(db.entries_of(study_id), result.side).size
  }

  led = access.led_study(db, user, study_id)
  (entries, side, goal) = (access.entries(db, led), led.study.side(), led.study.plan.goal)
  counted = balance.balanced(entries, side)
  testers = entries.map(entry => TesterRow {
    user_id: entry.user_id,
    name: account.name_of(db, entry.user_id),
    order: entry.tester.order,
    answered: entry.tester.answered,
    standing: standing_of(entry, counted),
    active_at: entry.tester.active_at,
    may_withdraw: led.study.status is :open and entry.tester.stage() is :testing,
  })

  rounds = balance.full_rounds(entries, side)
  Progress { side, goal, rounds, orders: order_rows(entries, side, goal), testers }
}

spec fn lists_testers(rows: [TesterRow], entries: [Entry], side: Side) -> Bool {
  rows.size == entries.size and every i, entry in entries {
    rows[i].user_id == entry.user_id
      and rows[i].order == entry.tester.order
      and rows[i].answered == entry.tester.answered
      and (rows[i].standing is :counted) == balance.balanced(entries, side).has(entry)
      and (rows[i].standing is :withdrawn) == entry.tester.is_withdrawn
      and (rows[i].standing is :testing)
        == (entry.tester.finish_place is none and not entry.tester.is_withdrawn)
  }
}

spec fn lists_orders(rows: [OrderRow], entries: [Entry], side: Side, goal: Int) -> Bool {
  rows.size == side and every order, row in rows {
    reached = row.finished + row.needed
    row.order == order
      and row.finished == balance.finisher_count(entries, order)
      and row.testing == entries.count(
        it => it.tester.order == order
          and it.tester.finish_place is none
          and not it.tester.is_withdrawn
      )
      // What it needs is enough to meet the goal and to catch up with every order, and no more.
      and reached >= goal
      and rows.all(other => reached >= other.finished)
      and (reached == goal or rows.any(other => reached == other.finished))
  }
}

fn standing_of(entry: Entry, counted: [Entry]) -> Standing {
  match entry.tester.stage() {
    :finished => if counted.has(entry) { :counted } else { :waiting }
    :testing => :testing
    :withdrawn => :withdrawn
  }
}

// An order needs finishers until it has met the goal, and has caught up with every other order.
fn order_rows(entries: [Entry], side: Side, goal: Int) -> List<OrderRow> {
  claim lists_orders(result, entries, side, goal)

  finished = square.all(side).map(order => balance.finisher_count(entries, order))
  target = max(goal, finished.max() else 0)
  square.all(side).map(order => OrderRow {
    order,
    finished: finished[order],
    testing: entries.count(it => it.tester.order == order and it.tester.stage() is :testing),
    needed: target - finished[order],
  })
}

// For someone who has left without saying so. The lead passes the number of answers that they saw,
// so that they can't withdraw a tester who has just come back.
export mutation withdraw_tester(
  user: User,
  edit db: State,
  study_id: Text,
  tester_id: Text,
  answered: Seen<Int>,
) {
  claim succeeds
    == (leads(old db, user, study_id)
      and (old db).studies.row(study_id)?.status == :open
      and (old db).testers.row((study_id, tester_id)) is some(was)
      and was.finish_place is none
      and answered.value == was.answered)
  claim if succeeds { db.testers.row((study_id, tester_id))?.is_withdrawn == true }
  claim db.testers.differs_only_at((old db).testers, (study_id, tester_id))

  led = access.led_study(db, user, study_id)
  led.study.check_is_open()
  leaver = access.tester_to_withdraw(db, led, tester_id)
  answered.check_unchanged(
    leaver.answered,
    message: "They've answered again, so they haven't been withdrawn.",
  )
  db.testers.put((study_id, tester_id), leaver.withdrawn())
}
