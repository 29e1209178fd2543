// How far a study has got, for its lead: who is where, and which orders still need a finisher.
import calls { Seen }
import fields
import server/backend { User }
import ../share/square
import ../share/square { Index, Side }
import ./access
import ./account
import ./balance
import ./balance { Entry }
import ./state { State }
import ./tester { Tester }

// A finisher is `counted` in the balanced comparison, or is `waiting` for other orders to catch up.
pub type Standing = counted | waiting | testing | withdrawn

pub data TesterRow {
  key user_id: Text,
  name: Text,
  order: Index,
  answered: Int,
  standing: Standing,
  active_at: Moment,
  may_withdraw: Bool,
}

pub TesterRow is fields.Fields

pub data OrderRow { key order: Index, finished: Int, testing: Int, needed: Int }

pub data Progress {
  side: Side,
  goal: Int,
  rounds: Int,
  orders: List<OrderRow>,
  testers: List<TesterRow>,
}

export query of_study(user: User, db: State, study_id: Text) -> Progress {
  led = access.led_study(db, user, study_id)
  (entries, side, goal) = (access.entries(db, led), led.study.side(), led.study.plan.goal)
  counted = balance.balanced(entries, side)
  testers = entries.map(entry => TesterRow {
    user_id: entry.user_id,
    name: account.name_of(db, entry.user_id),
    order: entry.tester.order,
    answered: entry.tester.answered,
    standing: standing_of(entry, counted),
    active_at: entry.tester.active_at,
    may_withdraw: led.study.status is :open and entry.tester.stage() is :testing,
  })

  rounds = balance.full_rounds(entries, side)
  Progress { side, goal, rounds, orders: order_rows(entries, side, goal), testers }
}

fn standing_of(entry: Entry, counted: [Entry]) -> Standing {
  match entry.tester.stage() {
    :finished => if counted.has(entry) { :counted } else { :waiting }
    :testing => :testing
    :withdrawn => :withdrawn
  }
}

// An order needs finishers until it has met the goal, and has caught up with every other order.
fn order_rows(entries: [Entry], side: Side, goal: Int) -> List<OrderRow> {
  finished = square.all(side).map(order => balance.finisher_count(entries, order))
  target = max(goal, finished.max() else 0)
  square.all(side).map(order => OrderRow {
    order,
    finished: finished[order],
    testing: entries.count(it => it.tester.order == order and it.tester.stage() is :testing),
    needed: target - finished[order],
  })
}

// For someone who has left without saying so. The lead passes the number of answers that they saw,
// so that they can't withdraw a tester who has just come back.
export mutation withdraw_tester(
  user: User,
  edit db: State,
  study_id: Text,
  tester_id: Text,
  answered: Seen<Int>,
) {
  claim if succeeds { db.testers.row((study_id, tester_id))?.is_withdrawn == true }
  claim db.testers.differs_only_at((old db).testers, (study_id, tester_id))

  led = access.led_study(db, user, study_id)
  led.study.check_is_open()
  leaver = access.tester_to_withdraw(db, led, tester_id)
  answered.check_unchanged(leaver.answered)
  db.testers.put((study_id, tester_id), Tester { ..leaver, is_withdrawn: true })
}
