// Setting up a study.
import server/backend { Tx, User }
import ./access
import ./state { State }
import ./study { Plan, Study }

export query titles(user: User, db: State) -> List<Text> {
  access.led_studies(db, user).map(((_, led)) => Text(led.plan.title))
}

export mutation create(user: User, edit db: State, edit tx: Tx, plan: Plan) -> Text {
  access.check_may_lead(user)
  id = tx.new_id()
  db.studies.insert(id, Study { lead_id: user.id, plan })
  id
}
