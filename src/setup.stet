// Setting up a group order.
import server/backend { Tx, User }
import ../share/design { Design }
import ./access
import ./state { Run, State }

export mutation start(user: User, edit db: State, edit tx: Tx, design: Design) -> Text {
  access.check_may_start_run(user)
  id = tx.new_id()
  db.runs.insert(id, Run { organizer_id: user.id, design })
  id
}
