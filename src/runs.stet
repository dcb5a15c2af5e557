// What every member sees of the group orders.
import server/backend { User }
import ../share/details { Details }
import ./access
import ./account
import ./state { Run, State }

pub data ShownRun { key id: Text, organizer: Text, details: Details }

export query list(user: User, db: State) -> List<ShownRun> {
  access.runs(db, user).map(((id, run)) => shown(db, id, run))
}

fn shown(db: State, id: Str, run: Run) -> ShownRun {
  ShownRun { id, organizer: account.name_of(db, run.organizer_id), details: run.details }
}
