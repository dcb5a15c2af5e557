// Who may see and do what. Queries and mutations get their rows from these functions, and don't
// test the user themselves.

import calls
import server/backend { User }
import ./roles { Role }
import ./state { Run, State }

// Every member may know of every group order. The newest comes first.
pub fn runs(db: State, _user: User) -> List<(Text, Run)> { db.runs.all().reversed().to_list() }

pub fn may_start_run(user: User) -> Bool { user.role >= Role.organizer.rank() }

pub fn check_may_start_run(user: User) {
  if not may_start_run(user) {
    fail calls.forbidden("Only an organizer can start a group order.")
  }
}

pub fn run(db: State, _user: User, id: Str) -> Run {
  db.runs.get(id)
    else fail calls.not_found("There's no such group order. It may have been deleted.")
}

// Someone who is no longer an organizer loses their group orders too.
pub fn manages(user: User, saved: Run) -> Bool {
  saved.organizer_id == user.id and may_start_run(user)
}

pub fn run_to_manage(db: State, user: User, id: Str) -> Run {
  saved = run(db, user, id)
  if not manages(user, saved) {
    fail calls.forbidden("Only this group order's organizer can do that.")
  }

  saved
}
