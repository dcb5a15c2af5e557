// The server's routes.
import server/backend
import server/http
import server/verbs { Verbs }
import ./account
import ./account_mail
import ./artwork
import ./closing
import ./handout
import ./orders
import ./outbox
import ./people
import ./reset
import ./roster
import ./runs
import ./setup
import ./state { database }
import ./takeover
import ./upgrade

// This sets no `calls_per_tenant`, so one user can send any number of calls, as README.md says.
pub fn config() -> http.Config {
  http.Config {
    logged_params: ["id"],  // The log shows each mutation's id, so it mustn't be a secret.
  }
}

// A file's add_routes serves its queries and mutations.
pub fn add(edit router: backend.Router) {
  account.add_routes(edit router)
  artwork.add_routes(edit router)
  closing.add_routes(edit router)
  handout.add_routes(edit router)
  orders.add_routes(edit router)
  people.add_routes(edit router)
  reset.add_routes(edit router)
  roster.add_routes(edit router)
  runs.add_routes(edit router)
  setup.add_routes(edit router)
  takeover.add_routes(edit router)
  router.stream("GET /artwork/:id", artwork.send)
  backend.add_sign_out(edit router, database)
  router.background(() => account_mail.send_codes(database))
  router.background(() => account_mail.send_links(database))
  router.background(() => outbox.send_all())
  upgrade.add_tasks(edit router)
}

// Says who sent each request.
pub fn identify(request: backend.Credentials) -> backend.Identity {
  backend.identify(request, database.members())
}
