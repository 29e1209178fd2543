// The server's routes.
import server/backend
import server/http
import ./account
import ./account_mail
import ./answers_file
import ./closings
import ./handovers
import ./people
import ./progress
import ./reset
import ./results
import ./sessions
import ./state { database }
import ./studies
import ./verdicts_file

pub fn config() -> http.Config {
  http.Config {
    logged_params: ["id"],  // The log shows each mutation's id, so it mustn't be a secret.

    // Every write is saved, even a repeat, so this keeps one account from filling the server. It
    // isn't by address, since a lab's testers share one. A burst can have five seconds' worth.
    calls_per_tenant_per_second: 10,
  }
}

// A file's add_routes serves its queries and mutations.
pub fn add(edit router: backend.Router) {
  account.add_routes(edit router)
  closings.add_routes(edit router)
  handovers.add_routes(edit router)
  people.add_routes(edit router)
  progress.add_routes(edit router)
  reset.add_routes(edit router)
  results.add_routes(edit router)
  sessions.add_routes(edit router)
  studies.add_routes(edit router)
  answers_file.add_route(edit router)
  verdicts_file.add_route(edit router)
  backend.add_sign_out(edit router, database)
  router.background(() => account_mail.send_codes(database))
  router.background(() => account_mail.send_links(database))
}

// Says who sent each request.
pub fn identify(request: backend.Credentials) -> backend.Identity {
  backend.identify(request, database.members())
}
