// The server's routes.
import server/backend
import server/http
import ./account
import ./account_mail
import ./audits
import ./board
import ./claiming
import ./history
import ./lines
import ./people
import ./reset
import ./results
import ./revising
import ./signing
import ./spot_checks
import ./state { database }
import ./team
import ./working_paper

// To keep one user from filling the server, add `calls_per_tenant` (`stet doc OVERLOAD`).
pub fn config() -> http.Config {
  http.Config {
    logged_params: ["id"],  // The log shows each mutation's id, so it mustn't be a secret.
  }
}

// A file's add_routes serves its queries and mutations.
pub fn add(edit router: backend.Router) {
  account.add_routes(edit router)
  audits.add_routes(edit router)
  board.add_routes(edit router)
  claiming.add_routes(edit router)
  history.add_routes(edit router)
  lines.add_routes(edit router)
  people.add_routes(edit router)
  reset.add_routes(edit router)
  results.add_routes(edit router)

  // A revised report comes with its differences, of which there can be two for each line.
  router.with(http.Options { max_body: 6_000_000 }, group => revising.add_routes(edit group))
  signing.add_routes(edit router)
  spot_checks.add_routes(edit router)
  team.add_routes(edit router)
  working_paper.add_routes(edit router)
  backend.add_sign_out(edit router, database)
  router.background(() => account_mail.send_codes(database))
  router.background(() => account_mail.send_links(database))
}

// Says who sent each request.
pub fn identify(request: backend.Credentials) -> backend.Identity {
  backend.identify(request, database.members())
}
