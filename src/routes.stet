// The server's routes.
import server/backend
import server/http
import ./account
import ./account_mail
import ./handover
import ./history
import ./lessons
import ./mailing
import ./passages
import ./people
import ./permissions
import ./reset
import ./several
import ./state { database }

// To keep one user from filling the server, add `calls_per_tenant` (`stet doc OVERLOAD`).
pub fn config() -> http.Config {
  http.Config {
    logged_params: ["id"],  // The log shows each mutation's id, so it mustn't be a secret.
  }
}

// A file's add_routes serves its queries and mutations.
pub fn add(edit router: backend.Router) {
  account.add_routes(edit router)
  handover.add_routes(edit router)
  history.add_routes(edit router)
  lessons.add_routes(edit router)
  passages.add_routes(edit router)
  people.add_routes(edit router)
  permissions.add_routes(edit router)
  reset.add_routes(edit router)

  // A yes sends back each passage as it was ticked. This holds 1,000 of the longest.
  router.with(http.Options { max_body: 20_000_000 }, group => several.add_routes(edit group))
  backend.add_sign_out(edit router, database)
  router.background(() => account_mail.send_links(database))
  mailing.add_jobs(edit router)
}

// Says who sent each request.
pub fn identify(request: backend.Credentials) -> backend.Identity {
  backend.identify(request, database.members())
}
