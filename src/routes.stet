// The server's routes.
import server/backend
import server/http
import ./account
import ./account_mail
import ./amending
import ./attention
import ./availability
import ./cancelling
import ./diary
import ./finding
import ./flags
import ./homes
import ./office
import ./people
import ./releasing
import ./reserving
import ./reset
import ./state { database }
import ./viewings

// To keep one user from filling the server, add `calls_per_tenant` (`stet doc OVERLOAD`).
pub fn config() -> http.Config {
  http.Config {
    logged_params: ["id"],  // The log shows each mutation's id, so it mustn't be a secret.
  }
}

// A file's add_routes serves its queries and mutations.
pub fn add(edit router: backend.Router) {
  account.add_routes(edit router)
  amending.add_routes(edit router)
  attention.add_routes(edit router)
  availability.add_routes(edit router)
  cancelling.add_routes(edit router)
  diary.add_routes(edit router)
  finding.add_routes(edit router)
  flags.add_routes(edit router)
  homes.add_routes(edit router)
  office.add_routes(edit router)
  people.add_routes(edit router)
  releasing.add_routes(edit router)
  reserving.add_routes(edit router)
  reset.add_routes(edit router)
  viewings.add_routes(edit router)
  backend.add_sign_out(edit router, database)
  router.background(() => account_mail.send_links(database))
}

// Says who sent each request.
pub fn identify(request: backend.Credentials) -> backend.Identity {
  backend.identify(request, database.members())
}
