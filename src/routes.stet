// The server's routes.
import server/backend
import server/http
import ./account
import ./account_mail
import ./apartments
import ./draws
import ./entries
import ./give_ups
import ./homes
import ./letters
import ./logbook
import ./people
import ./reset
import ./results
import ./schedule
import ./state { database }
import ./takings
import ./wishes

// To keep one user from filling the server, add `calls_per_tenant` (`stet doc OVERLOAD`).
pub fn config() -> http.Config {
  http.Config {
    logged_params: ["id"],  // The log shows each mutation's id, so it mustn't be a secret.
  }
}

// A file's add_routes serves its queries and mutations.
pub fn add(edit router: backend.Router) {
  account.add_routes(edit router)
  apartments.add_routes(edit router)
  draws.add_routes(edit router)
  entries.add_routes(edit router)
  give_ups.add_routes(edit router)
  homes.add_routes(edit router)
  logbook.add_routes(edit router)
  people.add_routes(edit router)
  reset.add_routes(edit router)
  results.add_routes(edit router)
  schedule.add_routes(edit router)
  takings.add_routes(edit router)
  wishes.add_routes(edit router)
  backend.add_sign_out(edit router, database)
  router.background(() => account_mail.send_codes(database))
  router.background(() => account_mail.send_links(database))
  router.background(() => letters.send_queued())
}

// Says who sent each request.
pub fn identify(request: backend.Credentials) -> backend.Identity {
  backend.identify(request, database.members())
}
