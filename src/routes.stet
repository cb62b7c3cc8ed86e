// The server's routes.
import server/backend
import server/http
import ./account
import ./account_mail
import ./away_import
import ./away_list
import ./drills
import ./employees
import ./floors
import ./hearsay
import ./people
import ./points
import ./reports
import ./reset
import ./sightings
import ./staff_import
import ./state { database }
import ./visitors

// Wardens are trusted, so this sets no limit on one account's calls.
pub fn config() -> http.Config {
  http.Config {
    logged_params: ["id"],  // The log shows each mutation's id, so it mustn't be a secret.
  }
}

// A file's add_routes serves its queries and mutations.
pub fn add(edit router: backend.Router) {
  account.add_routes(edit router)
  away_import.add_routes(edit router)
  away_list.add_routes(edit router)
  drills.add_routes(edit router)
  employees.add_routes(edit router)
  floors.add_routes(edit router)
  hearsay.add_routes(edit router)
  people.add_routes(edit router)
  points.add_routes(edit router)
  reports.add_routes(edit router)
  reset.add_routes(edit router)
  sightings.add_routes(edit router)
  staff_import.add_routes(edit router)
  visitors.add_routes(edit router)
  backend.add_sign_out(edit router, database)
  router.background(() => account_mail.send_links(database))
}

// Says who sent each request.
pub fn identify(request: backend.Credentials) -> backend.Identity {
  backend.identify(request, database.members())
}
