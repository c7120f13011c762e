// The server's routes.
import server/backend
import server/http
import server/verbs { Verbs }
import ./account
import ./account_mail
import ./addresses
import ./commissions
import ./desk
import ./notices
import ./overview
import ./payments
import ./people
import ./pictures
import ./rate_card
import ./reset
import ./reviews
import ./sampling
import ./scores
import ./settling
import ./state { database }
import ./vacancies

// To keep one user from filling the server, add `calls_per_tenant` (`stet doc OVERLOAD`).
pub fn config() -> http.Config {
  http.Config {
    logged_params: ["id"],  // The log shows each mutation's id, so it mustn't be a secret.
  }
}

// A file's add_routes serves its queries and mutations.
pub fn add(edit router: backend.Router) {
  account.add_routes(edit router)
  addresses.add_routes(edit router)
  commissions.add_routes(edit router)
  desk.add_routes(edit router)
  overview.add_routes(edit router)
  payments.add_routes(edit router)
  people.add_routes(edit router)
  pictures.add_routes(edit router)
  rate_card.add_routes(edit router)
  reset.add_routes(edit router)
  reviews.add_routes(edit router)
  sampling.add_routes(edit router)
  scores.add_routes(edit router)
  settling.add_routes(edit router)
  vacancies.add_routes(edit router)
  router.stream("GET /pictures/:id/:page", pictures.send)
  backend.add_sign_out(edit router, database)
  router.background(() => account_mail.send_codes(database))
  router.background(() => account_mail.send_links(database))
  router.background(() => notices.send_all())
}

// Says who sent each request.
pub fn identify(request: backend.Credentials) -> backend.Identity {
  backend.identify(request, database.members())
}
