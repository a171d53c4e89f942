// The server's routes.
import server/backend
import server/http
import server/verbs { Verbs }
import ./account
import ./account_mail
import ./board
import ./deal_lists
import ./deal_mail
import ./deal_pages
import ./deals
import ./history
import ./listings
import ./other_buyers
import ./people
import ./photos
import ./reset
import ./state { database }

// To keep one user from filling the server, add `calls_per_tenant` (`stet doc OVERLOAD`).
pub fn config() -> http.Config {
  http.Config {
    logged_params: ["id"],  // The log shows each mutation's id, so it mustn't be a secret.
  }
}

// A file's add_routes serves its queries and mutations.
pub fn add(edit router: backend.Router) {
  account.add_routes(edit router)
  board.add_routes(edit router)
  deal_lists.add_routes(edit router)
  deal_mail.add_routes(edit router)
  deal_pages.add_routes(edit router)
  deals.add_routes(edit router)
  history.add_routes(edit router)
  listings.add_routes(edit router)
  other_buyers.add_routes(edit router)
  people.add_routes(edit router)
  photos.add_routes(edit router)
  reset.add_routes(edit router)
  router.stream("GET /photos/:id/:photo_id", photos.send_public)
  router.stream("GET /hidden-photos/:id/:photo_id", photos.send_hidden)
  backend.add_sign_out(edit router, database)
  router.background(() => account_mail.send_codes(database))
  router.background(() => account_mail.send_links(database))
  router.background(() => deal_mail.send_all())
}

// Says who sent each request.
pub fn identify(request: backend.Credentials) -> backend.Identity {
  backend.identify(request, database.members())
}
