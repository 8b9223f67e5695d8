// The server's routes.
import server/backend
import server/http
import ./account
import ./account_mail
import ./blocks
import ./calendar
import ./deadlines
import ./history
import ./hotel
import ./listing
import ./people
import ./quotes
import ./reset
import ./rooms
import ./sample
import ./seasons
import ./state { database }
import ./stays
import ./today
import ./weddings

pub fn config() -> http.Config {
  http.Config {
    logged_params: ["id"],  // The log shows each mutation's id, so it mustn't be a secret.
  }
}

// A file's add_routes serves its queries and mutations.
pub fn add(edit router: backend.Router) {
  account.add_routes(edit router)
  blocks.add_routes(edit router)
  calendar.add_routes(edit router)
  history.add_routes(edit router)
  hotel.add_routes(edit router)
  listing.add_routes(edit router)
  people.add_routes(edit router)
  quotes.add_routes(edit router)
  reset.add_routes(edit router)
  rooms.add_routes(edit router)
  sample.add_routes(edit router)
  seasons.add_routes(edit router)
  stays.add_routes(edit router)
  today.add_routes(edit router)
  weddings.add_routes(edit router)
  backend.add_sign_out(edit router, database)
  router.background(() => deadlines.watch())
  router.background(() => account_mail.send_links(database))
}

// Says who sent each request.
pub fn identify(request: backend.Credentials) -> backend.Identity {
  backend.identify(request, database.members())
}
