// The server's routes.
import server/backend
import server/http
import ./account
import ./account_mail
import ./crew
import ./extra_time
import ./games
import ./guesses
import ./hosting
import ./lobby
import ./people
import ./pooling
import ./notes
import ./nudges
import ./rematch
import ./reset
import ./state { database }
import ./talk

pub fn config() -> http.Config {
  http.Config {
    logged_params: ["id"],  // The log shows each mutation's id, so it mustn't be a secret.
  }
}

// A file's add_routes serves its queries and mutations.
pub fn add(edit router: backend.Router) {
  account.add_routes(edit router)
  crew.add_routes(edit router)
  extra_time.add_routes(edit router)
  games.add_routes(edit router)
  guesses.add_routes(edit router)
  hosting.add_routes(edit router)
  lobby.add_routes(edit router)
  people.add_routes(edit router)
  pooling.add_routes(edit router)
  notes.add_routes(edit router)
  nudges.add_routes(edit router)
  rematch.add_routes(edit router)
  reset.add_routes(edit router)
  talk.add_routes(edit router)
  backend.add_sign_out(edit router, database)
  router.background(() => account_mail.send_codes(database))
  router.background(() => account_mail.send_links(database))
}

// Says who sent each request.
pub fn identify(request: backend.Credentials) -> backend.Identity {
  backend.identify(request, database.members())
}
