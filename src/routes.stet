// The server's routes.
import server/backend
import server/http
import ./account
import ./account_mail
import ./board
import ./checks
import ./corrections
import ./decisions
import ./incidents
import ./lines
import ./pallet_record
import ./pallets
import ./people
import ./recall
import ./reset
import ./stock
import ./stop_list
import ./stops
import ./state { database }

pub fn config() -> http.Config {
  http.Config {
    logged_params: ["id"],  // The log shows each mutation's id, so it mustn't be a secret.
  }
}

// A file's add_routes serves its queries and mutations.
pub fn add(edit router: backend.Router) {
  account.add_routes(edit router)
  board.add_routes(edit router)
  checks.add_routes(edit router)
  corrections.add_routes(edit router)
  decisions.add_routes(edit router)
  incidents.add_routes(edit router)
  lines.add_routes(edit router)
  pallet_record.add_routes(edit router)
  pallets.add_routes(edit router)
  people.add_routes(edit router)
  recall.add_routes(edit router)
  reset.add_routes(edit router)
  stock.add_routes(edit router)
  stop_list.add_routes(edit router)
  stops.add_routes(edit router)
  backend.add_sign_out(edit router, database)
  router.background(() => account_mail.send_links(database))
}

// Says who sent each request.
pub fn identify(request: backend.Credentials) -> backend.Identity {
  backend.identify(request, database.members())
}
