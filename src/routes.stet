// The server's routes.
import server/backend
import server/http
import ./account
import ./account_mail
import ./answering
import ./batches
import ./buildings
import ./chart
import ./deliveries
import ./logbook
import ./people
import ./proposal_mail
import ./proposals
import ./readings
import ./reset
import ./runs
import ./state { database }
import ./upkeep
import ./workings

pub fn config() -> http.Config {
  http.Config {
    logged_params: ["id"],  // The log shows each mutation's id, so it mustn't be a secret.
  }
}

// A file's add_routes serves its queries and mutations.
pub fn add(edit router: backend.Router) {
  account.add_routes(edit router)
  answering.add_routes(edit router)
  batches.add_routes(edit router)
  buildings.add_routes(edit router)
  chart.add_routes(edit router)
  deliveries.add_routes(edit router)
  logbook.add_routes(edit router)
  people.add_routes(edit router)
  proposals.add_routes(edit router)
  readings.add_routes(edit router)
  reset.add_routes(edit router)
  runs.add_routes(edit router)
  upkeep.add_routes(edit router)
  workings.add_routes(edit router)
  backend.add_sign_out(edit router, database)
  router.background(() => account_mail.send_codes(database))
  router.background(() => account_mail.send_links(database))
  router.background(() => proposal_mail.send_proposals())
  router.background(() => proposal_mail.send_call_offs())
}

// Says who sent each request.
pub fn identify(request: backend.Credentials) -> backend.Identity {
  backend.identify(request, database.members())
}
