// The server's routes.
import server/backend
import server/http
import ./account
import ./account_mail
import ./agendas
import ./assignments
import ./board
import ./candidates
import ./confirming
import ./cover
import ./days
import ./history
import ./hours
import ./notice_delivery
import ./office
import ./openings
import ./people
import ./requests
import ./reset
import ./state { database }
import ./subjects
import ./workloads

// To keep one user from filling the server, add `calls_per_tenant` (`stet doc OVERLOAD`).
pub fn config() -> http.Config {
  http.Config {
    logged_params: ["id"],  // The log shows each mutation's id, so it mustn't be a secret.
  }
}

// A file's add_routes serves its queries and mutations.
pub fn add(edit router: backend.Router) {
  account.add_routes(edit router)
  agendas.add_routes(edit router)
  assignments.add_routes(edit router)
  board.add_routes(edit router)
  candidates.add_routes(edit router)
  confirming.add_routes(edit router)
  cover.add_routes(edit router)
  days.add_routes(edit router)
  history.add_routes(edit router)
  hours.add_routes(edit router)
  office.add_routes(edit router)
  openings.add_routes(edit router)
  people.add_routes(edit router)
  requests.add_routes(edit router)
  reset.add_routes(edit router)
  subjects.add_routes(edit router)
  workloads.add_routes(edit router)
  backend.add_sign_out(edit router, database)
  router.background(() => account_mail.send_links(database))
  router.background(() => notice_delivery.send_queued())
}

// Says who sent each request.
pub fn identify(request: backend.Credentials) -> backend.Identity {
  backend.identify(request, database.members())
}
