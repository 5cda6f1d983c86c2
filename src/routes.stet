// The server's routes.
import server/backend
import server/http
import ./account
import ./account_mail
import ./allowances
import ./archive
import ./blocks
import ./board
import ./closing
import ./comebacks
import ./detail
import ./policy
import ./proposals
import ./keys
import ./letters
import ./off
import ./own_allowances
import ./people
import ./repairs
import ./reset
import ./seconding
import ./state { database }

// To keep one user from filling the server, add `calls_per_tenant` (`stet doc OVERLOAD`).
pub fn config() -> http.Config {
  http.Config {
    logged_params: ["id"],  // The log shows each mutation's id, so it mustn't be a secret.
  }
}

// A file's add_routes serves its queries and mutations.
pub fn add(edit router: backend.Router) {
  account.add_routes(edit router)
  allowances.add_routes(edit router)
  archive.add_routes(edit router)
  blocks.add_routes(edit router)
  board.add_routes(edit router)
  closing.add_routes(edit router)
  comebacks.add_routes(edit router)
  detail.add_routes(edit router)
  keys.add_routes(edit router)
  off.add_routes(edit router)
  own_allowances.add_routes(edit router)
  policy.add_routes(edit router)
  proposals.add_routes(edit router)
  people.add_routes(edit router)
  repairs.add_routes(edit router)
  reset.add_routes(edit router)
  seconding.add_routes(edit router)

  // This is the only route that a key opens. The _ stands for a session.
  router.with(http.Options { caller_kinds: ["_", "key"] }, group => off.add_list_route(edit group))

  backend.add_sign_out(edit router, database)
  router.background(() => account_mail.send_codes(database))
  router.background(() => account_mail.send_links(database))
  router.background(() => letters.send_queued())
}

// Says who sent each request.
pub fn identify(request: backend.Credentials) -> backend.Identity {
  backend.identify(request, database.members())
}
