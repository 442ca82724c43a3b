// The server's routes.
import server/backend
import server/http
import ./account
import ./account_mail
import ./admissions
import ./board
import ./bookings
import ./borrowing
import ./colleagues
import ./dispatch
import ./equipment
import ./extensions
import ./firms
import ./lending
import ./lending_mail
import ./loans
import ./people
import ./planning
import ./reminders
import ./requests
import ./reset
import ./state { database }
import ./stock

// To keep one user from filling the server, add `calls_per_tenant` (`stet doc OVERLOAD`).
pub fn config() -> http.Config {
  http.Config {
    logged_params: ["id"],  // The log shows each mutation's id, so it mustn't be a secret.
  }
}

// A file's add_routes serves its queries and mutations.
pub fn add(edit router: backend.Router) {
  account.add_routes(edit router)
  admissions.add_routes(edit router)
  board.add_routes(edit router)
  bookings.add_routes(edit router)
  borrowing.add_routes(edit router)
  colleagues.add_routes(edit router)
  dispatch.add_routes(edit router)
  equipment.add_routes(edit router)
  extensions.add_routes(edit router)
  firms.add_routes(edit router)
  lending.add_routes(edit router)
  loans.add_routes(edit router)
  people.add_routes(edit router)
  planning.add_routes(edit router)
  reminders.add_routes(edit router)
  requests.add_routes(edit router)
  reset.add_routes(edit router)
  stock.add_routes(edit router)
  backend.add_sign_out(edit router, database)
  router.background(() => account_mail.send_codes(database))
  router.background(() => account_mail.send_links(database))
  router.background(() => lending_mail.send_queued())
}

// Says who sent each request.
pub fn identify(request: backend.Credentials) -> backend.Identity {
  backend.identify(request, database.members())
}
