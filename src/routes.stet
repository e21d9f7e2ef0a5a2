// The server's routes.
import server/backend
import server/http
import ./account
import ./account_mail
import ./answers
import ./asking
import ./calendar
import ./catalog
import ./desk
import ./dispatch
import ./lapses
import ./lending
import ./loans
import ./marks
import ./notices
import ./orchestras
import ./outlook
import ./people
import ./reminders
import ./requests
import ./reset
import ./sets
import ./slips
import ./state { database }

// To keep one user from filling the server, add `calls_per_tenant` (`stet doc OVERLOAD`).
pub fn config() -> http.Config {
  http.Config {
    logged_params: ["id"],  // The log shows each mutation's id, so it mustn't be a secret.
  }
}

// A file's add_routes serves its queries and mutations.
pub fn add(edit router: backend.Router) {
  account.add_routes(edit router)
  answers.add_routes(edit router)
  asking.add_routes(edit router)
  calendar.add_routes(edit router)
  catalog.add_routes(edit router)
  desk.add_routes(edit router)
  dispatch.add_routes(edit router)
  lending.add_routes(edit router)
  loans.add_routes(edit router)
  marks.add_routes(edit router)
  orchestras.add_routes(edit router)
  outlook.add_routes(edit router)
  people.add_routes(edit router)
  requests.add_routes(edit router)
  reset.add_routes(edit router)
  sets.add_routes(edit router)
  slips.add_routes(edit router)
  backend.add_sign_out(edit router, database)
  router.background(() => account_mail.send_codes(database))
  router.background(() => account_mail.send_links(database))
  router.background(() => lapses.run())
  router.background(() => notices.deliver_all())
  router.background(() => reminders.run())
}

// Says who sent each request.
pub fn identify(request: backend.Credentials) -> backend.Identity {
  backend.identify(request, database.members())
}
