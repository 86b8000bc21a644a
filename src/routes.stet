// The server's routes.
import server/backend
import server/http
import ./account
import ./account_mail
import ./asking
import ./choosing
import ./deciding
import ./desk
import ./family
import ./history
import ./my_requests
import ./notes
import ./planning
import ./reset
import ./slots
import ./state { database }
import ./week

pub fn config() -> http.Config {
  http.Config {
    logged_params: ["id"],  // The log shows each mutation's id, so it mustn't be a secret.
  }
}

// A file's add_routes serves its queries and mutations.
pub fn add(edit router: backend.Router) {
  account.add_routes(edit router)
  asking.add_routes(edit router)
  choosing.add_routes(edit router)
  deciding.add_routes(edit router)
  desk.add_routes(edit router)
  family.add_routes(edit router)
  history.add_routes(edit router)
  my_requests.add_routes(edit router)
  notes.add_routes(edit router)
  reset.add_routes(edit router)
  slots.add_routes(edit router)
  week.add_routes(edit router)
  backend.add_sign_out(edit router, database)
  router.background(() => planning.replan_as_slots_end())
  router.background(() => account_mail.send_codes(database))
  router.background(() => account_mail.send_links(database))
}

// Says who sent each request.
pub fn identify(request: backend.Credentials) -> backend.Identity {
  backend.identify(request, database.members())
}
