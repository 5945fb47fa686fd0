// The server's routes.
import server/backend
import server/http
import ./abilities
import ./account
import ./account_mail
import ./answers
import ./barriers
import ./common_methods
import ./extensions
import ./methods
import ./notices
import ./overview
import ./participants
import ./people
import ./plan
import ./reach
import ./reports
import ./reset
import ./retirement
import ./rounds
import ./state { database }
import ./steps

pub fn config() -> http.Config {
  http.Config {
    logged_params: ["id"],  // The log shows each mutation's id, so it mustn't be a secret.
  }
}

// A file's add_routes serves its queries and mutations.
pub fn add(edit router: backend.Router) {
  abilities.add_routes(edit router)
  account.add_routes(edit router)
  answers.add_routes(edit router)
  barriers.add_routes(edit router)
  common_methods.add_routes(edit router)
  extensions.add_routes(edit router)
  extensions.add_download(edit router)
  methods.add_routes(edit router)
  notices.add_routes(edit router)
  overview.add_routes(edit router)
  participants.add_routes(edit router)
  people.add_routes(edit router)
  plan.add_routes(edit router)
  reach.add_routes(edit router)
  reports.add_routes(edit router)
  reset.add_routes(edit router)
  retirement.add_routes(edit router)
  steps.add_routes(edit router)
  backend.add_sign_out(edit router, database)
  router.background(() => account_mail.send_codes(database))
  router.background(() => account_mail.send_links(database))
  router.background(() => rounds.begin_daily())
  router.background(() => rounds.send_notices())
}

// Says who sent each request.
pub fn identify(request: backend.Credentials) -> backend.Identity {
  backend.identify(request, database.members())
}
