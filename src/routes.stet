// The server's routes.
import server/backend
import server/http
import server/jobs
import ./account
import ./account_mail
import ./admissions
import ./circle
import ./introductions
import ./moving_on
import ./name_search
import ./notices
import ./people
import ./profiles
import ./requests
import ./reset
import ./state { database }

// To keep one user from filling the server, add `calls_per_tenant` (`stet doc OVERLOAD`).
pub fn config() -> http.Config {
  http.Config {
    logged_params: ["id"],  // The log shows each mutation's id, so it mustn't be a secret.
  }
}

// A file's add_routes serves its queries and mutations.
pub fn add(edit router: backend.Router) {
  account.add_routes(edit router)
  admissions.add_routes(edit router)
  circle.add_routes(edit router)
  introductions.add_routes(edit router)
  name_search.add_routes(edit router)
  people.add_routes(edit router)
  profiles.add_routes(edit router)
  requests.add_routes(edit router)
  reset.add_routes(edit router)
  backend.add_sign_out(edit router, database)
  router.background(() => account_mail.send_codes(database))
  router.background(() => account_mail.send_links(database))
  router.background(() => notices.send_all())
  router.background(
    () => jobs.when_due(database, db => db.requests.times(it => it.deadline), moving_on.skip_holder)
  )
  router.background(
    () => jobs.when_due(
      database,
      db => db.requests.times(it => it.next_look),
      moving_on.keep_looking,
    )
  )
}

// Says who sent each request.
pub fn identify(request: backend.Credentials) -> backend.Identity {
  backend.identify(request, database.members())
}
