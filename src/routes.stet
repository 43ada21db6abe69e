// The server's routes.
import server/backend
import server/http
import server/jobs
import ./account
import ./account_mail
import ./board
import ./briefings
import ./chart
import ./handovers
import ./invitations
import ./logbook
import ./off_duty
import ./offers
import ./people
import ./post_page
import ./raising
import ./reset
import ./staffing
import ./standard_chart
import ./standing_duties
import ./state { database }
import ./task_lists
import ./task_page
import ./task_table
import ./work
import ./workload

// To keep one user from filling the server, add `calls_per_tenant` (`stet doc OVERLOAD`).
pub fn config() -> http.Config {
  http.Config {
    logged_params: ["id"],  // The log shows each mutation's id, so it mustn't be a secret.
  }
}

// A file's add_routes serves its queries and mutations.
pub fn add(edit router: backend.Router) {
  account.add_routes(edit router)
  board.add_routes(edit router)
  briefings.add_routes(edit router)
  chart.add_routes(edit router)
  handovers.add_routes(edit router)
  logbook.add_routes(edit router)
  off_duty.add_routes(edit router)
  offers.add_routes(edit router)
  people.add_routes(edit router)
  post_page.add_routes(edit router)
  reset.add_routes(edit router)
  staffing.add_routes(edit router)
  standard_chart.add_routes(edit router)
  standing_duties.add_routes(edit router)
  task_lists.add_routes(edit router)
  task_page.add_routes(edit router)
  task_table.add_routes(edit router)
  work.add_routes(edit router)
  workload.add_routes(edit router)
  backend.add_sign_out(edit router, database)
  router.background(() => account_mail.send_links(database))
  router.background(() => {
    jobs.when_due(database, db => db.standing_duties.times(it => it.next_round), raising.catch_up)
  })

  router.background(() => {
    jobs.when_due(
      database,
      db => db.invitation_batches.times(it => it.clear_at),
      invitations.clear_some,
    )
  })
}

// Says who sent each request.
pub fn identify(request: backend.Credentials) -> backend.Identity {
  backend.identify(request, database.members())
}
