import server/access_test { Customer }
import server/scenarios { anonymous }
import server/two_worlds
import ./account { joined, signed_in }
import ./helpers { open_center, tenure }
import ./main { play }
import ./people { invited }
import ./staffing
import ./handovers

// This finds each export by itself, and fails if someone can use one that's above their role.
// Everyone in a center works on the same chart, so the routes are shared.
test "each route refuses those whom it isn't for" with scenarios {
  set_time_limit(5m)
  access_test.run(play, set_up_users, [:shared("/*")])
}

// The test above lets a `:shared` route send anything. This one plays a scene twice, changing only
// a secret, and fails if any route then sends an outsider something different.
test "only staff can tell what a member's email address is" with scenarios {
  set_time_limit(5m)
  two_worlds.run(play, worlds => {
    (admin, (bo, _)) = (signed_in("admin"), invited("bo"))
    _ = worlds.secretly_either(
      owner: admin,
      outsiders: [bo, anonymous()],
      () => admin.post_call(Server.people.invite("Ann", "ann@example.com", :responder)),
      () => admin.post_call(Server.people.invite("Ann", "amy@example.com", :responder)),
    )
  })
}

test "a bystander can't tell what a briefing says" with scenarios {
  set_time_limit(5m)
  two_worlds.run(play, worlds => {
    (center, (ann, _), (_, bo_id), (cy, _)) =
      (open_center(), invited("ann"), invited("bo"), invited("cy"))
    ann.send(Server.staffing.take_post(center.shelter))
    cy.send(Server.staffing.take_post(center.operations))
    seen = tenure(ann, center.shelter)
    _ = worlds.secretly_either(
      owner: ann,
      outsiders: [cy, anonymous()],
      () => ann.post_call(Server.handovers.offer(seen, bo_id, "The code is 4411.")),
      () => ann.post_call(Server.handovers.offer(seen, bo_id, "The key is under the mat.")),
    )
  })
}

// List what a lower role may use after `except`, so that a route that's added later is refused too.
const only_for_admins = """
  /_calls/people/* except /_calls/people/list /_calls/people/invite /_calls/people/withdraw
  /_calls/people/set_disabled
  """

// This is called for each of two users, on one server. If the test can't make an export work, it
// prints a line to add here, and a release waits for that.
fn set_up_users(name: Str) -> Customer {
  (user, signed_out, admin) = (joined(name), joined("old-{name}"), signed_in("admin"))
  expect signed_out.post("/_calls/sign_out", "").status() == 204
  ((clerk, _), (leaver, leaver_id)) =
    (invited("clerk-{name}", :coordinator), invited("left-{name}", :coordinator))
  Customer {
    people: [user],
    staff: [copy admin, copy clerk],  // They may see every user's data.
    staff_only: ["/_calls/people/*", "/_calls/chart/*", "/_calls/standard_chart/*"],
    refused: [(signed_out, "/_calls/account/my_name"), (clerk, only_for_admins)],
    leavers: [(leaver, admin.new_call(Server.people.set_disabled(leaver_id, true)))],
  }
}
