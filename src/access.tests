import calls { Edit, Seen }
import server/access_test { Customer }
import server/scenarios { TestClient, anonymous }
import server/two_worlds
import ./helpers {
  add_headcount, add_post, add_task, id_of, joined, joined_with_id, my_tenures, offer_to,
  open_center, signed_in, tenure, version, waiting_terms,
}
import ./main { play }
import ./offers { Terms }
import ./staffing
import ./standard_chart
import ./task { TaskDetails }
import ./handovers
import ./work
import ./chart
import ./board
import ./off_duty
import ./people

// This finds each export by itself, and fails if someone can use one that's above their role.
// Everyone in a center works on the same chart, so the routes are shared.
test "each route refuses those whom it isn't for" with scenarios {
  set_time_limit(5m)
  access_test.run(play_open, set_up_users, [:shared("/*")])
}

// The test above lets a `:shared` route send anything. This one plays a scene twice, changing only
// a secret, and fails if any route then sends an outsider something different.
test "only staff can tell what a member's email address is" with scenarios {
  set_time_limit(5m)
  two_worlds.run(play, worlds => {
    (admin, bo) = (signed_in("admin"), joined("bo"))
    _ = worlds.secretly_either(
      owner: admin,
      outsiders: [bo, anonymous()],
      () => admin.post_call(Server.people.invite("Ann", "ann@example.com", :responder)),
      () => admin.post_call(Server.people.invite("Ann", "amy@example.com", :responder)),
    )

    // two_worlds can't make up these writes, so they're sent here.
    admin.send(Server.chart.open_center("Duty Officer"))
    expect bo.send(Server.standard_chart.load()) fails e and e.kind is :forbidden
    kitchen = board.PostName { id: add_post(admin, "top", "Kitchen"), title: "Kitchen" }
    expect bo.send(Server.chart.remove(Seen.of(kitchen))) fails e and e.kind is :forbidden
    bo.send(Server.staffing.take_post(kitchen.id))
    take_a_break(bo)
  })
}

test "a bystander can't tell what a briefing says" with scenarios {
  set_time_limit(5m)
  two_worlds.run(play, worlds => {
    (center, ann, (_, bo_id), cy) =
      (open_center(), joined("ann"), joined_with_id("bo"), joined("cy"))
    ann.send(Server.staffing.take_post(center.shelter))
    cy.send(Server.staffing.take_post(center.operations))
    _ = cy.send(Server.work.finish(version(add_task(cy, center.operations, "Cook"), 1)))
    seen = tenure(ann, center.shelter)
    _ = worlds.secretly_either(
      owner: ann,
      outsiders: [cy, anonymous()],
      () => ann.post_call(Server.handovers.offer(seen, bo_id, "The code is 4411.")),
      () => ann.post_call(Server.handovers.offer(seen, bo_id, "The key is under the mat.")),
    )
    cy.send(Server.work.reopen(version(1, 2)))
    was = TaskDetails { title: "Cook", post_id: center.operations }
    _ = cy.send(Server.work.update(1, Edit.of(was, TaskDetails { ..was, post_id: center.shelter })))
    take_a_break(cy)
  })
}

// two_worlds can't make up a call that goes off duty. This sends one, and takes the posts back.
fn take_a_break(outsider: TestClient) {
  held = my_tenures(outsider)
  outsider.send(Server.off_duty.go(held, none))
  for left in held.value { outsider.send(Server.staffing.take_post(left.post_id)) }
}

type Ending = declined | withdrawn | accepted | stood_down

test "once an offer has ended, a former holder or relief can't tell what its briefing says"
    with scenarios {
  set_time_limit(5m)
  ending = Ending.all[each(0..4)]
  two_worlds.run(play, worlds => {
    (center, ann, (bo, bo_id)) = (open_center(), joined("ann"), joined_with_id("bo"))
    admin = center.admin
    ann.send(Server.staffing.take_post(center.shelter))

    // They each keep a post, one above the shelter and one below it.
    ann.send(Server.staffing.take_post(center.operations))
    bo.send(Server.staffing.take_post(center.kitchen))
    _ = add_task(admin, center.shelter, "Find cots")
    seen = tenure(admin, center.shelter)
    outsiders: List<TestClient> = match ending {
      :declined | :withdrawn => [copy bo]
      :accepted => [copy ann]
      :stood_down => [copy ann, copy bo]
    }

    _ = worlds.secretly_either(
      owner: admin,
      outsiders: outsiders,
      () => admin.post_call(Server.handovers.offer(seen, bo_id, "The code is 4411.")),
      () => admin.post_call(Server.handovers.offer(seen, bo_id, "The key is under the mat.")),
    )

    offer_id = admin.send(Server.board.posts())[2].offer?.id else never
    match ending {
      :declined => bo.send(Server.handovers.decline(center.shelter, offer_id))
      :withdrawn => ann.send(Server.handovers.withdraw(center.shelter, offer_id))
      :accepted => bo.send(Server.handovers.accept(waiting_terms(bo)))
      :stood_down => {
        admin.send(Server.staffing.vacate(seen, none))
        admin.send(Server.staffing.take_post(center.shelter))
      }
    }

    // A screen that's behind could still send these, and their refusals are compared too.
    terms = Terms { post_id: center.shelter, offer_id, tasks: [version(1, 1).value] }
    for outsider in outsiders {
      expect outsider.send(Server.handovers.accept(Seen.of(terms))) fails e and e.kind is :forbidden
      expect outsider.send(Server.handovers.decline(center.shelter, offer_id)) fails e
        and e.kind is :forbidden
      expect outsider.send(Server.handovers.withdraw(center.shelter, offer_id)) fails e
        and e.kind is :forbidden
      expect outsider.send(Server.staffing.vacate(seen, none)) fails e and e.kind is :forbidden
      take_a_break(outsider)

      // two_worlds tries the other writes by itself, but can't make up these two.
      expect outsider.send(Server.standard_chart.load()) fails e and e.kind is :forbidden
      name = outsider.send(Server.account.my_name())
      _ = outsider.send(Server.account.rename(Edit.of(name, name)))
    }
  })
}

// List what a lower role may use after `except`, so that a route that's added later is refused too.
const only_for_admins = """
  /_calls/people/* except /_calls/people/list /_calls/people/invite /_calls/people/withdraw
  /_calls/people/holdings /_calls/people/disable /_calls/people/enable
  """

const for_members = """
  /_calls/* except /_calls/account/sign_in /_calls/account/join /_calls/reset/* /_calls/session
  /_calls/sign_out
  """

fn play_open(scene: fn()) {
  play(() => {
    signed_in("admin").send(Server.chart.open_center("Duty Officer"))
    scene()
  })
}

// This is called for each of two users, on one server.
fn set_up_users(name: Str) -> Customer {
  (user, signed_out, admin) = (joined(name), joined("old-{name}"), signed_in("admin"))
  expect signed_out.post("/_calls/sign_out", "").status() == 204
  (clerk, (leaver, leaver_id)) =
    (joined("clerk-{name}", :coordinator), joined_with_id("left-{name}", :coordinator))
  admin.send(Server.people.disable(leaver_id, false))
  work_a_shift(admin, user, name)
  Customer {
    people: [user],
    staff: [copy admin, copy clerk],  // They may see every user's data.
    staff_only: [
      "/_calls/people/*", "/_calls/chart/*", "/_calls/standard_chart/*",
      "/_calls/standing_duties/*",
    ],
    refused: [(signed_out, for_members), (leaver, for_members), (clerk, only_for_admins)],
  }
}

// Leaves a held post that's on offer, an empty one with a duty, and an open and a closed task.
fn work_a_shift(admin: TestClient, user: TestClient, name: Str) {
  section = add_post(admin, "top", "{name} section")
  unit = add_post(admin, section, "{name} unit")
  _ = add_task(user, unit, "{name} work")
  _ = add_headcount(admin, unit)
  admin.send(Server.staffing.take_post(section))
  offer_to(admin, section, id_of(admin, name))
  user.send(Server.handovers.accept(waiting_terms(user)))
  _ = user.send(Server.work.finish(version(add_task(user, unit, "{name} chore"), 1)))
  offer_to(user, section, id_of(admin, "clerk-{name}"))
}
