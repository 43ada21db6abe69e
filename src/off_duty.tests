import calls { Edit }
import tasks
import server/scenarios { TestClient, wait }
import ./account { joined }
import ./chart
import ./handovers
import ./helpers {
  Center, add_arrival_duty, add_headcount, add_task, answerers, last_logged, my_tasks, offer_to,
  open_center, my_tenures, tenure, wait_until, waiting_terms,
}
import ./logbook
import ./main { play }
import ./people { invited }
import ./post { PostDetails }
import ./post_page
import ./task_lists
import ./task_page

const look_again = "Your posts have changed. Look at them again before you go off duty."

fn take_posts(client: TestClient, post_ids: [Text]) {
  for id in post_ids { client.send(Server.staffing.take_post(id)) }
}

// Ann holds Shelter Lead and Logistics, and has offered Shelter Lead to Bo.
fn end_of_shift() -> (Center, TestClient, TestClient) {
  (center, ann, (bo, bo_id)) = (open_center(), joined("Ann"), invited("Bo"))
  take_posts(ann, [center.shelter, center.logistics])
  offer_to(ann, center.shelter, bo_id)
  (center, ann, bo)
}

// The whole log, oldest first.
fn logged(client: TestClient) -> List<Text> {
  lines = client.send(Server.logbook.page(none, none)).lines
  lines.reversed().map(line => "{line.name} {line.deed}{line.remark}")
}

// A post's briefings, newest first, or none if this client may not read them.
fn notes(client: TestClient, post_id: Str) -> List<Text>? {
  shown = try client.send(Server.post_page.get(post_id)).briefings
  shown.map(briefing => "{briefing.author}: {briefing.note}")
}

test "each post is briefed and logged in the chart's order, even if that changes meanwhile"
    with scenarios {
  play(() => {
    (center, ann, _) = end_of_shift()
    (admin, seen) = (center.admin, my_tenures(ann))
    admin.send(Server.chart.move(center.logistics, top_id, center.operations))
    renaming = Edit.of(PostDetails { title: "Logistics" }, PostDetails { title: "Supply" })
    _ = admin.send(Server.chart.update(center.logistics, renaming))
    earlier = logged(ann)
    ann.send(Server.off_duty.go(seen, "Good night."))
    expect logged(ann)
      == earlier + [
        "Ann stepped down from Supply, which Admin now covers",
        "Ann stepped down from Shelter Lead, which Admin now covers",
      ]
    expect notes(admin, center.logistics) is some(["Ann: Good night."])
    expect notes(admin, center.shelter) is some(["Ann: Good night.", "Ann: All quiet."])
  })
}

test "nothing changes if a post was gained, lost, or lost and taken again" with scenarios {
  play(() => {
    (center, ann, bo) = end_of_shift()
    seen = my_tenures(ann)
    wait(1m)
    match each(0..4) {
      0 => take_posts(ann, [center.kitchen])
      1 => bo.send(Server.handovers.accept(waiting_terms(bo)))
      choice => {
        center.admin.send(Server.staffing.vacate(tenure(ann, center.logistics), none))
        take_posts(ann, [if choice == 2 { center.logistics } else { center.kitchen }])
      }
    }

    earlier = (logged(ann), answerers(ann))
    expect ann.send(Server.off_duty.go(seen, "Good night.")) fails e and e.message == look_again
    expect (logged(ann), answerers(ann)) == earlier
    expect notes(center.admin, center.logistics) is some([])
  })
}

test "a change to tasks or offers doesn't stop someone from going off duty" with scenarios {
  play(() => {
    ((center, ann, bo), (_, cy_id)) = (end_of_shift(), invited("Cy"))
    seen = my_tenures(ann)
    _ = add_task(bo, center.kitchen, "Cook")
    bo.send(Server.handovers.decline(center.shelter, waiting_terms(bo).value.offer_id))
    offer_to(center.admin, center.logistics, cy_id)
    ann.send(Server.off_duty.go(seen, none))
    expect answerers(ann).all(name => name == "Admin") and my_tasks(center.admin) == ["Cook"]
  })
}

test "nobody takes someone else off duty, not even a coordinator" with scenarios {
  play(() => {
    ((center, ann, bo), (co, _)) = (end_of_shift(), invited("Co", :coordinator))
    for other in [bo, co] {
      expect other.send(Server.off_duty.go(my_tenures(ann), none)) fails e
        and e.message == look_again
      expect other.send(Server.off_duty.go(my_tenures(other), none)) fails e
        and e.message == "You hold no post."
    }

    expect answerers(center.admin) == ["Admin", "Admin", "Ann", "Ann", "Ann"]
  })
}

test "the top post's holder can't go off duty, and keeps their other posts too" with scenarios {
  play(() => {
    center = open_center()
    admin = center.admin
    take_posts(admin, [center.kitchen])
    expect admin.send(Server.off_duty.go(my_tenures(admin), "Good night.")) fails e
      and e.message
        == "Duty Officer is the top post, so it can't be left empty. Offer it to a relief."
    just_kitchen = Seen.of<List<Tenure>>([tenure(admin, center.kitchen).value])
    expect admin.send(Server.off_duty.go(just_kitchen, none)) fails e and e.message == look_again
    expect my_tenures(admin).value.size == 2 and last_logged(admin) == "Admin took Kitchen"
  })
}

test "going off duty leaves raised tasks as they are, and the rounds go on" with scenarios {
  play(() => {
    (center, ann, bo) = (open_center(), joined("Ann"), joined("Bo"))
    admin = center.admin
    _ = add_arrival_duty(admin, center.shelter, "Check the radio")
    _ = add_headcount(admin, center.shelter)
    take_posts(ann, [center.shelter])
    raised = admin.send(Server.task_page.get(1, none))
    wait_until(9, 30)
    ann.send(Server.off_duty.go(my_tenures(ann), none))
    passed_up = admin.send(Server.task_page.get(1, none))
    expect (passed_up.version, passed_up.details) == (raised.version, raised.details)
    expect my_tasks(admin) == ["Check the radio"]

    both: List<(Int, Text)> = [(1, "Check the radio"), (2, "Headcount")]
    wait_until(10, 1)
    expect numbered_tasks(admin) == both
    wait_until(10, 10)
    take_posts(bo, [center.shelter])
    expect numbered_tasks(bo) == both and my_tasks(admin).is_empty()
  })
}

fn numbered_tasks(client: TestClient) -> List<(Int, Text)> {
  client.send(Server.task_lists.mine()).map(it => (it.version.number, it.title)).sorted()
}

test "if a relief accepts as the holder goes off duty, just one of those happens" with scenarios {
  play(() => {
    (_, ann, bo) = end_of_shift()
    (seen, terms, accepter) = (my_tenures(ann), waiting_terms(bo), each(0, 1))
    replies = tasks.map_index(2, i => if i == accepter {
      bo.post_call(Server.handovers.accept(terms))
    } else {
      ann.post_call(Server.off_duty.go(seen, none))
    })

    outcome = (replies[accepter].status(), replies[1 - accepter].status(), answerers(ann)[2..])
    expect outcome is (200, 400, ["Bo", "Bo", "Ann"]) | (403, 200, ["Admin", "Admin", "Admin"])
  })
}

test "going off duty happens whole and once, even if the server crashes or its disk fails"
    with scenarios {
  play(() => {
    (center, ann, _) = end_of_shift()
    (going, earlier) = (Server.off_duty.go(my_tenures(ann), "Good night."), logged(ann))
    same_call = ann.with_header("idempotency-key", "k1")
    _ = simulate(() => same_call.post_call(going))
    expect my_tenures(ann).value.size is 0 | 2
    same_call.send(going)
    expect my_tenures(ann).value.is_empty() and logged(ann).size == earlier.size + 2
    expect notes(center.admin, center.logistics) is some(["Ann: Good night."])
    expect notes(center.admin, center.shelter) is some(["Ann: Good night.", "Ann: All quiet."])
  })
}
