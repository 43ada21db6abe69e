import calls { Edit }
import tasks
import server/scenarios { TestClient, kill, start }
import ./board { PostName }
import ./chart
import ./helpers {
  Center, add_post, add_task, answerers, id_of, joined, joined_with_id, last_logged, my_tasks,
  offer_to, open_center, tenure, version, waiting_terms,
}
import ./main { play }
import ./post { PostDetails, top_id }
import ./staffing
import ./task { TaskDetails }
import ./work
import ./people

// Ann holds Shelter Lead, covers the kitchen's one task, and has offered the post to Bo.
fn shift_change() -> (Center, TestClient, TestClient) {
  (center, ann, (bo, bo_id)) = (open_center(), joined("Ann"), joined_with_id("Bo"))
  ann.send(Server.staffing.take_post(center.shelter))
  _ = add_task(ann, center.kitchen, "Cook")
  offer_to(ann, center.shelter, bo_id)
  (center, ann, bo)
}

test "a post and its tasks stay with the holder until the relief accepts, across a restart"
    with scenarios {
  play(() => {
    (_, ann, bo) = shift_change()
    kill()
    start([])
    expect my_tasks(ann) == ["Cook"] and my_tasks(bo).is_empty()
    bo.send(Server.handovers.accept(waiting_terms(bo)))
    expect my_tasks(bo) == ["Cook"] and my_tasks(ann).is_empty()
    expect last_logged(ann) == "Bo relieved Ann as Shelter Lead, with 1 open task"
    expect bo.send(Server.offers.mine()).is_empty()
  })
}

test "a holder and their offer last while the chart is redrawn around them" with scenarios {
  play(() => {
    (center, ann, bo) = shift_change()
    (admin, held, seen) = (center.admin, tenure(ann, center.shelter), waiting_terms(bo))
    renaming = Edit.of(PostDetails { title: "Shelter Lead" }, PostDetails { title: "Mass Care" })
    _ = admin.send(Server.chart.update(center.shelter, renaming))
    admin.send(Server.chart.move(center.shelter, center.logistics, none))
    fuel = add_post(admin, center.shelter, "Fuel")
    admin.send(Server.chart.move(fuel, center.logistics, center.shelter))
    admin.send(Server.chart.remove(Seen.of(PostName { id: center.logistics, title: "Logistics" })))

    expect tenure(ann, center.shelter).value == held.value and my_tasks(ann) == ["Cook"]
    bo.send(Server.handovers.accept(seen))
    expect last_logged(ann) == "Bo relieved Ann as Mass Care, with 1 open task"
  })
}

test "nobody else can answer an offer, make one or withdraw it" with scenarios {
  play(() => {
    ((center, ann, bo), (cy, cy_id)) = (shift_change(), joined_with_id("Cy"))
    seen = waiting_terms(bo)
    for other in [ann, copy cy, copy center.admin] {
      expect other.send(Server.handovers.accept(seen)) fails e
        and e.message == "Shelter Lead isn't on offer to you now."
      expect other.send(Server.handovers.decline(center.shelter, seen.value.offer_id)) fails e
        and e.kind is :forbidden
    }

    expect cy.send(Server.handovers.withdraw(center.shelter, seen.value.offer_id)) fails e
      and e.kind is :forbidden
    expect offer_to(cy, top_id, cy_id) fails e and e.message == "You don't hold Duty Officer."
    expect offer_to(center.admin, center.shelter, cy_id) fails e
      and e.message == "Shelter Lead is already on offer to Bo."
  })
}

test "an offer ends when it's declined or withdrawn, or its holder steps down" with scenarios {
  play(() => {
    (center, ann, bo) = shift_change()
    seen = waiting_terms(bo)
    match each(0..3) {
      0 => bo.send(Server.handovers.decline(center.shelter, seen.value.offer_id))
      1 => ann.send(Server.handovers.withdraw(center.shelter, seen.value.offer_id))
      else => ann.send(Server.staffing.vacate(tenure(ann, center.shelter), none))
    }

    expect bo.send(Server.handovers.accept(seen)) fails e
      and e.message == "Shelter Lead isn't on offer to you now."
  })
}

test "a relief can't accept a task or a briefing that they haven't been shown" with scenarios {
  play(() => {
    (center, ann, bo) = shift_change()
    seen = waiting_terms(bo)
    _ = add_task(ann, center.kitchen, "Wash up")
    expect bo.send(Server.handovers.accept(seen)) fails e
      and e.message.contains("tasks have changed")

    first_offer = waiting_terms(bo)
    ann.send(Server.handovers.withdraw(center.shelter, first_offer.value.offer_id))
    offer_to(ann, center.shelter, id_of(center.admin, "Bo"))
    expect bo.send(Server.handovers.accept(first_offer)) fails e and e.kind is :forbidden
  })
}

test "a relief has to look again after any change to a task that comes with the post"
    with scenarios {
  play(() => {
    (center, ann, bo) = shift_change()
    seen = waiting_terms(bo)
    was = TaskDetails { title: "Cook", post_id: center.kitchen }
    edits = [
      TaskDetails { ..was, title: "Cook for 400" },
      TaskDetails { ..was, priority: :urgent },
      TaskDetails { ..was, due: Clock.now() + 1h },
      TaskDetails { ..was, description: "There's no gas." },
      TaskDetails { ..was, post_id: center.shelter },
      TaskDetails { ..was, post_id: center.logistics },
    ]

    match each(0..8) {
      6 => _ = ann.send(Server.work.finish(version(1, 1)))
      7 => {
        ann.send(Server.work.cancel(version(1, 1)))
        ann.send(Server.work.reopen(version(1, 2)))
      }
      choice => _ = ann.send(Server.work.update(1, Edit.of(was, edits[choice])))
    }

    expect bo.send(Server.handovers.accept(seen)) fails e
      and e.message == "This post's tasks have changed. Look at them again before you accept."
    bo.send(Server.handovers.accept(waiting_terms(bo)))
    expect answerers(bo)[2] == "Bo"
  })
}

test "an acceptance is refused if the page says to look again, even on the current terms"
    with scenarios {
  play(() => {
    (_, _, bo) = shift_change()
    terms = waiting_terms(bo)
    expect bo.send(Server.handovers.accept(terms, must_look_again: true)) fails e
      and e.code == "changed_elsewhere"
    expect answerers(bo)[2] == "Ann"
    bo.send(Server.handovers.accept(terms))
    expect answerers(bo)[2] == "Bo"
  })
}

test "neither a note nor another post's work holds up an acceptance" with scenarios {
  play(() => {
    (center, ann, bo) = shift_change()
    seen = waiting_terms(bo)
    ann.send(Server.work.add_note(1, "The soup is on."))
    ann.send(Server.work.cancel(version(add_task(ann, center.operations, "Close the bridge"), 1)))
    _ = add_task(ann, center.logistics, "Buy fuel")
    bo.send(Server.handovers.accept(seen))
    expect my_tasks(bo) == ["Cook"]
  })
}

test "if an offer is accepted and withdrawn at once, just one of those happens" with scenarios {
  play(() => {
    (center, ann, bo) = shift_change()
    seen = waiting_terms(bo)
    accepter = each(0, 1)
    replies = tasks.map_index(2, i => if i == accepter {
      bo.post_call(Server.handovers.accept(seen))
    } else {
      ann.post_call(Server.handovers.withdraw(center.shelter, seen.value.offer_id))
    })

    expect replies.count(reply => reply.status() < 300) == 1
    expect answerers(ann)[2] == if replies[accepter].status() < 300 { "Bo" } else { "Ann" }
  })
}

test "a handover happens once, even if the server crashes or its disk fails" with scenarios {
  play(() => {
    (_, ann, bo) = shift_change()
    accepting = Server.handovers.accept(waiting_terms(bo))
    same_call = bo.with_header("idempotency-key", "k1")
    _ = simulate(() => same_call.post_call(accepting))
    same_call.send(accepting)
    expect my_tasks(bo) == ["Cook"] and my_tasks(ann).is_empty()
    expect ann.send(Server.logbook.page(:staffing, none)).lines
        .count(line => line.deed.starts_with("relieved"))
      == 1
  })
}

test "a coordinator can offer the top post for a holder who can't be reached" with scenarios {
  play(() => {
    (_, cora, (bo, bo_id)) = (open_center(), joined("Cora", :coordinator), joined_with_id("Bo"))
    offer_to(cora, top_id, bo_id)
    expect last_logged(bo) == "Cora offered Duty Officer to Bo on behalf of Admin"
      and answerers(bo)[0] == "Admin"
    bo.send(Server.handovers.accept(waiting_terms(bo)))
    expect answerers(bo)[0] == "Bo"
  })
}

test "a post is only offered to someone else who can sign in" with scenarios {
  play(() => {
    admin = open_center().admin
    admin.send(Server.people.invite("Di", "di@example.com", :responder))
    for id in ["nobody", id_of(admin, "Di")] {
      expect offer_to(admin, top_id, id) fails e
        and e.message.starts_with("That person can't sign in")
    }

    expect offer_to(admin, top_id, id_of(admin, "admin")) fails e
      and e.message == "Admin already holds Duty Officer."
  })
}
