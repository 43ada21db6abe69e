import calls { Edit, Seen }
import tasks
import server/scenarios { TestClient }
import ./account { joined }
import ./handovers
import ./helpers {
  add_arrival_duty, at, first_duty, my_tasks, offer_to, open_center, tenure, version, wait_until,
  waiting_terms,
}
import ./main { play }
import ./people { invited }
import ./staffing
import ./standing_duties
import ./task_lists
import ./task_table

// Someone's tasks, oldest first, as in "#1 Headcount, due 10:30".
fn owed(client: TestClient) -> List<Text> {
  client.send(Server.task_lists.mine()).sorted_by(it => it.version.number).map(it => {
    due = it.due.map(moment => ", due {clock_time(moment)}") else ""
    "#{it.version.number} {it.title}{due}"
  })
}

fn clock_time(moment: Moment) -> Text {
  minutes = (moment - at(0)) / 1m
  "{minutes / 60}:{(minutes % 60).zero_pad(2)}"
}

// ## Arrivals

test "taking a post or accepting it raises its arrival duties in order, unless they're still open"
    with scenarios {
  play(() => {
    (center, (co, _), ann, (bo, bo_id)) =
      (open_center(), invited("Co", :coordinator), joined("Ann"), invited("Bo"))
    _ = add_arrival_duty(co, center.shelter, "Check the radio", minutes_allowed: 10)
    _ = add_arrival_duty(co, center.shelter, "Walk the building")
    _ = add_arrival_duty(co, center.kitchen, "Check the gas")
    ann.send(Server.staffing.take_post(center.shelter))
    expect owed(ann) == ["#1 Check the radio, due 9:10", "#2 Walk the building"]
    expect ann.send(Server.logbook.page(none, none)).lines[..3].map(it => (it.name, it.deed)) == [
      ("", "#2 “Walk the building” was raised for Shelter Lead, as a standing duty"),
      ("", "#1 “Check the radio” was raised for Shelter Lead, as a standing duty"),
      ("Ann", "took Shelter Lead"),
    ]

    _ = ann.send(Server.work.finish(version(1, 1)))
    offer_to(ann, center.shelter, bo_id)
    seen = waiting_terms(bo)
    wait_until(11)
    bo.send(Server.handovers.accept(seen))
    expect owed(bo) == ["#2 Walk the building", "#3 Check the radio, due 11:10"]
  })
}

test "a paused arrival duty raises nothing, and nor does coming to cover a post" with scenarios {
  play(() => {
    (center, ann) = (open_center(), joined("Ann"))
    admin = center.admin
    for post_id in ["top", center.kitchen] { _ = add_arrival_duty(admin, post_id, "Check") }
    admin.send(Server.standing_duties.set_paused(first_duty(admin, center.kitchen), true))
    ann.send(Server.staffing.take_post(center.kitchen))
    admin.send(Server.standing_duties.set_paused(first_duty(admin, center.kitchen), false))
    ann.send(Server.staffing.vacate(tenure(ann, center.kitchen), none))
    ann.send(Server.staffing.take_post(center.shelter))
    expect ann.send(Server.task_table.open()).is_empty()
    ann.send(Server.staffing.take_post(center.kitchen))
    expect owed(ann) == ["#1 Check"]
  })
}

test "taking a post gives no right to its raised tasks that outlasts holding it" with scenarios {
  play(() => {
    (center, ann) = (open_center(), joined("Ann"))
    _ = add_arrival_duty(center.admin, center.kitchen, "Check the gas")
    ann.send(Server.staffing.take_post(center.kitchen))
    ann.send(Server.staffing.vacate(tenure(ann, center.kitchen), none))
    expect my_tasks(center.admin) == ["Check the gas"]
    expect ann.send(Server.work.cancel(version(1, 1))) fails e and e.kind is :forbidden
  })
}

test "a task isn't reopened while its duty has another open, even once the duty is removed"
    with scenarios {
  play(() => {
    center = open_center()
    admin = center.admin
    _ = add_arrival_duty(admin, center.kitchen, "Check the gas")
    admin.send(Server.staffing.take_post(center.kitchen))
    admin.send(Server.work.cancel(version(1, 1)))
    admin.send(Server.staffing.vacate(tenure(admin, center.kitchen), none))
    admin.send(Server.staffing.take_post(center.kitchen))
    if each(false, true) {
      admin.send(Server.standing_duties.remove(first_duty(admin, center.kitchen)))
    }

    expect admin.send(Server.work.reopen(version(1, 2))) fails e
      and e.message == "Task #2 is open for the same standing duty. It has to be closed first."
    admin.send(Server.work.cancel(version(2, 1)))
    admin.send(Server.work.reopen(version(1, 2)))
    expect owed(admin) == ["#1 Check the gas"]
  })
}

test "if a task is reopened as its duty's post is taken, just one task is open" with scenarios {
  play(() => {
    (center, ann) = (open_center(), joined("Ann"))
    admin = center.admin
    _ = add_arrival_duty(admin, center.kitchen, "Check the gas")
    admin.send(Server.staffing.take_post(center.kitchen))
    admin.send(Server.work.cancel(version(1, 1)))
    admin.send(Server.staffing.vacate(tenure(admin, center.kitchen), none))
    taker = each(0, 1)
    replies = tasks.map_index(2, i => if i == taker {
      ann.post_call(Server.staffing.take_post(center.kitchen))
    } else {
      admin.post_call(Server.work.reopen(version(1, 2)))
    })

    expect replies[taker].status() == 200
    expect (replies[1 - taker].status(), owed(ann)) is (200, ["#1 Check the gas"])
      | (400, ["#2 Check the gas"])
  })
}

test "whoever takes over the top post by disabling its holder has arrived" with scenarios {
  play(() => {
    (center, (co, co_id), (mal, mal_id)) =
      (open_center(), invited("Co", :coordinator), invited("Mal"))
    offer_to(center.admin, "top", mal_id)
    mal.send(Server.handovers.accept(waiting_terms(mal)))
    _ = add_arrival_duty(co, "top", "Call the mayor")
    expect owed(mal).is_empty()
    co.send(Server.people.disable(mal_id, true))
    expect owed(co) == ["#1 Call the mayor"]
    center.admin.send(Server.people.disable(co_id, true))
    expect owed(center.admin) == ["#1 Call the mayor"]
  })
}
