import calls { Edit, Seen }
import tasks
import test_tabs { css }
import server/scenarios { TestClient, kill, move_clock, power_loss, start }
import ./handovers
import ./helpers {
  add_arrival_duty, add_headcount, add_task, at, duties_of, first_duty, headcount, joined,
  joined_with_id, last_logged, my_tasks, offer_to, open_center, signed_in, tenure, version,
  wait_until, waiting_terms,
}
import ./main { play }
import ./staffing
import ./standing_duties
import ./board { PostName }
import ./standing_duty { DutyDetails }
import ./task { TaskDetails }
import ./task_lists
import ./task_table
import ./task_page
import ./chart
import ./people

// Someone's tasks, oldest first, as in "#1 Headcount, due 10:30, 2 missed".
fn owed(client: TestClient) -> List<Text> {
  client.send(Server.task_lists.mine()).sorted_by(it => it.version.number).map(it => {
    due = it.due.map(moment => ", due {clock_time(moment)}") else ""
    missed = it.raised?.rounds_missed else 0
    "#{it.version.number} {it.title}{due}{if missed == 0 { "" } else { ", {missed} missed" }}"
  })
}

fn clock_time(moment: Moment) -> Text {
  minutes = (moment - at(0)) / 1m
  "{minutes / 60}:{(minutes % 60).zero_pad(2)}"
}

// ## Arrivals

test "taking a post or accepting it raises its arrival duties in order, unless they're still open"
    with scenarios {
  play(() => {
    (center, co, ann, (bo, bo_id)) =
      (open_center(), joined("Co", :coordinator), joined("Ann"), joined_with_id("Bo"))
    _ = add_arrival_duty(co, center.shelter, "Check the radio", minutes_allowed: 10)
    _ = add_arrival_duty(co, center.shelter, "Walk the building")
    _ = add_arrival_duty(co, center.kitchen, "Check the gas")
    ann.send(Server.staffing.take_post(center.shelter))
    expect owed(ann) == ["#1 Check the radio, due 9:10", "#2 Walk the building"]
    expect ann.send(Server.logbook.page(none, none)).lines[..3].map(it => (it.name, it.deed)) == [
      ("", "#2 “Walk the building” was raised for Shelter Lead, as a standing duty"),
      ("", "#1 “Check the radio” was raised for Shelter Lead, as a standing duty"),
      ("Ann", "took Shelter Lead"),
    ]

    _ = ann.send(Server.work.finish(version(1, 1)))
    offer_to(ann, center.shelter, bo_id)
    seen = waiting_terms(bo)
    wait_until(at(11))
    bo.send(Server.handovers.accept(seen))
    expect owed(bo) == ["#2 Walk the building", "#3 Check the radio, due 11:10"]
  })
}

test "a paused arrival duty raises nothing, and nor does coming to cover a post" with scenarios {
  play(() => {
    (center, ann) = (open_center(), joined("Ann"))
    admin = center.admin
    for post_id in ["top", center.kitchen] { _ = add_arrival_duty(admin, post_id, "Check") }
    admin.send(Server.standing_duties.set_paused(first_duty(admin, center.kitchen), true))
    ann.send(Server.staffing.take_post(center.kitchen))
    admin.send(Server.standing_duties.set_paused(first_duty(admin, center.kitchen), false))
    ann.send(Server.staffing.vacate(tenure(ann, center.kitchen), none))
    ann.send(Server.staffing.take_post(center.shelter))
    expect ann.send(Server.task_table.open()).is_empty()
    ann.send(Server.staffing.take_post(center.kitchen))
    expect owed(ann) == ["#1 Check"]
  })
}

test "taking a post gives no right to its raised tasks that outlasts holding it" with scenarios {
  play(() => {
    (center, ann) = (open_center(), joined("Ann"))
    _ = add_arrival_duty(center.admin, center.kitchen, "Check the gas")
    ann.send(Server.staffing.take_post(center.kitchen))
    ann.send(Server.staffing.vacate(tenure(ann, center.kitchen), none))
    expect my_tasks(center.admin) == ["Check the gas"]
    expect ann.send(Server.work.cancel(version(1, 1))) fails e and e.kind is :forbidden
  })
}

test "a task isn't reopened while its duty has another open, even once the duty is removed"
    with scenarios {
  play(() => {
    center = open_center()
    admin = center.admin
    _ = add_arrival_duty(admin, center.kitchen, "Check the gas")
    admin.send(Server.staffing.take_post(center.kitchen))
    admin.send(Server.work.cancel(version(1, 1)))
    admin.send(Server.staffing.vacate(tenure(admin, center.kitchen), none))
    admin.send(Server.staffing.take_post(center.kitchen))
    if each(false, true) {
      admin.send(Server.standing_duties.remove(first_duty(admin, center.kitchen)))
    }

    expect admin.send(Server.work.reopen(version(1, 2))) fails e
      and e.message == "Task #2 is open for the same standing duty. It has to be closed first."
    admin.send(Server.work.cancel(version(2, 1)))
    admin.send(Server.work.reopen(version(1, 2)))
    expect owed(admin) == ["#1 Check the gas"]
  })
}

test "if a task is reopened as its duty's post is taken, just one task is open" with scenarios {
  play(() => {
    (center, ann) = (open_center(), joined("Ann"))
    admin = center.admin
    _ = add_arrival_duty(admin, center.kitchen, "Check the gas")
    admin.send(Server.staffing.take_post(center.kitchen))
    admin.send(Server.work.cancel(version(1, 1)))
    admin.send(Server.staffing.vacate(tenure(admin, center.kitchen), none))
    taker = each(0, 1)
    replies = tasks.map_index(2, i => if i == taker {
      ann.post_call(Server.staffing.take_post(center.kitchen))
    } else {
      admin.post_call(Server.work.reopen(version(1, 2)))
    })

    expect replies[taker].status() == 200
    expect (replies[1 - taker].status(), owed(ann)) is (200, ["#1 Check the gas"])
      | (400, ["#2 Check the gas"])
  })
}

test "whoever disables the top post's holder has arrived, however many open tasks they've added"
    with scenarios {
  set_time_limit(5m)
  play(() => {
    (center, (co, co_id), (mal, mal_id)) =
      (open_center(), joined_with_id("Co", :coordinator), joined_with_id("Mal"))
    offer_to(center.admin, "top", mal_id)
    mal.send(Server.handovers.accept(waiting_terms(mal)))
    for _ in 0..2_000 { _ = add_task(co, center.logistics, "Work") }
    _ = add_headcount(co, center.shelter)
    _ = add_arrival_duty(co, "top", "Call the mayor")
    expect owed(mal).size == 2_000
    co.send(Server.people.disable(mal_id, true))
    expect owed(co)[2_000..] == ["#2001 Call the mayor"]
    co.send(Server.work.cancel(version(2_001, 1)))
    co.send(Server.work.reopen(version(2_001, 2)))

    // The duties outlast the account that added them.
    center.admin.send(Server.people.disable(co_id, true))
    expect owed(center.admin)[2_000..] == ["#2001 Call the mayor"]
    wait_until(at(10, 1))
    expect owed(center.admin)[2_000..] == ["#2001 Call the mayor", "#2002 Headcount, due 10:30"]
  })
}

// ## Rounds

fn next_round(client: TestClient, post_id: Str) -> Moment? {
  duties_of(client, post_id)[0].next_round
}

test "a round is missed while the duty's task is open on any post, and that task keeps the count"
    with scenarios {
  play(() => {
    (center, co, ann) = (open_center(), joined("Co", :coordinator), joined("Ann"))
    admin = center.admin
    ann.send(Server.staffing.take_post(center.shelter))
    _ = add_headcount(co, center.shelter)
    wait_until(at(10, 5))
    was = ann.send(Server.task_page.get(1, none)).details
    _ = ann.send(Server.work.update(1, Edit.of(was, TaskDetails {
      ..was,
      post_id: center.logistics,
    })))

    wait_until(at(14, 5))
    expect owed(admin) == ["#1 Headcount, due 10:30, 2 missed"] and owed(ann).is_empty()
    expect last_logged(ann) == "Ann moved #1 “Headcount” to Logistics"
    admin.send(Server.work.cancel(version(1, 2)))

    wait_until(at(16, 1))
    expect owed(ann) == ["#2 Headcount, due 16:30"]
    expect admin.send(Server.work.reopen(version(1, 3))) fails e
      and e.message.starts_with("Task #2 ")
    _ = ann.send(Server.work.finish(version(2, 1)))
    admin.send(Server.work.reopen(version(1, 3)))
    expect owed(admin) == ["#1 Headcount, due 10:30, 2 missed"]
    wait_until(at(18, 1))
    expect owed(admin) == ["#1 Headcount, due 10:30, 3 missed"]
    expect admin.send(Server.task_page.get(3, none)) fails e and e.kind is :not_found
  })
}

test "after an outage, tasks and rounds stand as if the server had kept running" with scenarios {
  play(() => {
    (center, co) = (open_center(), joined("Co", :coordinator))
    _ = add_headcount(co, center.shelter)
    wait_until(at(9, 30))
    kill()
    wait_until(at(14, 45))
    start([])
    wait_until(at(14, 46))
    for _ in 0..2 {
      expect owed(center.admin) == ["#1 Headcount, due 10:30, 2 missed"]
      expect next_round(co, center.shelter) == at(16)
      wait_until(at(15))
      power_loss()
      start([])
      scenarios.wait(10s)
    }
  })
}

test "a round counts once through crashes, a failing disk and a clock that's set back"
    with scenarios {
  set_time_limit(2m)
  play(() => {
    admin = open_center().admin
    _ = add_headcount(admin, "top")
    move_clock(at(each(9, 11), 59) + 58s - Clock.now())
    _ = simulate(() => scenarios.wait(5s))
    move_clock(at(12, 1) - Clock.now())
    scenarios.wait(2m)
    move_clock(-3h)
    scenarios.wait(4h)
    expect owed(admin) == ["#1 Headcount, due 10:30, 1 missed"]
      and next_round(admin, "top") == at(14)
    expect admin.send(Server.task_page.get(1, none)).history.lines.size == 1
  })
}

test "a raised task makes a relief look again, but a missed round or an edited duty doesn't"
    with scenarios {
  play(() => {
    (center, co, ann, (bo, bo_id)) =
      (open_center(), joined("Co", :coordinator), joined("Ann"), joined_with_id("Bo"))
    ann.send(Server.staffing.take_post(center.shelter))
    id = add_headcount(co, center.shelter)
    offer_to(ann, center.shelter, bo_id)
    wait_until(at(9, 55))
    early = waiting_terms(bo)
    wait_until(at(10, 1))
    expect bo.send(Server.handovers.accept(early)) fails e
      and e.message.contains("Look at them again")
    seen = waiting_terms(bo)

    wait_until(at(11))
    urgent = DutyDetails { ..headcount, priority: :urgent }
    _ = co.send(Server.standing_duties.update(id, Edit.of(headcount, urgent), none))
    wait_until(at(12, 1))
    bo.send(Server.handovers.accept(seen))
    expect owed(bo) == ["#1 Headcount, due 10:30, 1 missed"]
    expect bo.send(Server.task_lists.mine())[0].priority is :high
  })
}

test "pausing, editing, passing up and removing a duty leave its tasks and its schedule alone"
    with scenarios {
  play(() => {
    (center, co) = (open_center(), joined("Co", :coordinator))
    admin = center.admin
    id = add_headcount(co, center.shelter)
    wait_until(at(10, 10))
    _ = admin.send(Server.work.finish(version(1, 1)))
    wait_until(at(11))
    co.send(Server.standing_duties.set_paused(first_duty(co, center.shelter), true))
    wait_until(at(14, 30))
    co.send(Server.standing_duties.set_paused(first_duty(co, center.shelter), false))
    expect owed(admin).is_empty() and next_round(co, center.shelter) == at(16)

    wait_until(at(16, 5))
    beds = DutyDetails { ..headcount, title: "Bed count", kind: :repeating(60) }
    _ = co.send(Server.standing_duties.update(id, Edit.of(headcount, beds), none))
    expect owed(admin) == ["#2 Headcount, due 16:30"] and next_round(co, center.shelter) == at(18)
    _ = admin.send(Server.work.finish(version(2, 1)))
    _ = add_arrival_duty(co, center.shelter, "Check the radio")
    co.send(Server.chart.remove(Seen.of(PostName { id: center.shelter, title: "Shelter Lead" })))
    expect duties_of(co, center.operations).map(duty => duty.version.details) == [beds]

    wait_until(at(18, 1))
    expect owed(admin) == ["#3 Bed count, due 18:30"]
      and next_round(co, center.operations) == at(19)
    expect admin.send(Server.task_lists.mine())[0].post.title == "Operations"
    co.send(Server.standing_duties.remove(first_duty(co, center.operations)))
    wait_until(at(19, 1))
    expect owed(admin) == ["#3 Bed count, due 18:30"]
  })
}

test "a task keeps the details that it was raised with, whatever happens to its duty"
    with scenarios {
  play(() => {
    admin = open_center().admin
    first = DutyDetails { ..headcount, description: "Count the cots." }
    id = admin.send(Server.standing_duties.add("top", first, at(10)))
    var latest = copy first
    for number, description in ["Count the cots.", "Count the pets.", ""] {
      wait_until(at(10 + 2 * number, 1))
      admin.send(Server.work.cancel(version(number + 1, 1)))
      edited = DutyDetails { ..headcount, description }
      _ = admin.send(Server.standing_duties.update(id, Edit.of(latest, edited), none))
      latest = edited
    }

    wait_until(at(16, 1))
    admin.send(Server.standing_duties.remove(first_duty(admin, "top")))
    expect [1, 2, 3, 4].map(number => Text(details_of(admin, number).description))
      == ["Count the cots.", "Count the cots.", "Count the pets.", ""]

    // An edit to one of two tasks that share a description is only to that one.
    admin.send(Server.work.cancel(version(4, 1)))
    admin.send(Server.work.reopen(version(1, 2)))
    was = details_of(admin, 1)
    (edited, deed) = if each(false, true) {
      (TaskDetails { ..was, description: "" }, "Admin changed the details of #1 “Headcount”")
    } else {
      (TaskDetails { ..was, priority: :urgent }, "Admin made #1 “Headcount” urgent priority")
    }

    _ = admin.send(Server.work.update(1, Edit.of(was, edited)))
    expect details_of(admin, 1) == edited and last_logged(admin) == deed
    expect details_of(admin, 2).description == "Count the cots."
  })
}

fn details_of(client: TestClient, number: Int) -> TaskDetails {
  client.send(Server.task_page.get(number, none)).details
}

type Deed = finish | cancel | edit_duty | pause | remove

// The job only notices a jump of the clock a moment later, so each call here gets in before it.
test "a round has the same outcome if someone acts before the job has got to it" with scenarios {
  play(() => {
    admin = open_center().admin
    id = add_headcount(admin, "top")
    wait_until(at(10, 1))
    (deed, seen) = (Deed.all[each(0..5)], first_duty(admin, "top"))
    beds = DutyDetails { ..headcount, title: "Bed count", kind: :repeating(5) }
    if deed is not :finish | :cancel { admin.send(Server.work.cancel(version(1, 1))) }
    move_clock(4h)
    expect next_round(admin, "top") == at(12)
    match deed {
      :finish => _ = admin.send(Server.work.finish(version(1, 1)))
      :cancel => admin.send(Server.work.cancel(version(1, 1)))
      :edit_duty =>
        _ = admin.send(Server.standing_duties.update(id, Edit.of(headcount, beds), none))
      :pause => admin.send(Server.standing_duties.set_paused(seen, true))
      :remove => admin.send(Server.standing_duties.remove(seen))
    }

    scenarios.wait(1m)
    if deed is :finish | :cancel {
      expect owed(admin).is_empty()
      expect admin.send(Server.task_page.get(1, none)).raised?.rounds_missed == 2
    } else {
      expect owed(admin) == ["#2 Headcount, due 12:30, 1 missed"]
    }

    if deed is not :remove { expect next_round(admin, "top") == at(16) }
  })
}

test "neither resuming nor reopening takes in a round that the job hasn't got to" with scenarios {
  play(() => {
    admin = open_center().admin
    _ = add_headcount(admin, "top")
    wait_until(at(10, 1))
    admin.send(Server.work.cancel(version(1, 1)))
    is_paused = each(false, true)
    admin.send(Server.standing_duties.set_paused(first_duty(admin, "top"), is_paused))
    move_clock(2h)
    expect next_round(admin, "top") == at(12)
    if is_paused {
      admin.send(Server.standing_duties.set_paused(first_duty(admin, "top"), false))
    } else {
      expect admin.send(Server.work.reopen(version(1, 2))) fails e
        and e.message.starts_with("Task #2 ")
    }

    scenarios.wait(1m)
    expect owed(admin) == if is_paused { List<Text>() } else { ["#2 Headcount, due 12:30"] }
    expect next_round(admin, "top") == at(14)
  })
}

test "after a long outage, tasks are numbered in the order of their rounds" with scenarios {
  play(() => {
    admin = open_center().admin
    for count in 0..40 {
      minute = count * 7 % 40
      details = DutyDetails { title: "At {minute}", kind: :repeating(5) }
      _ = admin.send(Server.standing_duties.add("top", details, at(10, minute)))
    }

    kill()
    move_clock(at(11) + 24h * 1_000 - Clock.now())
    start([])
    scenarios.wait(10s)
    expect owed(signed_in("admin"))
      == List.filled_by(40, i => "#{i + 1} At {i}, {288_000 + (60 - i) / 5} missed")
  })
}

// ## On the page

test "a round puts a marked task on an open screen, though nobody has done anything"
    with scenarios, test_tabs {
  play(() => {
    (center, co, ann, bo) = (open_center(), joined("Co", :coordinator), joined("Ann"), joined("Bo"))
    ann.send(Server.staffing.take_post(center.operations))
    _ = add_headcount(co, center.shelter)
    wait_until(at(9, 59))
    tab = ann.open_tab("/")
    expect tab.count(css(".task-title")) == 0

    wait_until(at(10, 1))
    expect tab.texts(css(".task-title")) == ["Headcount"]
    expect tab.texts(css(".facts > span"))
      == ["#1", "High", "Standing duty", "From Shelter Lead (empty)", "Due 10:30 AM"]
    expect tab.texts(css(".loads .name"))[0] == "Ann (you)" and tab.texts(css(".total"))[0] == "1"
    tab.visit("/log")
    expect tab.texts(css(".deed"))[0]
      == "#1 “Headcount” was raised for Shelter Lead, as a standing duty"
    tab.close()

    wait_until(at(10, 10))
    bo.send(Server.staffing.take_post(center.shelter))
    wait_until(at(10, 50))
    _ = bo.send(Server.work.finish(version(1, 1)))
    wait_until(at(12, 1))
    expect owed(bo) == ["#2 Headcount, due 12:30"]
  })
}

test "a task says how many rounds it missed in each list and on its page, open or closed"
    with scenarios, test_tabs {
  play(() => {
    admin = open_center().admin
    _ = add_headcount(admin, "top")
    wait_until(at(12, 1))
    _ = add_task(admin, "top", "Cook")
    expect admin.open_tab("/").texts(css(".raised")) == ["Standing duty", "1 round missed"]

    wait_until(at(14, 5))
    tab = admin.open_tab("/")
    marks: List<Text> = ["Standing duty", "2 rounds missed"]
    expect tab.is_visible("Overdue since 10:30 AM")
    for address in ["/", "/posts/top", "/tasks", "/tasks/1"] {
      tab.visit(address)
      expect tab.texts(css(".raised")) == marks
    }

    tab.click("Finish")
    wait_until(at(16, 1))
    expect tab.is_visible("Reopen") and tab.texts(css(".raised")) == marks
    tab.click("Reopen")
    expect tab.has_text(css("body"), "Task #3 is open for the same standing duty.")
    tab.visit("/tasks?status=closed")
    expect tab.texts(css(".raised")) == marks
  })
}

test "an arrival's task, whose due time isn't on the minute, can be edited once it's overdue"
    with scenarios, test_tabs {
  play(() => {
    center = open_center()
    _ = add_arrival_duty(center.admin, center.kitchen, "Check the gas", minutes_allowed: 1)
    scenarios.wait(12345ms)
    center.admin.send(Server.staffing.take_post(center.kitchen))
    wait_until(at(9, 5))
    tab = center.admin.open_tab("/tasks/1")
    tab.click("Edit or move")
    tab.type("What has to be done", "Shut off the gas")
    tab.click("Save")
    expect owed(center.admin) == ["#1 Shut off the gas, due 9:01"]
    expect tab.texts(css(".deed")).size == 2 and tab.texts(css(".raised")) == ["Standing duty"]
  })
}
