import calls { Edit, Seen }
import test_server { NetworkMode }
import test_tabs { BrowserTab, css }
import server/scenarios { becomes_true }
import ./handovers
import ./helpers {
  Center, add_task, answerers, joined, joined_with_id, last_logged, offer_to, open_center, tenure,
  waiting_terms,
}
import ./main { play }
import ./staffing
import ./task { TaskDetails }
import ./work
import ./task_page
import ./post_page

fn choose_relief(tab: BrowserTab, name: Str) {
  tab.type("Relief", name)
  tab.click(css("[role=option]", text: name))
}

test "a shift change, as both people see it" with scenarios, test_tabs {
  play(() => {
    (center, ann, bo) = (open_center(), joined("Ann"), joined("Bo"))
    ann.send(Server.staffing.take_post(center.operations))
    joined("Cy").send(Server.staffing.take_post(center.kitchen))
    _ = add_task(ann, center.operations, "Close the bridge")
    _ = add_task(ann, center.shelter, "Find cots")
    _ = add_task(ann, center.kitchen, "Cook")

    (leaving, arriving) = (ann.open_tab("/"), bo.open_tab("/log"))
    expect leaving.is_visible("You also cover Shelter Lead.")
    leaving.click("Offer Operations to a relief")
    expect leaving.has_text(css("dialog"), "The post comes with 2 open tasks")
    choose_relief(leaving, "Bo")
    leaving.type("Briefing", "The river is rising.")
    leaving.click("Send offer")
    expect leaving.has_text(css(".pending"), "Offered to Bo")
      and leaving.count(css(".task-title")) == 2

    expect becomes_true(5s, () => arriving.is_visible("Operations is on offer to you."))
    arriving.click("Chart")
    expect arriving.texts(css(".offered")) == ["Offered to Bo"]
    expect arriving.is_visible("3 of 5 posts filled, 3 open tasks")
    arriving.click("Read the briefing")
    expect arriving.is_visible("Will you relieve Ann as Operations?")
      and arriving.is_visible("The river is rising.")
    expect arriving.texts(css(".offer .task-title")) == ["Close the bridge", "Find cots"]
    expect not arriving.is_visible("Finish Find cots")
    arriving.click("Accept Operations")
    expect arriving.is_visible("Finish Find cots")
      and arriving.is_visible("Briefing for Operations")
    expect becomes_true(5s, () => leaving.is_visible("You hold no post, so no task is yours."))
  })
}

test "a holder learns that their offer was declined, and keeps the briefing for the next"
    with scenarios, test_tabs {
  play(() => {
    (center, (bo, bo_id), cy) = (open_center(), joined_with_id("Bo"), joined("Cy"))
    offer_to(center.admin, "top", bo_id, "The river is rising.")
    bo.open_tab("/").click("Decline Duty Officer")

    tab = center.admin.open_tab("/")
    expect tab.is_visible("Bo declined this post.")
      and not tab.is_visible("Step down from Duty Officer")
    tab.click("Offer Duty Officer to a relief")
    choose_relief(tab, "Cy")
    tab.click("Send offer")
    expect cy.send(Server.offers.mine())[0].briefing.note == "The river is rising."
    tab.click("Withdraw the offer of Duty Officer")
    expect cy.send(Server.offers.mine()).is_empty()
  })
}

test "a relief whose Accept is overtaken by a withdrawal is told so" with scenarios, test_tabs {
  play(() => {
    (center, (bo, bo_id)) = (open_center(), joined_with_id("Bo"))
    offer_to(center.admin, "top", bo_id)
    (tab, offer_id) = (bo.open_tab("/"), waiting_terms(bo).value.offer_id)
    tab.set_network(:late_request(2s))
    tab.click("Accept Duty Officer")
    center.admin.send(Server.handovers.withdraw("top", offer_id))
    expect becomes_true(
      10s,
      () => tab.has_text(css("body"), "Duty Officer isn't on offer to you now."),
    )
    expect answerers(bo)[0] == "Admin"
  })
}

test "a relief whose Accept is overtaken by an edit sees it, and can then accept"
    with scenarios, test_tabs {
  play(() => {
    (center, (bo, bo_id)) = (open_center(), joined_with_id("Bo"))
    was = TaskDetails { title: "Cook", post_id: center.kitchen }
    number = center.admin.send(Server.work.add(was))
    offer_to(center.admin, "top", bo_id)
    tab = bo.open_tab("/")
    tab.set_network(:late_request(2s))
    tab.click("Accept Duty Officer")
    urgent = TaskDetails { ..was, title: "Cook for 400", priority: :urgent }
    _ = center.admin.send(Server.work.update(number, Edit.of(was, urgent)))
    tab.set_network(:ok)
    expect becomes_true(10s, () => tab.has_text(css("body"), "This post's tasks have changed."))
    expect tab.texts(css(".offer .task-title")) == ["Cook for 400"] and answerers(bo)[0] == "Admin"
    tab.click("Accept Duty Officer")
    expect answerers(bo)[0] == "Bo"
  })
}

test "someone who steps down is told who will cover, and can leave them a note"
    with scenarios, test_tabs {
  play(() => {
    (center, ann, bo) = (open_center(), joined("Ann"), joined("Bo"))
    ann.send(Server.staffing.take_post(center.operations))
    bo.send(Server.staffing.take_post(center.kitchen))
    _ = add_task(ann, center.kitchen, "Cook")
    tab = bo.open_tab("/")
    tab.click("Step down from Kitchen")
    expect tab.is_visible("Its duties, with 1 open task, will pass up to Ann.")
    tab.type("Briefing (optional)", "The soup is on.")
    tab.click("Leave it empty")

    above = ann.open_tab("/")
    above.click("Briefing for Kitchen")
    expect above.is_visible("The soup is on.") and above.is_visible("Finish Cook")
  })
}

test "a holder can leave any post but the top one while an offer is waiting, which ends it"
    with scenarios, test_tabs {
  play(() => {
    (center, ann, (bo, bo_id)) = (open_center(), joined("Ann"), joined_with_id("Bo"))
    ann.send(Server.staffing.take_post(center.shelter))
    offer_to(ann, center.shelter, bo_id)
    offer_to(center.admin, "top", bo_id)
    expect center.admin.open_tab("/").texts(css(".held button")) == ["Withdraw"]

    (client, button) = if each(false, true) {
      (ann, "Step down from Shelter Lead")
    } else {
      (copy center.admin, "Stand Ann down from Shelter Lead")
    }

    tab = client.open_tab("/posts/{center.shelter}")
    expect not tab.is_visible("Offer Shelter Lead to a relief")
    tab.click(button)
    expect tab.is_visible("The offer to Bo will end.")
    tab.click("Leave it empty")
    expect tab.is_visible("This post is empty")
    expect bo.send(Server.offers.mine()).map(offer => offer.title) == ["Duty Officer"]
  })
}

test "a briefing from an earlier shift isn't offered for reuse" with scenarios {
  play(() => {
    (center, ann, (bo, bo_id)) = (open_center(), joined("Ann"), joined_with_id("Bo"))
    ann.send(Server.staffing.take_post(center.shelter))
    offer_to(ann, center.shelter, bo_id, "All quiet.")
    expect ann.send(Server.briefings.unused_note(center.shelter)) == "All quiet."
    bo.send(Server.handovers.accept(waiting_terms(bo)))
    bo.send(Server.staffing.vacate(tenure(bo, center.shelter), none))
    scenarios.wait(1m)
    ann.send(Server.staffing.take_post(center.shelter))
    expect ann.send(Server.briefings.unused_note(center.shelter)) == ""
  })
}

test "a holder's time in a post starts when they accept it" with scenarios, test_tabs {
  play(() => {
    (center, ann, (bo, bo_id)) = (open_center(), joined("Ann"), joined_with_id("Bo"))
    ann.send(Server.staffing.take_post(center.shelter))
    scenarios.wait(1h)
    offer_to(ann, center.shelter, bo_id)
    expect ann.open_tab("/").is_visible("Yours since 9:00 AM")

    scenarios.wait(1h)
    tab = bo.open_tab("/")
    tab.click("Accept Shelter Lead")
    expect tab.is_visible("Yours since 11:00 AM")
    tab.visit("/posts/{center.shelter}")
    expect tab.is_visible("In this post since 11:00 AM")
  })
}

test "a waiting offer says when it was made, with the day once that has passed"
    with scenarios, test_tabs {
  play(() => {
    (center, ann, (_, bo_id)) = (open_center(), joined("Ann"), joined_with_id("Bo"))
    ann.send(Server.staffing.take_post(center.shelter))
    offer_to(ann, center.shelter, bo_id)
    tab = ann.open_tab("/")
    for pause in [0m, 20m] {
      scenarios.wait(pause)
      expect tab.is_visible("Offered to Bo at 9:00 AM. Nothing changes until they accept.")
    }

    tab.click("Withdraw the offer of Shelter Lead")
    offer_to(ann, center.shelter, bo_id)
    tab.close()
    scenarios.wait(24h)
    next_day = ann.open_tab("/")
    expect next_day.is_visible("Yours since Mar 1, 9:00 AM")
    expect next_day.is_visible(
      "Offered to Bo at Mar 1, 9:20 AM. Nothing changes until they accept."
    )
  })
}

// ## Looking again

// Bo has My duties open. He holds Logistics, which has "Order cots", and Ann has offered him
// Shelter Lead.
type Reading { center: Center, tab: BrowserTab }

fn Reading.new() -> Reading {
  (center, ann, (bo, bo_id)) = (open_center(), joined("Ann"), joined_with_id("Bo"))
  ann.send(Server.staffing.take_post(center.shelter))
  bo.send(Server.staffing.take_post(center.logistics))
  _ = add_task(center.admin, center.logistics, "Order cots")
  offer_to(ann, center.shelter, bo_id)
  Reading { center, tab: bo.open_tab("/") }
}

const look_again = "This post's tasks have changed. Look at them again before you accept."
const dismiss_error = css("[role=alert] button")

fn Reading.has_accepted(self) -> Bool { answerers(@center.admin)[2] == "Bo" }

// Presses Accept, and returns whether that went through. If not, he has to have been told why.
fn Reading.accepts(self) -> Bool {
  @tab.click("Accept Shelter Lead")
  expect becomes_true(10s, () => @has_accepted() or @tab.has_text(css("body"), look_again))
  if @has_accepted() { return true }
  @tab.click(dismiss_error)
  false
}

test "a relief is asked to look again at a task that came while they were finishing their own"
    with scenarios, test_tabs {
  play(() => {
    reading = Reading()
    Reading { center, tab } = reading
    tab.set_network(each(NetworkMode.late_request(3s), NetworkMode.late_reply(3s)))
    tab.click("Finish Order cots")
    _ = add_task(center.admin, center.kitchen, "Check the gas")
    scenarios.wait(each(5s, 0s))
    expect not reading.accepts() and answerers(center.admin)[2] == "Ann"
    scenarios.wait(5s)
    expect center.admin.send(Server.task_page.get(1, none)).standing is :closed(:finished, _, _, _)
    expect reading.accepts()
    expect last_logged(center.admin) == "Bo relieved Ann as Shelter Lead, with 1 open task"
  })
}

test "a relief is asked to look again at a task that came long ago, if it comes with the post"
    with scenarios, test_tabs {
  play(() => {
    reading = Reading()
    Reading { center, tab } = reading
    post_id = each(some(copy center.kitchen), some(copy center.operations), none)
    if post_id is some(id) { _ = add_task(center.admin, id, "Check the gas") }
    scenarios.wait(11m)
    tab.click("Finish Order cots")
    if post_id == center.kitchen { expect not reading.accepts() }
    expect reading.accepts()
  })
}

test "a relief with two offers is only asked to look again at the one that changed"
    with scenarios, test_tabs {
  play(() => {
    (center, ann, (bo, bo_id)) = (open_center(), joined("Ann"), joined_with_id("Bo"))
    for id in [center.shelter, center.logistics] {
      ann.send(Server.staffing.take_post(id))
      offer_to(ann, id, bo_id)
    }

    reading = Reading { center, tab: bo.open_tab("/") }
    _ = add_task(center.admin, center.kitchen, "Check the gas")
    scenarios.wait(5s)
    reading.tab.click("Accept Logistics")
    expect last_logged(bo) == "Bo relieved Ann as Logistics, with 0 open tasks"
    scenarios.wait(1s)  // Or his next press might be taken for half of a double click.
    expect not reading.accepts() and reading.accepts()
    expect last_logged(bo) == "Bo relieved Ann as Shelter Lead, with 1 open task"
  })
}

// The first four change the offer's tasks, if there's one to change.
type Meanwhile = add | retitle | cancel | move_away | add_elsewhere | note | nothing

// What Bo is doing on the screen as that happens, or just after.
type Doing = reading | finishing | finishing_slowly | finishing_much_later | accepting

// Returns whether the offer's tasks have changed.
fn Reading.happen(self, meanwhile: Meanwhile) -> Bool {
  Center { admin, kitchen, operations, .. } = @center
  if meanwhile is :add | :add_elsewhere {
    _ = add_task(admin, if meanwhile is :add { kitchen } else { operations }, "Check")
    return meanwhile is :add
  }

  version = admin.send(Server.post_page.get(kitchen)).tasks.last()?.version else return false
  was = admin.send(Server.task_page.get(version.number, none)).details
  match meanwhile {
    :cancel => admin.send(Server.work.cancel(Seen.of(version)))
    :retitle | :move_away => {
      post_id = if meanwhile is :retitle { kitchen } else { operations }
      now = TaskDetails { ..was, title: "Check {version.revision}", post_id }
      _ = admin.send(Server.work.update(version.number, Edit.of(was, now)))
    }
    :note => admin.send(Server.work.add_note(version.number, "Soon"))
    else => {}
  }

  meanwhile is :cancel | :retitle | :move_away
}

fn check_looking_again(steps: [(Meanwhile, Doing)]) {
  play(() => {
    reading = Reading()
    Reading { center, tab } = reading
    _ = reading.happen(:add)
    tab.reload()

    var is_unread = false
    for i, (meanwhile, doing) in steps {
      _ = add_task(center.admin, center.logistics, "Chore {i}")
      scenarios.wait(5s)
      if doing is :finishing_slowly {
        tab.set_network(:late_request(3s))
        tab.click("Finish Chore {i}")
      }

      if reading.happen(meanwhile) { is_unread = true }
      if doing is :finishing_much_later { scenarios.wait(11m) }
      if doing is :finishing | :finishing_much_later { tab.click("Finish Chore {i}") }
      if doing is :accepting {
        expect reading.accepts() == not is_unread
        if not is_unread { return }
        is_unread = false
      }
    }

    scenarios.wait(5s)
    if is_unread { expect not reading.accepts() }
    expect reading.accepts()
  })
}

test "whatever else a relief does, they're asked to look again just if the tasks have changed" (
  steps: [(Meanwhile, Doing); 3],
) with scenarios, test_tabs {
  set_time_limit(2m)
  check_looking_again(steps)
}

test "each change to an offer's tasks counts, whatever its relief is doing"
    with scenarios, test_tabs {
  set_time_limit(2m)
  check_looking_again([(Meanwhile.all[each(0..7)], Doing.all[each(0..5)])])
}

test "a relief is asked to look again even if the task that came has gone"
    with scenarios, test_tabs {
  check_looking_again([(:add, :reading), (:cancel, Doing.all[each(0..5)])])
}

test "a double click doesn't stand for looking again" with scenarios, test_tabs {
  play(() => {
    reading = Reading()
    _ = reading.happen(:add)
    scenarios.wait(5s)
    if each(false, true) {
      _ = reading.happen(:cancel)
      scenarios.wait(5s)
    }

    reading.tab.double_click("Accept Shelter Lead")
    scenarios.wait(5s)
    expect not reading.has_accepted() and reading.accepts()
  })
}

test "an Accept that's lost in an outage doesn't stand for looking again"
    with scenarios, test_tabs {
  play(() => {
    reading = Reading()
    reading.tab.set_network(:offline)
    _ = reading.happen(:add)
    reading.tab.click("Accept Shelter Lead")
    scenarios.wait(1m)
    reading.tab.set_network(:ok)
    scenarios.wait(1m)
    reading.tab.click(dismiss_error)
    expect not reading.accepts() and reading.accepts()
  })
}

type Distraction = own_link | new_task | taking_a_post | stepping_down | other_tab | restart

test "nothing else that happens on the screen stands for looking again" with scenarios, test_tabs {
  play(() => {
    reading = Reading()
    tab = reading.tab
    _ = reading.happen(:add)
    scenarios.wait(11m)
    match Distraction.all[each(0..6)] {
      :own_link => tab.click("My duties")
      :new_task => {
        tab.click("New task")
        tab.type("What has to be done", "Count the cots")
        tab.click("Add task")
      }
      :taking_a_post => tab.click("Take Operations")
      :stepping_down => {
        tab.click("Step down from Logistics")
        tab.click("Leave it empty")
      }
      :other_tab => {
        tab.hide()
        scenarios.wait(1h)
        tab.show()
      }
      :restart => {
        scenarios.kill()
        scenarios.wait(2m)
        scenarios.start([])
      }
    }

    scenarios.wait(1m)
    expect not reading.accepts() and reading.accepts()
  })
}
