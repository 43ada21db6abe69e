import calls { Edit }
import tasks
import test_tabs { BrowserTab, css }
import server/scenarios { TestClient, becomes_true, wait }
import ./chart
import ./handovers
import ./helpers {
  Center, add_arrival_duty, add_headcount, add_post, add_task, answerers, at, briefings_of, id_of,
  joined, joined_with_id, last_logged, my_tasks, my_tenures, offer_to, open_center, tenure,
  wait_until, waiting_terms, whole_log,
}
import ./main { play }
import ./post { PostDetails }
import ./task_lists
import ./task_page
import ./workload

const look_again = "Your posts have changed. Look at them again before you go off duty."

fn take_posts(client: TestClient, post_ids: [Text]) {
  for id in post_ids { client.send(Server.staffing.take_post(id)) }
}

// Ann holds Shelter Lead and Logistics, and has offered Shelter Lead to Bo.
fn end_of_shift() -> (Center, TestClient, TestClient) {
  (center, ann, (bo, bo_id)) = (open_center(), joined("Ann"), joined_with_id("Bo"))
  take_posts(ann, [center.shelter, center.logistics])
  offer_to(ann, center.shelter, bo_id)
  (center, ann, bo)
}

test "each post is briefed and logged in the chart's order, even if that changes meanwhile"
    with scenarios {
  play(() => {
    (center, ann, _) = end_of_shift()
    (admin, seen) = (center.admin, my_tenures(ann))
    admin.send(Server.chart.move(center.logistics, top_id, center.operations))
    renaming = Edit.of(PostDetails { title: "Logistics" }, PostDetails { title: "Supply" })
    _ = admin.send(Server.chart.update(center.logistics, renaming))
    earlier = whole_log(ann)
    ann.send(Server.off_duty.go(seen, "Good night."))
    expect whole_log(ann)
      == earlier + [
        "Ann stepped down from Supply, which Admin now covers",
        "Ann stepped down from Shelter Lead, which Admin now covers",
      ]
    expect briefings_of(admin, center.logistics) is some(["Ann: Good night."])
    expect briefings_of(admin, center.shelter) is some(["Ann: Good night.", "Ann: All quiet."])
  })
}

test "nothing changes if a post was gained, lost, or lost and taken again" with scenarios {
  play(() => {
    (center, ann, bo) = end_of_shift()
    seen = my_tenures(ann)
    wait(1m)
    match each(0..4) {
      0 => take_posts(ann, [center.kitchen])
      1 => bo.send(Server.handovers.accept(waiting_terms(bo)))
      choice => {
        center.admin.send(Server.staffing.vacate(tenure(ann, center.logistics), none))
        take_posts(ann, [if choice == 2 { center.logistics } else { center.kitchen }])
      }
    }

    earlier = (whole_log(ann), answerers(ann))
    expect ann.send(Server.off_duty.go(seen, "Good night.")) fails e and e.message == look_again
    expect (whole_log(ann), answerers(ann)) == earlier
    expect briefings_of(center.admin, center.logistics) is some([])
  })
}

test "a change to tasks or offers doesn't stop someone from going off duty" with scenarios {
  play(() => {
    ((center, ann, bo), (_, cy_id)) = (end_of_shift(), joined_with_id("Cy"))
    seen = my_tenures(ann)
    _ = add_task(bo, center.kitchen, "Cook")
    bo.send(Server.handovers.decline(center.shelter, waiting_terms(bo).value.offer_id))
    offer_to(center.admin, center.logistics, cy_id)
    ann.send(Server.off_duty.go(seen, none))
    expect answerers(ann).all(name => name == "Admin") and my_tasks(center.admin) == ["Cook"]
  })
}

test "nobody takes someone else off duty, not even a coordinator" with scenarios {
  play(() => {
    ((center, ann, bo), co) = (end_of_shift(), joined("Co", :coordinator))
    for other in [bo, co] {
      expect other.send(Server.off_duty.go(my_tenures(ann), none)) fails e
        and e.message == look_again
      expect other.send(Server.off_duty.go(my_tenures(other), none)) fails e
        and e.message == "You hold no post."
    }

    expect answerers(center.admin) == ["Admin", "Admin", "Ann", "Ann", "Ann"]
  })
}

test "the top post's holder can't go off duty, and keeps their other posts too" with scenarios {
  play(() => {
    center = open_center()
    admin = center.admin
    take_posts(admin, [center.kitchen])
    expect admin.send(Server.off_duty.go(my_tenures(admin), "Good night.")) fails e
      and e.message
        == "Duty Officer is the top post, so it can't be left empty. Offer it to a relief."
    just_kitchen = Seen.of<List<Tenure>>([tenure(admin, center.kitchen).value])
    expect admin.send(Server.off_duty.go(just_kitchen, none)) fails e and e.message == look_again
    expect my_tenures(admin).value.size == 2 and last_logged(admin) == "Admin took Kitchen"
  })
}

test "going off duty leaves raised tasks as they are, and the rounds go on" with scenarios {
  play(() => {
    (center, ann, bo) = (open_center(), joined("Ann"), joined("Bo"))
    admin = center.admin
    _ = add_arrival_duty(admin, center.shelter, "Check the radio")
    _ = add_headcount(admin, center.shelter)
    take_posts(ann, [center.shelter])
    raised = admin.send(Server.task_page.get(1, none))
    wait_until(at(9, 30))
    ann.send(Server.off_duty.go(my_tenures(ann), none))
    passed_up = admin.send(Server.task_page.get(1, none))
    expect (passed_up.version, passed_up.details) == (raised.version, raised.details)
    expect my_tasks(admin) == ["Check the radio"]

    both: List<(Int, Text)> = [(1, "Check the radio"), (2, "Headcount")]
    wait_until(at(10, 1))
    expect numbered_tasks(admin) == both
    wait_until(at(10, 10))
    take_posts(bo, [center.shelter])
    expect numbered_tasks(bo) == both and my_tasks(admin).is_empty()
  })
}

fn numbered_tasks(client: TestClient) -> List<(Int, Text)> {
  client.send(Server.task_lists.mine()).map(it => (it.version.number, it.title)).sorted()
}

test "if a relief accepts as the holder goes off duty, just one of those happens" with scenarios {
  play(() => {
    (_, ann, bo) = end_of_shift()
    (seen, terms, accepter) = (my_tenures(ann), waiting_terms(bo), each(0, 1))
    replies = tasks.map_index(2, i => if i == accepter {
      bo.post_call(Server.handovers.accept(terms))
    } else {
      ann.post_call(Server.off_duty.go(seen, none))
    })

    outcome = (replies[accepter].status(), replies[1 - accepter].status(), answerers(ann)[2..])
    expect outcome is (200, 400, ["Bo", "Bo", "Ann"]) | (403, 200, ["Admin", "Admin", "Admin"])
  })
}

test "going off duty happens whole and once, even if the server crashes or its disk fails"
    with scenarios {
  play(() => {
    (center, ann, _) = end_of_shift()
    (going, earlier) = (Server.off_duty.go(my_tenures(ann), "Good night."), whole_log(ann))
    same_call = ann.with_header("idempotency-key", "k1")
    _ = simulate(() => same_call.post_call(going))
    expect my_tenures(ann).value.size is 0 | 2
    same_call.send(going)
    expect my_tenures(ann).value.is_empty() and whole_log(ann).size == earlier.size + 2
    expect briefings_of(center.admin, center.logistics) is some(["Ann: Good night."])
    expect briefings_of(center.admin, center.shelter)
      is some(["Ann: Good night.", "Ann: All quiet."])
  })
}

// ## The question

const field = "Briefing (optional)"
const confirm = "Step down and go off duty"

fn asked(client: TestClient) -> BrowserTab {
  tab = client.open_tab("/")
  tab.click("Go off duty")
  tab
}

fn listed(tab: BrowserTab) -> List<Text> {
  (titles, details) = (tab.texts(css(".leaving strong")), tab.texts(css(".leaving p")))
  List.filled_by(titles.size, i => "{titles[i]}: {details[i]}")
}

test "someone with three posts is asked about each in the chart's order, and leaves them all"
    with scenarios, test_tabs {
  play(() => {
    (center, ann) = (open_center(), joined("Ann"))
    take_posts(ann, [center.logistics, center.shelter, center.operations])
    for id in [center.logistics, center.shelter, center.operations, center.kitchen] {
      _ = add_task(ann, id, "Work")
    }

    (earlier, tab) = (whole_log(ann), asked(ann))
    expect listed(tab) == [
      "Operations: 1 open task. Admin will cover it.",
      "Shelter Lead: 2 open tasks. Admin will cover it.",
      "Logistics: 1 open task. Admin will cover it.",
    ]
    expect whole_log(ann) == earlier

    tab.click(confirm)
    expect tab.is_visible("You hold no post, so no task is yours.")
    expect tab.count(css("dialog")) == 0 and not tab.is_visible("Go off duty")
    loads = ann.send(Server.workload.loads())
    expect loads.map(load => "{load.person.name} {load.total}") == ["Admin 4"]
    expect my_tasks(center.admin).size == 4
    expect whole_log(ann)
      == earlier + [
        "Ann stepped down from Operations, which Admin now covers",
        "Ann stepped down from Shelter Lead, which Admin now covers",
        "Ann stepped down from Logistics, which Admin now covers",
      ]
    for post in ann.send(Server.board.posts()) {
      expect briefings_of(center.admin, post.id) is some([])
    }
  })
}

test "each post gets the briefing, for whoever covers it" with scenarios, test_tabs {
  play(() => {
    (center, ann, bo, cy) = (open_center(), joined("Ann"), joined("Bo"), joined("Cy"))
    take_posts(ann, [center.operations, center.kitchen])
    take_posts(bo, [center.shelter])
    shift = tenure(bo, center.shelter).value
    wait(1m)
    tab = asked(ann)
    expect listed(tab) == [
      "Operations: 0 open tasks. Admin will cover it.",
      "Kitchen: 0 open tasks. Bo will cover it.",
    ]
    expect tab.has_text(css("dialog"), "covers or is offered any of these posts, can read this.")
    tab.type(field, "The gas is off.")
    tab.click(confirm)

    expect briefings_of(center.admin, center.operations) is some(["Ann: The gas is off."])
    expect briefings_of(bo, center.kitchen) is some(["Ann: The gas is off."])
    expect briefings_of(bo, center.shelter) is some([])
      and briefings_of(bo, center.operations) is none
    expect briefings_of(cy, center.kitchen) is none and briefings_of(cy, center.operations) is none
    expect not whole_log(cy).any(line => line.contains("gas"))
    expect tenure(bo, center.shelter).value == shift
  })
}

test "offers of their posts end, and those made to them stay open" with scenarios, test_tabs {
  play(() => {
    ((center, ann, bo), cy) = (end_of_shift(), joined("Cy"))
    take_posts(cy, [center.operations])
    offer_to(cy, center.operations, id_of(center.admin, "Ann"))
    (terms, tab) = (waiting_terms(bo), asked(ann))
    expect listed(tab) == [
      "Shelter Lead: 0 open tasks. Cy will cover it. The offer to Bo will end.",
      "Logistics: 0 open tasks. Admin will cover it.",
    ]

    tab.click(confirm)
    expect answerers(ann) == ["Admin", "Cy", "Cy", "Cy", "Admin"]
    expect briefings_of(cy, center.shelter) is some(["Ann: All quiet."])
    expect bo.send(Server.handovers.accept(terms)) fails e
      and e.message == "Shelter Lead isn't on offer to you now."
    tab.click("Accept Operations")
    expect answerers(ann) == ["Admin", "Ann", "Ann", "Ann", "Admin"]
  })
}

// Presses the button as something changes: either once the page has heard, or too soon for that.
fn confirm_after(tab: BrowserTab, has_heard: Bool, change: fn()) {
  if has_heard {
    change()
    wait(5s)
    tab.click(confirm)
  } else {
    tab.set_network(:late_request(2s))
    tab.click(confirm)
    change()
    tab.set_network(:ok)
    wait(5s)
  }
}

test "someone who has lost a post is asked to look again, and keeps their words"
    with scenarios, test_tabs {
  play(() => {
    ((center, ann, bo), cy) = (end_of_shift(), joined("Cy"))
    tab = asked(ann)
    tab.type(field, "Cots come at noon.")
    confirm_after(tab, each(false, true), () => bo.send(Server.handovers.accept(waiting_terms(bo))))
    expect tab.is_visible(look_again) and tab.value(field) == "Cots come at noon."
    expect answerers(ann)[4] == "Ann"
    expect listed(tab) == ["Logistics: 0 open tasks. Admin will cover it."]

    _ = add_task(cy, center.logistics, "Buy fuel")
    expect becomes_true(5s, () => listed(tab) == ["Logistics: 1 open task. Admin will cover it."])
    tab.click(confirm)
    expect answerers(ann) == ["Admin", "Admin", "Bo", "Bo", "Admin"]
    expect briefings_of(center.admin, center.logistics) is some(["Ann: Cots come at noon."])
    expect briefings_of(center.admin, center.shelter) is some(["Ann: All quiet."])
  })
}

test "someone who has gained a post is asked to look again, and a lost reply does nothing twice"
    with scenarios, test_tabs {
  play(() => {
    (center, ann) = (open_center(), joined("Ann"))
    take_posts(ann, [center.logistics])
    tab = asked(ann)
    confirm_after(tab, each(false, true), () => take_posts(ann, [center.kitchen]))
    expect tab.is_visible(look_again) and answerers(ann)[3..] == ["Ann", "Ann"]

    earlier = whole_log(ann)
    tab.type(field, "The gas is off.")
    tab.press("escape")
    expect tab.is_visible("Discard this briefing?")
    tab.click("Keep writing")
    tab.set_network(:lost_reply(1))
    tab.click(confirm)
    tab.set_network(:offline)
    wait(each(1s, 2m))
    tab.set_network(:ok)
    expect becomes_true(1m, () => not tab.screen().lower_ascii().contains("go off duty"))
    expect whole_log(ann)
      == earlier + [
        "Ann stepped down from Kitchen, which Admin now covers",
        "Ann stepped down from Logistics, which Admin now covers",
      ]
    for id in [center.kitchen, center.logistics] {
      expect briefings_of(center.admin, id) is some(["Ann: The gas is off."])
    }
  })
}

test "a change from before the question was asked doesn't stop it" with scenarios, test_tabs {
  play(() => {
    (center, ann, _) = end_of_shift()
    tab = asked(ann)
    tab.click("Cancel")
    take_posts(ann, [center.kitchen])
    wait(5s)
    tab.click("Go off duty")
    tab.click(confirm)
    expect my_tenures(ann).value.is_empty()
  })
}

test "their words stay if they lose their last post, or gain the top one"
    with scenarios, test_tabs {
  play(() => {
    (center, (ann, ann_id)) = (open_center(), joined_with_id("Ann"))
    take_posts(ann, [center.kitchen])
    (tab, gains_top) = (asked(ann), each(false, true))
    tab.type(field, "The gas is off.")
    if gains_top {
      offer_to(center.admin, top_id, ann_id)
      ann.send(Server.handovers.accept(waiting_terms(ann)))
    } else {
      center.admin.send(Server.staffing.vacate(tenure(ann, center.kitchen), none))
    }

    heading = if gains_top { "Hand over Duty Officer first" } else { "You're off duty" }
    expect becomes_true(5s, () => tab.is_visible(heading))
    expect tab.value(field) == "The gas is off." and not tab.is_visible(confirm)
  })
}

test "the top post's holder is told to hand it over first, and can then go"
    with scenarios, test_tabs {
  play(() => {
    (center, (bo, bo_id)) = (open_center(), joined_with_id("Bo"))
    take_posts(center.admin, [center.kitchen])
    offer_to(center.admin, top_id, bo_id)
    tab = asked(center.admin)
    expect tab.is_visible("Hand over Duty Officer first")
    expect tab.texts(css("dialog button")) == ["Cancel"] and not tab.is_visible(field)

    confirm_after(tab, true, () => bo.send(Server.handovers.accept(waiting_terms(bo))))
    expect tab.is_visible(look_again)
      and listed(tab) == ["Kitchen: 0 open tasks. Bo will cover it."]
    tab.click(confirm)
    expect last_logged(bo) == "Admin stepped down from Kitchen, which Bo now covers"
  })
}

type Someone = ann | bo

// The page works out who will cover, and the server does so again for the log.
test "whoever holds which posts, the question names those who then cover them" (
  holders: (Someone?, Someone?, Someone?),
) with scenarios, test_tabs {
  set_time_limit(2m)
  play(() => {
    (center, ann, bo) = (open_center(), joined("Ann"), joined("Bo"))
    stores = add_post(center.admin, center.kitchen, "Stores")
    var cover = "Admin", expected = List<(Text, Text)>()
    for (id, title, holder) in [
      (center.operations, "Operations", holders.0),
      (center.shelter, "Shelter Lead", holders.1),
      (center.kitchen, "Kitchen", holders.2),
      (stores, "Stores", some(Someone.ann)),
    ] {
      someone = holder else continue
      match someone {
        :ann => {
          take_posts(ann, [id])
          expected.push((title, cover))
        }
        :bo => {
          take_posts(bo, [id])
          cover = "Bo"
        }
      }
    }

    (earlier, tab) = (whole_log(ann), asked(ann))
    expect listed(tab)
      == expected.map(((title, name)) => "{title}: 0 open tasks. {name} will cover it.")
    tab.click(confirm)
    expect whole_log(ann)[earlier.size..]
      == expected.map(((title, name)) => "Ann stepped down from {title}, which {name} now covers")
  })
}
