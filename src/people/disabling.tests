import tasks
import test_tabs { BrowserTab, css }
import server/scenarios { TestClient }
import ../board
import ../helpers {
  Center, add_arrival_duty, add_post, add_task, id_of, joined, joined_with_id, last_logged,
  my_tasks, offer_to, open_center, signed_in, waiting_terms, whole_log,
}
import ../main { play }
import ../offers
import ../people
import ../work

// Co is a coordinator, and Mal is a responder whose account has been stolen.
type Theft { center: Center, co: TestClient, mal: TestClient, mal_id: Text }

fn Theft.new() -> Theft {
  (center, co, (mal, mal_id)) = (open_center(), joined("Co", :coordinator), joined_with_id("Mal"))
  Theft { center, co, mal, mal_id }
}

fn Theft.give_mal_the_top(self) {
  offer_to(@center.admin, "top", @mal_id)
  @mal.send(Server.handovers.accept(waiting_terms(@mal)))
}

fn choose_for_mal(tab: BrowserTab, item: Str) {
  tab.click("Change mal@example.com")
  tab.click(item)
}

// Who holds each post, in the chart's order.
fn holders(client: TestClient) -> List<Text> {
  client.send(Server.board.posts()).map(it => if it.tenure is none { "" } else { it.answerer.name })
}

fn is_signed_out(client: TestClient) -> Bool {
  client.post_call(Server.account.my_name()).status() == 401
}

test "disabling a relief withdraws their offer" with scenarios {
  play(() => {
    (center, ann, (_, bo_id)) = (open_center(), joined("Ann"), joined_with_id("Bo"))
    ann.send(Server.staffing.take_post(center.shelter))
    offer_to(ann, center.shelter, bo_id)
    center.admin.send(Server.people.disable(bo_id, false))
    expect last_logged(ann) == "Admin withdrew the offer of Shelter Lead"
    expect ann.send(Server.offers.reliefs()).map(relief => relief.name) == ["Admin", "Ann"]
    expect offer_to(ann, center.shelter, bo_id) fails e
      and e.message.starts_with("That person can't sign in")
  })
}

test "someone who is disabled as they take or accept a post is never left holding it"
    with scenarios {
  play(() => {
    (center, (ann, ann_id)) = (open_center(), joined_with_id("Ann"))
    offer_to(center.admin, "top", ann_id)
    (seen, is_accepting, arriver) = (waiting_terms(ann), each(false, true), each(0, 1))
    accepts_top = each(false, true)
    replies = tasks.map_index(2, i => if i != arriver {
      center.admin.post_call(Server.people.disable(ann_id, accepts_top))
    } else if is_accepting {
      ann.post_call(Server.handovers.accept(seen))
    } else {
      ann.post_call(Server.staffing.take_post(center.shelter))
    })

    has_arrived = whole_log(center.admin).any(sentence => sentence.starts_with("Ann "))
    is_refused = has_arrived and is_accepting and not accepts_top
    expect replies[arriver].status() == if has_arrived { 200 } else { 401 }
    expect replies[1 - arriver].status() == if is_refused { 400 } else { 200 }
    expect holders(center.admin) == [if is_refused { "Ann" } else { "Admin" }, "", "", "", ""]
    expect is_signed_out(ann) == not is_refused
  })
}

test "disabling someone empties their posts, even one that they took after the page asked"
    with scenarios, test_tabs {
  play(() => {
    (Theft { center, co, mal, .. }, ann, (bo, bo_id)) =
      (Theft(), joined("Ann"), joined_with_id("Bo"))
    mal.send(Server.staffing.take_post(center.operations))
    mal.send(Server.staffing.take_post(center.kitchen))
    ann.send(Server.staffing.take_post(center.shelter))
    for i, id in [copy center.operations, copy center.kitchen, copy center.logistics] {
      _ = add_task(co, id, "Task {i + 1}")
    }

    offer_to(mal, center.operations, bo_id)
    (old_offer, tab) = (waiting_terms(bo), co.open_tab("/people"))
    choose_for_mal(tab, "Disable")
    expect tab.has_text(css("dialog"), "Operations and Kitchen will be left empty")
    mal.send(Server.staffing.take_post(center.logistics))
    tab.click("Disable Mal")

    expect is_signed_out(mal) and holders(co) == ["Admin", "", "Ann", "", ""]
    expect whole_log(co).reversed()[..3].sorted() == [
      "Co stood Mal down from Kitchen, which Ann now covers",
      "Co stood Mal down from Logistics, which Admin now covers",
      "Co stood Mal down from Operations, which Admin now covers",
    ]
    expect my_tasks(center.admin) == ["Task 1", "Task 3"] and my_tasks(ann) == ["Task 2"]
    expect bo.send(Server.offers.mine()).is_empty()
    expect bo.send(Server.handovers.accept(old_offer)) fails e and e.kind is :forbidden

    choose_for_mal(tab, "Enable")
    expect holders(signed_in("Mal")) == ["Admin", "", "Ann", "", ""]
  })
}

test "whoever disables the top post's holder accepts that post, with the tasks that it has by then"
    with scenarios, test_tabs {
  play(() => {
    (theft, (bo, bo_id)) = (Theft(), joined_with_id("Bo"))
    Theft { center, co, mal, .. } = theft
    _ = add_task(co, "top", "Task 1")
    theft.give_mal_the_top()
    tab = co.open_tab("/people")
    choose_for_mal(tab, "Disable")
    _ = add_task(mal, center.kitchen, "Task 2")
    offer_to(mal, "top", bo_id)
    scenarios.wait(5s)
    tab.click("Accept Duty Officer and disable Mal")

    expect is_signed_out(mal) and holders(co) == ["Co", "", "", "", ""]
    expect my_tasks(co) == ["Task 1", "Task 2"] and bo.send(Server.offers.mine()).is_empty()
    expect last_logged(co) == "Co took over Duty Officer from Mal"
  })
}

test "disabling logs the takeover, its arrival task, each stand-down and then each withdrawal"
    with scenarios {
  play(() => {
    (center, ann, (bo, bo_id)) = (open_center(), joined("Ann"), joined_with_id("Bo"))
    admin = center.admin
    offer_to(admin, "top", bo_id)
    bo.send(Server.handovers.accept(waiting_terms(bo)))
    bo.send(Server.staffing.take_post(center.kitchen))
    ann.send(Server.staffing.take_post(center.logistics))
    offer_to(ann, center.logistics, bo_id)
    _ = add_arrival_duty(admin, "top", "Call the mayor")

    earlier = whole_log(admin)
    admin.send(Server.people.disable(bo_id, true))
    expect whole_log(admin)
      == earlier + [
        "Admin took over Duty Officer from Bo",
        "#1 “Call the mayor” was raised for Duty Officer, as a standing duty",
        "Admin stood Bo down from Kitchen, which Admin now covers",
        "Admin withdrew the offer of Logistics",
      ]
    expect holders(admin) == ["Admin", "", "", "", "Ann"] and my_tasks(admin) == ["Call the mayor"]
  })
}

test "nothing changes if someone has come to hold the top post since the page asked"
    with scenarios, test_tabs {
  play(() => {
    theft = Theft()
    Theft { center, co, mal, .. } = theft
    mal.send(Server.staffing.take_post(center.operations))
    tab = co.open_tab("/people")
    choose_for_mal(tab, "Disable")
    expect tab.has_text(css("dialog"), "Operations will be left empty")
    theft.give_mal_the_top()
    scenarios.wait(5s)
    expect not tab.has_text(css("dialog"), "Duty Officer")
    log = whole_log(co)
    tab.click("Disable Mal")

    expect tab.has_text(css("body"), "Mal holds Duty Officer, so nothing was changed.")
    expect holders(signed_in("Mal")) == ["Mal", "Mal", "", "", ""] and not is_signed_out(mal)
    expect whole_log(co) == log

    choose_for_mal(tab, "Disable")
    tab.click("Accept Duty Officer and disable Mal")
    expect holders(co) == ["Co", "", "", "", ""]
    expect last_logged(co) == "Co stood Mal down from Operations, which Co now covers"
  })
}

test "holding a post doesn't change who may disable whom" with scenarios {
  play(() => {
    (Theft { center, co, mal, mal_id }, ann) = (Theft(), joined("Ann"))
    mal.send(Server.staffing.take_post(center.operations))
    log = whole_log(co)
    for (client, id) in [(copy co, id_of(co, "admin")), (ann, mal_id)] {
      expect client.send(Server.people.disable(id, true)) fails e and e.kind is :forbidden
      expect holders(co) == ["Admin", "Mal", "", "", ""] and whole_log(co) == log
    }
  })
}

test "nobody is disabled, or given the top post, if the question is declined"
    with scenarios, test_tabs {
  play(() => {
    theft = Theft()
    theft.give_mal_the_top()
    tab = theft.co.open_tab("/people")
    choose_for_mal(tab, "Disable")
    if each(false, true) { tab.click("Cancel") } else { tab.press("escape") }
    expect holders(theft.mal) == ["Mal", "", "", "", ""]
  })
}

test "the top post stays with whoever it was handed to after the page asked" with scenarios {
  play(() => {
    (theft, (bo, bo_id)) = (Theft(), joined_with_id("Bo"))
    theft.give_mal_the_top()
    offer_to(theft.mal, "top", bo_id)
    bo.send(Server.handovers.accept(waiting_terms(bo)))
    theft.co.send(Server.people.disable(theft.mal_id, true))
    expect is_signed_out(theft.mal) and holders(bo) == ["Bo", "", "", "", ""]
  })
}

test "if two admins disable each other at once, the one who is left holds the top post"
    with scenarios {
  play(() => {
    (first, (mal, mal_id)) = (open_center().admin, joined_with_id("Mal", :admin))
    (admins, targets, lead) = ([copy first, mal], [mal_id, id_of(first, "admin")], each(0, 1))
    replies = tasks.map_index(2, i => {
      who = (i + lead) % 2
      admins[who].post_call(Server.people.disable(targets[who], true))
    })

    expect replies.map(reply => reply.status()).sorted() == [200, 401]
    left = if is_signed_out(first) { 1 } else { 0 }
    expect holders(admins[left]) == [["Admin", "Mal"][left], "", "", "", ""]
  })
}

test "disabling happens whole and once, even if the server crashes or its disk fails"
    with scenarios {
  set_time_limit(2m)
  play(() => {
    theft = Theft()
    Theft { center, co, mal, mal_id } = theft
    theft.give_mal_the_top()
    mal.send(Server.staffing.take_post(center.kitchen))
    log = whole_log(co)

    (disabling, same_call) =
      (Server.people.disable(mal_id, true), co.with_header("idempotency-key", "k1"))
    _ = simulate(() => same_call.post_call(disabling))
    expect holders(co)
      == if is_signed_out(mal) { ["Co", "", "", "", ""] } else { ["Mal", "", "", "Mal", ""] }

    same_call.send(disabling)
    expect whole_log(co)
      == log + [
        "Co took over Duty Officer from Mal",
        "Co stood Mal down from Kitchen, which Co now covers",
      ]
  })
}

// A list of offers can take longer than a request may, if there are thousands.
test "someone can be disabled while the list of offers can't be fetched" with scenarios, test_tabs {
  play(() => {
    Theft { center, co, mal, .. } = Theft()
    mal.send(Server.staffing.take_post(center.kitchen))
    offer_to(mal, center.kitchen, id_of(co, "Co"))
    tab = co.open_tab("/account")
    tab.set_network(:lost_request(1_000), only: "/_calls/offers/mine", optional: true)
    tab.visit("/people")
    choose_for_mal(tab, "Disable")
    tab.click("Disable Mal")
    expect is_signed_out(mal)
  })
}

// Mal holds this many new posts, and has offered each to Co with a task and a note on it.
fn Theft.pile_up(self, posts: Int) {
  for count in 0..posts {
    id = add_post(@center.admin, @center.kitchen, "Post {count}")
    @mal.send(Server.staffing.take_post(id))
    @mal.send(Server.work.add_note(add_task(@mal, id, "Work"), "Done soon"))
    offer_to(@mal, id, id_of(@co, "Co"))
  }
}

// How much the page is sent when it opens People.
fn bytes_for_people(client: TestClient) -> Int {
  tab = client.open_tab("/account")
  earlier = tab.received_text().size
  tab.visit("/people")
  received = tab.received_text().size - earlier
  tab.close()
  received
}

test "what People needs doesn't grow with anyone's posts, offers or tasks"
    with scenarios, test_tabs {
  play(() => {
    theft = Theft()
    theft.mal.send(Server.staffing.take_post(theft.center.kitchen))
    offer_to(theft.mal, theft.center.kitchen, id_of(theft.co, "Co"))
    at_first = bytes_for_people(theft.co)
    theft.pile_up(each(1, 20))
    expect bytes_for_people(theft.co) == at_first
  })
}

test "nor does it grow with anyone's invitations, once there's a page of people"
    with scenarios, test_tabs {
  play(() => {
    (Theft { co, .. }, thief, more) = (Theft(), joined("Thief", :admin), each(1, 60))
    var at_first = 0
    for count in 100..130 + more {
      if count == 130 { at_first = bytes_for_people(co) }
      thief.send(Server.people.invite("Zed {count}", "{count}@example.com", :responder))
    }

    expect bytes_for_people(co) == at_first
  })
}
