import calls { Edit }
import tasks
import test_tabs { BrowserTab, css, open_tab }
import server/scenarios { TestClient, anonymous, checkpoint, kill, start }
import ./helpers {
  Center, add_arrival_duty, add_post, add_task, answerers, everyone, id_of, joined, joined_with_id,
  last_logged, mailed_code, my_tasks, offer_to, open_center, signed_in, waiting_terms, whole_log,
}
import ./main { play }
import ./people
import ./reset
import ./staffing
import ./offers
import ./board
import ./work

test "an admin invites someone as staff, demotes them, and disables them"
    with scenarios, test_tabs {
  play(() => {
    (office, since) = (signed_in("admin").open_tab("/account"), checkpoint())
    office.click("People")
    office.type("Their name", "ann")
    office.type("Their email", "ann@example.com")
    office.type("Their role", "coordinator")
    office.click("Invite")
    anonymous().send(Server.reset.set_password(mailed_code("ann", since), "a-password"))

    ann = signed_in("ann")
    expect everyone(ann).size == 2
    office.click("Change ann@example.com")
    office.click("Make responder")
    expect everyone(ann) fails e and e.kind is :forbidden
    office.click("Change ann@example.com")
    office.click("Disable")
    office.click("Disable ann")
    expect everyone(ann) fails e and e.kind is :signed_out
  })
}

test "staff can't give a role, or change their equals or an admin" with scenarios {
  play(() => {
    (ann, _) = (joined("ann", :coordinator), joined("bo", :coordinator))
    inviting = Server.people.invite("cy", "cy@example.com", :coordinator)
    expect ann.send(inviting) fails e and e.kind is :forbidden
    for person in everyone(ann) {
      expect ann.send(Server.people.disable(person.id, false)) fails e and e.kind is :forbidden
    }
  })
}

test "an admin can disable another, even the first, but not themselves" with scenarios {
  play(() => {
    ((ann, ann_id), first) = (joined_with_id("ann", :admin), signed_in("admin"))
    ann.send(Server.people.disable(id_of(ann, "admin"), false))
    expect everyone(first) fails e and e.kind is :signed_out
    expect ann.send(Server.people.disable(ann_id, false)) fails e and e.kind is :forbidden
  })
}

test "disabling a relief withdraws their offer" with scenarios {
  play(() => {
    (center, ann, (_, bo_id)) = (open_center(), joined("Ann"), joined_with_id("Bo"))
    ann.send(Server.staffing.take_post(center.shelter))
    offer_to(ann, center.shelter, bo_id)
    center.admin.send(Server.people.disable(bo_id, false))
    expect last_logged(ann) == "Admin withdrew the offer of Shelter Lead"
    expect ann.send(Server.offers.reliefs()).map(relief => relief.name) == ["Admin", "Ann"]
    expect offer_to(ann, center.shelter, bo_id) fails e
      and e.message.starts_with("That person can't sign in")
  })
}

test "someone who is disabled as they take or accept a post is never left holding it"
    with scenarios {
  play(() => {
    (center, (ann, ann_id)) = (open_center(), joined_with_id("Ann"))
    offer_to(center.admin, "top", ann_id)
    (seen, is_accepting, arriver) = (waiting_terms(ann), each(false, true), each(0, 1))
    accepts_top = each(false, true)
    replies = tasks.map_index(2, i => if i != arriver {
      center.admin.post_call(Server.people.disable(ann_id, accepts_top))
    } else if is_accepting {
      ann.post_call(Server.handovers.accept(seen))
    } else {
      ann.post_call(Server.staffing.take_post(center.shelter))
    })

    has_arrived = whole_log(center.admin).any(sentence => sentence.starts_with("Ann "))
    is_refused = has_arrived and is_accepting and not accepts_top
    expect replies[arriver].status() == if has_arrived { 200 } else { 401 }
    expect replies[1 - arriver].status() == if is_refused { 400 } else { 200 }
    expect holders(center.admin) == [if is_refused { "Ann" } else { "Admin" }, "", "", "", ""]
    expect is_signed_out(ann) == not is_refused
  })
}

test "a holder's account can't be removed as if it were an invitation" with scenarios {
  play(() => {
    (center, (ann, ann_id)) = (open_center(), joined_with_id("Ann"))
    ann.send(Server.staffing.take_post(center.shelter))
    expect center.admin.send(Server.people.withdraw(ann_id)) fails e and e.kind is :invalid
    expect answerers(ann)[2] == "Ann"
  })
}

test "people choose their own names, but not each other's" with scenarios, test_tabs {
  play(() => {
    (center, _) = (open_center(), joined("Ann"))
    tab = center.admin.open_tab("/account")
    tab.type("Your name, as others see it", "ann")
    tab.click("Change name")
    expect tab.is_visible("Someone else has that name. Add an initial or a department.")
    tab.type("Your name, as others see it", "Dana")
    tab.click("Change name")
    expect answerers(center.admin)[0] == "Dana"
    expect last_logged(center.admin) == "Admin (now Dana) changed their name to Dana"
    expect center.admin.send(Server.people.invite("Dana", "d@example.com", :responder)) fails e
      and e.kind is :invalid
  })
}

test "nobody passes for someone else by a space or an unseen character in their name"
    with scenarios {
  play(() => {
    (bo, admin) = (joined("Bo"), signed_in("admin"))
    admin.send(Server.people.invite("Ann Lee", "ann@example.com", :responder))
    for name in ["Ann  Lee", "Ann\u{a0}Lee", "Ann Lee\u{200b}", "A\u{ad}nn Lee"] {
      expect bo.send(Server.account.rename(Edit.of("Bo", name))) fails e
        and e.message == "Someone else has that name. Add an initial or a department."
    }

    // The first is drawn from right to left, as "Ann Lee". The others are drawn as nothing.
    for name in ["\u{202e}eeL nnA", "\u{3164}", "\u{2800}"] {
      expect bo.send(Server.account.rename(Edit.of("Bo", name))) fails e
        and e.message == "That name has hidden characters. Type it again without them."
    }
  })
}

test "no new name contains “(now”, however that's written" with scenarios {
  play(() => {
    (bo, admin) = (joined("Bo"), signed_in("admin"))
    refusal = "A name can't contain “(now”, which is how the log marks a new name."
    for name in ["Fire Chief (now Ann)", "Fire Chief ( NOW Ann)", "Bo \u{ff08}n\u{200b}ow Ann)"] {
      expect bo.send(Server.account.rename(Edit.of("Bo", name))) fails e and e.message == refusal
      expect admin.send(Server.people.invite(name, "di@example.com", :responder)) fails e
        and e.message == refusal
    }

    expect whole_log(bo).is_empty() and everyone(admin).size == 2
    expect bo.send(Server.account.rename(Edit.of("Bo", "Bo (Fire)"))) == "Bo (Fire)"
    expect bo.send(Server.account.rename(Edit.of("Bo (Fire)", "Bo Nowak"))) == "Bo Nowak"
  })
}

test "each admin whom the settings add has a name of their own" with scenarios {
  play(() => {
    for name in ["second", "third"] {
      kill()
      start(["ADMIN_EMAIL={name}@example.com"])
    }

    expect signed_in("third").send(Server.offers.reliefs()).map(relief => relief.name)
      == ["Admin", "Admin 2", "Admin 3"]
  })
}

// There are more people than are read or kept at once, and they weren't invited in order.
test "People is searched, sorted and paged across everyone" with scenarios, test_tabs {
  play(() => {
    (admin, co) = (signed_in("admin"), joined("Co", :coordinator))
    for count in 0..230 {
      number = count * 7 % 230
      sender = if number % 2 == 0 { copy admin } else { copy co }
      sender.send(Server.people.invite("Zoé {number}", "{999 - number}@x.example", :responder))
    }

    for page in [2, 5, 10, 11] {
      found = admin.send(Server.people.list(Query { page }))
      first = min(page, 10) * 25 - 27
      expect found.total == 232
      expect found.rows.map(it => it.name)
        == List.filled_by(min(25, 230 - first), i => "Zoé {first + i}")
    }

    for (sort, expected) in [
      ("email", "Zoé 229, Zoé 228"), ("-role", "Admin, Co"),
      ("-invited_by,name", "Zoé 1, Zoé 3"),
    ] {
      expect admin.send(Server.people.list(Query { sort })).rows[..2].map(it => it.name).join(", ")
        == expected
    }

    (tab, emails) = (admin.open_tab("/people"), css("tbody .email"))
    expect tab.is_visible("1–25 of 232") and tab.texts(emails)[2] == "999@x.example"
    tab.click("Name")
    expect tab.texts(emails)[0] == "770@x.example"
    for (search, email) in [
      ("ZOE 117", "882@x.example"), ("coordinator", "co@example.com"), ("co@", "co@example.com"),
    ] {
      tab.type(css("input[type=search]"), search)
      scenarios.wait(2s)
      expect tab.texts(emails) == [email]
    }
  })
}

test "People keeps its search and its order through a reload" with scenarios, test_tabs {
  play(() => {
    (admin, _, _) = (open_center().admin, joined("Ann"), joined("Bo"))
    (tab, search) = (admin.open_tab("/people"), css("input[type=search]"))
    tab.type(search, "responder")
    scenarios.wait(2s)
    tab.click("Name")
    scenarios.wait(2s)
    tab.reload()
    expect tab.value(search) == "responder"
    expect tab.texts(css("tbody .email")) == ["bo@example.com", "ann@example.com"]
  })
}

// ## Shutting out a stolen account

type Theft { center: Center, co: TestClient, mal: TestClient, mal_id: Text }

fn Theft.new() -> Theft {
  (center, co, (mal, mal_id)) = (open_center(), joined("Co", :coordinator), joined_with_id("Mal"))
  Theft { center, co, mal, mal_id }
}

fn Theft.give_mal_the_top(self) {
  offer_to(@center.admin, "top", @mal_id)
  @mal.send(Server.handovers.accept(waiting_terms(@mal)))
}

fn choose_for_mal(tab: BrowserTab, item: Str) {
  tab.click("Change mal@example.com")
  tab.click(item)
}

// Who holds each post, in the chart's order.
fn holders(client: TestClient) -> List<Text> {
  client.send(Server.board.posts()).map(it => if it.tenure is none { "" } else { it.answerer.name })
}

fn is_signed_out(client: TestClient) -> Bool {
  client.post_call(Server.account.my_name()).status() == 401
}

test "disabling someone empties their posts, even one that they took after the page asked"
    with scenarios, test_tabs {
  play(() => {
    (Theft { center, co, mal, .. }, ann, (bo, bo_id)) =
      (Theft(), joined("Ann"), joined_with_id("Bo"))
    mal.send(Server.staffing.take_post(center.operations))
    mal.send(Server.staffing.take_post(center.kitchen))
    ann.send(Server.staffing.take_post(center.shelter))
    for i, id in [copy center.operations, copy center.kitchen, copy center.logistics] {
      _ = add_task(co, id, "Task {i + 1}")
    }

    offer_to(mal, center.operations, bo_id)
    (old_offer, tab) = (waiting_terms(bo), co.open_tab("/people"))
    choose_for_mal(tab, "Disable")
    expect tab.has_text(css("dialog"), "Operations and Kitchen will be left empty")
    mal.send(Server.staffing.take_post(center.logistics))
    tab.click("Disable Mal")

    expect is_signed_out(mal) and holders(co) == ["Admin", "", "Ann", "", ""]
    expect whole_log(co).reversed()[..3].sorted() == [
      "Co stood Mal down from Kitchen, which Ann now covers",
      "Co stood Mal down from Logistics, which Admin now covers",
      "Co stood Mal down from Operations, which Admin now covers",
    ]
    expect my_tasks(center.admin) == ["Task 1", "Task 3"] and my_tasks(ann) == ["Task 2"]
    expect bo.send(Server.offers.mine()).is_empty()
    expect bo.send(Server.handovers.accept(old_offer)) fails e and e.kind is :forbidden

    choose_for_mal(tab, "Enable")
    expect holders(signed_in("Mal")) == ["Admin", "", "Ann", "", ""]
  })
}

test "whoever disables the top post's holder accepts that post, with the tasks that it has by then"
    with scenarios, test_tabs {
  play(() => {
    (theft, (bo, bo_id)) = (Theft(), joined_with_id("Bo"))
    Theft { center, co, mal, .. } = theft
    _ = add_task(co, "top", "Task 1")
    theft.give_mal_the_top()
    tab = co.open_tab("/people")
    choose_for_mal(tab, "Disable")
    _ = add_task(mal, center.kitchen, "Task 2")
    offer_to(mal, "top", bo_id)
    scenarios.wait(5s)
    tab.click("Accept Duty Officer and disable Mal")

    expect is_signed_out(mal) and holders(co) == ["Co", "", "", "", ""]
    expect my_tasks(co) == ["Task 1", "Task 2"] and bo.send(Server.offers.mine()).is_empty()
    expect last_logged(co) == "Co took over Duty Officer from Mal"
  })
}

test "disabling logs the takeover, its arrival task, each stand-down and then each withdrawal"
    with scenarios {
  play(() => {
    (center, ann, (bo, bo_id)) = (open_center(), joined("Ann"), joined_with_id("Bo"))
    admin = center.admin
    offer_to(admin, "top", bo_id)
    bo.send(Server.handovers.accept(waiting_terms(bo)))
    bo.send(Server.staffing.take_post(center.kitchen))
    ann.send(Server.staffing.take_post(center.logistics))
    offer_to(ann, center.logistics, bo_id)
    _ = add_arrival_duty(admin, "top", "Call the mayor")

    earlier = whole_log(admin)
    admin.send(Server.people.disable(bo_id, true))
    expect whole_log(admin)
      == earlier + [
        "Admin took over Duty Officer from Bo",
        "#1 “Call the mayor” was raised for Duty Officer, as a standing duty",
        "Admin stood Bo down from Kitchen, which Admin now covers",
        "Admin withdrew the offer of Logistics",
      ]
    expect holders(admin) == ["Admin", "", "", "", "Ann"] and my_tasks(admin) == ["Call the mayor"]
  })
}

test "nothing changes if someone has come to hold the top post since the page asked"
    with scenarios, test_tabs {
  play(() => {
    theft = Theft()
    Theft { center, co, mal, .. } = theft
    mal.send(Server.staffing.take_post(center.operations))
    tab = co.open_tab("/people")
    choose_for_mal(tab, "Disable")
    expect tab.has_text(css("dialog"), "Operations will be left empty")
    theft.give_mal_the_top()
    scenarios.wait(5s)
    expect not tab.has_text(css("dialog"), "Duty Officer")
    log = whole_log(co)
    tab.click("Disable Mal")

    expect tab.has_text(css("body"), "Mal holds Duty Officer, so nothing was changed.")
    expect holders(signed_in("Mal")) == ["Mal", "Mal", "", "", ""] and not is_signed_out(mal)
    expect whole_log(co) == log

    choose_for_mal(tab, "Disable")
    tab.click("Accept Duty Officer and disable Mal")
    expect holders(co) == ["Co", "", "", "", ""]
    expect last_logged(co) == "Co stood Mal down from Operations, which Co now covers"
  })
}

test "holding a post doesn't change who may disable whom" with scenarios {
  play(() => {
    (Theft { center, co, mal, mal_id }, ann) = (Theft(), joined("Ann"))
    mal.send(Server.staffing.take_post(center.operations))
    log = whole_log(co)
    for (client, id) in [(copy co, id_of(co, "admin")), (ann, mal_id)] {
      expect client.send(Server.people.disable(id, true)) fails e and e.kind is :forbidden
      expect holders(co) == ["Admin", "Mal", "", "", ""] and whole_log(co) == log
    }
  })
}

test "nobody is disabled, or given the top post, if the question is declined"
    with scenarios, test_tabs {
  play(() => {
    theft = Theft()
    theft.give_mal_the_top()
    tab = theft.co.open_tab("/people")
    choose_for_mal(tab, "Disable")
    if each(false, true) { tab.click("Cancel") } else { tab.press("escape") }
    expect holders(theft.mal) == ["Mal", "", "", "", ""]
  })
}

test "the top post stays with whoever it was handed to after the page asked" with scenarios {
  play(() => {
    (theft, (bo, bo_id)) = (Theft(), joined_with_id("Bo"))
    theft.give_mal_the_top()
    offer_to(theft.mal, "top", bo_id)
    bo.send(Server.handovers.accept(waiting_terms(bo)))
    theft.co.send(Server.people.disable(theft.mal_id, true))
    expect is_signed_out(theft.mal) and holders(bo) == ["Bo", "", "", "", ""]
  })
}

test "if two admins disable each other at once, the one who is left holds the top post"
    with scenarios {
  play(() => {
    (first, (mal, mal_id)) = (open_center().admin, joined_with_id("Mal", :admin))
    (admins, targets, lead) = ([copy first, mal], [mal_id, id_of(first, "admin")], each(0, 1))
    replies = tasks.map_index(2, i => {
      who = (i + lead) % 2
      admins[who].post_call(Server.people.disable(targets[who], true))
    })

    expect replies.map(reply => reply.status()).sorted() == [200, 401]
    left = if is_signed_out(first) { 1 } else { 0 }
    expect holders(admins[left]) == [["Admin", "Mal"][left], "", "", "", ""]
  })
}

test "disabling happens whole and once, even if the server crashes or its disk fails"
    with scenarios {
  set_time_limit(2m)
  play(() => {
    theft = Theft()
    Theft { center, co, mal, mal_id } = theft
    theft.give_mal_the_top()
    mal.send(Server.staffing.take_post(center.kitchen))
    log = whole_log(co)

    (disabling, same_call) =
      (Server.people.disable(mal_id, true), co.with_header("idempotency-key", "k1"))
    _ = simulate(() => same_call.post_call(disabling))
    expect holders(co)
      == if is_signed_out(mal) { ["Co", "", "", "", ""] } else { ["Mal", "", "", "Mal", ""] }

    same_call.send(disabling)
    expect whole_log(co)
      == log + [
        "Co took over Duty Officer from Mal",
        "Co stood Mal down from Kitchen, which Co now covers",
      ]
  })
}

// A list of offers can take longer than a request may, if there are thousands.
test "someone can be disabled while the list of offers can't be fetched" with scenarios, test_tabs {
  play(() => {
    Theft { center, co, mal, .. } = Theft()
    mal.send(Server.staffing.take_post(center.kitchen))
    offer_to(mal, center.kitchen, id_of(co, "Co"))
    tab = co.open_tab("/account")
    tab.set_network(:lost_request(1_000), only: "/_calls/offers/mine", optional: true)
    tab.visit("/people")
    choose_for_mal(tab, "Disable")
    tab.click("Disable Mal")
    expect is_signed_out(mal)
  })
}

// Mal holds this many new posts, and has offered each to Co with a task and a note on it.
fn Theft.pile_up(self, posts: Int) {
  for count in 0..posts {
    id = add_post(@center.admin, @center.kitchen, "Post {count}")
    @mal.send(Server.staffing.take_post(id))
    @mal.send(Server.work.add_note(add_task(@mal, id, "Work"), "Done soon"))
    offer_to(@mal, id, id_of(@co, "Co"))
  }
}

// How much the page is sent when it opens People.
fn bytes_for_people(client: TestClient) -> Int {
  tab = client.open_tab("/account")
  earlier = tab.received_text().size
  tab.visit("/people")
  received = tab.received_text().size - earlier
  tab.close()
  received
}

test "what People needs doesn't grow with anyone's posts, offers or tasks"
    with scenarios, test_tabs {
  play(() => {
    theft = Theft()
    theft.mal.send(Server.staffing.take_post(theft.center.kitchen))
    offer_to(theft.mal, theft.center.kitchen, id_of(theft.co, "Co"))
    at_first = bytes_for_people(theft.co)
    theft.pile_up(each(1, 20))
    expect bytes_for_people(theft.co) == at_first
  })
}

test "nor does it grow with anyone's invitations, once there's a page of people"
    with scenarios, test_tabs {
  play(() => {
    (Theft { co, .. }, thief, more) = (Theft(), joined("Thief", :admin), each(1, 60))
    var at_first = 0
    for count in 100..130 + more {
      if count == 130 { at_first = bytes_for_people(co) }
      thief.send(Server.people.invite("Zed {count}", "{count}@example.com", :responder))
    }

    expect bytes_for_people(co) == at_first
  })
}
