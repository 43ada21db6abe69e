import json
import test_tabs { css }
import server/scenarios { TestClient }
import ./board { PostName }
import ./chart
import ./helpers {
  add_arrival_duty, add_headcount, at, duties_of, first_duty, headcount, joined, joined_with_id,
  last_logged, my_tasks, offer_to, open_center, wait_until,
}
import ./main { play }
import ./staffing
import ./post_page

fn titles(client: TestClient, post_id: Str) -> List<Text> {
  duties_of(client, post_id).map(duty => Text(duty.version.details.title))
}

test "a coordinator adds, edits, pauses, resumes and removes a duty, and each is logged once"
    with scenarios {
  play(() => {
    (center, co) = (open_center(), joined("Co", :coordinator))
    id = add_headcount(co, center.shelter)
    beds = DutyDetails { ..headcount, title: "Bed count" }
    _ = co.send(Server.standing_duties.update(id, Edit.of(headcount, beds), none))
    _ = co.send(Server.standing_duties.update(id, Edit.of(beds, beds), none))
    expect duties_of(co, center.shelter)[0].next_round == at(10)
    _ = co.send(Server.standing_duties.update(id, Edit.of(beds, beds), at(9, 30)))
    expect duties_of(co, center.shelter)[0].next_round == at(9, 30)
    for is_paused in [true, true, false] {
      co.send(Server.standing_duties.set_paused(first_duty(co, center.shelter), is_paused))
    }

    co.send(Server.standing_duties.remove(first_duty(co, center.shelter)))
    expect titles(co, center.shelter).is_empty()
    expect co.send(Server.post_page.get(center.shelter)).history.map(it => "{it.name} {it.deed}")
      == [
        "Co removed Shelter Lead's standing duty “Bed count”",
        "Co resumed Shelter Lead's standing duty “Bed count”",
        "Co paused Shelter Lead's standing duty “Bed count”",
        "Co edited Shelter Lead's standing duty “Bed count”",
        "Co edited Shelter Lead's standing duty “Headcount”, and renamed it “Bed count”",
        "Co gave Shelter Lead the standing duty “Headcount”",
        "Admin added Shelter Lead under Operations",
      ]
  })
}

test "not even its holder changes a post's duties" with scenarios {
  play(() => {
    (center, ann) = (open_center(), joined("Ann"))
    id = add_headcount(center.admin, center.shelter)
    ann.send(Server.staffing.take_post(center.shelter))
    (seen, listed) = (first_duty(ann, center.shelter), duties_of(ann, center.shelter))
    editing = Server.standing_duties.update(id, Edit.of(headcount, headcount), at(11))
    expect add_arrival_duty(ann, center.shelter, "Rest") fails e and e.kind is :forbidden
    expect ann.send(editing) fails e and e.kind is :forbidden
    expect ann.send(Server.standing_duties.set_paused(seen, true)) fails e and e.kind is :forbidden
    expect ann.send(Server.standing_duties.remove(seen)) fails e and e.kind is :forbidden
    expect duties_of(ann, center.shelter) == listed and last_logged(ann) == "Ann took Shelter Lead"
  })
}

test "an interval is 5 to 1,440 minutes, and the minutes allowed are 1 to 1,440" with scenarios {
  play(() => {
    admin = open_center().admin
    for (interval, allowed, is_valid) in [
      (4, 30, false), (1_441, 30, false), (120, 0, false), (120, 1_441, false), (5, 1_440, true),
      (1_440, 1, true),
    ] {
      details = json.fill_raw(
        `{"title": "Count", "kind": {"repeating": ?}, "minutes_allowed": ?}`,
        interval,
        allowed,
      )
      body = json.fill(`{"post_id": "top", "details": ?, "next_round": ?}`, details, at(10))
      expect admin.post("/_calls/standing_duties/add", body).status()
        == if is_valid { 200 } else { 400 }
    }

    expect duties_of(admin, "top").map(duty => duty.version.details.kind)
      == [:repeating(5), :repeating(1_440)]
  })
}

test "a duty needs a post and keeps its kind, and only a repeating one has a next round"
    with scenarios {
  play(() => {
    admin = open_center().admin
    expect add_headcount(admin, "nowhere") fails e and e.kind is :not_found
    radio = DutyDetails { title: "Radio", kind: :on_arrival }
    (count_id, radio_id) = (add_headcount(admin, "top"), add_arrival_duty(admin, "top", "Radio"))
    listed = duties_of(admin, "top")

    expect admin.send(Server.standing_duties.add("top", headcount, none)) fails e
      and e.message == "Say when its next round is."
    for (id, details, next_round, refusal) in [
      (copy count_id, copy headcount, at(8, 59), "That time has already passed."),
      (copy radio_id, copy radio, at(10), "An arrival duty has no rounds."),
    ] {
      expect admin.send(Server.standing_duties.add("top", details, next_round)) fails e
        and e.message == refusal
      expect admin.send(
        Server.standing_duties.update(id, Edit.of(details, details), next_round)
      ) fails e and e.message == refusal
    }

    for (id, change) in [
      (count_id, Edit.of(headcount, radio)),
      (radio_id, Edit.of(radio, headcount)),
    ] {
      expect admin.send(Server.standing_duties.update(id, change, none)) fails e
        and e.message.starts_with("A standing duty's kind can't be changed.")
    }

    expect duties_of(admin, "top") == listed
  })
}

test "a duty isn't changed from a screen that's behind" with scenarios {
  play(() => {
    admin = open_center().admin
    id = add_headcount(admin, "top")
    seen = first_duty(admin, "top")
    editing = Server.standing_duties.update(
      id,
      Edit.of(headcount, DutyDetails { ..headcount, title: "Beds" }),
      none,
    )
    _ = admin.send(
      Server.standing_duties.update(
        id,
        Edit.of(headcount, DutyDetails { ..headcount, priority: :urgent }),
        none,
      )
    )
    expect admin.send(editing) fails e and e.code == "changed_elsewhere"
    expect admin.send(Server.standing_duties.set_paused(seen, true)) fails e
      and e.code == "changed_elsewhere"
    expect admin.send(Server.standing_duties.remove(seen)) fails e and e.code == "changed_elsewhere"
    admin.send(Server.standing_duties.remove(first_duty(admin, "top")))
    expect admin.send(editing) fails e and e.message == "That standing duty has been removed."
  })
}

test "a 501st duty is refused, on any post, until one has been removed" with scenarios {
  set_time_limit(2m)
  play(() => {
    center = open_center()
    admin = center.admin
    for count in 0..500 { _ = add_arrival_duty(admin, center.kitchen, "Check {count}") }
    expect add_headcount(admin, center.shelter) fails e
      and e.message == "The center has room for 500 standing duties. One has to be removed first."
    admin.send(Server.standing_duties.remove(first_duty(admin, center.kitchen)))
    expect add_headcount(admin, center.shelter) succeeds
  })
}

test "a removed post's repeating duties pass up as they are, and its arrival duties go"
    with scenarios {
  play(() => {
    center = open_center()
    admin = center.admin
    _ = add_headcount(admin, center.shelter)
    admin.send(Server.standing_duties.set_paused(first_duty(admin, center.shelter), true))
    listed = duties_of(admin, center.shelter)
    _ = add_arrival_duty(admin, center.shelter, "Check the radio")
    _ = add_arrival_duty(admin, center.kitchen, "Check the gas")
    admin.send(Server.chart.remove(Seen.of(PostName { id: center.shelter, title: "Shelter Lead" })))
    expect duties_of(admin, center.operations) == listed
    expect titles(admin, center.kitchen) == ["Check the gas"]
  })
}

// ## On the page

test "a coordinator adds a duty of each kind, which everyone then sees" with scenarios, test_tabs {
  play(() => {
    (center, ann) = (open_center(), joined("Ann"))
    tab = center.admin.open_tab("/posts/{center.shelter}")
    expect tab.is_visible("This post has none.")
    tab.click("New standing duty")
    tab.type("What has to be done", "Headcount")
    tab.type("When it's raised", "repeating")
    tab.type("Priority", "high")
    for (round, interval, allowed, refusal) in [
      ("10:00", "4", "30", "Enter an interval of 5 to 1,440 minutes."),
      ("10:00", "120", "0", "Allow from 1 to 1,440 minutes."),
      ("08:59", "120", "30", "That time has already passed."),
    ] {
      tab.type("Next round", "2027-03-01T{round}")
      tab.type("Interval, in minutes", interval)
      tab.type("Minutes allowed (optional)", allowed)
      tab.click("Add duty")
      expect tab.is_visible(refusal)
    }

    tab.type("Next round", "2027-03-01T10:00")
    tab.click("Add duty")
    tab.click("New standing duty")
    tab.type("What has to be done", "Check the radio")
    tab.type("Details (optional)", "Use channel 4.")
    tab.click("Add duty")
    expect duties_of(ann, center.shelter).map(duty => duty.version.details) == [
      headcount,
      DutyDetails { title: "Check the radio", kind: :on_arrival, description: "Use channel 4." },
    ]

    wait_until(at(9, 59))
    seen = ann.open_tab("/posts/{center.shelter}")
    expect seen.texts(css(".duty-title")) == ["Headcount", "Check the radio"]
    expect seen.texts(css(".schedule")) == [
      "Every 120 minutes, with 30 minutes allowed. The next round is at 10:00 AM.",
      "On arrival.",
    ]
    expect seen.texts(css(".duties .badge")) == ["High"] and seen.is_visible("Use channel 4.")
    expect seen.texts(css("main button")) == ["New task", "Take this post"]
  })
}

test "a coordinator edits a duty while a round comes, and then moves, pauses, resumes and removes it"
    with scenarios, test_tabs {
  play(() => {
    admin = open_center().admin
    _ = add_headcount(admin, "top")
    wait_until(at(9, 59))
    tab = admin.open_tab("/posts/top")
    tab.click("Change Headcount")
    tab.click("Edit")
    tab.type("What has to be done", "Bed count")
    tab.type("Interval, in minutes", "60")
    tab.type("Minutes allowed (optional)", "")
    wait_until(at(10, 1))
    tab.click("Save")
    expect tab.texts(css(".schedule")) == ["Every 60 minutes. The next round is at 12:00 PM."]

    tab.click("Change Bed count")
    tab.click("Edit")
    tab.type("Move the next round (optional)", "2027-03-01T10:05")
    tab.click("Save")
    tab.click("Change Bed count")
    tab.click("Pause")
    wait_until(at(10, 6))
    expect tab.is_visible("Paused")
    expect tab.texts(css(".schedule"))
      == ["Every 60 minutes. If resumed, its next round is at 11:05 AM."]
    tab.click("Change Bed count")
    tab.click("Resume")
    expect tab.texts(css(".schedule")) == ["Every 60 minutes. The next round is at 11:05 AM."]

    tab.click("Change Bed count")
    tab.click("Remove the duty")
    tab.click("Remove")
    expect tab.is_visible("This post has none.") and my_tasks(admin) == ["Headcount"]
  })
}

test "an offer lists its own post's duties, and not those of a post that it covers"
    with scenarios, test_tabs {
  play(() => {
    (center, ann, (bo, bo_id)) = (open_center(), joined("Ann"), joined_with_id("Bo"))
    _ = add_arrival_duty(center.admin, center.shelter, "Check the radio", minutes_allowed: 10)
    _ = add_arrival_duty(center.admin, center.shelter, "Walk the building")
    _ = add_arrival_duty(center.admin, center.kitchen, "Check the gas")
    ann.send(Server.staffing.take_post(center.shelter))
    offer_to(ann, center.shelter, bo_id)
    tab = bo.open_tab("/")
    expect tab.texts(css(".offer .duty-title")) == ["Check the radio", "Walk the building"]
    expect tab.texts(css(".offer .schedule"))
      == ["On arrival, with 10 minutes allowed.", "On arrival."]
  })
}
