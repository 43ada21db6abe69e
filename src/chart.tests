import test_tabs { css }
import server/scenarios { TestClient, becomes_true }
import ./helpers {
  Center, add_post, add_task, joined, last_logged, open_center, signed_in, whole_log,
}
import ./main { play }

// The chart, with a dash for each level that a post is below the top.
fn drawn(client: TestClient) -> List<Text> {
  client.send(Server.board.posts()).map(post => "{"-".repeat(post.depth)}{post.title}")
}

test "whoever opens the center holds its top post" with scenarios, test_tabs {
  play(() => {
    (ann, admin) = (joined("Ann").open_tab("/"), signed_in("admin").open_tab("/"))
    expect ann.is_visible("The center isn't open yet")
    admin.click("Open the center")
    expect becomes_true(5s, () => ann.texts(css(".in-charge")) == ["Duty Officer: Admin"])
  })
}

test "only a coordinator opens the center, and only once" with scenarios {
  play(() => {
    opening = Server.chart.open_center("Duty Officer")
    expect joined("Ann").send(opening) fails e and e.kind is :forbidden
    signed_in("admin").send(opening)
    expect signed_in("admin").send(opening) fails e and e.message == "The center is already open."
  })
}

test "a post moves with all that's under it, to the place that was asked for" with scenarios {
  play(() => {
    center = open_center()
    admin = center.admin
    _ = add_post(admin, center.logistics, "Fuel")
    admin.send(Server.chart.move(center.shelter, center.logistics, none))
    expect last_logged(admin) == "Admin moved Shelter Lead under Logistics"
    admin.send(Server.chart.move(center.logistics, top_id, center.operations))
    expect drawn(admin)
      == ["Duty Officer", "-Logistics", "--Fuel", "--Shelter Lead", "---Kitchen", "-Operations"]
  })
}

test "no move makes a loop, or puts a post above the top one" with scenarios {
  play(() => {
    center = open_center()
    for parent_id in [center.operations, center.kitchen] {
      expect center.admin.send(Server.chart.move(center.operations, parent_id, none)) fails e
        and e.message == "Operations can't report to itself, or to a post that's under it."
    }

    expect center.admin.send(Server.chart.move(top_id, center.logistics, none)) fails e
      and e.message == "The top post stays at the top."
  })
}

test "removing a post leaves those under it on the chart" with scenarios {
  play(() => {
    center = open_center()
    admin = center.admin
    admin.send(Server.chart.remove(Seen.of(PostName {
      id: center.operations,
      title: "Operations",
    })))

    expect drawn(admin) == ["Duty Officer", "-Logistics", "-Shelter Lead", "--Kitchen"]
    expect admin.send(Server.chart.add(center.operations, PostDetails { title: "Roads" })) fails e
      and e.message == "That post is no longer on the chart."
    expect admin.send(Server.chart.remove(Seen.of(PostName {
      id: top_id,
      title: "Duty Officer",
    }))) fails e and e.message == "The top post can't be removed."
  })
}

test "a reordering isn't logged, and a save or a removal is logged once" with scenarios {
  play(() => {
    Center { admin, operations, shelter, kitchen, logistics } = open_center()
    earlier = whole_log(admin)
    admin.send(Server.chart.move(logistics, top_id, operations))
    described = PostDetails { title: "Kitchen", purpose: "Feeds the shelter." }
    _ = admin.send(
      Server.chart.update(kitchen, Edit.of(PostDetails { title: "Kitchen" }, described))
    )
    renamed = PostDetails { title: "Canteen", purpose: "Feeds everyone." }
    _ = admin.send(Server.chart.update(kitchen, Edit.of(described, renamed)))
    admin.send(Server.chart.remove(Seen.of(PostName { id: shelter, title: "Shelter Lead" })))

    expect whole_log(admin)
      == earlier + [
        "Admin changed what Kitchen is for",
        "Admin renamed Kitchen to Canteen",
        "Admin removed Shelter Lead",
      ]
    expect drawn(admin) == ["Duty Officer", "-Logistics", "-Operations", "--Canteen"]
  })
}

test "no two posts have the same title" with scenarios {
  play(() => {
    center = open_center()
    refusal = "Another post already has that title."
    expect add_post(center.admin, top_id, "shelter lead ") fails e and e.message == refusal
    renaming = Edit.of(PostDetails { title: "Kitchen" }, PostDetails { title: "Logistics" })
    expect center.admin.send(Server.chart.update(center.kitchen, renaming)) fails e
      and e.message == refusal
  })
}

test "a space or an unseen character doesn't make a new title" with scenarios {
  play(() => {
    admin = open_center().admin
    for title in ["Shelter  Lead", "Shelter\u{a0}Lead", "Shelter Lead\u{200b}"] {
      expect add_post(admin, top_id, title) fails e
        and e.message == "Another post already has that title."
    }

    for title in ["\u{202e}nehctiK", "\u{3164}"] {
      expect add_post(admin, top_id, title) fails e
        and e.message == "That title has hidden characters. Type it again without them."
    }
  })
}

// ## Through the editor

fn tree_row(title: Str) -> Text { css("[role=treeitem]", text: title) }

test "a coordinator adds a post, renames it, moves it and removes it" with scenarios, test_tabs {
  play(() => {
    admin = open_center().admin
    tab = admin.open_tab("/chart/edit")
    tab.click(tree_row("Logistics"))
    tab.type("New post under Logistics", "Feul")
    tab.click("Add post")
    tab.click(tree_row("Feul"))
    tab.type("Title", "Fuel")
    tab.click("Save")
    expect last_logged(admin) == "Admin renamed Feul to Fuel"
    expect drawn(admin)[4..] == ["-Logistics", "--Fuel"]

    tab.press_in(css("[role=tree]"), "alt+shift+arrowleft")
    expect drawn(admin)[4..] == ["-Logistics", "-Fuel"]

    tab.click("Remove this post")
    expect tab.has_text(
      css("dialog"),
      "its repeating duties and the posts under it pass to the post above",
    ) and tab.has_text(css("dialog"), "its arrival duties are deleted")
    tab.click("Remove")
    expect tab.texts(css("[role=treeitem]"))
      == ["Duty Officer", "Operations", "Shelter Lead", "Kitchen", "Logistics"]
  })
}

test "a responder can't open the editor" with scenarios, test_tabs {
  play(() => {
    _ = open_center()
    tab = joined("Ann").open_tab("/chart/edit")
    expect tab.count(css("[role=tree]")) == 0 and tab.is_visible("Go to my duties")
  })
}

test "every screen that shows posts opens on the deepest chart, the widest and one between"
    with scenarios, test_tabs {
  set_time_limit(5m)
  play(() => {
    admin = signed_in("admin")
    admin.send(Server.chart.open_center("Duty Officer"))
    (fan_out, count) = (each(1, 3, 200), 200)
    var ids: List<Text> = [top_id]
    for i in 0..count { ids.push(add_post(admin, ids[i / fan_out], "Post {i}")) }
    _ = add_task(admin, ids[count], "Cook")

    tab = admin.open_tab("/")
    expect tab.texts(css(".task-title")) == ["Cook"]
    tab.click("New task")
    expect tab.count(css("option")) == count + 1 + 3  // The posts and the priorities.
    tab.visit("/tasks/1")
    expect tab.texts(css(".route a")).last() == "Duty Officer"
    tab.visit("/posts/{ids[count]}")
    expect tab.is_visible("You cover it.")
    tab.visit("/chart/edit?selected={ids[count]}")
    expect tab.is_visible("New post under Post 199")
    tab.visit("/chart")
    expect tab.texts(css(".box .title"))
      == admin.send(Server.board.posts()).map(post => Text(post.title))
  })
}
