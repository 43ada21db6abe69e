import tasks
import test_tabs { css }
import server/scenarios { becomes_true }
import ./helpers { add_post, answerers, joined, last_logged, open_center, tenure }
import ./main { play }
import ./post { top_id }
import ./chart

test "an empty post's duties go to the nearest filled post above it" with scenarios {
  play(() => {
    (center, ann, bo) = (open_center(), joined("Ann"), joined("Bo"))
    ann.send(Server.staffing.take_post(center.operations))
    expect answerers(ann) == ["Admin", "Ann", "Ann", "Ann", "Admin"]
    bo.send(Server.staffing.take_post(center.shelter))
    expect answerers(ann) == ["Admin", "Ann", "Bo", "Bo", "Admin"]
    ann.send(Server.staffing.vacate(tenure(ann, center.operations), none))
    expect answerers(ann) == ["Admin", "Admin", "Bo", "Bo", "Admin"]
    expect last_logged(ann) == "Ann stepped down from Operations, which Admin now covers"
    center.admin.send(Server.chart.move(center.logistics, center.kitchen, none))
    expect answerers(ann) == ["Admin", "Admin", "Bo", "Bo", "Bo"]
  })
}

test "of four people who take a post at once, one gets it" with scenarios {
  play(() => {
    center = open_center()
    names = ["Ann", "Bo", "Cy", "Di"]
    crew = names.map(name => joined(name))
    replies = tasks.map_index(4, i => crew[i].post_call(Server.staffing.take_post(center.shelter)))
    expect replies.count(reply => reply.status() < 300) == 1
    winner = names[replies.find_where(reply => reply.status() < 300) else never]
    expect answerers(center.admin)[2] == winner
    expect replies.count(reply => reply.contains("{winner} already holds Shelter Lead.")) == 3
  })
}

test "the top post can't be left empty" with scenarios {
  play(() => {
    admin = open_center().admin
    expect admin.send(Server.staffing.vacate(tenure(admin, top_id), none)) fails e
      and e.message
        == "Duty Officer is the top post, so it can't be left empty. Offer it to a relief."
  })
}

test "only a coordinator stands someone down, and only the holder whom they saw" with scenarios {
  play(() => {
    (center, ann, bo) = (open_center(), joined("Ann"), joined("Bo"))
    ann.send(Server.staffing.take_post(center.shelter))
    standing_ann_down = Server.staffing.vacate(tenure(bo, center.shelter), none)
    expect bo.send(standing_ann_down) fails e and e.kind is :forbidden
    center.admin.send(standing_ann_down)
    expect last_logged(bo) == "Admin stood Ann down from Shelter Lead, which Admin now covers"

    bo.send(Server.staffing.take_post(center.shelter))
    expect center.admin.send(standing_ann_down) fails e and e.code == "changed_elsewhere"
  })
}

test "a post that's held can't be removed" with scenarios {
  play(() => {
    center = open_center()
    joined("Ann").send(Server.staffing.take_post(center.kitchen))
    removing = Server.chart.remove(Seen.of(board.PostName { id: center.kitchen, title: "Kitchen" }))
    expect center.admin.send(removing) fails e
      and e.message == "Ann holds Kitchen. Only an empty post can be removed."
  })
}

test "the chart shows who holds or covers each post, as people take them"
    with scenarios, test_tabs {
  play(() => {
    center = open_center()
    (ann, bo) = (joined("Ann").open_tab("/chart"), joined("Bo").open_tab("/chart"))
    ann.click("Take Shelter Lead")
    expect ann.texts(css(".who .name"))
      == ["Admin", "Admin covers this", "Ann (you)", "You cover this", "Admin covers this"]
    expect becomes_true(5s, () => bo.is_visible("2 of 5 posts filled, 0 open tasks"))
    expect bo.is_visible("Ann covers this") and not bo.is_visible("Take Shelter Lead")
    expect bo.texts(css(".sections > li > .box .title")) == ["Operations", "Logistics"]
    expect bo.texts(css(".units .units .title")) == ["Kitchen"]
    expect not bo.is_visible("Edit the chart")
      and center.admin.open_tab("/chart").is_visible("Edit the chart")
  })
}

test "the chart shows every post, even if each is under the last" with scenarios, test_tabs {
  set_time_limit(2m)
  play(() => {
    center = open_center()
    var id = copy center.kitchen
    for level in 4..200 { id = add_post(center.admin, id, "Level {level}") }
    tab = center.admin.open_tab("/chart")
    titles = tab.texts(css(".box .title"))
    expect titles.size == 201 and titles[199..] == ["Level 199", "Logistics"]
    expect tab.is_visible("Under Level 198")

    // A post that's past the deepest level that's indented can leave the chart that's on screen.
    center.admin.send(Server.chart.remove(Seen.of(board.PostName { id, title: "Level 199" })))
    expect becomes_true(5s, () => tab.count(css(".box")) == 200)
  })
}
