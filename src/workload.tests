import calls { Edit }
import test_tabs { BrowserTab, css }
import server/scenarios { TestClient, becomes_true }
import ./helpers { add_task, at, joined, open_center, version, wait_until }
import ./main { play }
import ./staffing
import ./task { TaskDetails }
import ./work

fn heaviest(client: TestClient) -> List<Text> {
  client.send(Server.workload.loads())
    .filter(load => load.is_heaviest)
    .map(load => load.person.name)
}

test "nobody is highlighted while there's no work, and a tie highlights both" with scenarios {
  play(() => {
    (center, ann) = (open_center(), joined("Ann"))
    ann.send(Server.staffing.take_post(center.shelter))
    expect heaviest(ann).is_empty()
    _ = add_task(ann, center.kitchen, "Cook")
    expect heaviest(ann) == ["Ann"]
    _ = add_task(ann, center.logistics, "Buy fuel")
    expect heaviest(ann) == ["Admin", "Ann"]
    _ = ann.send(Server.work.finish(version(1, 1)))
    expect heaviest(ann) == ["Admin"]
  })
}

test "loads add up across someone's posts, and show which post would help most"
    with scenarios, test_tabs {
  play(() => {
    (center, ann, bo) = (open_center(), joined("Ann"), joined("Bo"))
    for post_id in [center.operations, center.logistics] {
      ann.send(Server.staffing.take_post(post_id))
    }

    for post_id in [
      "top",
      "top",
      "top",
      center.logistics,
      center.shelter,
      center.kitchen,
      center.kitchen,
    ] {
      _ = add_task(ann, post_id, "Work")
    }

    tab = bo.open_tab("/")
    expect tab.texts(css(".loads .name")) == ["Ann", "Admin"]
      and tab.texts(css(".total")) == ["4", "3"]
    expect tab.texts(css(".heaviest .name")) == ["Ann"]
    expect tab.attribute(css(".heaviest .bar"), "aria-label")
      == "1 of their own, 3 from empty posts"
    expect tab.attribute(css(".heaviest .passed"), "style")?.contains("75%") == true
    expect tab.texts(css(".wanted small"))
      == ["Would take 3 tasks off Ann", "Would take 2 tasks off Ann"]

    chart = ann.open_tab("/chart")
    expect chart.texts(css(".count")) == ["3 tasks", "3 tasks", "3 tasks", "2 tasks", "1 task"]
    expect chart.texts(css(".box.heaviest .title")) == ["Operations", "Logistics"]

    tab.click("Take Kitchen")
    expect tab.texts(css(".loads .name")) == ["Admin", "Ann", "Bo (you)"]
      and tab.texts(css(".total")) == ["3", "2", "2"]
    expect becomes_true(5s, () => chart.texts(css(".box.heaviest .title")) == ["Duty Officer"])
  })
}

// Each row of "Where help is needed", or each box on the chart, with its counts.
fn pressed(tab: BrowserTab, row: Str) -> List<Text> {
  var found = List<Text>()
  for text in tab.texts(css("{row} a, {row} .pressure")) {
    if text[0].is_digit() { found[found.size - 1].add(", {text}") } else { found.push(text) }
  }

  found
}

test "urgent and overdue tasks say where help is needed, on screens that stay open"
    with scenarios, test_tabs {
  play(() => {
    (center, ann, bo) = (open_center(), joined("Ann"), joined("Bo"))
    ann.send(Server.staffing.take_post(center.operations))
    bo.send(Server.staffing.take_post(center.shelter))
    for _ in 0..3 { _ = add_task(bo, center.kitchen, "Cook") }
    fuel = TaskDetails { title: "Buy fuel", post_id: center.logistics, due: at(9, 30) }
    _ = ann.send(Server.work.add(fuel))

    (home, chart) = (ann.open_tab("/"), ann.open_tab("/chart"))
    wait_until(at(9, 29))
    expect pressed(home, ".wanted") == ["Kitchen", "Logistics"] and heaviest(ann) == ["Bo"]
    wait_until(at(9, 31))
    expect pressed(home, ".wanted") == ["Logistics, 1 overdue", "Kitchen"]

    was = TaskDetails { title: "Cook", post_id: center.kitchen }
    _ = bo.send(Server.work.update(1, Edit.of(was, TaskDetails { ..was, priority: :urgent })))
    scenarios.wait(5s)
    expect pressed(home, ".wanted") == ["Kitchen, 1 urgent", "Logistics, 1 overdue"]
    expect pressed(chart, ".box") == [
      "Duty Officer, 1 overdue",
      "Operations",
      "Shelter Lead, 1 urgent",
      "Kitchen, 1 urgent",
      "Logistics, 1 overdue",
    ]
    expect home.texts(css(".heaviest .name")) == ["Bo"]
      and home.texts(css(".total")) == ["3", "1", "0"]
  })
}

test "an empty post ranks by all the open tasks that it would take over, and then by the chart"
    with scenarios, test_tabs {
  play(() => {
    (center, ann) = (open_center(), joined("Ann"))
    for post_id in [center.kitchen, center.logistics, center.logistics] {
      urgent = TaskDetails { title: "Work", post_id, priority: :urgent, due: at(9, 1) }
      _ = ann.send(Server.work.add(urgent))
    }

    ann.send(Server.work.cancel(version(3, 1)))
    _ = add_task(ann, center.logistics, "Buy fuel")
    _ = ann.send(Server.work.add(TaskDetails {
      title: "Plan",
      post_id: center.operations,
      priority: :high,
      due: at(9, 1),
    }))

    wait_until(at(9, 2))
    expect pressed(ann.open_tab("/"), ".wanted") == [
      "Operations, 1 urgent, 2 overdue",
      "Logistics, 1 urgent, 1 overdue",
      "Shelter Lead, 1 urgent, 1 overdue",
      "Kitchen, 1 urgent, 1 overdue",
    ]
  })
}
