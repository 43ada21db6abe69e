import test_tabs { css }
import server/scenarios { TestClient, becomes_true }
import ./account { joined }
import ./helpers { add_task, open_center, version }
import ./main { play }
import ./staffing
import ./work

fn heaviest(client: TestClient) -> List<Text> {
  client.send(Server.workload.loads())
    .filter(load => load.is_heaviest)
    .map(load => load.person.name)
}

test "nobody is highlighted while there's no work, and a tie highlights both" with scenarios {
  play(() => {
    (center, ann) = (open_center(), joined("Ann"))
    ann.send(Server.staffing.take_post(center.shelter))
    expect heaviest(ann).is_empty()
    _ = add_task(ann, center.kitchen, "Cook")
    expect heaviest(ann) == ["Ann"]
    _ = add_task(ann, center.logistics, "Buy fuel")
    expect heaviest(ann) == ["Admin", "Ann"]
    _ = ann.send(Server.work.finish(version(1, 1)))
    expect heaviest(ann) == ["Admin"]
  })
}

test "loads add up across someone's posts, and show which post would help most"
    with scenarios, test_tabs {
  play(() => {
    (center, ann, bo) = (open_center(), joined("Ann"), joined("Bo"))
    for post_id in [center.operations, center.logistics] {
      ann.send(Server.staffing.take_post(post_id))
    }

    for post_id in [
      "top",
      "top",
      "top",
      center.logistics,
      center.shelter,
      center.kitchen,
      center.kitchen,
    ] {
      _ = add_task(ann, post_id, "Work")
    }

    tab = bo.open_tab("/")
    expect tab.texts(css(".loads .name")) == ["Ann", "Admin"]
      and tab.texts(css(".total")) == ["4", "3"]
    expect tab.texts(css(".heaviest .name")) == ["Ann"]
    expect tab.attribute(css(".heaviest .bar"), "aria-label")
      == "1 of their own, 3 from empty posts"
    expect tab.attribute(css(".heaviest .passed"), "style")?.contains("75%") == true
    expect tab.texts(css(".wanted small"))
      == ["Would take 3 tasks off Ann", "Would take 2 tasks off Ann"]

    chart = ann.open_tab("/chart")
    expect chart.texts(css(".count")) == ["3 tasks", "3 tasks", "3 tasks", "2 tasks", "1 task"]
    expect chart.texts(css(".box.heaviest .title")) == ["Operations", "Logistics"]

    tab.click("Take Kitchen")
    expect tab.texts(css(".loads .name")) == ["Admin", "Ann", "Bo (you)"]
      and tab.texts(css(".total")) == ["3", "2", "2"]
    expect becomes_true(5s, () => chart.texts(css(".box.heaviest .title")) == ["Duty Officer"])
  })
}
