import test_tabs { BrowserTab, css }
import server/scenarios { wait }
import ./helpers { add_task, joined, open_center, version }
import ./main { play }
import ./staffing
import ./work

test "closed tasks come a page at a time, and a search ignores case and accents" with scenarios {
  play(() => {
    admin = open_center().admin
    for count in 1..=30 {
      _ = add_task(admin, "top", if count % 2 == 0 { "Café" } else { "Cots" })
    }

    for number in reverse 1..=29 { admin.send(Server.work.cancel(version(number, 1))) }
    second = admin.send(Server.task_table.closed(Query { page: 2 }))
    expect second.total == 29 and second.rows.map(row => row.number) == [26, 27, 28, 29]
    found = admin.send(Server.task_table.closed(Query { search: "CAFE #2 admin" }))
    expect found.rows.map(row => row.number) == [2, 20, 22, 24, 26, 28]
  })
}

test "the tables list each task once, with who answers for it or who closed it"
    with scenarios, test_tabs {
  play(() => {
    (center, ann) = (open_center(), joined("Ann"))
    tab = ann.open_tab("/tasks")
    expect tab.is_visible("There are no open tasks.")
    ann.send(Server.staffing.take_post(center.shelter))
    for title in ["Cook", "Wash up", "Sweep"] { _ = add_task(ann, center.kitchen, title) }
    _ = add_task(ann, center.logistics, "Buy fuel")
    center.admin.send(Server.work.cancel(version(3, 1)))
    wait(1m)
    _ = ann.send(Server.work.finish(version(2, 1)))
    wait(2s)
    expect tab.texts(css("tbody .row-link")) == ["#1 Cook", "#4 Buy fuel"]
    expect tab.texts(css("tbody td:nth-child(3)")) == ["Kitchen (empty)", "Logistics (empty)"]
    expect tab.texts(css("tbody td:nth-child(4)")) == ["Ann", "Admin"]

    tab.click("Closed")
    expect tab.texts(css("tbody .row-link")) == ["#2 Wash up", "#3 Sweep"]
    expect tab.texts(css("tbody td:nth-child(3)")) == ["Finished by Ann", "Canceled by Admin"]
    tab.type(css("input[type=search]"), "sweep")
    wait(2s)
    expect tab.texts(css("tbody .row-link")) == ["#3 Sweep"]
  })
}

// The numbers of the tasks that a search finds, from the lowest.
fn found_by(tab: BrowserTab, search: Str) -> List<Int> {
  tab.type(css("input[type=search]"), search)
  wait(2s)
  tab.texts(css("tbody .row-link")).map(link => link.cut(' ').0[1..].to_int() else never).sorted()
}

test "an open task is found by its number as that's written" with scenarios, test_tabs {
  play(() => {
    admin = open_center().admin
    for _ in 1..=24 { _ = add_task(admin, "top", "Count the meals") }
    tab = admin.open_tab("/tasks")
    for search in ["#12", "12", "#12 meals"] { expect found_by(tab, search) == [12] }
    expect found_by(tab, "#2") == [2, 20, 21, 22, 23, 24] and found_by(tab, "#25").is_empty()

    admin.send(Server.work.cancel(version(12, 1)))
    expect found_by(tab, "#12").is_empty()
    tab.click("Closed")
    expect found_by(tab, "#12") == [12]
  })
}

test "any piece of what a task's link says finds the same tasks, whether they're open or closed"
    with scenarios, test_tabs {
  play(() => {
    (admin, titles) = (open_center().admin, ["Café", "Bay #2", "21 cots"])
    links = List.filled_by(21, i => "#{add_task(admin, "top", titles[i % 3])} {titles[i % 3]}")
    is_closed = each(false, true)
    if is_closed {
      for number in 1..=21 { admin.send(Server.work.cancel(version(number, 1))) }
    }

    tab = admin.open_tab(if is_closed { "/tasks?status=closed" } else { "/tasks" })
    for piece in Set.of(links.flat_map(link => [
      Text(link.cut(' ').0),
      link.cut(' ').0[1..],
      link,
    ])) {
      expected = List.filled_by(21, i => i + 1).filter(number => {
        piece.words().list().all(word => links[number - 1].contains(word))
      })

      expect found_by(tab, piece) == expected
    }
  })
}
