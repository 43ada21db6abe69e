import test_tabs { css }
import server/scenarios { becomes_true }
import ./helpers { add_task, joined, my_tasks, open_center, version }
import ./main { play }
import ./staffing
import ./work

test "a task's page shows its way up the chart, and a note follows it" with scenarios, test_tabs {
  play(() => {
    (center, ann, bo) = (open_center(), joined("Ann"), joined("Bo"))
    ann.send(Server.staffing.take_post(center.operations))
    _ = add_task(center.admin, center.kitchen, "Cook")
    tab = bo.open_tab("/tasks/1")
    expect tab.texts(css(".route a")) == ["Kitchen", "Shelter Lead", "Operations"]
    expect tab.texts(css(".route small")) == ["Empty", "Empty", "Ann answers for it"]
    expect not tab.is_visible(each("Finish", "Edit or move", "Cancel task"))

    for note in ["No gas", "Gas is back"] {
      tab.type("Note", note)
      tab.click("Add note")
    }

    expect tab.texts(css(".remark")) == ["Gas is back", "No gas"]
    expect ann.open_tab("/").texts(css(".latest-note")) == ["Bo: Gas is back"]
  })
}

test "a long history is shown a page at a time, and lists keep the latest note"
    with scenarios, test_tabs {
  play(() => {
    admin = open_center().admin
    _ = add_task(admin, "top", "Cook")
    for note in ["No gas", "Gas is back"] { admin.send(Server.work.add_note(1, note)) }
    for round in 0..25 {
      admin.send(Server.work.cancel(version(1, 2 * round + 1)))
      admin.send(Server.work.reopen(version(1, 2 * round + 2)))
    }

    tab = admin.open_tab("/")
    expect tab.texts(css(".latest-note")) == ["Admin: Gas is back"]
    tab.click("Cook")
    expect tab.count(css(".deed")) == 50 and tab.count(css(".remark")) == 0
    tab.click("Older entries")
    expect tab.count(css(".deed")) == 3 and tab.texts(css(".remark")) == ["Gas is back", "No gas"]
    expect not tab.is_visible("Older entries")
    tab.click("Newest entries")
    expect tab.count(css(".deed")) == 50 and tab.is_visible("Add note")
  })
}

test "its author moves a task, cancels it and reopens it" with scenarios, test_tabs {
  play(() => {
    (center, ann, bo) = (open_center(), joined("Ann"), joined("Bo"))
    ann.send(Server.staffing.take_post(center.logistics))
    tab = bo.open_tab("/tasks/{add_task(bo, center.kitchen, "Cook")}")
    tab.click("Edit or move")
    tab.type("Priority", "high")
    tab.type("Post", center.logistics)
    expect tab.is_visible("The task goes to Ann.")
    tab.click("Save")
    expect my_tasks(ann) == ["Cook"]

    tab.click("Cancel task")
    tab.click("Cancel it")
    expect tab.is_visible("Bo canceled this for Logistics on Mar 1, 9:00 AM.")
      and my_tasks(ann).is_empty()
    tab.click("Reopen")
    expect my_tasks(ann) == ["Cook"]
    expect tab.texts(css(".deed")) == [
      "Bo reopened #1 “Cook”",
      "Bo canceled #1 “Cook”",
      "Bo moved #1 “Cook” to Logistics",
      "Bo made #1 “Cook” high priority",
      "Bo added #1 “Cook” for Kitchen",
    ]
  })
}

test "a task that was finished by mistake comes back with Undo" with scenarios, test_tabs {
  play(() => {
    center = open_center()
    _ = add_task(center.admin, center.kitchen, "Cook")
    tab = center.admin.open_tab("/")
    tab.click("Finish Cook")
    expect my_tasks(center.admin).is_empty()
    tab.click("Undo")
    expect becomes_true(2s, () => tab.is_visible("Finish Cook"))
  })
}
