import test_tabs { css }
import server/scenarios { becomes_true, wait }
import ./helpers { add_task, joined, my_tasks, open_center }
import ./main { play }
import ./staffing
import ./work

test "a responder sees their own tasks and those of empty posts below, and finishes one"
    with scenarios, test_tabs {
  play(() => {
    (center, ann, bo) = (open_center(), joined("Ann"), joined("Bo"))
    tab = ann.open_tab("/")
    expect tab.is_visible("You hold no post, so no task is yours.")
    _ = add_task(bo, center.operations, "Close the bridge")
    _ = add_task(bo, center.shelter, "Find cots")
    _ = add_task(bo, center.kitchen, "Cook")
    _ = add_task(bo, center.logistics, "Buy fuel")
    ann.send(Server.staffing.take_post(center.operations))
    expect becomes_true(
      5s,
      () => tab.is_visible(
        "As Operations, you answer for 3 open tasks, 2 from empty posts below you."
      ),
    )
    expect tab.texts(css(".tasks .post"))
      == ["Operations", "From Shelter Lead (empty)", "From Kitchen (empty)"]

    tab.click("Finish Find cots")
    expect tab.texts(css(".task-title")) == ["Close the bridge", "Cook"]
    bo.send(Server.staffing.take_post(center.shelter))
    expect becomes_true(5s, () => tab.is_visible("As Operations, you answer for 1 open task."))
  })
}

test "My duties says whether none, all or some of the tasks come from empty posts"
    with scenarios, test_tabs {
  play(() => {
    (center, ann) = (open_center(), joined("Ann"))
    ann.send(Server.staffing.take_post(center.shelter))
    tab = ann.open_tab("/")
    expect tab.is_visible("As Shelter Lead, you answer for 0 open tasks.")
    for (post_id, ending) in [
      (center.kitchen, "1 open task, from an empty post below you."),
      (center.kitchen, "2 open tasks, all from empty posts below you."),
      (center.shelter, "3 open tasks, 2 from empty posts below you."),
    ] {
      _ = add_task(center.admin, post_id, "Work")
      expect becomes_true(5s, () => tab.is_visible("As Shelter Lead, you answer for {ending}"))
    }
  })
}

test "a new task's form says where it will go, and the task turns overdue in time"
    with scenarios, test_tabs {
  play(() => {
    center = open_center()
    tab = center.admin.open_tab("/")
    tab.click("New task")
    expect tab.is_visible("The task goes to you.")
    tab.type("What has to be done", "Cook")
    tab.type("Post", center.kitchen)
    expect tab.is_visible("This post is empty, so the task goes up to you.")
    tab.type("Priority", "urgent")
    tab.type("Due (optional)", "2027-03-01T08:00")
    tab.click("Add task")
    expect tab.is_visible("That time has already passed.")
    tab.type("Due (optional)", "2027-03-01T09:05")
    tab.click("Add task")
    expect tab.texts(css(".facts > span"))
      == ["#1", "Urgent", "From Kitchen (empty)", "Due 9:05 AM"]
    wait(6m)
    expect tab.is_visible("Overdue since 9:05 AM")
  })
}

test "a task is added once, whatever the network does" with scenarios, test_tabs {
  play(() => {
    admin = open_center().admin
    tab = admin.open_tab("/")
    tab.click("New task")
    tab.type("What has to be done", "Cook")
    tab.set_network(each(:lost_request(1), :lost_reply(1), :repeat(5s)))
    tab.click("Add task")
    wait(45s)
    expect my_tasks(admin) == ["Cook"] and not tab.is_visible("Add task")
  })
}

test "a task that's due in the far future is still listed, after the others"
    with scenarios, test_tabs {
  play(() => {
    admin = open_center().admin
    far = Moment.checked_from_ms(253_402_300_799_000) else never  // The end of the year 9999.
    for (title, due) in [("Far", far), ("Near", Clock.now() + 25h)] {
      _ = admin.send(Server.work.add(task.TaskDetails { title, post_id: "top", due }))
    }

    expect admin.open_tab("/").texts(css(".due"))
      == ["Due Mar 2, 10:00 AM", "Due Dec 31, 9999, 11:59 PM"]
  })
}
