import server/backend
import server/saved_state
import server/scenarios { anonymous, kill, start, wait }
import ./helpers { add_task, joined, last_logged, my_tasks, open_center, tenure, version }
import ./main { play }
import ./post { Holder, Post, PostDetails, top_id }
import ./staffing
import ./chart
import ./board

test "a task passes up while its post is empty, and comes back when it's filled" with scenarios {
  play(() => {
    (center, ann, bo) = (open_center(), joined("Ann"), joined("Bo"))
    _ = add_task(bo, center.kitchen, "Cook")
    expect my_tasks(center.admin) == ["Cook"] and my_tasks(bo).is_empty()
    ann.send(Server.staffing.take_post(center.operations))
    expect my_tasks(ann) == ["Cook"] and my_tasks(center.admin).is_empty()
    bo.send(Server.staffing.take_post(center.kitchen))
    expect my_tasks(bo) == ["Cook"] and my_tasks(ann).is_empty()
  })
}

test "only whoever answers for a task now can finish it, and only once" with scenarios {
  play(() => {
    (center, ann) = (open_center(), joined("Ann"))
    finishing = Server.work.finish(version(add_task(center.admin, center.kitchen, "Cook"), 1))
    ann.send(Server.staffing.take_post(center.shelter))
    expect center.admin.send(finishing) fails e
      and e.message == "Ann answers for this task, so only they can finish it."
    expect anonymous().send(finishing) fails e and e.kind is :signed_out
    _ = ann.send(finishing)
    expect my_tasks(ann).is_empty() and last_logged(ann) == "Ann finished #1 “Cook”"
    expect ann.send(finishing) fails e and e.message == "Ann has already finished this task."
  })
}

test "tasks are listed by priority, then by when they're due, and then oldest first"
    with scenarios {
  play(() => {
    (center, now) = (open_center(), Clock.now())
    for details in [
      TaskDetails { title: "Old", post_id: center.logistics },
      TaskDetails { title: "New", post_id: top_id },
      TaskDetails { title: "Later", post_id: top_id, due: now + 2h },
      TaskDetails { title: "Soon", post_id: center.kitchen, due: now + 1h },
      TaskDetails { title: "High", post_id: top_id, priority: :high, due: now + 3h },
      TaskDetails { title: "Urgent", post_id: center.logistics, priority: :urgent },
    ] {
      _ = center.admin.send(Server.work.add(details))
    }

    expect my_tasks(center.admin) == ["Urgent", "High", "Soon", "Later", "Old", "New"]
  })
}

test "a new task needs a post that exists, and a time that hasn't passed" with scenarios {
  play(() => {
    admin = open_center().admin
    expect add_task(admin, "nowhere", "Cook") fails e and e.kind is :not_found
    late = TaskDetails { title: "Cook", post_id: top_id, due: Clock.now() - 1h }
    expect admin.send(Server.work.add(late)) fails e
      and e.message == "That time has already passed."
  })
}

test "a removed post's tasks pass to the post above it" with scenarios {
  play(() => {
    (center, ann) = (open_center(), joined("Ann"))
    ann.send(Server.staffing.take_post(center.operations))
    _ = add_task(ann, center.kitchen, "Cook")
    center.admin.send(Server.chart.remove(Seen.of(board.PostName {
      id: center.kitchen,
      title: "Kitchen",
    })))

    expect ann.send(Server.task_lists.mine()).map(it => it.post.title) == ["Shelter Lead"]
  })
}

test "a task is added once, even if it's sent again after the server is killed" with scenarios {
  play(() => {
    admin = open_center().admin
    same_call = admin.with_header("idempotency-key", "k1")
    expect add_task(same_call, top_id, "Cook") == 1
    kill()
    start([])
    expect add_task(same_call, top_id, "Cook") == 1 and my_tasks(admin) == ["Cook"]
  })
}

test "a task that has changed isn't finished from a screen that's behind" with scenarios {
  play(() => {
    admin = open_center().admin
    _ = add_task(admin, top_id, "Cook for 10")
    was = TaskDetails { title: "Cook for 10", post_id: top_id }
    _ = admin.send(Server.work.update(1, Edit.of(was, TaskDetails {
      ..was,
      title: "Cook for 400",
    })))

    expect admin.send(Server.work.finish(version(1, 1))) fails e and e.code == "changed_elsewhere"

    // Nor does a late Finish undo a Reopen.
    admin.send(Server.work.reopen(Seen.of(admin.send(Server.work.finish(version(1, 2))))))
    expect admin.send(Server.work.finish(version(1, 2))) fails e and e.code == "changed_elsewhere"
  })
}

test "a bystander can't edit, cancel or reopen a task" with scenarios {
  play(() => {
    (admin, bo) = (open_center().admin, joined("Bo"))
    was = TaskDetails { title: "Cook", post_id: top_id }
    _ = admin.send(Server.work.add(was))
    editing = Server.work.update(1, Edit.of(was, TaskDetails { ..was, title: "Rest" }))
    expect bo.send(editing) fails e and e.kind is :forbidden
    expect bo.send(Server.work.cancel(version(1, 1))) fails e and e.kind is :forbidden
    admin.send(Server.work.cancel(version(1, 1)))
    expect bo.send(Server.work.reopen(version(1, 2))) fails e and e.kind is :forbidden
    expect admin.send(editing) fails e and e.message == "Admin has already canceled this task."
  })
}

test "an overdue task can be edited, but not given another time that has passed" with scenarios {
  play(() => {
    admin = open_center().admin
    was = TaskDetails { title: "Cook", post_id: top_id, due: Clock.now() + 1m }
    _ = admin.send(Server.work.add(was))
    wait(10m)
    still_late = TaskDetails { ..was, due: Clock.now() - 2m }
    expect admin.send(Server.work.update(1, Edit.of(was, still_late))) fails e
      and e.message == "That time has already passed."
    _ = admin.send(Server.work.update(1, Edit.of(was, TaskDetails { ..was, title: "Bake" })))
    expect my_tasks(admin) == ["Bake"]
  })
}

test "whoever finished a task can reopen it after they've stepped down" with scenarios {
  play(() => {
    (center, ann) = (open_center(), joined("Ann"))
    ann.send(Server.staffing.take_post(center.kitchen))
    finished =
      ann.send(Server.work.finish(version(add_task(center.admin, center.kitchen, "Cook"), 1)))
    ann.send(Server.staffing.vacate(tenure(ann, center.kitchen), none))
    ann.send(Server.work.reopen(Seen.of(finished)))
    expect my_tasks(center.admin) == ["Cook"]
  })
}

test "someone's 2,001st open task is refused, whether it's added or reopened, and nobody else's is" {
  (ann, bo, at) = (backend.fake_user("ann"), backend.fake_user("bo"), Moment.epoch())
  var db = State {}

  // Two fakes with the same time would make the same ids.
  var as_ann = saved_state.fake_tx("ann", at), as_bo = saved_state.fake_tx("bo", at + 1h)
  db.names.put("ann", "Ann")
  holder = Holder { user_id: "bo", since: at }
  db.posts.insert(top_id, Post { details: PostDetails { title: "Chief" }, parent_id: none, holder })
  cooking = TaskDetails { title: "Cook", post_id: top_id }
  for _ in 0..2_000 { _ = add(ann, edit db, edit as_ann, cooking) }

  refusal = "Ann has added too many open tasks. One has to be closed first."
  expect add(ann, edit db, edit as_ann, cooking) fails calls.CallError(e) and e.message == refusal
  expect add(bo, edit db, edit as_bo, cooking) == 2_001

  cancel(bo, edit db, edit as_bo, version(1, 1))
  expect add(ann, edit db, edit as_ann, cooking) == 2_002
  expect reopen(bo, edit db, edit as_bo, version(1, 2)) fails calls.CallError(e)
    and e.message == refusal
  cancel(bo, edit db, edit as_bo, version(2, 1))
  expect reopen(bo, edit db, edit as_bo, version(1, 2)) succeeds
}
