test "no task is deleted" {
  expect broken_by("cora", db => db.tasks.remove(1)) == "no task is deleted"
}

fn finished_by(name: Str) -> Task { task_at("kitchen", closed_by(name, :finished)) }

test "only whoever answers for a task finishes it" {
  expect broken_if_logged("bo", db => db.tasks.put(1, finished_by("bo"))) == ""

  rule = "only whoever answers for a task finishes it"
  other = each("ann", "cora")
  expect broken_if_logged(other, db => db.tasks.put(1, finished_by(other))) == rule
  expect broken_if_logged("bo", db => db.tasks.put(1, finished_by(other))) == rule
}

test "a bystander can't change a task" {
  expect broken_if_logged(each("ann", "bo", "cora"), db => db.tasks.put(1, task_at("media"))) == ""
  expect broken_if_logged("cy", db => db.tasks.put(1, task_at("media")))
    == "a bystander can't change a task"
}

test "a task's author is whoever added it" {
  rule = "a task's author is whoever added it"
  expect broken_if_logged("ann", db => db.tasks.insert(3, task_at("media"))) == ""
  expect broken_if_logged(each("bo", "cora"), db => db.tasks.insert(3, task_at("media"))) == rule

  reopener = each("cy", "cora")
  reopened = task_at("bridges")
  expect broken_if_logged(reopener, db => db.tasks.put(2, reopened)) == ""
  expect broken_if_logged(reopener, db => db.tasks.put(2, Task {
    ..reopened,
    author_id: id_of(reopener),
  })) == rule
}

test "no task is canceled in someone else's name" {
  canceled = task_at("kitchen", closed_by("bo", :canceled))
  expect broken_if_logged("bo", db => db.tasks.put(1, canceled)) == ""
  expect broken_if_logged(each("ann", "cora"), db => db.tasks.put(1, canceled))
    == "no task is closed in someone else's name"
}

test "a closed task stays as it is until it's reopened" {
  changed = each(
    task_at("roads", closed_by("cy", :canceled)),
    task_at("bridges", closed_by("cora", :canceled)),
  )
  expect broken_if_logged("cora", db => db.tasks.put(2, changed))
    == "a closed task stays as it is until it's reopened"
}

fn remove_kitchen(edit db: State, heir_id: Str) {
  db.posts.remove("kitchen")
  _ = db.tasks.update(1, task => { task.details.post_id = heir_id })
}

test "a change to a task raises its revision, unless it only passes up from a removed post" {
  rule = "a change to a task raises its revision"
  unraised = Task { ..each(task_at("shelter"), finished_by("bo")), revision: each(0, 1) }
  expect broken_if_logged("bo", db => db.tasks.put(1, unraised)) == rule
  expect broken_if_logged("cora", db => remove_kitchen(edit db, "shelter")) == ""
  expect broken_if_logged("cora", db => remove_kitchen(edit db, "media")) == rule
}

// The sample has one open task of Ann's, and one that's closed.
test "no one person's open tasks swamp the center" {
  (is_reopening, is_over) = (each(false, true), each(false, true))
  broken = broken_if_logged("ann", db => {
    for count in 2..max_open_by_author { db.tasks.insert(count + 10, task_at("media")) }
    db.tasks.put(if is_reopening { 2 } else { 3 }, task_at("bridges"))
    if is_over { db.tasks.insert(4, task_at("media")) }
  })

  expect broken == if is_over { "no one person's open tasks swamp the center" } else { "" }
}

test "no task is left without a post" {
  expect broken_if_logged("cora", db => db.tasks.put(1, task_at("nowhere")))
    == "a task's post is on the chart"
  expect broken_if_logged("cora", db => db.posts.remove("kitchen"))
    == "a removed post leaves no task behind"
}
