import ../entry { Entry }
import ../task { Raised }

test "only a coordinator changes standing duties" {
  (change, name) = (DutyChange.all[each(0..5)], each("cora", "ann"))
  broken = broken_by(name, before: sample_with_duties(), db => {
    change_duty(edit db, change)
    log(edit db, name, :chart("roads"))
  })

  expect broken == if name == "cora" { "" } else { "only a coordinator changes standing duties" }
}

test "a standing duty's kind never changes" {
  (id, duty) = each(("radio", hourly_duty("roads", 1h)), ("count", arrival_duty("roads")))
  expect broken_by("cora", before: sample_with_duties(), db => db.standing_duties.put(id, duty))
    == "a standing duty's kind never changes"
}

test "no standing duty is added to a center that has 500" {
  size = each(499, 500)
  var before = sample_state()
  for count in 0..size {
    before.standing_duties.insert("{count}", arrival_duty("media"))
  }

  broken = broken_by("cora", before: before, db => {
    change_duty(edit db, :add)
    log(edit db, "cora", :chart("roads"))
  })

  expect broken
    == if size == 499 { "" } else { "no standing duty is added to a center that has its fill" }
}

test "a standing duty's description is filed for its tasks, and stays as it was" {
  var before = sample_with_duties()
  before.descriptions.insert("1", "Use channel 4.")
  description_id: Text? = each(some("1"), some("2"), none)
  broken = broken_by("cora", before: before, db => {
    _ = db.standing_duties.update("radio", duty => {
      duty.details.description = "Use channel 4."
      duty.description_id = description_id
    })

    log(edit db, "cora", :chart("roads"))
  })

  rule = "a standing duty's description is filed for its tasks, and stays as it was"
  expect broken == if description_id == "1" { "" } else { rule }
  expect broken_by("cora", before: before, db => db.descriptions.put("1", "Shout.")) == rule
  expect broken_by("cora", before: before, db => db.descriptions.remove("1")) == rule
}

fn raised_by(duty_id: Str, title: Str = "Check") -> Task {
  details = TaskDetails { title, post_id: "roads" }
  Task { details, author_id: none, raised: Raised { duty_id } }
}

// Adds the task, and the entry under nobody that says it was raised.
fn add_raised(edit db: State, number: Int, take task: Task) {
  db.tasks.insert(number, task)
  db.log.insert("task {number}", Entry { ..entry_by("cy", :task(number)), user_id: "", name: "" })
}

// The rule that's broken if Cy takes "roads" and logs that, and this edit comes with it.
fn broken_on_arrival(before: State, make_edit: fn(edit State)) -> Text {
  broken_by("cy", before: before, db => {
    seat(edit db, "roads", held_by("cy"))
    log(edit db, "cy", :staffing("roads"))
    make_edit(edit db)
  })
}

test "an arrival raises just the tasks that the post's arrival duties describe" {
  var before = sample_with_duties()
  expect broken_on_arrival(before, db => add_raised(edit db, 3, raised_by("radio"))) == ""
  expect broken_on_arrival(before, _ => {})
    == "whoever comes to hold a post has its arrival duties raised"

  rule = "a task is only raised when its standing duty calls for it"
  expect broken_by("cy", before: before, db => add_raised(edit db, 3, raised_by("radio"))) == rule
  for task in [raised_by("radio", "Rest"), raised_by("count", "Count"), raised_by("nothing")] {
    expect broken_on_arrival(before, db => add_raised(edit db, 3, task)) == rule
  }

  _ = before.standing_duties.update("radio", duty => { duty.is_paused = true })
  expect broken_on_arrival(before, db => add_raised(edit db, 3, raised_by("radio"))) == rule
}

test "a raised task has no author, is logged under nobody, and stays its duty's" {
  var before = sample_with_duties()
  claimed = Task { ..raised_by("radio"), author_id: id_of("cy") }
  expect broken_on_arrival(before, db => add_raised(edit db, 3, claimed))
    == "a task's author is whoever added it"

  signed = broken_on_arrival(before, db => {
    db.tasks.insert(3, raised_by("radio"))
    log(edit db, "cy", :task(3))
  })

  unsigned = broken_by("ann", before: before, db => add_raised(edit db, 3, task_at("roads")))
  expect signed == "nothing is logged in someone else's name" and unsigned == signed

  add_raised(edit before, 3, raised_by("radio"))
  disowned = Task { ..raised_by("radio"), raised: none, revision: 2 }
  expect broken_by("cora", before: before, db => db.tasks.put(3, disowned))
    == "a task's author is whoever added it"
}

// Gives the hourly duty its next round, and its task this many missed ones, raising that if need
// be.
fn count_rounds(edit db: State, next_round_in: Duration, rounds_missed: Int?) {
  _ = db.standing_duties.update("count", duty => {
    duty.next_round = Moment.epoch() + next_round_in
  })

  raised = Raised { duty_id: "count", rounds_missed: rounds_missed else return }
  task = Task { ..raised_by("count", "Count"), raised }
  if db.tasks.has(3) { db.tasks.put(3, task) } else { add_raised(edit db, 3, task) }
}

// Three rounds have come, of which the last is at this very moment. Di has no say in any of it.
test "each round is raised or missed, once and never early" {
  var before = sample_with_duties(next_round_in: -2h)
  is_open = each(false, true)
  if is_open { add_raised(edit before, 3, raised_by("count", "Count")) }
  missed = if is_open { 3 } else { 2 }
  expect broken_by("di", before: before, db => count_rounds(edit db, 1h, missed)) == ""

  rule = "each round is raised or missed, once and never early"
  for miscount in [none, some(missed - 1), some(missed + 1)] {
    expect broken_by("di", before: before, db => count_rounds(edit db, 1h, miscount)) == rule
  }

  expect broken_by("di", before: before, db => count_rounds(edit db, 2h, missed))
    == "only a coordinator changes standing duties"
  expect broken_by("cora", before: before, db => count_rounds(edit db, 0h, missed)) == rule
  for change in [DutyChange.pause, :postpone, :remove] {
    expect broken_by("cora", before: before, db => change_duty(edit db, change)) == rule
  }

  expect broken_by("di", before: before, db => count_rounds(edit db, -2h, missed))
    == if is_open {
      "only an open task misses a round, as that passes"
    } else {
      "a task is only raised when its standing duty calls for it"
    }
}

test "no round is counted before it comes, or while its duty is paused" {
  is_paused = each(false, true)
  var before = sample_with_duties(next_round_in: if is_paused { 0ms } else { 1ms })
  _ = before.standing_duties.update("count", duty => { duty.is_paused = is_paused })
  rescheduled = broken_by("cora", before: before, db => {
    count_rounds(edit db, 1h, none)
    log(edit db, "cora", :chart("roads"))
  })

  expect rescheduled == ""
  expect broken_by("cora", before: before, db => count_rounds(edit db, 1h, 0))
    == "a task is only raised when its standing duty calls for it"
  add_raised(edit before, 3, raised_by("count", "Count"))
  expect broken_by("cora", before: before, db => count_rounds(edit db, 1h, 1))
    == "each round is raised or missed, once and never early"
}

test "a round that has come is counted before its task is closed, and a miss hides no other change" {
  var before = sample_with_duties(next_round_in: 0h)
  add_raised(edit before, 3, raised_by("count", "Count"))
  canceled = Task {
    ..raised_by("count", "Count"),
    closing: closed_by("ann", :canceled),
    revision: 2,
  }

  broken = broken_by("ann", before: before, db => {
    db.tasks.put(3, canceled)
    log(edit db, "ann", :task(3))
  })

  expect broken == "a round that has come is counted before its task is closed or reopened"

  retitled = broken_by("di", before: before, db => {
    count_rounds(edit db, 1h, 1)
    _ = db.tasks.update(3, task => { task.details.title = "Rest" })
  })

  expect retitled == "a bystander can't change a task"
}

test "no standing duty is left without a post" {
  var before = sample_with_duties()
  broken = broken_by("cora", before: before, db => {
    db.standing_duties.put("radio", arrival_duty("nowhere"))
    log(edit db, "cora", :chart("roads"))
  })

  expect broken == "a standing duty's post is on the chart"
  before.standing_duties.put("radio", arrival_duty("media"))
  expect broken_by("cora", before: before, db => db.posts.remove("media"))
    == "a removed post leaves no standing duty behind"
}

test "a standing duty never has two open tasks" {
  var before = sample_with_duties()
  add_raised(edit before, 3, Task { ..raised_by("radio"), closing: closed_by("cy", :canceled) })
  add_raised(edit before, 4, raised_by("radio"))

  rule = "a standing duty never has two open tasks"
  expect broken_on_arrival(before, db => add_raised(edit db, 5, raised_by("radio"))) == rule
  reopened = broken_by("cy", before: before, db => {
    db.tasks.put(3, Task { ..raised_by("radio"), revision: 2 })
    log(edit db, "cy", :task(3))
  })

  expect reopened == rule
}
