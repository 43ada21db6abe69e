import ../post { Holder }

test "the log is only added to, and each entry is its author's own" {
  expect broken_if_logged("bo", db => db.log.put("2", entry_by("bo"))) == ""
  expect broken_if_logged("bo", db => db.log.put("2", entry_by("ann")))
    == "nothing is logged in someone else's name"

  rule = "nothing in the log is changed or removed"
  expect broken_if_logged("cora", db => db.log.put("1", entry_by("cora"))) == rule
  expect broken_if_logged(each("ann", "cora"), db => db.log.remove("1")) == rule
}

test "each change of holder or offer is logged, under that post" {
  holder: Holder? = each(none, some(offering("bo", "cy")))
  subject: Subject = each(:staffing("shelter"), :staffing("kitchen"), :chart("shelter"))
  broken = broken_by("bo", db => {
    seat(edit db, "shelter", holder)
    log(edit db, "bo", subject)
  })

  rule = "each change of holder or offer is logged"
  expect broken == if subject == :staffing("shelter") { "" } else { rule }
  expect broken_by("bo", db => seat(edit db, "shelter", holder)) == rule
}

test "each change to a task is logged, under that task" {
  (changed, logged) = (each(1, 3), each(1, 3))
  broken = broken_by("ann", db => {
    db.tasks.put(changed, task_at("media"))
    log(edit db, "ann", :task(logged))
  })

  expect broken == if changed == logged { "" } else { "each change to a task is logged" }
}

test "each change to a standing duty is logged, under its post" {
  (change, post_id) = (DutyChange.all[each(0..5)], each("roads", "media"))
  broken = broken_by("cora", before: sample_with_duties(), db => {
    change_duty(edit db, change)
    log(edit db, "cora", :chart(post_id))
  })

  expect broken == if post_id == "roads" { "" } else { "each change to a standing duty is logged" }
}

test "each change that someone makes to their name is logged" {
  var before = sample_state(), tx = change_by("bo")
  before.names.put(id_of("bo"), "Bo")
  var after = copy before
  after.names.put(id_of("bo"), each("Fire Chief", "BO"))
  subject: Subject? = each(none, some(:staffing("shelter")), some(:own_name))
  if subject is some(about) { log(edit after, "bo", about) }

  rule = "each change that someone makes to their name is logged"
  expect first_broken(before, after, edit tx) == if subject is some(:own_name) { "" } else { rule }
}
