// Adding tasks, and finishing them.
import calls { Seen }
import server/backend { Tx, User }
import ./access
import ./logbook
import ./state { State }
import ./task { Closing, Task, TaskDetails }
import ./task_lists { TaskVersion }

// Returns the task's number, which is short enough to say over a radio.
export mutation add(user: User, edit db: State, edit tx: Tx, details: TaskDetails) -> Int {
  post = access.post(db, details.post_id)
  check_due(details.due, tx.now)
  number = db.tasks.size() + 1
  db.tasks.insert(number, Task { details, author_id: user.id })
  deed = "gave {post.details.title} {mention(number, details)}"
  logbook.record(edit db, edit tx, :task(number), deed)
  number
}

export mutation finish(user: User, edit db: State, edit tx: Tx, seen: Seen<TaskVersion>) {
  number = seen.value.number
  saved = access.task_to_finish(db, user, number)
  seen.check_unchanged(TaskVersion(number, saved))
  post_title = access.post(db, saved.details.post_id).details.title
  closing = Closing { outcome: :finished, user_id: user.id, at: tx.now, post_title }
  db.tasks.put(number, Task { ..saved, closing, revision: saved.revision + 1 })
  logbook.record(edit db, edit tx, :task(number), "finished {mention(number, saved.details)}")
}

fn check_due(due: Moment?, now: Moment) {
  if due is some(moment) and moment < now {
    fail calls.invalid("That time has already passed.", field: "due")
  }
}

fn mention(number: Int, details: TaskDetails) -> Text { "#{number} “{details.title}”" }
