// Adding, changing and closing tasks.
import calls { Edit, Seen }
import server/backend { Tx, User }
import ./access
import ./account
import ./logbook
import ./raising
import ./state { State }
import ./task { Closing, Outcome, Task, TaskDetails, max_open_by_author }
import ./task_lists { TaskVersion }

// Returns the task's number, which is short enough to say over a radio.
export mutation add(user: User, edit db: State, edit tx: Tx, details: TaskDetails) -> Int {
  post = access.post(db, details.post_id)
  check_due(details.due, tx.now)
  check_has_room(db, user.id)
  number = db.tasks.size() + 1
  db.tasks.insert(number, Task { details, author_id: user.id })
  deed = "added {mention(number, details)} for {post.details.title}"
  logbook.record(edit db, edit tx, :task(number), deed)
  number
}

// A task's details, with any description that it shares.
pub fn details_of(db: State, task: Task) -> TaskDetails {
  id = task.description_id else return copy task.details
  description = db.descriptions.get(id) else panic("no description is removed")
  TaskDetails { ..task.details, description }
}

export mutation update(
  user: User,
  edit db: State,
  edit tx: Tx,
  number: Int,
  change: Edit<TaskDetails>,
) -> TaskDetails {
  saved = access.task_to_change(db, user, number)
  check_open(db, saved)
  was = details_of(db, saved)
  details = change.over(was)
  if details == was { return details }
  post = access.post(db, details.post_id)

  // An overdue task can still be edited.
  if details.due != was.due { check_due(details.due, tx.now) }
  db.tasks.put(number, Task {
    ..saved,
    details,
    description_id: none,
    revision: saved.revision + 1,
  })

  for done, deed in edits(number, was, details, post.details.title) {
    invariant logbook.added_since(db, old db, :task(number)) == done

    logbook.record(edit db, edit tx, :task(number), deed)
  }

  details
}

// Returns the task's new version, with which the page can undo this.
export mutation finish(
  user: User,
  edit db: State,
  edit tx: Tx,
  seen: Seen<TaskVersion>,
) -> TaskVersion {
  raising.catch_up_on_task(edit db, edit tx, seen.value.number)
  close(edit db, edit tx, seen, access.task_to_finish(db, user, seen.value.number), :finished)
}

export mutation cancel(user: User, edit db: State, edit tx: Tx, seen: Seen<TaskVersion>) {
  raising.catch_up_on_task(edit db, edit tx, seen.value.number)
  _ = close(edit db, edit tx, seen, access.task_to_change(db, user, seen.value.number), :canceled)
}

fn close(
  edit db: State,
  edit tx: Tx,
  seen: Seen<TaskVersion>,
  saved: Task,
  outcome: Outcome,
) -> TaskVersion {
  number = seen.value.number
  check_open(db, saved)
  seen.check_unchanged(TaskVersion(number, saved))
  post_title = access.post(db, saved.details.post_id).details.title
  closing = Closing { outcome, user_id: tx.user_id, at: tx.now, post_title }
  closed = Task { ..saved, closing, revision: saved.revision + 1 }
  db.tasks.put(number, closed)
  logbook.record(edit db, edit tx, :task(number), "{outcome.name} {mention(number, saved.details)}")
  TaskVersion(number, closed)
}

export mutation reopen(user: User, edit db: State, edit tx: Tx, seen: Seen<TaskVersion>) {
  number = seen.value.number
  raising.catch_up_on_task(edit db, edit tx, number)
  saved = access.task_to_change(db, user, number)
  if saved.closing is none { fail calls.invalid("That task is already open.") }
  seen.check_unchanged(TaskVersion(number, saved))
  if saved.author_id is some(author_id) { check_has_room(db, author_id) }
  if saved.raised is some(raised) and raising.open_task(db, raised.duty_id) is some(other) {
    fail calls.invalid(
      "Task #{other} is open for the same standing duty. It has to be closed first."
    )
  }

  db.tasks.put(number, Task { ..saved, closing: none, revision: saved.revision + 1 })
  logbook.record(edit db, edit tx, :task(number), "reopened {mention(number, saved.details)}")
}

pub type Note = Text
  where not it.is_blank() and it.char_count() <= 1_000, "Enter a note of up to 1,000 characters."

export mutation add_note(_: User, edit db: State, edit tx: Tx, number: Int, note: Note) {
  deed = "added a note to {mention(number, access.task(db, number).details)}"
  logbook.record(edit db, edit tx, :task(number), deed, remark: note)
}

// Says what's different, for the log.
fn edits(number: Int, was: TaskDetails, now: TaskDetails, post_title: Str) -> List<Text> {
  claim result.is_empty() == (was == now)

  task = mention(number, now)
  var deeds = List<Text>()
  if now.title != was.title {
    deeds.push("renamed {mention(number, was)} to “{now.title}”")
  }

  if now.description != was.description { deeds.push("changed the details of {task}") }
  if now.priority != was.priority { deeds.push("made {task} {now.priority.name} priority") }
  if now.due != was.due { deeds.push("changed when {task} is due") }
  if now.post_id != was.post_id { deeds.push("moved {task} to {post_title}") }
  deeds
}

fn check_open(db: State, task: Task) {
  if task.closing is some(closing) {
    name = account.name_of(db, closing.user_id)
    fail calls.invalid("{name} has already {closing.outcome.name} this task.")
  }
}

fn check_has_room(db: State, author_id: Str) {
  if db.tasks.count_by(it => it.open_by, author_id) >= max_open_by_author {
    name = account.name_of(db, author_id)
    fail calls.invalid("{name} has added too many open tasks. One has to be closed first.")
  }
}

fn check_due(due: Moment?, now: Moment) {
  if due is some(moment) and moment < now {
    fail calls.invalid("That time has already passed.", field: "due")
  }
}

pub fn mention(number: Int, details: TaskDetails) -> Text { "#{number} “{details.title}”" }
