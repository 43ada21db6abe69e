// How standing duties raise their tasks.
import server/backend { Tx }
import ./logbook
import ./standing_duty { Duty, DutyDetails }
import ./state { State }
import ./task { Raised, Task, TaskDetails }
import ./work

// Call this in each change in which someone comes to hold a post. It can't refuse them.
pub fn on_arrival(edit db: State, edit tx: Tx, post_id: Str) fails nothing {
  claim only_adds_tasks(old db, db, post_id)
  claim logs_only_raising(old db, db)
  claim identical(db, State { ..old db, tasks: db.tasks, log: db.log })
  claim opens_one_each(old db, db)
  claim has_seen_to_all(db, post_id)

  ids = db.standing_duties.all_with_key(it => it.post, post_id).keys()
  for _done, id in ids {
    invariant only_adds_tasks(old db, db, post_id)
    invariant logs_only_raising(old db, db)
    invariant opens_one_each(old db, db)
    invariant every other in ids[.._done] { is_seen_to(db, other) }

    duty = db.standing_duties.get(id) else panic("it was just listed")
    if duty.details.kind is :on_arrival and not duty.is_paused and open_task(db, id) is none {
      raise(edit db, edit tx, duty, Raised { duty_id: id }, tx.now)
    }
  }
}

// Deals with each of a duty's rounds that has come, however many an outage has left. A job calls
// this, but may be late. So whatever would change a round's outcome calls it first.
pub fn catch_up(edit db: State, edit tx: Tx, duty_id: Str) fails nothing {
  duty = db.standing_duties.get(duty_id) else return
  first = duty.next_round else return
  rounds = duty.rounds_by(tx.now)
  if rounds == 0 { return }
  db.standing_duties.put(duty_id, duty.after_rounds_by(tx.now))
  if duty.is_paused { return }

  if open_task(db, duty_id) is some(number) {
    _ = db.tasks.update(number, task => {
      if edit task.raised is some(raised) { raised.rounds_missed += rounds }
    })
  } else {
    raise(edit db, edit tx, duty, Raised { duty_id, rounds_missed: rounds - 1 }, first)
  }
}

// The same for the duty that raised a task, if one did.
pub fn catch_up_on_task(edit db: State, edit tx: Tx, number: Int) {
  if db.tasks.get(number)?.raised is some(raised) { catch_up(edit db, edit tx, raised.duty_id) }
}

// The number of a duty's open task, whichever post that's on by now.
pub fn open_task(db: State, duty_id: Str) -> Int? {
  claim if result is some(number) {
    open_for(db, number) == duty_id
  } else {
    every number: Int { open_for(db, number) != duty_id }
  }

  db.tasks.all_with_key(it => it.open_for, duty_id).keys().pop()
}

// The minutes allowed count from `start`.
fn raise(edit db: State, edit tx: Tx, duty: Duty, raised: Raised, start: Moment) {
  post = db.posts.get(duty.post_id) else panic("a standing duty's post is on the chart")
  DutyDetails { title, priority, minutes_allowed, .. } = duty.details
  due = minutes_allowed.map(minutes => start + 1m * minutes)
  details = TaskDetails { title, post_id: duty.post_id, priority, due }
  number = db.tasks.size() + 1
  db.tasks.insert(number, Task {
    details,
    author_id: none,
    raised,
    description_id: duty.description_id,
  })

  event = "{work.mention(number, details)} was raised for {post.details.title}, as a standing duty"
  logbook.record_raising(edit db, edit tx, number, event)
}

// ## What the claims say

pub spec fn has_seen_to_all(db: State, post_id: Text) -> Bool {
  every id: Text {
    if db.standing_duties.row(id)?.post_id == post_id { is_seen_to(db, id) }
  }
}

// Whether a duty has an open task, if an arrival calls for one.
spec fn is_seen_to(db: State, duty_id: Text) -> Bool {
  if db.standing_duties.row(duty_id) is some(duty) and duty.details.kind is :on_arrival {
    duty.is_paused or any number: Int { open_for(db, number) == duty_id }
  }
}

// Whether each new task is its duty's only open one.
pub spec fn opens_one_each(before: State, after: State) -> Bool {
  every number: Int {
    if before.tasks.row(number) is none { is_only_open_one(after, number) }
  }
}

// No duty has two open tasks. State.rules proves that every change keeps this true.
pub spec fn has_one_open_each(db: State) -> Bool {
  every number: Int { is_only_open_one(db, number) }
}

spec fn is_only_open_one(db: State, number: Int) -> Bool {
  if open_for(db, number) is some(duty_id) {
    every other: Int { open_for(db, other) != duty_id or other == number }
  }
}

// The id of the duty that raised a task, if that's open.
pub spec fn open_for(db: State, number: Int) -> Text? {
  task = try db.tasks.row(number)
  if task.closing is none { task.raised?.duty_id } else { none }
}

// Whether each new task has a new entry, and each new entry is about a new task, under nobody.
spec fn logs_only_raising(before: State, after: State) -> Bool {
  (every id: Text { logbook.added_since(after, before, :staffing(id)) == 0 })
    and logs_new_tasks(before, after)
    and every id: Text {
      identical(after.log.row(id), before.log.row(id))
        or (before.log.row(id) is none
          and after.log.row(id) is some(entry)
          and entry.user_id == ""
          and entry.name == ""
          and entry.subject is :task(number)
          and is_new(before, after, number))
    }
}

pub spec fn logs_new_tasks(before: State, after: State) -> Bool {
  every number: Int {
    logbook.added_since(after, before, :task(number))
      == if is_new(before, after, number) { 1 } else { 0 }
  }
}

spec fn is_new(before: State, after: State, number: Int) -> Bool {
  before.tasks.row(number) is none and after.tasks.row(number) is not none
}

// Whether each task is as it was, and any new one has been raised on this post.
pub spec fn only_adds_tasks(before: State, after: State, post_id: Text) -> Bool {
  every number: Int {
    identical(after.tasks.row(number), before.tasks.row(number))
      or (before.tasks.row(number) is none
        and after.tasks.row(number) is some(task)
        and task.raised is not none
        and task.details.post_id == post_id)
  }
}
