// How standing duties raise their tasks.
import server/backend { Tx }
import ./logbook
import ./standing_duty { Duty, DutyDetails }
import ./state { State }
import ./task { Raised, Task, TaskDetails }
import ./work

// Call this in each change in which someone comes to hold a post. It can't refuse them.
pub fn on_arrival(edit db: State, edit tx: Tx, post_id: Str) fails nothing {
  claim only_adds_tasks(old db, db, post_id)

  for id in db.standing_duties.all_with_key(it => it.post, post_id).keys() {
    duty = db.standing_duties.get(id) else panic("it was just listed")
    if duty.details.kind is :on_arrival and not duty.is_paused and open_task(db, id) is none {
      raise(edit db, edit tx, duty, Raised { duty_id: id }, tx.now)
    }
  }
}

// Whether each task is as it was, and any new one has been raised on this post.
pub spec fn only_adds_tasks(before: State, after: State, post_id: Text) -> Bool {
  every number: Int {
    identical(after.tasks.row(number), before.tasks.row(number))
      or (before.tasks.row(number) is none
        and after.tasks.row(number) is some(task)
        and task.raised is not none
        and task.details.post_id == post_id)
  }
}

// Deals with each of a duty's rounds that has come, however many an outage has left. A job calls
// this, but may be late. So whatever would change a round's outcome calls it first.
pub fn catch_up(edit db: State, edit tx: Tx, duty_id: Str) fails nothing {
  duty = db.standing_duties.get(duty_id) else return
  first = duty.next_round else return
  rounds = duty.rounds_by(tx.now)
  if rounds == 0 { return }
  db.standing_duties.put(duty_id, duty.after_rounds_by(tx.now))
  if duty.is_paused { return }

  if open_task(db, duty_id) is some(number) {
    _ = db.tasks.update(number, task => {
      if edit task.raised is some(raised) { raised.rounds_missed += rounds }
    })
  } else {
    raise(edit db, edit tx, duty, Raised { duty_id, rounds_missed: rounds - 1 }, first)
  }
}

// The same for the duty that raised a task, if one did.
pub fn catch_up_on_task(edit db: State, edit tx: Tx, number: Int) {
  if db.tasks.get(number)?.raised is some(raised) { catch_up(edit db, edit tx, raised.duty_id) }
}

// The number of a duty's open task, whichever post that's on by now.
pub fn open_task(db: State, duty_id: Str) -> Int? {
  db.tasks.all_with_key(it => it.open_for, duty_id).keys().pop()
}

// The minutes allowed count from `start`.
fn raise(edit db: State, edit tx: Tx, duty: Duty, raised: Raised, start: Moment) {
  post = db.posts.get(duty.post_id) else panic("a standing duty's post is on the chart")
  DutyDetails { title, priority, minutes_allowed, .. } = duty.details
  due = minutes_allowed.map(minutes => start + 1m * minutes)
  details = TaskDetails { title, post_id: duty.post_id, priority, due }
  number = db.tasks.size() + 1
  db.tasks.insert(number, Task {
    details,
    author_id: none,
    raised,
    description_id: duty.description_id,
  })

  event = "{work.mention(number, details)} was raised for {post.details.title}, as a standing duty"
  logbook.record_raising(edit db, edit tx, number, event)
}
