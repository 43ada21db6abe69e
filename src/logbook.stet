// The record of who did what, and when.
import server/backend { Tx, User }
import ./account
import ./entry { Entry, Subject, Topic }
import ./state { State }

// Logs something that the caller has done to a post, a standing duty, a task or their own name.
pub fn record(edit db: State, edit tx: Tx, subject: Subject, deed: Str, remark: Str = "") {
  name = account.name_of(db, tx.user_id)
  logged = Entry { at: tx.now, user_id: tx.user_id, name, subject, deed, remark }
  db.log.insert(tx.new_id(), logged)
}

// Logs that a task was raised. That's nobody's doing, even if someone's arrival set it off.
pub fn record_raising(edit db: State, edit tx: Tx, number: Int, deed: Str) {
  logged = Entry { at: tx.now, user_id: "", name: "", subject: :task(number), deed, remark: "" }
  db.log.insert(tx.new_id(), logged)
}

// How many entries about a subject have been added since `was`, earlier in the same change.
pub fn added_since(db: State, was: State, subject: Subject) -> i128 {
  db.log.total_change(was.log, entry => if entry.subject == subject { 1 } else { 0 })
}

// Whether each post that has changed since `was` has a new entry about its staffing.
pub spec fn has_logged_each_post(db: State, was: State) -> Bool {
  every id: Text {
    added = added_since(db, was, :staffing(id))
    added > 0 or (added == 0 and identical(db.posts.row(id), was.posts.row(id)))
  }
}

pub spec fn has_logged_no_task(db: State, was: State) -> Bool {
  every number: Int { added_since(db, was, :task(number)) == 0 }
}

// If its author has since been renamed, `name` has both, as in "Fire Chief (now Mal)".
pub data Line { key id: Text, at: Moment, name: Text, subject: Subject, deed: Text, remark: Text }

// `next` is what to pass as `before` for the following page, if there is one.
pub data LogPage { lines: List<Line>, next: Text? }

const page_size = 50

fn line_for(db: State, id: Str, logged: Entry) -> Line {
  Entry { at, user_id, name, subject, deed, remark } = logged
  current = account.name_of(db, user_id)
  both = if current == name { name } else { "{name} (now {current})" }
  Line { id, at, name: both, subject, deed, remark }
}

// Gives the newest entries first, on one topic or on all of them.
export query page(_: User, db: State, topic: Topic?, before: Text?) -> LogPage {
  cursor = before else ""
  found = if topic is some(chosen) {
    db.log
      .all_with_key(it => it.topic, chosen.name)
      .reversed()
      .page(cursor, page_size, (id, logged) => some(line_for(db, id, logged)))
  } else {
    db.log.all().reversed().page(cursor, page_size, (id, logged) => some(line_for(db, id, logged)))
  }

  LogPage { lines: found.items, next: found.next }
}

// A page of a task's history, newest first.
pub fn about_task(db: State, number: Int, before: Text?) -> LogPage {
  found = db.log
    .all_with_key(it => it.task, number)
    .reversed()
    .page(before else "", page_size, (id, logged) => some(line_for(db, id, logged)))
  LogPage { lines: found.items, next: found.next }
}

pub fn latest_note(db: State, number: Int) -> Line? {
  newest = db.log.all_with_key(it => it.note, number).reversed().limit(1)
  newest.map(row => line_for(db, row.key(), row.value())).pop()
}

// The latest entries on who has held a post, its place in the chart and its standing duties.
pub fn about_post(db: State, post_id: Str, limit: Int) -> List<Line> {
  newest = db.log.all_with_key(it => it.post, post_id).reversed().limit(limit)
  newest.map(row => line_for(db, row.key(), row.value()))
}
