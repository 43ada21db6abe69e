// Open tasks as the page lists them.
import server/backend { User }
import ./access
import ./board { Person, PostName }
import ./duties
import ./logbook { Line }
import ./state { State }
import ./task { Priority, Task }

// A task as someone saw it. A page sends this back, so that nobody closes a task that has changed.
pub data TaskVersion { number: Int, revision: Int }

pub fn TaskVersion.new(number: Int, task: Task) -> TaskVersion {
  TaskVersion { number, revision: task.revision }
}

pub data OpenTask {
  version: TaskVersion,
  title: Text,
  priority: Priority,
  due: Moment?,
  post: PostName,
  is_passed_up: Bool,  // Its own post is empty.
  answerer: Person,
  latest_note: Line?,
}

// The tasks that the user answers for.
export query mine(user: User, db: State) -> List<OpenTask> {
  open_at(db, user.id, db.posts.all().keys().filter(id => duties.answerer(db, id) == user.id))
}

// The open tasks of these posts, by priority, then by when they're due, and then oldest first.
pub fn open_at(db: State, viewer_id: Str, post_ids: [Text]) -> List<OpenTask> {
  var found = List<OpenTask>()
  for post_id in post_ids {
    for row in db.tasks.all_with_key(it => it.open_at, post_id) {
      found.push(listed(db, viewer_id, row.key(), row.value()))
    }
  }

  found.sort_by(it => (Int(it.priority), it.due?.ms() else Int.max_value(), it.version.number))
  found
}

fn listed(db: State, viewer_id: Str, number: Int, task: Task) -> OpenTask {
  details = task.details
  post = access.post(db, details.post_id)
  OpenTask {
    version: TaskVersion(number, task),
    title: details.title,
    priority: details.priority,
    due: details.due,
    post: PostName { id: details.post_id, title: post.details.title },
    is_passed_up: post.holder is none,
    answerer: board.person(db, viewer_id, duties.answerer(db, details.post_id)),
    latest_note: logbook.about_task(db, number).first_where(line => not line.remark.is_empty()),
  }
}
