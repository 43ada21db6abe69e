// Open tasks as the page lists them.
import server/backend { User }
import ./access
import ./board { Person, PostName }
import ./duties { owed_by }
import ./logbook { Line }
import ./state { State }
import ./task { Priority, Raised, Task }

// A task as someone saw it. A page sends this back, so that nobody closes a task that has changed.
pub data TaskVersion { number: Int, revision: Int }

pub fn TaskVersion.new(number: Int, task: Task) -> TaskVersion {
  TaskVersion { number, revision: task.revision }
}

pub data OpenTask {
  version: TaskVersion,
  title: Text,
  priority: Priority,
  due: Moment?,
  post: PostName,
  is_passed_up: Bool,  // Its own post is empty.
  answerer: Person,
  latest_note: Line?,
  raised: Raised?,
}

// The tasks that the user answers for.
export query mine(user: User, db: State) -> List<OpenTask> {
  // Everything on the list is an open task that's theirs, and is there once.
  claim if succeeds {
    every shown in result {
      is_true_to(db, user.id, shown) and shown.answerer.id == user.id
    }
  }

  claim if succeeds { result.all_distinct(shown => shown.version.number) }

  // No open task of theirs is left off it.
  claim succeeds and every number: Int {
    if open_post(db, number) is some(post_id) and owed_by(db.posts, post_id) == user.id {
      any shown in result { shown.version.number == number }
    }
  }

  open_at(db, user.id, db.posts.all().keys().filter(id => duties.answerer(db, id) == user.id))
}

// The id of a task's post, if there's such a task and it's open.
pub spec fn open_post(db: State, number: Int) -> Text? {
  task = try db.tasks.row(number)
  if task.closing is none { task.details.post_id } else { none }
}

// Whether a row of a list shows an open task as it's saved, with whoever answers for it.
spec fn is_true_to(db: State, viewer_id: Text, shown: OpenTask) -> Bool {
  db.tasks.row(shown.version.number) is some(task)
    and task.closing is none
    and shown.version.revision == task.revision
    and shown.title == task.details.title
    and shown.priority == task.details.priority
    and shown.due == task.details.due
    and shown.raised == task.raised
    and shown.post.id == task.details.post_id
    and owed_by(db.posts, task.details.post_id) == shown.answerer.id
    and shown.answerer.is_me == (shown.answerer.id == viewer_id)
}

// The open tasks of these posts, by priority, then by when they're due, and then oldest first.
pub fn open_at(db: State, viewer_id: Str, post_ids: [Text]) -> List<OpenTask> {
  claim if every id in post_ids { db.posts.has(id) } { succeeds }
  claim if succeeds {
    every shown in result {
      is_true_to(db, viewer_id, shown) and post_ids.has(shown.post.id)
    }
  }

  claim if succeeds and post_ids.all_distinct(id => id) {
    result.all_distinct(shown => shown.version.number)
  }

  claim if succeeds {
    every number: Int {
      if open_post(db, number) is some(post_id) and post_ids.has(post_id) {
        any shown in result { shown.version.number == number }
      }
    }
  }

  var found = open_numbers(db, post_ids).map(number => listed(db, viewer_id, number))
  found.sort_by(it => (Int(it.priority), it.due?.ms() else Int.max_value(), it.version.number))
  found
}

pub fn open_numbers(db: State, post_ids: [Text]) -> List<Int> {
  claim every number: Int { result.has(number) == is_open_at(db, number, post_ids) }
  claim if post_ids.all_distinct(id => id) { result.all_distinct(number => number) }

  var numbers = List<Int>()
  for _done, post_id in post_ids {
    invariant every number: Int {
      numbers.has(number) == is_open_at(db, number, post_ids[.._done])
    }

    invariant if post_ids.all_distinct(id => id) { numbers.all_distinct(number => number) }

    numbers.append(db.tasks.all_with_key(it => it.open_at, post_id).keys())
  }

  numbers
}

pub spec fn is_open_at(db: State, number: Int, post_ids: [Text]) -> Bool {
  open_post(db, number) is some(post_id) and post_ids.has(post_id)
}

fn listed(db: State, viewer_id: Str, number: Int) -> OpenTask {
  claim if open_post(db, number) is some(post_id) and db.posts.has(post_id) { succeeds }
  claim if succeeds { result.version.number == number }
  claim if succeeds and open_post(db, number) is not none { is_true_to(db, viewer_id, result) }

  task = access.task(db, number)
  details = task.details
  post = access.post(db, details.post_id)
  OpenTask {
    version: TaskVersion(number, task),
    title: details.title,
    priority: details.priority,
    due: details.due,
    post: PostName { id: details.post_id, title: post.details.title },
    is_passed_up: post.holder is none,
    answerer: board.person(db, viewer_id, duties.answerer(db, details.post_id)),
    latest_note: logbook.latest_note(db, number),
    raised: task.raised,
  }
}
