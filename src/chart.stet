// How coordinators draw up the chart.
import calls { Edit, Seen }
import server/backend { Staff, Tx }
import ./access
import ./account
import ./board { ChartPost, PostName }
import ./labels
import ./logbook
import ./outline
import ./post { Holder, Post, PostDetails, PostTitle, max_posts, top_id }
import ./soundness { is_in_same_place, is_sound }
import ./standing_duties
import ./state { State }
import ./task { Task, TaskDetails }

// This is the chart that everyone sees, but it keeps others off the editor's screen.
export query to_edit(staff: Staff, db: State) -> List<ChartPost> { board.chart_posts(db, staff.id) }

// The top post can't be empty, so whoever opens the center is its first holder.
export mutation open_center(_: Staff, edit db: State, edit tx: Tx, title: PostTitle) {
  if db.posts.has(top_id) { fail calls.invalid("The center is already open.") }
  check_has_room(db)
  check_title(db, top_id, title)
  holder = Holder { user_id: tx.user_id, since: tx.now }
  db.posts.insert(top_id, Post { details: PostDetails { title }, parent_id: none, holder })
  logbook.record(edit db, edit tx, :staffing(top_id), "opened the center as {title}")
}

export mutation add(
  _: Staff,
  edit db: State,
  edit tx: Tx,
  parent_id: Text,
  details: PostDetails,
) -> Text {
  claim if succeeds and is_sound(old db.posts) { is_sound(db.posts) }

  parent = access.post(db, parent_id)
  check_has_room(db)
  id = tx.new_id()
  check_title(db, id, details.title)
  db.posts.insert(id, Post { details, parent_id, position: next_position(db, parent_id) })
  proof soundness.placing_a_post(old db.posts, db.posts, id, parent_id)
  logbook.record(edit db, edit tx, :chart(id), "added {details.title} under {parent.details.title}")
  id
}

export mutation update(
  _: Staff,
  edit db: State,
  edit tx: Tx,
  id: Text,
  change: Edit<PostDetails>,
) -> PostDetails {
  saved = access.post(db, id)
  details = change.over(saved.details)
  if details == saved.details { return details }
  if details.title != saved.details.title { check_title(db, id, details.title) }
  db.posts.put(id, Post { ..saved, details })

  deed = if details.title == saved.details.title {
    "changed what {details.title} is for"
  } else {
    "renamed {saved.details.title} to {details.title}"
  }

  logbook.record(edit db, edit tx, :chart(id), deed)
  details
}

// Puts a post, with all that's under it, before another of its new parent's posts, or else last.
export mutation move(
  _: Staff,
  edit db: State,
  edit tx: Tx,
  id: Text,
  parent_id: Text,
  before_id: Text?,
) {
  claim if succeeds and is_sound(old db.posts) { is_sound(db.posts) }

  (saved, parent) = (access.post(db, id), access.post(db, parent_id))
  if id == top_id { fail calls.invalid("The top post stays at the top.") }
  if outline.is_within(db, parent_id, id) {
    fail calls.invalid(
      "{saved.details.title} can't report to itself, or to a post that's under it."
    )
  }

  var siblings = outline.children(db, parent_id).filter(other => other != id)
  siblings.insert(siblings.find_where(other => other == before_id) else siblings.size, id)
  db.posts.put(id, Post { ..saved, parent_id })
  for position, sibling_id in siblings {
    invariant db.posts.row(id)?.parent_id == parent_id
    invariant every other: Text {
      other == id or is_in_same_place(old db.posts, db.posts, other)
    }

    _ = db.posts.update(sibling_id, sibling => { sibling.position = position })
  }

  proof soundness.placing_a_post(old db.posts, db.posts, id, parent_id)
  if saved.parent_id != parent_id {
    deed = "moved {saved.details.title} under {parent.details.title}"
    logbook.record(edit db, edit tx, :chart(id), deed)
  }
}

// What was under the post passes to the one above it. Only an empty post can go, so nobody's duties
// change.
export mutation remove(_: Staff, edit db: State, edit tx: Tx, seen: Seen<PostName>) {
  claim if succeeds and is_sound(old db.posts) { is_sound(db.posts) }

  id = seen.value.id
  saved = access.post(db, id)
  seen.check_unchanged(PostName { id, title: saved.details.title })
  if id == top_id { fail calls.invalid("The top post can't be removed.") }
  if saved.holder is some(holder) {
    name = account.name_of(db, holder.user_id)
    fail calls.invalid("{name} holds {saved.details.title}. Only an empty post can be removed.")
  }

  parent_id = saved.parent_id else panic("only the top post has no parent")
  if parent_id == id or not db.posts.has(parent_id) { panic("every post leads up to the top post") }
  pass_posts_up(edit db, id, parent_id)
  db.posts.remove(id)
  proof soundness.removing_a_post(old db.posts, db.posts, id)
  pass_tasks_up(edit db, id, parent_id)
  standing_duties.pass_up(edit db, id, parent_id)
  remove_briefings(edit db, id)
  logbook.record(edit db, edit tx, :chart(id), "removed {saved.details.title}")
}

fn pass_posts_up(edit db: State, id: Str, parent_id: Str) {
  proved require db.posts.has(parent_id)
  claim if succeeds {
    every other: Text {
      if (old db.posts).row(other)?.parent_id == id {
        db.posts.row(other)?.parent_id == parent_id
      } else {
        is_in_same_place(old db.posts, db.posts, other)
      }
    }
  }

  for child_id in outline.children(db, id) {
    child = access.post(db, child_id)
    db.posts.put(child_id, Post { ..child, parent_id, position: next_position(db, parent_id) })
  }
}

// Closed tasks go too, so that one that's reopened has a post.
fn pass_tasks_up(edit db: State, id: Str, parent_id: Str) {
  proved require parent_id != id
  claim every number: Int { db.tasks.row(number)?.details.post_id != id }
  claim every number: Int {
    was = (old db.tasks).row(number)
    identical(
      db.tasks.row(number),
      if was?.details.post_id == id { moved_to(was, parent_id) } else { was },
    )
  }

  numbers = db.tasks.all_with_key(it => it.post, id).keys()
  for _done, number in numbers {
    invariant every other: Int {
      was = (old db.tasks).row(other)
      identical(
        db.tasks.row(other),
        if numbers[.._done].has(other) { moved_to(was, parent_id) } else { was },
      )
    }

    _ = db.tasks.update(number, task => { task.details.post_id = parent_id })
  }
}

spec fn moved_to(was: Task?, post_id: Text) -> Task? {
  task = try was
  Task { ..task, details: TaskDetails { ..task.details, post_id } }
}

fn remove_briefings(edit db: State, id: Str) {
  claim identical(db, State { ..old db, briefings: db.briefings })
  claim every key: (Text, Text) {
    identical(db.briefings.row(key), (old db.briefings).row(key))
      or (key.0 == id and db.briefings.row(key) is none)
  }

  for key in db.briefings.all().under(id).keys() { db.briefings.remove(key) }
}

fn next_position(db: State, parent_id: Str) -> Int {
  siblings = db.posts.all_with_key(it => it.parent, parent_id)
  (siblings.map(row => row.value().position).max() else 0) + 1
}

pub fn check_has_room(db: State) {
  if db.posts.size() >= max_posts {
    fail calls.invalid("The chart has room for 2,000 posts. One has to be removed first.")
  }
}

// People choose a post by its title, so no two may look the same.
fn check_title(db: State, id: Str, title: Str) {
  if not labels.is_one_line(title) {
    fail calls.invalid(
      "A title can't have a tab or a line break. Type it again on one line.",
      field: "title",
    )
  }

  if not labels.is_legible(title) {
    fail calls.invalid(
      "That title has hidden characters. Type it again without them.",
      field: "title",
    )
  }

  if is_title_taken(db, id, title) {
    fail calls.invalid("Another post already has that title.", field: "title")
  }
}

pub fn is_title_taken(db: State, id: Str, title: Str) -> Bool {
  wanted = labels.key(title)
  db.posts.all()
    .to_list()
    .any(((other_id, other)) => other_id != id and labels.key(other.details.title) == wanted)
}
