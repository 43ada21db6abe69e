// A task, as it's saved. It names a post and never a person, which is why it follows the post.
import server/store

pub type TaskTitle = Text
  where not it.is_blank() and it.char_count() <= 140,
    "Say what has to be done, in up to 140 characters."

pub type Description = Text where it.char_count() <= 2_000, "Keep this to 2,000 characters."

// The most pressing comes first.
pub type Priority = urgent | high | routine

pub data TaskDetails {
  title: TaskTitle,
  post_id: Text,
  priority: Priority = :routine,
  due: Moment? = none,
  description: Description = "",
}

pub type Outcome = finished | canceled

// This keeps the post's title, since the post may later be renamed or removed.
pub data Closing { outcome: Outcome, user_id: Text, at: Moment, post_title: Text }

// The standing duty that raised a task, which may since have been removed, and how many of its
// rounds came while the task was open.
pub data Raised { duty_id: Text, rounds_missed: Int = 0 }

// `revision` goes up whenever the task is edited, closed or reopened. A raised task has no author.
pub data Task {
  details: TaskDetails,
  author_id: Text?,
  closing: Closing? = none,
  revision: Int = 1,
  raised: Raised? = none,

  // Until it's edited, a raised task shares its duty's description, and has none in `details`. So
  // read that through work.details_of.
  description_id: Text? = none,
}

// Lists and acceptances name every open task, and an acceptance has room for about 60,000. So one
// person's may only take up a small part of that, which is still far more than a shift needs.
pub const max_open_by_author = 2_000

pub data TaskIndexes {
  post: store.Index<Text>,
  open_at: store.Index<Text>,
  open_by: store.Index<Text>,
  open_for: store.Index<Text>,
}

pub TaskIndexes is store.Indexes<Int, Task> {
  fn add_keys(edit self, _number: Int, task: Task) {
    @post.add(task.details.post_id)
    if task.closing is none {
      @open_at.add(task.details.post_id)
      if task.author_id is some(author_id) { @open_by.add(author_id) }
      if task.raised is some(raised) { @open_for.add(raised.duty_id) }
    }
  }
}
