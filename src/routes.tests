// The log, the briefings and the closed tasks only ever grow. If a screen read all of one, it would
// stop working one day, and any responder could bring that day about.
import calls { Edit, Seen }
import tasks
import extra/data_table { Query }
import server/backend { Tx, User }
import server/saved_state
import ./board { Tenure }
import ./post { Holder, Post, PostDetails, top_id }
import ./state { State }
import ./task { TaskDetails }
import ./task_lists { TaskVersion }

// The things that a responder can do over and over, which each leave as much open as there was.
type Habit = noting | editing | reopening | closing | stepping_down

fn version_of(db: State, number: Int) -> Seen<TaskVersion> {
  Seen.of(TaskVersion(number, db.tasks.get(number) else never))
}

fn repeat(habit: Habit, user: User, edit db: State, edit tx: Tx, words: Str) {
  match habit {
    :noting => work.add_note(user, edit db, edit tx, 1, words)
    :editing => {
      was = db.tasks.get(1)?.details else never
      _ = work.update(user, edit db, edit tx, 1, Edit.of(was, TaskDetails { ..was, title: words }))
    }
    :reopening => {
      work.cancel(user, edit db, edit tx, version_of(db, 1))
      work.reopen(user, edit db, edit tx, version_of(db, 1))
    }
    :closing => {
      number = work.add(user, edit db, edit tx, TaskDetails { title: words, post_id: "shelter" })
      work.cancel(user, edit db, edit tx, version_of(db, number))
    }
    :stepping_down => {
      tenure = Tenure("shelter", db.posts.get("shelter")?.holder else never)
      staffing.vacate(user, edit db, edit tx, Seen.of(tenure), some(Text(words)))
      staffing.take_post(user, edit db, edit tx, "shelter")
    }
  }
}

// Ann holds both posts, and has done one thing 3,000 times. The shelter has one open task.
fn long_history(habit: Habit) -> State {
  (ann, at, filler) = (backend.fake_user("ann"), Moment.epoch(), "🔥".repeat(130))
  var db = State {}, tx = saved_state.fake_tx("ann", at)
  holder = Holder { user_id: "ann", since: at }
  db.posts.insert(top_id, Post { details: PostDetails { title: "Chief" }, parent_id: none, holder })
  db.posts.insert("shelter", Post {
    details: PostDetails { title: "Shelter" },
    parent_id: top_id,
    holder,
  })

  _ = work.add(ann, edit db, edit tx, TaskDetails { title: filler, post_id: "shelter" })
  for count in 0..3_000 { repeat(habit, ann, edit db, edit tx, "{filler} {count}") }
  db
}

test "however a responder piles up history, each query needs only a little memory" {
  (db, user) = (long_history(Habit.all[each(0..5)]), backend.fake_user("ann"))
  expect tasks.isolated(limits: tasks.Limits { memory: 1 << 20 }, () => {
    _ = board.posts(user, db)
    _ = board.pressing_tasks(user, db)
    _ = briefings.latest_for_me(user, db, "shelter")
    _ = briefings.unused_note(user, db, "shelter")
    _ = logbook.page(user, db, none, none)
    _ = offers.first_title(user, db)
    _ = offers.terms(db, "shelter", "")
    _ = post_page.get(user, db, "shelter")
    _ = task_lists.mine(user, db)
    _ = task_page.get(user, db, 1, none)
    _ = task_table.closed(user, db, Query {})
    _ = task_table.open(user, db)
    _ = workload.loads(user, db)
  }) succeeds
}
