// The rules on tasks, whether a person added them or a standing duty raised them.
part of rules

pub fn on_tasks(before: State, after: State, edit tx: Tx) {
  kept_tasks = tx.keeps_rule("no task is deleted", tasks_stay(before, after))
  proved require kept_tasks

  kept_finishing = tx.keeps_rule(
    "only whoever answers for a task finishes it",
    finished_by_answerer(before, after, tx),
  )
  proved require kept_finishing

  kept_changing =
    tx.keeps_rule("a bystander can't change a task", changed_by_right(before, after, tx))
  proved require kept_changing

  kept_authorship =
    tx.keeps_rule("a task's author is whoever added it", authors_stay(before, after, tx))
  proved require kept_authorship

  kept_closings = tx.keeps_rule(
    "no task is closed in someone else's name",
    closings_are_signed(before, after, tx),
  )
  proved require kept_closings

  kept_closed = tx.keeps_rule(
    "a closed task stays as it is until it's reopened",
    closed_tasks_stay(before, after),
  )
  proved require kept_closed

  kept_revisions =
    tx.keeps_rule("a change to a task raises its revision", revisions_go_up(before, after))
  proved require kept_revisions

  kept_bound = tx.keeps_rule(
    "no one person's open tasks swamp the center",
    open_tasks_are_bounded(before, after),
  )
  proved require kept_bound
}

pub fn task_invariants(before: State, after: State, edit checks: Checks) {
  kept_posts = checks.keeps_rule("a task's post is on the chart", tasks_have_posts(before, after))
  proved require kept_posts

  checks.guard_rule("a removed post leaves no task behind", no_task_is_left_behind(before, after))
}

fn tasks_stay(before: State, after: State) -> Bool {
  after.tasks.all_changes(before.tasks, (_, _, new_task) => new_task is not none)
}

fn finished_by_answerer(before: State, after: State, tx: Tx) -> Bool {
  after.tasks.all_changes(before.tasks, (_, old_task, new_task) => {
    closing = new_task?.closing else return true
    if closing.outcome != :finished or old_task?.closing == closing { return true }
    closing.user_id == tx.user_id
      and old_task is some(task)
      and duties.answerer(before, task.details.post_id) == tx.user_id
  })
}

fn changed_by_right(before: State, after: State, tx: Tx) -> Bool {
  after.tasks.all_changes(before.tasks, (_, old_task, new_task) => {
    task = old_task else return true
    is_coordinator(tx)
      or (new_task is some(now) and only_misses_rounds(task, now))
      or task.author_id == tx.user_id
      or task.closing?.user_id == tx.user_id
      or duties.answerer(before, task.details.post_id) == tx.user_id
  })
}

// Being a task's author, or whoever closed it, gives the right to change it. So this rule and the
// next say how someone comes to be either.
fn authors_stay(before: State, after: State, tx: Tx) -> Bool {
  after.tasks.all_changes(before.tasks, (_, old_task, new_task) => {
    task = new_task else return true
    if old_task is some(was) {
      task.author_id == was.author_id and task.raised?.duty_id == was.raised?.duty_id
    } else {
      task.author_id == if task.raised is none { some(tx.user_id) } else { none }
    }
  })
}

fn closings_are_signed(before: State, after: State, tx: Tx) -> Bool {
  after.tasks.all_changes(before.tasks, (_, old_task, new_task) => {
    closing = new_task?.closing else return true
    old_task?.closing == closing or closing.user_id == tx.user_id
  })
}

fn closed_tasks_stay(before: State, after: State) -> Bool {
  after.tasks.all_changes(before.tasks, (_, old_task, new_task) => {
    (some(was), some(now)) = (old_task, new_task) else return true
    was.closing is none or now.closing is none or is_only_passed_up(before, after, was, now)
  })
}

// Finishing a task and accepting a post both tell by the revision whether a screen is behind.
fn revisions_go_up(before: State, after: State) -> Bool {
  after.tasks.all_changes(before.tasks, (_, old_task, new_task) => {
    (some(was), some(now)) = (old_task, new_task) else return true
    now.revision > was.revision
      or is_only_passed_up(before, after, was, now)
      or only_misses_rounds(was, now)
  })
}

// Whether all that has happened to a task is that it has missed rounds. That's nobody's doing, and
// `only_rounds_are_missed` says when it may.
fn only_misses_rounds(was: Task, now: Task) -> Bool {
  rounds_missed(now) > rounds_missed(was) and now == Task { ..was, raised: now.raised }
}

fn rounds_missed(task: Task) -> Int { task.raised?.rounds_missed else 0 }

// Whether all that has happened to a task is that its post was removed, and it went to the one
// above.
fn is_only_passed_up(before: State, after: State, was: Task, now: Task) -> Bool {
  post_id = now.details.post_id
  not after.posts.has(was.details.post_id)
    and before.posts.get(was.details.post_id)?.parent_id == post_id
    and now == Task { ..was, details: TaskDetails { ..was.details, post_id } }
}

// This only judges a task that's added or reopened, so any that an earlier release saved over the
// limit can still be worked on.
fn open_tasks_are_bounded(before: State, after: State) -> Bool {
  after.tasks.all_changes(before.tasks, (_, old_task, new_task) => {
    task = new_task else return true
    author_id = task.author_id else return true
    task.closing is not none
      or (old_task is some(was) and was.closing is none)
      or after.tasks.count_by(it => it.open_by, author_id) <= max_open_by_author
  })
}

fn tasks_have_posts(before: State, after: State) -> Bool {
  after.tasks.all_new_values(before.tasks, task => task.details.post_id, id => after.posts.has(id))
}

fn no_task_is_left_behind(before: State, after: State) -> Bool {
  after.posts.all_changes(before.posts, (id, old_post, new_post) => {
    old_post is none or new_post is not none or after.tasks.count_by(it => it.post, id) == 0
  })
}
