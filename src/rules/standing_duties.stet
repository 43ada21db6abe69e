// The rules on standing duties, and on the tasks that they raise. Here a duty is always a standing
// one. Who answers for a task is in duties.stet.
part of rules

pub fn on_standing_duties(before: State, after: State, edit tx: Tx) {
  kept_standing_duties = tx.keeps_rule(
    "only a coordinator changes standing duties",
    standing_duties_are_coordinated(before, after, tx),
  )
  proved require kept_standing_duties

  kept_kinds = tx.keeps_rule("a standing duty's kind never changes", kinds_stay(before, after))
  proved require kept_kinds

  kept_duty_bound = tx.keeps_rule(
    "no standing duty is added to a center that has its fill",
    standing_duties_are_bounded(before, after),
  )
  proved require kept_duty_bound

  kept_descriptions = tx.keeps_rule(
    "a standing duty's description is filed for its tasks, and stays as it was",
    descriptions_are_filed(before, after),
  )
  proved require kept_descriptions

  kept_raising = tx.keeps_rule(
    "a task is only raised when its standing duty calls for it",
    raised_when_called_for(before, after, tx),
  )
  proved require kept_raising

  kept_misses = tx.keeps_rule(
    "only an open task misses a round, as that passes",
    only_rounds_are_missed(before, after),
  )
  proved require kept_misses

  kept_rounds = tx.keeps_rule(
    "each round is raised or missed, once and never early",
    rounds_count_once(before, after, tx),
  )
  proved require kept_rounds

  kept_order = tx.keeps_rule(
    "a round that has come is counted before its task is closed or reopened",
    rounds_count_before_closing(before, after, tx),
  )
  proved require kept_order

  kept_arrivals = tx.keeps_rule(
    "whoever comes to hold a post has its arrival duties raised",
    arrivals_raise_tasks(before, after),
  )
  proved require kept_arrivals
}

pub fn standing_duty_invariants(before: State, after: State, edit checks: Checks) {
  kept_duty_posts = checks.keeps_rule(
    "a standing duty's post is on the chart",
    standing_duties_have_posts(before, after),
  )
  proved require kept_duty_posts

  checks.guard_rule(
    "a removed post leaves no standing duty behind",
    no_standing_duty_is_left_behind(before, after),
  )

  checks.guard_rule("a standing duty never has two open tasks", one_open_task_each(before, after))
}

fn standing_duties_are_coordinated(before: State, after: State, tx: Tx) -> Bool {
  is_coordinator(tx)
    or after.standing_duties.all_changes(before.standing_duties, (_, old_duty, new_duty) => {
      only_keeps_time(old_duty, new_duty, tx)
    })
}

// Whether all that has happened to a duty is that its next round has moved past those that came.
fn only_keeps_time(old_duty: Duty?, new_duty: Duty?, tx: Tx) -> Bool {
  old_duty is some(was) and new_duty == was.after_rounds_by(tx.now)
}

fn kinds_stay(before: State, after: State) -> Bool {
  after.standing_duties.all_changes(before.standing_duties, (_, old_duty, new_duty) => {
    (some(was), some(now)) = (old_duty, new_duty) else return true
    (was.details.kind is :on_arrival) == (now.details.kind is :on_arrival)
  })
}

fn standing_duties_are_bounded(before: State, after: State) -> Bool {
  after.standing_duties.size() <= max(max_duties, before.standing_duties.size())
}

fn descriptions_are_filed(before: State, after: State) -> Bool {
  after.descriptions.all_old_rows(before.descriptions, _ => false)
    and after.standing_duties.all_new_values(
      before.standing_duties,
      duty => (duty.description_id, Text(duty.details.description)),
      ((filed_id, description)) => if filed_id is some(id) {
        after.descriptions.get(id) == description
      } else {
        description.is_empty()
      },
    )
}

// Otherwise anyone could add a task that has no author, and counts toward nobody's limit.
fn raised_when_called_for(before: State, after: State, tx: Tx) -> Bool {
  after.tasks.all_changes(before.tasks, (_, old_task, new_task) => {
    (none, some(task)) = (old_task, new_task) else return true
    raised = task.raised else return true
    duty = before.standing_duties.get(raised.duty_id) else return false
    if duty.is_paused { return false }
    if duty.next_round is some(round) {
      round <= tx.now
        and has_moved_on(before, after, raised.duty_id)
        and is_made_from(duty, round, task)
    } else {
      is_arrival(before.posts.get(duty.post_id), after.posts.get(duty.post_id))
        and is_made_from(duty, tx.now, task)
        and raised.rounds_missed == 0
    }
  })
}

fn is_made_from(duty: Duty, start: Moment, task: Task) -> Bool {
  task.closing is none
    and task.description_id == duty.description_id
    and task.details == TaskDetails {
      title: duty.details.title,
      post_id: duty.post_id,
      priority: duty.details.priority,
      due: duty.details.minutes_allowed.map(minutes => start + 1m * minutes),
    }
}

fn is_arrival(old_post: Post?, new_post: Post?) -> Bool {
  old_post is some(was)
    and new_post?.holder is some(holder)
    and was.holder?.user_id != holder.user_id
}

fn only_rounds_are_missed(before: State, after: State) -> Bool {
  after.tasks.all_changes(before.tasks, (_, old_task, new_task) => {
    (some(was), some(now)) = (old_task, new_task) else return true
    rounds_missed(now) == rounds_missed(was)
      or (rounds_missed(now) > rounds_missed(was)
        and was.closing is none
        and was.raised is some(raised)
        and has_moved_on(before, after, raised.duty_id))
  })
}

// Whether a duty had a next round, and now has another or is gone. The two rules above only let a
// round be counted then, which is when the one below adds them up.
fn has_moved_on(before: State, after: State, duty_id: Str) -> Bool {
  before.standing_duties.get(duty_id)?.next_round is some(round)
    and after.standing_duties.get(duty_id)?.next_round != round
}

// Whenever a schedule changes, all the rounds that have come are counted, and none is left to come
// again.
fn rounds_count_once(before: State, after: State, tx: Tx) -> Bool {
  after.standing_duties.all_changes(before.standing_duties, (id, old_duty, new_duty) => {
    has_same_schedule = old_duty?.next_round == new_duty?.next_round
      and old_duty?.details.kind == new_duty?.details.kind
      and old_duty?.is_paused == new_duty?.is_paused
    if has_same_schedule { return true }
    if new_duty?.next_round is some(round) and round <= tx.now { return false }
    was = old_duty else return true
    was.next_round is none
      or rounds_counted(before, after, id) == if was.is_paused { 0 } else { was.rounds_by(tx.now) }
  })
}

// How many of a duty's rounds this change has raised a task for, or counted as missed.
fn rounds_counted(before: State, after: State, duty_id: Str) -> i128 {
  raised = after.tasks.total_change(before.tasks, task => if task.raised?.duty_id == duty_id {
    1
  } else {
    0
  })

  missed = after.tasks.total_change(before.tasks, task => if task.raised?.duty_id == duty_id {
    rounds_missed(task)
  } else {
    0
  })

  raised + missed
}

// Whether a round is missed goes by whether a task was open at the round's own time.
fn rounds_count_before_closing(before: State, after: State, tx: Tx) -> Bool {
  after.tasks.all_changes(before.tasks, (_, old_task, new_task) => {
    (some(was), some(now)) = (old_task, new_task) else return true
    raised = was.raised else return true
    round = after.standing_duties.get(raised.duty_id)?.next_round else return true
    was.closing == now.closing or round > tx.now
  })
}

// This covers any way of coming to hold a post that's added later.
fn arrivals_raise_tasks(before: State, after: State) -> Bool {
  after.posts.all_changes(before.posts, (post_id, old_post, new_post) => {
    not is_arrival(old_post, new_post) or has_arrival_tasks(after, post_id)
  })
}

fn has_arrival_tasks(db: State, post_id: Str) -> Bool {
  claim result == raising.has_seen_to_all(db, post_id)

  db.standing_duties.all_with_key(it => it.post, post_id).keys().all(id => {
    duty = db.standing_duties.get(id) else return true
    duty.details.kind is :repeating(_) or duty.is_paused or not open_tasks(db, id).is_empty()
  })
}

fn open_tasks(db: State, duty_id: Str) -> List<Int> {
  claim every number: Int {
    result.has(number) == (raising.open_for(db, number) == duty_id)
  }

  db.tasks.all_with_key(it => it.open_for, duty_id).keys()
}

fn standing_duties_have_posts(before: State, after: State) -> Bool {
  after.standing_duties.all_new_values(
    before.standing_duties,
    duty => duty.post_id,
    id => after.posts.has(id),
  )
}

fn no_standing_duty_is_left_behind(before: State, after: State) -> Bool {
  after.posts.all_changes(before.posts, (id, _, new_post) => {
    new_post is not none or after.standing_duties.count_by(it => it.post, id) == 0
  })
}

fn one_open_task_each(before: State, after: State) -> Bool {
  after.tasks.all_changes(before.tasks, (_, _, new_task) => {
    raised = new_task?.raised else return true
    after.tasks.count_by(it => it.open_for, raised.duty_id) <= 1
  })
}
