// The rules on the log, and on what has to be in it.
part of rules

pub fn on_log(before: State, after: State, edit tx: Tx) {
  kept_log = tx.keeps_rule("nothing in the log is changed or removed", log_stays(before, after))
  proved require kept_log

  kept_authors =
    tx.keeps_rule("nothing is logged in someone else's name", log_is_signed(before, after, tx))
  proved require kept_authors

  kept_staffing_log =
    tx.keeps_rule("each change of holder or offer is logged", staffing_is_logged(before, after))
  proved require kept_staffing_log

  kept_task_log = tx.keeps_rule("each change to a task is logged", tasks_are_logged(before, after))
  proved require kept_task_log

  kept_duty_log = tx.keeps_rule(
    "each change to a standing duty is logged",
    standing_duties_are_logged(before, after, tx),
  )
  proved require kept_duty_log

  kept_name_log = tx.keeps_rule(
    "each change that someone makes to their name is logged",
    renaming_is_logged(before, after, tx),
  )
  proved require kept_name_log
}

fn log_stays(before: State, after: State) -> Bool { after.log.all_old_rows(before.log, _ => false) }

fn log_is_signed(before: State, after: State, tx: Tx) -> Bool {
  after.log.all_changes(before.log, (_, _, new_entry) => {
    entry = new_entry else return true
    if entry.subject is :task(number) and is_newly_raised(before, after, number) {
      entry.user_id == "" and entry.name == ""
    } else {
      entry.user_id == tx.user_id
    }
  })
}

fn is_newly_raised(before: State, after: State, number: Int) -> Bool {
  not before.tasks.has(number) and after.tasks.get(number)?.raised is not none
}

// An offer is part of its holder, so this covers those too.
fn staffing_is_logged(before: State, after: State) -> Bool {
  after.posts.all_changes(before.posts, (id, old_post, new_post) => {
    // The last two say the same. The index answers at once, even if thousands of posts have
    // changed, and `is_logged` is what a proof can follow.
    old_post?.holder == new_post?.holder
      or after.log.count_by(it => it.staffing, id) > before.log.count_by(it => it.staffing, id)
      or is_logged(before, after, :staffing(id))
  })
}

// This asks the index first too, since one arrival may raise hundreds of tasks.
fn tasks_are_logged(before: State, after: State) -> Bool {
  after.tasks.all_changes(before.tasks, (number, old_task, new_task) => {
    ((old_task, new_task) is (some(was), some(now))
        and (is_only_passed_up(before, after, was, now) or only_misses_rounds(was, now)))
      or after.log.count_by(it => it.task, number) > before.log.count_by(it => it.task, number)
      or is_logged(before, after, :task(number))
  })
}

// When a post is removed, the entry for that stands for its duties too.
fn standing_duties_are_logged(before: State, after: State, tx: Tx) -> Bool {
  after.standing_duties.all_changes(before.standing_duties, (_, old_duty, new_duty) => {
    post_id = old_duty?.post_id else (new_duty?.post_id else return true)
    only_keeps_time(old_duty, new_duty, tx) or is_logged(before, after, :chart(post_id))
  })
}

// Being given a first name isn't a change.
fn renaming_is_logged(before: State, after: State, tx: Tx) -> Bool {
  after.names.all_changes(before.names, (id, old_name, new_name) => {
    (some(was), some(now)) = (old_name, new_name) else return true
    id != tx.user_id or now == was or is_logged(before, after, :own_name)
  })
}

fn is_logged(before: State, after: State, subject: Subject) -> Bool {
  logbook.added_since(after, before, subject) > 0
}
