// The rules that every change to the saved data has to follow, whichever mutation made it. If one
// is broken, nothing is saved. NOTES.md has them in plain words.
import server/saved_state { Checks, Tx }
import ./duties
import ./outline
import ./post { top_id }
import ./roles { Role }
import ./state { State }
import ./task { Task }

fn is_coordinator(tx: Tx) -> Bool { tx.role >= Role.coordinator.rank() }

pub fn guard_names(before: State, after: State, edit tx: Tx) {
  only_own_name = after.names.all_changes(before.names, (id, _, _) => id == tx.user_id)
  tx.guard_rule(
    "only a coordinator can set someone else's name",
    only_own_name or is_coordinator(tx),
  )
}

pub fn guard_chart(before: State, after: State, edit tx: Tx) {
  top_stays = after.posts.all_changes(before.posts, (id, _, new_post) => {
    id != top_id or new_post?.holder is not none
  })

  tx.guard_rule("the top post is never emptied or removed", top_stays)

  is_same_chart = after.posts.all_changes(before.posts, (_, old_post, new_post) => {
    old_post?.details == new_post?.details
      and old_post?.position == new_post?.position
      and old_post?.parent_id == new_post?.parent_id
  })

  tx.guard_rule("only a coordinator changes the chart", is_same_chart or is_coordinator(tx))
}

pub fn guard_holders(before: State, after: State, edit tx: Tx) {
  is_by_consent = after.posts.all_changes(before.posts, (_, old_post, new_post) => {
    arriving = new_post?.holder else return true
    leaving = old_post?.holder else return arriving.user_id == tx.user_id
    arriving.user_id == leaving.user_id
      or (arriving.user_id == tx.user_id and leaving.offer?.relief_id == tx.user_id)
  })

  tx.guard_rule("a post is only filled by someone who takes it or accepts it", is_by_consent)

  is_released = after.posts.all_changes(before.posts, (_, old_post, new_post) => {
    leaving = old_post?.holder else return true
    new_post?.holder is not none or leaving.user_id == tx.user_id or is_coordinator(tx)
  })

  tx.guard_rule("only its holder or a coordinator empties a post", is_released)

  is_offered_fairly = after.posts.all_changes(before.posts, (_, old_post, new_post) => {
    offer = new_post?.holder?.offer else return true
    holder = old_post?.holder else return false
    holder.offer == offer or holder.user_id == tx.user_id or is_coordinator(tx)
  })

  tx.guard_rule("only its holder or a coordinator offers a post", is_offered_fairly)
}

// Disabling an account changes no post, so this looks at them all.
pub fn guard_accounts(after: State, edit tx: Tx) {
  can_sign_in = after.posts.all().values().all(post => {
    holder = post.holder else return true
    tx.members.get(holder.user_id)?.disabled != true
  })

  tx.guard_rule("nobody who holds a post is disabled", can_sign_in)
}

pub fn guard_briefings(before: State, after: State, edit tx: Tx) {
  is_kept = after.briefings.all_changes(before.briefings, ((post_id, _), old_note, new_note) => {
    old_note is none or (new_note is none and not after.posts.has(post_id))
  })

  tx.guard_rule("a briefing stays as it was written while its post lasts", is_kept)
}

pub fn guard_tasks(before: State, after: State, edit tx: Tx) {
  is_kept = after.tasks.all_changes(before.tasks, (_, _, new_task) => new_task is not none)
  tx.guard_rule("no task is deleted", is_kept)

  is_finished_fairly = after.tasks.all_changes(before.tasks, (_, old_task, new_task) => {
    closing = new_task?.closing else return true
    if closing.outcome != :finished or old_task?.closing == closing { return true }
    closing.user_id == tx.user_id
      and old_task is some(task)
      and answers_for(before, tx.user_id, task)
  })

  tx.guard_rule("only whoever answers for a task finishes it", is_finished_fairly)

  is_their_business = after.tasks.all_old_rows(before.tasks, task => {
    is_coordinator(tx)
      or task.author_id == tx.user_id
      or task.closing?.user_id == tx.user_id
      or answers_for(before, tx.user_id, task)
  })

  tx.guard_rule("a bystander can't change a task", is_their_business)
}

fn answers_for(db: State, user_id: Str, task: Task) -> Bool {
  duties.answerer(db, task.details.post_id) == user_id
}

pub fn guard_log(before: State, after: State, edit tx: Tx) {
  is_only_added_to = after.log.all_old_rows(before.log, _ => false)
  tx.guard_rule("nothing in the log is changed or removed", is_only_added_to)

  is_signed = after.log.all_new_values(before.log, entry => entry.user_id, id => id == tx.user_id)
  tx.guard_rule("nothing is logged in someone else's name", is_signed)
}

// A loop or a loose end has to go through a post that has changed, so only those are followed.
pub fn guard_shape(before: State, after: State, edit checks: Checks) {
  leads_to_top = after.posts.all_changes(before.posts, (id, _, new_post) => match new_post {
    some(post) =>
      (id == top_id) == (post.parent_id is none) and outline.is_within(after, id, top_id)
    none => after.posts.count_by(it => it.parent, id) == 0
  })

  checks.guard_rule("every post leads up to the top post", leads_to_top)
}

pub fn guard_attachment(before: State, after: State, edit checks: Checks) {
  has_post = after.tasks.all_new_values(
    before.tasks,
    task => task.details.post_id,
    id => after.posts.has(id),
  )
  checks.guard_rule("a task's post is on the chart", has_post)

  none_left = after.posts.all_changes(before.posts, (id, _, new_post) => {
    new_post is not none or after.tasks.count_by(it => it.post, id) == 0
  })

  checks.guard_rule("a removed post leaves no task behind", none_left)
}
