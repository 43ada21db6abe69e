// The rules that every change to the saved data has to follow, whichever mutation made it.
// state.stet enforces each one, and has its name in plain words.
import server/saved_state { Tx }
import ./account
import ./duties
import ./entry { Subject }
import ./invitations
import ./labels
import ./logbook
import ./outline
import ./post { Post, max_posts, top_id }
import ./raising
import ./roles { Role }
import ./soundness { is_sound }
import ./standing_duty { Duty, max_duties }
import ./state { State }
import ./task { Task, TaskDetails, max_open_by_author }

fn is_coordinator(tx: Tx) -> Bool { tx.role >= Role.coordinator.rank() }

// ## The chart

pub fn top_stays(before: State, after: State) -> Bool {
  after.posts.all_changes(before.posts, (id, old_post, new_post) => {
    id != top_id or old_post?.holder is none or new_post?.holder is not none
  })
}

pub fn chart_is_coordinated(before: State, after: State, tx: Tx) -> Bool {
  is_coordinator(tx) or has_same_chart(before, after)
}

// The rules on holders let a coordinator empty a post or end its offer. This keeps that from being
// a side effect of adding, renaming, moving or removing a post, whether that one or another.
pub fn redrawing_keeps_holders(before: State, after: State) -> Bool {
  is_opening = not before.posts.has(top_id)
  has_same_chart(before, after)
    or after.posts.all_changes(before.posts, (id, old_post, new_post) => {
      old_post?.holder == new_post?.holder or (is_opening and id == top_id)
    })
}

fn has_same_chart(before: State, after: State) -> Bool {
  after.posts.all_changes(before.posts, (_, old_post, new_post) => {
    old_post?.details == new_post?.details
      and old_post?.position == new_post?.position
      and old_post?.parent_id == new_post?.parent_id
  })
}

// This only judges a post that's added, so a larger chart that an earlier release saved still
// works.
pub fn chart_is_bounded(before: State, after: State) -> Bool {
  after.posts.size() <= max_posts
    or after.posts.all_changes(before.posts, (_, old_post, _) => old_post is not none)
}

// A loop or a loose end has to go through a post that was added or moved, so only those are
// followed. When a release starts, `before` is empty, and that's all of them.
pub fn posts_lead_to_top(before: State, after: State) -> Bool {
  claim if result and before.posts.size() == 0 { is_sound(after.posts) }

  if before.posts.size() == 0 { return all_lead_to_top(after) }
  after.posts.all_changes(before.posts, (id, old_post, new_post) => match new_post {
    some(post) if old_post is some(was) and was.parent_id == post.parent_id => true
    some(post) => leads_to_top(after, id, post)
    none => after.posts.count_by(it => it.parent, id) == 0
  })
}

fn all_lead_to_top(db: State) -> Bool {
  claim if result { is_sound(db.posts) }

  db.posts.all().to_list().all(((id, post)) => leads_to_top(db, id, post))
}

fn leads_to_top(db: State, id: Str, post: Post) -> Bool {
  (id == top_id) == (post.parent_id is none) and outline.is_within(db, id, top_id)
}

// ## Holders

pub fn filled_by_consent(before: State, after: State, tx: Tx) -> Bool {
  may_take_top = is_coordinator(tx) and disables_top_holder(before, tx)
  after.posts.all_changes(before.posts, (id, old_post, new_post) => {
    arriving = new_post?.holder else return true
    leaving = old_post?.holder else return arriving.user_id == tx.user_id
    arriving.user_id == leaving.user_id
      or (arriving.user_id == tx.user_id and leaving.offer?.relief_id == tx.user_id)
      or (arriving.user_id == tx.user_id and id == top_id and may_take_top)
  })
}

// Its holder could sign in before this change, so this is the one that has disabled them.
fn disables_top_holder(before: State, tx: Tx) -> Bool {
  holder = before.posts.get(top_id)?.holder else return false
  tx.members.get(holder.user_id)?.disabled == true
}

pub fn tenures_start_on_arrival(before: State, after: State, tx: Tx) -> Bool {
  after.posts.all_changes(before.posts, (_, old_post, new_post) => {
    holder = new_post?.holder else return true
    if old_post?.holder is some(was) and was.user_id == holder.user_id {
      holder.since == was.since
    } else {
      holder.since == tx.now
    }
  })
}

pub fn emptied_by_right(before: State, after: State, tx: Tx) -> Bool {
  after.posts.all_changes(before.posts, (_, old_post, new_post) => {
    leaving = old_post?.holder else return true
    new_post?.holder is not none or leaving.user_id == tx.user_id or is_coordinator(tx)
  })
}

pub fn offered_by_right(before: State, after: State, tx: Tx) -> Bool {
  is_coordinator(tx) or after.posts.all_changes(before.posts, (_, old_post, new_post) => {
    offer = new_post?.holder?.offer else return true
    old_post?.holder?.offer == offer or old_post?.holder?.user_id == tx.user_id
  })
}

pub fn offer_ended_by_right(before: State, after: State, tx: Tx) -> Bool {
  is_coordinator(tx) or after.posts.all_changes(before.posts, (_, old_post, new_post) => {
    holder = old_post?.holder else return true
    offer = holder.offer else return true
    new_post?.holder?.offer == offer
      or tx.user_id == holder.user_id
      or tx.user_id == offer.relief_id
  })
}

// So a relief always answers the offer that they read.
pub fn offers_stay_as_made(before: State, after: State) -> Bool {
  after.posts.all_changes(before.posts, (_, old_post, new_post) => {
    made = old_post?.holder?.offer else return true
    still_open = new_post?.holder?.offer else return true
    still_open == made and new_post?.holder?.user_id == old_post?.holder?.user_id
  })
}

// Disabling or removing an account needn't change a post, so these two rules look at them all.
pub fn holders_can_sign_in(after: State, tx: Tx) -> Bool {
  after.posts.all().values().all(post => {
    holder = post.holder else return true
    can_sign_in(tx, holder.user_id)
  })
}

pub fn reliefs_can_sign_in(after: State, tx: Tx) -> Bool {
  after.posts.all_by(it => it.relief).map(row => row.walk_key()).all(id => can_sign_in(tx, id))
}

fn can_sign_in(tx: Tx, user_id: Str) -> Bool { account.can_sign_in(tx.members.get(user_id)) }

// ## Tasks

pub fn tasks_stay(before: State, after: State) -> Bool {
  after.tasks.all_changes(before.tasks, (_, _, new_task) => new_task is not none)
}

pub fn finished_by_answerer(before: State, after: State, tx: Tx) -> Bool {
  after.tasks.all_changes(before.tasks, (_, old_task, new_task) => {
    closing = new_task?.closing else return true
    if closing.outcome != :finished or old_task?.closing == closing { return true }
    closing.user_id == tx.user_id
      and old_task is some(task)
      and duties.answerer(before, task.details.post_id) == tx.user_id
  })
}

pub fn changed_by_right(before: State, after: State, tx: Tx) -> Bool {
  after.tasks.all_changes(before.tasks, (_, old_task, new_task) => {
    task = old_task else return true
    is_coordinator(tx)
      or (new_task is some(now) and only_misses_rounds(task, now))
      or task.author_id == tx.user_id
      or task.closing?.user_id == tx.user_id
      or duties.answerer(before, task.details.post_id) == tx.user_id
  })
}

// Being a task's author, or whoever closed it, gives the right to change it. So this rule and the
// next say how someone comes to be either.
pub fn authors_stay(before: State, after: State, tx: Tx) -> Bool {
  after.tasks.all_changes(before.tasks, (_, old_task, new_task) => {
    task = new_task else return true
    if old_task is some(was) {
      task.author_id == was.author_id and task.raised?.duty_id == was.raised?.duty_id
    } else {
      task.author_id == if task.raised is none { some(tx.user_id) } else { none }
    }
  })
}

pub fn closings_are_signed(before: State, after: State, tx: Tx) -> Bool {
  after.tasks.all_changes(before.tasks, (_, old_task, new_task) => {
    closing = new_task?.closing else return true
    old_task?.closing == closing or closing.user_id == tx.user_id
  })
}

pub fn closed_tasks_stay(before: State, after: State) -> Bool {
  after.tasks.all_changes(before.tasks, (_, old_task, new_task) => {
    (some(was), some(now)) = (old_task, new_task) else return true
    was.closing is none or now.closing is none or is_only_passed_up(before, after, was, now)
  })
}

// Finishing a task and accepting a post both tell by the revision whether a screen is behind.
pub fn revisions_go_up(before: State, after: State) -> Bool {
  after.tasks.all_changes(before.tasks, (_, old_task, new_task) => {
    (some(was), some(now)) = (old_task, new_task) else return true
    now.revision > was.revision
      or is_only_passed_up(before, after, was, now)
      or only_misses_rounds(was, now)
  })
}

// Whether all that has happened to a task is that it has missed rounds. That's nobody's doing, and
// `only_rounds_are_missed` says when it may.
fn only_misses_rounds(was: Task, now: Task) -> Bool {
  rounds_missed(now) > rounds_missed(was) and now == Task { ..was, raised: now.raised }
}

fn rounds_missed(task: Task) -> Int { task.raised?.rounds_missed else 0 }

// Whether all that has happened to a task is that its post was removed, and it went to the one
// above.
fn is_only_passed_up(before: State, after: State, was: Task, now: Task) -> Bool {
  post_id = now.details.post_id
  not after.posts.has(was.details.post_id)
    and before.posts.get(was.details.post_id)?.parent_id == post_id
    and now == Task { ..was, details: TaskDetails { ..was.details, post_id } }
}

// This only judges a task that's added or reopened, so any that an earlier release saved over the
// limit can still be worked on.
pub fn open_tasks_are_bounded(before: State, after: State) -> Bool {
  after.tasks.all_changes(before.tasks, (_, old_task, new_task) => {
    task = new_task else return true
    author_id = task.author_id else return true
    task.closing is not none
      or (old_task is some(was) and was.closing is none)
      or after.tasks.count_by(it => it.open_by, author_id) <= max_open_by_author
  })
}

pub fn tasks_have_posts(before: State, after: State) -> Bool {
  after.tasks.all_new_values(before.tasks, task => task.details.post_id, id => after.posts.has(id))
}

pub fn no_task_is_left_behind(before: State, after: State) -> Bool {
  after.posts.all_changes(before.posts, (id, old_post, new_post) => {
    old_post is none or new_post is not none or after.tasks.count_by(it => it.post, id) == 0
  })
}

// ## Standing duties

pub fn duties_are_coordinated(before: State, after: State, tx: Tx) -> Bool {
  is_coordinator(tx)
    or after.standing_duties.all_changes(before.standing_duties, (_, old_duty, new_duty) => {
      only_keeps_time(old_duty, new_duty, tx)
    })
}

// Whether all that has happened to a duty is that its next round has moved past those that came.
fn only_keeps_time(old_duty: Duty?, new_duty: Duty?, tx: Tx) -> Bool {
  old_duty is some(was) and new_duty == was.after_rounds_by(tx.now)
}

pub fn kinds_stay(before: State, after: State) -> Bool {
  after.standing_duties.all_changes(before.standing_duties, (_, old_duty, new_duty) => {
    (some(was), some(now)) = (old_duty, new_duty) else return true
    (was.details.kind is :on_arrival) == (now.details.kind is :on_arrival)
  })
}

pub fn duties_are_bounded(before: State, after: State) -> Bool {
  after.standing_duties.size() <= max(max_duties, before.standing_duties.size())
}

pub fn descriptions_are_filed(before: State, after: State) -> Bool {
  after.descriptions.all_old_rows(before.descriptions, _ => false)
    and after.standing_duties.all_new_values(
      before.standing_duties,
      duty => (duty.description_id, Text(duty.details.description)),
      ((filed_id, description)) => if filed_id is some(id) {
        after.descriptions.get(id) == description
      } else {
        description.is_empty()
      },
    )
}

// Otherwise anyone could add a task that has no author, and counts toward nobody's limit.
pub fn raised_when_called_for(before: State, after: State, tx: Tx) -> Bool {
  after.tasks.all_changes(before.tasks, (_, old_task, new_task) => {
    (none, some(task)) = (old_task, new_task) else return true
    raised = task.raised else return true
    duty = before.standing_duties.get(raised.duty_id) else return false
    if duty.is_paused { return false }
    if duty.next_round is some(round) {
      round <= tx.now
        and has_moved_on(before, after, raised.duty_id)
        and is_made_from(duty, round, task)
    } else {
      is_arrival(before.posts.get(duty.post_id), after.posts.get(duty.post_id))
        and is_made_from(duty, tx.now, task)
        and raised.rounds_missed == 0
    }
  })
}

pub fn only_rounds_are_missed(before: State, after: State) -> Bool {
  after.tasks.all_changes(before.tasks, (_, old_task, new_task) => {
    (some(was), some(now)) = (old_task, new_task) else return true
    rounds_missed(now) == rounds_missed(was)
      or (rounds_missed(now) > rounds_missed(was)
        and was.closing is none
        and was.raised is some(raised)
        and has_moved_on(before, after, raised.duty_id))
  })
}

// Whether a duty had a next round, and now has another or is gone. The two rules above only let a
// round be counted then, which is when the one below adds them up.
fn has_moved_on(before: State, after: State, duty_id: Str) -> Bool {
  before.standing_duties.get(duty_id)?.next_round is some(round)
    and after.standing_duties.get(duty_id)?.next_round != round
}

// Whenever a schedule changes, all the rounds that have come are counted, and none is left to come
// again.
pub fn rounds_count_once(before: State, after: State, tx: Tx) -> Bool {
  after.standing_duties.all_changes(before.standing_duties, (id, old_duty, new_duty) => {
    has_same_schedule = old_duty?.next_round == new_duty?.next_round
      and old_duty?.details.kind == new_duty?.details.kind
      and old_duty?.is_paused == new_duty?.is_paused
    if has_same_schedule { return true }
    if new_duty?.next_round is some(round) and round <= tx.now { return false }
    was = old_duty else return true
    was.next_round is none
      or rounds_counted(before, after, id) == if was.is_paused { 0 } else { was.rounds_by(tx.now) }
  })
}

// How many of a duty's rounds this change has raised a task for, or counted as missed.
fn rounds_counted(before: State, after: State, duty_id: Str) -> i128 {
  raised = after.tasks.total_change(before.tasks, task => if task.raised?.duty_id == duty_id {
    1
  } else {
    0
  })

  missed = after.tasks.total_change(before.tasks, task => if task.raised?.duty_id == duty_id {
    rounds_missed(task)
  } else {
    0
  })

  raised + missed
}

// Whether a round is missed goes by whether a task was open at the round's own time.
pub fn rounds_count_before_closing(before: State, after: State, tx: Tx) -> Bool {
  after.tasks.all_changes(before.tasks, (_, old_task, new_task) => {
    (some(was), some(now)) = (old_task, new_task) else return true
    raised = was.raised else return true
    round = after.standing_duties.get(raised.duty_id)?.next_round else return true
    was.closing == now.closing or round > tx.now
  })
}

fn is_made_from(duty: Duty, start: Moment, task: Task) -> Bool {
  task.closing is none
    and task.description_id == duty.description_id
    and task.details == TaskDetails {
      title: duty.details.title,
      post_id: duty.post_id,
      priority: duty.details.priority,
      due: duty.details.minutes_allowed.map(minutes => start + 1m * minutes),
    }
}

fn is_arrival(old_post: Post?, new_post: Post?) -> Bool {
  old_post is some(was)
    and new_post?.holder is some(holder)
    and was.holder?.user_id != holder.user_id
}

fn is_newly_raised(before: State, after: State, number: Int) -> Bool {
  not before.tasks.has(number) and after.tasks.get(number)?.raised is not none
}

// This covers any way of coming to hold a post that's added later.
pub fn arrivals_raise_tasks(before: State, after: State) -> Bool {
  after.posts.all_changes(before.posts, (post_id, old_post, new_post) => {
    not is_arrival(old_post, new_post) or has_arrival_tasks(after, post_id)
  })
}

fn has_arrival_tasks(db: State, post_id: Str) -> Bool {
  claim result == raising.has_seen_to_all(db, post_id)

  db.standing_duties.all_with_key(it => it.post, post_id).keys().all(id => {
    duty = db.standing_duties.get(id) else return true
    duty.details.kind is :repeating(_) or duty.is_paused or not open_tasks(db, id).is_empty()
  })
}

pub fn one_open_task_each(before: State, after: State) -> Bool {
  after.tasks.all_changes(before.tasks, (_, _, new_task) => {
    raised = new_task?.raised else return true
    after.tasks.count_by(it => it.open_for, raised.duty_id) <= 1
  })
}

fn open_tasks(db: State, duty_id: Str) -> List<Int> {
  claim every number: Int {
    result.has(number) == (raising.open_for(db, number) == duty_id)
  }

  db.tasks.all_with_key(it => it.open_for, duty_id).keys()
}

pub fn duties_have_posts(before: State, after: State) -> Bool {
  after.standing_duties.all_new_values(
    before.standing_duties,
    duty => duty.post_id,
    id => after.posts.has(id),
  )
}

pub fn no_duty_is_left_behind(before: State, after: State) -> Bool {
  after.posts.all_changes(before.posts, (id, _, new_post) => {
    new_post is not none or after.standing_duties.count_by(it => it.post, id) == 0
  })
}

// ## Records

pub fn briefings_stay(before: State, after: State) -> Bool {
  after.briefings.all_changes(before.briefings, ((post_id, _), old_note, new_note) => {
    old_note is none or (new_note is none and not after.posts.has(post_id))
  })
}

// Who may read a briefing goes by its owner, and where it's listed goes by its key.
pub fn briefings_belong_to_posts(before: State, after: State) -> Bool {
  after.briefings.all_changes(before.briefings, ((post_id, _), _, new_note) => {
    note = new_note else return true
    note.owner == post_id
  })
}

pub fn offers_have_briefings(before: State, after: State) -> Bool {
  are_made_with_one = after.posts.all_changes(before.posts, (id, old_post, new_post) => {
    offer = new_post?.holder?.offer else return true
    old_post?.holder?.offer == offer or after.briefings.has((id, offer.id))
  })

  are_made_with_one
    and after.briefings.all_changes(before.briefings, ((post_id, id), _, new_note) => {
      new_note is not none or after.posts.get(post_id)?.holder?.offer?.id != id
    })
}

pub fn log_stays(before: State, after: State) -> Bool {
  after.log.all_old_rows(before.log, _ => false)
}

pub fn log_is_signed(before: State, after: State, tx: Tx) -> Bool {
  after.log.all_changes(before.log, (_, _, new_entry) => {
    entry = new_entry else return true
    if entry.subject is :task(number) and is_newly_raised(before, after, number) {
      entry.user_id == "" and entry.name == ""
    } else {
      entry.user_id == tx.user_id
    }
  })
}

// An offer is part of its holder, so this covers those too.
pub fn staffing_is_logged(before: State, after: State) -> Bool {
  after.posts.all_changes(before.posts, (id, old_post, new_post) => {
    // The last two say the same. The index answers at once, even if thousands of posts have
    // changed, and `is_logged` is what a proof can follow.
    old_post?.holder == new_post?.holder
      or after.log.count_by(it => it.staffing, id) > before.log.count_by(it => it.staffing, id)
      or is_logged(before, after, :staffing(id))
  })
}

// This asks the index first too, since one arrival may raise hundreds of tasks.
pub fn tasks_are_logged(before: State, after: State) -> Bool {
  after.tasks.all_changes(before.tasks, (number, old_task, new_task) => {
    ((old_task, new_task) is (some(was), some(now))
        and (is_only_passed_up(before, after, was, now) or only_misses_rounds(was, now)))
      or after.log.count_by(it => it.task, number) > before.log.count_by(it => it.task, number)
      or is_logged(before, after, :task(number))
  })
}

// When a post is removed, the entry for that stands for its duties too.
pub fn duties_are_logged(before: State, after: State, tx: Tx) -> Bool {
  after.standing_duties.all_changes(before.standing_duties, (_, old_duty, new_duty) => {
    post_id = old_duty?.post_id else (new_duty?.post_id else return true)
    only_keeps_time(old_duty, new_duty, tx) or is_logged(before, after, :chart(post_id))
  })
}

// Being given a first name isn't a change.
pub fn renaming_is_logged(before: State, after: State, tx: Tx) -> Bool {
  after.names.all_changes(before.names, (id, old_name, new_name) => {
    (some(was), some(now)) = (old_name, new_name) else return true
    id != tx.user_id or now == was or is_logged(before, after, :own_name)
  })
}

fn is_logged(before: State, after: State, subject: Subject) -> Bool {
  logbook.added_since(after, before, subject) > 0
}

// A name also goes with its account, when an invitation that has ended is cleared away.
pub fn named_by_right(before: State, after: State, tx: Tx) -> Bool {
  is_coordinator(tx) or after.names.all_changes(before.names, (id, _, new_name) => {
    id == tx.user_id or (new_name is none and tx.members.get(id) is none)
  })
}

// ## Invitations

// Disabling or demoting someone needn't change a batch, so this looks at each one that's open.
pub fn senders_keep_their_standing(after: State, tx: Tx) -> Bool {
  after.invitation_batches.all_by(it => it.open_by).values().all(batch => {
    sender = tx.members.get(batch.sender_id) else return false
    not sender.disabled and batch.stage == :open(sender.role)
  })
}

// It may be sent again, which puts it in another batch.
pub fn invitations_stay_ended(before: State, after: State) -> Bool {
  after.invitation_batches.all_changes(before.invitation_batches, (_, old_batch, new_batch) => {
    not (old_batch?.stage is some(:ended(_)) and new_batch?.stage is some(:open(_)))
  })
    and after.invitations.all_changes(before.invitations, (id, _, new_invitation) => {
      invitation = new_invitation else return true
      invitation.batch_id is not none or not invitations.has_ended(before, id)
    })
}

// A change that sets a password is made for its owner, so this covers any way to join that's added
// later.
pub fn joined_by_accepting(after: State, tx: Tx) -> Bool {
  after.invitations.get(tx.user_id)?.batch_id is none or tx.members.get(tx.user_id)?.invited == true
}

// ## Labels

// These only judge a label as it's given, so any that an earlier release saved can stay.
pub fn names_stand_apart(before: State, after: State) -> Bool {
  after.names.all_changes(before.names, (id, old_name, new_name) => {
    name = new_name else return true
    old_name == name
      or (labels.is_legible(name) and after.names.all()
        .to_list()
        .all(((other_id, other)) => { other_id == id or labels.key(other) != labels.key(name) }))
  })
}

pub fn names_mimic_no_renaming(before: State, after: State) -> Bool {
  after.names.all_new_values(
    before.names,
    name => Text(name),
    name => not labels.mimics_renaming(name),
  )
}

pub fn labels_are_one_line(before: State, after: State) -> Bool {
  after.names.all_new_values(before.names, name => Text(name), name => labels.is_one_line(name))
    and after.posts.all_new_values(
      before.posts,
      post => Text(post.details.title),
      title => labels.is_one_line(title),
    )
}

pub fn titles_stand_apart(before: State, after: State) -> Bool {
  after.posts.all_changes(before.posts, (id, old_post, new_post) => {
    title = new_post?.details.title else return true
    old_post?.details.title == title
      or (labels.is_legible(title) and after.posts.all().to_list().all(((other_id, other)) => {
        other_id == id or labels.key(other.details.title) != labels.key(title)
      }))
  })
}
