// What the server saves. Rows are held in memory, and each change is synced to the disk before its
// reply is sent.
import server/members
import server/private_rows { Private }
import server/saved_state
import server/store
import ./briefings
import ./duties
import ./entry { Entry, EntryIndexes }
import ./invitation { Batch, BatchIndexes, Invitation, InvitationIndexes }
import ./post { Briefing, Post, PostIndexes }
import ./raising
import ./roles { Role }
import ./rules
import ./soundness { is_sound }
import ./standing_duty { Duty, DutyIndexes }
import ./task { Description, Task, TaskIndexes }

// A form shows the message that follows each `where`.
pub type UserName = Text
  where not it.is_blank() and it.char_count() <= 100, "Enter a name of up to 100 characters."

pub type State {
  // By user id. Show these to others, and not email addresses.
  pub names: store.Table<Text, UserName> = store.Table(),
  pub posts: store.Table<Text, Post, store.InMemory, PostIndexes> = store.Table(),  // by id

  // By post and id. A briefing's owner is its post, and access.stet says who may read it.
  pub briefings: store.Table<(Text, Text), Private<Briefing>> = store.Table(),
  pub tasks: store.Table<Int, Task, store.InMemory, TaskIndexes> = store.Table(),   // by number
  pub log: store.Table<Text, Entry, store.InMemory, EntryIndexes> = store.Table(),  // oldest first

  // By id, which is the order that they were added in.
  pub standing_duties: store.Table<Text, Duty, store.InMemory, DutyIndexes> = store.Table(),

  // Each description that a standing duty has had, by id. A full server only has room for a small
  // change, so if raised tasks had copies, they could keep the top post's holder from being
  // disabled.
  pub descriptions: store.Table<Text, Description> = store.Table(),

  // By the invitee's user id.
  pub invitations: store.Table<Text, Invitation, store.InMemory, InvitationIndexes> = store.Table(),
  pub invitation_batches: store.Table<Text, Batch, store.InMemory, BatchIndexes> = store.Table(),
}

pub State is store.Tables

pub const database = saved_state.Database<State>.new()

// Users sign in with an email address that they've shown is theirs. Their session is in a cookie.
pub const store_options: saved_state.Options = saved_state.Options {
  members: members.Options {
    token_transport: :cookie,
    names: :confirmed_emails,
    // This lets an admin who leaves be removed by another.
    top_role: Role.admin.rank(),
  },
}

pub State is saved_state.Stored {
  keeps_members = true
  keeps_jobs = true
  staff_role = Role.coordinator.rank()  // The lowest rank for an export that takes `Staff`.

  // If a change breaks one of these, nothing is saved. A rule that's followed by `proved require`
  // is also proved, so no mutation can even try.
  fn rules(before: State, after: State, edit tx: saved_state.Tx) {
    // A new table won't compile until it's listed here, as a reminder to give it a rule.
    State {
      names: _,
      posts: _,
      briefings: _,
      tasks: _,
      log: _,
      standing_duties: _,
      descriptions: _,
      invitations: _,
      invitation_batches: _,
    } = after

    kept_top =
      tx.keeps_rule("the top post is never emptied or removed", rules.top_stays(before, after))
    proved require kept_top

    kept_chart = tx.keeps_rule(
      "only a coordinator changes the chart",
      rules.chart_is_coordinated(before, after, tx),
    )
    proved require kept_chart

    kept_size =
      tx.keeps_rule("no post is added to a full chart", rules.chart_is_bounded(before, after))
    proved require kept_size

    kept_consent = tx.keeps_rule(
      "a post is only filled by someone who takes it or accepts it",
      rules.filled_by_consent(before, after, tx),
    )
    proved require kept_consent

    kept_tenures = tx.keeps_rule(
      "a holder's time in a post starts when they come to hold it",
      rules.tenures_start_on_arrival(before, after, tx),
    )
    proved require kept_tenures

    kept_emptying = tx.keeps_rule(
      "only its holder or a coordinator empties a post",
      rules.emptied_by_right(before, after, tx),
    )
    proved require kept_emptying

    kept_offers = tx.keeps_rule(
      "only its holder or a coordinator offers a post",
      rules.offered_by_right(before, after, tx),
    )
    proved require kept_offers

    kept_ending = tx.keeps_rule(
      "only its holder, its relief or a coordinator ends an offer",
      rules.offer_ended_by_right(before, after, tx),
    )
    proved require kept_ending

    kept_terms =
      tx.keeps_rule("an open offer stays as it was made", rules.offers_stay_as_made(before, after))
    proved require kept_terms

    kept_holders = tx.keeps_rule(
      "redrawing the chart changes no holder and no offer",
      rules.redrawing_keeps_holders(before, after),
    )
    proved require kept_holders

    kept_tasks = tx.keeps_rule("no task is deleted", rules.tasks_stay(before, after))
    proved require kept_tasks

    kept_finishing = tx.keeps_rule(
      "only whoever answers for a task finishes it",
      rules.finished_by_answerer(before, after, tx),
    )
    proved require kept_finishing

    kept_changing =
      tx.keeps_rule("a bystander can't change a task", rules.changed_by_right(before, after, tx))
    proved require kept_changing

    kept_authorship =
      tx.keeps_rule("a task's author is whoever added it", rules.authors_stay(before, after, tx))
    proved require kept_authorship

    kept_closings = tx.keeps_rule(
      "no task is closed in someone else's name",
      rules.closings_are_signed(before, after, tx),
    )
    proved require kept_closings

    kept_closed = tx.keeps_rule(
      "a closed task stays as it is until it's reopened",
      rules.closed_tasks_stay(before, after),
    )
    proved require kept_closed

    kept_revisions =
      tx.keeps_rule("a change to a task raises its revision", rules.revisions_go_up(before, after))
    proved require kept_revisions

    kept_bound = tx.keeps_rule(
      "no one person's open tasks swamp the center",
      rules.open_tasks_are_bounded(before, after),
    )
    proved require kept_bound

    kept_duties = tx.keeps_rule(
      "only a coordinator changes standing duties",
      rules.duties_are_coordinated(before, after, tx),
    )
    proved require kept_duties

    kept_kinds =
      tx.keeps_rule("a standing duty's kind never changes", rules.kinds_stay(before, after))
    proved require kept_kinds

    kept_duty_bound = tx.keeps_rule(
      "no standing duty is added to a center that has its fill",
      rules.duties_are_bounded(before, after),
    )
    proved require kept_duty_bound

    kept_descriptions = tx.keeps_rule(
      "a standing duty's description is filed for its tasks, and stays as it was",
      rules.descriptions_are_filed(before, after),
    )
    proved require kept_descriptions

    kept_raising = tx.keeps_rule(
      "a task is only raised when its standing duty calls for it",
      rules.raised_when_called_for(before, after, tx),
    )
    proved require kept_raising

    kept_misses = tx.keeps_rule(
      "only an open task misses a round, as that passes",
      rules.only_rounds_are_missed(before, after),
    )
    proved require kept_misses

    kept_rounds = tx.keeps_rule(
      "each round is raised or missed, once and never early",
      rules.rounds_count_once(before, after, tx),
    )
    proved require kept_rounds

    kept_order = tx.keeps_rule(
      "a round that has come is counted before its task is closed or reopened",
      rules.rounds_count_before_closing(before, after, tx),
    )
    proved require kept_order

    kept_arrivals = tx.keeps_rule(
      "whoever comes to hold a post has its arrival duties raised",
      rules.arrivals_raise_tasks(before, after),
    )
    proved require kept_arrivals

    kept_briefings = tx.keeps_rule(
      "a briefing stays as it was written while its post lasts",
      rules.briefings_stay(before, after),
    )
    proved require kept_briefings

    kept_log =
      tx.keeps_rule("nothing in the log is changed or removed", rules.log_stays(before, after))
    proved require kept_log

    kept_authors = tx.keeps_rule(
      "nothing is logged in someone else's name",
      rules.log_is_signed(before, after, tx),
    )
    proved require kept_authors

    kept_staffing_log = tx.keeps_rule(
      "each change of holder or offer is logged",
      rules.staffing_is_logged(before, after),
    )
    proved require kept_staffing_log

    kept_task_log =
      tx.keeps_rule("each change to a task is logged", rules.tasks_are_logged(before, after))
    proved require kept_task_log

    kept_duty_log = tx.keeps_rule(
      "each change to a standing duty is logged",
      rules.duties_are_logged(before, after, tx),
    )
    proved require kept_duty_log

    kept_name_log = tx.keeps_rule(
      "each change that someone makes to their name is logged",
      rules.renaming_is_logged(before, after, tx),
    )
    proved require kept_name_log

    kept_names =
      tx.keeps_rule("a new name looks like no other", rules.names_stand_apart(before, after))
    proved require kept_names

    kept_bylines = tx.keeps_rule(
      "a new name doesn't read like a change of name",
      rules.names_mimic_no_renaming(before, after),
    )
    proved require kept_bylines

    kept_endings = tx.keeps_rule(
      "an invitation that has ended is never revived or accepted",
      rules.invitations_stay_ended(before, after),
    )
    proved require kept_endings

    // No mutation even tries to break the chart, to strand a task or to give a standing duty two
    // open ones. These proofs don't rest on the guards in `invariants`.
    if not tx.skips_proof {
      proof soundness.keeping_the_shape(before.posts, after.posts)
      proved require if is_sound(before.posts) { is_sound(after.posts) }
      proved require if duties.tasks_are_on_chart(before) { duties.tasks_are_on_chart(after) }
      proved require if raising.has_one_open_each(before) { raising.has_one_open_each(after) }
    }

    tx.guard_rule("a new title looks like no other", rules.titles_stand_apart(before, after))
    tx.guard_rule("a new name or title is on one line", rules.labels_are_one_line(before, after))
    tx.guard_rule("every holder has an account that works", rules.holders_can_sign_in(after, tx))
    tx.guard_rule("every relief has an account that works", rules.reliefs_can_sign_in(after, tx))
    tx.guard_rule(
      "only a coordinator can set someone else's name",
      rules.named_by_right(before, after, tx),
    )
    tx.guard_rule(
      "someone's invitations end when they're disabled or demoted",
      rules.senders_keep_their_standing(after, tx),
    )
    tx.guard_rule(
      "nobody joins without accepting their invitation",
      rules.joined_by_accepting(after, tx),
    )
  }

  // These are also tested on all the rows that a new release starts with.
  fn invariants(before: State, after: State, edit checks: saved_state.Checks) {
    checks.guard_rule("every post leads up to the top post", rules.posts_lead_to_top(before, after))

    kept_posts =
      checks.keeps_rule("a task's post is on the chart", rules.tasks_have_posts(before, after))
    proved require kept_posts

    checks.guard_rule(
      "a removed post leaves no task behind",
      rules.no_task_is_left_behind(before, after),
    )

    kept_owners = checks.keeps_rule(
      "a briefing belongs to the post that it's filed under",
      rules.briefings_belong_to_posts(before, after),
    )
    proved require kept_owners

    kept_briefed = checks.keeps_rule(
      "an open offer has its briefing",
      rules.offers_have_briefings(before, after),
    )
    proved require kept_briefed

    // Those look only at the rows that changed. This proves that they're enough for all the rows.
    proved require if briefings.are_in_place(before) and checks.have_passed() {
      briefings.are_in_place(after)
    }

    // A release only starts on a sound chart that has every task's post. From then on, `rules`
    // proves that it stays so.
    is_first = before.posts.size() == 0 and before.tasks.size() == 0
    proved require if is_first and checks.have_passed() {
      is_sound(after.posts) and duties.tasks_are_on_chart(after)
    }

    kept_duty_posts = checks.keeps_rule(
      "a standing duty's post is on the chart",
      rules.duties_have_posts(before, after),
    )
    proved require kept_duty_posts

    checks.guard_rule(
      "a removed post leaves no standing duty behind",
      rules.no_duty_is_left_behind(before, after),
    )

    checks.guard_rule(
      "a standing duty never has two open tasks",
      rules.one_open_task_each(before, after),
    )
  }
}

pub proof fn new_state_is_sound() {
  claim is_sound(State {}.posts)
  claim duties.tasks_are_on_chart(State {})
  claim briefings.are_in_place(State {})
  claim raising.has_one_open_each(State {})
}
