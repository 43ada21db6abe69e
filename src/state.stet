// What the server saves. Rows are held in memory, and each change is synced to the disk before its
// reply is sent.
import server/members
import server/private_rows { Private }
import server/saved_state
import server/store
import ./briefings
import ./duties
import ./entry { Entry, EntryIndexes }
import ./invitation { Batch, BatchIndexes, Invitation, InvitationIndexes }
import ./post { Briefing, Post, PostIndexes }
import ./raising
import ./roles { Role }
import ./rules
import ./soundness { is_sound }
import ./standing_duty { Duty, DutyIndexes }
import ./task { Description, Task, TaskIndexes }

// A form shows the message that follows each `where`.
pub type UserName = Text
  where not it.is_blank() and it.char_count() <= 100, "Enter a name of up to 100 characters."

pub type State {
  // By user id. Show these to others, and not email addresses.
  pub names: store.Table<Text, UserName> = store.Table(),
  pub posts: store.Table<Text, Post, store.InMemory, PostIndexes> = store.Table(),  // by id

  // By post and id. A briefing's owner is its post, and access.stet says who may read it.
  pub briefings: store.Table<(Text, Text), Private<Briefing>> = store.Table(),
  pub tasks: store.Table<Int, Task, store.InMemory, TaskIndexes> = store.Table(),   // by number
  pub log: store.Table<Text, Entry, store.InMemory, EntryIndexes> = store.Table(),  // oldest first

  // By id, which is the order that they were added in.
  pub standing_duties: store.Table<Text, Duty, store.InMemory, DutyIndexes> = store.Table(),

  // Each description that a standing duty has had, by id. A full server only has room for a small
  // change, so if raised tasks had copies, they could keep the top post's holder from being
  // disabled.
  pub descriptions: store.Table<Text, Description> = store.Table(),

  // By the invitee's user id.
  pub invitations: store.Table<Text, Invitation, store.InMemory, InvitationIndexes> = store.Table(),
  pub invitation_batches: store.Table<Text, Batch, store.InMemory, BatchIndexes> = store.Table(),
}

pub State is store.Tables

pub const database = saved_state.Database<State>.new()

// Users sign in with an email address that they've shown is theirs. Their session is in a cookie.
pub const store_options: saved_state.Options = saved_state.Options {
  members: members.Options {
    token_transport: :cookie,
    names: :confirmed_emails,
    // This lets an admin who leaves be removed by another.
    top_role: Role.admin.rank(),
  },
}

pub State is saved_state.Stored {
  keeps_members = true
  keeps_jobs = true
  staff_role = Role.coordinator.rank()  // The lowest rank for an export that takes `Staff`.

  // How the rows may change.
  fn rules(before: State, after: State, edit tx: saved_state.Tx) {
    // A new table won't compile until it's listed here, as a reminder to give it a rule.
    State {
      names: _,
      posts: _,
      briefings: _,
      tasks: _,
      log: _,
      standing_duties: _,
      descriptions: _,
      invitations: _,
      invitation_batches: _,
    } = after

    rules.on_chart(before, after, edit tx)
    rules.on_holders(before, after, edit tx)
    rules.on_tasks(before, after, edit tx)
    rules.on_standing_duties(before, after, edit tx)
    rules.on_briefings(before, after, edit tx)
    rules.on_log(before, after, edit tx)
    rules.on_labels(before, after, edit tx)
    rules.on_invitations(before, after, edit tx)

    // No mutation even tries to break the chart, to strand a task or to give a standing duty two
    // open ones. These proofs don't rest on the guards in `invariants`.
    if not tx.skips_proof {
      proof soundness.keeping_the_shape(before.posts, after.posts)
      proved require if is_sound(before.posts) { is_sound(after.posts) }
      proved require if duties.tasks_are_on_chart(before) { duties.tasks_are_on_chart(after) }
      proved require if raising.has_one_open_each(before) { raising.has_one_open_each(after) }
    }
  }

  // What's true of the rows themselves. These are also tested on all that a new release starts
  // with.
  fn invariants(before: State, after: State, edit checks: saved_state.Checks) {
    rules.chart_invariants(before, after, edit checks)
    rules.task_invariants(before, after, edit checks)
    rules.standing_duty_invariants(before, after, edit checks)
    rules.briefing_invariants(before, after, edit checks)

    // Those look only at the rows that changed. This proves that they're enough for all the rows.
    proved require if briefings.are_in_place(before) and checks.have_passed() {
      briefings.are_in_place(after)
    }

    // A release only starts on a sound chart that has every task's post. From then on, `rules`
    // proves that it stays so.
    is_first = before.posts.size() == 0 and before.tasks.size() == 0
    proved require if is_first and checks.have_passed() {
      is_sound(after.posts) and duties.tasks_are_on_chart(after)
    }
  }
}

pub proof fn new_state_is_sound() {
  claim is_sound(State {}.posts)
  claim duties.tasks_are_on_chart(State {})
  claim briefings.are_in_place(State {})
  claim raising.has_one_open_each(State {})
}
