// What the server saves. Rows are held in memory, and each change is
// synced to a log on disk before the reply is sent.
import server/members
import server/private_rows { Private }
import server/saved_state
import server/store
import ./entry { Entry, EntryIndexes }
import ./post { Briefing, Post, PostIndexes }
import ./roles { Role }
import ./rules
import ./task { Task, TaskIndexes }

// A form shows the message that follows each `where`.
pub type UserName = Text
  where not it.is_blank() and it.char_count() <= 100, "Enter a name of up to 100 characters."

pub type State {
  // By user id. Show these to others, and not email addresses.
  pub names: store.Table<Text, UserName> = store.Table(),
  pub posts: store.Table<Text, Post, store.InMemory, PostIndexes> = store.Table(),  // by id

  // By post and id. A briefing's owner is its post, and access.stet says who may read it.
  pub briefings: store.Table<(Text, Text), Private<Briefing>> = store.Table(),
  pub tasks: store.Table<Int, Task, store.InMemory, TaskIndexes> = store.Table(),   // by number
  pub log: store.Table<Text, Entry, store.InMemory, EntryIndexes> = store.Table(),  // oldest first
}

pub State is store.Tables

pub const database = saved_state.Database<State>.new()

// Users sign in with an email address that they've shown is theirs. Their session is in a cookie.
pub const store_options: saved_state.Options = saved_state.Options {
  members: members.Options {
    token_transport: :cookie,
    names: :confirmed_emails,
    // This lets an admin who leaves be removed by another.
    top_role: Role.admin.rank(),
  },
}

pub State is saved_state.Stored {
  keeps_members = true
  keeps_jobs = true
  staff_role = Role.coordinator.rank()  // The lowest rank for an export that takes `Staff`.

  fn rules(before: State, after: State, edit tx: saved_state.Tx) {
    // A new table won't compile until it's listed here, as a reminder to give it a rule.
    State { names: _, posts: _, briefings: _, tasks: _, log: _ } = after

    rules.guard_names(before, after, edit tx)
    rules.guard_chart(before, after, edit tx)
    rules.guard_holders(before, after, edit tx)
    rules.guard_accounts(after, edit tx)
    rules.guard_briefings(before, after, edit tx)
    rules.guard_tasks(before, after, edit tx)
    rules.guard_log(before, after, edit tx)
  }

  fn invariants(before: State, after: State, edit checks: saved_state.Checks) {
    rules.guard_shape(before, after, edit checks)
    rules.guard_attachment(before, after, edit checks)
  }
}
