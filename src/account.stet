// Signing in, and a user's own account.
import calls { Edit }
import error
import server/backend { Password, Session, Tx, User }
import server/members
import ./access
import ./labels
import ./logbook
import ./state { database, State }

pub type UserName = state.UserName

pub fn name_of(db: State, user_id: Str) -> Text { db.names.get(user_id) else "" }

// A relief is chosen by name, so no two people's may look the same. This fails with an Error,
// and not a CallError, since that's all that the change which adds an account may fail with.
pub fn set_name(edit db: State, edit tx: Tx, user_id: Str, name: UserName) {
  if db.names.get(user_id) == name { return }
  if not labels.is_one_line(name) {
    fail error.bad_request("A name can't have a tab or a line break. Type it again on one line.")
  }

  if not labels.is_legible(name) {
    fail error.bad_request("That name has hidden characters. Type it again without them.")
  }

  if labels.mimics_renaming(name) {
    fail error.bad_request("A name can't contain “(now”, which is how the log marks a new name.")
  }

  if is_name_taken(db, user_id, name) {
    fail error.bad_request("Someone else has that name. Add an initial or a department.")
  }

  // This comes first, so that the entry is under the name that they're giving up.
  if user_id == tx.user_id and db.names.has(user_id) {
    logbook.record(edit db, edit tx, :own_name, "changed their name to {name}")
  }

  db.names.put(user_id, name)
}

pub fn is_name_taken(db: State, user_id: Str, name: Str) -> Bool {
  wanted = labels.key(name)
  db.names.all().to_list().any(((id, other)) => id != user_id and labels.key(other) == wanted)
}

export mutation rename(
  user: User,
  edit db: State,
  edit tx: Tx,
  change: Edit<UserName>,
) -> UserName {
  name = change.over(own_name(db, user))
  set_name(edit db, edit tx, user.id, name)
  name
}

pub fn can_sign_in(member: members.Member?) -> Bool {
  member is some(found) and not found.disabled and not found.invited
}

export query my_name(user: User, db: State) -> UserName { own_name(db, user) }

fn own_name(db: State, user: User) -> UserName {
  db.names.get(user.id) else panic("every account is given a name")
}

export query is_coordinator(user: User) -> Bool { access.is_coordinator(user) }
export query is_admin(user: User) -> Bool { access.is_admin(user) }

// People only join by invitation. No screen calls this, but whoever does is told so.
export mutation join(
  edit _session: Session,
  name: UserName,
  email: Text,
  password: Password,
  code: Text?,
) by anyone {
  safe to repeat

  _ = (name, email, password, code)  // A request spells out these names, so they can't take a `_`.
  fail calls.forbidden("You need an invitation to join.")
}

export mutation sign_in(edit session: Session, email: Text, password: Password) by anyone {
  safe to repeat

  backend.sign_in(edit session, email, password, database)
}

export mutation change_password(
  edit session: Session,
  user: User,
  old_password: Password,
  new_password: Password,
) {
  backend.change_password(edit session, user, old_password, new_password, database, (_, _) => {})
}
