// The admin whom the server's settings add.
import server/backend { Tx }
import server/members
import ./account
import ./roles { Role }
import ./state { database, State }

// Everyone else joins by invitation, so the first account comes from the settings. A new
// ADMIN_EMAIL adds another admin, who can then disable any that can't sign in.
pub fn add() {
  members.add_admin_from_env_with(
    "ADMIN_EMAIL",
    "ADMIN_PASSWORD",
    database,
    Role.admin.rank(),
    (draft, admin) => give_name(edit draft.state, edit draft.tx, admin.id),
  )
}

fn give_name(edit db: State, edit tx: Tx, id: Str) {
  var name = "Admin", number = 1
  while account.is_name_taken(db, id, name) {
    number += 1
    name = "Admin {number}"
  }

  account.set_name(edit db, edit tx, id, name)
}
