// Scenes run the real main on a simulated network, disk and clock.
import server/password_reset
import server/scenarios
import ./account { joined }  // so that stet eval has it
import ./roles { Role }

// Starts the server and runs a scene.
pub fn play(scene: fn()) { play_program(main, scene) }

// The same, on data in which an earlier release has invited Gus, and so saved no sender.
pub fn play_with_old_invitation(scene: fn()) {
  play_program(() => {
    save_old_invitation() catch e { panic("{e}") }
    main()
  }, scene)
}

fn save_old_invitation() {
  rank = Role.admin.rank()
  with saved_state.Store = database.open(state.store_options) {
    members.add_admin_from_env_with(
      "ADMIN_EMAIL",
      "ADMIN_PASSWORD",
      database,
      rank,
      (draft, admin) => {
        permission = members.allowed_by_app()
        guest = password_reset.invite(edit draft.tx, "gus@example.com", permission, database)
        draft.state.names.put(admin.id, "Admin")
        draft.state.names.put(guest.id, "Gus")
      },
    )
  }
}

// Put any settings that the server needs here, as in "LIMIT=5".
fn play_program(program: concurrent fn() -> u8, scene: fn()) {
  settings: [Str] = [
    "ADMIN_EMAIL=admin@example.com",
    "ADMIN_PASSWORD=a-password",
    "SMTP={scenarios.mail_relay_address("smtp")}",
    "MAIL_FROM=app@example.com",
    "SITE_URL=https://app.example",
  ]

  scenarios.run(program, settings: settings, scene)
}
