// Starts the server, which embeds the built page. Its settings are HOST, PORT, HOSTS, DATA,
// STET_BEHIND_PROXY, ADMIN_EMAIL, ADMIN_PASSWORD and those in mail_settings.stet.

import cores
import settings
import system
import server/backend
import server/built_page
import server/compression
import server/config
import server/earlier_pages
import server/http
import server/members
import server/private_rows
import server/saved_state
import ./access
import ./briefings
import ./first_admin
import ./invitations
import ./offers
import ./post_page
import ./privacy
import ./routes
import ./state { database }

// Only access.briefing can look inside a saved briefing.
claim never uses private_rows.read_as except [access.briefing]

// That's only called by briefings.get, which privacy.stet proves to give nothing away. No mutation
// calls it, so none can copy a saved briefing to where others would see it.
claim never uses access.briefing except [briefings.get]

claim never uses briefings.get except [
  briefings.latest_for_me,
  briefings.unused_note,
  offers.mine,
  post_page.get,
]

// Posts, tasks and the log name accounts, so only one that's never been used is removed.
claim never uses members.remove_account except [members.withdraw_invitation]

// Any other change to an account goes by the rank of whoever makes it.
claim never uses members.allowed_by_app except [invitations.withdraw_if_ended]

fn main() {
  system.private_file_modes()  // so that this machine's other users can't read what it saves
  host = settings.host("HOST") else "127.0.0.1"
  port = settings.port("PORT") else 8080
  routes.config().validate(host)  // so that a bad setting stops it before it upgrades the data
  var page = built_page.load()
  with saved_state.Store = database.open(state.store_options) {
    // After a deploy, a returning visitor then downloads only what has changed in the scripts.
    earlier_pages.remember(edit page, database.upload_folder().path)
    first_admin.add()

    // Up to four cores serve requests. They share what's provided above, and each has its own
    // copy of anything that's created inside this call (stet doc SERVICE.cores).
    cores.each(config.core_count(port), _ => {
      http.serve(
        host,
        port,
        routes.config(),
        routes.identify,
        backend.error_response,
        store: database.upkeep(),
        router => {
          routes.add(edit router)

          router.public_page("GET /*", page)
          router.health("/healthz", () => true)
        },
        order: compression.Gzipped(),
      )
    })
  }
}
