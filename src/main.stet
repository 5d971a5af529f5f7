// Starts the server, which embeds the built page. Its settings are HOST, PORT, HOSTS, DATA,
// STET_BEHIND_PROXY, ADMIN_EMAIL, ADMIN_PASSWORD and those in mail_settings.stet.

import cores
import settings
import system
import server/backend
import server/built_page
import server/compression
import server/config
import server/earlier_pages
import server/http
import server/members
import server/private_rows
import server/saved_state
import ./mail_upgrade
import ./people
import ./results
import ./routes
import ./schedule
import ./secrecy
import ./state { database }

// Only schedule.new_seal can make a seed, and it claims that it can't be guessed.
claim never uses private_rows.Private.new except [schedule.new_seal]

// Only closing a draw can look at its seed, apart from the test that it matches its fingerprint.
claim never uses private_rows.read_as except [
  results.close,
  results.close_season,
  state.State.invariants,
]

claim never uses private_rows.Private.read_for_index

// Nor can other code close a copy of a draw, to preview its order.
claim never uses results.close except [results.add_routes]
claim never uses results.close_season except [results.add_routes]

// State.rules can't see an account change, so that's kept to the calls that tell the logbook.
claim never uses members.disable except [people.set_disabled]
claim never uses members.enable except [people.set_disabled]
claim never uses members.set_role except [people.set_role]
claim never uses members.withdraw_invitation except [people.withdraw]

fn main() {
  system.private_file_modes()  // so that this machine's other users can't read what it saves
  host = settings.host("HOST") else "127.0.0.1"
  port = settings.port("PORT") else 8080
  routes.config().validate(host)  // so that a bad setting stops it before it upgrades the data
  var page = built_page.load()
  with saved_state.Store = database.open(state.store_options) {
    // After a deploy, a returning visitor then downloads only what has changed in the scripts.
    earlier_pages.remember(edit page, database.upload_folder().path)
    people.add_first_manager()
    mail_upgrade.adopt_earlier_letters()

    // Up to four cores serve requests. They share what's provided above, and each has its own
    // copy of anything that's created inside this call (stet doc SERVICE.cores).
    cores.each(config.core_count(port), _ => {
      http.serve(
        host,
        port,
        routes.config(),
        routes.identify,
        backend.error_response,
        store: database.upkeep(),
        router => {
          routes.add(edit router)

          router.public_page("GET /*", page)
          router.health("/healthz", () => true)
        },
        order: compression.Gzipped(),
      )
    })
  }
}
