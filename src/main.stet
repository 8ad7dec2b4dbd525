// Starts the server, which embeds the built page. Its settings are HOST, PORT, HOSTS, DATA,
// STET_BEHIND_PROXY, ADMIN_EMAIL, ADMIN_PASSWORD and those in mail_settings.stet.

import cores
import settings
import system
import server/backend
import server/built_page
import server/compression
import server/config
import server/earlier_pages
import server/http
import server/private_rows
import server/saved_state
import ./access
import ./findings
import ./numbering
import ./overview
import ./own_sessions
import ./panel
import ./people
import ./privacy
import ./reruns
import ./routes
import ./seats
import ./sheet
import ./state { database }
import ./tasting

// Nothing else can look inside a saved tray or pick.
claim never uses private_rows.read_as except [access.odd_cups, access.picks]
claim never uses private_rows.Private.read_for_index

// Only these exports get a secret from them. Before you add one, give it a proof in privacy.stet.
claim never uses access.odd_cups except [findings.of, overview.of, own_sessions.list, sheet.of]
claim never uses access.picks except [findings.of, overview.of, own_sessions.list]

// Those go by the State that they're given, so a caller could pass a copy in which it's all closed.
claim never uses findings.of except [findings.add_routes]
claim never uses overview.of except [overview.add_routes]
claim never uses own_sessions.list except [own_sessions.add_routes]
claim never uses sheet.of except [sheet.add_routes]

// `==` on a row that's made up would test a guess, and a pick has only three.
claim never uses private_rows.Private.new except [seats.add, sheet.Reshuffle.save, tasting.pick]

// These make such a row from any cups that they're given.
claim never uses seats.add except [panel.Seating.save, reruns.Copying.save]
claim never uses panel.Seating.save except [panel.add_routes]

fn main() {
  system.private_file_modes()  // so that this machine's other users can't read what it saves
  host = settings.host("HOST") else "127.0.0.1"
  port = settings.port("PORT") else 8080
  routes.config().validate(host)  // so that a bad setting stops it before it upgrades the data
  var page = built_page.load()
  with saved_state.Store = database.open(state.store_options) {
    // After a deploy, a returning visitor then downloads only what has changed in the scripts.
    earlier_pages.remember(edit page, database.upload_folder().path)
    people.add_first_admin()
    numbering.number_earlier_sessions()

    // Up to four cores serve requests. They share what's provided above, and each has its own
    // copy of anything that's created inside this call (stet doc SERVICE.cores).
    cores.each(config.core_count(port), _ => {
      http.serve(
        host,
        port,
        routes.config(),
        routes.identify,
        backend.error_response,
        store: database.upkeep(),
        router => {
          routes.add(edit router)

          router.public_page("GET /*", page)
          router.health("/healthz", () => true)
        },
        order: compression.Gzipped(),
      )
    })
  }
}
