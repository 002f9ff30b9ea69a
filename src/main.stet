// Starts the server, which embeds the built page. Its settings are HOST, PORT, HOSTS, DATA,
// STET_BEHIND_PROXY, ADMIN_NAME, ADMIN_EMAIL, ADMIN_PASSWORD and those in mail_settings.stet.

import cores
import settings
import system
import unicode
import server/backend
import server/built_page
import server/compression
import server/config
import server/earlier_pages
import server/http
import server/private_rows
import server/saved_state
import ../share/drawers
import ./access
import ./blindness
import ./board
import ./counting
import ./from_count_to_lists
import ./history
import ./people
import ./review
import ./routes
import ./state { database }

// Only these can look at an expected total.
claim never uses private_rows.read_as except [access.expected, access.to_recount, state.State.rules]
claim never uses private_rows.Private.read_for_index

// Any code can compare two sealed totals, so only these can seal one. Nothing else then has a guess
// to compare.
claim never uses private_rows.Private.new except [board.start, review.correct]

// Only these exports can reach one, and blindness.stet has a proof for each. Add to both together.
claim never uses access.expected except [
  board.open_closings,
  counting.sheet,
  history.between,
  review.cancel,
  review.check,
  review.correct,
  review.hand_over,
  review.record,
  review.sign_off,
]

// No other file may call those in turn, since it could show them a copy of the data in which her
// count is final. blindness.tests makes each new export in these files get a proof.
claim never uses access.expected except [
  board.add_routes,
  counting.add_routes,
  history.add_routes,
  review.add_routes,
]

// Asking what to recount is a guess at the total. Only `count` asks, and it's proved to save what
// it asked about. No other file may call `count` in turn, since it could then throw that change
// away.
claim never uses access.to_recount except [counting.count]
claim never uses counting.count except [counting.add_routes]

// The rules read the total too. A change that skipped their proof could try a count against them.
claim never uses saved_state.Tx.skip_proof

// Drawers' names are all compared in one way. The other use sorts people.
claim never uses unicode.name_key except [drawers.drawer_key, board.cashiers]

fn main() {
  system.private_file_modes()  // so that this machine's other users can't read what it saves
  host = settings.host("HOST") else "127.0.0.1"
  port = settings.port("PORT") else 8080
  routes.config().validate(host)  // so that a bad setting stops it before it upgrades the data
  var page = built_page.load()
  with saved_state.Store = database.open(state.store_options) {
    // After a deploy, a returning visitor then downloads only what has changed in the scripts.
    earlier_pages.remember(edit page, database.upload_folder().path)
    people.add_first_manager()

    // Up to four cores serve requests. They share what's provided above, and each has its own
    // copy of anything that's created inside this call (stet doc SERVICE.cores).
    cores.each(config.core_count(port), _ => {
      http.serve(
        host,
        port,
        routes.config(),
        routes.identify,
        backend.error_response,
        store: database.upkeep(),
        router => {
          routes.add(edit router)

          router.public_page("GET /*", page)
          router.health("/healthz", () => true)
        },
        order: compression.Gzipped(),
      )
    })
  }
}
