// Starts the server, which embeds the built page. Its settings are HOST, PORT, HOSTS, DATA,
// STET_BEHIND_PROXY, ADMIN_EMAIL, ADMIN_PASSWORD and those in mail_settings.stet.

import cores
import settings
import system
import server/backend
import server/built_page
import server/compression
import server/config
import server/earlier_pages
import server/http
import server/private_rows
import server/saved_state
import ./asking
import ./batches
import ./comments
import ./deciding
import ./desk
import ./fees
import ./holdings
import ./notices
import ./offers
import ./people
import ./poems
import ./privacy
import ./requests
import ./revisions
import ./routes
import ./state { database }

// Only this function can look inside a saved comment.
claim never uses private_rows.read_as except [state.State.comments_on]

// These are the ways to read the requests, so a new query that does won't compile until it's
// listed. Give it a function in privacy.stet first, as those on the first two lines have.
claim never uses state.State.find_visible except [
  comments.on_request, desk.overview, fees.statement, holdings.list,
  requests.list, requests.one, requests.options,
  asking.ask, asking.withdraw, batches.grant, comments.add, deciding.decline, deciding.grant,
  deciding.offer, deciding.refer, notices.send_all, offers.cancel, offers.record_payment,
  poems.update,
]

claim never uses state.State.all_would_hold except [requests.one]
claim never uses state.State.batch_refusal except [batches.grant]
claim never uses state.State.mark_on except [requests.summary, state.State.batch_refusal]
claim never uses state.State.own_requests except [asking.ask]
claim never uses state.State.is_asked_for except [poems.update, state.State.rules]
claim never uses state.State.last_line_in_use except [poems.update, state.State.invariants]
claim never uses state.State.revisions_of except [revisions.of_poem]

fn main() {
  system.private_file_modes()  // so that this machine's other users can't read what it saves
  host = settings.host("HOST") else "127.0.0.1"
  port = settings.port("PORT") else 8080
  routes.config().validate(host)  // so that a bad setting stops it before it upgrades the data
  var page = built_page.load()
  with saved_state.Store = database.open(state.store_options) {
    // After a deploy, a returning visitor then downloads only what has changed in the scripts.
    earlier_pages.remember(edit page, database.upload_folder().path)
    people.add_first_editor()
    state.word_earlier_grants()

    // Up to four cores serve requests. They share what's provided above, and each has its own
    // copy of anything that's created inside this call (stet doc SERVICE.cores).
    cores.each(config.core_count(port), _ => {
      http.serve(
        host,
        port,
        routes.config(),
        routes.identify,
        backend.error_response,
        store: database.upkeep(),
        router => {
          routes.add(edit router)

          router.public_page("GET /*", page)
          router.health("/healthz", () => true)
        },
        order: compression.Gzipped(),
      )
    })
  }
}
