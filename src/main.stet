// Starts the server, which embeds the built page. Its settings are HOST, PORT, HOSTS, DATA,
// STET_BEHIND_PROXY, ADMIN_EMAIL, ADMIN_PASSWORD and those in mail_settings.stet.

import cores
import settings
import system
import server/backend
import server/built_page
import server/compression
import server/config
import server/earlier_pages
import server/http
import server/private_rows
import server/saved_state
import ./access
import ./answers_file
import ./closings
import ./fairness  // so that its proofs are part of each release
import ./history   // likewise
import ./people
import ./privacy  // likewise
import ./progress
import ./results
import ./routes
import ./sessions
import ./shifts  // so that its proofs are part of each release
import ./state { database }
import ./tester
import ./verdicts_file

// No other function can look inside a saved answer. Nor can an index, which any query could search.
claim never uses private_rows.read_as except [access.own_answer, access.answer_for_lead]
claim never uses private_rows.Private.read_for_index

// A guess has to be wrapped before `==` can compare it with a saved answer.
claim never uses private_rows.Private.new except [sessions.submit]

// Only these six replies use those functions, and privacy.stet has a proof for each.
claim never uses access.own_answer except [sessions.one, sessions.list]

claim never uses access.answer_for_lead except [
  results.of_study,
  closings.of_study,
  answers_file.download,
  verdicts_file.download,
]

// Only a tester who gives their password, or the lead of one who hasn't finished, withdraws them.
claim never uses tester.Tester.withdrawn except [
  sessions.Withdrawal.save,
  progress.withdraw_tester,
  state.State.rules,
]

fn main() {
  system.private_file_modes()  // so that this machine's other users can't read what it saves
  host = settings.host("HOST") else "127.0.0.1"
  port = settings.port("PORT") else 8080
  routes.config().validate(host)  // so that a bad setting stops it before it upgrades the data
  var page = built_page.load()
  with saved_state.Store = database.open(state.store_options) {
    // After a deploy, a returning visitor then downloads only what has changed in the scripts.
    earlier_pages.remember(edit page, database.upload_folder().path)
    people.add_first_admin()

    // Up to four cores serve requests. They share what's provided above, and each has its own
    // copy of anything that's created inside this call (stet doc SERVICE.cores).
    cores.each(config.core_count(port), _ => {
      http.serve(
        host,
        port,
        routes.config(),
        routes.identify,
        backend.error_response,
        store: database.upkeep(),
        router => {
          routes.add(edit router)

          router.public_page("GET /*", page)
          router.health("/healthz", () => true)
        },
        order: compression.Gzipped(),
      )
    })
  }
}
