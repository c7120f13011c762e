// Starts the server, which embeds the built page. Its settings are HOST, PORT, HOSTS, DATA,
// STET_BEHIND_PROXY, ADMIN_EMAIL, ADMIN_PASSWORD and those in mail_settings.stet.

import cores
import settings
import system
import server/backend
import server/built_page
import server/compression
import server/config
import server/earlier_pages
import server/http
import server/private_rows
import server/saved_state
import ./account_mail
import ./blind_writes  // for its proofs
import ./desk
import ./hidden_draw  // for its proof
import ./notices
import ./overview
import ./people
import ./routes
import ./sampling
import ./scores
import ./secrecy  // for its proof
import ./settling
import ./sheets
import ./state { database }

// Only its grader can look inside a sheet of grades, until finishing the sample unseals the
// engraver's. The rules look too, but they send nothing.
claim never uses private_rows.read_as except [sheets.open_own, sampling.finish, state.State.rules]

// These are all that open even their caller's own sheet. Each has a proof in secrecy.stet or
// blind_writes.stet, so give one to any that's added.
claim never uses sheets.open_own except [
  desk.open,
  overview.scores,
  scores.one,
  desk.set_grade,
  sampling.Lock.save,
  sampling.finish,
  settling.finish_full,
]

// The server connects only to send mail. Apart from an account's codes and links, that goes only to
// someone who may know of its score.
claim never uses Net.connect except [notices.tell, account_mail.send_codes, account_mail.send_links]

fn main() {
  system.private_file_modes()  // so that this machine's other users can't read what it saves
  host = settings.host("HOST") else "127.0.0.1"
  port = settings.port("PORT") else 8080
  routes.config().validate(host)  // so that a bad setting stops it before it upgrades the data
  var page = built_page.load()
  with saved_state.Store = database.open(state.store_options) {
    // After a deploy, a returning visitor then downloads only what has changed in the scripts.
    earlier_pages.remember(edit page, database.upload_folder().path)
    people.add_first_admin()

    // Up to four cores serve requests. They share what's provided above, and each has its own
    // copy of anything that's created inside this call (stet doc SERVICE.cores).
    cores.each(config.core_count(port), _ => {
      http.serve(
        host,
        port,
        routes.config(),
        routes.identify,
        backend.error_response,
        store: database.upkeep(),
        router => {
          routes.add(edit router)

          router.public_page("GET /*", page)
          router.health("/healthz", () => true)
        },
        order: compression.Gzipped(),
      )
    })
  }
}
