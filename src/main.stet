// Starts the server, which embeds the built page. Its settings are HOST, PORT, HOSTS, DATA,
// STET_BEHIND_PROXY, ADMIN_EMAIL, ADMIN_PASSWORD and those in mail_settings.stet.

import cores
import settings
import system
import server/backend
import server/built_page
import server/compression
import server/config
import server/earlier_pages
import server/http
import server/private_rows
import server/saved_state
import ./access
import ./classes
import ./desk
import ./drafts
import ./exercises
import ./marks
import ./opening
import ./people
import ./results
import ./routes
import ./secrecy/mutation_proofs
import ./secrecy/outsider_proofs
import ./secrecy/query_proofs
import ./state { database }
import ./upgrades
import ./versions

// Only these functions can look inside a private row.
claim never uses private_rows.read_as except [
  access.own,
  access.answer_key,
  access.revealed_version,
  access.revealed_versions,
  state.State.rules,
  state.State.invariants,
]

// And only these can get to them. Before you list an export here, add it to secrecy/call_list.stet,
// so that it's proved to keep the secrets.
claim never uses private_rows.read_as except [
  classes.code,
  classes.code_stamp,
  desk.answers,
  drafts.delete,
  drafts.get,
  drafts.list,
  drafts.save,
  exercises.list,
  marks.get,
  opening.Opening.save,
  opening.take_back,
  opening.use_again,
  results.get,
  versions.mine,
  state.State.rules,
  state.State.invariants,
]

fn main() {
  // These come before the store is opened, so that this machine's other users can't read what it
  // saves, and so that a bad setting stops the server before it has upgraded the data.
  system.private_file_modes()
  host = settings.host("HOST") else "127.0.0.1"
  port = settings.port("PORT") else 8080
  routes.config().validate(host)
  var page = built_page.load()

  with saved_state.Store = database.open(state.store_options) {
    // After a deploy, a returning visitor then downloads only what has changed in the scripts.
    earlier_pages.remember(edit page, database.upload_folder().path)

    // The upgrades come first. Otherwise a new admin would be put in the original classes, and
    // someone could change their name before their closed versions had it.
    upgrades.run()
    people.add_first_admin()

    // Up to four cores serve requests. They share what's provided above, and each has its own
    // copy of anything that's created inside this call (stet doc SERVICE.cores).
    cores.each(config.core_count(port), _ => {
      http.serve(
        host,
        port,
        routes.config(),
        routes.identify,
        backend.error_response,
        store: database.upkeep(),
        router => {
          routes.add(edit router)

          router.public_page("GET /*", page)
          router.health("/healthz", () => true)
        },
        order: compression.Gzipped(),
      )
    })
  }
}
