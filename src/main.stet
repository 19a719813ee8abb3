// Starts the server, which embeds the built page. Its settings are HOST, PORT, HOSTS, DATA,
// STET_BEHIND_PROXY, ADMIN_EMAIL, ADMIN_PASSWORD and those in mail_settings.stet.

import calls
import cores
import settings
import system
import server/backend
import server/built_page
import server/compression
import server/config
import server/earlier_pages
import server/http
import server/members
import server/private_rows
import server/saved_state
import ./access
import ./desk
import ./notes
import ./people
import ./privacy
import ./queue
import ./roles
import ./routes
import ./state { database }
import ./work

// Only access.notes can show a saved note. The store's rules look inside a new one, for its author.
claim never uses private_rows.read_as except [access.notes, state.State.rules]

// Nothing else can even count the notes, so no other reply can depend on them. privacy.stet and
// queue.open prove that these exports tell nobody about a booking of their own.
claim never uses state.State.notes_on except [access.notes]
claim never uses access.notes except [notes.list, work.last_for_desk]
claim never uses work.last_for_desk except [desk.review, queue.open]
claim never uses state.State.add_note except [notes.add, notes.refer]

// So what a decider has seen can only come from their request.
claim never uses calls.Seen.of

// Only an admin changes someone's role.
claim before members.set_role { roles.check_at_least(_, :admin) returned _ }

// set_disabled and withdraw claim that only an admin lets disabled staff back in, and there's no
// other way.
claim never uses members.enable except [people.set_disabled]
claim never uses members.withdraw_invitation except [people.withdraw]
claim never uses members.remove_account except [members.withdraw_invitation]

fn main() {
  system.private_file_modes()  // so that this machine's other users can't read what it saves
  host = settings.host("HOST") else "127.0.0.1"
  port = settings.port("PORT") else 8080
  routes.config().validate(host)  // so that a bad setting stops it before it upgrades the data
  var page = built_page.load()
  with saved_state.Store = database.open(state.store_options) {
    // After a deploy, a returning visitor then downloads only what has changed in the scripts.
    earlier_pages.remember(edit page, database.upload_folder().path)
    people.add_first_admin()

    // Up to four cores serve requests. They share what's provided above, and each has its own
    // copy of anything that's created inside this call (stet doc SERVICE.cores).
    cores.each(config.core_count(port), _ => {
      http.serve(
        host,
        port,
        routes.config(),
        routes.identify,
        backend.error_response,
        store: database.upkeep(),
        router => {
          routes.add(edit router)

          router.public_page("GET /*", page)
          router.health("/healthz", () => true)
        },
        order: compression.Gzipped(),
      )
    })
  }
}
