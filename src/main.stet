// Starts the server, which embeds the built page. Its settings are HOST, PORT, HOSTS, DATA,
// STET_BEHIND_PROXY, ADMIN_EMAIL, ADMIN_PASSWORD and those in mail_settings.stet.

import cores
import settings
import system
import server/backend
import server/built_page
import server/compression
import server/config
import server/earlier_pages
import server/http
import server/members
import server/private_rows
import server/saved_state
import ./access
import ./people
import ./reports
import ./rounds
import ./routes
import ./secrecy
import ./state { database }

// Nothing else can look inside what a participant has told the team.
claim never uses private_rows.read_as except [
  access.own_saved_profile,
  access.own_mail_record,
  access.judged_profile_for_team,
  access.mail_record_for_team,
  access.judged_profile_for_round,
  access.mail_record_for_round,
]

// No export can use a round's ways in.
claim never uses access.judged_profile_for_round except [rounds.send_notices]
claim never uses access.mail_record_for_round except [rounds.send_notices]

// Only “It worked” records a success. Whatever else saves a profile has to prove that it doesn't.
claim never uses private_rows.Private.new except [
  access.save_own_profile,
  access.save_own_success,
  access.save_mail_record,
]

claim never uses access.save_own_success except [reports.worked]

// This lets off every export of that file, which says how its own are covered.
claim never uses reports.worked except [reports.add_routes]

// The download finds an extension by its holder's account, and the portal by their address. So no
// address changes, and only `withdraw` removes an account, which it claims has no extension.
claim never uses members.withdraw_invitation except [people.withdraw]
claim never uses members.remove_account except [members.withdraw_invitation]
claim never uses members.delete_account
claim never uses members.set_name
claim never uses members.change_name

fn main() {
  system.private_file_modes()  // so that this machine's other users can't read what it saves
  host = settings.host("HOST") else "127.0.0.1"
  port = settings.port("PORT") else 8080
  routes.config().validate(host)  // so that a bad setting stops it before it upgrades the data
  var page = built_page.load()
  with saved_state.Store = database.open(state.store_options) {
    // After a deploy, a returning visitor then downloads only what has changed in the scripts.
    earlier_pages.remember(edit page, database.upload_folder().path)
    people.add_first_admin()

    // Up to four cores serve requests. They share what's provided above, and each has its own
    // copy of anything that's created inside this call (stet doc SERVICE.cores).
    cores.each(config.core_count(port), _ => {
      http.serve(
        host,
        port,
        routes.config(),
        routes.identify,
        backend.error_response,
        store: database.upkeep(),
        router => {
          routes.add(edit router)

          router.public_page("GET /*", page)
          router.health("/healthz", () => true)
        },
        order: compression.Gzipped(),
      )
    })
  }
}
