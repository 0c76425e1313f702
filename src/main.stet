// Starts the server, which embeds the built page. Its settings are HOST, PORT, HOSTS, DATA,
// STET_BEHIND_PROXY, TZ, ADMIN_EMAIL, ADMIN_PASSWORD and those in mail_settings.stet.

import cores
import settings
import system
import server/backend
import server/built_page
import server/compression
import server/config
import server/earlier_pages
import server/http
import server/members
import server/private_rows
import server/saved_state
import ./access
import ./cupboard
import ./handovers
import ./notes
import ./people
import ./returns
import ./routes
import ./rows/releases { Releases }
import ./spares
import ./state { database }
import ./today
import ./used_cards

// Only access.read_note can look inside a saved note. It's only reached from three queries, which
// can do nothing but reply to their caller, and from the mutation that edits one.
claim never uses private_rows.read_as except [access.read_note]

claim never uses access.read_note except [
  today.mine,
  used_cards.one,
  cupboard.overview,
  notes.rewrite,
]

// Notes come in by these alone, and each has claims that the text goes nowhere but its own row.
claim never uses private_rows.Private.new except [
  notes.rewrite,
  returns.give_back,
  returns.take_card_out,
  handovers.offer,
]

// A card only becomes copied in the four mutations that bring its reporter's word, since
// `State.rules` refuses a release that isn't counted. Each has a claim that it does what they said,
// and package.stet stops other code from calling them.
claim never uses Releases.add_one except [
  used_cards.confirm_copied,
  returns.give_back,
  returns.take_card_out,
  handovers.offer,
]

// In the same way, a spare only goes back in the box on its carrier's word.
claim never uses Releases.add_unused_spare except [spares.hand_in]

// These end the invitations of a keeper who is removed. An invitee hasn't sent any.
claim never uses members.disable except [people.set_disabled]
claim never uses members.set_role except [people.set_role, people.Invitation.save]

fn main() {
  system.private_file_modes()  // so that this machine's other users can't read what it saves
  host = settings.host("HOST") else "127.0.0.1"
  port = settings.port("PORT") else 8080
  routes.config().validate(host)  // so that a bad setting stops it before it upgrades the data
  var page = built_page.load()
  with saved_state.Store = database.open(state.store_options) {
    // After a deploy, a returning visitor then downloads only what has changed in the scripts.
    earlier_pages.remember(edit page, database.upload_folder().path)
    people.add_first_keeper()

    // Up to four cores serve requests. They share what's provided above, and each has its own
    // copy of anything that's created inside this call (stet doc SERVICE.cores).
    cores.each(config.core_count(port), _ => {
      http.serve(
        host,
        port,
        routes.config(),
        routes.identify,
        backend.error_response,
        store: database.upkeep(),
        router => {
          routes.add(edit router)

          router.public_page("GET /*", page)
          router.health("/healthz", () => true)
        },
        order: compression.Gzipped(),
      )
    })
  }
}
