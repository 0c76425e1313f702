// The server's routes.
import server/backend
import server/http
import ./account
import ./account_mail
import ./bookings
import ./card_box
import ./carrying
import ./catalog
import ./cupboard
import ./extensions
import ./handovers
import ./letters
import ./logbook
import ./lost_cards
import ./notes
import ./people
import ./pick_up
import ./reminders
import ./reset
import ./returns
import ./spares
import ./state { database }
import ./stock
import ./today
import ./used_cards

// To keep one user from filling the server, add `calls_per_tenant` (`stet doc OVERLOAD`).
pub fn config() -> http.Config {
  http.Config {
    logged_params: ["id"],  // The log shows each mutation's id, so it mustn't be a secret.
  }
}

// A file's add_routes serves its queries and mutations.
pub fn add(edit router: backend.Router) {
  account.add_routes(edit router)
  bookings.add_routes(edit router)
  card_box.add_routes(edit router)
  carrying.add_routes(edit router)
  catalog.add_routes(edit router)
  cupboard.add_routes(edit router)
  extensions.add_routes(edit router)
  handovers.add_routes(edit router)
  logbook.add_routes(edit router)
  lost_cards.add_routes(edit router)
  notes.add_routes(edit router)
  people.add_routes(edit router)
  pick_up.add_routes(edit router)
  reset.add_routes(edit router)
  returns.add_routes(edit router)
  spares.add_routes(edit router)
  stock.add_routes(edit router)
  today.add_routes(edit router)
  used_cards.add_routes(edit router)
  backend.add_sign_out(edit router, database)
  router.background(() => account_mail.send_codes(database))
  router.background(() => account_mail.send_links(database))
  router.background(() => letters.deliver_all())
  router.background(() => reminders.run_each_morning())
}

// Says who sent each request.
pub fn identify(request: backend.Credentials) -> backend.Identity {
  backend.identify(request, database.members())
}
