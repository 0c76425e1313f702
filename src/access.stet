// Who may see and do what. Queries and mutations get their rows from these functions, and don't
// test the user themselves. An export that's only for keepers takes `Staff`.
import calls
import server/backend { Tx, User }
import /share/slots { Slot }
import ./roles { Role }
import ./rows/booking { Booking }
import ./rows/card { Card }
import ./rows/item { Item }
import ./state { State }

pub fn is_keeper(user: User) -> Bool { user.role >= Role.keeper.rank() }

// ## The stock

// Everyone who is signed in sees all of the equipment, with its ids.
pub fn items(db: State) -> List<(Text, Item)> {
  db.items.all().to_list().sorted_by(((_, item)) => (Int(item.kind), item.name.lower_ascii()))
}

pub fn item(db: State, id: Str) -> Item {
  db.items.get(id) else fail calls.not_found("That isn't in the catalog.")
}

pub fn item_in_service(db: State, id: Str) -> Item {
  found = item(db, id)
  if not found.is_in_service { fail calls.invalid("{found.name} is out of service.") }
  found
}

pub fn card(db: State, number: Int) -> Card {
  db.cards.get(number) else fail calls.not_found("There's no card {number}.")
}

// Everyone sees which cards are clear, with their numbers.
pub fn clear_cards(db: State) -> List<(Int, Card)> {
  db.cards.all().to_list().filter(((_, stocked)) => stocked.is_clear())
}

// ## Bookings

// Everyone sees who has what and when. These are in order of time, and leave out those that lapsed.
pub fn current_bookings(db: State, now: Slot) -> List<(Text, Booking)> {
  var current = db.bookings.all().to_list()
  current.retain(((_, booking)) => not booking.has_lapsed(now))
  current.sort_by(((_, booking)) => booking.span.first)
  current
}

pub fn own_bookings(db: State, user_id: Str, now: Slot) -> List<(Text, Booking)> {
  current_bookings(db, now).filter(((_, booking)) => booking.reporter_id == user_id)
}

fn booking(db: State, id: Str) -> Booking {
  db.bookings.get(id)
    else fail calls.not_found("That has already been returned, passed on or canceled.")
}

pub fn own_booking(db: State, tx: Tx, id: Str) -> Booking {
  found = booking(db, id)
  if found.reporter_id != tx.user_id { fail calls.forbidden("That isn't your booking.") }
  found
}

pub fn own_loan(db: State, tx: Tx, id: Str) -> Booking {
  found = booking(db, id)
  if found.reporter_id != tx.user_id { fail calls.forbidden("Someone else has that.") }
  if not found.is_out() { fail calls.invalid("You haven't picked that up yet.") }
  found
}

// A keeper can cancel anyone's booking, and check in anyone's loan.
pub fn booking_to_end(db: State, tx: Tx, id: Str) -> Booking {
  found = booking(db, id)
  if found.reporter_id != tx.user_id and tx.role < Role.keeper.rank() {
    fail calls.forbidden("That isn't your booking.")
  }

  found
}
