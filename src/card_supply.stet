// The figures that the forecast of clear cards works from.
import /share/forecast { Outlook, Supply }
import /share/slots { Slot }
import ./access
import ./bookings
import ./rows/booking { Booking }
import ./state { State }

// This leaves out the booking that has `except_id`, since it isn't ahead of itself.
pub fn supply(db: State, now: Slot, except_id: Str = "") -> Supply {
  waiting = access.current_bookings(db, now)
    .filter(((id, it)) => id != except_id and needs_card(db, it, now))
  Supply {
    clear: access.clear_cards(db).size,
    to_wipe: access.count_cards_to_wipe(db),
    needs: waiting.map(((_, it)) => max(now, it.span.first)),
  }
}

// A recorder that's booked will need one, and so does one that's out and empty.
fn needs_card(db: State, booking: Booking, now: Slot) -> Bool {
  item = access.item_of(db, booking)
  if item.kind is not :recorder { return false }
  match booking.stage {
    :booked => item.is_in_service
    :out => db.card_in(booking.item_id) is none

    // If they're taking it for a booking of their own, that has been counted already.
    :offered(to_id) =>
      bookings.joined_with_own(db, to_id, booking.item_id, booking.rest(now)).1.is_empty()
  }
}

// Returns none unless this is a recorder that's still to be picked up.
pub fn outlook_for(db: State, id: Str, booking: Booking, now: Slot) -> Outlook? {
  if booking.is_out() or not needs_card(db, booking, now) { return none }
  forecast.outlook(supply(db, now, except_id: id), max(now, booking.span.first))
}

// When the first recorder that may get no card will need one.
pub fn runs_out(db: State, now: Slot) -> Slot? {
  Supply { clear, needs, .. } = supply(db, now)
  needs.sorted().get(clear)
}
