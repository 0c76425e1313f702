// Booking equipment ahead, and canceling.
import calls
import server/backend { ServerZone, Tx }
import /share/gear { Kind }
import /share/slots { Slot, Span }
import /share/wording
import ./access
import ./account
import ./rows/booking { Booking }
import ./state { State }
import ./station_clock

// If either item is refused, the change fails, so neither is booked.
export mutation book(
  edit db: State,
  edit tx: Tx,
  zone: ServerZone,
  span: Span,
  recorder_id: Text?,
  microphone_id: Text?,
) {
  now = station_clock.slot_at(tx.now, zone)
  if slots.booking_refusal(span, now) is some(reason) { fail calls.invalid(reason) }
  if recorder_id is none and microphone_id is none {
    fail calls.invalid("Choose a recorder, a microphone or both.")
  }

  kit_id = tx.new_id()
  if recorder_id is some(id) {
    book_item(edit db, edit tx, :recorder, id, kit_id, span, now)
  }

  if microphone_id is some(id) {
    book_item(edit db, edit tx, :microphone, id, kit_id, span, now)
  }
}

fn book_item(
  edit db: State,
  edit tx: Tx,
  kind: Kind,
  item_id: Str,
  kit_id: Str,
  span: Span,
  now: Slot,
) {
  item = access.item_in_service(db, item_id)
  if item.kind != kind { fail calls.invalid("{item.name} isn't a {kind.name}.") }
  booking = Booking { item_id, reporter_id: tx.user_id, kit_id, span, stage: :booked }
  id = tx.new_id()
  check_is_free(db, id, booking, now)
  db.bookings.insert(id, booking)
}

// Refuses `wanted` if it would overlap any booking but the one that it replaces, which has `id`.
pub fn check_is_free(db: State, id: Str, wanted: Booking, now: Slot) {
  other = db.find_clash(id, wanted.item_id, wanted.span) else return
  name = access.item(db, wanted.item_id).name
  who = if other.reporter_id == wanted.reporter_id {
    "You've"
  } else {
    "{account.name_of(db, other.reporter_id)} has"
  }

  fail calls.invalid("{who} already booked {name} for {wording.span(other.span, now)}.")
}

export mutation cancel(edit db: State, edit tx: Tx, ids: List<Text>) {
  for id in ids {
    booking = access.booking_to_end(db, tx, id)
    if booking.is_out() {
      fail calls.invalid("That has been picked up, so it has to be returned instead.")
    }

    db.bookings.remove(id)
  }
}
