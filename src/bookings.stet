// Booking equipment ahead, and canceling.
import calls
import server/backend { ServerZone, Tx }
import /share/gear { Kind }
import /share/slots { Slot, Span }
import /share/wording
import ./access
import ./account
import ./letters
import ./loans
import ./rows/booking { Booking }
import ./state { State }
import ./station_clock

// If either item is refused, the change fails, so neither is booked.
export mutation book(
  edit db: State,
  edit tx: Tx,
  zone: ServerZone,
  span: Span,
  recorder_id: Text?,
  microphone_id: Text?,
) {
  // The rules would let it make room by removing a booking, if the caller owns that or is a keeper.
  claim every id: Text {
    if old db.bookings.has(id) { db.bookings.row(id) == (old db).bookings.row(id) }
  }

  // The rule against overlaps would hold if it refused everything, or saved some other time.
  claim if slots.booking_refusal(span, station_clock.slot_at(old tx.now, zone)) is none
      and (recorder_id is not none or microphone_id is not none)
      and is_available(old db, :recorder, recorder_id, span)
      and is_available(old db, :microphone, microphone_id, span) {
    succeeds
  }

  claim if succeeds {
    db.has_booked(old tx.user_id, recorder_id, span)
      and db.has_booked(old tx.user_id, microphone_id, span)
  }

  now = station_clock.slot_at(tx.now, zone)
  if slots.booking_refusal(span, now) is some(reason) { fail calls.invalid(reason) }
  if recorder_id is none and microphone_id is none {
    fail calls.invalid("Choose a recorder, a microphone or both.")
  }

  kit_id = tx.new_id()
  if recorder_id is some(id) {
    book_item(edit db, edit tx, :recorder, id, kit_id, span, now)
  }

  if microphone_id is some(id) {
    book_item(edit db, edit tx, :microphone, id, kit_id, span, now)
  }
}

// Whether the item is of this kind, in service and free for all of `span`, if there's an item.
spec fn is_available(db: State, kind: Kind, item_id: Text?, span: Span) -> Bool {
  wanted_id = item_id else return true
  item = db.items.row(wanted_id) else return false
  item.kind == kind and item.is_in_service and every id: Text {
    if db.bookings.row(id) is some(other) and other.item_id == wanted_id {
      other.span.last < span.first or span.last < other.span.first
    }
  }
}

fn book_item(
  edit db: State,
  edit tx: Tx,
  kind: Kind,
  item_id: Str,
  kit_id: Str,
  span: Span,
  now: Slot,
) {
  item = access.item_in_service(db, item_id)
  if item.kind != kind { fail calls.invalid("{item.name} isn't a {kind.name}.") }
  booking = Booking { item_id, reporter_id: tx.user_id, kit_id, span, stage: :booked }
  add(edit db, edit tx, booking, now)
}

pub fn add(edit db: State, edit tx: Tx, booking: Booking, now: Slot) {
  id = tx.new_id()
  check_is_free(db, id, booking, now)
  db.bookings.insert(id, booking)
}

// Refuses `wanted` if it would overlap any booking but the one that it replaces, which has `id`.
pub fn check_is_free(db: State, id: Str, wanted: Booking, now: Slot) {
  // The rule against overlaps would hold if every booking were refused, so this says when one
  // isn't.
  claim succeeds == db.is_free(id, wanted.item_id, wanted.span)

  other = db.find_clash(id, wanted.item_id, wanted.span) else return
  name = access.item_of(db, wanted).name
  who = if other.reporter_id == wanted.reporter_id {
    "You've"
  } else {
    "{account.name_of(db, other.reporter_id)} has"
  }

  fail calls.invalid("{who} already booked {name} for {wording.span(other.span, now)}.")
}

export mutation cancel(edit db: State, edit tx: Tx, zone: ServerZone, ids: List<Text>) {
  claim every id: Text {
    ids.has(id) or db.bookings.row(id) == (old db).bookings.row(id)
  }

  now = station_clock.slot_at(tx.now, zone)
  begun_ids = loans.begun_ids(db, now)
  for id in ids {
    booking = access.booking_to_end(db, tx, id)
    if booking.is_out() or begun_ids.has(id) {
      fail calls.invalid("That has been picked up, so it has to be returned instead.")
    }

    db.bookings.remove(id)
    if booking.reporter_id != tx.user_id { tell_of_cancellation(db, edit tx, booking, now) }
  }
}

fn tell_of_cancellation(db: State, edit tx: Tx, booking: Booking, now: Slot) {
  (keeper, name) = (account.name_of(db, tx.user_id), access.item_of(db, booking).name)
  text = "{keeper} has canceled your booking of {name} for {wording.span(booking.span, now)}."
  letters.post(edit tx, booking.reporter_id, "Your booking has been canceled", text)
}
