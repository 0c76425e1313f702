// Taking booked equipment from the cupboard.
import calls { Seen }
import server/backend { ServerZone, Tx }
import /share/slots { Slot, Span }
import /share/wording
import ./access
import ./account
import ./card_box
import ./loans { Run }
import ./rows/booking { Booking }
import ./spares
import ./state { State }
import ./station_clock

// `card` is the clear card that the reporter says is in the recorder. Their screen suggests the one
// that's on record, which is `loaded`, so they may not have looked. They also sign out
// `spare_numbers`.
export mutation take_kit(
  edit db: State,
  edit tx: Tx,
  zone: ServerZone,
  ids: List<Text>,
  card: Int?,
  loaded: Seen<Int?>,
  spare_numbers: List<Int> = [],
) {
  // A recorder doesn't go out unless the card that they named is on record as theirs.
  claim if succeeds { db.has_lent_with(old db, ids, card, old tx.user_id) }
  claim db.leaves_others_bookings(old db, old tx.user_id)
  claim every id: Text {
    ids.has(id) or db.bookings.row(id) == (old db).bookings.row(id)
  }

  now = station_clock.slot_at(tx.now, zone)
  if ids.is_empty() { fail calls.invalid("Choose what you're picking up.") }
  if card is some(number) and spare_numbers.has(number) {
    fail calls.invalid("Card {number} can't be both in the recorder and a spare.")
  }

  spares.take_from_box(edit db, tx, spare_numbers, slots.day_of(now))
  for done, id in ids {
    invariant db.adds_no_overlap(old db)
    invariant db.has_lent_with(old db, ids[..done], card, tx.user_id)
    invariant db.only_gives_cards_to(old db, tx.user_id)
    invariant every any_id: Text {
      if (old db).bookings.row(any_id) is some(loan) and loan.is_out() {
        db.bookings.row(any_id) == loan
      }
    }

    invariant every any_id: Text {
      db.recorder_booked_as(any_id) == (old db).recorder_booked_as(any_id)
    }

    take_item(edit db, tx, id, card, loaded, now)
  }

  if not spare_numbers.is_empty() { spares.check_may_sign_out(db, tx) }
}

fn take_item(edit db: State, tx: Tx, id: Str, card: Int?, loaded: Seen<Int?>, now: Slot) {
  claim if succeeds and old db.recorder_booked_as(id) is some(recorder_id) {
    card is some(number) and db.has_lent(number, tx.user_id, recorder_id)
  }

  booking = access.own_booking(db, tx, id)
  if obstacle(db, id, booking, now) is some(reason) { fail calls.invalid(reason) }
  item = access.item_of(db, booking)
  if item.kind is :recorder {
    loaded.check_unchanged(
      db.card_number_in(booking.item_id),
      message: "The card in {item.name} has changed. Check its number, and try again.",
    )
    number = card else fail calls.invalid("{item.name} needs a clear card before it goes out.")
    card_box.lend(edit db, tx, booking.item_id, number)
  }

  db.bookings.put(id, Booking { ..booking, span: span_if_taken(booking, now), stage: :out })
}

// A booking that's picked up early begins now, so that nobody books the time in between.
fn span_if_taken(booking: Booking, now: Slot) -> Span {
  Span { first: min(now, booking.span.first), last: booking.span.last }
}

// Returns why this booking can't be picked up now, or none if it can. The screens ask this too.
pub fn obstacle(db: State, id: Str, booking: Booking, now: Slot) -> Text? {
  claim if succeeds and result is none {
    db.find_clash(id, booking.item_id, span_if_taken(booking, now)) is none
  }

  item = access.item_of(db, booking)
  if booking.is_out() { return "You've already picked up {item.name}." }
  if booking.has_lapsed(now) {
    return "Your booking of {item.name} has ended. Book it again."
  }

  if not item.is_in_service { return "{item.name} is out of service." }
  if not slots.is_near(booking.span, now) {
    return "You can pick {item.name} up from the day before."
  }

  if db.loan_of(booking.item_id) is some((_, loan)) {
    if Run(db, loan, now).later_ids.has(id) {
      return "You have {item.name} already, and can keep it through this booking."
    }

    if loan.reporter_id == booking.reporter_id { return "You still have {item.name}." }
    return "{item.name} is still with {account.name_of(db, loan.reporter_id)}."
  }

  earlier = try db.find_clash(id, booking.item_id, span_if_taken(booking, now))
  who = account.name_of(db, earlier.reporter_id)
  "{who} has booked {item.name} first, for {wording.span(earlier.span, now)}."
}
