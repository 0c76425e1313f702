// Keeping a loan for longer.
import calls
import server/backend { ServerZone, Tx }
import /share/slots { Slot, Span, longest_booking_days }
import ./access
import ./bookings
import ./rows/booking { Booking }
import ./state { State }
import ./station_clock

export mutation keep_until(
  edit db: State,
  edit tx: Tx,
  zone: ServerZone,
  ids: List<Text>,
  last: Slot,
) {
  claim db.leaves_others_bookings(old db, old tx.user_id)
  claim db.leaves_bookings_to_come(old db, station_clock.slot_at(old tx.now, zone))

  now = station_clock.slot_at(tx.now, zone)
  if last < now { fail calls.invalid("That time has already passed.") }
  if slots.days_between(now, last) >= longest_booking_days {
    fail calls.invalid("You can keep it for at most {longest_booking_days} days from now.")
  }

  for id in ids {
    invariant db.adds_no_overlap(old db)

    loan = access.own_loan(db, tx, id)
    if last <= loan.span.last { fail calls.invalid("It's already yours until then.") }

    // A late loan starts again from now, since someone may have booked the time that it missed.
    span = Span { first: if loan.is_late(now) { now } else { loan.span.first }, last }
    bookings.save_loan(edit db, tx, id, Booking { ..loan, span }, now)
  }
}
