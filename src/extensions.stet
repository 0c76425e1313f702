// Keeping a loan for longer.
import calls
import server/backend { ServerZone, Tx }
import /share/slots { Slot, Span, longest_booking_days }
import ./access
import ./bookings
import ./loans { Run }
import ./rows/booking { Booking }
import ./state { State }
import ./station_clock

export mutation keep_until(
  edit db: State,
  edit tx: Tx,
  zone: ServerZone,
  ids: List<Text>,
  last: Slot,
) {
  claim db.leaves_others_bookings(old db, old tx.user_id)
  claim db.leaves_bookings_to_come(old db, station_clock.slot_at(old tx.now, zone))

  now = station_clock.slot_at(tx.now, zone)
  if last < now { fail calls.invalid("That time has already passed.") }
  if slots.days_between(now, last) >= longest_booking_days {
    fail calls.invalid("You can keep it for at most {longest_booking_days} days from now.")
  }

  kit_id = tx.new_id()
  for id in ids {
    invariant db.adds_no_overlap(old db) and only_adds_to_own(old db, db, tx.user_id, now)

    extend(edit db, edit tx, id, last, kit_id, now)
  }
}

// The reporter's own bookings on the way stay as they are. So the loan only goes up to the first of
// those, and any time that they want after it is booked for them.
fn extend(edit db: State, edit tx: Tx, id: Str, last: Slot, kit_id: Str, now: Slot) {
  claim db.adds_no_overlap(old db) and only_adds_to_own(old db, db, old tx.user_id, now)

  loan = access.own_loan(db, tx, id)
  due = Run(db, loan, now).due
  if last <= due { fail calls.invalid("It's already yours until then.") }

  // A late loan starts again from now, since someone may have booked the time that it missed.
  wanted = Span { first: if due < now { now } else { loan.span.first }, last }
  to_come = access.current_bookings_of(db, loan.item_id, now)
    .filter(it => it.may_follow(loan) and it.span.first > now)
  for at, span in wanted.without(to_come.map(it => it.span)) {
    invariant db.adds_no_overlap(old db) and only_adds_to_own(old db, db, tx.user_id, now)
    invariant at > 0 or db.bookings.row(id) == loan

    if at == 0 {
      _ = loans.save(edit db, id, Booking { ..loan, span }, now)
    } else {
      more = Booking { ..loan, kit_id: "{kit_id}-{span.first}", span, stage: :booked }
      bookings.add(edit db, edit tx, more, now)
    }
  }
}

// Each booking that has changed is this reporter's, and is new, or was out or had begun.
spec fn only_adds_to_own(before: State, after: State, reporter_id: Str, now: Slot) -> Bool {
  every id: Text {
    (was, saved) = (before.bookings.row(id), after.bookings.row(id))
    was_theirs = if was is some(it) {
      it.reporter_id == reporter_id and (it.is_out() or it.span.first <= now)
    }

    was == saved or (was_theirs and (saved is none or saved?.reporter_id == reporter_id))
  }
}
