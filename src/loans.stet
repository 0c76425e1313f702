// A loan runs on through its reporter's own bookings of the item that follow it without a gap. Each
// stays a booking until it begins, and is then part of the loan. Nothing is saved at that moment,
// so a loan's row can be behind, and whatever shows or changes one goes through here.
import /share/slots { Slot, Span }
import ./bookings
import ./rows/booking { Booking }
import ./state { State }

pub data Run {
  span: Span,  // the loan's, with the bookings that have begun
  due: Slot,   // when the last of the bookings ends
  begun_ids: List<Text>,
  later_ids: List<Text>,
}

pub fn Run.new(db: State, loan: Booking, now: Slot) -> Run {
  // Nobody is told that they can keep an item for time that they haven't booked.
  claim every at in loan.span.last + 1..=result.due {
    any id: Text {
      db.bookings.row(id) is some(own) and own.may_follow(loan) and own.span.has(at)
    }
  }

  claim every id in result.begun_ids {
    db.bookings.row(id) is some(begun) and begun.may_follow(loan) and begun.span.first <= now
  }

  own = db.bookings
    .all_with_key(it => it.item, loan.item_id)
    .to_list()
    .filter(((_, it)) => it.may_follow(loan))
    .sorted_by(((_, it)) => it.span.first)
  due = loan.span.joined_with(own.map(((_, it)) => it.span)).last
  begun = own.filter(((_, it)) => it.span.first <= min(now, due))
  Run {
    span: loan.span.joined_with(begun.map(((_, it)) => it.span)),
    due,
    begun_ids: begun.map(((id, _)) => id),
    later_ids: own.filter(((_, it)) => now < it.span.first <= due).map(((id, _)) => id),
  }
}

// The ids of all the bookings that have become part of a loan.
pub fn begun_ids(db: State, now: Slot) -> Set<Text> {
  out = db.bookings.all_by(it => it.out).values()
  Set.of(out.flat_map(loan => Run(db, loan, now).begun_ids))
}

// Removes the bookings that have become part of this loan, and returns it with their time added.
pub fn take_in_begun(edit db: State, loan: Booking, now: Slot) -> Booking {
  claim result == Booking { ..loan, span: result.span } and result.span.first == loan.span.first
  claim every id: Text {
    db.bookings.row(id) == (old db).bookings.row(id)
      or (not db.bookings.has(id)
        and (old db).bookings.row(id) is some(begun)
        and begun.may_follow(loan)
        and begun.span.first <= now)
  }

  run = Run(db, loan, now)
  for id in run.begun_ids { db.bookings.remove(id) }
  Booking { ..loan, span: run.span }
}

// Returns the loan as it's saved.
pub fn save(edit db: State, id: Str, wanted: Booking, now: Slot) -> Booking {
  loan = take_in_begun(edit db, wanted, now)
  bookings.check_is_free(db, id, loan, now)
  db.bookings.put(id, loan)
  loan
}

// For an item that's back in the cupboard.
pub fn end(edit db: State, id: Str, loan: Booking, now: Slot) {
  _ = take_in_begun(edit db, loan, now)
  db.bookings.remove(id)
}
