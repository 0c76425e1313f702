// The rules about how one booking may change, which `State.rules` applies to every change. `was` is
// none for a booking that's being made, and `now` for one that's being removed.
import time
import /share/slots
import /src/rows/booking { Booking }

pub fn is_allowed_change(
  was: Booking?,
  now: Booking?,
  user_id: Str,
  is_keeper: Bool,
  moment: Moment,
) -> Bool {
  match (was, now) {
    (none, some(made)) => made.reporter_id == user_id
    (some(saved), some(edited)) if saved.reporter_id == user_id => edited.reporter_id == user_id
    (some(saved), some(edited)) =>
      saved.stage == :offered(user_id) and answers_offer(saved, edited, user_id)
    (some(saved), none) =>
      saved.reporter_id == user_id or is_keeper or lapsed_long_ago(saved, moment)
    (none, none) => true
  }
}

// Someone who is offered a loan can take it or decline it, and that's all.
fn answers_offer(offer: Booking, edited: Booking, user_id: Str) -> Bool {
  is_taken =
    edited.reporter_id == user_id and edited.item_id == offer.item_id and edited.stage is :out
  is_taken or edited == Booking { ..offer, stage: :out }
}

// Whoever takes a loan over also takes the giver's bookings of the item that have begun by the time
// that their own loan does, since those are part of it.
pub fn goes_with_loan(gone: Booking, offer: Booking, taken: Booking, user_id: Str) -> Bool {
  offer.stage == :offered(user_id)
    and taken.reporter_id == user_id
    and gone.reporter_id == offer.reporter_id
    and gone.span.first <= taken.span.first
}

// Whether it was never picked up, and ended before yesterday in UTC. That's in the past wherever
// the station is, which matters since a rule doesn't know the time zone.
pub fn lapsed_long_ago(booking: Booking, moment: Moment) -> Bool {
  booking.stage is :booked and booking.span.last < slots.slot(time.date(moment), :morning) - 3
}
