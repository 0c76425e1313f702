// One reporter's booking of one item, as it's saved. It becomes their loan when they pick the item
// up, and is removed when it comes back. If they pass it on, the loan becomes the other person's.
import server/store
import /share/slots { Slot, Span }

pub type Stage =
  | booked
  | out
  | offered(to_id: Text)  // It's still out with its reporter, until this person takes it.

// A recorder and a microphone that were booked or taken over together have the same `kit_id`.
pub data Booking { item_id: Text, reporter_id: Text, kit_id: Text, span: Span, stage: Stage }

pub fn Booking.is_out(self) -> Bool { @stage is not :booked }

pub fn Booking.is_late(self, now: Slot) -> Bool { @is_out() and @span.last < now }

// It ended without being picked up.
pub fn Booking.has_lapsed(self, now: Slot) -> Bool { not @is_out() and @span.last < now }

// Whether this is a booking that `loan` could run on through, if there's no gap between them.
pub fn Booking.may_follow(self, loan: Booking) -> Bool {
  not @is_out()
    and @item_id == loan.item_id
    and @reporter_id == loan.reporter_id
    and @span.last >= loan.span.first
}

// What's left of a loan for someone who takes it over. If it's late, that's just the present slot.
pub fn Booking.rest(self, now: Slot) -> Span { Span { first: now, last: max(now, @span.last) } }

pub fn Booking.taken_by(self, taker_id: Str, now: Slot) -> Booking {
  Booking { ..self, reporter_id: taker_id, span: @rest(now), stage: :out }
}

// Since `out` is unique, the store refuses a change that would put an item in two people's hands.
pub data BookingIndexes { item: store.Index<Text>, out: store.Index<Text> }

pub BookingIndexes is store.Indexes<Text, Booking> {
  fn add_keys(edit self, _id: Text, booking: Booking) {
    @item.add(booking.item_id)
    if booking.is_out() { @out.add_unique(booking.item_id) }
  }
}
