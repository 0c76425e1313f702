// The rules about how one booking may change, which `State.rules` applies to every change. `was` is
// none for a booking that's being made, and `now` for one that's being removed.
import /src/rows/booking { Booking }

pub fn is_allowed_change(was: Booking?, now: Booking?, user_id: Str, is_keeper: Bool) -> Bool {
  match (was, now) {
    (none, some(made)) => made.reporter_id == user_id
    (some(saved), some(edited)) if saved.reporter_id == user_id => edited.reporter_id == user_id
    (some(saved), some(edited)) =>
      saved.stage == :offered(user_id) and answers_offer(saved, edited, user_id)
    (some(saved), none) => saved.reporter_id == user_id or is_keeper
    (none, none) => true
  }
}

// Someone who is offered a loan can take it or decline it, and that's all.
fn answers_offer(offer: Booking, edited: Booking, user_id: Str) -> Bool {
  is_taken =
    edited.reporter_id == user_id and edited.item_id == offer.item_id and edited.stage is :out
  is_taken or edited == Booking { ..offer, stage: :out }
}
