// The rules about how one booking may change, which `State.rules` applies to every change. `was` is
// none for a booking that's being made, and `now` for one that's being removed.
import /src/rows/booking { Booking }

pub fn is_allowed_change(was: Booking?, now: Booking?, user_id: Str, is_keeper: Bool) -> Bool {
  match (was, now) {
    (none, some(made)) => made.reporter_id == user_id
    (some(saved), some(edited)) => saved.reporter_id == user_id and edited.reporter_id == user_id
    (some(saved), none) => saved.reporter_id == user_id or is_keeper
    (none, none) => true
  }
}
