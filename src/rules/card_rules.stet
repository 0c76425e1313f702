// The rules about how one card may change, which `State.rules` applies to every change. `was` is
// none for a card that's being added, and `now` for one that's being removed. They don't use the
// methods of Card, so that a slip in one of those can't weaken a rule too.
import /src/rows/booking { Booking }
import /src/rows/card { Card, Envelope, Release }

// The harm that must never happen is that someone loses an interview. So a card that may have their
// only copy stays as it is or goes into an envelope of theirs, unless they say that it's copied.
// This doesn't know the time or who is a keeper, so neither can make a difference.
pub fn keeps_audio_safe(was: Card?, now: Card?, user_id: Str) -> Bool {
  reporter_id = match was?.place {
    some(:lent(loan)) => loan.reporter_id
    some(:held(envelope)) => envelope.reporter_id
    else => return true
  }

  match now?.place {
    some(:held(envelope)) => envelope.reporter_id == reporter_id
    some(:copied(release)) => release.reporter_id == reporter_id and user_id == reporter_id
    else => was == now
  }
}

pub fn is_release(was: Card?, now: Card?) -> Bool {
  now?.place is some(:copied(_)) and was?.place is not some(:copied(_))
}

// A card that's in someone's pocket can't be the one in the keeper's hand. So it stays theirs, even
// once they've released it, unless it's lost.
pub fn keeps_carried_card(was: Card?, now: Card?) -> Bool {
  if was?.lost_on is not none { return true }
  reporter_id = match was?.place {
    some(:held(envelope)) if envelope.carry is not none => envelope.reporter_id
    some(:copied(release)) if release.carry is not none => release.reporter_id
    else => return true
  }

  match now?.place {
    some(:held(envelope)) => envelope.reporter_id == reporter_id
    some(:copied(release)) => release.reporter_id == reporter_id
    else => false
  }
}

// Its carrier may have recorded on a spare. So only they can use it, offer it or say that it's
// clear. Otherwise it goes into an envelope of theirs, or to whoever they've offered it to. `loan`
// is the one that it was chosen to go with.
pub fn keeps_spare_safe(was: Card?, now: Card?, user_id: Str, loan: Booking?) -> Bool {
  some(:signed_out(spare)) = was?.place else return true
  is_carrier = spare.reporter_id == user_id
  may_have_it = if loan is some(it)
      and it.reporter_id == spare.reporter_id
      and it.stage is :offered(to_id) {
    to_id == user_id
  } else {
    is_carrier
  }

  match now?.place {
    some(:signed_out(next)) if next != spare =>
      next.reporter_id == user_id and (is_carrier or may_have_it)
    some(:lent(lent)) => lent.reporter_id == user_id and may_have_it
    some(:in_box) => is_carrier and may_have_it
    some(:held(envelope)) => envelope.reporter_id == spare.reporter_id
    else => was?.place == now?.place
  }
}

pub fn clears_spare(was: Card?, now: Card?) -> Bool {
  was?.place is some(:signed_out(_)) and now?.place is some(:in_box)
}

// Only a keeper loses or finds a card, and neither says anything about what's on it. In between,
// its reporter can release it or take it back, and nothing else happens to it until it's removed.
pub fn keeps_lost_card(was: Card?, now: Card?, is_keeper: Bool) -> Bool {
  saved = now else return true
  earlier = was else return saved.lost_on is none
  match (earlier.lost_on, saved.lost_on) {
    (none, none) => true
    (none, some(_)) => is_keeper and saved.place == earlier.place and saved.place is not :lent(_)
    (some(first), some(second)) => first == second and match (earlier.place, saved.place) {
      (:held(_), :copied(_)) | (:copied(_), :held(_)) => true
      else => saved.place == earlier.place
    }
    (some(_), none) => is_keeper and match (earlier.place, saved.place) {
      (:in_box | :loaded(_), :in_box) | (:signed_out(_) | :held(_), :held(_)) => true
      (:copied(_), :copied(_)) | (:wiping(_), :wiping(_)) => true
      else => false
    }
  }
}

// Every step that a card can take, and who may take it.
pub fn is_allowed_step(was: Card?, now: Card?, user_id: Str, is_keeper: Bool) -> Bool {
  match (was?.place, now?.place) {
    (none, some(:in_box)) => is_keeper
    (some(:in_box | :loaded(_)), some(:in_box | :loaded(_))) => true
    (some(:in_box | :loaded(_)), some(:lent(loan))) => loan.reporter_id == user_id
    (some(:in_box | :loaded(_)), some(:held(_))) => is_keeper
    (some(:in_box), some(:signed_out(spare))) => spare.reporter_id == user_id
    (some(:signed_out(first)), some(:signed_out(spare))) if first != spare =>
      spare.reporter_id == user_id
    (some(:signed_out(_)), some(:lent(loan))) => loan.reporter_id == user_id
    (some(:signed_out(spare)), some(:in_box)) => spare.reporter_id == user_id
    (some(:signed_out(spare)), some(:held(_))) => spare.reporter_id == user_id or is_keeper
    (some(:lent(loan)), some(:held(_))) => loan.reporter_id == user_id or is_keeper
    (some(:lent(loan)), some(:copied(_))) => loan.reporter_id == user_id
    (some(:held(first)), some(:held(second))) => (first.number == second.number and is_keeper)
      or (second == Envelope { ..first, carry: none } and first.reporter_id == user_id)
    (some(:held(envelope)), some(:copied(release))) =>
      envelope.reporter_id == user_id and release.carry == envelope.carry
    (some(:copied(first)), some(:copied(second))) if first != second =>
      second == Release { ..first, carry: none } and (first.reporter_id == user_id or is_keeper)
    (some(:copied(release)), some(:held(envelope))) => release.reporter_id == user_id
      and envelope.reporter_id == user_id
      and envelope.carry == release.carry
    (some(:copied(_)), some(:wiping(_))) => is_keeper
    (some(:wiping(_)), some(:in_box)) => is_keeper
    (some(:in_box | :loaded(_) | :wiping(_)), none) => is_keeper
    (some(:copied(_)), none) => is_keeper and was?.lost_on is not none
    else => was?.place == now?.place
  }
}
