// Cards that have gone missing. Only a keeper says so, and she can't answer for a reporter, so a
// lost card is as protected as it was before.
import calls { Seen }
import server/backend { ServerZone, Staff, Tx }
import ./access
import ./account
import ./letters
import ./rows/card { Envelope }
import ./state { State }
import ./station_clock
import ./used_cards
import ./whereabouts { Position }

export mutation report(
  _: Staff,
  edit db: State,
  edit tx: Tx,
  zone: ServerZone,
  seen: Seen<Position>,
) {
  claim succeeds
    == (old db.place_of(seen.value.number) is some(place)
      and place is not :lent(_)
      and seen.value.moves == (old db.move_counts.row(seen.value.number) else 0))

  claim if succeeds {
    db.cards.row(seen.value.number) is some(lost)
      and lost.lost_on == station_clock.day_at(old tx.now, zone)
      and lost.place == old db.place_of(seen.value.number)
  }

  claim db.changes_only_card(old db, seen.value.number)

  number = seen.value.number
  card = access.card_even_if_lost(db, number)
  if card.is_lost() { fail calls.invalid("Card {number} is already lost.") }
  if card.place is :lent(loan) {
    fail calls.invalid("Card {number} is out in {access.item(db, loan.recorder_id).name}.")
  }

  whereabouts.check_unmoved(db, seen)
  db.lose_card(number, station_clock.day_at(tx.now, zone))
  if card.carry() is not none and card.reporter_id() is some(carrier_id) {
    keeper = account.name_of(db, tx.user_id)
    text = "{keeper} has reported card {number} lost, so it's no longer listed as with you. If it turns up, please give it to a keeper."
    letters.post(edit tx, carrier_id, "Card {number} is reported lost", text)
  }
}

// Where to put a card that has turned up, as in "in the box".
pub data Destination { words: Text, is_held: Bool }

export mutation mark_found(
  _: Staff,
  edit db: State,
  edit tx: Tx,
  zone: ServerZone,
  seen: Seen<Position>,
) -> Destination {
  claim succeeds
    == (old db.cards.row(seen.value.number) is some(lost)
      and lost.lost_on is not none
      and seen.value.moves == (old db.move_counts.row(seen.value.number) else 0))

  // It's in the cupboard, and anything that may be on it is still kept for the same person.
  claim if succeeds {
    match (old db.cards.row(seen.value.number)?.place, db.place_of(seen.value.number)) {
      (some(:in_box | :loaded(_)), some(:in_box)) | (some(:wiping(_)), some(:wiping(_))) => true
      (some(:signed_out(spare)), some(:held(held))) =>
        held.reporter_id == spare.reporter_id and held.carry is none
      (some(:held(was)), some(:held(held))) =>
        held.reporter_id == was.reporter_id and held.number == was.number and held.carry is none
      (some(:copied(_)), some(:copied(release))) => release.carry is none
      else => false
    }
  }

  claim db.changes_only_card(old db, seen.value.number)

  number = seen.value.number
  card = access.card_even_if_lost(db, number)
  if not card.is_lost() { fail calls.invalid("Card {number} isn't lost.") }
  whereabouts.check_unmoved(db, seen)
  db.find_card(number)
  match card.place {
    :in_box | :loaded(_) => db.move_card(number, :in_box)
    :held(held) => db.move_card(number, :held(Envelope { ..held, carry: none, is_unmoved: false }))
    :copied(_) => db.end_carry(number)
    :wiping(_) => {}
    :signed_out(spare) => {
      used_cards.hold(edit db, number, spare.reporter_id, station_clock.day_at(tx.now, zone))
      text = "Your lost spare, card {number}, has turned up. It's safe in envelope {db.last_envelope} until you say that it can be wiped."
      letters.post(edit tx, spare.reporter_id, "Card {number} is held for you", text)
    }
    :lent(_) => panic("a card that's out in a recorder isn't reported lost")
  }

  found = access.card(db, number)
  Destination { words: whereabouts.in_words(db, found), is_held: found.place is :held(_) }
}
