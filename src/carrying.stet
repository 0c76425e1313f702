// The cards that reporters have with them, outside any recorder.
import calls { Seen }
import time { Date }
import server/backend { Tx }
import ./access
import ./account
import ./rows/card { Card, Envelope, Release }
import ./state { State }
import ./whereabouts { Position }

pub type Status = spare | held | released

// What a screen showed of a card that's being handed in. The envelope is part of it, since a card
// that has been given one meanwhile mustn't be left in the wiping tray.
pub data Sighting { number: Int, serial: Int, envelope: Int? }

pub data CarriedCard {
  key number: Int,
  carrier: Text,
  status: Status,
  days: Int,          // how long they've had it
  is_on_offer: Bool,  // It's a spare that they're passing on.
  sighting: Sighting,
  position: Position,
}

// Those of `cards` that someone is carrying.
pub fn listed(db: State, cards: [(Int, Card)], today: Date) -> List<CarriedCard> {
  claim every (number, card) in cards {
    if card.carry() is not none {
      any shown in result { shown.number == number }
    }
  }

  claim every shown in result {
    any (number, card) in cards { shown.number == number and card.lost_on is none }
  }

  cards.filter_map(((number, card)) => {
    carry = try card.carry()
    CarriedCard {
      number,
      carrier: account.name_of(db, try card.reporter_id()),
      status: match card.place {
        :signed_out(_) => :spare
        :held(_) => :held
        else => :released
      },
      days: time.days_between(carry.since, today),
      is_on_offer: card.place is :signed_out(spare) and db.offer_of(spare) is not none,
      sighting: Sighting { number, serial: carry.serial, envelope: card.envelope() },
      position: Position(db, number),
    }
  })
}

// Refuses unless the card is still being carried just as the screen showed it.
pub fn check_unchanged(seen: Seen<Sighting>, card: Card) {
  number = seen.value.number
  message: Text = "Card {number} has changed since your screen showed it. Look at it again."
  carry = card.carry() else fail calls.invalid(message)
  seen.check_unchanged(
    Sighting { number, serial: carry.serial, envelope: card.envelope() },
    message: message,
  )
}

// A used card's reporter, or a keeper, says that it's in the cupboard.
export mutation put_away(edit db: State, edit tx: Tx, seen: Seen<Sighting>) {
  // It stays held or released, as it was.
  claim if succeeds {
    match (old db.cards.row(seen.value.number)?.place, db.cards.row(seen.value.number)?.place) {
      (some(:held(was)), some(:held(held))) => was.carry?.serial == seen.value.serial
        and held == Envelope { ..was, carry: none }
      (some(:copied(was)), some(:copied(release))) => was.carry?.serial == seen.value.serial
        and release == Release { ..was, carry: none }
      else => false
    }
  }

  claim db.cards.differs_only_at(old db.cards, seen.value.number)

  number = seen.value.number
  card = access.card_to_put_away(db, tx, number)
  check_unchanged(seen, card)
  if card.place is :signed_out(_) {
    fail calls.invalid("Card {number} is a spare, so it has to be handed in as one.")
  }

  db.end_carry(number)
}
