// What a reporter's first screen shows.
import server/backend { Now, ServerZone, User }
import /share/slots { Slot }
import ./access
import ./carrying { CarriedCard }
import ./handovers
import ./kits { Kit }
import ./state { State }
import ./station_clock
import ./used_cards { UsedCard }

pub data Today {
  now: Slot,
  is_stocked: Bool,
  offers: List<Kit>,
  out: List<Kit>,
  booked: List<Kit>,
  cards: List<UsedCard>,
  carried: List<CarriedCard>,
}

export query mine(user: User, db: State, moment: Now, zone: ServerZone) -> Today {
  // This is where a reporter releases a card, so each of their envelopes has to be on it.
  claim succeeds and every number: Int, envelope: Int {
    if db.is_held_for(user.id, number, envelope) {
      any shown in result.cards {
        shown.number == number and shown.is_held and shown.envelope == envelope
      }
    }
  }

  now = station_clock.slot_at(moment, zone)
  own = access.own_bookings(db, user.id, now)
  (cards, today) = (access.own_cards(db, user.id), slots.day_of(now))
  Today {
    now,
    is_stocked: db.items.size() > 0,
    offers: handovers.offered_to(db, user.id, now),
    out: kits.out(db, own, now),
    booked: kits.booked(db, own, now),
    cards: used_cards.listed(db, user, cards, today),
    carried: carrying.listed(db, cards, today),
  }
}
