// The equipment, as every reporter sees it.
import server/backend { Now, ServerZone, User }
import /share/forecast { Supply }
import /share/gear { Kind, Tape }
import /share/slots { Slot, Span }
import ./access
import ./account
import ./card_supply
import ./loans { Run }
import ./rows/booking { Booking }
import ./rows/item { Item }
import ./state { State }
import ./station_clock

// What a screen needs to name and draw an item.
pub data Gear {
  key id: Text,
  kind: Kind,
  name: Text,
  description: Text,
  tape: Tape,
  is_in_service: Bool,
}

pub fn Gear.new(id: Str, item: Item) -> Gear {
  Item { kind, name, description, tape, is_in_service } = item
  Gear { id, kind, name, description, tape, is_in_service }
}

// A booking as everyone sees it, so that they know whom to ask.
pub data Stretch { key id: Text, who: Text, is_mine: Bool, span: Span, is_out: Bool, is_late: Bool }

pub data Listing {
  gear: Gear,
  card: Int?,                // the one that's in it
  takes_my_card: Bool,       // It's an empty recorder, and the user may put a card in.
  due: Slot?,                // if it's out
  stretches: List<Stretch>,  // in order of time
}

pub data Catalog { now: Slot, listings: List<Listing>, supply: Supply }

export query list(user: User, db: State, moment: Now, zone: ServerZone) -> Catalog {
  now = station_clock.slot_at(moment, zone)
  current = access.current_bookings(db, now)
  listings = access.items(db).map(((item_id, owned)) => Listing {
    gear: Gear(item_id, owned),
    card: db.card_number_in(item_id),
    takes_my_card: owned.kind is :recorder
      and db.card_in(item_id) is none
      and access.may_put_card_in(db, user.id, item_id),
    due: db.loan_of(item_id).map(((_, loan)) => Run(db, loan, now).due),
    stretches: current
      .filter(((_, booking)) => booking.item_id == item_id)
      .map(((id, booking)) => stretch(db, user, id, booking, now)),
  })

  Catalog { now, listings, supply: card_supply.Demand(db, now).supply }
}

fn stretch(db: State, user: User, id: Str, booking: Booking, now: Slot) -> Stretch {
  Stretch {
    id,
    who: account.name_of(db, booking.reporter_id),
    is_mine: booking.reporter_id == user.id,
    span: booking.span,
    is_out: booking.is_out(),
    is_late: booking.is_late(now),
  }
}
