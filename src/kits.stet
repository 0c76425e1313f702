// A kit is a recorder and a microphone that were booked together, as the screens show them.
import server/store
import /share/forecast { Outlook }
import /share/slots { Slot, Span }
import ./access
import ./account
import ./card_supply
import ./catalog { Gear }
import ./loans { Run }
import ./pick_up
import ./rows/booking { Booking }
import ./state { State }

// One item of a kit.
pub data Piece {
  key id: Text,  // its booking's
  gear: Gear,
  card: Int?,         // the card that's in it
  obstacle: Text?,    // why it can't be picked up, if it's only booked
  next: Turn?,        // who else has booked it next, if it's out
  offered_to: Text?,  // the name of whoever it's being passed to
  spares: List<Int>,  // the cards that are on offer with it
  outlook: Outlook?,  // whether there will be a card for it, if it's a recorder that's only booked
}

pub data Turn { reporter_id: Text, reporter: Text, span: Span }

pub data Kit { key id: Text, reporter_id: Text, reporter: Text, span: Span, pieces: List<Piece> }

fn Piece.new(db: State, id: Str, booking: Booking, outlook: Outlook?, now: Slot) -> Piece {
  // This runs for every booking, so walking a whole table would make a full diary very slow.
  claim never uses store.Table.all

  Piece {
    id,
    gear: Gear(booking.item_id, access.item_of(db, booking)),
    card: db.card_number_in(booking.item_id),
    obstacle: if booking.is_out() { none } else { pick_up.obstacle(db, id, booking, now) },
    next: if booking.is_out() { next_turn(db, booking, now) } else { none },
    offered_to: if booking.stage is :offered(to_id) { account.name_of(db, to_id) } else { none },
    spares: db.spares_offered_with(id, booking),
    outlook,
  }
}

fn next_turn(db: State, loan: Booking, now: Slot) -> Turn? {
  of_item = access.current_bookings_of(db, loan.item_id, now)
  next = try of_item.first_where(other => other.reporter_id != loan.reporter_id)
  Turn {
    reporter_id: next.reporter_id,
    reporter: account.name_of(db, next.reporter_id),
    span: next.span,
  }
}

// Puts bookings together in kits, each with its recorder first. If one piece has come to be due
// later than the other, they're shown apart.
fn group(
  db: State,
  bookings: [(Text, Booking)],
  now: Slot,
  outlook_for: fn(Str) -> Outlook?,
) -> List<Kit> {
  var by_id = Map<Text, Kit>()
  for (booking_id, booking) in bookings {
    id: Text = "{booking.kit_id}-{booking.span.last}"
    reporter = account.name_of(db, booking.reporter_id)
    edit kit = by_id.get_or_insert(id, Kit {
      id,
      reporter_id: booking.reporter_id,
      reporter,
      span: booking.span,
      pieces: [],
    })

    kit.pieces.push(Piece(db, booking_id, booking, outlook_for(booking_id), now))
    kit.pieces.sort_by(piece => Int(piece.gear.kind))
  }

  by_id.values()
}

// Those of `bookings` that haven't been picked up yet, in kits.
pub fn booked(db: State, bookings: [(Text, Booking)], now: Slot) -> List<Kit> {
  demand = card_supply.Demand(db, now)
  group(
    db,
    bookings.filter(((_, booking)) => not booking.is_out()),
    now,
    id => demand.outlook_for(id),
  )
}

// Those that are out, each with a span that lasts until it's due.
pub fn out(db: State, bookings: [(Text, Booking)], now: Slot) -> List<Kit> {
  running_on = bookings.filter(((_, booking)) => booking.is_out()).map(((id, loan)) => {
    span = Span { first: loan.span.first, last: Run(db, loan, now).due }
    (id, Booking { ..loan, span })
  })

  by_due_time(db, running_on, now)
}

// Puts loans together in kits, with the one that's due soonest first.
pub fn by_due_time(db: State, lent: [(Text, Booking)], now: Slot) -> List<Kit> {
  group(db, lent, now, _ => none).sorted_by(kit => kit.span.last)
}
