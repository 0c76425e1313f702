// A kit is a recorder and a microphone that were booked together, as the screens show them.
import /share/slots { Slot, Span }
import ./access
import ./account
import ./catalog { Gear }
import ./rows/booking { Booking }
import ./state { State }

// One item of a kit. `id` is its booking's.
pub data Piece { key id: Text, gear: Gear, span: Span }

// `span` is that of the piece that's due first.
pub data Kit { key id: Text, reporter: Text, span: Span, pieces: List<Piece> }

pub fn Piece.new(db: State, id: Str, booking: Booking) -> Piece {
  Piece { id, gear: Gear(booking.item_id, access.item(db, booking.item_id)), span: booking.span }
}

// Puts bookings together in kits, each with its recorder first.
pub fn group(db: State, bookings: [(Text, Booking)]) -> List<Kit> {
  var by_id = Map<Text, Kit>()
  for (id, booking) in bookings {
    reporter = account.name_of(db, booking.reporter_id)
    empty = Kit { id: booking.kit_id, reporter, span: booking.span, pieces: [] }
    edit kit = by_id.get_or_insert(booking.kit_id, empty)
    kit.pieces.push(Piece(db, id, booking))
    kit.pieces.sort_by(piece => Int(piece.gear.kind))
    if booking.span.last < kit.span.last { kit.span = booking.span }
  }

  by_id.values()
}

// The kits that someone has booked and not yet picked up, soonest first.
pub fn booked_by(db: State, user_id: Str, now: Slot) -> List<Kit> {
  group(db, access.own_bookings(db, user_id, now).filter(((_, booking)) => not booking.is_out()))
}
