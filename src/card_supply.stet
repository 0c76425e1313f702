// The figures that the forecast of clear cards works from.
import /share/forecast { Outlook, Supply }
import /share/slots { Slot }
import ./access
import ./loans { Run }
import ./rows/booking { Booking }
import ./state { State }

pub type Demand {
  pub readonly supply: Supply,

  // By id, when each booking that's still to be picked up needs its card. Each is one of the needs.
  starts: Map<Text, Slot>,
}

pub fn Demand.new(db: State, now: Slot) -> Demand {
  // No lost card is counted as clear.
  spec at_hand = db.cards.all().to_list().filter(((_, card)) => card.lost_on is none)
  claim if succeeds {
    result.supply.clear == at_hand.count(((_, card)) => card.place is :in_box | :loaded(_))
  }

  current = access.current_bookings(db, now)
  run_through = Set.of(current.flat_map(((id, booking)) => run_through_by(db, id, booking, now)))
  taken_in = Set.of(current.flat_map(((_, booking)) => taken_in_by(db, booking, now)))
  var needs = List<Slot>(), starts = Map<Text, Slot>()
  var spares_left = Map<Text, Int>()  // by reporter
  for (id, booking) in current {
    if run_through.has(id) or not needs_card(db, booking) { continue }
    if booking.stage is :out {
      holder_id = booking.reporter_id
      edit left = spares_left.get_or_insert(holder_id, access.usable_spares(db, holder_id).size)
      if left > 0 { left -= 1 } else { needs.push(now) }
    } else if booking.is_out() {
      if db.spares_offered_with(id, booking).is_empty() { needs.push(now) }
    } else if taken_in.has(id) {
      starts[id] = now  // It shares the offer's card.
    } else {
      start = max(now, booking.span.first)
      starts[id] = start
      needs.push(start)
    }
  }

  (clear, to_wipe) = (access.clear_cards(db).size, access.count_cards_to_wipe(db))
  Demand { supply: Supply { clear, to_wipe, needs }, starts }
}

// A recorder that's booked will need one, and so does one that's out and empty.
fn needs_card(db: State, booking: Booking) -> Bool {
  item = access.item_of(db, booking)
  if item.kind is not :recorder { return false }
  if booking.is_out() { db.card_in(booking.item_id) is none } else { item.is_in_service }
}

// The ids of the bookings that a loan runs on through, with the card that it has. If it's on offer
// it's expected to go, so the giver's will each need one, and the taker's won't if a spare goes
// too.
fn run_through_by(db: State, id: Str, loan: Booking, now: Slot) -> List<Text> {
  if loan.stage is :out { return Run(db, loan, now).later_ids }
  if db.spares_offered_with(id, loan).is_empty() { [] } else { taken_in_by(db, loan, now) }
}

// If a loan is on offer, the ids of the taker's own bookings that it will run on through.
fn taken_in_by(db: State, loan: Booking, now: Slot) -> List<Text> {
  :offered(to_id) = loan.stage else return []
  run = Run(db, loan.taken_by(to_id, now), now)
  run.begun_ids + run.later_ids
}

// Returns none unless this is a booking of a recorder that's still to be picked up.
pub fn Demand.outlook_for(self, id: Str) -> Outlook? {
  start = try @starts.get(id)
  var others = copy @supply
  _ = others.needs.swap_remove(others.needs.find(start) else panic("each start is a need"))
  forecast.outlook(others, start)
}

// When the first recorder that may get no card will need one.
pub fn runs_out(db: State, now: Slot) -> Slot? {
  Supply { clear, needs, .. } = Demand(db, now).supply
  needs.sorted().get(clear)
}
