// The keeper's changes to what the station owns.
import calls { Edit }
import time { Date }
import server/backend { Now, ServerZone, Staff, Tx }
import /share/gear { Kind, Tape }
import /share/wording
import ./access
import ./account
import ./catalog { Gear }
import ./names
import ./rows/card { Card, CardNumber }
import ./rows/item { Description, Item, ItemName }
import ./starter_stock
import ./state { State }
import ./station_clock
import ./whereabouts { Position }

// The parts of an item that can be edited. Its kind can't, since its bookings depend on that.
pub data Details { name: ItemName, description: Description, tape: Tape, is_in_service: Bool }

pub data StockedCard {
  key number: Int,
  whereabouts: Text,
  position: Position,
  is_lost: Bool,
  is_lent: Bool,
  is_removable: Bool,
}

pub data Stock { gear: List<Gear>, cards: List<StockedCard> }

export query list(staff: Staff, db: State, moment: Now, zone: ServerZone) -> Stock {
  today = station_clock.day_at(moment, zone)
  gear = access.items(db).map(((id, owned)) => Gear(id, owned))
  cards = access.all_cards(db, staff).map(((number, stocked)) => StockedCard {
    number,
    whereabouts: describe(db, stocked, today),
    position: Position(db, number),
    is_lost: stocked.is_lost(),
    is_lent: stocked.place is :lent(_),
    is_removable: is_removable(stocked),
  })

  Stock { gear, cards }
}

fn describe(db: State, stocked: Card, today: Date) -> Text {
  reporter = account.name_of(db, stocked.reporter_id() else "")
  if stocked.lost_on is some(day) {
    when = "{wording.days_ago(time.days_between(day, today))} ({wording.date(day)})"
    loss: Text = "Lost {when}, and last {whereabouts.in_words(db, stocked)}"
    if stocked.place is not :held(_) | :signed_out(_) { return loss }
    return "{loss}. It may hold {reporter}'s only copy of something."
  }

  match stocked.place {
    :in_box => "Clear, in the box"
    :loaded(recorder_id) => "Clear, in {access.item(db, recorder_id).name}"
    :signed_out(_) => "A spare, with {reporter}"
    :lent(loan) => "Out with {reporter}, in {access.item(db, loan.recorder_id).name}"
    :held(envelope) => "Held for {reporter}, in envelope {envelope.number}"
    :copied(release) if release.carry is not none => "Copied by {reporter}, who is carrying it"
    :copied(_) => "Copied by {reporter}, and safe to wipe"
    :wiping(_) => "Marked for wiping"
  }
}

export query details(_: Staff, db: State, id: Text) -> Details { details_of(access.item(db, id)) }

fn details_of(saved: Item) -> Details {
  Item { name, description, tape, is_in_service, .. } = saved
  Details { name, description, tape, is_in_service }
}

export mutation add_item(
  _: Staff,
  edit db: State,
  edit tx: Tx,
  kind: Kind,
  name: ItemName,
  description: Description,
  tape: Tape,
) {
  check_name_is_free(db, name)
  db.items.insert(tx.new_id(), Item { kind, name, description, tape })
}

export mutation update_item(_: Staff, edit db: State, id: Text, change: Edit<Details>) -> Details {
  saved = access.item(db, id)
  edited = change.over(details_of(saved))
  Details { name, description, tape, is_in_service } = edited
  check_name_is_free(db, name, except_id: id)
  db.items.put(id, Item { kind: saved.kind, name, description, tape, is_in_service })
  edited
}

// A clear card that's in it goes back in the box, and bookings of it that have lapsed go with it.
export mutation remove_item(_: Staff, edit db: State, edit tx: Tx, zone: ServerZone, id: Text) {
  claim db.leaves_bookings_to_come(old db, station_clock.slot_at(old tx.now, zone))

  name = access.item(db, id).name
  now = station_clock.slot_at(tx.now, zone)
  for (booking_id, booking) in db.bookings.all_with_key(it => it.item, id).to_list() {
    if not booking.has_lapsed(now) {
      fail calls.invalid("{name} is booked or out. Take it out of service for now instead.")
    }

    db.bookings.remove(booking_id)
  }

  if db.card_in(id) is some((number, inside)) and inside.is_clear() {
    db.move_card(number, :in_box)
  }

  db.items.remove(id)
}

// People ask for an item by its name, so no two may share one.
fn check_name_is_free(db: State, name: Str, except_id: Str = "") {
  wanted = names.key_of(name)
  for (id, other) in access.items(db) {
    if id != except_id and names.key_of(other.name) == wanted {
      fail calls.invalid("There's already something called {other.name}.", field: "name")
    }
  }
}

export mutation add_card(_: Staff, edit db: State, number: CardNumber) {
  if db.cards.has(number) {
    fail calls.invalid("There's already a card {number}.", field: "number")
  }

  db.move_card(number, :in_box)
}

// Otherwise a keeper could clear a held card by removing it and adding it again. A released one is
// marked first, unless it's lost and so can't be.
fn is_removable(stocked: Card) -> Bool {
  stocked.reporter_id() is none or (stocked.is_lost() and stocked.place is :copied(_))
}

// For a card that's broken, or a lost one that the keeper has given up on.
export mutation remove_card(_: Staff, edit db: State, number: Int) {
  stocked = access.card_even_if_lost(db, number)
  if stocked.place is :signed_out(_) {
    fail calls.invalid("Card {number} is a reporter's spare, so it can't be removed.")
  }

  if not is_removable(stocked) {
    fail calls.invalid("Card {number} has a reporter's audio on it, so it can't be removed.")
  }

  if stocked.envelope() is some(envelope) { db.notes.remove(envelope) }
  db.remove_card(number)
}

export mutation add_starter_stock(_: Staff, edit db: State, edit tx: Tx) {
  if db.items.size() > 0 or db.cards.size() > 0 {
    fail calls.invalid("The starter stock is only for an empty cupboard.")
  }

  for sample in starter_stock.items { db.items.insert(tx.new_id(), sample) }
  for number in 1..=starter_stock.card_count { db.move_card(number, :in_box) }
}
