// What the scenes share: a station with the starter stock in it, and ways to look things up.
import calls { Edit, ExportCall, Seen }
import time
import server/scenarios { TestClient }
import /share/slots { Span }
import /share/typed_note { TypedNote }
import ./account { signed_in }
import ./bookings
import ./card_box
import ./carrying { Sighting }
import ./catalog
import ./cupboard
import ./handovers
import ./pick_up
import ./returns
import ./rows/note { NoteText }
import ./stock
import ./today
import ./used_cards { CardAnswer }

// Loads the starter stock, and returns the keeper.
pub fn stocked() -> TestClient {
  keeper = signed_in("keeper")
  keeper.send(Server.stock.add_starter_stock())
  keeper
}

fn listing(client: TestClient, name: Str) -> catalog.Listing {
  listings = client.send(Server.catalog.list()).listings
  listings.first_where(it => it.gear.name == name) else panic("there's no {name}")
}

pub fn item_id(client: TestClient, name: Str) -> Text { listing(client, name).gear.id }

pub fn set_in_service(keeper: TestClient, name: Str, is_in_service: Bool) {
  id = item_id(keeper, name)
  was = keeper.send(Server.stock.details(id))
  _ = keeper.send(Server.stock.update_item(id, Edit.of(was, stock.Details {
    ..was,
    is_in_service,
  })))
}

pub fn rename(client: TestClient, name: account.UserName) {
  _ = client.send(Server.account.rename(Edit.of(client.send(Server.account.me()).name, name)))
}

// ## Bookings

// A scene starts in this slot. Tests count from it, so 1 is that afternoon and 3 the next morning.
pub const monday_morning = slots.slot(time.Date { year: 2027, month: 3, day: 1 }, :morning)

pub fn span(first: Int, last: Int) -> Span {
  Span { first: monday_morning + first, last: monday_morning + last }
}

pub fn booking_call(client: TestClient, names: [Str], first: Int, last: Int) -> ExportCall<()> {
  wanted = names.map(name => listing(client, name).gear)
  recorder = wanted.first_where(gear => gear.kind is :recorder)
  microphone = wanted.first_where(gear => gear.kind is :microphone)
  Server.bookings.book(span(first, last), recorder?.id, microphone?.id)
}

pub fn book(client: TestClient, names: [Str], first: Int, last: Int) {
  client.send(booking_call(client, names, first, last))
}

// The client's earliest booking of each of these items.
pub fn booking_ids(client: TestClient, names: [Str]) -> List<Text> {
  names.map(name => {
    stretches = listing(client, name).stretches
    copy (stretches.first_where(it => it.is_mine) else panic("{name} isn't theirs")).id
  })
}

// Describes an item's bookings, as in ["ann 0-1 out", "bo 3-5"].
pub fn booked_by(client: TestClient, name: Str) -> List<Text> {
  listing(client, name).stretches.map(it => {
    stage = if it.is_out { " out" } else { "" }
    "{it.who} {it.span.first - monday_morning}-{it.span.last - monday_morning}{stage}"
  })
}

// ## Loans and cards

pub fn collect(client: TestClient, names: [Str], card: Int? = none, spares: [Int] = []) {
  loaded = names.filter_map(name => listing(client, name).card).first()
  client.send(Server.pick_up.take_kit(booking_ids(client, names), card, Seen.of(loaded), spares))
}

// Takes over the first kit that's offered to the client.
pub fn take_over(client: TestClient, card: Int? = none) {
  kit = client.send(Server.today.mine()).offers.first() else panic("nothing is offered")
  spares = Seen.of(kit.pieces.flat_map(it => it.spares))
  client.send(Server.handovers.take_over(kit.pieces.map(it => it.id), card, kit.span.last, spares))
}

// The call that checks an item in, as the keeper's screen now shows it.
pub fn check_in_call(keeper: TestClient, name: Str) -> ExportCall<()> {
  for kit in keeper.send(Server.cupboard.overview()).out {
    for piece in kit.pieces {
      if piece.gear.name == name {
        return Server.cupboard.check_in(piece.id, kit.reporter_id, piece.card)
      }
    }
  }

  panic("{name} isn't out")
}

pub fn check_in(keeper: TestClient, name: Str) { keeper.send(check_in_call(keeper, name)) }

// Books these from now through the slot `last`, and picks them up.
pub fn borrow(client: TestClient, names: [Str], card: Int? = none, last: Int = 0) {
  now = client.send(Server.catalog.list()).now - monday_morning
  book(client, names, now, max(now, last))
  collect(client, names, card)
}

pub fn only_copy(number: Int, note: NoteText = "") -> CardAnswer {
  CardAnswer { number, is_only_copy: true, note: TypedNote(note) }
}

pub fn copied(number: Int) -> CardAnswer {
  CardAnswer { number, is_only_copy: false, note: TypedNote("") }
}

pub fn give_back(client: TestClient, names: [Str], answer: CardAnswer?) {
  client.send(Server.returns.give_back(booking_ids(client, names), answer))
}

pub fn swap_out(client: TestClient, name: Str, answer: CardAnswer) {
  client.send(Server.returns.take_card_out(booking_ids(client, [name])[0], answer))
}

// Describes every card that's being carried, as in ["1 held with ann"].
pub fn carried(keeper: TestClient) -> List<Text> {
  keeper.send(Server.cupboard.overview()).carried
    .map(it => "{it.number} {it.status.name} with {it.carrier}")
}

// A carried card as the keeper's screen now shows it, which is the same on its carrier's.
pub fn sighted(keeper: TestClient, number: Int) -> Seen<Sighting> {
  shown = keeper.send(Server.cupboard.overview()).carried.first_where(it => it.number == number)
  Seen.of(shown?.sighting else panic("nobody is carrying card {number}"))
}

// The three times that a reporter is asked about their card.
pub type Occasion = returning | swapping | passing_on

// The call that takes the card out of Heron. `to_id` is who it's offered to, if it's passed on.
pub fn answering_call(
  client: TestClient,
  occasion: Occasion,
  answer: CardAnswer,
  to_id: Str,
) -> ExportCall<()> {
  ids = booking_ids(client, ["Heron"])
  match occasion {
    :returning => Server.returns.give_back(ids, answer)
    :swapping => Server.returns.take_card_out(ids[0], answer)
    :passing_on => Server.handovers.offer(ids, to_id, answer)
  }
}

pub fn clear_numbers(client: TestClient) -> List<Int> {
  client.send(Server.card_box.clear_cards()).map(card => card.number).sorted()
}
