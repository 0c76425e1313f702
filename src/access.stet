// Who may see and do what. Queries and mutations get their rows from these functions, and don't
// test the user themselves. An export that's only for keepers takes `Staff`.
import calls
import server/backend { Staff, Tx, User }
import server/members { Member }
import server/private_rows { Private }
import /share/slots { Slot }
import ./account
import ./loans { Run }
import ./roles { Role }
import ./rows/booking { Booking }
import ./rows/card { Card, Envelope, Loan, Release, Spare }
import ./rows/item { Item }
import ./rows/note { Note }
import ./state { State }

pub fn is_keeper(user: User) -> Bool { user.role >= Role.keeper.rank() }

pub fn is_active(member: Member) -> Bool { not member.disabled and not member.invited }

pub fn can_sign_in(tx: Tx, id: Str) -> Bool { tx.members.get(id) is some(it) and is_active(it) }

// ## The stock

// Everyone who is signed in sees all of the equipment, with its ids.
pub fn items(db: State) -> List<(Text, Item)> {
  db.items.all().to_list().sorted_by(((_, item)) => (Int(item.kind), item.name.lower_ascii()))
}

pub fn item(db: State, id: Str) -> Item {
  db.items.get(id) else fail calls.not_found("That isn't in the catalog.")
}

pub fn item_of(db: State, booked: Booking) -> Item {
  db.items.get(booked.item_id) else panic("an item that has bookings isn't removed")
}

pub fn item_in_service(db: State, id: Str) -> Item {
  found = item(db, id)
  if not found.is_in_service { fail calls.invalid("{found.name} is out of service.") }
  found
}

// A lost card is refused, since its `place` is only where it last was.
pub fn card(db: State, number: Int) -> Card {
  found = card_even_if_lost(db, number)
  if found.is_lost() {
    fail calls.invalid("Card {number} is lost. If it has turned up, a keeper has to say so first.")
  }

  found
}

pub fn card_even_if_lost(db: State, number: Int) -> Card {
  db.cards.get(number) else fail calls.not_found("There's no card {number}.")
}

// Everyone sees which cards are clear, with their numbers.
pub fn clear_cards(db: State) -> List<(Int, Card)> {
  db.cards.all().to_list().filter(((_, stocked)) => stocked.is_clear())
}

pub fn count_cards_to_wipe(db: State) -> Size {
  // The forecast and the keeper's mail get this, so it has no lost card.
  claim result <= db.cards.all()
    .values()
    .count(used => used.lost_on is none and used.place is :copied(_) | :wiping(_))

  db.cards.all()
    .values()
    .count(
      used => used.place is :copied(_) | :wiping(_) and used.carry() is none and not used.is_lost()
    )
}

// Anyone may, if it's in the cupboard. Otherwise only whoever has it may, and not once they've
// offered it to someone, who mustn't be handed their card.
pub fn may_put_card_in(db: State, user_id: Str, recorder_id: Str) -> Bool {
  (_, loan) = db.loan_of(recorder_id) else return true
  loan.reporter_id == user_id and loan.stage is :out
}

// ## Cards with someone's audio on them

// A reporter sees their own, and a keeper sees everyone's.
pub fn card_to_see(db: State, user: User, number: Int) -> Card {
  found = card_even_if_lost(db, number)
  if found.reporter_id() != user.id and not is_keeper(user) {
    fail calls.not_found("Card {number} has none of your audio on it.")
  }

  found
}

pub fn all_cards(db: State, _keeper: Staff) -> List<(Int, Card)> { db.cards.all().to_list() }

pub fn own_cards(db: State, user_id: Str) -> List<(Int, Card)> {
  claim every number: Int {
    if db.cards.row(number) is some(used)
        and used.place is :held(held)
        and held.reporter_id == user_id {
      result.has((number, used))
    }
  }

  db.cards.all().to_list().filter(((_, used)) => used.reporter_id() == user_id)
}

// Its reporter can say that a used card is in the cupboard, and so can a keeper.
pub fn card_to_put_away(db: State, tx: Tx, number: Int) -> Card {
  found = card(db, number)
  if found.reporter_id() != tx.user_id and tx.role < Role.keeper.rank() {
    fail calls.forbidden("Card {number} isn't with you.")
  }

  found
}

pub fn own_lent_card(db: State, tx: Tx, number: Int) -> Loan {
  if card(db, number).place is :lent(loan) and loan.reporter_id == tx.user_id { return loan }
  fail calls.forbidden("Card {number} isn't out with you.")
}

// Returns the number of the card that's held in an envelope, and the envelope.
pub fn held_in(db: State, envelope: Int) -> (Int, Envelope) {
  found = db.cards.find(it => it.envelope, envelope)
  some((number, Card { place: :held(held), .. })) =
    found else fail calls.not_found("Nothing is held in envelope {envelope} any more.")
  (number, held)
}

// The same, for what can't be done to a lost card.
pub fn held_and_not_lost(db: State, envelope: Int) -> (Int, Envelope) {
  (number, held) = held_in(db, envelope)
  _ = card(db, number)
  (number, held)
}

// For what only its reporter may do, even if the card is lost. A keeper gets no exception.
pub fn own_envelope(db: State, tx: Tx, envelope: Int) -> (Int, Envelope) {
  (number, held) = held_in(db, envelope)
  if held.reporter_id == tx.user_id { return (number, held) }
  if tx.role < Role.keeper.rank() { fail calls.forbidden("That isn't your envelope.") }
  fail calls.forbidden(
    "That's {account.name_of(db, held.reporter_id)}'s envelope, so only they can do that."
  )
}

pub fn own_release(db: State, tx: Tx, number: Int) -> Release {
  match card_even_if_lost(db, number).place {
    :copied(release) if release.reporter_id == tx.user_id => release
    :held(held) if held.reporter_id == tx.user_id =>
      fail calls.invalid("Card {number} is already held for you.")
    else => fail calls.not_found(
      "Card {number} isn't waiting to be wiped any more. Ask the keeper straight away."
    )
  }
}

// Returns none unless the user wrote the note or is a keeper.
pub fn read_note(user: User, stored: Private<Note>) -> read Note? {
  from stored

  claim if result is not none { stored.owner == user.id or user.role >= Role.keeper.rank() }

  stored.read(private_rows.read_as(if is_keeper(user) { stored.owner } else { user.id }))
}

// ## Spares

pub fn may_use_spare(db: State, user_id: Str, spare: Spare) -> Bool {
  spare.reporter_id == user_id and db.offer_of(spare) is none
}

pub fn usable_spares(db: State, user_id: Str) -> List<Int> {
  db.spares_of(user_id)
    .filter(((_, spare)) => may_use_spare(db, user_id, spare))
    .map(((number, _)) => number)
}

// For handing one in or offering it. A keeper gets no exception.
pub fn own_spare(db: State, tx: Tx, number: Int) -> Spare {
  if card(db, number).place is :signed_out(spare) and spare.reporter_id == tx.user_id {
    offer = db.offer_of(spare) else return spare
    fail calls.invalid("Card {number} is on offer with {item_of(db, offer).name}.")
  }

  fail calls.forbidden("Card {number} isn't one of your spares.")
}

pub fn spare_to_take(db: State, tx: Tx, number: Int) -> Spare {
  if card(db, number).place is :signed_out(spare)
      and db.offer_of(spare)?.stage == some(:offered(tx.user_id)) {
    return spare
  }

  fail calls.forbidden("Card {number} isn't being offered to you.")
}

// ## Bookings

// Everyone sees who has what and when. These are in order of time, and leave out those that lapsed.
// A booking that has become part of a loan is only there as that.
pub fn current_bookings(db: State, now: Slot) -> List<(Text, Booking)> {
  begun_ids = loans.begun_ids(db, now)
  var current = db.bookings.all().to_list()
  current.retain(((id, booking)) => not booking.has_lapsed(now) and not begun_ids.has(id))
  for edit row in current {
    if row.1.is_out() { row.1.span = Run(db, row.1, now).span }
  }

  current.sort_by(((_, booking)) => booking.span.first)
  current
}

pub fn current_bookings_of(db: State, item_id: Str, now: Slot) -> List<Booking> {
  of_item = db.bookings.all_with_key(it => it.item, item_id).values()
  of_item.filter(it => not it.has_lapsed(now)).sorted_by(it => it.span.first)
}

pub fn own_bookings(db: State, user_id: Str, now: Slot) -> List<(Text, Booking)> {
  current_bookings(db, now).filter(((_, booking)) => booking.reporter_id == user_id)
}

pub fn has_recorder_out(db: State, user_id: Str) -> Bool {
  out = db.bookings.all_by(it => it.out).values()
  out.any(loan => loan.reporter_id == user_id and item_of(db, loan).kind is :recorder)
}

fn booking(db: State, id: Str) -> Booking {
  db.bookings.get(id) else fail calls.not_found("That has already been returned or canceled.")
}

pub fn own_booking(db: State, tx: Tx, id: Str) -> Booking {
  found = booking(db, id)
  if found.reporter_id != tx.user_id { fail calls.forbidden("That isn't your booking.") }
  found
}

pub fn own_loan(db: State, tx: Tx, id: Str) -> Booking {
  found = booking(db, id)
  if found.reporter_id != tx.user_id { fail calls.forbidden("Someone else has that.") }
  if not found.is_out() { fail calls.invalid("You haven't picked that up yet.") }
  found
}

// A keeper can cancel anyone's booking, and check in anyone's loan.
pub fn booking_to_end(db: State, tx: Tx, id: Str) -> Booking {
  found = booking(db, id)
  if found.reporter_id != tx.user_id and tx.role < Role.keeper.rank() {
    fail calls.forbidden("That isn't your booking.")
  }

  found
}

// ## Offers

pub fn offers_to(db: State, user_id: Str, now: Slot) -> List<(Text, Booking)> {
  current_bookings(db, now).filter(((_, loan)) => loan.stage == :offered(user_id))
}

pub fn offer_to_take(db: State, tx: Tx, id: Str) -> Booking {
  found = booking(db, id)
  if found.stage != :offered(tx.user_id) {
    fail calls.forbidden("That isn't being offered to you any more.")
  }

  found
}

pub fn offer_to_call_off(db: State, tx: Tx, id: Str) -> Booking {
  if booking(db, id).reporter_id == tx.user_id {
    own_loan(db, tx, id)
  } else {
    offer_to_take(db, tx, id)
  }
}
