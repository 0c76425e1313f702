// Spares are clear cards that a reporter has signed out of the box. The app can't see what's
// recorded on one, so it's protected like a card that's out in a recorder.
import calls { Seen }
import time { Date }
import server/backend { ServerZone, Staff, Tx, User }
import /share/spare_limit { most_spares }
import ./access
import ./account
import ./carrying { Sighting }
import ./letters
import ./rows/card { Spare }
import ./state { State }
import ./station_clock
import ./used_cards

// The numbers of the user's spares that they can put in a recorder.
export query usable(user: User, db: State) -> List<Int> { access.usable_spares(db, user.id) }

export mutation sign_out(edit db: State, edit tx: Tx, zone: ServerZone, numbers: List<Int>) {
  if numbers.is_empty() { fail calls.invalid("Choose the cards that you're taking.") }
  take_from_box(edit db, tx, numbers, station_clock.day_at(tx.now, zone))
  check_may_sign_out(db, tx)
}

pub fn take_from_box(edit db: State, tx: Tx, numbers: [Int], today: Date) {
  for number in numbers {
    invariant every moved: Int {
      db.cards.row(moved) == (old db).cards.row(moved)
        or ((old db).place_of(moved) is some(:in_box)
          and db.place_of(moved) is some(:signed_out(spare))
          and spare.reporter_id == tx.user_id)
    }

    if access.card(db, number).place is not :in_box {
      fail calls.invalid("Card {number} isn't in the box of clear cards. Choose another spare.")
    }

    carry = db.begin_carry(today)
    db.move_card(number, :signed_out(Spare { reporter_id: tx.user_id, carry }))
  }
}

// This comes last in a change that signs spares out, since a pick-up may also use one up.
pub fn check_may_sign_out(db: State, tx: Tx) {
  if not access.has_recorder_out(db, tx.user_id) {
    fail calls.invalid("You can only take spares while you have a recorder out.")
  }

  if db.spares_of(tx.user_id).size > most_spares {
    fail calls.invalid("You can carry at most {most_spares} spares.")
  }
}

// ## Passing them on

pub spec fn only_offers(db: State, reporter_id: Str, loan_ids: [Text], numbers: [Int]) -> Bool {
  every number: Int {
    if db.place_of(number) is some(:signed_out(spare))
        and spare.reporter_id == reporter_id
        and spare.offered_with is some(id)
        and loan_ids.has(id) {
      numbers.has(number)
    }
  }
}

// Makes `numbers` the only spares that go with these loans of the user's, which are being offered.
pub fn offer_with(edit db: State, tx: Tx, loan_ids: [Text], numbers: [Int]) {
  claim if succeeds { only_offers(db, tx.user_id, loan_ids, numbers) }
  claim every number: Int {
    db.cards.row(number) == (old db).cards.row(number) or db.keeps_spare(old db, number, tx.user_id)
  }

  own = db.spares_of(tx.user_id)
  for done, (number, spare) in own {
    invariant every left: Int {
      if db.place_of(left) is some(:signed_out(it))
          and it.reporter_id == tx.user_id
          and it.offered_with is some(id)
          and loan_ids.has(id) {
        own[done..].has((left, it))
      }
    }

    if spare.offered_with is some(id) and loan_ids.has(id) {
      db.move_card(number, :signed_out(Spare { ..spare, offered_with: none }))
    }
  }

  if numbers.is_empty() { return }
  recorders_loan = copy loan_ids.first_where(
    id => access.item_of(db, access.own_loan(db, tx, id)).kind is :recorder
  ) else fail calls.invalid("A spare can only be passed on with a recorder.")
  for number in numbers {
    invariant only_offers(db, tx.user_id, loan_ids, numbers)

    spare = access.own_spare(db, tx, number)
    db.move_card(number, :signed_out(Spare { ..spare, offered_with: recorders_loan }))
  }
}

// The spares that are on offer with these loans become the user's. `shown` is what they were told
// of.
pub fn take_offered(edit db: State, tx: Tx, loan_ids: [Text], shown: Seen<List<Int>>, today: Date) {
  var offered = List<Int>()
  for id in Set.of(loan_ids) {
    offered.append(db.spares_offered_with(id, access.offer_to_take(db, tx, id)))
  }

  shown.check_unchanged(
    offered,
    message: "The spares that come with it have changed. Check their numbers, and try again.",
  )
  for number in offered {
    invariant db.only_gives_cards_to(old db, tx.user_id)

    _ = access.spare_to_take(db, tx, number)
    carry = db.begin_carry(today)
    db.move_card(number, :signed_out(Spare { reporter_id: tx.user_id, carry }))
  }
}

// ## Bringing one back

export mutation hand_in(
  edit db: State,
  edit tx: Tx,
  zone: ServerZone,
  seen: Seen<Sighting>,
  was_recorded_on: Bool,
) {
  claim succeeds
    == (old db.place_of(seen.value.number) is some(:signed_out(spare))
      and spare.reporter_id == old tx.user_id
      and (old db).offer_of(spare) is none
      and seen.value.serial == spare.carry.serial
      and seen.value.envelope is none)

  claim if succeeds {
    match db.cards.row(seen.value.number)?.place {
      some(:in_box) => not was_recorded_on
      some(:held(held)) =>
        was_recorded_on and held.reporter_id == old tx.user_id and held.carry is none
      else => false
    }
  }

  claim db.cards.differs_only_at(old db.cards, seen.value.number)

  number = seen.value.number
  _ = access.own_spare(db, tx, number)
  carrying.check_unchanged(seen, access.card(db, number))
  if was_recorded_on {
    used_cards.hold(edit db, number, tx.user_id, station_clock.day_at(tx.now, zone))
  } else {
    db.clear_spare(number)
  }
}

// For one that was left without a word. The keeper can't answer for its carrier, so it's held.
export mutation check_in(
  _: Staff,
  edit db: State,
  edit tx: Tx,
  zone: ServerZone,
  seen: Seen<Sighting>,
) {
  claim if succeeds {
    old db.cards.row(seen.value.number)?.place is some(:signed_out(spare))
      and spare.carry.serial == seen.value.serial
      and db.is_held_for(spare.reporter_id, seen.value.number, old db.last_envelope + 1)
  }

  claim db.cards.differs_only_at(old db.cards, seen.value.number)

  number = seen.value.number
  card = access.card(db, number)
  carrying.check_unchanged(seen, card)
  :signed_out(spare) = card.place else fail calls.invalid("Card {number} isn't a spare.")
  used_cards.hold(edit db, number, spare.reporter_id, station_clock.day_at(tx.now, zone))
  keeper = account.name_of(db, tx.user_id)
  text = "{keeper} has checked in your spare, card {number}. It's safe in envelope {db.last_envelope} until you say that it can be wiped."
  letters.post(edit tx, spare.reporter_id, "Card {number} is held for you", text)
}
