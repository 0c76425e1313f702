// Passing a kit from one reporter to another, away from the cupboard. One offers it and the other
// takes it, so that it's always clear who has it.
import calls { Seen }
import server/backend { ServerZone, Tx, User }
import /share/slots { Slot, Span }
import /share/typed_note { TypedNote }
import /share/wording
import ./access
import ./account
import ./card_box
import ./kits { Kit }
import ./loans { Run }
import ./notes
import ./rows/booking { Booking }
import ./spares
import ./state { database, State }
import ./station_clock
import ./used_cards { CardAnswer }

pub data Colleague { key id: Text, name: Text }

// Everyone else who can sign in.
export query colleagues(user: User) -> List<Colleague> {
  others = database.members().list().items.filter(it => it.id != user.id and access.is_active(it))
  named = others.map(it => Colleague { id: it.id, name: account.name_of(database.state(), it.id) })
  named.sorted_by(it => it.name.lower_ascii())
}

// The giver's card comes out now, so that it can never go on with the recorder. `spare_numbers` are
// the spares that do.
export mutation offer(
  edit db: State,
  edit tx: Tx,
  zone: ServerZone,
  ids: List<Text>,
  to_id: Text,
  answer: CardAnswer?,
  spare_numbers: List<Int> = [],
) {
  claim if succeeds {
    used_cards.follows_answer(old db, db, old tx.user_id, answer, is_carried: true, is_offer: true)
  }

  // No spare goes unless it's chosen now, whatever was chosen for an earlier offer.
  claim if succeeds { spares.only_offers(db, old tx.user_id, ids, spare_numbers) }

  claim never uses TypedNote.open except [notes.save]
  claim db.leaves_bookings_to_come(old db, station_clock.slot_at(old tx.now, zone))

  now = station_clock.slot_at(tx.now, zone)
  if ids.is_empty() { fail calls.invalid("Choose what you're passing on.") }
  if to_id == tx.user_id or not access.can_sign_in(tx, to_id) {
    fail calls.invalid("Choose another reporter who can sign in.")
  }

  used_cards.take_out(edit db, tx, ids, answer, slots.day_of(now), is_carried: true)
  spares.offer_with(edit db, tx, ids, spare_numbers)

  // Each check reads all of an item's bookings, so an id that's repeated mustn't repeat it.
  for id in Set.of(ids) {
    invariant db.adds_no_overlap(old db)

    offered = Booking { ..access.own_loan(db, tx, id), stage: :offered(to_id) }
    loan = loans.save(edit db, id, offered, now)
    check_can_pass(db, tx, id, loan, to_id, now)
  }
}

// Passing on a late loan mustn't be a way round whoever has booked the item for now.
fn check_can_pass(db: State, tx: Tx, id: Str, loan: Booking, to_id: Str, now: Slot) {
  item = access.item_in_service(db, loan.item_id)
  waiting = db.find_clash(id, loan.item_id, loan.rest(now)) else return
  if waiting.reporter_id == to_id { return }
  (who, when) = (account.name_of(db, waiting.reporter_id), wording.span(waiting.span, now))
  fail calls.invalid(
    if waiting.reporter_id != loan.reporter_id {
      "{who} has booked {item.name} for {when}, so it can only go to them."
    } else if waiting.reporter_id == tx.user_id {
      "{item.name} is late, and you've booked it again for {when}. Keep it longer, or cancel that booking, before you pass it on."
    } else {
      "{item.name} is late, and {who} has booked it again for {when}. Ask them to keep it longer, or cancel that booking, before you take it."
    }
  )
}

// Either of them can call it off, and the giver still has the kit.
export mutation call_off(edit db: State, edit tx: Tx, ids: List<Text>) {
  claim every now: Slot { db.leaves_bookings_to_come(old db, now) }

  for id in ids {
    loan = access.offer_to_call_off(db, tx, id)
    db.bookings.put(id, Booking { ..loan, stage: :out })
  }
}

// `card` is the clear card or the spare that they've put in the recorder, if they have one yet.
// `due` is the end of the loan that they've agreed to.
export mutation take_over(
  edit db: State,
  edit tx: Tx,
  zone: ServerZone,
  ids: List<Text>,
  card: Int?,
  due: Slot,
  offered_spares: Seen<List<Int>>,
) {
  claim if succeeds and card is not none { db.has_lent_with(old db, ids, card, old tx.user_id) }
  claim if succeeds {
    only_takes(old db, db, old tx.user_id, station_clock.slot_at(old tx.now, zone))
  }

  claim if succeeds {
    db.leaves_bookings_to_come(old db, station_clock.slot_at(old tx.now, zone))
  }

  claim if succeeds {
    every id in ids {
      db.bookings.row(id) is some(taken)
        and Run(db, taken, station_clock.slot_at(old tx.now, zone)).due == due
    }
  }

  now = station_clock.slot_at(tx.now, zone)
  kit_id = tx.new_id()
  spares.take_offered(edit db, tx, ids, offered_spares, slots.day_of(now))
  for done, id in ids {
    invariant db.adds_no_overlap(old db)
    invariant card is none or db.has_lent_with(old db, ids[..done], card, tx.user_id)
    invariant only_takes(old db, db, tx.user_id, now)
    invariant db.only_gives_cards_to(old db, tx.user_id)
    invariant every left: Text {
      if db.bookings.has(left) {
        db.recorder_booked_as(left) == (old db).recorder_booked_as(left)
      }
    }

    item_id = take_loan(edit db, tx, id, kit_id, now)
    if card is some(number) and access.item(db, item_id).kind is :recorder {
      card_box.lend(edit db, tx, item_id, number)
    }
  }

  if not ids.all(id => db.bookings.get(id) is some(taken) and Run(db, taken, now).due == due) {
    fail calls.invalid("It's now due back at another time. Look at the offer again on Today.")
  }
}

// Returns the id of its item.
fn take_loan(edit db: State, tx: Tx, id: Str, kit_id: Str, now: Slot) -> Text {
  claim db.adds_no_overlap(old db)
  claim if succeeds {
    only_takes(old db, db, tx.user_id, now) and (old db).bookings.row(id)?.item_id == result
  }

  offered = access.offer_to_take(db, tx, id)
  loan = loans.take_in_begun(edit db, offered, now)
  check_can_pass(db, tx, id, loan, tx.user_id, now)
  loans.save(edit db, id, Booking { ..loan.taken_by(tx.user_id, now), kit_id }, now).item_id
}

// Each booking that has changed was an offer to the taker, which is their loan from now, or had
// begun and has become part of such a loan.
spec fn only_takes(before: State, after: State, taker_id: Str, now: Slot) -> Bool {
  every id: Text {
    match (before.bookings.row(id), after.bookings.row(id)) {
      (some(was), some(saved)) => was == saved or is_taken(was, saved, taker_id, now)
      (some(was), none) => not was.is_out() and was.span.first <= now and any loan_id: Text {
        before.bookings.row(loan_id) is some(offer)
          and after.bookings.row(loan_id) is some(taken)
          and is_taken(offer, taken, taker_id, now)
          and offer.item_id == was.item_id
          and (was.reporter_id == taker_id or was.reporter_id == offer.reporter_id)
      }
      (none, saved) => saved is none
    }
  }
}

spec fn is_taken(offer: Booking, taken: Booking, taker_id: Str, now: Slot) -> Bool {
  offer.stage == :offered(taker_id)
    and taken.stage is :out
    and taken.reporter_id == taker_id
    and taken.item_id == offer.item_id
    and taken.span.first == now
}

// The kits that are offered to someone, each with the span that it would have once they took it.
pub fn offered_to(db: State, user_id: Str, now: Slot) -> List<Kit> {
  as_taken = access.offers_to(db, user_id, now).map(((id, loan)) => {
    due = Run(db, loan.taken_by(user_id, now), now).due
    (id, Booking { ..loan, span: Span { first: now, last: due } })
  })

  kits.by_due_time(db, as_taken, now)
}
