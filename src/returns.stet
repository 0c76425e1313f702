// Bringing equipment back. A recorder and its card come back separately.
import calls
import server/backend { ServerZone, Tx }
import /share/slots
import /share/typed_note { TypedNote }
import ./access
import ./loans
import ./notes
import ./state { State }
import ./station_clock
import ./used_cards { CardAnswer }

// `answer` is about the card in the recorder, if one of these is a recorder with a card in it.
export mutation give_back(
  edit db: State,
  edit tx: Tx,
  zone: ServerZone,
  ids: List<Text>,
  answer: CardAnswer?,
) {
  claim if succeeds {
    used_cards.follows_answer(
      old db,
      db,
      old tx.user_id,
      answer,
      is_carried: false,
      is_offer: false,
    )
  }

  claim never uses TypedNote.open except [notes.save]
  claim db.leaves_bookings_to_come(old db, station_clock.slot_at(old tx.now, zone))

  if ids.is_empty() { fail calls.invalid("Choose what you're returning.") }
  now = station_clock.slot_at(tx.now, zone)
  used_cards.take_out(edit db, tx, ids, answer, slots.day_of(now), is_carried: false)
  for id in ids {
    invariant db.adds_no_overlap(old db)

    loan = access.own_loan(db, tx, id)
    loans.end(edit db, id, loan, now)
  }
}

// For a card that has filled up. The reporter keeps the recorder, and can put a clear card in it.
export mutation take_card_out(
  edit db: State,
  edit tx: Tx,
  zone: ServerZone,
  id: Text,
  answer: CardAnswer,
) {
  claim if succeeds {
    used_cards.follows_answer(old db, db, old tx.user_id, answer, is_carried: true, is_offer: false)
  }

  claim never uses TypedNote.open except [notes.save]

  today = station_clock.day_at(tx.now, zone)
  used_cards.take_out(edit db, tx, [id], answer, today, is_carried: true)
}
