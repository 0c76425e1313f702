// The clear cards, and putting one in a recorder.
import calls
import server/backend { Tx, User }
import ./access
import ./rows/card { Card, Loan }
import ./state { State }

// `recorder` names the one that it's in, if it isn't in the box.
pub data ClearCard { key number: Int, recorder: Text? }

pub fn ClearCard.new(db: State, number: Int, clear: Card) -> ClearCard {
  ClearCard { number, recorder: clear.recorder_id().map(id => access.item(db, id).name) }
}

// Those in the box come first, since taking one from another recorder is the last resort.
export query clear_cards(_user: User, db: State) -> List<ClearCard> {
  // A reporter takes a card from the box by this list, before they say that they have.
  claim if succeeds {
    every shown in result { db.place_of(shown.number) is some(:in_box | :loaded(_)) }
  }

  listed = access.clear_cards(db).map(((number, clear)) => ClearCard(db, number, clear))
  listed.sorted_by(it => (it.recorder is not none, it.number))
}

// For a recorder that's in the cupboard, where the card stays clear.
export mutation put_in(_user: User, edit db: State, recorder_id: Text, number: Int) {
  recorder = recorder_name(db, recorder_id)
  if db.loan_of(recorder_id) is not none {
    fail calls.forbidden("{recorder} isn't in the cupboard any more.")
  }

  check_is_clear(db, number)
  make_room(edit db, recorder_id)
  db.move_card(number, :loaded(recorder_id))
}

// For a recorder that the caller has out. They may have recorded on the card already.
export mutation put_in_loan(edit db: State, edit tx: Tx, recorder_id: Text, number: Int) {
  // A card that's left on record as clear could be lent to someone else with an interview on it.
  claim if succeeds { db.has_lent(number, old tx.user_id, recorder_id) }

  recorder = recorder_name(db, recorder_id)
  advice = "If you've recorded on card {number}, keep it with you and tell the keeper."
  if db.loan_of(recorder_id) is none {
    fail calls.invalid("{recorder} isn't out with you any more. {advice}")
  }

  if not access.may_put_card_in(db, tx.user_id, recorder_id) {
    fail calls.forbidden("{recorder} is with someone else, or is being passed on. {advice}")
  }

  lend(edit db, tx, recorder_id, number)
}

fn recorder_name(db: State, id: Str) -> Text {
  item = access.item(db, id)
  if item.kind is not :recorder { fail calls.invalid("{item.name} doesn't take a card.") }
  item.name
}

// Puts a clear card, or a spare of the user's, in a recorder that they have or are taking.
pub fn lend(edit db: State, tx: Tx, recorder_id: Str, number: Int) {
  claim if succeeds { db.has_lent(number, tx.user_id, recorder_id) }

  is_own_spare = access.card(db, number).place is :signed_out(spare)
    and access.may_use_spare(db, tx.user_id, spare)
  if not is_own_spare { check_is_clear(db, number) }
  make_room(edit db, recorder_id)
  db.move_card(number, :lent(Loan { recorder_id, reporter_id: tx.user_id }))
}

fn check_is_clear(db: State, number: Int) {
  if not access.card(db, number).is_clear() {
    fail calls.invalid("Card {number} isn't clear, so leave it where it was. Choose another.")
  }
}

// A clear card that's in the recorder goes back in the box.
fn make_room(edit db: State, recorder_id: Str) {
  (other_number, other) = db.card_in(recorder_id) else return
  if not other.is_clear() { fail calls.invalid("Take card {other_number} out first.") }
  db.move_card(other_number, :in_box)
}
