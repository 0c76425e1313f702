// A memory card, as it's saved. Each goes round the same circle:
//
//     in_box → loaded → lent → held → copied → wiping → in_box
//
// It skips `held` if its reporter hands it in with the audio already copied. A keeper can also hold
// a clear card that turns out to have been used. A reporter can sign one out of the box as a spare,
// which goes on to be lent, held or in the box again.
//
// A card that's marked only keeps its envelope if it's in it, and is otherwise in the wiping tray.
//
// A card can be lost at any step but `lent`. Its `place` is then the one that it was lost from, so
// whatever is on it stays protected.
import time
import server/store

// The number that's written on the card.
pub type CardNumber = Int where 1 <= it <= 999, "Enter a number from 1 to 999."

pub data Card { place: Place, lost_on: time.Date? = none }

pub type Place =
  | in_box                     // It's clear.
  | loaded(recorder_id: Text)  // It's clear, and in a recorder in the cupboard.
  | signed_out(Spare)          // It's a reporter's spare, so anything may be on it.
  | lent(Loan)                 // It's in a recorder that's out, so anything may be on it.
  | held(Envelope)             // It may have its reporter's only copy of something.
  | copied(Release)            // Its reporter has said that it can be wiped.
  | wiping(envelope: Int?)     // A keeper has marked it for wiping, which can't be undone.

pub Place is store.Row { in_box as "spare" }

pub data Loan { recorder_id: Text, reporter_id: Text }

// One spell in a reporter's pocket. No two of a card's have the same `serial`, so a screen that
// showed one can't act on the next.
pub data Carry { since: time.Date, serial: Int }

pub data Spare {
  reporter_id: Text,
  carry: Carry,

  // The id of the loan that it was chosen to go with. This means nothing unless that loan is on
  // offer, so an offer can end in any way without changing a card. Ask `State.offer_of`.
  offered_with: Text? = none,
}

pub data Envelope {
  number: Int,
  reporter_id: Text,
  since: time.Date,
  carry: Carry?,  // This is none once the card is in the cupboard.
  asked_on: time.Date? = none,  // when a keeper last asked for it back
  is_unmoved: Bool = false,  // It was taken back, and no keeper has moved it from the wiping tray.
}

pub data Release {
  reporter_id: Text,
  since: time.Date,
  envelope: Int?,  // the one that the card still has, if it was held
  carry: Carry?,
  is_unmoved: Bool = false,  // No keeper had moved it to that envelope yet.
}

pub fn Card.is_lost(self) -> Bool { @lost_on is not none }

pub fn Card.is_clear(self) -> Bool { @place is :in_box | :loaded(_) and not @is_lost() }

pub fn Card.recorder_id(self) -> Text? {
  if @is_lost() { return none }
  match @place {
    :loaded(recorder_id) => recorder_id
    :lent(loan) => loan.recorder_id
    :in_box | :signed_out(_) | :held(_) | :copied(_) | :wiping(_) => none
  }
}

// Whose audio may be on the card, until it's marked for wiping.
pub fn Card.reporter_id(self) -> Text? {
  match @place {
    :signed_out(spare) => spare.reporter_id
    :lent(loan) => loan.reporter_id
    :held(envelope) => envelope.reporter_id
    :copied(release) => release.reporter_id
    :in_box | :loaded(_) | :wiping(_) => none
  }
}

// This is none unless its reporter has it with them, outside any recorder.
pub fn Card.carry(self) -> Carry? {
  if @is_lost() { return none }
  match @place {
    :signed_out(spare) => spare.carry
    :held(envelope) => envelope.carry
    :copied(release) => release.carry
    :in_box | :loaded(_) | :lent(_) | :wiping(_) => none
  }
}

pub fn Card.envelope(self) -> Int? {
  match @place {
    :held(envelope) => envelope.number
    :copied(release) => release.envelope
    :wiping(number) => number
    :in_box | :loaded(_) | :signed_out(_) | :lent(_) => none
  }
}

// The store refuses a change that would put two cards in one recorder, or in one envelope.
pub data CardIndexes {
  recorder: store.Index<Text>,
  envelope: store.Index<Int>,
  spare: store.Index<Text>,
}

pub CardIndexes is store.Indexes<Int, Card> {
  fn add_keys(edit self, _number: Int, card: Card) {
    if card.recorder_id() is some(recorder_id) { @recorder.add_unique(recorder_id) }
    if card.envelope() is some(number) { @envelope.add_unique(number) }
    if card.place is :signed_out(spare) and not card.is_lost() { @spare.add(spare.reporter_id) }
  }
}

// ## What earlier releases saved
// They only recorded that a card `was_away` when it came out, so its reporter may still have it.

data EnvelopeV1 {
  number: Int,
  reporter_id: Text,
  since: time.Date,
  was_away: Bool,
  asked_on: time.Date? = none,
  is_unmoved: Bool = false,
}

data ReleaseV1 {
  reporter_id: Text,
  since: time.Date,
  envelope: Int?,
  was_away: Bool,
  is_unmoved: Bool = false,
}

pub EnvelopeV1 is store.Row
pub ReleaseV1 is store.Row

pub Envelope is store.Row {
  version = 2

  fn upgrade(take old: EnvelopeV1) -> Envelope {
    EnvelopeV1 { number, reporter_id, since, was_away, asked_on, is_unmoved } = old
    Envelope { number, reporter_id, since, carry: carry_if(was_away, since), asked_on, is_unmoved }
  }
}

pub Release is store.Row {
  version = 2

  fn upgrade(take old: ReleaseV1) -> Release {
    ReleaseV1 { reporter_id, since, envelope, was_away, is_unmoved } = old
    Release { reporter_id, since, envelope, carry: carry_if(was_away, since), is_unmoved }
  }
}

fn carry_if(was_away: Bool, since: time.Date) -> Carry? {
  if was_away { Carry { since, serial: 0 } } else { none }
}
