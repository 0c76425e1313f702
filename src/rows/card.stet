// A memory card, as it's saved. Each goes round the same circle:
//
//     in_box → loaded → lent → held → copied → wiping → in_box
//
// It skips `held` if its reporter hands it in with the audio already copied. A keeper can also hold
// a clear card that turns out to have been used.
import time
import server/store

// The number that's written on the card.
pub type CardNumber = Int where 1 <= it <= 999, "Enter a number from 1 to 999."

pub data Card { place: Place }

pub type Place =
  | in_box                     // It's clear.
  | loaded(recorder_id: Text)  // It's clear, and in a recorder in the cupboard.
  | lent(Loan)                 // It's in a recorder that's out, so anything may be on it.
  | held(Envelope)             // It may have its reporter's only copy of something.
  | copied(Release)            // Its reporter has said that it can be wiped.
  | wiping(envelope: Int?)     // A keeper has marked it for wiping, which can't be undone.

pub Place is store.Row { in_box as "spare" }

pub data Loan { recorder_id: Text, reporter_id: Text }

pub data Envelope {
  number: Int,
  reporter_id: Text,
  since: time.Date,
  was_away: Bool,  // The card came out during a loan, so the reporter may still be carrying it.
  asked_on: time.Date? = none,  // when a keeper last asked for it back
  is_unmoved: Bool = false,  // It was taken back, and no keeper has moved it from the wiping tray.
}

pub data Release {
  reporter_id: Text,
  since: time.Date,
  envelope: Int?,  // the one that the card still has, if it was held
  was_away: Bool,
  is_unmoved: Bool = false,  // No keeper had moved it to that envelope yet.
}

pub fn Card.is_clear(self) -> Bool { @place is :in_box | :loaded(_) }

pub fn Card.recorder_id(self) -> Text? {
  match @place {
    :loaded(recorder_id) => recorder_id
    :lent(loan) => loan.recorder_id
    :in_box | :held(_) | :copied(_) | :wiping(_) => none
  }
}

// Whose audio is on the card, until it's marked for wiping.
pub fn Card.reporter_id(self) -> Text? {
  match @place {
    :lent(loan) => loan.reporter_id
    :held(envelope) => envelope.reporter_id
    :copied(release) => release.reporter_id
    :in_box | :loaded(_) | :wiping(_) => none
  }
}

pub fn Card.envelope(self) -> Int? {
  match @place {
    :held(envelope) => envelope.number
    :copied(release) => release.envelope
    :wiping(number) => number
    :in_box | :loaded(_) | :lent(_) => none
  }
}

// The store refuses a change that would put two cards in one recorder, or in one envelope.
pub data CardIndexes { recorder: store.Index<Text>, envelope: store.Index<Int> }

pub CardIndexes is store.Indexes<Int, Card> {
  fn add_keys(edit self, _number: Int, card: Card) {
    if card.recorder_id() is some(recorder_id) { @recorder.add_unique(recorder_id) }
    if card.envelope() is some(number) { @envelope.add_unique(number) }
  }
}
