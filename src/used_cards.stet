// A card that has come out of a recorder, from then until its reporter has copied the audio.
import calls
import time { Date }
import server/backend { Now, ServerZone, Tx, User }
import /share/typed_note { TypedNote }
import ./access
import ./account
import ./notes
import ./rows/card { Card, Carry, Envelope, Release }
import ./rows/note { NoteText }
import ./state { State }
import ./station_clock

// What a reporter says about the card that they take out. It has the card's number, so that an
// answer from a screen that's out of date can't be taken for one about another card.
pub data CardAnswer { number: Int, is_only_copy: Bool, note: TypedNote }

pub data UsedCard {
  key number: Int,
  reporter: Text,
  is_mine: Bool,
  is_held: Bool,  // If not, it's been copied.
  envelope: Int?,
  days: Int,         // how long it's been held, or copied
  is_carried: Bool,  // Its reporter hasn't brought it to the cupboard yet.
  is_lost: Bool,
  is_unmoved: Bool,      // It has an envelope, but may still be in the wiping tray.
  asked_days_ago: Int?,  // when a keeper last asked for it, if it's held
  note: NoteText,
}

// People seal a card or put it in the wiping tray by what a screen says, so that has to be right.
pub spec fn UsedCard.describes(self, used: Card) -> Bool {
  @is_lost == (used.lost_on is not none) and match used.place {
    :held(held) => @is_held
      and @envelope == held.number
      and @is_unmoved == held.is_unmoved
      and @is_carried == (held.carry is not none and not @is_lost)
    :copied(release) => not @is_held
      and @envelope == release.envelope
      and @is_carried == (release.carry is not none and not @is_lost)
    :in_box | :loaded(_) | :signed_out(_) | :lent(_) | :wiping(_) => false
  }
}

// Returns none unless the card is held or copied.
fn describe(db: State, user: User, number: Int, used: Card, today: Date) -> UsedCard? {
  claim (result is not none) == (used.place is :held(_) | :copied(_))
  claim if result is some(shown) { shown.number == number and shown.describes(used) }

  (reporter_id, since, is_unmoved) = match used.place {
    :held(it) => (it.reporter_id, it.since, it.is_unmoved)
    :copied(it) => (it.reporter_id, it.since, it.is_unmoved)
    :in_box | :loaded(_) | :signed_out(_) | :lent(_) | :wiping(_) => return none
  }

  asked_on = if used.place is :held(it) { it.asked_on } else { none }
  UsedCard {
    number,
    reporter: account.name_of(db, reporter_id),
    is_mine: reporter_id == user.id,
    is_held: used.place is :held(_),
    envelope: used.envelope(),
    days: time.days_between(since, today),
    is_carried: used.carry() is not none,
    is_lost: used.is_lost(),
    is_unmoved,
    asked_days_ago: asked_on.map(day => time.days_between(day, today)),
    note: if used.envelope() is some(envelope) { notes.text_of(db, user, envelope) } else { "" },
  }
}

// Those of `cards` that are held or copied. The held ones come first, and then the oldest.
pub fn listed(db: State, user: User, cards: [(Int, Card)], today: Date) -> List<UsedCard> {
  claim every (number, used) in cards {
    if used.place is :held(_) | :copied(_) {
      any shown in result { shown.number == number and shown.describes(used) }
    }
  }

  claim every shown in result {
    any (number, used) in cards { shown.number == number and shown.describes(used) }
  }

  // The keeper's totals come from this, so no card may be listed twice.
  claim result.count(it => it.is_held and not it.is_lost)
    == cards.count(((_, used)) => used.lost_on is none and used.place is :held(_))
  claim result.count(it => not it.is_held and not it.is_carried and not it.is_lost) == cards.count(
    ((_, used)) => used.lost_on is none and used.place is :copied(said) and said.carry is none
  )

  described = cards.filter_map(((number, used)) => describe(db, user, number, used, today))
  described.sorted_by(it => (not it.is_held, -it.days, it.envelope else 0))
}

export query one(user: User, db: State, moment: Now, zone: ServerZone, number: Int) -> UsedCard {
  claim if succeeds {
    result.number == number and db.cards.row(number) is some(saved) and result.describes(saved)
  }

  used = access.card_to_see(db, user, number)
  describe(db, user, number, used, station_clock.day_at(moment, zone))
    else fail calls.not_found("Card {number} isn't waiting in the cupboard.")
}

// ## Taking a card out

// The card that the answer is about was out with this reporter, and has gone where they said, in
// their pocket if `is_carried`. No other card has changed, except that `is_offer` lets their spares
// be chosen to go with a loan. Each mutation that takes an answer claims this of the one that it
// was sent.
pub spec fn follows_answer(
  before: State,
  after: State,
  reporter_id: Str,
  answer: CardAnswer?,
  is_carried: Bool,
  is_offer: Bool,
) -> Bool {
  others_stay = every number: Int {
    answer?.number == number
      or after.cards.row(number) == before.cards.row(number)
      or (is_offer and after.keeps_spare(before, number, reporter_id))
  }

  said = answer else return others_stay
  was_theirs =
    before.cards.row(said.number)?.place is some(:lent(loan)) and loan.reporter_id == reporter_id
  goes_as_said = match after.cards.row(said.number)?.place {
    some(:held(envelope)) => said.is_only_copy
      and envelope.reporter_id == reporter_id
      and is_carried == (envelope.carry is not none)
    some(:copied(release)) => not said.is_only_copy
      and release.reporter_id == reporter_id
      and is_carried == (release.carry is not none)
    else => false
  }

  was_theirs and goes_as_said and others_stay
}

// Takes the card out of the recorder among these loans of the user's, if there is one.
pub fn take_out(
  edit db: State,
  tx: Tx,
  loan_ids: [Text],
  answer: CardAnswer?,
  today: Date,
  is_carried: Bool,
) {
  inside = loan_ids.filter_map(id => db.card_number_in(access.own_loan(db, tx, id).item_id))
  if inside.size > 1 { fail calls.invalid("Do this for one recorder at a time.") }
  if inside.first() != answer?.number {
    fail calls.invalid("The card in that recorder has changed. Check its number, and answer again.")
  }

  said = answer else return
  number = said.number
  loan = access.own_lent_card(db, tx, number)
  carry = if is_carried { db.begin_carry(today) } else { none }
  if said.is_only_copy {
    hold(edit db, number, loan.reporter_id, today, carry)
    notes.save(edit db, tx, copy db.last_envelope, said.note)
  } else {
    release = Release { reporter_id: loan.reporter_id, since: today, envelope: none, carry }
    db.release_card(number, release)
  }
}

// Puts a card in the next envelope.
pub fn hold(
  edit db: State,
  number: Int,
  reporter_id: Str,
  today: Date,
  carry: Carry? = none,
  is_unmoved: Bool = false,
) {
  db.last_envelope += 1
  envelope = Envelope { number: db.last_envelope, reporter_id, since: today, carry, is_unmoved }
  db.move_card(number, :held(envelope))
}

// ## Releasing it

// This goes by the envelope, whose number is never used again. A card's is, so an old screen could
// otherwise release a newer interview.
export mutation confirm_copied(edit db: State, edit tx: Tx, zone: ServerZone, envelope: Int) {
  // Nobody else can release a held card, so nothing may stop its reporter, least of all the date.
  claim succeeds == any number: Int { old db.is_held_for(tx.user_id, number, envelope) }

  // It releases that card, and moves no other.
  claim if succeeds {
    every number: Int {
      if old db.is_held_for(tx.user_id, number, envelope) {
        db.cards.row(number)?.place is some(:copied(_))
      } else {
        db.cards.row(number) == (old db).cards.row(number)
      }
    }
  }

  (number, held) = access.own_envelope(db, tx, envelope)
  release = Release {
    reporter_id: held.reporter_id,
    since: station_clock.day_at(tx.now, zone),
    envelope,
    carry: held.carry,
    is_unmoved: held.is_unmoved,
  }

  db.release_card(number, release)
}

// For a reporter who spoke too soon. If the card has an envelope, it keeps that one.
export mutation hold_after_all(edit db: State, edit tx: Tx, zone: ServerZone, number: Int) {
  claim succeeds
    == (old db.cards.row(number)?.place is some(:copied(said))
      and said.reporter_id == old tx.user_id)

  // The keeper has to be asked to move it, unless it's in its envelope or they still carry it.
  claim if old db.cards.row(number)?.place is some(:copied(said)) and succeeds {
    db.cards.row(number)?.place is some(:held(held))
      and held.is_unmoved
        == if said.envelope is none { said.carry is none } else { said.is_unmoved }
  }

  Release { reporter_id, envelope, carry, is_unmoved, .. } = access.own_release(db, tx, number)
  today = station_clock.day_at(tx.now, zone)
  if envelope is some(same) {
    held = Envelope { number: same, reporter_id, since: today, carry, is_unmoved }
    db.move_card(number, :held(held))
  } else {
    hold(edit db, number, reporter_id, today, carry, is_unmoved: carry is none)
  }
}
