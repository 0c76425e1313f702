// Where a card is to be found, and whether it has moved since a screen showed it.
import calls { Seen }
import ./account
import ./rows/card { Card }
import ./state { State }

// This says nothing of what's on the card, so releasing or offering one doesn't change it.
type Spot = box | recorder(id: Text) | pocket(reporter_id: Text) | envelope(Int) | tray

// For a lost card, this is where it last was.
fn spot_of(card: Card) -> Spot {
  match card.place {
    :in_box => :box
    :loaded(recorder_id) => :recorder(recorder_id)
    :lent(loan) => :recorder(loan.recorder_id)
    :signed_out(spare) => :pocket(spare.reporter_id)
    :held(held) if held.carry is not none => :pocket(held.reporter_id)
    :copied(release) if release.carry is not none => :pocket(release.reporter_id)
    :held(held) if held.is_unmoved => :tray
    :copied(release) if release.is_unmoved => :tray
    :held(_) | :copied(_) | :wiping(_) => if card.envelope() is some(number) {
      :envelope(number)
    } else {
      :tray
    }
  }
}

// Releasing a card, taking it back and marking it are only words, which leave it where it lies.
pub fn stays_put(was: Card?, now: Card?) -> Bool {
  match (was?.place, now?.place) {
    (some(:held(_)), some(:copied(_))) | (some(:copied(_)), some(:held(_) | :wiping(_))) =>
      was.map(spot_of) == now.map(spot_of)
    else => true
  }
}

// As in "with Ann" or "in the box".
pub fn in_words(db: State, card: Card) -> Text {
  match spot_of(card) {
    :box => "in the box"
    :recorder(id) => "in {db.items.get(id)?.name else "a recorder that has since been removed"}"
    :pocket(reporter_id) => "with {account.name_of(db, reporter_id)}"
    :envelope(number) => "in envelope {number}"
    :tray => "in the wiping tray"
  }
}

// The numbers of the cards that a change moves, adds, removes, loses or finds.
pub fn moved_by(before: State, after: State) -> List<Int> {
  var numbers = List<Int>()
  _ = after.cards.all_changes(before.cards, (number, was, now) => {
    if was.map(spot_of) != now.map(spot_of) or was?.lost_on != now?.lost_on { numbers.push(number) }
    true
  })

  numbers
}

// Where a screen showed a card. A card that has been away and come back has a new one.
pub data Position { number: Int, moves: Int }

pub fn Position.new(db: State, number: Int) -> Position {
  Position { number, moves: db.move_counts.get(number) else 0 }
}

pub fn check_unmoved(db: State, seen: Seen<Position>) {
  number = seen.value.number
  seen.check_unchanged(
    Position(db, number),
    message: "Card {number} has moved since your screen showed it. Look at it again.",
  )
}
