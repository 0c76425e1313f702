// The keeper's view of the cupboard, and their daily jobs: wiping cards and checking things in.
import calls
import server/backend { Now, ServerZone, Staff, Tx, User }
import /share/slots { Slot }
import ./access
import ./account
import ./card_box { ClearCard }
import ./card_supply
import ./carrying { CarriedCard }
import ./catalog { Gear }
import ./kits { Kit }
import ./letters
import ./loans
import ./rows/card { Card, Envelope }
import ./state { State }
import ./station_clock
import ./used_cards { UsedCard }

pub data MarkedCard { key number: Int, envelope: Int? }

pub data Overview {
  now: Slot,
  has_cards: Bool,
  clear_count: Int,
  lent_count: Int,
  runs_out: Slot?,  // when the first booking that may get no card starts
  held: List<UsedCard>,
  copied: List<UsedCard>,
  marked: List<MarkedCard>,
  carried: List<CarriedCard>,
  empty_recorders: List<Gear>,
  out: List<Kit>,
  booked: List<Kit>,
}

export query overview(staff: Staff, db: State, moment: Now, zone: ServerZone) -> Overview {
  // Nothing is listed as safe to wipe unless its reporter has released it, and it's in the
  // cupboard. The envelope has to be right too, or the keeper would open one with a held card in
  // it.
  claim if succeeds {
    every shown in result.copied {
      db.place_of(shown.number) is some(:copied(release))
        and release.carry is none
        and release.envelope == shown.envelope
    }
  }

  claim if succeeds {
    every shown in result.marked {
      db.place_of(shown.number) is some(:wiping(envelope)) and envelope == shown.envelope
    }
  }

  // This is the only place where the keeper finds a card to wipe, so none may be left out.
  claim succeeds and every number: Int {
    if db.place_of(number) is some(:copied(release)) and release.carry is none {
      any shown in result.copied { shown.number == number }
    }
  }

  // Nor may a spare, or a released card that's still to be brought in.
  claim succeeds and every number: Int {
    if db.place_of(number) is some(:signed_out(_) | :copied(_)) {
      (any shown in result.carried { shown.number == number })
        or (any shown in result.copied { shown.number == number })
    }
  }

  // Nor may a held one, which could be lying in the wiping tray.
  claim succeeds and every number: Int {
    if db.cards.row(number) is some(saved) and saved.place is :held(_) {
      any shown in result.held { shown.number == number and shown.describes(saved) }
    }
  }

  // A lost card isn't listed as carried.
  claim if succeeds {
    every shown in result.carried { db.place_of(shown.number) is not none }
  }

  // The totals count each card that isn't lost once.
  claim if succeeds {
    result.clear_count
        + result.lent_count
        + result.copied.size
        + result.marked.size
        + result.held.count(it => not it.is_lost)
      == db.cards.all().to_list().count(((_, it)) => it.lost_on is none)
  }

  now = station_clock.slot_at(moment, zone)
  cards = access.all_cards(db, staff)
  used = used_cards.listed(db, User.of_staff(staff), cards, slots.day_of(now))
  prove every number: Int {
    if db.cards.row(number) is some(saved) and saved.place is :held(_) | :copied(_) {
      any shown in used { shown.number == number and shown.describes(saved) }
    }
  }

  carried = carrying.listed(db, cards, slots.day_of(now))
  prove every number: Int {
    if db.cards.row(number) is some(saved) and saved.carry() is not none {
      any shown in carried { shown.number == number }
    }
  }

  proof counted_once(cards)
  prove used.filter(it => it.is_held).count(it => not it.is_lost)
    == cards.count(((_, it)) => it.lost_on is none and it.place is :held(_))

  bookings = access.current_bookings(db, now)
  Overview {
    now,
    has_cards: not cards.is_empty(),
    clear_count: access.clear_cards(db).size,
    lent_count: cards.count(((_, it)) => is_out_on_loan(it)),
    runs_out: card_supply.runs_out(db, now),
    held: used.filter(it => it.is_held),
    copied: used.filter(it => not it.is_held and not it.is_carried and not it.is_lost),
    marked: cards.filter_map(
      ((number, it)) => if it.place is :wiping(envelope) and not it.is_lost() {
        MarkedCard { number, envelope }
      } else {
        none
      }
    ),
    carried,
    empty_recorders: empty_recorders(db),
    out: kits.out(db, bookings, now),
    booked: kits.booked(db, bookings, now),
  }
}

// A held card is counted as that, even if it's being carried.
fn is_out_on_loan(card: Card) -> Bool {
  not card.is_lost() and match card.place {
    :lent(_) | :signed_out(_) => true
    :copied(release) => release.carry is not none
    :in_box | :loaded(_) | :held(_) | :wiping(_) => false
  }
}

// Each card that isn't lost belongs under just one of the totals.
proof fn counted_once(cards: [(Int, Card)]) {
  claim cards.count(((_, it)) => it.lost_on is none)
    == cards.count(((_, it)) => it.is_clear())
      + cards.count(((_, it)) => is_out_on_loan(it))
      + cards.count(
        ((_, it)) => it.lost_on is none and it.place is :copied(said) and said.carry is none
      )
      + cards.count(((_, it)) => it.lost_on is none and it.place is :wiping(_))
      + cards.count(((_, it)) => it.lost_on is none and it.place is :held(_))
}

// The recorders in the cupboard that would be ready if they had a card.
fn empty_recorders(db: State) -> List<Gear> {
  working = access.items(db)
    .map(((id, item)) => Gear(id, item))
    .filter(it => it.kind is :recorder and it.is_in_service)
  working.filter(it => db.card_in(it.id) is none and db.loan_of(it.id) is none)
}

// Wiping takes two steps, so that a reporter can't take a card back while it's being formatted and
// believe that it's safe. The keeper only starts once this has been accepted.
export mutation mark_for_wiping(_: Staff, edit db: State, number: Int) {
  // The keeper formats the card if this succeeds, so it mustn't for any other, even harmlessly.
  claim succeeds == (old db.place_of(number) is some(:copied(said)) and said.carry is none)
  claim if succeeds { db.place_of(number) is some(:wiping(_)) }
  claim db.cards.differs_only_at(old db.cards, number)

  match access.card(db, number).place {
    :copied(release) if release.carry is not none =>
      fail calls.invalid("Card {number} is still with {account.name_of(db, release.reporter_id)}.")
    :copied(release) => {
      if release.envelope is some(envelope) { db.notes.remove(envelope) }
      db.move_card(number, :wiping(if release.is_unmoved { none } else { release.envelope }))
    }
    :held(envelope) => fail do_not_wipe(db, number, envelope.reporter_id)
    :signed_out(spare) => fail do_not_wipe(db, number, spare.reporter_id)
    :lent(loan) => fail do_not_wipe(db, number, loan.reporter_id)
    :wiping(_) => fail calls.invalid("Card {number} is already marked for wiping.")
    :in_box | :loaded(_) => fail calls.invalid("Card {number} is already clear.")
  }
}

fn do_not_wipe(db: State, number: Int, reporter_id: Str) -> calls.CallError {
  name = account.name_of(db, reporter_id)
  calls.invalid("Don't wipe card {number}. It may hold {name}'s only copy of something.")
}

export mutation mark_wiped(_: Staff, edit db: State, number: Int) {
  claim succeeds == (old db.place_of(number) is some(:wiping(_)))
  claim if succeeds { db.place_of(number) is some(:in_box) }
  claim db.cards.differs_only_at(old db.cards, number)

  if access.card(db, number).place is not :wiping(_) {
    fail calls.invalid("Card {number} isn't marked for wiping.")
  }

  db.move_card(number, :in_box)
}

// For a card that's listed as clear, but has someone's audio on it. `shown` says where the keeper
// was told that it is, since that's the card that they'll seal.
export mutation hold_for(
  _: Staff,
  edit db: State,
  edit tx: Tx,
  zone: ServerZone,
  shown: ClearCard,
  reporter_id: Text,
) {
  claim if succeeds {
    old db.place_of(shown.number) is some(:in_box | :loaded(_))
      and db.is_held_for(reporter_id, shown.number, old db.last_envelope + 1)
  }

  claim db.cards.differs_only_at(old db.cards, shown.number)

  number = shown.number
  card = access.card(db, number)
  if not card.is_clear() {
    fail calls.invalid("Card {number} isn't clear, so it can't be held.")
  }

  if ClearCard(db, number, card) != shown {
    fail calls.invalid("Card {number} has been moved. Check its number, and try again.")
  }

  // Nobody else could ever release it.
  if not access.can_sign_in(tx, reporter_id) {
    fail calls.invalid("Choose someone who can sign in.")
  }

  today = station_clock.day_at(tx.now, zone)
  used_cards.hold(edit db, number, reporter_id, today)
  keeper = account.name_of(db, tx.user_id)
  text = "{keeper} has held card {number} for you. It's safe in envelope {db.last_envelope} until you say that its audio is copied."
  letters.post(edit tx, reporter_id, "Card {number} is held for you", text)
}

// For a card that was taken back while it was in the wiping tray. An earlier release may also have
// left it on record as carried.
export mutation mark_moved(_: Staff, edit db: State, envelope: Int) {
  (number, held) = access.held_and_not_lost(db, envelope)
  if not held.is_unmoved {
    fail calls.invalid("Card {number} is already in envelope {envelope}.")
  }

  db.move_card(number, :held(Envelope { ..held, is_unmoved: false, carry: none }))
}

// This is all that a keeper can do to get a held card back.
export mutation ask_for(_: Staff, edit db: State, edit tx: Tx, zone: ServerZone, envelope: Int) {
  (number, held) = access.held_and_not_lost(db, envelope)
  today = station_clock.day_at(tx.now, zone)
  if held.asked_on == today { fail calls.invalid("They've already been asked today.") }
  db.move_card(number, :held(Envelope { ..held, asked_on: today }))

  text = """
    The cupboard could use card {number} again. It's in envelope {envelope}.

    When you've copied the audio, please say so on your Today screen. Nobody will wipe it until then.
    """
  letters.post(edit tx, held.reporter_id, "Could you copy card {number}?", text)
}

// For something that was left without a word. The keeper can't answer for the reporter, so a card
// that's in it is always held. `reporter_id` and `card` are what the keeper was asked about, since
// a loan keeps its id when it's passed on or its card is swapped.
export mutation check_in(
  _: Staff,
  edit db: State,
  edit tx: Tx,
  zone: ServerZone,
  id: Text,
  reporter_id: Text,
  card: Int?,
) {
  claim if succeeds { old db.bookings.row(id)?.reporter_id == reporter_id }
  claim db.leaves_bookings_to_come(old db, station_clock.slot_at(old tx.now, zone))

  // The keeper only takes out the card that they were told of.
  claim every number: Int {
    card == number or db.cards.row(number) == (old db).cards.row(number)
  }

  loan = access.booking_to_end(db, tx, id)
  if not loan.is_out() { fail calls.invalid("That hasn't been picked up.") }
  (keeper, name) = (account.name_of(db, tx.user_id), access.item_of(db, loan).name)
  if loan.reporter_id != reporter_id or db.card_number_in(loan.item_id) != card {
    fail calls.invalid("{name} has changed hands, or its card has changed. Look at it again.")
  }

  var news = "{keeper} has checked {name} in for you."
  if db.card_in(loan.item_id) is some((number, Card { place: :lent(lent), .. })) {
    today = station_clock.day_at(tx.now, zone)
    used_cards.hold(edit db, number, lent.reporter_id, today)
    news += " Card {number} is safe in envelope {db.last_envelope} until you say that its audio is copied."
  }

  loans.end(edit db, id, loan, station_clock.slot_at(tx.now, zone))
  if loan.reporter_id != tx.user_id {
    letters.post(edit tx, loan.reporter_id, "Your loan is checked in", news)
  }
}
