// The record of who had what, and of who said that a card could be wiped. Its entries are worked
// out from each change, so no mutation can leave one out.
import fields
import server/backend { ServerZone, Staff, Tx }
import ./account
import ./rows/booking { Booking }
import ./rows/card { Card }
import ./rows/entry { Entry }
import ./state { State }
import ./whereabouts

const lines_shown = 2_000

pub data Line { id: Text, when: Text, who: Text, thing: Text, action: Text }

pub Line is fields.Fields

// `lines` are the newest, and `total` counts the older ones too.
pub data Logbook { lines: List<Line>, total: Int }

export query latest(_: Staff, db: State, zone: ServerZone) -> Logbook {
  lines = db.log.all().reversed().limit(lines_shown).map(row => {
    Entry { at, who, thing, action } = row.value()
    Line { id: row.key(), when: zone.format("%-d %b %Y, %H:%M", at), who, thing, action }
  })

  Logbook { lines, total: db.log.size() }
}

pub fn entries_for(before: State, after: State, tx: Tx) -> List<Entry> {
  (at, who) = (tx.now, account.name_of(after, tx.user_id))
  var entries = List<Entry>()
  _ = after.bookings.all_changes(before.bookings, (_, was, now) => {
    if was is some(earlier) and loan_action(before, earlier, now, tx.user_id) is some(action) {
      entries.push(Entry { at, who, thing: item_name(before, earlier.item_id), action })
    }

    true
  })

  _ = after.cards.all_changes(before.cards, (number, was, now) => {
    if card_action(after, was, now, tx.user_id) is some(action) {
      entries.push(Entry { at, who, thing: "Card {number}", action })
    }

    true
  })

  entries
}

fn item_name(db: State, id: Str) -> Text { db.items.get(id)?.name else "" }

// Returns none unless the item has changed hands.
fn loan_action(db: State, was: Booking, now: Booking?, user_id: Str) -> Text? {
  reporter = account.name_of(db, was.reporter_id)
  match (was.is_out(), now) {
    (false, some(loan)) if loan.is_out() => "Picked it up"
    (true, some(loan)) if loan.reporter_id != was.reporter_id => "Took it over from {reporter}"
    (true, none) => if was.reporter_id == user_id {
      "Returned it"
    } else {
      "Checked it in for {reporter}"
    }
    else => none
  }
}

// Returns none for a spare that has only been offered.
fn card_action(db: State, was: Card?, now: Card?, user_id: Str) -> Text? {
  if now is some(saved) and saved.is_lost() and was?.lost_on is none {
    return "Reported it lost, last {whereabouts.in_words(db, saved)}"
  }

  if now is some(saved) and not saved.is_lost() and was?.lost_on is not none {
    return "Said that it turned up, and put it {whereabouts.in_words(db, saved)}"
  }

  match (was?.place, now?.place) {
    (_, none) => "Removed it from the stock"
    (none, _) => "Added it to the stock"
    (some(:wiping(_)), some(:in_box)) => "Wiped it"
    (some(:signed_out(_)), some(:in_box)) => "Handed it in unused"
    (some(:signed_out(spare)), some(:held(envelope))) =>
      "{brought_in(db, spare.reporter_id, user_id)}, and sealed it in envelope {envelope.number}"
    (_, some(:in_box)) => "Put it back in the box"
    (_, some(:loaded(recorder_id))) => "Put it in {item_name(db, recorder_id)}"
    (some(:signed_out(spare)), some(:signed_out(_))) if spare.reporter_id == user_id => none
    (some(:signed_out(spare)), some(:signed_out(_))) =>
      "Took it over from {account.name_of(db, spare.reporter_id)}, as a spare"
    (some(:signed_out(spare)), some(:lent(loan))) if spare.reporter_id != user_id => "Took it over from {account.name_of(db, spare.reporter_id)}, in {item_name(db, loan.recorder_id)}"
    (_, some(:signed_out(_))) => "Signed it out as a spare"
    (_, some(:lent(loan))) => "Borrowed it, in {item_name(db, loan.recorder_id)}"
    (some(:held(earlier)), some(:held(envelope))) if earlier.is_unmoved != envelope.is_unmoved =>
      "Moved it from the wiping tray to envelope {envelope.number}"
    (some(:held(earlier)), some(:held(envelope))) if earlier.carry != envelope.carry =>
      brought_in(db, earlier.reporter_id, user_id)
    (some(:copied(earlier)), some(:copied(_))) => brought_in(db, earlier.reporter_id, user_id)
    (some(:held(_)), some(:held(envelope))) => "Asked for envelope {envelope.number}"
    (_, some(:held(envelope))) =>
      "Sealed it in envelope {envelope.number} for {account.name_of(db, envelope.reporter_id)}"
    (_, some(:copied(_))) => "Said that it can be wiped"
    (_, some(:wiping(_))) => "Marked it for wiping"
  }
}

fn brought_in(db: State, carrier_id: Str, user_id: Str) -> Text {
  if carrier_id == user_id {
    "Handed it in"
  } else {
    "Checked it in for {account.name_of(db, carrier_id)}"
  }
}
