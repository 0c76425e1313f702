// What the server saves, and the rules that every change has to follow. The rows' types are in
// rows/, and access.stet says who may see and do what.
part card_moves, lookups

import time
import server/members
import server/private_rows { Private }
import server/saved_state
import server/store
import /share/slots { Slot, Span }
import ./logbook
import ./roles { Role }
import ./rows/booking { Booking, BookingIndexes }
import ./rows/card { Card, CardIndexes, Carry, Envelope, Loan, Place, Release, Spare }
import ./rows/entry { Entry }
import ./rows/invitation { EndedInvitation }
import ./rows/item { Item }
import ./rows/note { Note }
import ./rows/releases { Releases }
import ./rules/booking_rules
import ./rules/card_rules
import ./whereabouts

// A form shows the message that follows each `where`.
pub type UserName = Text
  where not it.is_blank() and it.char_count() <= 100, "Enter a name of up to 100 characters."

pub type State {
  // By user id. Show these to others, and not email addresses.
  pub names: store.Table<Text, UserName> = store.Table(),
  pub items: store.Table<Text, Item> = store.Table(),  // by id

  // Both are by the id of whoever was invited. An inviter is the keeper who last did that.
  pub inviters: store.Table<Text, Text> = store.Table(),
  pub ended_invitations: store.Table<Text, EndedInvitation> = store.Table(),

  // By number. card_moves.stet has the ways to change one.
  pub readonly cards: store.Table<Int, Card, store.InMemory, CardIndexes> = store.Table(),
  releases: Releases = Releases(),
  last_carry: Int = 0,                                         // the serial of the newest one
  pub last_envelope: Int = 0,                                  // the number of the newest one
  pub notes: store.Table<Int, Private<Note>> = store.Table(),  // by envelope

  // By card number. A row outlasts its card, so that a replacement isn't taken for the old one.
  pub readonly move_counts: store.Table<Int, Int> = store.Table(),

  // By id. These are only the ones that are still to come or are out, so there are never many.
  pub bookings: store.Table<Text, Booking, store.InMemory, BookingIndexes> = store.Table(),
  pub log: store.Table<Text, Entry> = store.Table(),  // in order of time
}

pub State is store.Tables

pub const database = saved_state.Database<State>.new()

// Users sign in with an email address that they've shown is theirs. Their session is in a cookie.
pub const store_options: saved_state.Options = saved_state.Options {
  members: members.Options {
    token_transport: :cookie,
    names: :confirmed_emails,
    top_role: Role.keeper.rank(),  // so that a keeper who leaves can be removed by another
  },
}

pub State is saved_state.Stored {
  keeps_members = true
  keeps_jobs = true
  staff_role = Role.keeper.rank()

  fn add_to_change(before: State, edit after: State, edit tx: saved_state.Tx) {
    // So what a mutation claims about the other tables is still true of what's saved.
    claim identical(after, State { ..old after, log: after.log, move_counts: after.move_counts })

    for number in whereabouts.moved_by(before, after) {
      after.move_counts.put(number, (after.move_counts.get(number) else 0) + 1)
    }

    for made in logbook.entries_for(before, after, tx) { after.log.insert(tx.new_id(), made) }
  }

  // This runs after every change, whichever mutation, job or sign-up made it. If a rule is broken,
  // nothing is saved. Each `proved require` shows that no mutation or job can break its rule.
  fn rules(before: State, after: State, edit tx: saved_state.Tx) {
    State {
      names,
      items,
      inviters,
      ended_invitations: _,
      cards,
      releases,
      last_carry: _,
      last_envelope: _,
      notes,
      move_counts: _,
      bookings,
      log,
    } = after

    is_keeper = tx.role >= Role.keeper.rank()

    only_own_name = names.all_changes(before.names, (member_id, _, _) => member_id == tx.user_id)
    kept_names =
      tx.keeps_rule("only a keeper can set someone else's name", only_own_name or is_keeper)
    proved require kept_names

    same_items = items.all_changes(before.items, (_, _, _) => false)
    kept_stock = tx.keeps_rule("only a keeper can change the equipment", same_items or is_keeper)
    proved require kept_stock

    only_own_invitations = inviters.all_changes(before.inviters, (_, _, keeper_id) => {
      is_keeper and (keeper_id is none or keeper_id == tx.user_id)
    })

    kept_inviters =
      tx.keeps_rule("an invitation is in the name of the keeper who sent it", only_own_invitations)
    proved require kept_inviters

    audio_is_safe = cards.all_changes(before.cards, (_, was, now) => {
      card_rules.keeps_audio_safe(was, now, tx.user_id)
    })

    kept_audio = tx.keeps_rule("only its reporter can release a card", audio_is_safe)
    proved require kept_audio

    none_released =
      cards.all_changes(before.cards, (_, was, now) => not card_rules.is_release(was, now))
    kept_word = tx.keeps_rule(
      "a card is only released on its reporter's word",
      none_released or releases.count > before.releases.count,
    )
    proved require kept_word

    none_marked_away =
      cards.all_changes(before.cards, (_, was, now) => card_rules.keeps_carried_card(was, now))
    kept_carried = tx.keeps_rule("a card that's being carried isn't wiped", none_marked_away)
    proved require kept_carried

    spares_are_safe = cards.all_changes(
      before.cards,
      (_, was, now) => card_rules.keeps_spare_safe(was, now, tx.user_id, offered_with(before, was)),
    )
    kept_spares = tx.keeps_rule("a spare stays its carrier's", spares_are_safe)
    proved require kept_spares

    none_cleared =
      cards.all_changes(before.cards, (_, was, now) => not card_rules.clears_spare(was, now))
    kept_spare_word = tx.keeps_rule(
      "a spare is only cleared on its carrier's word",
      none_cleared or releases.unused_spares > before.releases.unused_spares,
    )
    proved require kept_spare_word

    cards_in_order = cards.all_changes(before.cards, (_, was, now) => {
      card_rules.is_allowed_step(was, now, tx.user_id, is_keeper)
    })

    kept_card_steps = tx.keeps_rule("a card goes round one step at a time", cards_in_order)
    proved require kept_card_steps

    lost_cards_stay = cards.all_changes(before.cards, (_, was, now) => {
      card_rules.keeps_lost_card(was, now, is_keeper)
    })

    kept_lost = tx.keeps_rule("a lost card is out of use until a keeper finds it", lost_cards_stay)
    proved require kept_lost

    none_moved = cards.all_changes(before.cards, (_, was, now) => whereabouts.stays_put(was, now))
    kept_spots = tx.keeps_rule("what's said about a card doesn't move it", none_moved)
    proved require kept_spots

    kept_envelopes =
      tx.keeps_rule("no envelope number is used twice", envelopes_are_new(before, after))
    proved require kept_envelopes

    only_own_notes = notes.all_changes(before.notes, (_, was, now) => {
      is_allowed_note_change(was?.owner, now?.owner, tx.user_id, is_keeper)
    })

    tx.guard_rule("only its reporter can write a note", only_own_notes)

    kept_note_places = tx.keeps_rule(
      "a note goes on an envelope that's held for its writer",
      notes_are_on_own_envelopes(before, after, tx.user_id),
    )
    proved require kept_note_places

    only_own_bookings = bookings.all_changes(before.bookings, (_, was, now) => {
      booking_rules.is_allowed_change(was, now, tx.user_id, is_keeper, tx.now)
        or (now is none and was is some(gone) and went_with_loan(before, after, gone, tx.user_id))
    })

    kept_bookings = tx.keeps_rule("nobody can change another's booking", only_own_bookings)
    proved require kept_bookings

    kept_log =
      tx.keeps_rule("the logbook is never rewritten", log.all_old_rows(before.log, _ => false))
    proved require kept_log
  }

  // These hold for all of the rows, and a new release tests them on the rows that it starts with.
  fn invariants(before: State, after: State, edit checks: saved_state.Checks) {
    kept_apart =
      checks.keeps_rule("two bookings of one item never overlap", none_overlap(before, after))
    proved require kept_apart

    checks.guard_rule(
      "an item that's booked or has a card in it is in the catalog",
      items_exist(before, after),
    )
    checks.guard_rule(
      "a recorder never changes hands with a used card in it",
      cards_match_loans(before, after),
    )
  }
}

fn offered_with(db: State, stocked: Card?) -> Booking? {
  some(:signed_out(spare)) = stocked?.place else return none
  db.bookings.get(try spare.offered_with)
}

fn envelopes_are_new(before: State, after: State) -> Bool {
  if after.last_envelope < before.last_envelope { return false }
  after.cards.all_changes(before.cards, (_, was, now) => {
    number = now?.envelope() else return true
    was?.envelope() == number or before.last_envelope < number <= after.last_envelope
  })
}

// A keeper removes a note along with its envelope, but can't write one.
fn is_allowed_note_change(
  old_owner: Text?,
  new_owner: Text?,
  user_id: Str,
  is_keeper: Bool,
) -> Bool {
  if new_owner is none { return is_keeper or old_owner == user_id }
  new_owner == user_id and (old_owner is none or old_owner == user_id)
}

// Otherwise anyone could write the first note on another's envelope, and its reporter never could.
fn notes_are_on_own_envelopes(before: State, after: State, user_id: Str) -> Bool {
  after.notes.all_changes(before.notes, (envelope, _, now) => {
    written = now else return true
    after.cards.find(it => it.envelope, envelope) is some((_, Card { place: :held(held), .. }))
      and held.reporter_id == user_id
      and written.owner == user_id
  })
}

fn went_with_loan(before: State, after: State, gone: Booking, user_id: Str) -> Bool {
  (id, offer) = before.loan_of(gone.item_id) else return false
  taken = after.bookings.get(id) else return false
  booking_rules.goes_with_loan(gone, offer, taken, user_id)
}

fn none_overlap(before: State, after: State) -> Bool {
  after.bookings.all_changes(before.bookings, (id, was, now) => {
    saved = now else return true
    if was?.item_id == saved.item_id and was?.span == saved.span { return true }
    after.find_clash(id, saved.item_id, saved.span) is none
  })
}

fn items_exist(before: State, after: State) -> Bool {
  State { items, bookings, .. } = after
  only_items_are_booked =
    bookings.all_new_values(before.bookings, it => it.item_id, id => items.has(id))
  only_idle_items_go = items.all_changes(before.items, (id, _, now) => {
    now is not none or (bookings.count_by(it => it.item, id) == 0 and after.card_in(id) is none)
  })

  only_items_are_booked and only_idle_items_go
}

// This takes two tests, since it can be broken by moving a recorder or by moving a card.
fn cards_match_loans(before: State, after: State) -> Bool {
  recorders_match = after.bookings.all_changes(before.bookings, (_, was, now) => {
    after.has_matching_card(was?.item_id) and after.has_matching_card(now?.item_id)
  })

  cards_match = after.cards.all_changes(
    before.cards,
    (_, _, now) => after.has_matching_card(now?.recorder_id()),
  )
  recorders_match and cards_match
}

// Whether a recorder's card is lent to just whoever has the recorder.
fn State.has_matching_card(self, recorder_id: Text?) -> Bool {
  id = recorder_id else return true
  (_, inside) = @card_in(id) else return true
  inside.reporter_id() == @loan_of(id).map(((_, loan)) => loan.reporter_id)
}
