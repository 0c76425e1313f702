// These tests break each rule on purpose. The mutations never do, so nothing else would notice if a
// rule were weakened or removed.
import time

fn recorder(name: item.ItemName) -> Item {
  Item { kind: :recorder, name, description: "", tape: :red }
}

const day = time.Date { year: 2027, month: 3, day: 1 }

fn lent_to(reporter_id: Str, recorder_id: Str = "heron") -> Place {
  :lent(card.Loan { recorder_id, reporter_id })
}

fn held_for(reporter_id: Str, number: Int = 1) -> Place {
  :held(card.Envelope { number, reporter_id, since: day, carry: none })
}

fn release_by(reporter_id: Str) -> Release {
  Release { reporter_id, since: day, envelope: none, carry: none }
}

// For card 3, which stays in its envelope.
const release_of_3 = Release { ..release_by("ann"), envelope: 1 }

fn copied_by(reporter_id: Str) -> Place { :copied(release_by(reporter_id)) }

fn spare_of(reporter_id: Str) -> Place {
  :signed_out(Spare { reporter_id, carry: Carry { since: day, serial: 1 } })
}

fn heron_for(reporter_id: Str, first: Int, last: Int) -> Booking {
  Booking {
    item_id: "heron",
    reporter_id,
    kit_id: "kit",
    span: Span { first, last },
    stage: :booked,
  }
}

fn log_entry(action: Str) -> Entry {
  Entry { at: Moment.epoch(), who: "Ann", thing: "Heron", action }
}

const offer_to_bo = Booking { ..heron_for("ann", 3, 5), item_id: "fluffy", stage: :offered("bo") }

// Ann has Heron out, and has offered Fluffy to Bo. Card 1 is clear, 2 is out with Ann, 3 is held
// for her, 4 she has copied, 5 is being wiped, and 6 is her spare.
fn sample_state() -> State {
  var sample = State { last_envelope: 2 }
  sample.items.insert("heron", recorder("Heron"))
  sample.items.insert("fluffy", Item { ..recorder("Fluffy"), kind: :microphone })
  sample.cards.insert(1, Card { place: :in_box })
  sample.cards.insert(2, Card { place: lent_to("ann") })
  sample.cards.insert(3, Card { place: held_for("ann") })
  sample.cards.insert(4, Card { place: copied_by("ann") })
  sample.cards.insert(5, Card { place: :wiping(none) })
  sample.cards.insert(6, Card { place: spare_of("ann") })
  sample.notes.insert(1, Private("ann", Note { text: "Mrs Okafor" }))
  sample.bookings.insert("anns", Booking { ..heron_for("ann", 3, 5), stage: :out })
  sample.bookings.insert("offer", offer_to_bo)
  sample.log.insert("first", log_entry("Picked it up"))
  sample
}

// Returns the rule that this edit breaks, or "" if it's allowed. Only "keeper" is a keeper.
fn broken_by(user_id: Str, make_edit: fn(edit State)) -> Text {
  broken_from(sample_state(), user_id, make_edit)
}

fn broken_from(before: State, user_id: Str, make_edit: fn(edit State)) -> Text {
  role: Role = if user_id == "keeper" { :keeper } else { :reporter }
  var after = copy before, tx = saved_state.fake_tx(user_id, Moment.epoch(), role.rank())
  make_edit(edit after)
  saved_state.run_rules(before, after, edit tx)
  if tx.broken_rule is some(rule) { "{rule.text()}" } else { "" }
}

test "only a keeper can set someone else's name" {
  expect broken_by(each("ann", "keeper"), db => db.names.put("ann", "Ann")) == ""
  expect broken_by("bo", db => db.names.put("ann", "Ann")).contains("someone else's name")
}

test "only a keeper can change the equipment" {
  id = each("heron", "wren")
  expect broken_by("keeper", db => db.items.put(id, recorder("Wren"))) == ""
  expect broken_by("ann", db => db.items.put(id, recorder("Wren"))).contains("the equipment")
  expect broken_by("ann", db => db.items.remove("heron")).contains("the equipment")
}

test "an invitation is in the name of the keeper who sent it" {
  rule = "the keeper who sent it"
  expect broken_by("keeper", db => db.inviters.put("lee", "keeper")) == ""
  expect broken_by("keeper", db => db.inviters.put("lee", "kim")).contains(rule)
  expect broken_by("ann", db => db.inviters.put("lee", "ann")).contains(rule)
}

fn moving(user_id: Str, number: Int, place: Place) -> Text {
  broken_by(user_id, db => db.cards.put(number, Card { place }))
}

test "nobody can lend, wipe, clear or remove a card that's held or out, not even its reporter" {
  (user, number) = (each("ann", "bo", "keeper", ""), each(2, 3))
  places: List<Place> = [
    :in_box,
    :loaded("wren"),
    lent_to(user, "wren"),
    :wiping(none),
    held_for("bo"),
    copied_by("bo"),
  ]
  for place in places {
    expect moving(user, number, place).contains("only its reporter")
  }

  expect broken_by(user, db => db.cards.remove(number)).contains("only its reporter")
}

test "only its reporter can say that a card is copied, or take that back" {
  expect broken_by("ann", db => db.release_card(3, release_of_3)) == ""
  (other, number) = (each("bo", "keeper", ""), each(2, 3))
  expect broken_by(other, db => db.release_card(number, release_by("ann")))
    .contains("only its reporter")
  expect moving(each("bo", "keeper"), 4, held_for("ann", 2)).contains("one step at a time")
}

test "not even its reporter's own call can release a card by writing to the table" {
  (number, rule) = (each(2, 3), "its reporter's word")
  expect moving("ann", number, copied_by("ann")).contains(rule)
  expect broken_by("ann", db => {
    _ = db.cards.update(number, used => { used.place = copied_by("ann") })
  }).contains(rule)
}

test "only a keeper wipes a card, and only one that they've marked" {
  expect moving("keeper", 4, :wiping(none)) == "" and moving("keeper", 5, :in_box) == ""
  expect moving("ann", 4, :wiping(none)).contains("one step at a time")
  expect moving("ann", 5, :in_box).contains("one step at a time")
  expect moving("keeper", 4, :in_box).contains("one step at a time")
}

test "a used card that's being carried isn't marked, and only its reporter or a keeper puts it away" {
  (user, carry) = (each("ann", "bo", "keeper"), Carry { since: day, serial: 1 })
  carried: Place = each(
    Place.held(Envelope { number: 1, reporter_id: "ann", since: day, carry }),
    :copied(Release { ..release_by("ann"), carry }),
  )
  (was, is_held) = (Card { place: carried }, carried is :held(_))
  expect not card_rules.keeps_carried_card(was, Card { place: :wiping(none) })
  for place in [held_for("ann"), copied_by("ann")] {
    expect card_rules.is_allowed_step(was, Card { place }, user, is_keeper: user == "keeper")
      == (user != "bo" and is_held == (place is :held(_)))
  }
}

test "a spare comes from the box, and nobody can wipe it, remove it or give it to another" {
  (user, rule) = (each("ann", "bo", "keeper"), "its carrier's")
  expect moving(user, 1, spare_of(user)) == ""
  expect moving(user, 1, spare_of("cy")).contains("one step at a time")
  expect moving(user, each(4, 5), spare_of(user)).contains("one step at a time")
  places: List<Place> = [
    :loaded("wren"), :wiping(none), lent_to("bo", "wren"), spare_of("bo"), held_for("bo", 3),
  ]
  for place in places { expect moving(user, 6, place).contains(rule) }
  expect broken_by(user, db => db.cards.remove(6)).contains(rule)
  expect broken_by(user, db => db.release_card(6, release_by("ann"))).contains(rule)
}

test "a spare is only cleared by its carrier, and only if her word is counted" {
  expect broken_by("ann", db => db.clear_spare(6)) == ""
  expect broken_by(each("bo", "keeper"), db => db.clear_spare(6)).contains("stays its carrier's")
  expect moving("ann", 6, :in_box).contains("its carrier's word")
}

test "a spare only goes to someone else while its carrier is offering it to them" {
  (user, owner) = (each("ann", "bo", "keeper"), each("ann", "cy"))
  loan = Booking { ..offer_to_bo, reporter_id: owner, stage: each(offer_to_bo.stage, :out) }
  is_on_offer = owner == "ann" and loan.stage is :offered(_)
  was = Card { place: spare_of("ann") }
  expect card_rules.keeps_spare_safe(was, Card { place: lent_to(user) }, user, loan)
    == (user == if is_on_offer { "bo" } else { "ann" })
  expect card_rules.keeps_spare_safe(was, Card { place: spare_of("bo") }, user, loan)
    == (is_on_offer and user == "bo")
  expect card_rules.keeps_spare_safe(was, Card { place: :in_box }, user, loan)
    == (not is_on_offer and user == "ann")

  offered = Spare {
    reporter_id: "ann",
    carry: Carry { since: day, serial: 1 },
    offered_with: "offer",
  }

  expect (moving(user, 6, :signed_out(offered)) == "") == (user == "ann")
}

test "only a clear card is lent, and only to whoever takes it" {
  expect moving("bo", each(4, 5), lent_to("bo", "wren")).contains("one step at a time")
  expect moving("bo", 1, lent_to("ann", "wren")).contains("one step at a time")
}

test "a keeper can hold any clear card for anyone, and no card that someone has released" {
  (user, reporter_id) = (each("keeper", "bo"), each("keeper", "bo"))
  place: Place = each(Place.in_box, :loaded("wren"), copied_by("ann"), :wiping(none))
  (was, now) = (Card { place }, Card { place: held_for(reporter_id) })
  expect card_rules.is_allowed_step(was, now, user, is_keeper: user == "keeper")
    == (user == "keeper" and was.is_clear())
}

test "only a keeper adds or removes a card" {
  expect moving("keeper", 9, :in_box) == "" and broken_by("keeper", db => db.cards.remove(1)) == ""
  expect moving("ann", 9, :in_box).contains("one step at a time")
  expect broken_by("ann", db => db.cards.remove(1)).contains("one step at a time")
}

fn having_lost(number: Int) -> State {
  var sample = sample_state()
  sample.lose_card(number, day)
  sample
}

test "only a keeper reports a card lost, and not one that's out in a recorder" {
  number = each(1, 3, 4, 5, 6)
  expect broken_by("keeper", db => db.lose_card(number, day)) == ""
  expect broken_by(each("ann", "bo", ""), db => db.lose_card(number, day)) != ""
  expect broken_by("keeper", db => db.lose_card(2, day)).contains("only its reporter")
  expect broken_by("keeper", db => db.cards.put(9, Card { place: :in_box, lost_on: day }))
    .contains("a lost card")
}

test "a lost card isn't lent, signed out, marked or wiped, even as it's lost or found" {
  user = each("ann", "keeper")
  (number, place): (Int, Place) = each(
    (1, lent_to(user, "wren")),
    (1, spare_of(user)),
    (1, :loaded("wren")),
    (4, :wiping(none)),
    (5, :in_box),
    (6, lent_to("ann", "wren")),
  )
  (lost, found) = (Card { place, lost_on: day }, Card { place })
  expect broken_by(user, db => db.cards.put(number, lost)) != ""
  for saved in [lost, found] {
    expect not card_rules.keeps_lost_card(having_lost(number).cards.get(number), saved, true)
    expect broken_from(having_lost(number), user, db => db.cards.put(number, saved)) != ""
  }
}

test "only a keeper finds a card, and only one that was clear goes in the box" {
  (user, number) = (each("ann", "keeper"), each(1, 3, 4, 5, 6))
  lost = having_lost(number)
  expect (broken_from(lost, user, db => db.find_card(number)) == "")
    == (user == "keeper" and number != 6)
  expect (broken_from(lost, user, db => db.cards.put(number, Card { place: :in_box })) == "")
    == (user == "keeper" and number == 1)
  expect broken_from(having_lost(6), "ann", db => db.clear_spare(6)).contains("a lost card")
}

test "a lost card can be released by its reporter, and is only removed if nothing on it is needed" {
  expect broken_from(having_lost(3), "ann", db => db.release_card(3, release_of_3)) == ""
  expect broken_by("keeper", db => db.remove_card(4)).contains("one step at a time")
  (user, number) = (each("ann", "keeper"), each(1, 3, 4, 5, 6))
  expect (broken_from(having_lost(number), user, db => db.remove_card(number)) == "")
    == (user == "keeper" and [1, 4, 5].has(number))
}

test "two bookings of one item never overlap" {
  expect broken_by("bo", db => db.bookings.put("bos", heron_for("bo", 6, 7))) == ""
  overlapping = heron_for("bo", each(0, 4, 5), each(5, 9))
  expect broken_by("bo", db => db.bookings.put("bos", overlapping)).contains("never overlap")
}

test "nobody can change another's booking, or make one in their name" {
  (user, rule) = (each("bo", "keeper"), "another's booking")
  expect broken_by(user, db => db.bookings.put("more", heron_for("ann", 6, 7))).contains(rule)
  expect broken_by(user, db => db.bookings.put("anns", heron_for("ann", 3, 4))).contains(rule)
  expect broken_by(user, db => db.bookings.put("anns", heron_for(user, 3, 5))).contains(rule)
  expect broken_by("ann", db => db.bookings.put("anns", heron_for("bo", 3, 5))).contains(rule)
  expect broken_by("bo", db => db.bookings.remove("anns")).contains(rule)
}

test "a recorder never changes hands with a used card in it" {
  rule = "never changes hands"
  expect broken_by(each("ann", "keeper"), db => db.bookings.remove("anns")).contains(rule)
  expect moving("bo", 1, lent_to("bo", "wren")).contains(rule)
  expect broken_by("ann", db => {
    db.release_card(2, release_by("ann"))
    db.bookings.remove("anns")
  }) == ""
}

test "releasing a card, taking it back or marking it leaves it where it lies" {
  rule = "doesn't move it"
  expect broken_by("ann", db => db.release_card(3, release_by("ann"))).contains(rule)
  expect moving("keeper", 4, :wiping(3)).contains(rule)

  is_unmoved = each(true, false)
  broken = broken_by("ann", db => {
    db.last_envelope = 3
    db.move_card(4, :held(Envelope {
      number: 3,
      reporter_id: "ann",
      since: day,
      carry: none,
      is_unmoved,
    }))
  })

  expect if is_unmoved { broken == "" } else { broken.contains(rule) }
}

test "no envelope number is used twice" {
  expect moving("ann", 2, held_for("ann", each(2, 3))).contains("used twice")
  expect broken_by("keeper", db => db.last_envelope = 1).contains("used twice")
  expect broken_by("ann", db => {
    db.last_envelope = 3
    db.cards.put(2, Card { place: held_for("ann", 3) })
  }) == ""
}

fn note_by(owner: Str) -> Private<Note> { Private(owner, Note { text: "A bus driver" }) }

test "only its reporter can write a note, though a keeper can remove it" {
  rule = "can write a note"
  expect broken_by("ann", db => db.notes.put(1, note_by("ann"))) == ""
  expect broken_by("keeper", db => db.notes.remove(1)) == ""
  user = each("bo", "keeper")
  expect broken_by(user, db => db.notes.put(1, note_by(user))).contains(rule)
  expect broken_by(user, db => db.notes.put(2, note_by("ann"))).contains(rule)
  expect broken_by("bo", db => db.notes.remove(1)).contains(rule)
}

test "a note only goes on an envelope that's held for its writer" {
  rule = "held for its writer"
  expect broken_by("ann", db => db.notes.put(2, note_by("ann"))).contains(rule)
  expect broken_by("keeper", db => {
    db.last_envelope = 3
    db.cards.put(2, Card { place: held_for("ann", 3) })
    db.notes.put(3, note_by("keeper"))
  }).contains(rule)
}

test "someone who is offered a loan can only take it or decline it" {
  (rule, declined) = ("another's booking", Booking { ..offer_to_bo, stage: :out })
  expect broken_by("bo", db => db.bookings.put("offer", declined)) == ""
  expect broken_by("bo", db => db.bookings.put("offer", Booking { ..declined, reporter_id: "bo" }))
    == ""
  expect broken_by("bo", db => db.bookings.remove("offer")).contains(rule)
  redirected = Booking { ..offer_to_bo, stage: :offered("cy") }
  expect broken_by("bo", db => db.bookings.put("offer", redirected)).contains(rule)
  by_cy = Booking { ..declined, reporter_id: each("ann", "cy") }
  expect broken_by("cy", db => db.bookings.put("offer", by_cy)).contains(rule)
}

test "whoever takes a loan over can only remove the giver's booking if it has begun by then" {
  (rule, next) = ("another's booking", Booking { ..heron_for("ann", 6, 7), item_id: "fluffy" })
  (first, owner) = (each(5, 6), each("ann", "cy"))
  taken = Booking { ..offer_to_bo.taken_by("bo", first), span: Span { first, last: 7 } }
  expect booking_rules.goes_with_loan(
    Booking { ..next, reporter_id: owner },
    offer_to_bo,
    taken,
    "bo",
  ) == (first == 6 and owner == "ann")
  expect broken_by("bo", db => {
    db.bookings.put("offer", taken)
    db.bookings.remove("anns")
  }).contains(rule)
}

test "the morning's job can only remove a booking that lapsed before yesterday" {
  (day_3, lapsed) = (Moment.epoch() + 24h * 3, heron_for("ann", 3, 5))
  expect booking_rules.is_allowed_change(lapsed, none, "", false, day_3)
  expect not booking_rules.is_allowed_change(lapsed, none, "", false, day_3 - 1s)
  expect not booking_rules.is_allowed_change(
    Booking { ..lapsed, stage: :out },
    none,
    "",
    false,
    day_3,
  )
}

test "the logbook is never rewritten" {
  expect broken_by("keeper", db => db.log.put("first", log_entry("Lost it"))).contains("rewritten")
  expect broken_by("keeper", db => db.log.remove("first")).contains("rewritten")
  expect broken_by("ann", db => db.log.put("second", log_entry("Returned it"))) == ""
}

test "an item that's booked or has a card in it is in the catalog" {
  expect broken_by("keeper", db => db.items.remove(each("heron", "fluffy")))
    .contains("in the catalog")
  unknown = Booking { ..heron_for("bo", 9, 9), item_id: "dodo" }
  expect broken_by("bo", db => db.bookings.put("bos", unknown)).contains("in the catalog")
}

test "the store has no room for a second holder of an item, or a second card in one place" {
  db = sample_state()
  expect db.bookings.has_conflict("bos", Booking { ..heron_for("bo", 9, 9), stage: :out })
  expect not db.bookings.has_conflict("bos", heron_for("bo", 9, 9))
  expect db.cards.has_conflict(1, Card { place: :loaded("heron") })
  expect db.cards.has_conflict(1, Card { place: held_for("bo") })
}
