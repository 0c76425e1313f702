// Three people do things at random, many of them mistakes. A plain record of what's on each card is
// kept beside the server, from what they've said and done, and checks every answer that it gives.
import calls { ExportCall, Seen }
import random
import server/scenarios { TestClient, checkpoint, move_clock, stored_rows }
import ./bookings
import ./card_box
import ./carrying
import ./catalog
import ./cupboard
import ./extensions
import ./handovers
import ./lost_cards
import ./main { play }
import ./people { invited }
import ./pick_up
import ./returns
import ./rows/note { NoteText }
import ./spares
import ./station { copied, monday_morning, only_copy, span, stocked }
import ./stock
import ./today
import ./used_cards { CardAnswer }
import ./whereabouts { placed }

const names: [Str; 3] = ["di", "ann", "bo"]

type Contents = nothing | spare_of(Int) | only_copy_of(Int) | copied_by(Int) | being_wiped | lost

data Offer { loan_id: Text, to: Int }

type Station {
  people: List<(TestClient, Text)>,  // with their ids. The first is a keeper.
  cards: List<Contents> = List.filled(7, Contents.nothing),  // by number
  carriers: List<Int?> = List.filled(7, none),  // who has each in their pocket
  offers: List<Offer?> = List.filled(7, none),  // for each spare that's being passed on
  lost_with: List<Contents> = List.filled(7, Contents.nothing),  // what's on each that's lost
  dice: random.Rng,
  steps_done: Set<Text> = Set(),
}

// Returns whether the call was accepted. A refusal has to be in words, and never a broken rule.
fn Station.tries(edit self, who: Int, step: Str, call: ExportCall<()>) -> Bool {
  @people[who].0.send(call) catch e {
    expect e.kind is :invalid | :forbidden | :not_found
    return false
  }

  @steps_done.add(step)
  true
}

fn Station.any_card(edit self) -> Int { 1 + @dice.below(6) }

fn Station.any_of<T: Copy + Owned>(edit self, choices: [T]) -> T? {
  if choices.is_empty() { none } else { choices[@dice.below(choices.size)] }
}

fn Station.cards_that_are(self, wanted: Contents) -> List<Int> {
  [1, 2, 3, 4, 5, 6].filter(number => @cards[number] == wanted)
}

// Most of these suit the step. Otherwise the cards pile up in envelopes, and there are few loans.
fn Station.card_likely_to(edit self, suit: fn(Contents) -> Bool) -> Int {
  if @dice.below(3) == 0 { return @any_card() }
  @any_of([1, 2, 3, 4, 5, 6].filter(number => suit(@cards[number]))) else @any_card()
}

fn Station.likely_card(edit self) -> Int { @card_likely_to(it => it is :nothing | :spare_of(_)) }

fn Station.maybe_one(edit self, choices: [Int]) -> List<Int> {
  if @dice.below(5) > 0 and @any_of(choices) is some(number) { [number] } else { [] }
}

fn note_by(who: Int) -> NoteText { "Interviewee of {who}" }

fn Station.is_usable_spare(self, who: Int, number: Int) -> Bool {
  @cards[number] == :spare_of(who) and @offers[number] is none
}

fn Station.lent(edit self, who: Int, number: Int) {
  expect @cards[number] is :nothing or @is_usable_spare(who, number)
  @cards[number] = :only_copy_of(who)
  @carriers[number] = none
}

fn Station.signed_out(edit self, who: Int, numbers: [Int]) {
  for number in numbers {
    expect @cards[number] is :nothing
    @cards[number] = :spare_of(who)
    @carriers[number] = who
    expect @cards_that_are(:spare_of(who)).size <= 3
  }
}

fn Station.end_offers(edit self, loan_ids: [Text]) {
  for edit offer in @offers {
    if offer is some(it) and loan_ids.has(it.loan_id) { offer = none }
  }
}

fn Station.answered(edit self, who: Int, answer: CardAnswer?, is_carried: Bool) {
  said = answer else return
  expect @cards[said.number] == :only_copy_of(who)
  if not said.is_only_copy { @cards[said.number] = :copied_by(who) }
  if is_carried { @carriers[said.number] = who }
}

fn Station.book(edit self, who: Int) {
  shelves = @people[who].0.send(Server.catalog.list())
  first = shelves.now - monday_morning + @dice.below(2)
  (recorder, microphone) = (@dice.below(3), 3 + @dice.below(3))
  ids = (copy shelves.listings[recorder].gear.id, copy shelves.listings[microphone].gear.id)
  _ = @tries(who, "book", Server.bookings.book(span(first, first + @dice.below(2)), ids.0, ids.1))
}

fn Station.pick_up(edit self, who: Int, mine: today.Today) {
  kit = @any_of(mine.booked) else return
  (ids, number) = (kit.pieces.map(it => it.id), @likely_card())
  taken: List<Int> = if @dice.below(3) == 0 { [@likely_card()] } else { [] }
  if @tries(
    who,
    "pick up",
    Server.pick_up.take_kit(ids, number, Seen.of(kit.pieces[0].card), taken),
  ) {
    if kit.pieces[0].gear.kind is :recorder { @lent(who, number) }
    @signed_out(who, taken)
  }
}

fn Station.sign_out(edit self, who: Int, mine: today.Today) {
  number = @likely_card()
  is_accepted = @tries(who, "sign out", Server.spares.sign_out([number]))
  expect is_accepted
    == (@cards[number] is :nothing
      and @cards_that_are(:spare_of(who)).size < 3
      and mine.out.any(kit => kit.pieces[0].gear.kind is :recorder))
  if is_accepted { @signed_out(who, [number]) }
}

fn Station.answer_offer(edit self, who: Int, mine: today.Today) {
  kit = @any_of(mine.offers) else return
  (ids, number) = (kit.pieces.map(it => it.id), @likely_card())
  offered = [1, 2, 3, 4, 5, 6].filter(it => @offers[it] == Offer { loan_id: ids[0], to: who })
  expect kit.pieces[0].spares == offered
  if @dice.below(6) == 0 {
    expect @tries(who, "decline", Server.handovers.call_off(ids))
    @end_offers(ids)
    return
  }

  if not @tries(
    who,
    "take over",
    Server.handovers.take_over(ids, number, kit.span.last, Seen.of(offered)),
  ) {
    return
  }

  @end_offers(ids)
  for passed in offered {
    @cards[passed] = :spare_of(who)
    @carriers[passed] = who
    @steps_done.add("pass a spare on")
  }

  if kit.pieces[0].gear.kind is :recorder { @lent(who, number) }
}

fn Station.use_loan(edit self, who: Int, mine: today.Today) {
  kit = @any_of(mine.out) else return
  (ids, is_only_copy) = (kit.pieces.map(it => it.id), @dice.below(2) == 0)
  answer = kit.pieces[0].card.map(number => if is_only_copy {
    only_copy(number, note_by(who))
  } else {
    copied(number)
  })

  // Someone with a spare is likelier to pass the kit on, or few spares would change hands.
  is_eager = not @cards_that_are(:spare_of(who)).is_empty() and @dice.below(2) == 0
  choice = if is_eager { 1 } else { @dice.below(8) }
  match choice {
    0 => {
      expect @tries(who, "return", Server.returns.give_back(ids, answer))
      @answered(who, answer, is_carried: false)
      @end_offers(ids)
    }
    1 | 2 => {
      (to, going) = (@dice.below(3), @maybe_one(@cards_that_are(:spare_of(who))))
      if @tries(who, "offer", Server.handovers.offer(ids, @people[to].1, answer, going)) {
        @answered(who, answer, is_carried: true)
        @end_offers(ids)
        for number in going {
          expect @is_usable_spare(who, number)
          @offers[number] = Offer { loan_id: ids[0], to }
        }
      }
    }
    3 => _ = @tries(who, "extend", Server.extensions.keep_until(ids, kit.span.last + 1))
    4 => if @tries(
      0,
      "check in",
      Server.cupboard.check_in(ids[0], kit.reporter_id, kit.pieces[0].card),
    ) {
      @end_offers(ids[..1])
    }
    5 | 6 => if answer is some(said) {
      expect @tries(who, "swap", Server.returns.take_card_out(ids[0], said))
      @answered(who, said, is_carried: true)
    }
    else => {
      number = @likely_card()
      putting = Server.card_box.put_in_loan(kit.pieces[0].gear.id, number)
      if @tries(who, "put in", putting) { @lent(who, number) }
    }
  }
}

// Anyone tries these on any card, whether or not it's theirs.
fn Station.release(edit self, who: Int) {
  number = @card_likely_to(it => it == :only_copy_of(who))
  seen = @people[0].0.send(Server.used_cards.one(number)) catch _ { return }
  is_lost = @cards[number] is :lost
  var contents = if is_lost { @lost_with[number] } else { @cards[number] }
  if seen.is_held and seen.envelope is some(envelope) {
    is_accepted = @tries(who, "confirm", Server.used_cards.confirm_copied(envelope))
    expect is_accepted == (contents == :only_copy_of(who))
    if is_accepted { contents = :copied_by(who) }
  } else {
    is_accepted = @tries(who, "hold again", Server.used_cards.hold_after_all(number))
    expect is_accepted == (contents == :copied_by(who))
    if is_accepted { contents = :only_copy_of(who) }
  }

  if is_lost { @lost_with[number] = contents } else { @cards[number] = contents }
}

fn Station.hold(edit self, who: Int) {
  number = @any_card()
  listed = @people[0].0.send(Server.card_box.clear_cards()).first_where(it => it.number == number)
  shown = listed else card_box.ClearCard { number, recorder: none }
  is_accepted = @tries(0, "hold", Server.cupboard.hold_for(shown, @people[who].1))
  expect is_accepted == (@cards[number] is :nothing)
  if is_accepted { @cards[number] = :only_copy_of(who) }
}

fn Station.bring_in(edit self, who: Int) {
  shown = @any_of(@people[0].0.send(Server.cupboard.overview()).carried) else return
  (number, seen) = (shown.number, Seen.of(shown.sighting))
  if copy @cards[number] is :spare_of(carrier) {
    if @dice.below(4) == 0 {
      expect @tries(who, "check a spare in", Server.spares.check_in(seen)) == (who == 0)
      if who != 0 { return }
      @cards[number] = :only_copy_of(carrier)
    } else {
      (was_recorded_on, is_allowed) = (@dice.below(3) == 0, @is_usable_spare(who, number))
      expect @tries(who, "hand in", Server.spares.hand_in(seen, was_recorded_on)) == is_allowed
      if not is_allowed { return }
      @cards[number] = if was_recorded_on { :only_copy_of(who) } else { :nothing }
    }
  } else {
    is_allowed = who == 0 or @carriers[number] == who
    expect @tries(who, "put away", Server.carrying.put_away(seen)) == is_allowed
    if not is_allowed { return }
  }

  @carriers[number] = none
  @offers[number] = none
}

fn Station.can_be_marked(self, number: Int) -> Bool {
  @cards[number] is :copied_by(_) and @carriers[number] is none
}

fn Station.wipe(edit self) {
  number = @card_likely_to(it => it is :copied_by(_) | :being_wiped)
  (was, can_be_marked) = (@cards[number], @can_be_marked(number))
  expect @tries(0, "wipe", Server.cupboard.mark_wiped(number)) == (was is :being_wiped)
  expect @tries(0, "mark", Server.cupboard.mark_for_wiping(number)) == can_be_marked
  if was is :being_wiped { @cards[number] = :nothing }
  if can_be_marked { @cards[number] = :being_wiped }
}

fn Station.lose(edit self, who: Int) {
  (number, keeper) = (@any_card(), copy @people[0].0)
  is_out = keeper.send(Server.cupboard.overview()).out.any(kit => kit.pieces[0].card == number)
  is_accepted = @tries(who, "lose", Server.lost_cards.report(placed(keeper, number)))
  expect is_accepted == (who == 0 and not is_out and @cards[number] is not :lost)
  if not is_accepted { return }
  @lost_with[number] = @cards[number]
  @cards[number] = :lost
  @carriers[number] = none
  @offers[number] = none
}

// A lost card turns up, or the keeper tries to give up on it.
fn Station.settle_loss(edit self) {
  number = @any_of(@cards_that_are(:lost)) else return
  contents = copy @lost_with[number]
  if @dice.below(3) == 0 {
    is_accepted = @tries(0, "give up", Server.stock.remove_card(number))
    expect is_accepted == (contents is :nothing | :copied_by(_) | :being_wiped)
    if not is_accepted { return }
    expect @tries(0, "replace", Server.stock.add_card(number))
    @cards[number] = :nothing
  } else {
    _ = lost_cards.find(@people[0].0, number)
    @steps_done.add("find")
    @cards[number] = if contents is :spare_of(carrier) { :only_copy_of(carrier) } else { contents }
  }
}

fn Station.check_what_is_shown(self) {
  keeper = @people[0].0
  expect station.clear_numbers(keeper)
    == [1, 2, 3, 4, 5, 6].filter(number => @cards[number] is :nothing)

  piles = keeper.send(Server.cupboard.overview())
  expect piles.copied.map(it => it.number).sorted()
    == [1, 2, 3, 4, 5, 6].filter(number => @can_be_marked(number))
  expect piles.carried.map(it => (it.number, copy it.carrier)) == [1, 2, 3, 4, 5, 6].filter_map(
    number => @carriers[number].map(who => (number, Text(names[who])))
  )
  expect piles.carried.all(it => it.is_on_offer == (@offers[it.number] is not none))
  lost_and_held = @cards_that_are(:lost).count(number => @lost_with[number] is :only_copy_of(_))
  carried_and_free = [1, 2, 3, 4, 5, 6].count(
    number => @carriers[number] is not none and @cards[number] is :spare_of(_) | :copied_by(_)
  )
  expect piles.held.size + piles.lent_count
    == @cards.count(it => it is :only_copy_of(_)) + lost_and_held + carried_and_free

  // The totals count each card that isn't lost once.
  to_wipe = piles.copied.size + piles.marked.size
  expect piles.clear_count + piles.lent_count + to_wipe + piles.held.size - lost_and_held
    == 6 - @cards_that_are(:lost).size

  shelves = keeper.send(Server.catalog.list())
  expect shelves.supply.clear == @cards_that_are(:nothing).size
  expect shelves.supply.to_wipe == piles.copied.size + @cards_that_are(:being_wiped).size
  for listing in shelves.listings {
    if listing.card is some(number) { expect @cards[number] is not :lost }
    stretches = listing.stretches
    expect stretches.count(it => it.is_out) <= 1
    for i in 1..stretches.size { expect stretches[i - 1].span.last < stretches[i].span.first }
  }
}

test "in a busy week, nobody's audio is lent or wiped, no note leaks, and no bookings overlap"
    with scenarios {
  set_time_limit(5m)
  seed = each(1, 2, 3, 4)
  play(() => {
    (_, since) = (stocked(), checkpoint())
    var week = Station {
      people: [invited("di", :keeper), invited("ann"), invited("bo")],
      dice: random.new(seed),
    }

    for _ in 0..1500 {
      who = week.dice.below(3)
      mine = week.people[who].0.send(Server.today.mine())
      expect mine.cards.all(it => it.note == "" or it.note == note_by(who))
      expect mine.carried.map(it => it.number)
        == [1, 2, 3, 4, 5, 6].filter(it => week.carriers[it] == who)
      match week.dice.below(53) {
        0 => move_clock(5h)
        1..=3 => week.book(who)
        4..=9 => week.pick_up(who, mine)
        10..=14 => week.answer_offer(who, mine)
        15..=19 | 35..=38 => week.use_loan(who, mine)
        20..=24 => week.release(who)
        25 => week.hold(who)
        26..=28 => week.bring_in(who)
        29..=34 => week.sign_out(who, mine)
        46..=48 => week.lose(who)
        49..=52 => week.settle_loss()
        else => week.wipe()
      }

      week.check_what_is_shown()
    }

    expect since.places_reached("Interviewee").is_empty()
    expect stored_rows().all(row => row.table == "notes" or not row.value.contains("Interviewee"))

    // Otherwise a server that refused everything would pass.
    for step in [
      "pick up", "return", "swap", "take over", "check in", "hold", "confirm", "put away", "wipe",
      "sign out", "hand in", "pass a spare on", "lose", "find",
    ] {
      expect week.steps_done.has(step)
    }
  })
}
