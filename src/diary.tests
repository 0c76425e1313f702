// Two reporters use one recorder at random. A plain diary, with a line for each slot, is kept
// beside the server. It says which calls have to be accepted, and what everyone then has.
import calls { ExportCall, Seen }
import random
import server/scenarios { TestClient, move_clock }
import ./bookings
import ./catalog
import ./extensions
import ./handovers
import ./main { play }
import ./people { invited }
import ./pick_up
import ./station { booked_by, booking_call, booking_ids, copied, monday_morning, stocked }
import ./stock
import ./today
import ./used_cards { CardAnswer }
import ./returns

const reporter_names: [Str; 2] = ["ann", "bo"]

// `first` tells a booking from the one next to it.
type Line = free | booked(who: Int, first: Int) | lent

type Diary {
  keeper: TestClient,
  reporters: List<(TestClient, Text)>,  // with their ids
  lines: List<Line> = List.filled(200, Line.free),
  now: Int = 0,
  holder: Int? = none,
  is_offered: Bool = false,
  card: Int = 6,  // the last one that was lent
  steps_done: Set<Text> = Set(),
}

fn Diary.is_booked_by(self, who: Int, slot: Int) -> Bool {
  @lines[slot] is :booked(owner, _) and owner == who
}

fn Diary.loan_end(self) -> Int {
  @lines.find_last_where(it => it is :lent) else panic("not out")
}

fn Diary.due(self, who: Int) -> Int {
  var last = @loan_end()
  while @is_booked_by(who, last + 1) { last += 1 }
  last
}

fn Diary.rewrite(edit self, take from: Line, to: Line) {
  @lines = @lines.map(it => if it == from { to } else { it })
}

// A booking of the holder's that follows the loan is part of it once it has begun.
fn Diary.join_begun(edit self) {
  who = @holder else return
  while @loan_end() < @now and @is_booked_by(who, @loan_end() + 1) {
    @rewrite(@lines[@loan_end() + 1], :lent)
  }
}

// The loan starts again from now, along with any booking of the holder's that's under way.
fn Diary.restart_loan(edit self, who: Int) {
  if @is_booked_by(who, @now) { @rewrite(@lines[@now], :lent) }
  for slot in 0..@now {
    if @lines[slot] is :lent { @lines[slot] = :free }
  }

  @lines[@now] = :lent
  @holder = who
}

fn Diary.tries(edit self, who: Int, step: Str, call: ExportCall<()>, is_allowed: Bool) -> Bool {
  expect @reporters[who].0.post_call(call).status() == if is_allowed { 200 } else { 400 }
  if is_allowed { @steps_done.add(step) }
  is_allowed
}

fn Diary.mine(self, who: Int) -> today.Today { @reporters[who].0.send(Server.today.mine()) }

fn Diary.new_card(edit self) -> Int {
  @card += 1
  @keeper.send(Server.stock.add_card(@card))
  @card
}

fn Diary.pass_time(edit self) {
  move_clock(if @now % 3 == 2 { 12h } else { 6h })
  @now += 1
}

fn Diary.book(edit self, who: Int, first: Int, last: Int) {
  call = booking_call(@reporters[who].0, ["Heron"], first, last)
  if @tries(who, "book", call, @lines[first..=last].all(it => it is :free)) {
    for slot in first..=last { @lines[slot] = :booked(who, first) }
  }
}

fn Diary.cancel(edit self, who: Int) {
  kit = copy @mine(who).booked.first() else return
  _ = @tries(who, "cancel", Server.bookings.cancel([kit.pieces[0].id]), true)
  @rewrite(@lines[kit.span.first - monday_morning], :free)
}

fn Diary.pick_up(edit self, who: Int) {
  kit = copy @mine(who).booked.first() else return
  first = kit.span.first - monday_morning
  from = min(@now, first)
  is_allowed =
    @holder is none and first / 3 <= @now / 3 + 1 and @lines[from..first].all(it => it is :free)
  call = Server.pick_up.take_kit([kit.pieces[0].id], @new_card(), Seen.of(kit.pieces[0].card))
  if not @tries(who, "pick up", call, is_allowed) { return }
  @rewrite(@lines[first], :lent)
  for slot in from..first { @lines[slot] = :lent }
  @holder = who
}

// Any time that's asked for beyond a booking of their own becomes another booking.
fn Diary.extend(edit self, who: Int, last: Int) {
  is_taken = @lines[@now..=last].any(it => it is :booked(owner, _) and owner != who)
  is_allowed = last > @due(who) and not is_taken
  call = Server.extensions.keep_until(@loan_ids(who), monday_morning + last)
  if not @tries(who, "extend", call, is_allowed) { return }
  if @loan_end() < @now { @restart_loan(who) }
  var filling = Line.lent
  for slot in @now..=last {
    match copy @lines[slot] {
      :free => @lines[slot] = filling
      :booked(_, _) => filling = :booked(who, slot + 1)
      :lent => {}
    }
  }
}

fn Diary.loan_ids(self, who: Int) -> List<Text> { @mine(who).out[0].pieces.map(it => it.id) }

fn Diary.answer(self, who: Int) -> CardAnswer? {
  @mine(who).out[0].pieces[0].card.map(number => copied(number))
}

fn Diary.offer(edit self, who: Int) {
  call = Server.handovers.offer(@loan_ids(who), @reporters[1 - who].1, @answer(who))
  if @tries(who, "offer", call, not @is_booked_by(who, @now)) { @is_offered = true }
}

fn Diary.take_over(edit self, giver: Int) {
  who = 1 - giver
  kit = copy @mine(who).offers.first() else return
  call = Server.handovers.take_over([kit.pieces[0].id], @new_card(), kit.span.last, Seen.of([]))
  if not @tries(who, "take over", call, not @is_booked_by(giver, @now)) { return }
  @restart_loan(who)
  @is_offered = false
  expect kit.span.last - monday_morning == @due(who)
}

fn Diary.end_loan(edit self, who: Int, is_checked_in: Bool) {
  if is_checked_in {
    station.check_in(@keeper, "Heron")
  } else {
    _ = @tries(who, "return", Server.returns.give_back(@loan_ids(who), @answer(who)), true)
  }

  @rewrite(:lent, :free)
  (@holder, @is_offered) = (none, false)
}

fn Diary.check_what_is_shown(self) {
  var expected = List<Text>(), first = 0, cards_needed = 0
  for slot in 0..@lines.size - 1 {
    if @lines[slot] == @lines[slot + 1] { continue }
    if @lines[slot] is :lent and @holder is some(who) {
      expected.push("{reporter_names[who]} {first}-{slot} out")
    } else if @lines[slot] is :booked(who, _) and slot >= @now {
      expected.push("{reporter_names[who]} {first}-{slot}")
      if not (@holder == who and slot <= @due(who)) { cards_needed += 1 }
    }

    first = slot + 1
  }

  expect booked_by(@keeper, "Heron") == expected
  if not @is_offered {
    expect @keeper.send(Server.catalog.list()).supply.needs.size == cards_needed
  }

  if @holder is some(who) {
    expect @mine(who).out[0].span.last - monday_morning == @due(who)
  }
}

test "however a loan and a booking come to meet, everyone has what a plain diary says"
    with scenarios {
  set_time_limit(5m)
  seed = each(1..=8)
  play(() => {
    var diary = Diary { keeper: stocked(), reporters: [invited("ann"), invited("bo")] }
    var dice = random.new(seed)
    for _ in 0..300 {
      (who, soon) = (dice.below(2), diary.now + dice.below(5))
      match (dice.below(24), diary.holder) {
        (0..=4, _) => diary.pass_time()
        (5..=9, _) => diary.book(who, soon, soon + dice.below(2))
        (10, _) => diary.cancel(who)
        (11, _) | (_, none) => diary.pick_up(who)
        (12..=14, some(holder)) => diary.extend(holder, soon)
        (15..=17, some(holder)) => diary.offer(holder)
        (18..=21, some(holder)) => diary.take_over(holder)
        (_, some(holder)) => diary.end_loan(holder, is_checked_in: who == 0)
      }

      diary.join_begun()
      diary.check_what_is_shown()
    }

    expect diary.steps_done.size == 7
  })
}
