// Bookings go by parts of a day, which are easier to choose on a phone than hours and minutes. All
// of these are by the station's clock.
import time { Date }

pub table Part | label: Str  | ends: Str {
  morning      | "Morning"   | "noon"
  afternoon    | "Afternoon" | "6 pm"
  evening      | "Evening"   | "midnight"
}

// One part of one day, counted from the morning of 1970-01-01. The range is that of a Date.
pub type Slot = Int where -719_528 * 3 <= it <= 2_932_896 * 3 + 2

pub const longest_booking_days = 14
pub const furthest_booking_days = 180

pub fn slot(day: Date, part: Part) -> Slot { day.day_number() * 3 + Int(part) }

pub fn day_of(at: Slot) -> Date { Date.from_day_number(at.floor_div(3)) }

pub fn part_of(at: Slot) -> Part { Part.all[at.floor_mod(3)] }

// How many midnights there are between the two, which is negative if `to` is on an earlier day.
pub fn days_between(from: Slot, to: Slot) -> Int { to.floor_div(3) - from.floor_div(3) }

pub table part_at(hour: time.Hour) -> Part {
  0..=11  => :morning
  12..=17 => :afternoon
  else    => :evening
}

// Both ends are included.
pub data Span { first: Slot, last: Slot } where first <= last, "It can't end before it starts."

pub fn Span.has(self, at: Slot) -> Bool { @first <= at <= @last }

pub fn Span.overlaps(self, other: Span) -> Bool {
  // The rule against double bookings rests on this, so it's checked against what overlapping means.
  claim result == any at: Slot { @first <= at <= @last and other.first <= at <= other.last }

  @has(max(@first, other.first)) and other.has(max(@first, other.first))
}

// Stretches this over those of `later` that follow on from it without a gap. They're in order.
pub fn Span.joined_with(self, later: [Span]) -> Span {
  claim result.first == @first and result.last >= @last
  claim every at in @last + 1..=result.last { later.any(other => other.has(at)) }

  var last = @last
  for other in later {
    if other.first <= last + 1 { last = max(last, other.last) }
  }

  Span { first: @first, last }
}

// What's left of this once `others` are cut out of it. Those are in order.
pub fn Span.without(self, others: [Span]) -> List<Span> {
  var left = List<Span>(), from: Int = @first
  for other in others {
    if not other.overlaps(self) { continue }
    if from < other.first { left.push(Span { first: from, last: other.first - 1 }) }
    from = other.last + 1
  }

  if from <= @last { left.push(Span { first: from, last: @last }) }
  left
}

// Equipment can be picked up from the day before its booking starts.
pub fn is_near(span: Span, now: Slot) -> Bool { days_between(now, span.first) <= 1 }

// Returns why a new booking can't have this span, or none if it can.
pub fn booking_refusal(span: Span, now: Slot) -> Text? {
  if span.first < now { return "That time has already passed." }
  if days_between(now, span.first) > furthest_booking_days {
    return "You can book up to {furthest_booking_days} days ahead."
  }

  if days_between(span.first, span.last) >= longest_booking_days {
    return "A booking can last at most {longest_booking_days} days."
  }

  none
}
