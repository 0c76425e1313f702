// How days and bookings are put into words, on the screens, in refusals and in mail.
import time { Date }
import ./slots { Slot, Span }

const weekdays: [Str; 7] = ["Mon", "Tue", "Wed", "Thu", "Fri", "Sat", "Sun"]

pub fn weekday(day: Date) -> Text { weekdays[day.weekday() - 1] }

pub fn date(day: Date) -> Text {
  "{weekday(day)} {day.day} {time.month_names[day.month - 1].first_bytes(3)}"
}

fn day_name(at: Slot, now: Slot) -> Text {
  match slots.days_between(now, at) {
    -1 => "yesterday"
    0 => "today"
    1 => "tomorrow"
    else => date(slots.day_of(at))
  }
}

// As in "this afternoon" or "Fri 5 Mar, morning".
pub fn slot(at: Slot, now: Slot) -> Text {
  part = slots.part_of(at).name
  match slots.days_between(now, at) {
    0 => "this {part}"
    -1 | 1 => "{day_name(at, now)} {part}"
    else => "{day_name(at, now)}, {part}"
  }
}

pub fn span(booked: Span, now: Slot) -> Text {
  Span { first, last } = booked
  if first == last { return slot(first, now) }
  if slots.days_between(first, last) > 0 { return "{slot(first, now)} to {slot(last, now)}" }
  if last - first == 2 { return "{day_name(first, now)}, all day" }
  "{slot(first, now)} and {slots.part_of(last).name}"
}

// When a loan that ends with `last` has to be back, as in "tomorrow by 6 pm".
pub fn due(last: Slot, now: Slot) -> Text { "{day_name(last, now)} by {slots.part_of(last).ends}" }

// For items that go out together, each with its name and when it's due.
pub fn due_back(items: [(Text, Slot)], now: Slot) -> Text {
  (_, first) = items.first() else return ""
  if items.all(((_, last)) => last == first) { return "Due back {due(first, now)}" }
  items.map(((name, last)) => "{name} is due back {due(last, now)}").join(", and ")
}

pub fn days_ago(days: Int) -> Text {
  if days <= 0 { "today" } else if days == 1 { "yesterday" } else { "{days} days ago" }
}

// How long something has gone on, as in "since yesterday" or "for 3 days".
pub fn lasting(days: Int) -> Text {
  if days <= 1 { "since {days_ago(days)}" } else { "for {days} days" }
}

// As in "card 2" or "cards 2, 3 and 4".
pub fn cards(numbers: [Int]) -> Text {
  last = numbers.last() else return "no cards"
  others = numbers[..numbers.size - 1].map(number => Text("{number}"))
  if others.is_empty() { "card {last}" } else { "cards {others.join(", ")} and {last}" }
}

pub fn capitalized(text: Str) -> Text {
  first = text.first_bytes(1)
  "{first.upper_ascii()}{text[first.size..]}"
}

pub fn names(items: [Text]) -> Text { items.join(" and ") }
