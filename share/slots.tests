test "a slot gives back its day and its part" (day: Date, part: Part) {
  expect day_of(slot(day, part)) == day and part_of(slot(day, part)) == part
}

test "the parts of a day change at noon and at 6 pm" {
  expect part_at(11) is :morning and part_at(12) is :afternoon
  expect part_at(17) is :afternoon and part_at(18) is :evening
}

test "spans overlap if they share a slot, but not if they only touch" {
  middle = Span { first: 3, last: 5 }
  expect middle.overlaps(Span { first: each(0, 3, 4, 5), last: each(5, 9) })
  expect middle.overlaps(Span { first: 0, last: 3 }) and middle.overlaps(Span { first: 4, last: 4 })
  expect not middle.overlaps(Span { first: 0, last: 2 })
  expect not middle.overlaps(Span { first: 6, last: 9 })
}

test "what's left of a span has just the slots that weren't cut out" (is_cut: [Bool; 8]) {
  var cuts = List<Span>()
  for at in 0..8 {
    if is_cut[at] { cuts.push(Span { first: at, last: at }) }
  }

  left = Span { first: 2, last: 6 }.without(cuts)
  for at in 0..8 {
    expect left.any(it => it.has(at)) == (2 <= at <= 6 and not is_cut[at])
  }
}
