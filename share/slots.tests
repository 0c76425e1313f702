test "a slot gives back its day and its part" (day: Date, part: Part) {
  expect day_of(slot(day, part)) == day and part_of(slot(day, part)) == part
}

test "the parts of a day change at noon and at 6 pm" {
  expect part_at(11) is :morning and part_at(12) is :afternoon
  expect part_at(17) is :afternoon and part_at(18) is :evening
}

test "spans overlap if they share a slot, but not if they only touch" {
  middle = Span { first: 3, last: 5 }
  expect middle.overlaps(Span { first: each(0, 3, 4, 5), last: each(5, 9) })
  expect middle.overlaps(Span { first: 0, last: 3 }) and middle.overlaps(Span { first: 4, last: 4 })
  expect not middle.overlaps(Span { first: 0, last: 2 })
  expect not middle.overlaps(Span { first: 6, last: 9 })
}
