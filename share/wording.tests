const monday_afternoon = slots.slot(Date { year: 2027, month: 3, day: 1 }, :afternoon)

fn span_from_now(first: Int, last: Int) -> Text {
  span(Span { first: monday_afternoon + first, last: monday_afternoon + last }, monday_afternoon)
}

expect span_from_now(0, 0) == "this afternoon"
expect span_from_now(0, 1) == "this afternoon and evening"
expect span_from_now(-2, -2) == "yesterday evening"
expect span_from_now(1, 2) == "this evening to tomorrow morning"
expect span_from_now(2, 4) == "tomorrow, all day"
expect span_from_now(11, 15) == "Fri 5 Mar, morning to Sat 6 Mar, afternoon"
expect due(monday_afternoon + 2, monday_afternoon) == "tomorrow by noon"
expect capitalized("this evening") == "This evening" and capitalized("Émile") == "Émile"

expect [cards([2]), cards([2, 3]), cards([2, 3, 4])]
  == ["card 2", "cards 2 and 3", "cards 2, 3 and 4"]
