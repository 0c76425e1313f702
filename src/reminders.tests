import server/scenarios { checkpoint, move_clock, stored_rows, wait }
import ./account { joined }
import ./letters { mail_to }
import ./main { play }
import ./station { book, booked_by, borrow, copied, give_back, only_copy, set_in_service, stocked }

with scenarios

// Lets a day pass, which takes the station through one 8 am, and returns what was mailed to each.
pub fn next_morning(names: [Str]) -> List<List<Text>> {
  since = checkpoint()
  move_clock(24h)
  wait(10s)
  names.map(name => mail_to(name, since).flat_map(letter => letter.lines().map(line => Text(line))))
}

test "each morning, everyone with something to do gets one mail about it" {
  play(() => {
    (keeper, ann, bo, _) = (stocked(), joined("ann"), joined("bo"), joined("cy"))
    for number in 1..=3 {
      borrow(ann, ["Robin"], card: number)
      give_back(ann, ["Robin"], copied(number))
    }

    borrow(ann, ["Heron", "Fluffy"], card: 4)
    borrow(ann, ["Lanky"], last: 4)
    borrow(ann, ["Wren"], card: 5, last: 6)
    book(bo, ["Robin", "Button"], 7, 7)
    book(bo, ["Robin"], 9, 9)
    set_in_service(keeper, "Button", false)
    [to_ann, to_bo, to_cy, to_keeper] = next_morning(["ann", "bo", "cy", "keeper"]) else never
    expect to_ann == [
      "You're late with Heron and Fluffy, due yesterday by noon.",
      "Bring back Lanky today by 6 pm.",
    ]
    expect to_bo == [
      "You've booked Robin and Button for tomorrow afternoon.",
      "Clear cards are running low. 1 card is clear. The keeper can wipe 3 more.",
      "Button is out of service.",
    ]
    expect to_cy.is_empty()
    expect to_keeper == ["You can wipe 3 cards.", "Clear cards may run out by Thu 4 Mar, morning."]
  })
}

test "a reporter is reminded of an envelope every third day, without its note" {
  play(() => {
    (_, ann) = (stocked(), joined("ann"))
    borrow(ann, ["Heron"], card: 4)
    give_back(ann, ["Heron"], only_copy(4, note: "Mrs Okafor"))
    for days in 1..=6 {
      reminder = "Card 4 has been in envelope 1 for {days} days. Please copy it when you can."
      expected: List<Text> = if days is 3 | 6 { [reminder] } else { [] }
      expect next_morning(["ann"])[0] == expected
    }
  })
}

test "a booking that was never picked up is cleared away, but a late loan isn't" {
  play(() => {
    (_, ann) = (stocked(), joined("ann"))
    book(ann, ["Heron"], 0, 0)
    borrow(ann, ["Fluffy"])
    book(ann, ["Lanky"], 0, 6)
    for _ in 0..2 { _ = next_morning([]) }
    expect stored_rows("bookings").size == 2
    expect booked_by(ann, "Fluffy") == ["ann 0-0 out"] and booked_by(ann, "Lanky") == ["ann 0-6"]
  })
}
