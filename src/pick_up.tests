import calls { Seen }
import tasks
import test_tabs { css }
import server/scenarios { move_clock, wait }
import ./account { joined }
import ./card_box
import ./main { play }
import ./station {
  book, booked_by, booking_ids, borrow, clear_numbers, collect, item_id, set_in_service, stocked,
}
import ./bookings

with scenarios

test "a reporter picks up a kit, and has to say which card is in it" with test_tabs {
  play(() => {
    (_, ann, bo) = (stocked(), joined("ann"), joined("bo"))
    book(ann, ["Heron", "Fluffy"], 0, 1)
    tab = ann.open_tab("/")
    tab.click("Pick up Heron and Fluffy")
    tab.click("I'm taking it")
    expect tab.is_visible("Heron needs a clear card before it goes out.")
    tab.click("Card 4")
    tab.click("I'm taking it")
    expect tab.texts(css("[aria-label='In your hands'] h3 ~ p"))
      == ["Due back today by 6 pm", "Card 4 is in Heron."]
    expect clear_numbers(bo) == [1, 2, 3, 5, 6]
    expect bo.open_tab("/equipment").count(css(".status", text: "With ann, due today by 6 pm")) == 2
  })
}

test "a recorder is ready once a clear card is put in, and that card is then suggested"
    with test_tabs {
  play(() => {
    (_, ann) = (stocked(), joined("ann"))
    (tab, status) = (ann.open_tab("/equipment"), css("[aria-label=Heron] .status"))
    expect tab.texts(status) == ["Needs a clear card"]
    tab.click("Put a card in Heron")
    tab.click("Card 2")
    tab.click("It's in")
    tab.visit("/equipment")
    expect tab.texts(status) == ["Ready, with card 2"]

    book(ann, ["Heron"], 0, 0)
    tab.visit("/")
    tab.click("Pick up Heron")
    expect tab.is_checked("Card 2")
  })
}

test "a clear card can be swapped, or moved from another recorder" {
  play(() => {
    (_, ann) = (stocked(), joined("ann"))
    ann.send(Server.card_box.put_in(item_id(ann, "Heron"), 1))
    ann.send(Server.card_box.put_in(item_id(ann, "Robin"), 2))
    borrow(ann, ["Heron"], card: 2)
    expect ann.send(Server.card_box.clear_cards()).all(card => card.recorder is none)
    expect clear_numbers(ann) == [1, 3, 4, 5, 6]
  })
}

test "nobody puts a card in someone else's recorder, on top of a used one, or in a microphone" {
  play(() => {
    (keeper, ann) = (stocked(), joined("ann"))
    borrow(ann, ["Heron"], card: 1)
    putting = Server.card_box.put_in_loan(item_id(ann, "Heron"), 2)
    expect keeper.send(putting) fails e and e.kind is :forbidden
    expect ann.send(putting) fails e and e.message == "Take card 1 out first."
    expect keeper.send(Server.card_box.put_in(item_id(ann, "Heron"), 2)) fails e
      and e.kind is :forbidden
    expect ann.send(Server.card_box.put_in(item_id(ann, "Fluffy"), 2)) fails e
      and e.message == "Fluffy doesn't take a card."
  })
}

test "of two reporters who take the same card at the same time, one is refused and keeps their booking" {
  play(() => {
    _ = stocked()
    (reporters, recorders) = ([joined("ann"), joined("bo")], ["Heron", "Robin"])
    for i in 0..2 { book(reporters[i], [recorders[i]], 0, 0) }
    ids = [0, 1].map(i => booking_ids(reporters[i], [recorders[i]]))
    replies = tasks.map_index(
      2,
      i => reporters[i].post_call(Server.pick_up.take_kit(ids[i], 1, Seen.of(none))),
    )
    loser = replies.find_where(reply => reply.contains("Card 1 isn't clear")) else panic("both won")
    expect replies[1 - loser].status() == 200
    collect(reporters[loser], [recorders[loser]], card: 2)
  })
}

test "a kit can be picked up from the day before, unless someone has it booked in between" {
  play(() => {
    (_, ann, bo) = (stocked(), joined("ann"), joined("bo"))
    book(ann, ["Fluffy"], 6, 6)
    expect collect(ann, ["Fluffy"]) fails e and e.message.contains("from the day before")
    book(ann, ["Lanky"], 5, 6)
    book(ann, ["Button"], 5, 6)
    book(bo, ["Button"], 2, 2)
    expect collect(ann, ["Button"]) fails e
      and e.message == "bo has booked Button first, for this evening."
    collect(ann, ["Lanky"])
    expect booked_by(bo, "Lanky") == ["ann 0-6 out"]
  })
}

test "nobody picks up what's another's, broken, still out, already taken or lapsed" {
  play(() => {
    (keeper, ann, bo) = (stocked(), joined("ann"), joined("bo"))
    borrow(ann, ["Fluffy"])
    expect collect(ann, ["Fluffy"]) fails e and e.message == "You've already picked up Fluffy."
    expect ann.send(Server.bookings.cancel(booking_ids(ann, ["Fluffy"]))) fails e
      and e.message.contains("has to be returned")

    book(bo, ["Lanky"], 0, 0)
    taking = Server.pick_up.take_kit(booking_ids(bo, ["Lanky"]), none, Seen.of(none))
    for other in [copy keeper, copy ann] {
      expect other.send(taking) fails e and e.kind is :forbidden
    }

    set_in_service(keeper, "Lanky", false)
    expect bo.send(taking) fails e and e.message == "Lanky is out of service."

    book(bo, ["Fluffy"], 1, 1)
    move_clock(4h)
    expect bo.send(taking) fails e and e.message.contains("has ended")
    expect collect(bo, ["Fluffy"]) fails e and e.message == "Fluffy is still with ann."
  })
}

test "if the microphone is late, a reporter is told who has it, and takes the recorder alone"
    with test_tabs {
  play(() => {
    (_, ann, bo) = (stocked(), joined("ann"), joined("bo"))
    borrow(ann, ["Fluffy"])
    book(bo, ["Heron", "Fluffy"], 1, 2)
    move_clock(4h)
    tab = bo.open_tab("/")
    expect tab.is_visible("Fluffy is still with ann.")
    tab.click("Pick up Heron and Fluffy")
    tab.click("Card 1")
    tab.click("I'm taking it")
    expect booked_by(bo, "Heron") == ["bo 1-2 out"]
    expect booked_by(bo, "Fluffy") == ["ann 0-0 out", "bo 1-2"]
  })
}

test "a card that was only suggested doesn't go on record once another is in the recorder"
    with test_tabs {
  play(() => {
    (keeper, ann) = (stocked(), joined("ann"))
    keeper.send(Server.card_box.put_in(item_id(ann, "Heron"), 2))
    book(ann, ["Heron"], 0, 0)
    tab = ann.open_tab("/")
    tab.click("Pick up Heron")
    keeper.send(Server.card_box.put_in(item_id(ann, "Heron"), 5))
    wait(3s)
    tab.click("I'm taking it")
    expect booked_by(ann, "Heron") == ["ann 0-0"] and tab.is_checked("Card 5")
    tab.click("I'm taking it")
    expect tab.is_visible("Card 5 is in Heron.") and clear_numbers(ann) == [1, 2, 3, 4, 6]
  })
}
