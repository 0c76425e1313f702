// A loan runs on through its reporter's own bookings of the item that follow without a gap.
import tasks
import test_tabs { css }
import server/scenarios { TestClient, checkpoint, move_clock, stored_rows, wait }
import ./bookings
import ./extensions
import ./handovers
import ./letters { mail_to }
import ./main { play }
import ./people { invited }
import ./station {
  book, booked_by, booking_ids, borrow, collect, give_back, monday_morning, only_copy, stocked,
}
import ./today
import ./used_cards { CardAnswer }

with scenarios

// When the client's loan is due, counted as `booked_by` does.
fn due(client: TestClient) -> Int? {
  client.send(Server.today.mine()).out.first().map(kit => kit.span.last - monday_morning)
}

fn extend(client: TestClient, last: Int) {
  client.send(Server.extensions.keep_until(booking_ids(client, ["Heron"]), monday_morning + last))
}

fn offer(giver: TestClient, to_id: Str, answer: CardAnswer?) {
  giver.send(Server.handovers.offer(booking_ids(giver, ["Heron"]), to_id, answer))
}

test "a loan that's extended up to its reporter's booking and ends early leaves that booking" {
  is_checked_in = each(false, true)
  play(() => {
    (keeper, (ann, _), (bo, _)) = (stocked(), invited("ann"), invited("bo"))
    borrow(ann, ["Heron"], card: 1)
    book(ann, ["Heron"], 3, 5)
    tuesday = ann.send(Server.today.mine()).booked
    extend(ann, 2)
    expect due(ann) == 5

    move_clock(6h)
    if is_checked_in {
      station.check_in(keeper, "Heron")
    } else {
      give_back(ann, ["Heron"], only_copy(1))
    }

    expect booked_by(bo, "Heron") == ["ann 3-5"]
    expect ann.send(Server.today.mine()).booked.map(it => it.id) == tuesday.map(it => it.id)
    expect book(bo, ["Heron"], 3, 3) fails e and e.message.starts_with("ann has already booked")
    book(bo, ["Heron"], 2, 2)
  })
}

// Ann has booked Heron for the morning and, separately, the afternoon. She picks it up.
fn two_in_a_row(ann: TestClient) {
  book(ann, ["Heron"], 0, 0)
  book(ann, ["Heron"], 1, 1)
  collect(ann, ["Heron"], card: 1)
}

test "a loan isn't due or late until the booking that follows it ends, and needs no second card"
    with test_tabs {
  play(() => {
    (keeper, (ann, _), (bo, bo_id)) = (stocked(), invited("ann"), invited("bo"))
    two_in_a_row(ann)
    book(bo, ["Robin"], 3, 5)
    expect bo.send(Server.today.mine()).booked[0].pieces[0].outlook?.ahead == 0
    for _ in 0..2 {
      expect ann.open_tab("/").is_visible("Due back today by 6 pm")
      expect keeper.open_tab("/cupboard/loans").is_visible("Due back today by 6 pm")
      expect bo.open_tab("/equipment").is_visible("With ann, due today by 6 pm")
      move_clock(4h)
    }

    offer(ann, bo_id, only_copy(1))
    station.take_over(bo, card: 2)
    expect due(bo) == 1 and booked_by(bo, "Heron") == ["bo 1-1 out"]
  })
}

test "whoever takes over gets the giver's next booking too only if it has begun by then" {
  hours = each(2, 4)
  play(() => {
    (_, (ann, _), (bo, bo_id)) = (stocked(), invited("ann"), invited("bo"))
    two_in_a_row(ann)
    offer(ann, bo_id, only_copy(1))
    move_clock(1h * hours)
    station.take_over(bo, card: 2)
    if hours == 2 {
      expect due(bo) == 0 and booked_by(bo, "Heron") == ["bo 0-0 out", "ann 1-1"]
    } else {
      expect due(bo) == 1 and booked_by(bo, "Heron") == ["bo 1-1 out"]
    }
  })
}

test "the booking that follows a loan can be canceled until it begins" {
  hours = each(2, 4)
  play(() => {
    (_, (ann, _)) = (stocked(), invited("ann"))
    two_in_a_row(ann)
    afternoon = ann.send(Server.today.mine()).booked[0].pieces.map(it => it.id)
    move_clock(1h * hours)
    is_canceled = ann.post_call(Server.bookings.cancel(afternoon)).status() == 200
    expect (is_canceled, due(ann)) == if hours == 2 { (true, some(0)) } else { (false, some(1)) }
  })
}

test "someone who takes over ahead of their booking keeps it, unless it has begun at the return" {
  hours = each(1, 3)
  play(() => {
    (_, (ann, _), (bo, bo_id)) = (stocked(), invited("ann"), invited("bo"))
    borrow(ann, ["Heron"], card: 1)
    book(bo, ["Heron"], 1, 5)
    move_clock(1h)
    offer(ann, bo_id, only_copy(1))
    station.take_over(bo, card: 2)
    expect due(bo) == 5

    move_clock(1h * hours)
    give_back(bo, ["Heron"], only_copy(2))
    if hours == 1 {
      expect booked_by(ann, "Heron") == ["bo 1-5"]
    } else {
      expect booked_by(ann, "Heron").is_empty()
      book(ann, ["Heron"], 3, 5)
    }
  })
}

test "each item is due when the screens for booking it and picking it up said" with test_tabs {
  play(() => {
    (_, (ann, _)) = (stocked(), invited("ann"))
    book(ann, ["Heron"], 1, 2)
    tab = ann.open_tab("/book")
    tab.click("Heron")
    tab.click("Fluffy")
    promise = "Heron is due back today by midnight, and Fluffy is due back today by noon"
    expect tab.texts(css(".summary")) == ["Heron and Fluffy, this morning. {promise}."]
    tab.click("Book it")
    tab.click("Pick up Heron and Fluffy")
    expect tab.is_visible(promise)
    tab.click("Card 1")
    tab.click("I'm taking it")
    expect tab.texts(css("[aria-label='In your hands'] :is(h3, h3 + p)"))
      == ["Fluffy", "Due back today by noon", "Heron", "Due back today by midnight"]

    // Her loan would run on through tomorrow morning too, so no card is forecast for that.
    tab.visit("/book")
    tab.type("From day", "2027-03-02")
    tab.click("Heron")
    expect tab.count(css(".outlook")) == 0
    tab.click("From afternoon")
    expect tab.count(css(".outlook")) == 1
  })
}

test "a loan still runs on when its first bookings are days old, and the mail agrees" {
  play(() => {
    (_, (ann, _)) = (stocked(), invited("ann"))
    two_in_a_row(ann)
    book(ann, ["Heron"], 2, 13)
    since = checkpoint()
    for _ in 0..4 {
      move_clock(24h)
      wait(10s)
    }

    expect booked_by(ann, "Heron") == ["ann 0-13 out"]
    expect mail_to("ann", since) == ["Bring back Heron today by 6 pm."]
    give_back(ann, ["Heron"], only_copy(1))
    expect stored_rows("bookings").is_empty()
  })
}

test "if a booking is canceled just as its loan is taken over, it's gone and the loan isn't longer" {
  bos_turn = each(0, 1)
  play(() => {
    (_, (ann, _), (bo, bo_id)) = (stocked(), invited("ann"), invited("bo"))
    two_in_a_row(ann)
    offer(ann, bo_id, only_copy(1))
    afternoon = ann.send(Server.today.mine()).booked[0].pieces.map(it => it.id)
    _ = tasks.map_index(2, i => if i == bos_turn {
      station.take_over(bo, card: 2)
    } else {
      ann.send(Server.bookings.cancel(afternoon))
    })

    expect booked_by(bo, "Heron") == ["bo 0-0 out"]
  })
}
