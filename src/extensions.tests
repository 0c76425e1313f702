import test_tabs { css }
import server/scenarios { TestClient, move_clock }
import /share/wording
import ./account { joined }
import ./main { play }
import ./station { book, booked_by, booking_ids, borrow, monday_morning, stocked }
import ./today

with scenarios

fn keep(client: TestClient, names: [Str], last: Int) {
  client.send(Server.extensions.keep_until(booking_ids(client, names), monday_morning + last))
}

test "a reporter keeps a kit longer, but not into the next person's booking" with test_tabs {
  play(() => {
    (_, ann, bo) = (stocked(), joined("ann"), joined("bo"))
    borrow(ann, ["Heron", "Fluffy"], card: 1)
    book(bo, ["Fluffy"], 9, 9)
    book(bo, ["Fluffy"], 2, 3)
    tab = ann.open_tab("/")
    tab.click("Keep Heron and Fluffy longer")
    expect tab.texts(css(".next")) == ["bo has Fluffy next, this evening to tomorrow morning."]
    tab.click("Through evening")
    tab.click("Keep it until then")
    expect tab.is_visible("bo has already booked Fluffy for this evening to tomorrow morning.")
    expect booked_by(bo, "Heron") == ["ann 0-0 out"]

    tab.click("Through afternoon")
    tab.click("Keep it until then")
    expect tab.is_visible("Due back today by 6 pm")
    expect booked_by(bo, "Fluffy") == ["ann 0-1 out", "bo 2-3", "bo 9-9"]
  })
}

test "a loan that reaches its reporter's own next bookings runs on through them" {
  play(() => {
    (_, ann) = (stocked(), joined("ann"))
    borrow(ann, ["Fluffy"])
    for (first, last) in [(5, 6), (2, 4), (8, 8)] { book(ann, ["Fluffy"], first, last) }
    keep(ann, ["Fluffy"], 1)
    expect booked_by(ann, "Fluffy") == ["ann 0-1 out", "ann 2-4", "ann 5-6", "ann 8-8"]
    expect ann.send(Server.today.mine()).out[0].span.last == monday_morning + 6
  })
}

test "time that's asked for beyond a reporter's own booking is booked for them" with test_tabs {
  play(() => {
    (_, ann, bo) = (stocked(), joined("ann"), joined("bo"))
    borrow(ann, ["Fluffy"])
    book(ann, ["Fluffy"], 2, 2)
    book(bo, ["Fluffy"], 6, 6)
    expect keep(ann, ["Fluffy"], 6) fails e and e.message.starts_with("bo has already booked")
    tab = ann.open_tab("/")
    tab.click("Keep Fluffy longer")
    tab.type("Through day", "2027-03-02")
    tab.click("Through evening")
    expect tab.has_text(css(".summary"), "You'll also have a new booking, for tomorrow, all day.")
    tab.click("Keep it until then")
    expect tab.is_visible("Due back tomorrow by midnight")
    expect booked_by(ann, "Fluffy") == ["ann 0-1 out", "ann 2-2", "ann 3-5", "bo 6-6"]
  })
}

test "a late loan can be kept, even if someone's booking has lapsed meanwhile" {
  play(() => {
    (_, ann, bo) = (stocked(), joined("ann"), joined("bo"))
    borrow(ann, ["Fluffy"])
    book(bo, ["Fluffy"], 1, 1)
    move_clock(24h)
    expect keep(ann, ["Fluffy"], 2) fails e and e.message == "That time has already passed."
    expect keep(ann, ["Fluffy"], 45) fails e and e.message.contains("at most 14 days")
    keep(ann, ["Fluffy"], 44)
    expect keep(ann, ["Fluffy"], 10) fails e and e.message == "It's already yours until then."
    expect booked_by(ann, "Fluffy") == ["ann 3-44 out"]
  })
}

test "only whoever has a loan can extend it" {
  play(() => {
    (keeper, ann) = (stocked(), joined("ann"))
    borrow(ann, ["Fluffy"])
    keeping = Server.extensions.keep_until(booking_ids(ann, ["Fluffy"]), monday_morning + 1)
    expect keeper.send(keeping) fails e and e.kind is :forbidden
    book(ann, ["Lanky"], 0, 0)
    expect keep(ann, ["Lanky"], 1) fails e and e.message == "You haven't picked that up yet."
  })
}

test "a recorder and a microphone that come to be due at different times each show their own"
    with test_tabs {
  play(() => {
    (_, ann) = (stocked(), joined("ann"))
    borrow(ann, ["Heron", "Fluffy"], card: 1)
    book(ann, ["Heron"], 2, 3)
    keep(ann, ["Heron", "Fluffy"], 1)
    expect ann.open_tab("/").texts(css("[aria-label='In your hands'] :is(h3, h3 + p)"))
      == ["Fluffy", "Due back today by 6 pm", "Heron", "Due back tomorrow by noon"]
  })
}

test "a reporter is told if keeping something longer runs on through their next booking"
    with test_tabs {
  play(() => {
    (_, ann) = (stocked(), joined("ann"))
    borrow(ann, ["Fluffy"], last: 1)
    book(ann, ["Fluffy"], 3, 5)
    tab = ann.open_tab("/")
    tab.click("Keep Fluffy longer")
    expect tab.texts(css(".summary")) == [
      "Fluffy will be due back tomorrow by midnight. It runs on through your next booking, which you keep if you return it before that begins.",
    ]
  })
}

test "each item is due when the screen for keeping it longer said that it would be" with test_tabs {
  // The slots at which Ann's later bookings of each item start. Each lasts for two.
  layouts: List<List<Int>> = [[], [1], [2], [3], [4, 2], [2, 5]]
  (of_recorder, of_microphone) = (each(layouts), each(layouts))
  play(() => {
    (_, ann) = (stocked(), joined("ann"))
    borrow(ann, ["Heron", "Fluffy"], card: 1)
    for first in of_recorder { book(ann, ["Heron"], first, first + 1) }
    for first in of_microphone { book(ann, ["Fluffy"], first, first + 1) }
    tab = ann.open_tab("/")
    var promises = List<Text>()
    for kit in ann.send(Server.today.mine()).out {
      tab.visit("/kits/{kit.id}/longer")
      promises.append(tab.texts(css(".summary")))
      tab.click("Keep it until then")
    }

    mine = ann.send(Server.today.mine())
    expect mine.out.sum(kit => kit.pieces.size) == 2
    for kit in mine.out {
      for piece in kit.pieces {
        promise = promises.first_where(it => it.contains(piece.gear.name)) else promises[0]
        expect promise.contains("due back {wording.due(kit.span.last, mine.now)}.")
      }
    }
  })
}
