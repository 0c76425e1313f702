import test_tabs { css }
import server/scenarios { TestClient, becomes_true, move_clock }
import ./account { joined }
import ./main { play }
import ./people { invited }
import ./station {
  book, booking_ids, borrow, copied, give_back, item_id, only_copy, set_in_service, stocked,
}
import ./cupboard
import ./card_box
import ./catalog
import ./returns
import ./handovers
import ./today
import ./stock

with scenarios, test_tabs

const outlook = css(".outlook")

test "whoever is booked next sees the clear cards run out, and come back" {
  play(() => {
    (keeper, ann, bo) = (stocked(), joined("ann"), joined("bo"))
    book(bo, ["Heron", "Fluffy"], 6, 6)
    tab = bo.open_tab("/")
    expect tab.texts(outlook) == ["There should be a clear card for you."]
    for number in 1..=4 {
      borrow(ann, ["Heron"], card: number)
      give_back(ann, ["Heron"], if number == 1 { copied(1) } else { only_copy(number) })
    }

    low = "Clear cards are running low. 2 cards are clear. The keeper can wipe 1 more."
    expect becomes_true(5s, () => tab.texts(outlook) == [low])

    // Only the first two of these need a card before Bo does.
    book(ann, ["Robin"], 3, 3)
    book(ann, ["Wren"], 6, 6)
    book(ann, ["Heron"], 7, 7)
    book(ann, ["Lanky"], 3, 3)
    short = "There may be no clear card for you. 2 cards are clear, with 2 bookings ahead of yours. The keeper can wipe 1 more."
    expect becomes_true(5s, () => tab.texts(outlook) == [short])
    expect keeper.open_tab("/cupboard").texts(css(".outlook strong"))
      == ["Clear cards may run out by Wed 3 Mar, morning."]

    keeper.send(Server.cupboard.mark_for_wiping(1))
    expect bo.send(Server.catalog.list()).supply.to_wipe == 1
    keeper.send(Server.cupboard.mark_wiped(1))
    better = "Clear cards are running low. 3 cards are clear, with 2 bookings ahead of yours."
    expect becomes_true(5s, () => tab.texts(outlook) == [better])
  })
}

test "a reporter is warned before they book, for the time that they've chosen" {
  play(() => {
    (_, ann, bo) = (stocked(), joined("ann"), joined("bo"))
    for slot in 3..=8 { book(ann, ["Robin"], slot, slot) }
    tab = bo.open_tab("/book")
    expect tab.count(outlook) == 0
    tab.click("Heron")
    expect tab.texts(outlook) == ["There should be a clear card for you."]
    tab.type("From day", "2027-03-03")
    expect tab.texts(outlook)
      == ["Clear cards are running low. 6 cards are clear, with 4 bookings ahead of yours."]
  })
}

test "an empty recorder that's out needs a card, but a lapsed booking or a broken recorder doesn't" {
  play(() => {
    (keeper, ann) = (stocked(), joined("ann"))
    ann.send(Server.card_box.put_in(item_id(ann, "Robin"), 6))
    borrow(ann, ["Heron"], card: 1)
    book(ann, ["Robin"], 0, 0)
    book(ann, ["Wren"], 3, 3)
    expect ann.send(Server.catalog.list()).supply.needs.size == 2

    move_clock(4h)
    set_in_service(keeper, "Wren", false)
    ann.send(Server.returns.take_card_out(booking_ids(ann, ["Heron"])[0], only_copy(1)))
    supply = ann.send(Server.catalog.list()).supply
    expect supply.clear == 5 and supply.needs == [station.monday_morning + 1]
  })
}

test "a recorder that's offered to whoever has it next only needs one card" {
  play(() => {
    (_, ann, (bo, bo_id), (_, cy_id)) = (stocked(), joined("ann"), invited("bo"), invited("cy"))
    borrow(ann, ["Heron"], card: 1)
    book(bo, ["Heron"], 1, 1)
    ids = booking_ids(ann, ["Heron"])
    ann.send(Server.handovers.offer(ids, bo_id, only_copy(1)))
    expect bo.send(Server.catalog.list()).supply.needs.size == 1
    ann.send(Server.handovers.offer(ids, cy_id, none))
    expect bo.send(Server.catalog.list()).supply.needs.size == 2
  })
}

test "a recorder that's offered needs its card now, even if the taker's own booking is days away" {
  play(() => {
    (keeper, ann, (bo, bo_id), cy) = (stocked(), joined("ann"), invited("bo"), joined("cy"))
    for number in 3..=6 { keeper.send(Server.stock.remove_card(number)) }
    borrow(ann, ["Heron"], card: 1, last: 29)
    book(bo, ["Heron"], 30, 30)
    book(cy, ["Robin"], 1, 1)
    ann.send(Server.handovers.offer(booking_ids(ann, ["Heron"]), bo_id, only_copy(1)))
    expect cy.open_tab("/").texts(outlook)
      == ["There may be no clear card for you. 1 card is clear, with 1 booking ahead of yours."]
    expect keeper.send(Server.cupboard.overview()).runs_out == station.monday_morning + 1
    expect bo.open_tab("/").texts(outlook) == ["Clear cards are running low. 1 card is clear."]
  })
}

// For each of the client's bookings, how many clear cards are forecast to be left when it starts.
fn cards_left(client: TestClient) -> List<Int?> {
  booked = client.send(Server.today.mine()).booked
  booked.map(kit => kit.pieces[0].outlook.map(it => it.clear - it.ahead))
}

test "a handover that's under way is no surprise to anyone's forecast when it happens" {
  layouts: List<List<Int>> = [[], [4], [5], [4, 5], [4, 7]]  // of bookings of Heron
  (layout, hours) = (each(layouts), each(0, 28, 34))  // After a day and a morning, Ann is late.
  is_anns = each(false, true)  // If not, those bookings are Bo's.
  if is_anns and layout == [5] and hours == 34 { return }  // She can't then pass it on.
  play(() => {
    (_, ann, (bo, bo_id), cy) = (stocked(), joined("ann"), invited("bo"), joined("cy"))
    borrow(ann, ["Heron"], card: 1, last: 3)
    for slot in layout {
      book(if is_anns { ann } else { bo }, ["Heron"], slot, slot)
    }

    for slot in 0..=8 { book(cy, ["Robin"], slot, slot) }
    move_clock(1h * hours)
    ann.send(Server.handovers.offer(booking_ids(ann, ["Heron"]), bo_id, only_copy(1)))
    forecast = cards_left(cy)
    station.take_over(bo, card: 2)
    expect not forecast.is_empty() and cards_left(cy) == forecast
  })
}
