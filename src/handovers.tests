import calls { ExportCall, Seen }
import tasks
import test_tabs { css }
import server/scenarios { TestClient, becomes_true, move_clock, wait }
import ./carrying { Cast, until_noon }
import ./extensions
import ./main { play }
import ./people { invited }
import ./returns
import ./station {
  book, booked_by, booking_ids, borrow, copied, give_back, item_id, monday_morning, only_copy,
  set_in_service, stocked,
}
import ./today
import ./bookings

with scenarios

// Offers these to someone, and returns the call that takes them until the slot `due`.
fn offered(
  giver: TestClient,
  names: [Str],
  to_id: Str,
  answer: CardAnswer? = none,
  card: Int? = none,
  due: Int = 0,
) -> ExportCall<()> {
  ids = booking_ids(giver, names)
  giver.send(Server.handovers.offer(ids, to_id, answer))
  Server.handovers.take_over(ids, card, monday_morning + due, Seen.of([]))
}

test "a kit is passed on without its card, and stays the giver's until it's taken" {
  play(() => {
    (_, (ann, _), (bo, bo_id)) = (stocked(), invited("ann"), invited("bo"))
    borrow(ann, ["Heron", "Fluffy"], card: 1, last: 2)
    move_clock(4h)
    expect offered(ann, ["Heron", "Fluffy"], bo_id) fails e and e.message.contains("has changed")
    with_her_card = offered(ann, ["Heron", "Fluffy"], bo_id, only_copy(1), card: 1, due: 2)
    expect ann.send(Server.card_box.put_in_loan(item_id(ann, "Heron"), 2)) fails e
      and e.kind is :forbidden
    expect bo.send(with_her_card) fails e and e.message.starts_with("Card 1 isn't clear")
    expect booked_by(bo, "Heron") == ["ann 0-2 out"]

    station.take_over(bo, card: 2)
    expect booked_by(bo, "Heron") == ["bo 1-2 out"] and booked_by(bo, "Fluffy") == ["bo 1-2 out"]
    give_back(bo, ["Heron"], copied(2))
    expect ann.send(Server.used_cards.one(1)).is_held
  })
}

test "whoever takes over keeps it to the end of their own booking, if that follows on" {
  play(() => {
    (_, (ann, _), (bo, bo_id)) = (stocked(), invited("ann"), invited("bo"))
    borrow(ann, ["Fluffy"])
    book(bo, ["Fluffy"], 1, 2)
    book(bo, ["Fluffy"], 4, 4)
    hours = each(0, 4)  // She's on time, or late.
    move_clock(1h * hours)
    bo.send(offered(ann, ["Fluffy"], bo_id, due: 2))
    expected: List<Text> = if hours == 0 { ["bo 0-0 out", "bo 1-2"] } else { ["bo 1-2 out"] }
    expect booked_by(bo, "Fluffy") == expected + ["bo 4-4"]
  })
}

test "a late loan can't be passed round whoever has booked it for now" {
  play(() => {
    (_, (ann, _), (bo, bo_id), (cy, _)) = (stocked(), invited("ann"), invited("bo"), invited("cy"))
    borrow(ann, ["Fluffy"])
    book(cy, ["Fluffy"], 1, 1)
    taking = offered(ann, ["Fluffy"], bo_id)
    move_clock(4h)
    refusal = "cy has booked Fluffy for this afternoon, so it can only go to them."
    expect bo.send(taking) fails e and e.message == refusal
    expect offered(ann, ["Fluffy"], bo_id) fails e and e.message == refusal
    expect booked_by(cy, "Fluffy") == ["ann 0-0 out", "cy 1-1"]
  })
}

test "only the person who was offered a kit can take it, and only while the offer stands" {
  play(() => {
    (keeper, (ann, _), (bo, bo_id), (cy, _)) =
      (stocked(), invited("ann"), invited("bo"), invited("cy"))
    borrow(ann, ["Fluffy"])
    ids = booking_ids(ann, ["Fluffy"])
    for quitter in [copy ann, copy bo] {
      taking = offered(ann, ["Fluffy"], bo_id)
      for other in [copy keeper, copy cy] {
        expect other.send(taking) fails e and e.kind is :forbidden
        expect other.send(Server.handovers.call_off(ids)) fails e and e.kind is :forbidden
        expect other.send(Server.handovers.offer(ids, bo_id, none)) fails e and e.kind is :forbidden
      }

      quitter.send(Server.handovers.call_off(ids))
      expect bo.send(taking) fails e and e.message == "That isn't being offered to you any more."
    }
  })
}

test "a kit can't be offered to oneself, to a stranger or to someone who has left, or if it's broken" {
  play(() => {
    (keeper, (ann, ann_id), (_, bo_id), (_, cy_id)) =
      (stocked(), invited("ann"), invited("bo"), invited("cy"))
    keeper.send(Server.people.set_disabled(bo_id, true))
    borrow(ann, ["Fluffy"])
    for id in [ann_id, bo_id, "nobody"] {
      expect offered(ann, ["Fluffy"], id) fails e
        and e.message.starts_with("Choose another reporter")
    }

    expect ann.send(Server.handovers.colleagues()).map(it => it.name) == ["cy", "Keeper"]
    set_in_service(keeper, "Fluffy", false)
    expect offered(ann, ["Fluffy"], cy_id) fails e and e.message == "Fluffy is out of service."
  })
}

test "if a kit is returned just as it's taken over, exactly one of those happens" {
  play(() => {
    (_, (ann, _), (bo, bo_id)) = (stocked(), invited("ann"), invited("bo"))
    borrow(ann, ["Fluffy"])
    returning = Server.returns.give_back(booking_ids(ann, ["Fluffy"]), none)
    taking = offered(ann, ["Fluffy"], bo_id)
    bos_turn = each(0, 1)
    replies = tasks.map_index(2, i => if i == bos_turn {
      bo.post_call(taking)
    } else {
      ann.post_call(returning)
    })

    expect replies.count(reply => reply.status() == 200) == 1
    expect booked_by(bo, "Fluffy").is_empty() == (replies[bos_turn].status() != 200)
  })
}

// ## Through the page

test "at a street fair, one reporter offers a kit and the next takes it" with test_tabs {
  play(() => {
    (_, (ann, _), (bo, _)) = (stocked(), invited("ann"), invited("bo"))
    borrow(ann, ["Heron", "Fluffy"], card: 1)
    book(bo, ["Heron", "Fluffy"], 1, 2)
    (giver, taker) = (ann.open_tab("/"), bo.open_tab("/"))
    expect giver.texts(css(".next"))
      == ["bo has Heron and Fluffy next, this afternoon and evening."]
    giver.click("Pass on Heron and Fluffy")
    expect giver.value(css("[role=combobox]")) == "bo"
    giver.click("Yes, keep it safe")
    giver.click("Offer it to them")
    expect giver.texts(css("h1")) == ["Put card 1 in envelope 1"] and not giver.is_visible("Card 2")
    giver.click("Done")
    expect giver.has_text(css(".alert"), "Hand Heron and Fluffy to bo.")

    expect becomes_true(5s, () => taker.is_visible("ann is passing you this"))
    wait(1s)
    taker.click("Take over Heron and Fluffy")
    expect taker.is_visible("Due back today by midnight") and not taker.is_visible("Card 1")
    taker.click("Card 2")
    taker.set_network(each(:ok, :lost_reply(1)))
    taker.click("It's in my hands")
    expect becomes_true(45s, () => taker.is_visible("Card 2 is in Heron."))
    expect taker.is_visible("You have Heron already, and can keep it through this booking.")
    expect taker.is_visible("Due back today by midnight") and taker.count(css(".outlook")) == 0
    expect becomes_true(5s, () => giver.texts(css("h3")) == ["Card 1", "Envelope 1"])
  })
}

test "a reporter offers just the microphone to someone they choose, who declines" with test_tabs {
  play(() => {
    (_, (ann, _), (bo, _)) = (stocked(), invited("ann"), invited("bo"))
    borrow(ann, ["Heron", "Fluffy"], card: 1)
    giver = ann.open_tab("/")
    giver.click("Pass on Heron and Fluffy")
    giver.click("Heron")
    giver.type(css("[role=combobox]"), "b")
    giver.click("Offer it to them")
    expect giver.is_visible("Choose someone from the list.")
    giver.type(css("[role=combobox]"), "bo")
    giver.click("Offer it to them")
    expect giver.has_text(css(".alert"), "Hand Fluffy to bo.")
      and giver.is_visible("Card 1 is in Heron.")

    bo.open_tab("/").click("Decline Fluffy")
    expect becomes_true(5s, () => giver.count(css(".alert")) == 0)
    expect booked_by(bo, "Fluffy") == ["ann 0-0 out"]
  })
}

test "a reporter who takes a recorder over empty is asked about its card before it goes back"
    with test_tabs {
  play(() => {
    (_, (ann, _), (bo, bo_id)) = (stocked(), invited("ann"), invited("bo"))
    borrow(ann, ["Heron"], card: 1)
    _ = offered(ann, ["Heron"], bo_id, only_copy(1))
    tab = bo.open_tab("/")
    tab.click("Take over Heron")
    tab.click("It's in my hands")
    expect tab.is_visible("First say which card is in Heron, if any.")
    tab.click("None yet")
    tab.click("It's in my hands")
    tab.click("Return Heron")
    tab.click("say which one")
    tab.click("Card 3")
    tab.click("It's in")
    tab.click("Return Heron")
    expect tab.is_visible("Does card 3 hold your only copy of anything?")
  })
}

test "nobody takes over a longer loan than their screen shows" with test_tabs {
  play(() => {
    (_, (ann, _), (bo, bo_id)) = (stocked(), invited("ann"), invited("bo"))
    borrow(ann, ["Fluffy"])
    _ = offered(ann, ["Fluffy"], bo_id)
    tab = bo.open_tab("/")
    tab.click("Take over Fluffy")
    ann.send(Server.extensions.keep_until(booking_ids(ann, ["Fluffy"]), monday_morning + 30))
    wait(3s)
    expect tab.is_visible("Due back today by noon")
    tab.click("It's in my hands")
    expect booked_by(bo, "Fluffy") == ["ann 0-30 out"]

    tab.click("Not now")
    tab.click("Take over Fluffy")
    expect tab.is_visible("Due back Thu 11 Mar by noon")
    tab.click("It's in my hands")
    expect booked_by(bo, "Fluffy") == ["bo 0-30 out"]
  })
}

// ## A late loan whose reporter has booked it again

test "a late loan isn't passed on during its reporter's own booking, and she's told what to do"
    with test_tabs {
  play(() => {
    Cast { ann, .. } = until_noon()
    book(ann, ["Heron"], 2, 2)
    move_clock(10h)
    tab = ann.open_tab("/")
    tab.click("Pass on Heron")
    tab.type(css("[role=combobox]"), "bo")
    tab.press("tab")
    for target in ["Yes, keep it safe", "Offer it to them"] { tab.click(target) }
    expect tab.texts(css(".form-error")) == [
      "Heron is late, and you've booked it again for this evening. Keep it longer, or cancel that booking, before you pass it on.",
    ]
    tab.visit("/")
    expect tab.is_visible("Card 1 is in Heron.")
  })
}

// Ann's loan ended at noon, and it's now 7 pm. An offer that she made in time is refused when it's
// taken instead.
test "whoever has booked a late loan's item for now, doing what its refusal says gets it passed on" {
  (booker, was_offered_in_time, does_cancel) =
    (each("ann", "bo", "cy"), each(false, true), each(false, true))
  play(() => {
    (_, (ann, _), (bo, bo_id), (cy, cy_id)) =
      (stocked(), invited("ann"), invited("bo"), invited("cy"))
    borrow(ann, ["Heron"], card: 1)
    book(if booker == "ann" { ann } else if booker == "bo" { bo } else { cy }, ["Heron"], 2, 2)
    ids = booking_ids(ann, ["Heron"])
    if was_offered_in_time { ann.send(Server.handovers.offer(ids, bo_id, copied(1))) }
    move_clock(10h)

    answer: CardAnswer? = if was_offered_in_time { none } else { copied(1) }
    var refusal = ""
    {
      if not was_offered_in_time { ann.send(Server.handovers.offer(ids, bo_id, answer)) }
      station.take_over(bo)
    } catch e {
      refusal = e.message
    }

    expect refusal.is_empty() == (booker == "bo")
    if booker == "cy" {
      expect refusal == "cy has booked Heron for this evening, so it can only go to them."
      ann.send(Server.handovers.offer(ids, cy_id, answer))
      station.take_over(cy)
    } else if booker == "ann" {
      expect refusal.lower_ascii().contains("keep it longer") and refusal.contains("cancel")
      expect refusal.contains("ann ") == was_offered_in_time
      if does_cancel {
        evening = ann.send(Server.today.mine()).booked[0].pieces[0]
        ann.send(Server.bookings.cancel([copy evening.id]))
      } else {
        ann.send(Server.extensions.keep_until(ids, monday_morning + 2))
      }

      if not was_offered_in_time { ann.send(Server.handovers.offer(ids, bo_id, answer)) }
      station.take_over(bo)
    }

    expect booked_by(ann, "Heron") == ["{if booker == "cy" { "cy" } else { "bo" }} 2-2 out"]
  })
}
