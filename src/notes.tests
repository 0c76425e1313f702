import test_tabs { css }
import server/scenarios { anonymous, checkpoint, stored_rows }
import server/two_worlds
import ./account { joined }
import ./cupboard
import ./main { play }
import ./people { invited }
import ./returns
import ./station { book, booking_ids, borrow, collect, give_back, only_copy, stocked }
import ./used_cards
import ./handovers
import ./extensions
import ./bookings

with scenarios

test "a note is written at the return and changed later, and the keeper can read it"
    with test_tabs {
  play(() => {
    (keeper, ann, since) = (stocked(), joined("ann"), checkpoint())
    borrow(ann, ["Heron"], card: 4)
    tab = ann.open_tab("/")
    tab.click("Return Heron")
    tab.click("Yes, keep it safe")
    tab.type("Who did you interview?", "Mrs Okafor")
    tab.click("It's back in the cupboard")
    tab.click("Leave it empty")
    expect tab.texts(css(".note")) == ["Mrs Okafor"]

    tab.click("Edit the note for envelope 1")
    tab.type("Who did you interview?", "Mrs Okafor and her son")
    tab.click("Save note")
    expect tab.texts(css(".note")) == ["Mrs Okafor and her son"]
    expect keeper.open_tab("/cupboard").texts(css(".note")) == ["Mrs Okafor and her son"]
    expect since.places_reached("Okafor").is_empty()
  })
}

// At the end, Bo and a visitor make every call, and the test fails if any reply tells them apart.
test "nobody else can tell what a note says, or whether there is one" {
  set_time_limit(5m)
  two_worlds.run(play, worlds => {
    (_, (ann, ann_id), bo) = (stocked(), invited("ann"), joined("bo"))
    borrow(ann, ["Heron"], card: 1)
    ids = booking_ids(ann, ["Heron"])
    _ = worlds.secretly_either(
      owner: ann,
      outsiders: [bo, anonymous()],
      () => ann.post_call(Server.returns.give_back(ids, only_copy(1, note: "Mrs Okafor"))),
      () => ann.post_call(Server.returns.give_back(ids, only_copy(1))),
    )

    book(bo, ["Heron"], 0, 0)
    collect(bo, ["Heron"], card: 2)
    loans = booking_ids(bo, ["Heron"])
    bo.send(Server.extensions.keep_until(loans, station.monday_morning + 1))
    bo.send(Server.returns.take_card_out(loans[0], only_copy(2)))
    bo.send(Server.handovers.offer(loans, ann_id, none))
    book(bo, ["Wren"], 0, 0)
    bo.send(Server.bookings.cancel(booking_ids(bo, ["Wren"])))
    expect bo.send(Server.notes.rewrite(1, Edit.of("Mrs Okafor", ""))) fails e
      and e.kind is :forbidden
    expect bo.send(Server.used_cards.one(1)) fails e and e.kind is :not_found
  })
}

test "a keeper can't rewrite a note, and can't read it once they're a reporter again" {
  play(() => {
    (keeper, ann, (deputy, deputy_id)) = (stocked(), joined("ann"), invited("di", :keeper))
    borrow(ann, ["Heron"], card: 1)
    give_back(ann, ["Heron"], only_copy(1, note: "Mrs Okafor"))
    expect deputy.send(Server.used_cards.one(1)).note == "Mrs Okafor"
    expect deputy.send(Server.notes.rewrite(1, Edit.of("Mrs Okafor", ""))) fails e
      and e.kind is :forbidden
    keeper.send(Server.people.set_role(deputy_id, :reporter))
    expect deputy.send(Server.used_cards.one(1)) fails e and e.kind is :not_found
  })
}

test "a note lasts until its card is marked for wiping" {
  play(() => {
    (keeper, ann) = (stocked(), joined("ann"))
    borrow(ann, ["Heron"], card: 1)
    give_back(ann, ["Heron"], only_copy(1, note: "Mrs Okafor"))
    ann.send(Server.used_cards.confirm_copied(1))
    expect ann.send(Server.used_cards.one(1)).note == "Mrs Okafor"
      and stored_rows("notes").size == 1
    keeper.send(Server.cupboard.mark_for_wiping(1))
    expect stored_rows("notes").is_empty()
  })
}
