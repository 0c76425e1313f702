import tasks
import test_tabs { css }
import server/scenarios { becomes_true, move_clock, wait }
import ./account { joined }
import ./card_box
import ./carrying { Cast, until_noon }
import ./lost_cards
import ./main { play }
import ./returns
import ./spares
import ./station {
  book, booked_by, booking_ids, borrow, carried, clear_numbers, copied, give_back, item_id,
  only_copy, stocked, swap_out,
}
import ./used_cards
import ./stock

with scenarios

test "the keeper sees where every card is, and wipes the one that's copied" with test_tabs {
  play(() => {
    (keeper, ann, bo) = (stocked(), joined("ann"), joined("bo"))
    keeper.send(Server.stock.add_card(7))
    keeper.send(Server.stock.add_card(8))
    for number in [3, 2, 1] {
      borrow(ann, ["Heron"], card: number)
      give_back(ann, ["Heron"], only_copy(number))
      move_clock(24h)
    }

    ann.send(Server.used_cards.confirm_copied(2))
    borrow(bo, ["Wren"], card: 4)
    borrow(ann, ["Fluffy"])  // This is out too, but has no card.
    tab = keeper.open_tab("/cupboard")
    expect tab.texts(css(".counts dd")) == ["4", "1", "1", "2"]
    expect tab.texts(css(".needs-card strong"))
      == ["Heron needs a clear card.", "Robin needs a clear card."]
    expect tab.texts(css("[aria-label='Do not wipe'] :is(h3, p)")) == [
      "Envelope 1, with card 3", "Sealed for ann 3 days ago",
      "Envelope 3, with card 1", "Sealed for ann yesterday",
    ]
    expect tab.texts(css("[aria-label='Safe to wipe'] h3")) == ["Card 2, from envelope 2"]

    tab.click("Mark card 2 for wiping")
    expect tab.texts(css(".counts dd")) == ["4", "1", "1", "2"]
    for target in ["Card 2 is wiped", "Yes, it's wiped"] { tab.click(target) }
    expect tab.texts(css(".counts dd")) == ["5", "1", "0", "2"]
    expect clear_numbers(bo) == [2, 5, 6, 7, 8]
  })
}

test "the keeper can't wipe a card that's out or held, however long it has been" {
  play(() => {
    (keeper, ann) = (stocked(), joined("ann"))
    borrow(ann, ["Heron"], card: 1)
    give_back(ann, ["Heron"], only_copy(1))
    borrow(ann, ["Heron"], card: 2)
    move_clock(24h * 25)
    for number in [1, 2] {
      expect keeper.send(Server.cupboard.mark_for_wiping(number)) fails e
        and e.message == "Don't wipe card {number}. It may hold ann's only copy of something."
      expect keeper.send(Server.cupboard.mark_wiped(number)) fails e
        and e.message.contains("isn't marked")
    }
  })
}

test "a keeper whose screen is behind is stopped if the reporter has taken a card back"
    with test_tabs {
  play(() => {
    (keeper, ann) = (stocked(), joined("ann"))
    borrow(ann, ["Heron"], card: 1)
    give_back(ann, ["Heron"], copied(1))
    tab = keeper.open_tab("/cupboard")
    tab.set_network(:late_request(2s))
    tab.click("Mark card 1 for wiping")
    ann.send(Server.used_cards.hold_after_all(1))
    expect becomes_true(10s, () => tab.has_text(css("body"), "Don't wipe card 1."))
  })
}

test "if a reporter takes a card back just as it's marked, exactly one of them succeeds" {
  play(() => {
    (keeper, ann) = (stocked(), joined("ann"))
    borrow(ann, ["Heron"], card: 1)
    give_back(ann, ["Heron"], copied(1))
    keepers_turn = each(0, 1)
    replies = tasks.map_index(2, i => if i == keepers_turn {
      keeper.post_call(Server.cupboard.mark_for_wiping(1))
    } else {
      ann.post_call(Server.used_cards.hold_after_all(1))
    })

    expect replies.count(reply => reply.status() == 200) == 1
    is_marked = replies[keepers_turn].status() == 200
    expect keeper.send(Server.cupboard.overview()).held.is_empty() == is_marked
  })
}

test "an old screen can't release a newer interview on the same card" {
  play(() => {
    (keeper, ann) = (stocked(), joined("ann"))
    borrow(ann, ["Heron"], card: 1)
    give_back(ann, ["Heron"], only_copy(1))
    ann.send(Server.used_cards.confirm_copied(1))
    keeper.send(Server.cupboard.mark_for_wiping(1))
    expect ann.send(Server.used_cards.hold_after_all(1)) fails e
      and e.message.contains("Ask the keeper")
    keeper.send(Server.cupboard.mark_wiped(1))

    borrow(ann, ["Heron"], card: 1)
    give_back(ann, ["Heron"], only_copy(1))
    expect ann.send(Server.used_cards.confirm_copied(1)) fails e
      and e.message == "Nothing is held in envelope 1 any more."
    expect ann.send(Server.used_cards.one(1)).envelope == 2
  })
}

test "the keeper checks in a late recorder, and its card is held for the reporter" with test_tabs {
  play(() => {
    (keeper, ann, bo) = (stocked(), joined("ann"), joined("bo"))
    borrow(bo, ["Wren"], card: 1, last: 5)
    borrow(ann, ["Heron", "Fluffy"], card: 4)
    book(bo, ["Robin"], 6, 6)
    move_clock(24h)
    tab = keeper.open_tab("/cupboard/loans")
    expect tab.texts(css("[aria-label='Out now'] p"))
      == ["With ann", "Late. It was due yesterday by noon", "With bo", "Due back today by midnight"]
    expect tab.texts(css("[aria-label=Booked] p")) == ["bo, tomorrow morning"]

    tab.click("Check in Heron")
    tab.click("Check it in")
    expect tab.texts(css("h1")) == ["Put card 4 in envelope 1"]
    expect tab.has_text(css(".hero"), "until ann says that the audio is copied")
    expect ann.send(Server.used_cards.one(4)).is_held and booked_by(ann, "Heron").is_empty()
  })
}

test "the keeper is told to look inside a recorder that has no card on record" with test_tabs {
  play(() => {
    (keeper, ann) = (stocked(), joined("ann"))
    borrow(ann, ["Heron", "Fluffy"], card: 4)
    ann.send(Server.returns.take_card_out(booking_ids(ann, ["Heron"])[0], copied(4)))
    tab = keeper.open_tab("/cupboard/loans")
    tab.click("Check in Fluffy")
    expect tab.is_visible("This ends ann's loan.")
    tab.click("Check it in")
    tab.click("Check in Heron")
    expect tab.is_visible(
      "Check that Heron is empty. If there's a card in it, don't check it in until ann has said which one, so that it's kept safe."
    )
  })
}

test "a check-in doesn't seal a card that the keeper wasn't told about" with test_tabs {
  play(() => {
    (keeper, ann) = (stocked(), joined("ann"))
    borrow(ann, ["Heron"], card: 4)
    ann.send(Server.returns.take_card_out(booking_ids(ann, ["Heron"])[0], copied(4)))
    tab = keeper.open_tab("/cupboard/loans")
    tab.click("Check in Heron")
    ann.send(Server.card_box.put_in_loan(item_id(ann, "Heron"), 5))
    wait(3s)
    tab.click("Check it in")
    expect booked_by(ann, "Heron") == ["ann 0-0 out"]

    tab.click("Check in Heron")
    tab.click("Check it in")
    expect tab.texts(css("h1")) == ["Put card 5 in envelope 1"]
  })
}

test "a reporter can't do the keeper's jobs, even on their own card" {
  play(() => {
    (keeper, ann) = (stocked(), joined("ann"))
    borrow(ann, ["Heron", "Fluffy"], card: 1)
    give_back(ann, ["Heron"], copied(1))
    expect ann.send(Server.cupboard.overview()) fails e and e.kind is :forbidden
    expect ann.send(station.check_in_call(keeper, "Fluffy")) fails e and e.kind is :forbidden
    expect ann.send(Server.cupboard.mark_for_wiping(1)) fails e and e.kind is :forbidden
    keeper.send(Server.cupboard.mark_for_wiping(1))
    expect ann.send(Server.cupboard.mark_wiped(1)) fails e and e.kind is :forbidden
  })
}

test "neither a second tap nor a no hands a card in, or lists one as wiped" with test_tabs {
  play(() => {
    Cast { keeper, ann, .. } = until_noon()
    swap_out(ann, "Heron", copied(1))
    ann.send(Server.card_box.put_in_loan(item_id(ann, "Heron"), 2))
    swap_out(ann, "Heron", copied(2))
    own = ann.open_tab("/")
    own.click("Hand in card 1")
    expect own.is_visible("Is card 1 in the cupboard?")
    own.click("Not yet")
    expect carried(keeper) == ["1 released with ann", "2 released with ann"]
    for target in ["Hand in card 1", "Yes, it's there"] { own.click(target) }
    expect carried(keeper) == ["2 released with ann"]

    tab = keeper.open_tab("/cupboard")
    for target in ["Mark card 1 for wiping", "Card 1 is wiped"] { tab.click(target) }
    expect tab.is_visible("Have you formatted card 1?")
    tab.click("Not yet")
    expect keeper.send(Server.cupboard.overview()).marked.map(it => it.number) == [1]
    for target in ["Card 1 is wiped", "Yes, it's wiped"] { tab.click(target) }
    expect clear_numbers(ann) == [1, 3, 4, 5, 6]

    tab.click("Check in card 2")
    expect tab.is_visible("Is card 2 in the cupboard?")
    tab.press("escape")
    expect carried(keeper) == ["2 released with ann"]
  })
}

test "a yes to an old question doesn't clear a card that has been used and marked again"
    with test_tabs {
  play(() => {
    Cast { keeper, ann, .. } = until_noon()
    give_back(ann, ["Heron"], copied(1))
    tab = keeper.open_tab("/cupboard")
    for target in ["Mark card 1 for wiping", "Card 1 is wiped"] { tab.click(target) }
    keeper.send(Server.cupboard.mark_wiped(1))
    wait(3s)
    borrow(ann, ["Heron"], card: 1)
    give_back(ann, ["Heron"], copied(1))
    keeper.send(Server.cupboard.mark_for_wiping(1))
    wait(3s)
    if tab.is_visible("Yes, it's wiped") { tab.click("Yes, it's wiped") }
    expect not clear_numbers(ann).has(1)
  })
}

test "spares and carried released cards are counted as out on loan" with test_tabs {
  play(() => {
    Cast { keeper, ann, .. } = until_noon()
    ann.send(Server.spares.sign_out([2, 3, 4]))
    swap_out(ann, "Heron", copied(1))
    ann.send(Server.card_box.put_in_loan(item_id(ann, "Heron"), 2))
    (tab, totals) = (keeper.open_tab("/cupboard"), css(".counts dd"))
    expect tab.texts(totals) == ["2", "4", "0", "0"]
    ann.send(Server.used_cards.hold_after_all(1))
    tab.reload()
    expect tab.texts(totals) == ["2", "3", "0", "1"]
    lost_cards.lose(keeper, 3)
    tab.reload()
    expect tab.texts(totals) == ["2", "2", "0", "1"]
  })
}
