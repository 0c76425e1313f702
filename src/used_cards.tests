import test_tabs { css }
import server/scenarios { becomes_true, move_clock, wait }
import ./account { joined, signed_in }
import ./cupboard
import ./main { play }
import ./station { book, booked_by, booking_ids, borrow, give_back, item_id, only_copy, stocked }
import ./returns
import ./stock
import ./card_box
import ./extensions

with scenarios, test_tabs

test "a reporter returns their only copy, is given an envelope, and makes the recorder ready" {
  play(() => {
    (_, ann) = (stocked(), joined("ann"))
    borrow(ann, ["Heron", "Fluffy"], card: 4)
    tab = ann.open_tab("/")
    tab.click("Return Heron and Fluffy")
    tab.click("It's back in the cupboard")
    expect tab.is_visible("First say whether card 4 holds your only copy of anything.")
    tab.click("Yes, keep it safe")
    tab.click("It's back in the cupboard")
    tab.reload()
    expect tab.texts(css("h1")) == ["Put card 4 in envelope 1"] and not tab.is_visible("Card 4")

    tab.click("Card 5")
    tab.click("It's in")
    expect tab.texts(css("h3")) == ["Envelope 1"]
    tab.visit("/equipment")
    expect tab.texts(css("[aria-label=Heron] .status")) == ["Ready, with card 5"]
  })
}

test "a reporter says that a card can be wiped, and then thinks again" {
  play(() => {
    (_, ann) = (stocked(), joined("ann"))
    borrow(ann, ["Heron", "Fluffy"], card: 4)
    tab = ann.open_tab("/")
    tab.click("Return Heron and Fluffy")
    tab.click("Fluffy")
    tab.click("No, it can be wiped")
    tab.click("It's back in the cupboard")
    expect tab.texts(css("h1")) == ["Put card 4 in the wiping tray"]
    expect booked_by(ann, "Fluffy") == ["ann 0-0 out"]
    tab.click("Leave it empty")
    tab.click("Wait, keep card 4")
    expect tab.texts(css("h1")) == ["Put card 4 in envelope 1"]
  })
}

test "each screen that asks about a card needs an answer, and sends the last one that was chosen" {
  (opening, sending) = each(
    ("Return Heron", "It's back in the cupboard"),
    ("Swap the card in Heron", "Take the card out"),
    ("Pass on Heron", "Offer it to them"),
  )
  is_only_copy = each(true, false)
  play(() => {
    (_, ann, bo) = (stocked(), joined("ann"), joined("bo"))
    borrow(ann, ["Heron"], card: 4)
    book(bo, ["Heron"], 1, 1)
    tab = ann.open_tab("/")
    tab.click(opening)
    tab.click(sending)
    expect tab.is_visible("First say whether card 4 holds your only copy of anything.")

    (yes, no) = ("Yes, keep it safe", "No, it can be wiped")
    for choice in if is_only_copy { [no, yes] } else { [yes, no] } { tab.click(choice) }
    tab.click(sending)
    place = if is_only_copy { "envelope 1" } else { "the wiping tray" }
    is_kept = not is_only_copy and opening != "Return Heron"
    heading: Text = if is_kept {
      "Keep card 4 until you hand it in"
    } else {
      "Put card 4 in {place}"
    }

    expect tab.texts(css("h1")) == [heading]
    expect ann.send(Server.used_cards.one(4)).is_held == is_only_copy
  })
}

test "a reporter sees only their own envelopes, oldest first, and confirms that one is copied" {
  play(() => {
    (_, ann, bo) = (stocked(), joined("ann"), joined("bo"))
    for (reporter, number) in [(copy ann, 5), (copy bo, 1), (copy ann, 2)] {
      borrow(reporter, ["Heron"], card: number)
      give_back(reporter, ["Heron"], only_copy(number))
      move_clock(24h)
    }

    tab = ann.open_tab("/")
    expect tab.texts(css("h3")) == ["Envelope 1", "Envelope 3"]
    expect tab.texts(css("h3 + p")) == ["Card 5, sealed 3 days ago", "Card 2, sealed yesterday"]
    tab.click("I've copied envelope 3")
    tab.click("Not yet")
    expect ann.send(Server.used_cards.one(2)).is_held
    tab.click("I've copied envelope 3")
    tab.click("Yes, it can be wiped")
    expect not ann.send(Server.used_cards.one(2)).is_held
      and ann.send(Server.used_cards.one(5)).is_held
    expect bo.send(Server.used_cards.one(5)) fails e and e.kind is :not_found
  })
}

test "a reporter can release their card however overdue it is, and it goes back into use" {
  days = each(0, 31, 366, 20_000)
  play(() => {
    (keeper, ann) = (stocked(), joined("ann"))
    borrow(ann, ["Heron"], card: 4)
    give_back(ann, ["Heron"], only_copy(4))
    keeper.send(Server.cupboard.ask_for(1))
    move_clock(24h * days)

    (later_keeper, later_ann) = (signed_in("keeper"), signed_in("ann"))
    tab = later_ann.open_tab("/")
    tab.click("I've copied envelope 1")
    tab.click("Yes, it can be wiped")
    expect tab.is_visible("You've said that it can be wiped.")
    later_keeper.send(Server.cupboard.mark_for_wiping(4))
    later_keeper.send(Server.cupboard.mark_wiped(4))
    borrow(later_ann, ["Heron"], card: 4)
  })
}

test "a card that has been held for 91 days stays held when its reporter extends another loan" {
  play(() => {
    (_, ann) = (stocked(), joined("ann"))
    borrow(ann, ["Heron"], card: 1)
    give_back(ann, ["Heron"], only_copy(1))
    move_clock(24h * 91)

    (later_keeper, later_ann) = (signed_in("keeper"), signed_in("ann"))
    borrow(later_ann, ["Robin"], card: 2)
    afternoon = station.monday_morning + 91 * 3 + 1
    later_ann.send(Server.extensions.keep_until(booking_ids(later_ann, ["Robin"]), afternoon))
    card = later_ann.send(Server.used_cards.one(1))
    expect card.is_held and card.is_mine and card.envelope == 1
    expect later_keeper.send(Server.cupboard.mark_for_wiping(1)) fails e
      and e.message.starts_with("Don't wipe card 1.")
  })
}

test "a card can be released after its loan was checked in years late, and its recorder removed" {
  play(() => {
    (_, ann) = (stocked(), joined("ann"))
    borrow(ann, ["Heron"], card: 4)
    move_clock(24h * 1_000)
    keeper = signed_in("keeper")
    station.check_in(keeper, "Heron")
    keeper.send(Server.stock.remove_item(item_id(keeper, "Heron")))
    move_clock(24h * 1_000)

    signed_in("ann").send(Server.used_cards.confirm_copied(1))
    signed_in("keeper").send(Server.cupboard.mark_for_wiping(4))
  })
}

test "a reporter swaps a full card for a clear one" {
  play(() => {
    (_, ann) = (stocked(), joined("ann"))
    borrow(ann, ["Heron"], card: 4)
    tab = ann.open_tab("/")
    tab.click("Swap the card in Heron")
    tab.click("Yes, keep it safe")
    tab.click("Take the card out")
    expect tab.has_text(css(".hero"), "Bring it to the cupboard when you're next in.")
    tab.click("Card 6")
    tab.click("It's in")
    expect tab.is_visible("Card 6 is in Heron.")
  })
}

test "an answer isn't carried over to a card that was put in from another device" {
  play(() => {
    (_, ann) = (stocked(), joined("ann"))
    borrow(ann, ["Heron"], card: 4)
    tab = ann.open_tab("/")
    tab.click("Return Heron")
    tab.click("No, it can be wiped")
    ann.send(Server.returns.take_card_out(booking_ids(ann, ["Heron"])[0], only_copy(4)))
    ann.send(Server.card_box.put_in_loan(item_id(ann, "Heron"), 5))
    expect becomes_true(5s, () => tab.is_visible("Does card 5 hold your only copy of anything?"))
    expect not tab.is_checked("No, it can be wiped")
  })
}

test "a card that's declared after its loan was checked in isn't left in the recorder as clear" {
  play(() => {
    (keeper, ann) = (stocked(), joined("ann"))
    borrow(ann, ["Heron"], card: 4)
    [id] = booking_ids(ann, ["Heron"]) else never
    ann.send(Server.returns.take_card_out(id, only_copy(4)))
    tab = ann.open_tab("/")
    tab.click("Return Heron")
    station.check_in(keeper, "Heron")
    wait(3s)
    tab.click("say which one")
    tab.click("Card 3")
    tab.click("It's in")
    expect tab.is_visible(
      "Heron isn't out with you any more. If you've recorded on card 3, keep it with you and tell the keeper."
    )
    expect ann.send(Server.card_box.clear_cards()).all(card => card.recorder is none)
  })
}
