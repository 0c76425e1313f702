import test_tabs { css }
import server/scenarios { becomes_true, wait }
import ./carrying { Cast, cast, keepers_list, monday, own_list }
import ./main { play }
import ./passing_spares { offering }
import ./spares
import ./station { book, borrow, carried, clear_numbers, copied, give_back, item_id, swap_out }
import ./card_box
import ./stock

with scenarios, test_tabs

const tiles = css(".card-choices small")

test "a reporter takes spares as she picks up and afterward, and both screens list them" {
  play(() => {
    Cast { keeper, ann, bo, .. } = cast()
    keeper.send(Server.card_box.put_in(item_id(keeper, "Wren"), 6))
    book(ann, ["Heron"], 0, 2)
    tab = ann.open_tab("/")
    expect not tab.is_visible("Take spare cards")
    for target in ["Pick up Heron", "Card 1", "Spare 3", "Spare 2", "Spare 5", "Spare 5"] {
      tab.click(target)
    }

    expect not tab.is_visible("Spare 1") and not tab.is_visible("Spare 6")
    tab.click("I'm taking it")
    today = "Spare, and carried since today"
    expect tab.texts(own_list) == ["Card 2", today, "Card 3", today]

    for target in ["Take spare cards", "Spare 4", "Spare 5", "I'm taking them"] {
      tab.click(target)
    }

    expect tab.is_visible("You can carry at most 3 spares.")
    tab.click("Spare 5")
    tab.click("I'm taking them")
    expect keeper.open_tab("/cupboard").texts(keepers_list)
      == ["Card 2, with ann", today, "Card 3, with ann", today, "Card 4, with ann", today]
    expect bo.open_tab("/").count(own_list) == 0
  })
}

test "a spare that someone else takes meanwhile is refused, and isn't just left out" {
  play(() => {
    Cast { keeper, ann, bo, .. } = monday()
    book(bo, ["Robin"], 0, 0)
    tab = bo.open_tab("/")
    for target in ["Pick up Robin", "Card 3", "Spare 2"] { tab.click(target) }
    ann.send(Server.spares.sign_out([2]))
    wait(3s)
    tab.click("I'm taking it")
    expect tab.is_visible("Card 2 isn't in the box of clear cards. Choose another spare.")
    tab.click("Spare 2")
    tab.click("I'm taking it")
    expect tab.is_visible("Card 3 is in Robin.") and carried(keeper) == ["2 spare with ann"]
  })
}

test "her spares come first for a recorder that she has or picks up, even if they're the last cards" {
  is_picking_up = each(true, false)
  play(() => {
    Cast { keeper, ann, .. } = monday()
    ann.send(Server.spares.sign_out([5, 6]))
    swap_out(ann, "Heron", copied(1))
    book(ann, ["Robin"], 0, 0)
    expect ann.open_tab("/equipment/{item_id(ann, "Wren")}/card").texts(tiles)
      == List.filled(3, Text("In the box"))

    tab = ann.open_tab("/")
    tab.click(if is_picking_up { "Pick up Robin" } else { "Put a card in Heron" })
    expect tab.texts(tiles) == ["Spare", "Spare", "In the box", "In the box", "In the box"]
    for number in 2..=4 { keeper.send(Server.stock.remove_card(number)) }
    expect becomes_true(5s, () => tab.texts(tiles) == ["Spare", "Spare"])
    expect tab.count(css(".alert.danger")) == 0
    tab.click("Card 6")
    tab.click(if is_picking_up { "I'm taking it" } else { "It's in" })
    expect tab.is_visible("Card 6 is in {if is_picking_up { "Robin" } else { "Heron" }}.")
  })
}

test "a reporter passes on some of her spares, and the taker puts one straight in" {
  play(() => {
    Cast { keeper, ann, bo, .. } = monday()
    ann.send(Server.spares.sign_out([4, 5, 6]))
    book(bo, ["Heron"], 3, 3)
    giver = ann.open_tab("/")
    for target in [
      "Pass on Heron", "Yes, keep it safe", "Spare 5", "Spare 6", "Offer it to them", "Done",
    ] {
      giver.click(target)
    }

    line = "It comes with spare cards 5 and 6."
    expect giver.is_visible(line)
      and giver.is_visible("Hand in card 4")
      and not giver.is_visible("Hand in card 5")

    taker = bo.open_tab("/")
    expect taker.is_visible(line) and taker.count(own_list) == 0
    taker.click("Take over Heron")
    expect taker.is_visible(line)
      and taker.texts(tiles) == ["Spare", "Spare", "In the box", "In the box"]
    taker.click("Card 5")
    taker.click("It's in my hands")
    expect taker.is_visible("Card 5 is in Heron.")
    expect carried(keeper) == ["1 held with ann", "4 spare with ann", "6 spare with bo"]
  })
}

test "a reporter has to say whether she recorded on a spare, and her last answer is followed" {
  was_recorded_on = each(true, false)
  play(() => {
    Cast { keeper, ann, .. } = monday()
    ann.send(Server.spares.sign_out([2, 3]))
    give_back(ann, ["Heron"], copied(1))
    tab = ann.open_tab("/")
    tab.click("Hand in card 2")
    tab.click("Hand it in")
    expect tab.is_visible("First say whether you recorded on card 2.")

    (yes, no) = ("Yes, I recorded on it", "No, it's unused")
    for choice in if was_recorded_on { [no, yes] } else { [yes, no] } { tab.click(choice) }
    tab.set_network(each(:ok, :lost_reply(1)))
    tab.click("Hand it in")
    if was_recorded_on {
      expect becomes_true(45s, () => tab.texts(css("h1")) == ["Put card 2 in envelope 1"])
      tab.click("Done")
    }

    expect becomes_true(45s, () => tab.address() == "/carrying")
    expect clear_numbers(ann).has(2) != was_recorded_on and carried(keeper) == ["3 spare with ann"]
  })
}

test "the keeper checks in a spare once she has confirmed it, and is given its envelope" {
  play(() => {
    Cast { keeper, .. } = offering([2])
    tab = keeper.open_tab("/cupboard")
    tab.click("Check in card 2")
    expect tab.is_visible("You can't answer for ann, so it will go in an envelope.")
    tab.click(css("dialog button", text: "Check it in"))
    expect tab.texts(css("h1")) == ["Put card 2 in envelope 2"]
    expect tab.has_text(css(".hero"), "until ann says")
  })
}
