import test_tabs { css }
import server/scenarios { move_clock }
import ./account { joined, signed_in }
import ./main { play }
import ./station { book, borrow, copied, give_back, item_id, only_copy, stocked }
import ./cupboard
import ./card_box

with scenarios, test_tabs

test "the keeper loads the starter stock once, and reporters see it by kind and name" {
  play(() => {
    keeper = signed_in("keeper")
    keeper.open_tab("/cupboard/stock").click("Load the starter stock")
    expect keeper.send(Server.stock.add_starter_stock()) fails e
      and e.message.contains("only for an empty cupboard")
    expect joined("ann").open_tab("/equipment").texts(css("h3"))
      == ["Heron", "Robin", "Wren", "Button", "Fluffy", "Lanky"]
  })
}

test "the keeper adds an item, but not under a name that's taken" {
  play(() => {
    tab = stocked().open_tab("/cupboard/stock")
    tab.type("Name", "heron ")
    tab.click("Add equipment")
    expect tab.is_visible("There's already something called Heron.")
    tab.type("Name", "Magpie")
    tab.click("Add equipment")
    expect tab.is_visible("Edit Magpie")
  })
}

test "the keeper renames an item and takes it out of service" {
  play(() => {
    tab = stocked().open_tab("/cupboard/stock")
    tab.click("Edit Wren")
    tab.type("Name", "Robin")
    tab.click("Save")
    expect tab.has_text(css("form"), "There's already something called Robin.")
    tab.type("Name", "Jenny")
    tab.click("In service")
    tab.click("Save")
    expect tab.has_text(css("li", showing: "Jenny"), "Out of service")
  })
}

test "a reporter can't change the stock" {
  play(() => {
    (keeper, ann) = (stocked(), joined("ann"))
    id = item_id(ann, "Wren")
    was = keeper.send(Server.stock.details(id))
    renaming = Server.stock.update_item(id, Edit.of(was, Details { ..was, name: "Mine" }))
    expect ann.send(renaming) fails e and e.kind is :forbidden
    expect ann.send(Server.stock.add_item(:recorder, "Mine", "", :red)) fails e
      and e.kind is :forbidden
    expect not ann.open_tab("/cupboard/stock").is_visible("Add equipment")
  })
}

test "the keeper adds the next card, and removes one that's broken" {
  play(() => {
    keeper = stocked()
    tab = keeper.open_tab("/cupboard/stock")
    tab.click("Add card")
    tab.click("Remove card 2")
    tab.click("Remove it")
    expect keeper.send(Server.stock.list()).cards.map(it => it.number) == [1, 3, 4, 5, 6, 7]
    tab.type("Number on the card", "3")
    tab.click("Add card")
    expect tab.is_visible("There's already a card 3.")
  })
}

test "the stock says where each card is, and only offers to remove those without audio" {
  play(() => {
    (keeper, ann) = (stocked(), joined("ann"))
    for number in 1..=3 {
      borrow(ann, ["Heron"], card: number)
      give_back(ann, ["Heron"], if number == 1 { only_copy(1) } else { copied(number) })
    }

    keeper.send(Server.cupboard.mark_for_wiping(3))
    borrow(ann, ["Heron"], card: 4)
    ann.send(Server.card_box.put_in(item_id(ann, "Wren"), 5))
    tab = keeper.open_tab("/cupboard/stock")
    expect tab.texts(css("li small"))[6..] == [
      "Held for ann, in envelope 1",
      "Copied by ann, and safe to wipe",
      "Marked for wiping",
      "Out with ann, in Heron",
      "Clear, in Wren",
      "Clear, in the box",
    ]
    for number in 1..=6 {
      is_offered = tab.is_visible("Remove card {number}")
      expect is_offered == [3, 5, 6].has(number)
      expect is_offered != (keeper.send(Server.stock.remove_card(number)) fails _)
    }
  })
}

test "the keeper removes an item, but not while it's booked" {
  play(() => {
    (keeper, ann) = (stocked(), joined("ann"))
    ann.send(Server.card_box.put_in(item_id(ann, "Wren"), 5))
    book(ann, ["Wren"], 0, 0)
    tab = keeper.open_tab("/cupboard/stock")
    tab.click("Edit Wren")
    tab.click("Remove")
    tab.click("Remove it")
    expect tab.has_text(css("body"), "Wren is booked or out.")
    move_clock(4h)
    tab.click("Remove")
    tab.click("Remove it")
    expect tab.address() == "/cupboard/stock" and not tab.is_visible("Edit Wren")
    expect tab.count(css("small", text: "Clear, in the box")) == 6
  })
}
