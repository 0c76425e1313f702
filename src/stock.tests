import test_tabs { css }
import server/scenarios
import ./account { joined, signed_in }
import ./main { play }
import ./station { item_id, stocked }

with scenarios, test_tabs

test "the keeper loads the starter stock once, and reporters see it by kind and name" {
  play(() => {
    keeper = signed_in("keeper")
    keeper.open_tab("/cupboard/stock").click("Load the starter stock")
    expect keeper.send(Server.stock.add_starter_stock()) fails e
      and e.message.contains("only for an empty cupboard")
    expect joined("ann").open_tab("/equipment").texts(css("h3"))
      == ["Heron", "Robin", "Wren", "Button", "Fluffy", "Lanky"]
  })
}

test "the keeper adds an item, but not under a name that's taken" {
  play(() => {
    tab = stocked().open_tab("/cupboard/stock")
    tab.type("Name", "heron ")
    tab.click("Add equipment")
    expect tab.is_visible("There's already something called Heron.")
    tab.type("Name", "Magpie")
    tab.click("Add equipment")
    expect tab.is_visible("Edit Magpie")
  })
}

test "the keeper renames an item and takes it out of service" {
  play(() => {
    tab = stocked().open_tab("/cupboard/stock")
    tab.click("Edit Wren")
    tab.type("Name", "Robin")
    tab.click("Save")
    expect tab.has_text(css("form"), "There's already something called Robin.")
    tab.type("Name", "Jenny")
    tab.click("In service")
    tab.click("Save")
    expect tab.has_text(css("li", showing: "Jenny"), "Out of service")
  })
}

test "a reporter can't change the stock" {
  play(() => {
    (keeper, ann) = (stocked(), joined("ann"))
    id = item_id(ann, "Wren")
    was = keeper.send(Server.stock.details(id))
    renaming = Server.stock.update_item(id, Edit.of(was, Details { ..was, name: "Mine" }))
    expect ann.send(renaming) fails e and e.kind is :forbidden
    expect ann.send(Server.stock.add_item(:recorder, "Mine", "", :red)) fails e
      and e.kind is :forbidden
    expect not ann.open_tab("/cupboard/stock").is_visible("Add equipment")
  })
}

test "the keeper adds the next card, and removes one that's broken" {
  play(() => {
    keeper = stocked()
    tab = keeper.open_tab("/cupboard/stock")
    tab.click("Add card")
    tab.click("Remove card 2")
    tab.click("Remove it")
    expect keeper.send(Server.stock.list()).cards.map(it => it.number) == [1, 3, 4, 5, 6, 7]
    tab.type("Number on the card", "3")
    tab.click("Add card")
    expect tab.is_visible("There's already a card 3.")
  })
}
