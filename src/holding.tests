// A keeper holds a card that's listed as clear, since it turns out to have an interview on it.
import test_tabs { BrowserTab, css }
import server/scenarios { TestClient, checkpoint }
import ./card_box
import ./cupboard
import ./letters { mail_to }
import ./logbook
import ./main { play }
import ./people { invited }
import ./station { book, clear_numbers, collect, item_id, stocked }
import ./stock

with scenarios, test_tabs

// Goes as far as the question of whether that's the right card and person.
pub fn begin_holding(keeper: TestClient, number: Int, name: Str) -> BrowserTab {
  tab = keeper.open_tab("/cupboard")
  tab.click("Hold a clear card")
  tab.click("Card {number}")
  tab.type(css("[role=combobox]"), name)
  tab.click("Hold it for them")
  tab
}

test "the keeper holds a clear card for a reporter, and it's then a held card like any other" {
  play(() => {
    (keeper, (ann, _)) = (stocked(), invited("ann"))
    keeper.send(Server.card_box.put_in(item_id(ann, "Heron"), 2))
    (since, tab) = (checkpoint(), begin_holding(keeper, 2, "ann"))
    expect tab.is_visible("Hold card 2 for ann?")
    tab.click("Not now")
    expect clear_numbers(ann).size == 6
    tab.click("Hold it for them")
    tab.click("Hold it")
    expect tab.texts(css("h1")) == ["Put card 2 in envelope 1"]
    expect clear_numbers(ann) == [1, 3, 4, 5, 6]
    expect ann.open_tab("/equipment").texts(css("[aria-label=Heron] .status"))
      == ["Needs a clear card"]
    expect mail_to("ann", since) == [
      "Keeper has held card 2 for you. It's safe in envelope 1 until you say that its audio is copied.",
    ]
    line = copy keeper.send(Server.logbook.latest()).lines[0]
    expect "{line.who}, {line.thing}: {line.action}"
      == "Keeper, Card 2: Sealed it in envelope 1 for ann"

    expect keeper.send(Server.cupboard.mark_for_wiping(2)) fails e
      and e.message.starts_with("Don't wipe card 2.")
    expect keeper.send(Server.stock.remove_card(2)) fails e
      and e.message.contains("can't be removed")
    book(ann, ["Heron"], 0, 0)
    expect collect(ann, ["Heron"], card: 2) fails e and e.message.starts_with("Card 2 isn't clear")

    hers = ann.open_tab("/")
    hers.click("Edit the note for envelope 1")
    hers.type("Who did you interview?", "Mrs Okafor")
    hers.click("Save note")
    expect hers.texts(css(".note")) == ["Mrs Okafor"]
    hers.click("I've copied envelope 1")
    hers.click("Yes, it can be wiped")
    expect keeper.open_tab("/cupboard").texts(css("[aria-label='Safe to wipe'] h3"))
      == ["Card 2, from envelope 1"]
  })
}
