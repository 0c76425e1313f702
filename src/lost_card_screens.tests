import test_tabs { BrowserTab, css }
import server/scenarios { kill, start }
import ./carrying { Cast, cast }
import ./cupboard
import ./lost_cards { at_the_fair, lose }
import ./main { play }
import ./station { borrow, clear_numbers, copied, give_back }

with scenarios, test_tabs

// What the Stock screen says of a card, and then its buttons.
fn row(tab: BrowserTab, number: Int) -> List<Text> {
  tab.texts(css(".stocked-card:nth-child({number}) :is(small, button)"))
}

test "the keeper reports a spare lost from With reporters, and seals it when it turns up" {
  play(() => {
    Cast { keeper, ann, .. } = at_the_fair()
    (tab, carried) = (keeper.open_tab("/cupboard"), css("[aria-label='With reporters'] h3"))
    tab.click("Report card 2 lost")
    expect tab.is_visible("Is card 2 lost?")
    tab.click("Not now")
    expect tab.count(carried) == 3
    tab.click("Report card 2 lost")
    tab.click("Report it lost")
    expect tab.texts(carried) == ["Card 3, with ann", "Card 4, with ann"]
    expect ann.open_tab("/").texts(css("main h3")) == ["Heron", "Card 3", "Card 4"]

    kill()
    start([])
    tab.visit("/cupboard/stock")
    expect row(tab, 1) == ["Out with ann, in Heron"]
    expect row(tab, 2) == [
      "Lost today (Mon 1 Mar), and last with ann. It may hold ann's only copy of something.",
      "It turned up",
    ]
    expect row(tab, 3) == ["A spare, with ann", "Report lost"]
    tab.click("Card 2 turned up")
    expect tab.is_visible("Put card 2 in envelope 1")
  })
}

test "on Stock, a clear card is lost, turns up, is lost again and is replaced" {
  play(() => {
    Cast { keeper, .. } = at_the_fair()
    tab = keeper.open_tab("/cupboard/stock")
    for target in ["Report card 6 lost", "Report it lost"] { tab.click(target) }
    expect row(tab, 6) == ["Lost today (Mon 1 Mar), and last in the box", "It turned up", "Remove"]
    tab.click("Card 6 turned up")
    expect tab.is_visible("Put card 6 in the box.")
    expect row(tab, 6) == ["Clear, in the box", "Report lost", "Remove"]

    for target in ["Report card 6 lost", "Report it lost", "Remove card 6", "Remove it"] {
      tab.click(target)
    }

    expect clear_numbers(keeper) == [5]
    tab.click("Add card")
    expect clear_numbers(keeper) == [5, 6]
  })
}

test "a used card that's lost says so wherever it's shown, and nobody is asked to move or copy it" {
  play(() => {
    Cast { keeper, ann, .. } = cast()
    borrow(ann, ["Heron"], card: 1)
    give_back(ann, ["Heron"], copied(1))
    lose(keeper, 1)
    own = ann.open_tab("/")
    expect own.is_visible("It's been reported lost.")
    own.click("Wait, keep card 1")
    expect own.texts(css("h1")) == ["Card 1 is lost"]
    own.click("Done")
    expect own.is_visible("It's been reported lost.")

    tab = keeper.open_tab("/cupboard")
    expect tab.texts(css("dd")) == ["5", "0", "0", "1"]
    expect tab.texts(css("article :is(h3, p, button)"))
      == ["Envelope 1, with card 1", "Sealed for ann today", "It's been reported lost."]
    expect keeper.send(Server.cupboard.mark_moved(1)) fails e and e.kind is :invalid

    own.click("I've copied envelope 1")
    own.click("Yes, it can be wiped")
    expect own.is_visible("Thank you. Card 1 can be wiped if it turns up.")
  })
}

test "a cupboard whose cards are all lost isn't taken for one that was never stocked" {
  play(() => {
    Cast { keeper, .. } = cast()
    for number in 1..=6 { lose(keeper, number) }
    expect keeper.open_tab("/cupboard").texts(css("dd")) == ["0", "0", "0", "0"]
  })
}
