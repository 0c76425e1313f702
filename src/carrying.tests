import test_tabs { css }
import server/scenarios { TestClient, move_clock }
import ./card_box
import ./cupboard
import ./logbook
import ./main { play }
import ./people { invited }
import ./reminders { next_morning }
import ./station { borrow, give_back, carried, copied, only_copy, sighted, stocked, swap_out }
import ./stock
import ./used_cards

with scenarios, test_tabs

pub data Cast {
  keeper: TestClient,
  ann: TestClient,
  bo: TestClient,
  cy: TestClient,
  ann_id: Text,
  bo_id: Text,
}

pub fn cast() -> Cast {
  (keeper, (ann, ann_id), (bo, bo_id), (cy, _)) =
    (stocked(), invited("ann"), invited("bo"), invited("cy"))
  Cast { keeper, ann, bo, cy, ann_id, bo_id }
}

// Ann has Heron for all of Monday, with card 1 in it.
pub fn monday() -> Cast {
  people = cast()
  borrow(people.ann, ["Heron"], card: 1, last: 2)
  people
}

// The same, but only until noon.
pub fn until_noon() -> Cast {
  people = cast()
  borrow(people.ann, ["Heron"], card: 1)
  people
}

// The newest entries about a card in the logbook, oldest first.
pub fn logged(keeper: TestClient, number: Int, count: Size) -> List<Text> {
  lines = keeper.send(Server.logbook.latest()).lines.filter(it => it.thing == "Card {number}")
  lines[..count].reversed().map(it => "{it.who}: {it.action}")
}

test "a card that's confirmed while it's carried isn't safe to wipe, and bringing it in doesn't release it" {
  play(() => {
    Cast { keeper, ann, bo, .. } = monday()
    swap_out(ann, "Heron", only_copy(1))
    seen = sighted(keeper, 1)
    ann.send(Server.used_cards.confirm_copied(1))
    expect carried(keeper) == ["1 released with ann"]
      and keeper.send(Server.cupboard.overview()).copied.is_empty()
    expect keeper.send(Server.stock.list()).cards[0].whereabouts
      == "Copied by ann, who is carrying it"
    expect keeper.send(Server.cupboard.mark_for_wiping(1)) fails e
      and e.message == "Card 1 is still with ann."

    ann.send(Server.used_cards.hold_after_all(1))
    expect bo.send(Server.carrying.put_away(seen)) fails e and e.kind is :forbidden
    keeper.send(Server.carrying.put_away(seen))
    expect carried(keeper).is_empty() and ann.send(Server.used_cards.one(1)).is_held
    expect logged(keeper, 1, 1) == ["Keeper: Checked it in for ann"]
    expect keeper.send(Server.cupboard.mark_for_wiping(1)) fails e
      and e.message.starts_with("Don't wipe card 1.")
    expect ann.send(Server.carrying.put_away(seen)) fails e and e.message.contains("has changed")

    ann.send(Server.used_cards.confirm_copied(1))
    keeper.send(Server.cupboard.mark_for_wiping(1))
  })
}

test "a card that's taken back is only to be moved from the tray if it had been handed in" {
  is_handed_in_first = each(false, true)
  play(() => {
    Cast { keeper, ann, .. } = monday()
    swap_out(ann, "Heron", copied(1))
    if is_handed_in_first { ann.send(Server.carrying.put_away(sighted(keeper, 1))) }
    ann.open_tab("/").click("Wait, keep card 1")
    expect ann.send(Server.used_cards.one(1)).envelope == 1

    request = "Move card 1 from the wiping tray to envelope 1"
    expect keeper.open_tab("/cupboard").is_visible(request) == is_handed_in_first
    if not is_handed_in_first {
      expect carried(keeper) == ["1 held with ann"]
      ann.send(Server.carrying.put_away(sighted(keeper, 1)))
      expect not keeper.open_tab("/cupboard").is_visible(request)
      expect logged(keeper, 1, 1) == ["ann: Handed it in"]
    }
  })
}

test "an old screen can't put away a card that has been taken back, or used again" {
  is_used_again = each(false, true)
  play(() => {
    Cast { keeper, ann, .. } = monday()
    swap_out(ann, "Heron", copied(1))
    putting_away = Server.carrying.put_away(sighted(keeper, 1))
    if is_used_again {
      ann.send(putting_away)
      keeper.send(Server.cupboard.mark_for_wiping(1))
      keeper.send(Server.cupboard.mark_wiped(1))
      borrow(ann, ["Robin"], card: 1)
      swap_out(ann, "Robin", copied(1))
    } else {
      ann.send(Server.used_cards.hold_after_all(1))
    }

    for client in [copy ann, copy keeper] {
      expect client.send(putting_away) fails e and e.message.contains("has changed")
    }

    expect carried(keeper).size == 1
  })
}

test "the morning's mail asks for carried cards once their reporter has no recorder out" {
  play(() => {
    Cast { keeper, ann, .. } = cast()
    borrow(ann, ["Heron", "Fluffy"], card: 1, last: 20)
    swap_out(ann, "Heron", copied(1))
    ann.send(Server.card_box.put_in_loan(station.item_id(ann, "Heron"), 2))
    swap_out(ann, "Heron", only_copy(2))
    expect next_morning(["ann", "keeper"]).all(lines => lines.is_empty())
    give_back(ann, ["Heron"], none)
    expect next_morning(["ann"])[0] == ["Please bring cards 1 and 2 in to the cupboard."]
    expect carried(keeper).size == 2
  })
}

// ## Through the page

pub const own_list = css("[aria-label='Cards with you'] :is(h3, p)")
pub const keepers_list = css("[aria-label='With reporters'] :is(h3, p)")

test "a reporter sees the cards that she carries, and the keeper sees everyone's" {
  play(() => {
    Cast { keeper, ann, bo, cy, .. } = monday()
    swap_out(ann, "Heron", only_copy(1))
    move_clock(48h)
    ann.send(Server.used_cards.confirm_copied(1))
    borrow(bo, ["Robin"], card: 2)
    swap_out(bo, "Robin", only_copy(2))
    move_clock(24h)
    anns: List<Text> = [
      "Released, and carried for 3 days",
      "It goes in the cupboard in envelope 1.",
    ]
    bos: List<Text> = [
      "Held, and carried since yesterday",
      "It goes in the cupboard in envelope 2.",
    ]
    expect ann.open_tab("/").texts(own_list) == ["Card 1"] + anns
    expect cy.open_tab("/").count(own_list) == 0

    tab = keeper.open_tab("/cupboard")
    expect tab.texts(keepers_list) == ["Card 1, with ann"] + anns + ["Card 2, with bo"] + bos
    expect tab.is_visible("There's nothing to wipe.") and tab.is_visible("bo is carrying it.")
    for target in ["Check in card 1", "Yes, it's there"] { tab.click(target) }
    expect tab.texts(keepers_list) == ["Card 2, with bo"] + bos
    expect tab.texts(css("[aria-label='Safe to wipe'] h3")) == ["Card 1, from envelope 1"]
  })
}

test "returning a recorder leads to the cards that are still to be handed in" {
  last_press = each("", "Leave it empty", "It's in")  // The first is for an empty recorder.
  play(() => {
    Cast { keeper, ann, .. } = monday()
    swap_out(ann, "Heron", copied(1))
    if last_press != "" {
      ann.send(Server.card_box.put_in_loan(station.item_id(ann, "Heron"), 2))
    }

    tab = ann.open_tab("/")
    tab.click("Return Heron")
    if last_press != "" { tab.click("Yes, keep it safe") }
    tab.click("It's back in the cupboard")
    if last_press != "" {
      expect tab.is_visible("You still have card 1 to hand in. That's next.")
      if last_press == "It's in" { tab.click("Card 3") }
      tab.click(last_press)
    }

    expect tab.texts(own_list)
      == ["Card 1", "Released, and carried since today", "It goes in the wiping tray."]
    expect tab.address() == "/carrying"
    for target in ["Hand in card 1", "Yes, it's there"] { tab.click(target) }
    expect tab.is_visible("You aren't carrying any cards.")
    keeper.send(Server.cupboard.mark_for_wiping(1))
  })
}

test "a card that goes in after a swap is on loan, even if the old one has been handed in meanwhile" {
  play(() => {
    Cast { keeper, ann, .. } = monday()
    tab = ann.open_tab("/")
    for target in ["Swap the card in Heron", "Yes, keep it safe", "Take the card out"] {
      tab.click(target)
    }

    keeper.send(Server.carrying.put_away(sighted(keeper, 1)))
    tab.reload()
    tab.click("Card 2")
    tab.click("It's in")
    expect tab.is_visible("Card 2 is in Heron.")
  })
}
