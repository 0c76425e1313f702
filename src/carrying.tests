import test_tabs
import server/scenarios { TestClient }
import ./cupboard
import ./logbook
import ./main { play }
import ./people { invited }
import ./station { borrow, carried, copied, only_copy, sighted, stocked, swap_out }
import ./stock
import ./used_cards

with scenarios, test_tabs

pub data Cast {
  keeper: TestClient,
  ann: TestClient,
  bo: TestClient,
  cy: TestClient,
  ann_id: Text,
  bo_id: Text,
}

pub fn cast() -> Cast {
  (keeper, (ann, ann_id), (bo, bo_id), (cy, _)) =
    (stocked(), invited("ann"), invited("bo"), invited("cy"))
  Cast { keeper, ann, bo, cy, ann_id, bo_id }
}

// Ann has Heron for all of Monday, with card 1 in it.
pub fn monday() -> Cast {
  people = cast()
  borrow(people.ann, ["Heron"], card: 1, last: 2)
  people
}

// The newest entries about a card in the logbook, oldest first.
pub fn logged(keeper: TestClient, number: Int, count: Size) -> List<Text> {
  lines = keeper.send(Server.logbook.latest()).lines.filter(it => it.thing == "Card {number}")
  lines[..count].reversed().map(it => "{it.who}: {it.action}")
}

test "a card that's confirmed while it's carried isn't safe to wipe, and bringing it in doesn't release it" {
  play(() => {
    Cast { keeper, ann, bo, .. } = monday()
    swap_out(ann, "Heron", only_copy(1))
    seen = sighted(keeper, 1)
    ann.send(Server.used_cards.confirm_copied(1))
    expect carried(keeper) == ["1 released with ann"]
      and keeper.send(Server.cupboard.overview()).copied.is_empty()
    expect keeper.send(Server.stock.list()).cards[0].whereabouts
      == "Copied by ann, who is carrying it"
    expect keeper.send(Server.cupboard.mark_for_wiping(1)) fails e
      and e.message == "Card 1 is still with ann."

    ann.send(Server.used_cards.hold_after_all(1))
    expect bo.send(Server.carrying.put_away(seen)) fails e and e.kind is :forbidden
    keeper.send(Server.carrying.put_away(seen))
    expect carried(keeper).is_empty() and ann.send(Server.used_cards.one(1)).is_held
    expect logged(keeper, 1, 1) == ["Keeper: Checked it in for ann"]
    expect keeper.send(Server.cupboard.mark_for_wiping(1)) fails e
      and e.message.starts_with("Don't wipe card 1.")
    expect ann.send(Server.carrying.put_away(seen)) fails e and e.message.contains("has changed")

    ann.send(Server.used_cards.confirm_copied(1))
    keeper.send(Server.cupboard.mark_for_wiping(1))
  })
}

test "a card that's taken back is only to be moved from the tray if it had been handed in" {
  is_handed_in_first = each(false, true)
  play(() => {
    Cast { keeper, ann, .. } = monday()
    swap_out(ann, "Heron", copied(1))
    if is_handed_in_first { ann.send(Server.carrying.put_away(sighted(keeper, 1))) }
    ann.open_tab("/").click("Wait, keep card 1")
    expect ann.send(Server.used_cards.one(1)).envelope == 1

    request = "Move card 1 from the wiping tray to envelope 1"
    expect keeper.open_tab("/cupboard").is_visible(request) == is_handed_in_first
    if not is_handed_in_first {
      expect carried(keeper) == ["1 held with ann"]
      ann.send(Server.carrying.put_away(sighted(keeper, 1)))
      expect not keeper.open_tab("/cupboard").is_visible(request)
      expect logged(keeper, 1, 1) == ["ann: Handed it in"]
    }
  })
}

test "an old screen can't put away a card that has been taken back, or used again" {
  is_used_again = each(false, true)
  play(() => {
    Cast { keeper, ann, .. } = monday()
    swap_out(ann, "Heron", copied(1))
    putting_away = Server.carrying.put_away(sighted(keeper, 1))
    if is_used_again {
      ann.send(putting_away)
      keeper.send(Server.cupboard.mark_for_wiping(1))
      keeper.send(Server.cupboard.mark_wiped(1))
      borrow(ann, ["Robin"], card: 1)
      swap_out(ann, "Robin", copied(1))
    } else {
      ann.send(Server.used_cards.hold_after_all(1))
    }

    for client in [copy ann, copy keeper] {
      expect client.send(putting_away) fails e and e.message.contains("has changed")
    }

    expect carried(keeper).size == 1
  })
}
