import test_tabs { css }
import server/scenarios { move_clock }
import ./carrying
import ./cupboard
import ./handovers
import ./main { play }
import ./people { invited }
import ./station { booking_ids, borrow, give_back, only_copy, stocked }
import ./used_cards

with scenarios

test "the logbook follows a recorder and its card from hand to hand" with test_tabs {
  play(() => {
    (keeper, (ann, _), (bo, bo_id)) = (stocked(), invited("ann"), invited("bo"))
    borrow(ann, ["Heron", "Fluffy"], card: 4)
    give_back(ann, ["Fluffy"], none)
    ids = booking_ids(ann, ["Heron"])
    ann.send(Server.handovers.offer(ids, bo_id, only_copy(4, note: "Mrs Okafor")))
    station.take_over(bo)
    station.check_in(keeper, "Heron")
    ann.send(Server.carrying.put_away(station.sighted(keeper, 4)))
    ann.send(Server.used_cards.confirm_copied(1))
    keeper.send(Server.cupboard.mark_for_wiping(4))
    move_clock(5h)
    keeper.send(Server.cupboard.mark_wiped(4))

    lines = keeper.send(Server.logbook.latest()).lines.reversed()
    expect lines[6..].map(it => "{it.who}, {it.thing}: {it.action}") == [
      "ann, Heron: Picked it up",
      "ann, Fluffy: Picked it up",
      "ann, Card 4: Borrowed it, in Heron",
      "ann, Fluffy: Returned it",
      "ann, Card 4: Sealed it in envelope 1 for ann",
      "bo, Heron: Took it over from ann",
      "Keeper, Heron: Checked it in for bo",
      "ann, Card 4: Handed it in",
      "ann, Card 4: Said that it can be wiped",
      "Keeper, Card 4: Marked it for wiping",
      "Keeper, Card 4: Wiped it",
    ]

    tab = keeper.open_tab("/cupboard/logbook")
    expect tab.texts(css("tbody td"))[..4] == ["1 Mar 2027, 14:00", "Card 4", "Keeper", "Wiped it"]
    expect ann.send(Server.logbook.latest()) fails e and e.kind is :forbidden
  })
}
