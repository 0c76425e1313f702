import server/scenarios { TestClient }
import ./card_box
import ./carrying { Cast, monday }
import ./cupboard
import ./handovers
import ./main { play }
import ./spares
import ./station { booking_ids, copied, item_id, sighted, swap_out, take_over }
import ./stock
import ./used_cards

with scenarios

// A card as the keeper's Stock screen now shows it.
pub fn placed(keeper: TestClient, number: Int) -> Seen<Position> {
  shown = keeper.send(Server.stock.list()).cards.first_where(it => it.number == number)
  Seen.of(shown?.position else panic("there's no card {number}"))
}

// The cards that have a new position after `act`.
fn moved(keeper: TestClient, act: fn()) -> List<Int> {
  before = keeper.send(Server.stock.list()).cards.map(it => it.position)
  act()
  before.filter(it => placed(keeper, it.number).value != it).map(it => it.number)
}

test "a card's position changes when it moves, even if it comes back, and at no other time" {
  play(() => {
    Cast { keeper, ann, bo, bo_id, .. } = monday()
    expect moved(keeper, () => {
      ann.send(Server.spares.sign_out([2, 3]))
      ann.send(Server.spares.hand_in(sighted(keeper, 3), false))
      keeper.send(Server.card_box.put_in(item_id(ann, "Wren"), 4))
      keeper.send(Server.stock.remove_card(5))
      keeper.send(Server.stock.add_card(5))
      swap_out(ann, "Heron", copied(1))
    }) == [1, 2, 3, 4, 5]

    expect moved(keeper, () => {
      ann.send(Server.used_cards.hold_after_all(1))
      ann.send(Server.handovers.offer(booking_ids(ann, ["Heron"]), bo_id, none, [2]))
      keeper.send(Server.card_box.put_in(item_id(ann, "Wren"), 4))
    }).is_empty()

    expect moved(keeper, () => take_over(bo)) == [2]
    expect moved(keeper, () => ann.send(Server.carrying.put_away(sighted(keeper, 1)))) == [1]
    expect moved(keeper, () => {
      keeper.send(Server.cupboard.ask_for(1))
      ann.send(Server.used_cards.confirm_copied(1))
      keeper.send(Server.cupboard.mark_for_wiping(1))
    }).is_empty()

    expect moved(keeper, () => keeper.send(Server.cupboard.mark_wiped(1))) == [1]
  })
}
