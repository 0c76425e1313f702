import tasks
import test_tabs { css }
import server/scenarios { TestClient, checkpoint, kill, start }
import ./card_box { ClearCard }
import ./carrying { Cast, cast, logged, monday }
import ./catalog
import ./cupboard
import ./letters { mail_to }
import ./main { play }
import ./reminders { next_morning }
import ./station {
  book, booked_by, borrow, carried, clear_numbers, collect, copied, give_back, item_id, only_copy,
  sighted, swap_out,
}
import ./stock
import ./today

with scenarios, test_tabs

pub fn cards_needed(client: TestClient) -> Size {
  client.send(Server.catalog.list()).supply.needs.size
}

test "spares that are taken at a pick-up aren't clear, and nobody else can use them" {
  play(() => {
    Cast { keeper, ann, cy, ann_id, .. } = cast()
    book(cy, ["Robin"], 1, 1)
    book(ann, ["Heron"], 0, 2)
    collect(ann, ["Heron"], card: 1, spares: [2, 3, 4])
    expect clear_numbers(cy) == [5, 6]
    expect cy.open_tab("/").texts(css(".outlook"))
      == ["Clear cards are running low. 2 cards are clear."]

    expect collect(cy, ["Robin"], card: 2) fails e and e.message.starts_with("Card 2 isn't clear")
    for client in [copy cy, copy ann] {
      expect client.send(Server.card_box.put_in(item_id(cy, "Wren"), 2)) fails e
        and e.message.starts_with("Card 2 isn't clear")
    }

    expect keeper.send(Server.stock.remove_card(2)) fails e
      and e.message.contains("can't be removed")
    expect keeper.send(
      Server.cupboard.hold_for(ClearCard { number: 2, recorder: none }, ann_id)
    ) fails e and e.message.contains("isn't clear")
    expect keeper.send(Server.cupboard.mark_for_wiping(2)) fails e
      and e.message.starts_with("Don't wipe card 2.")
    expect keeper.send(Server.carrying.put_away(sighted(keeper, 2))) fails e
      and e.message.contains("is a spare")
    expect ann.send(Server.spares.sign_out([5])) fails e
      and e.message == "You can carry at most 3 spares."

    kill()
    start([])
    expect carried(keeper) == ["2 spare with ann", "3 spare with ann", "4 spare with ann"]
    expect logged(keeper, 2, 1) == ["ann: Signed it out as a spare"]
    expect cy.send(Server.today.mine()).carried.is_empty()
      and cy.send(Server.spares.usable()).is_empty()
  })
}

test "if any spare is refused, nothing is signed out or picked up" {
  play(() => {
    Cast { keeper, ann, bo, .. } = monday()
    ann.send(Server.spares.sign_out([2]))
    borrow(bo, ["Fluffy"])
    expect bo.send(Server.spares.sign_out([4])) fails e and e.message.contains("a recorder out")
    book(bo, ["Robin", "Lanky"], 0, 0)
    expect collect(bo, ["Lanky"], spares: [4]) fails e and e.message.contains("a recorder out")

    keeper.send(Server.card_box.put_in(item_id(keeper, "Wren"), 6))
    refused: List<List<Int>> = [[4, 2], [3], [6], [4, 4], [4, 9]]
    for numbers in refused {
      expect collect(bo, ["Robin"], card: 3, spares: numbers) fails e
        and e.kind is :invalid | :not_found
      expect booked_by(bo, "Robin") == ["bo 0-0"] and clear_numbers(bo) == [3, 4, 5, 6]
    }

    collect(bo, ["Robin"], card: 3, spares: [4])
    expect carried(keeper) == ["2 spare with ann", "4 spare with bo"]
  })
}

test "a reporter swaps a spare in, and the old card isn't safe to wipe until she hands it in" {
  play(() => {
    Cast { keeper, ann, cy, .. } = monday()
    ann.send(Server.spares.sign_out([2]))
    book(cy, ["Robin"], 9, 11)
    swap_out(ann, "Heron", copied(1))
    outlook = cy.send(Server.today.mine()).booked[0].pieces[0].outlook else never
    expect (outlook.clear, outlook.ahead, outlook.to_wipe) == (4, 0, 0)
    expect keeper.send(Server.cupboard.mark_for_wiping(1)) fails e
      and e.message == "Card 1 is still with ann."

    ann.send(Server.card_box.put_in_loan(item_id(ann, "Heron"), 2))
    give_back(ann, ["Heron"], only_copy(2))
    expect keeper.send(Server.cupboard.overview()).held.map(it => (it.number, it.envelope))
      == [(2, some(1))]
    expect carried(keeper) == ["1 released with ann"]
    expect next_morning(["ann"])[0] == ["Please bring card 1 in to the cupboard."]
    tab = ann.open_tab("/")
    for target in ["Hand in card 1", "Yes, it's there"] { tab.click(target) }
    expect keeper.send(Server.cupboard.overview()).copied.map(it => it.number) == [1]
    expect next_morning(["ann"])[0].is_empty()
  })
}

test "spares outlast a loan, and one that's used at the next pick-up makes room for another" {
  play(() => {
    Cast { keeper, ann, .. } = monday()
    ann.send(Server.spares.sign_out([2, 3, 4]))
    give_back(ann, ["Heron"], copied(1))
    expect next_morning(["ann"])[0] == ["Please bring cards 2, 3 and 4 in to the cupboard."]
    book(ann, ["Robin"], 3, 3)
    expect collect(ann, ["Robin"], card: 6, spares: [5]) fails e and e.message.contains("at most 3")
    collect(ann, ["Robin"], card: 2, spares: [5])
    expect ann.send(Server.spares.usable()) == [3, 4, 5]
  })
}

test "a spare covers one empty recorder of its carrier's, and no booking" {
  play(() => {
    Cast { ann, bo, .. } = monday()
    borrow(ann, ["Robin"], card: 2)
    borrow(bo, ["Wren"], card: 3)
    swap_out(ann, "Heron", copied(1))
    swap_out(ann, "Robin", copied(2))
    swap_out(bo, "Wren", copied(3))
    book(ann, ["Wren"], 6, 6)
    expect cards_needed(ann) == 4
    for (number, needed) in [(4, 3), (5, 2), (6, 2)] {
      ann.send(Server.spares.sign_out([number]))
      expect cards_needed(ann) == needed
    }
  })
}

test "if several sign-outs come at once, a card goes to one person and nobody gets four" {
  play(() => {
    Cast { keeper, ann, bo, .. } = monday()
    borrow(bo, ["Robin"], card: 2)
    wanted: List<(TestClient, List<Int>)> = [(ann, [3, 4]), (ann, [5, 6]), (bo, [4, 5])]
    first = each(0..3)
    replies = tasks.map_index(3, i => {
      (client, numbers) = wanted[(first + i) % 3]
      client.post_call(Server.spares.sign_out(numbers))
    })

    expect replies.count(reply => reply.status() == 200) == 1 and carried(keeper).size == 2
  })
}

// ## Bringing one back

test "a spare is handed in as its carrier says, and held if the keeper checks it in" {
  play(() => {
    Cast { keeper, ann, bo, .. } = monday()
    ann.send(Server.spares.sign_out([2, 3, 4]))
    ann.send(Server.spares.hand_in(sighted(keeper, 2), false))
    ann.send(Server.spares.hand_in(sighted(keeper, 3), true))
    station.check_in(keeper, "Heron")
    expect carried(keeper) == ["4 spare with ann"] and clear_numbers(bo) == [2, 5, 6]

    (seen, since) = (sighted(keeper, 4), checkpoint())
    for other in [copy bo, copy keeper] {
      for was_recorded_on in [true, false] {
        expect other.send(Server.spares.hand_in(seen, was_recorded_on)) fails e
          and e.kind is :forbidden
      }
    }

    expect bo.send(Server.spares.check_in(seen)) fails e and e.kind is :forbidden
    keeper.send(Server.spares.check_in(seen))
    expect carried(keeper).is_empty()
    expect ann.send(Server.today.mine()).cards.map(it => (it.number, it.envelope, it.is_held))
      == [(3, some(1), true), (1, some(2), true), (4, some(3), true)]
    expect mail_to("ann", since).has(
      "Keeper has checked in your spare, card 4. It's safe in envelope 3 until you say that it can be wiped."
    )
    expect [2, 3, 4].flat_map(number => logged(keeper, number, 1)) == [
      "ann: Handed it in unused",
      "ann: Handed it in, and sealed it in envelope 1",
      "Keeper: Checked it in for ann, and sealed it in envelope 3",
    ]
  })
}

test "an old screen can't bring back a spare that has been used, even if it's her spare again" {
  steps_taken = each(1, 2, 3)
  play(() => {
    Cast { keeper, ann, .. } = monday()
    ann.send(Server.spares.sign_out([2]))
    seen = sighted(keeper, 2)
    swap_out(ann, "Heron", copied(1))
    ann.send(Server.card_box.put_in_loan(item_id(ann, "Heron"), 2))
    if steps_taken > 1 { swap_out(ann, "Heron", copied(2)) }
    if steps_taken > 2 {
      ann.send(Server.carrying.put_away(sighted(keeper, 2)))
      keeper.send(Server.cupboard.mark_for_wiping(2))
      keeper.send(Server.cupboard.mark_wiped(2))
      ann.send(Server.spares.sign_out([2]))
    }

    expect ann.send(Server.spares.hand_in(seen, false)) fails e and e.kind is :invalid | :forbidden
    expect keeper.send(Server.spares.check_in(seen)) fails e and e.message.contains("has changed")
  })
}

test "if a spare is handed in just as it's checked in, exactly one of those happens" {
  play(() => {
    Cast { keeper, ann, .. } = monday()
    ann.send(Server.spares.sign_out([2]))
    (seen, anns_turn) = (sighted(keeper, 2), each(0, 1))
    replies = tasks.map_index(2, i => if i == anns_turn {
      ann.post_call(Server.spares.hand_in(seen, false))
    } else {
      keeper.post_call(Server.spares.check_in(seen))
    })

    expect replies.count(reply => reply.status() == 200) == 1
    expect clear_numbers(ann).has(2) == (replies[anns_turn].status() == 200)
  })
}
