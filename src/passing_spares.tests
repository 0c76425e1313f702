// A spare that's offered with a recorder stays its giver's until the offer is taken or ends.
import calls { Seen }
import tasks
import server/scenarios { TestClient }
import ./carrying { Cast, logged, monday }
import ./handovers
import ./main { play }
import ./spares { cards_needed }
import ./station {
  book, booked_by, booking_ids, borrow, carried, copied, give_back, item_id, monday_morning,
  only_copy, sighted, swap_out, take_over,
}
import ./today
import ./used_cards
import ./bookings
import ./stock

with scenarios

// Ann has spares 2 and 3, and offers Heron to Bo with `numbers`. Card 1 is her only copy.
pub fn offering(numbers: [Int]) -> Cast {
  people = monday()
  people.ann.send(Server.spares.sign_out([2, 3]))
  people.ann.send(
    Server.handovers.offer(booking_ids(people.ann, ["Heron"]), people.bo_id, only_copy(1), numbers)
  )
  people
}

fn offered_to(client: TestClient) -> List<Int> {
  client.send(Server.today.mine()).offers.flat_map(kit => kit.pieces[0].spares)
}

test "spares go with a recorder that's taken over, and one can go straight in" {
  play(() => {
    Cast { keeper, ann, bo, cy, bo_id, .. } = offering([2, 3])
    expect offered_to(bo) == [2, 3] and offered_to(cy).is_empty()
    expect ann.send(Server.spares.usable()).is_empty()
      and bo.send(Server.spares.usable()).is_empty()
    on_offer = "Card 2 is on offer with Heron."
    expect ann.send(Server.spares.hand_in(sighted(keeper, 2), false)) fails e
      and e.message == on_offer
    for client in [copy ann, copy bo] {
      book(client, ["Wren"], 0, 0)
      expect station.collect(client, ["Wren"], card: 2) fails e
        and e.message.starts_with("Card 2 isn't clear")
      client.send(Server.bookings.cancel(booking_ids(client, ["Wren"])))
    }

    borrow(ann, ["Robin"], card: 4)
    expect ann.send(Server.handovers.offer(booking_ids(ann, ["Robin"]), bo_id, copied(4), [
      2,
    ])) fails e and e.message == on_offer

    take_over(bo, card: 2)
    expect bo.send(Server.today.mine()).out[0].pieces[0].card == 2
    expect carried(keeper) == ["1 held with ann", "3 spare with bo"]
    expect ann.send(Server.used_cards.one(1)).envelope == 1
    expect logged(keeper, 2, 2)
      == ["ann: Signed it out as a spare", "bo: Took it over from ann, in Heron"]
    expect logged(keeper, 3, 1) == ["bo: Took it over from ann, as a spare"]
  })
}

type Ending = declined | called_off | returned | checked_in | offered_without

test "however an offer ends, its spares are the giver's to use, and don't go with her next one" {
  ending = each(Ending.all)
  play(() => {
    Cast { keeper, ann, bo, bo_id, .. } = offering([2, 3])
    ids = booking_ids(ann, ["Heron"])
    match ending {
      :declined => bo.send(Server.handovers.call_off(ids))
      :called_off => ann.send(Server.handovers.call_off(ids))
      :returned => give_back(ann, ["Heron"], none)
      :checked_in => station.check_in(keeper, "Heron")
      :offered_without => ann.send(Server.handovers.offer(ids, bo_id, none))
    }

    expect ann.send(Server.spares.usable()) == [2, 3]
    ann.send(Server.spares.hand_in(sighted(keeper, 3), false))
    if ending is :returned | :checked_in { borrow(ann, ["Heron"], card: 4) }
    answer = if ending is :returned | :checked_in { copied(4) } else { none }
    ann.send(Server.handovers.offer(booking_ids(ann, ["Heron"]), bo_id, answer))
    expect take_over(bo, card: 2) fails e and e.message.starts_with("Card 2 isn't clear")
    take_over(bo)
    expect ann.send(Server.spares.usable()) == [2]
  })
}

test "only her own spares can be offered, and only with a recorder" {
  play(() => {
    Cast { ann, bo, bo_id, .. } = offering([])
    borrow(bo, ["Robin"], card: 4)
    bo.send(Server.spares.sign_out([5]))
    borrow(ann, ["Fluffy"])
    for number in [1, 4, 5, 6] {
      expect ann.send(Server.handovers.offer(booking_ids(ann, ["Heron"]), bo_id, none, [
        number,
      ])) fails e and e.kind is :forbidden
    }

    expect ann.send(Server.handovers.offer(booking_ids(ann, ["Fluffy"]), bo_id, none, [2])) fails e
      and e.message.contains("with a recorder")
    take_over(bo, card: 5)
  })
}

test "a take-over can leave someone with more than three spares, who then can't sign out another" {
  play(() => {
    Cast { keeper, bo, .. } = offering([2, 3])
    keeper.send(Server.stock.add_card(7))
    borrow(bo, ["Robin"], card: 4)
    bo.send(Server.spares.sign_out([5, 6]))
    take_over(bo)
    expect bo.send(Server.spares.usable()) == [2, 3, 5, 6]
    expect bo.send(Server.spares.sign_out([7])) fails e and e.message.contains("at most 3")
    borrow(bo, ["Fluffy"])
  })
}

test "the keeper's old screen can't check in a spare that has changed hands, even if it's back" {
  is_passed_back = each(false, true)
  play(() => {
    Cast { keeper, ann, bo, ann_id, .. } = offering([2])
    checking_in = Server.spares.check_in(sighted(keeper, 2))
    take_over(bo)
    if is_passed_back {
      bo.send(Server.handovers.offer(booking_ids(bo, ["Heron"]), ann_id, none, [2]))
      take_over(ann)
    }

    expect keeper.send(checking_in) fails e and e.message.contains("has changed")
    expect carried(keeper)[1] == if is_passed_back { "2 spare with ann" } else { "2 spare with bo" }
    keeper.send(Server.spares.check_in(sighted(keeper, 3)))
    expect ann.send(Server.used_cards.one(3)).envelope == 2
  })
}

test "if a spare is checked in just as it's taken over, exactly one of those happens" {
  play(() => {
    Cast { keeper, ann, bo, .. } = offering([2])
    taking = Server.handovers.take_over(
      booking_ids(ann, ["Heron"]),
      none,
      monday_morning + 2,
      Seen.of([2]),
    )
    (seen, bos_turn) = (sighted(keeper, 2), each(0, 1))
    replies = tasks.map_index(2, i => if i == bos_turn {
      bo.post_call(taking)
    } else {
      keeper.post_call(Server.spares.check_in(seen))
    })

    expect replies.count(reply => reply.status() == 200) == 1
    expect bo.send(Server.spares.usable()).has(2) == (replies[bos_turn].status() == 200)
  })
}

test "a recorder that's on offer is only covered by a spare that goes with it" {
  (is_offered, has_next_booking) = (each(true, false), each(true, false))
  play(() => {
    Cast { ann, bo, .. } = offering(if is_offered { [2] } else { [] })
    if has_next_booking { book(bo, ["Heron"], 3, 3) }
    book(bo, ["Heron"], 6, 6)
    expect cards_needed(bo) == if is_offered { 1 } else { 2 }
    expect bo.send(Server.today.mine()).booked.last()?.pieces[0].outlook?.ahead
      == if is_offered { 0 } else { 1 }
    take_over(bo)
    expect cards_needed(bo) == if is_offered { 1 } else { 2 }
  })
}

test "a spare that's on offer doesn't also cover its giver's other recorder" {
  play(() => {
    Cast { ann, bo, .. } = offering([2, 3])
    borrow(ann, ["Robin"], card: 4)
    swap_out(ann, "Robin", copied(4))
    expect cards_needed(ann) == 1
    bo.send(Server.handovers.call_off(booking_ids(ann, ["Heron"])))
    expect cards_needed(ann) == 0
  })
}
