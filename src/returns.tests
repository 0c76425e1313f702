import server/scenarios { anonymous, kill, move_clock, start }
import ./account { joined }
import ./card_box
import ./carrying
import ./cupboard
import ./main { play }
import ./people { invited }
import ./station {
  Occasion, answering_call, book, booked_by, booking_ids, borrow, clear_numbers, collect, copied,
  give_back, item_id, only_copy, stocked,
}
import ./stock
import ./used_cards

with scenarios

test "a recorder goes out again while its last card waits in an envelope" {
  play(() => {
    (_, ann, bo) = (stocked(), joined("ann"), joined("bo"))
    borrow(ann, ["Heron", "Fluffy"], card: 4, last: 5)
    give_back(ann, ["Heron", "Fluffy"], only_copy(4))
    expect booked_by(bo, "Heron").is_empty() and booked_by(bo, "Fluffy").is_empty()

    borrow(bo, ["Heron"], card: 1)
    give_back(bo, ["Heron"], only_copy(1))
    expect ann.send(Server.used_cards.one(4)).envelope == 1
    expect bo.send(Server.used_cards.one(1)).envelope == 2
    expect clear_numbers(bo) == [2, 3, 5, 6]
  })
}

test "a held card can't be lent, removed or released by anyone else, even after a restart and years" {
  play(() => {
    (_, ann, bo) = (stocked(), joined("ann"), joined("bo"))
    borrow(ann, ["Heron"], card: 4)
    give_back(ann, ["Heron"], only_copy(4))
    book(bo, ["Heron"], 0, 0)
    expect collect(bo, ["Heron"], card: 4) fails e and e.message.starts_with("Card 4 isn't clear")
    expect bo.send(Server.used_cards.confirm_copied(1)) fails e and e.kind is :forbidden
    expect anonymous().send(Server.used_cards.confirm_copied(1)) fails e and e.kind is :signed_out

    kill()
    move_clock(24h * 1_000)
    start([])
    (later_keeper, later_ann) = (account.signed_in("keeper"), account.signed_in("ann"))
    loading = Server.card_box.put_in(item_id(later_ann, "Robin"), 4)
    for client in [copy later_keeper, copy later_ann] {
      expect client.send(loading) fails e and e.message.starts_with("Card 4 isn't clear")
    }

    expect later_keeper.send(Server.stock.remove_card(4)) fails e
      and e.message.contains("can't be removed")
    expect later_keeper.send(Server.used_cards.confirm_copied(1)) fails e
      and e.message == "That's ann's envelope, so only they can do that."
    held = later_ann.send(Server.used_cards.one(4))
    expect held.is_held and held.days == 1_000
  })
}

test "a recorder can't come back without an answer about the card that's really in it" {
  play(() => {
    (_, ann) = (stocked(), joined("ann"))
    borrow(ann, ["Fluffy", "Heron"], card: 4)
    for answer in [none, copied(3)] {
      expect give_back(ann, ["Fluffy", "Heron"], answer) fails e
        and e.message.contains("has changed")
    }

    expect booked_by(ann, "Fluffy") == ["ann 0-0 out"]
    give_back(ann, ["Fluffy"], none)
    expect booked_by(ann, "Heron") == ["ann 0-0 out"]
  })
}

test "a reporter's answer is followed, even about the last of many cards on a late loan" {
  (occasion, is_only_copy) = (each(Occasion.returning, :swapping, :passing_on), each(true, false))
  play(() => {
    (keeper, ann, (_, bo_id)) = (stocked(), joined("ann"), invited("bo"))
    for number in 7..=12 { keeper.send(Server.stock.add_card(number)) }
    for number in 1..=11 {
      borrow(ann, ["Heron"], card: number)
      give_back(ann, ["Heron"], only_copy(number))
    }

    borrow(ann, ["Heron"], card: 12)
    book(keeper, ["Robin"], 63, 63)
    move_clock(24h * 20)
    expect clear_numbers(ann).is_empty()
    answer = if is_only_copy { only_copy(12) } else { copied(12) }
    ann.send(answering_call(ann, occasion, answer, bo_id))
    if occasion is not :returning {
      ann.send(Server.carrying.put_away(station.sighted(keeper, 12)))
    }

    piles = keeper.send(Server.cupboard.overview())
    expect piles.held.size == if is_only_copy { 12 } else { 11 }
    expect piles.copied.map(it => it.number) == if is_only_copy { [] } else { [12] }
  })
}

test "nobody else can answer for a reporter's card, not even the keeper" {
  play(() => {
    (keeper, ann, bo) = (stocked(), joined("ann"), joined("bo"))
    borrow(ann, ["Heron"], card: 4)
    ids = booking_ids(ann, ["Heron"])
    for other in [keeper, bo] {
      expect other.send(Server.returns.give_back(ids, copied(4))) fails e and e.kind is :forbidden
      expect other.send(Server.returns.take_card_out(ids[0], copied(4))) fails e
        and e.kind is :forbidden
    }
  })
}

test "a reporter swaps a full card, and each goes in an envelope of its own" {
  play(() => {
    (_, ann) = (stocked(), joined("ann"))
    borrow(ann, ["Heron"], card: 4)
    ann.send(Server.returns.take_card_out(booking_ids(ann, ["Heron"])[0], only_copy(4)))
    ann.send(Server.card_box.put_in_loan(item_id(ann, "Heron"), 5))
    expect give_back(ann, ["Heron"], copied(4)) fails e and e.message.contains("has changed")
    give_back(ann, ["Heron"], only_copy(5))
    expect [4, 5].map(number => ann.send(Server.used_cards.one(number)).envelope)
      == [some(1), some(2)]
  })
}

test "a card that's copied still isn't clear, and only its reporter can hold it again" {
  play(() => {
    (keeper, ann) = (stocked(), joined("ann"))
    borrow(ann, ["Heron"], card: 4)
    give_back(ann, ["Heron"], copied(4))
    expect not clear_numbers(ann).has(4) and ann.send(Server.used_cards.one(4)).envelope is none
    expect keeper.send(Server.used_cards.hold_after_all(4)) fails _

    ann.send(Server.used_cards.hold_after_all(4))
    ann.send(Server.used_cards.confirm_copied(1))
    ann.send(Server.used_cards.hold_after_all(4))
    held = ann.send(Server.used_cards.one(4))
    expect held.is_held and held.envelope == 1
  })
}

test "a return uses one envelope, even if the server crashes or its disk fails" {
  set_time_limit(2m)
  play(() => {
    (_, ann) = (stocked(), joined("ann"))
    borrow(ann, ["Heron"], card: 4)
    call = Server.returns.give_back(booking_ids(ann, ["Heron"]), only_copy(4))
    same_call = ann.with_header("idempotency-key", "first-return")
    _ = simulate(() => same_call.post_call(call))
    same_call.send(call)
    expect ann.send(Server.used_cards.one(4)).envelope == 1 and booked_by(ann, "Heron").is_empty()
  })
}
