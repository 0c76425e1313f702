import tasks
import server/scenarios { TestClient, checkpoint, kill, move_clock, start, stored_rows, wait }
import ./card_box { ClearCard }
import ./carrying { Cast, cast, logged, until_noon }
import ./catalog
import ./cupboard
import ./handovers
import ./letters { mail_to }
import ./main { play }
import ./reminders { next_morning }
import ./spares { cards_needed }
import ./station {
  book, booking_ids, borrow, carried, clear_numbers, collect, copied, give_back, item_id,
  monday_morning, only_copy, sighted, swap_out, take_over,
}
import ./stock
import ./today
import ./used_cards
import ./whereabouts { placed }

with scenarios

// Ann has Heron for all of Monday, with card 1 in it and spares 2, 3 and 4.
pub fn at_the_fair() -> Cast {
  people = cast()
  book(people.ann, ["Heron"], 0, 2)
  collect(people.ann, ["Heron"], card: 1, spares: [2, 3, 4])
  people
}

pub fn lose(keeper: TestClient, number: Int) {
  keeper.send(Server.lost_cards.report(placed(keeper, number)))
}

fn in_stock(keeper: TestClient, number: Int) -> Text {
  keeper.send(Server.stock.list()).cards.first_where(it => it.number == number)?.whereabouts else ""
}

test "a lost spare is no longer its carrier's to use, and leaves room for another" {
  play(() => {
    Cast { keeper, ann, .. } = at_the_fair()
    expect ann.send(Server.spares.sign_out([5])) fails e and e.message.contains("at most 3")
    (seen, since) = (sighted(keeper, 2), checkpoint())
    lose(keeper, 2)
    expect ann.send(Server.today.mine()).carried.map(it => it.number) == [3, 4]
    expect carried(keeper) == ["3 spare with ann", "4 spare with ann"]
    [letter] = mail_to("ann", since) else panic("expected one mail")
    expect letter.starts_with("Keeper has reported card 2 lost")
    kill()
    start([])
    expect in_stock(keeper, 2).starts_with("Lost today (Mon 1 Mar), and last with ann.")

    ann.send(Server.spares.sign_out([5]))
    swap_out(ann, "Heron", copied(1))
    for call in [
      Server.card_box.put_in_loan(item_id(ann, "Heron"), 2),
      Server.spares.hand_in(seen, false),
    ] {
      expect ann.send(call) fails e and e.message.starts_with("Card 2 is lost.")
    }

    expect keeper.send(Server.spares.check_in(seen)) fails e and e.kind is :invalid
    move_clock(24h * 21)
    expect in_stock(keeper, 2).starts_with("Lost 21 days ago (Mon 1 Mar), and last with ann.")
  })
}

test "a released card that's lost isn't asked for, or safe to wipe" {
  play(() => {
    Cast { keeper, ann, .. } = at_the_fair()
    swap_out(ann, "Heron", copied(1))
    give_back(ann, ["Heron"], none)
    for number in 2..=4 {
      ann.send(Server.spares.hand_in(sighted(keeper, number), false))
    }

    expect next_morning(["ann"])[0] == ["Please bring card 1 in to the cupboard."]
    since = checkpoint()
    lose(keeper, 1)
    expect mail_to("ann", since).size == 1
    expect keeper.send(Server.cupboard.overview()).copied.is_empty()
    expect keeper.send(Server.cupboard.mark_for_wiping(1)) fails e
      and e.message.starts_with("Card 1 is lost.")
    expect next_morning(["ann", "keeper"]).all(lines => lines.is_empty())
  })
}

test "a card that's lost from the box can't be reported again, used, held or added" {
  play(() => {
    Cast { keeper, ann, bo, bo_id, .. } = at_the_fair()
    lose(keeper, 6)
    expect lose(keeper, 6) fails e and e.message == "Card 6 is already lost."
    expect keeper.send(Server.stock.add_card(6)) fails e and e.message.contains("already a card 6")
    book(bo, ["Robin"], 0, 0)
    expect collect(bo, ["Robin"], card: 6) fails e and e.kind is :invalid
    expect collect(bo, ["Robin"], card: 5, spares: [6]) fails e and e.kind is :invalid
    expect ann.send(Server.card_box.put_in(item_id(ann, "Wren"), 6)) fails e and e.kind is :invalid
    expect keeper.send(
      Server.cupboard.hold_for(ClearCard { number: 6, recorder: none }, bo_id)
    ) fails e and e.kind is :invalid
    expect clear_numbers(bo) == [5]
  })
}

test "a lost spare drops out of an offer, and covers no recorder" {
  play(() => {
    Cast { keeper, ann, bo, bo_id, .. } = at_the_fair()
    ids = booking_ids(ann, ["Heron"])
    ann.send(Server.handovers.offer(ids, bo_id, copied(1), [2, 3]))
    expect bo.send(Server.today.mine()).offers[0].pieces[0].spares == [2, 3]
    lose(keeper, 2)
    expect bo.send(Server.handovers.take_over(ids, 3, monday_morning + 2, Seen.of([2, 3]))) fails e
      and e.message.starts_with("The spares that come with it have changed.")
    expect take_over(bo, card: 2) fails e and e.message.starts_with("Card 2 is lost.")
    take_over(bo, card: 3)
    expect bo.send(Server.today.mine()).out[0].pieces[0].card == 3
    expect carried(keeper) == ["1 released with ann", "4 spare with ann"]

    borrow(ann, ["Robin"], card: 5)
    swap_out(ann, "Robin", copied(5))
    expect cards_needed(ann) == 0
    lose(keeper, 4)
    expect cards_needed(ann) == 1
  })
}

test "only a keeper reports a card, and not one that's out in a recorder or has moved" {
  play(() => {
    Cast { keeper, ann, bo, .. } = at_the_fair()
    expect ann.send(Server.lost_cards.report(placed(keeper, 2))) fails e and e.kind is :forbidden
    expect lose(keeper, 1) fails e and e.message == "Card 1 is out in Heron."
    reporting = Server.lost_cards.report(placed(keeper, 5))
    book(bo, ["Robin"], 0, 0)
    collect(bo, ["Robin"], card: 6, spares: [5])
    expect keeper.send(reporting) fails e and e.message.contains("has moved")
    expect bo.send(Server.spares.usable()) == [5]
    bo.send(Server.spares.hand_in(sighted(keeper, 5), false))
    expect keeper.send(reporting) fails e and e.message.contains("has moved")
  })
}

test "if a card is reported just as it's signed out, or twice at once, exactly one is accepted" {
  (number, first) = (each(2, 5), each(0, 1))
  play(() => {
    Cast { keeper, bo, .. } = at_the_fair()
    borrow(bo, ["Robin"], card: 6)
    (reporting, since) = (Server.lost_cards.report(placed(keeper, number)), checkpoint())
    replies = tasks.map_index(2, i => if i == first and number == 5 {
      bo.post_call(Server.spares.sign_out([5]))
    } else {
      keeper.post_call(reporting)
    })

    expect replies.count(reply => reply.status() == 200) == 1
    expect bo.send(Server.spares.usable()).has(number)
      != in_stock(keeper, number).starts_with("Lost")
    expect mail_to("ann", since).size == if number == 2 { 1 } else { 0 }
  })
}

test "a held card that's lost isn't asked for, and its reporter can still release it or keep it" {
  play(() => {
    Cast { keeper, ann, .. } = cast()
    borrow(ann, ["Heron"], card: 1)
    give_back(ann, ["Heron"], only_copy(1, note: "Mrs Okafor"))
    since = checkpoint()
    lose(keeper, 1)
    expect keeper.send(Server.cupboard.ask_for(1)) fails e
      and e.message.starts_with("Card 1 is lost.")
    for _ in 0..3 { move_clock(24h) }
    expect mail_to("ann", since).is_empty()

    [shown] = ann.send(Server.today.mine()).cards else panic("expected her envelope")
    expect shown.is_held and shown.is_lost and shown.note == "Mrs Okafor"
    ann.send(Server.used_cards.confirm_copied(1))
    expect keeper.send(Server.cupboard.overview()).copied.is_empty()
    expect ann.send(Server.catalog.list()).supply.to_wipe == 0
    ann.send(Server.used_cards.hold_after_all(1))
    expect in_stock(keeper, 1)
      == "Lost 3 days ago (Mon 1 Mar), and last in envelope 1. It may hold ann's only copy of something."
    expect logged(keeper, 1, 3) == [
      "Keeper: Reported it lost, last in envelope 1",
      "ann: Said that it can be wiped",
      "ann: Sealed it in envelope 1 for ann",
    ]
  })
}

test "a marked card that's lost isn't listed to be wiped, and can't be until it turns up" {
  play(() => {
    Cast { keeper, ann, .. } = at_the_fair()
    give_back(ann, ["Heron"], copied(1))
    keeper.send(Server.cupboard.mark_for_wiping(1))
    lose(keeper, 1)
    expect keeper.send(Server.cupboard.overview()).marked.is_empty()
    expect ann.send(Server.catalog.list()).supply.to_wipe == 0
    expect keeper.send(Server.cupboard.mark_wiped(1)) fails e and e.kind is :invalid
    expect in_stock(keeper, 1) == "Lost today (Mon 1 Mar), and last in the wiping tray"
    expect find(keeper, 1) == "in the wiping tray" and clear_numbers(ann) == [5, 6]
    keeper.send(Server.cupboard.mark_wiped(1))
  })
}

test "a card that never left the tray is looked for there, and marking it isn't a move" {
  play(() => {
    Cast { keeper, ann, .. } = until_noon()
    give_back(ann, ["Heron"], copied(1))
    ann.send(Server.used_cards.hold_after_all(1))
    ann.send(Server.used_cards.confirm_copied(1))
    reporting = Server.lost_cards.report(placed(keeper, 1))
    keeper.send(Server.cupboard.mark_for_wiping(1))
    expect keeper.send(Server.cupboard.overview()).marked[0].envelope is none
    keeper.send(reporting)
    expect in_stock(keeper, 1) == "Lost today (Mon 1 Mar), and last in the wiping tray"
    expect logged(keeper, 1, 1) == ["Keeper: Reported it lost, last in the wiping tray"]
  })
}

test "a recorder whose card is lost can take another, or be removed" {
  play(() => {
    Cast { keeper, .. } = at_the_fair()
    wren = item_id(keeper, "Wren")
    keeper.send(Server.card_box.put_in(wren, 5))
    lose(keeper, 5)
    keeper.send(Server.card_box.put_in(wren, 6))
    expect in_stock(keeper, 5) == "Lost today (Mon 1 Mar), and last in Wren"
    keeper.send(Server.stock.remove_item(wren))
    expect in_stock(keeper, 5).ends_with("last in a recorder that has since been removed")
    expect clear_numbers(keeper) == [6]
  })
}

// ## Turning up, and giving up

pub fn find(keeper: TestClient, number: Int) -> Text {
  keeper.send(Server.lost_cards.mark_found(placed(keeper, number))).words
}

fn clear_for(client: TestClient) -> Int? {
  client.send(Server.today.mine()).booked[0].pieces[0].outlook?.clear
}

test "a card that's lost from a recorder leaves it empty, and turns up clear in the box" {
  play(() => {
    Cast { keeper, cy, .. } = at_the_fair()
    book(cy, ["Robin"], 9, 11)
    keeper.send(Server.card_box.put_in(item_id(cy, "Wren"), 5))
    (since, bookings) = (checkpoint(), stored_rows("bookings").map(it => it.value))
    lose(keeper, 5)
    expect keeper.send(Server.cupboard.overview()).empty_recorders.map(it => it.name)
      == ["Robin", "Wren"]
    expect clear_numbers(cy) == [6] and clear_for(cy) == 1

    expect find(keeper, 5) == "in the box"
    expect in_stock(keeper, 5) == "Clear, in the box" and clear_for(cy) == 2
    expect keeper.send(Server.cupboard.overview()).empty_recorders.size == 2
    expect ["keeper", "ann", "bo", "cy"].all(name => mail_to(name, since).is_empty())
    expect stored_rows("bookings").map(it => it.value) == bookings
    expect logged(keeper, 5, 2) == [
      "Keeper: Reported it lost, last in Wren",
      "Keeper: Said that it turned up, and put it in the box",
    ]
  })
}

test "only a keeper says that a card turned up, and only of the loss that her screen showed" {
  play(() => {
    Cast { keeper, ann, .. } = at_the_fair()
    expect find(keeper, 6) fails e and e.message == "Card 6 isn't lost."
    reporting = Server.lost_cards.report(placed(keeper, 6))
    keeper.send(reporting)
    finding = Server.lost_cards.mark_found(placed(keeper, 6))
    expect ann.send(finding) fails e and e.kind is :forbidden
    _ = keeper.send(finding)
    expect keeper.send(reporting) fails e and e.message.contains("has moved")
    lose(keeper, 6)
    expect keeper.send(finding) fails e and e.message.contains("has moved")
  })
}

test "a spare that turns up is held for its carrier, and doesn't rejoin its offer" {
  play(() => {
    Cast { keeper, ann, bo, bo_id, .. } = at_the_fair()
    ann.send(Server.handovers.offer(booking_ids(ann, ["Heron"]), bo_id, copied(1), [2, 3]))
    lose(keeper, 2)
    expect keeper.send(Server.stock.remove_card(2)) fails e
      and e.message.contains("can't be removed")
    wait(10s)
    since = checkpoint()
    expect find(keeper, 2) == "in envelope 1"
    [letter] = mail_to("ann", since) else panic("expected one mail")
    expect letter.contains("It's safe in envelope 1")
    expect in_stock(keeper, 2) == "Held for ann, in envelope 1" and clear_numbers(bo) == [5, 6]
    expect bo.send(Server.today.mine()).offers[0].pieces[0].spares == [3]

    ann.send(Server.used_cards.confirm_copied(1))
    keeper.send(Server.cupboard.mark_for_wiping(2))
    keeper.send(Server.cupboard.mark_wiped(2))
    expect clear_numbers(bo) == [2, 5, 6]
  })
}

test "a used card turns up in the cupboard, as its reporter last said" {
  (is_only_copy, is_carried, has_second_thoughts) =
    (each(true, false), each(true, false), each(true, false))
  play(() => {
    Cast { keeper, ann, .. } = at_the_fair()
    answer = if is_only_copy { only_copy(1) } else { copied(1) }
    if is_carried { swap_out(ann, "Heron", answer) } else { give_back(ann, ["Heron"], answer) }
    since = checkpoint()
    lose(keeper, 1)
    if has_second_thoughts {
      ann.send(
        if is_only_copy {
          Server.used_cards.confirm_copied(1)
        } else {
          Server.used_cards.hold_after_all(1)
        }
      )
    }

    is_held = is_only_copy != has_second_thoughts
    expect find(keeper, 1)
      == if is_held or is_only_copy { "in envelope 1" } else { "in the wiping tray" }
    expect in_stock(keeper, 1)
      == if is_held { "Held for ann, in envelope 1" } else { "Copied by ann, and safe to wipe" }
    expect carried(keeper).size == 3 and clear_numbers(ann) == [5, 6]
    expect mail_to("ann", since).size == if is_carried { 1 } else { 0 }
    expect (keeper.send(Server.cupboard.mark_for_wiping(1)) fails _) == is_held
  })
}

test "removing a lost card frees its number for a clear one" {
  play(() => {
    Cast { keeper, .. } = at_the_fair()
    lose(keeper, 6)
    keeper.send(Server.stock.remove_card(6))
    keeper.send(Server.stock.add_card(6))
    expect clear_numbers(keeper) == [5, 6]
  })
}

test "a lost held card can only be removed once its reporter releases it, and its note goes too" {
  play(() => {
    Cast { keeper, ann, .. } = at_the_fair()
    swap_out(ann, "Heron", only_copy(1, note: "Mrs Okafor"))
    lose(keeper, 1)
    expect keeper.send(Server.stock.remove_card(1)) fails e
      and e.message.contains("can't be removed")
    ann.send(Server.used_cards.confirm_copied(1))
    keeper.send(Server.stock.remove_card(1))
    expect stored_rows("notes").is_empty() and ann.send(Server.today.mine()).cards.is_empty()
  })
}
