import json
import test_tabs { css }
import server/scenarios { Reply, TestClient, anonymous, checkpoint, move_clock, stored_rows, wait }
import server/two_worlds
import ./account { joined }
import ./card_box
import ./carrying
import ./cupboard
import ./letters { mail_to }
import ./main { play }
import ./people { invited }
import ./returns
import ./station {
  Occasion, answering_call, book, booking_ids, borrow, collect, give_back, only_copy, stocked,
}
import ./used_cards
import ./handovers
import ./extensions
import ./bookings

with scenarios

test "a note is written at the return and changed later, and the keeper can read it"
    with test_tabs {
  play(() => {
    (keeper, ann, since) = (stocked(), joined("ann"), checkpoint())
    borrow(ann, ["Heron"], card: 4)
    tab = ann.open_tab("/")
    tab.click("Return Heron")
    tab.click("Yes, keep it safe")
    tab.type("Who did you interview?", "Mrs Okafor")
    tab.click("It's back in the cupboard")
    tab.click("Leave it empty")
    expect tab.texts(css(".note")) == ["Mrs Okafor"]

    tab.click("Edit the note for envelope 1")
    tab.type("Who did you interview?", "Mrs Okafor and her son")
    tab.click("Save note")
    expect tab.texts(css(".note")) == ["Mrs Okafor and her son"]
    expect keeper.open_tab("/cupboard").texts(css(".note")) == ["Mrs Okafor and her son"]
    expect since.places_reached("Okafor").is_empty()
  })
}

const secret = "Mrs Okafor"

// Ann writes a note on card 1 as she answers on that occasion. If there's none, she adds it later.
fn write_note(ann: TestClient, occasion: Occasion?, note: NoteText, bo_id: Str) -> Reply {
  if occasion is some(when) {
    return ann.post_call(answering_call(ann, when, only_copy(1, note), bo_id))
  }

  give_back(ann, ["Heron"], only_copy(1))
  ann.post_call(Server.notes.rewrite(1, Edit.of("", note)))
}

fn tables_that_quote(text: Str) -> List<Text> {
  stored_rows().filter(row => row.value.contains(text)).map(row => row.table)
}

test "however a note is written, it reaches no mail, log or logbook in the card's whole life" {
  occasion: Occasion? = each(some(Occasion.returning), some(:swapping), some(:passing_on), none)
  play(() => {
    (keeper, ann, (bo, bo_id)) = (stocked(), joined("ann"), invited("bo"))
    since = checkpoint()
    borrow(ann, ["Heron"], card: 1)
    expect write_note(ann, occasion, secret, bo_id).status() == 200
    expect ann.send(Server.used_cards.one(1)).note == secret
    expect keeper.send(Server.cupboard.overview()).held[0].note == secret

    // These are all the things that send mail or add to the logbook while the note exists.
    if occasion is some(:passing_on) { station.take_over(bo, card: 2) }
    if occasion is some(:swapping | :passing_on) { station.check_in(keeper, "Heron") }
    book(ann, ["Wren"], 3, 3)
    keeper.send(Server.bookings.cancel(booking_ids(ann, ["Wren"])))
    keeper.send(Server.cupboard.ask_for(1))
    expect mail_to("ann", since).any(letter => letter.contains("could use card 1"))
    move_clock(24h * 3)
    expect mail_to("ann", since).any(letter => letter.contains("envelope 1 for 3 days"))
    ann.send(Server.used_cards.confirm_copied(1))
    ann.send(Server.used_cards.hold_after_all(1))
    if occasion is some(:swapping | :passing_on) {
      ann.send(Server.carrying.put_away(station.sighted(keeper, 1)))
    }

    ann.send(Server.used_cards.confirm_copied(1))
    expect tables_that_quote("Okafor") == ["notes"]

    keeper.send(Server.cupboard.mark_for_wiping(1))
    keeper.send(Server.cupboard.mark_wiped(1))
    wait(10s)
    expect tables_that_quote("Okafor").is_empty() and since.places_reached("Okafor").is_empty()
  })
}

test "a note that's too long is refused without being logged, and the card stays in the recorder" {
  play(() => {
    (_, ann, since) = (stocked(), joined("ann"), checkpoint())
    borrow(ann, ["Heron"], card: 1)
    [id] = booking_ids(ann, ["Heron"]) else never
    longest = NoteText(secret.pad_end(500, fill: 'x'))
    body = json.fill(
      `{"id": ?, "answer": {"number": 1, "is_only_copy": true, "note": ?}}`,
      id,
      "{longest}x",
    )
    reply =
      ann.with_header("idempotency-key", "too-long").post("/_calls/returns/take_card_out", body)
    expect reply.status() == 400 and reply.contains("500 characters")
    expect since.places_reached("Okafor").is_empty()

    ann.send(Server.returns.take_card_out(id, only_copy(1, longest)))
    expect ann.send(Server.used_cards.one(1)).note == longest
  })
}

// At the end, Bo and a visitor make every call, and the test fails if any reply tells them apart.
test "nobody else can tell what a note says, or whether there is one" {
  set_time_limit(5m)
  two_worlds.run(play, worlds => {
    (_, (ann, ann_id), bo) = (stocked(), invited("ann"), joined("bo"))
    borrow(ann, ["Heron"], card: 1)
    ids = booking_ids(ann, ["Heron"])
    _ = worlds.secretly_either(
      owner: ann,
      outsiders: [bo, anonymous()],
      () => ann.post_call(Server.returns.give_back(ids, only_copy(1, note: "Mrs Okafor"))),
      () => ann.post_call(Server.returns.give_back(ids, only_copy(1))),
    )

    book(bo, ["Heron"], 0, 0)
    collect(bo, ["Heron"], card: 2)
    loans = booking_ids(bo, ["Heron"])
    bo.send(Server.extensions.keep_until(loans, station.monday_morning + 1))
    bo.send(Server.returns.take_card_out(loans[0], only_copy(2)))
    bo.send(Server.handovers.offer(loans, ann_id, none))
    book(bo, ["Wren"], 0, 0)
    bo.send(Server.bookings.cancel(booking_ids(bo, ["Wren"])))
    expect bo.send(Server.notes.rewrite(1, Edit.of("Mrs Okafor", ""))) fails e
      and e.kind is :forbidden
    expect bo.send(Server.used_cards.one(1)) fails e and e.kind is :not_found
  })
}

// The test above has the note written at a return. Bo sees more of these, since he's handed the
// kit.
test "nobody else can tell what a note says if it's written at a swap or a handover, or later" {
  set_time_limit(5m)
  occasion: Occasion? = each(some(Occasion.swapping), some(:passing_on), none)
  two_worlds.run(play, worlds => {
    (_, ann, (bo, bo_id)) = (stocked(), joined("ann"), invited("bo"))
    borrow(ann, ["Heron"], card: 1)
    _ = worlds.secretly_either(
      owner: ann,
      outsiders: [bo, anonymous()],
      () => write_note(ann, occasion, secret, bo_id),
      () => write_note(ann, occasion, "", bo_id),
    )

    book(bo, ["Heron"], 1, 1)
    borrow(bo, ["Wren"], card: 2)
    bo.send(Server.returns.take_card_out(booking_ids(bo, ["Wren"])[0], only_copy(2)))
    bo.send(Server.card_box.put_in_loan(station.item_id(bo, "Wren"), 3))
    colleague = bo.send(Server.handovers.colleagues())[0]
    bo.send(Server.handovers.offer(booking_ids(bo, ["Wren"]), colleague.id, only_copy(3)))
  })
}

test "a keeper can't rewrite a note, and can't read it once they're a reporter again" {
  play(() => {
    (keeper, ann, (deputy, deputy_id)) = (stocked(), joined("ann"), invited("di", :keeper))
    borrow(ann, ["Heron"], card: 1)
    give_back(ann, ["Heron"], only_copy(1, note: "Mrs Okafor"))
    expect deputy.send(Server.used_cards.one(1)).note == "Mrs Okafor"
    expect deputy.send(Server.notes.rewrite(1, Edit.of("Mrs Okafor", ""))) fails e
      and e.kind is :forbidden
    keeper.send(Server.people.set_role(deputy_id, :reporter))
    expect deputy.send(Server.used_cards.one(1)) fails e and e.kind is :not_found
  })
}

test "a note lasts until its card is marked for wiping" {
  play(() => {
    (keeper, ann) = (stocked(), joined("ann"))
    borrow(ann, ["Heron"], card: 1)
    give_back(ann, ["Heron"], only_copy(1, note: "Mrs Okafor"))
    ann.send(Server.used_cards.confirm_copied(1))
    expect ann.send(Server.used_cards.one(1)).note == "Mrs Okafor"
      and stored_rows("notes").size == 1
    keeper.send(Server.cupboard.mark_for_wiping(1))
    expect stored_rows("notes").is_empty()
  })
}
