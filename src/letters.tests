import test_tabs { css }
import server/scenarios {
  Checkpoint, checkpoint, kill, last_as_reply, move_clock, set_peer, start, wait,
}
import ./account { joined }
import ./bookings
import ./cupboard
import ./main { play }
import ./people { invited }
import ./station { book, booking_ids, borrow, give_back, only_copy, stocked }
import ./used_cards

with scenarios

// The text of each mail that someone has been sent, without the link at its end.
pub fn mail_to(name: Str, since: Checkpoint) -> List<Text> {
  wait(10s)
  since.outgoing_calls("MAIL {name}@example.com").map(call => {
    Text(last_as_reply([call]).body.replace("\r", "").cut_text("\n\nhttps://").0)
  })
}

test "the keeper asks for a held card, at most once a day, and it stays held" with test_tabs {
  play(() => {
    (keeper, ann) = (stocked(), joined("ann"))
    borrow(ann, ["Heron"], card: 4)
    give_back(ann, ["Heron"], only_copy(4, note: "Mrs Okafor"))
    (tab, since) = (keeper.open_tab("/cupboard"), checkpoint())
    expect ann.send(Server.cupboard.ask_for(1)) fails e and e.kind is :forbidden
    tab.click("Ask ann for envelope 1")
    expect tab.is_visible("Last asked for today") and not tab.is_visible("Ask ann for envelope 1")
    expect keeper.send(Server.cupboard.ask_for(1)) fails e
      and e.message.contains("already been asked")

    [letter] = mail_to("ann", since) else panic("expected one mail")
    expect letter.starts_with("The cupboard could use card 4 again. It's in envelope 1.")
    expect since.places_reached("Okafor").is_empty()
      and not since.places_reached("envelope 1").is_empty()
    expect ann.open_tab("/").has_text(css(".held"), "The keeper asked for this card today.")

    move_clock(20h)
    keeper.send(Server.cupboard.ask_for(1))
    expect ann.send(Server.used_cards.one(4)).is_held
  })
}

test "a reporter is told what the keeper has done for them, even after an outage and a restart" {
  play(() => {
    (keeper, ann) = (stocked(), joined("ann"))
    book(ann, ["Wren", "Lanky"], 3, 3)
    borrow(ann, ["Heron"], card: 4)
    set_peer("smtp", :down)
    keeper.send(Server.bookings.cancel(booking_ids(ann, ["Wren"])))
    ann.send(Server.bookings.cancel(booking_ids(ann, ["Lanky"])))
    station.check_in(keeper, "Heron")
    wait(5s)
    kill()
    set_peer("smtp", :ok)
    since = checkpoint()
    start([])
    wait(1m)
    expect mail_to("ann", since).sorted() == [
      "Keeper has canceled your booking of Wren for tomorrow morning.",
      "Keeper has checked Heron in for you. Card 4 is safe in envelope 1 until you say that its audio is copied.",
    ]
  })
}

test "someone who has left gets no mail, and their card is held until they're let back in" {
  play(() => {
    (keeper, (ann, ann_id)) = (stocked(), invited("ann"))
    borrow(ann, ["Heron"], card: 4)
    give_back(ann, ["Heron"], only_copy(4))
    keeper.send(Server.people.set_disabled(ann_id, true))
    since = checkpoint()
    keeper.send(Server.cupboard.ask_for(1))
    expect mail_to("ann", since).is_empty()
    expect keeper.send(Server.cupboard.mark_for_wiping(4)) fails e
      and e.message.starts_with("Don't wipe")

    keeper.send(Server.people.set_disabled(ann_id, false))
    account.signed_in("ann").send(Server.used_cards.confirm_copied(1))
    keeper.send(Server.cupboard.mark_for_wiping(4))
  })
}
