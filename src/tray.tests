// A card that its reporter takes back may still be lying in the wiping tray.
import test_tabs { css }
import server/scenarios { kill, start, wait }
import ./account { joined }
import ./carrying { Cast, until_noon }
import ./cupboard
import ./main { play }
import ./people { invited }
import ./station { Occasion, answering_call, borrow, copied, give_back, only_copy, stocked }
import ./stock
import ./used_cards
import ./logbook

with scenarios, test_tabs

const request = "Move card 1 from the wiping tray to envelope 1"
const answer = "Card 1 is in envelope 1"

test "the keeper is asked to move a card that's taken back, until she says that it's there" {
  play(() => {
    (keeper, ann) = (stocked(), joined("ann"))
    borrow(ann, ["Heron"], card: 1)
    give_back(ann, ["Heron"], copied(1))
    ann.open_tab("/").click("Wait, keep card 1")
    kill()
    start([])

    tab = keeper.open_tab("/cupboard")
    expect tab.texts(css("main :is(h2, h3)"))[..3] == ["Taken back", request, "Safe to wipe"]
    expect keeper.send(Server.cupboard.mark_for_wiping(1)) fails e
      and e.message.starts_with("Don't wipe card 1.")
    expect ann.send(Server.cupboard.mark_moved(1)) fails e and e.kind is :forbidden
    tab.click(answer)
    expect not tab.is_visible(request) and ann.send(Server.used_cards.one(1)).is_held
    expect keeper.send(Server.cupboard.mark_moved(1)) fails e and e.message.contains("already in")
    expect keeper.send(Server.logbook.latest()).lines[0].action
      == "Moved it from the wiping tray to envelope 1"

    ann.send(Server.used_cards.confirm_copied(1))
    ann.send(Server.used_cards.hold_after_all(1))
    tab.reload()
    expect not tab.is_visible(request) and tab.is_visible("Envelope 1, with card 1")
  })
}

// This follows the card itself, supposing that only the keeper takes one out of the tray.
test "the keeper is asked to move a card just while it's held and still in the tray" {
  (occasion, is_only_copy) = (each(Occasion.all), each(false, true))
  moved_in_round = each(0..4)  // The last is never.
  play(() => {
    (keeper, ann, (_, bo_id)) = (stocked(), joined("ann"), invited("bo"))
    borrow(ann, ["Heron"], card: 1)
    ann.send(
      answering_call(ann, occasion, if is_only_copy { only_copy(1) } else { copied(1) }, bo_id)
    )
    if occasion is not :returning {
      ann.send(Server.carrying.put_away(station.sighted(keeper, 1)))
    }

    if is_only_copy { ann.send(Server.used_cards.confirm_copied(1)) }

    var is_in_tray = not is_only_copy
    for round in 0..3 {
      tab = keeper.open_tab("/cupboard")
      expect not tab.is_visible(request)
      expect tab.is_visible("It may still be in the wiping tray.") == (is_in_tray and round > 0)
      ann.send(Server.used_cards.hold_after_all(1))
      if round == 1 { keeper.send(Server.cupboard.ask_for(1)) }
      tab.reload()
      expect tab.is_visible(request) == is_in_tray
      if is_in_tray and round == moved_in_round {
        tab.click(answer)
        is_in_tray = false
      }

      tab.close()
      ann.send(Server.used_cards.confirm_copied(1))
    }
  })
}

test "the keeper's screen goes on naming the envelope once its card is released" {
  play(() => {
    Cast { keeper, ann, .. } = until_noon()
    tab = keeper.open_tab("/cupboard/loans")
    for target in ["Check in Heron", "Check it in"] { tab.click(target) }
    ann.send(Server.used_cards.confirm_copied(1))
    wait(3s)
    expect tab.texts(css("h1")) == ["Put card 1 in envelope 1"]
    expect not tab.screen().contains("tray") and not tab.screen().contains("Nobody can lend")

    ann.send(Server.used_cards.hold_after_all(1))
    expect keeper.send(Server.stock.list()).cards[0].whereabouts == "Held for ann, in envelope 1"
  })
}

test "a reporter who goes back after releasing her envelope is still told to use it" {
  play(() => {
    tab = until_noon().ann.open_tab("/")
    for target in [
      "Return Heron", "Yes, keep it safe", "It's back in the cupboard", "Leave it empty",
      "I've copied envelope 1", "Yes, it can be wiped",
    ] {
      tab.click(target)
    }

    tab.back()
    expect tab.texts(css("h1")) == ["Put card 1 in envelope 1"]
    expect not tab.screen().contains("tray")
  })
}
