// A card that its reporter takes back may still be lying in the wiping tray.
import test_tabs { css }
import server/scenarios { kill, start }
import ./account { joined }
import ./cupboard
import ./main { play }
import ./station { borrow, copied, give_back, stocked }
import ./used_cards

with scenarios, test_tabs

const request = "Move card 1 from the wiping tray to envelope 1"
const answer = "Card 1 is in envelope 1"

test "the keeper is asked to move a card that's taken back, until she says that it's there" {
  play(() => {
    (keeper, ann) = (stocked(), joined("ann"))
    borrow(ann, ["Heron"], card: 1)
    give_back(ann, ["Heron"], copied(1))
    ann.open_tab("/").click("Wait, keep card 1")
    kill()
    start([])

    tab = keeper.open_tab("/cupboard")
    expect tab.texts(css("main :is(h2, h3)"))[..3] == ["Taken back", request, "Safe to wipe"]
    expect keeper.send(Server.cupboard.mark_for_wiping(1)) fails e
      and e.message.starts_with("Don't wipe card 1.")
    tab.click(answer)
    expect not tab.is_visible(request) and ann.send(Server.used_cards.one(1)).is_held

    ann.send(Server.used_cards.confirm_copied(1))
    ann.send(Server.used_cards.hold_after_all(1))
    tab.reload()
    expect not tab.is_visible(request) and tab.is_visible("Envelope 1, with card 1")
  })
}
