// The screen that follows a card out of a recorder also asks for a clear one. Others may be dealing
// with the old card meanwhile.
import test_tabs
import server/scenarios { TestClient, wait }
import ./carrying { Cast, until_noon }
import ./catalog
import ./cupboard
import ./main { play }
import ./station { borrow }

with scenarios, test_tabs

fn card_in_heron(client: TestClient) -> Int? {
  client.send(Server.catalog.list()).listings.first_where(it => it.gear.name == "Heron")?.card
}

test "a reporter can say which card is in, though the old one has been marked or lent meanwhile" {
  is_lent = each(false, true)
  play(() => {
    Cast { keeper, ann, bo, .. } = until_noon()
    tab = ann.open_tab("/")
    for target in ["Return Heron", "No, it can be wiped", "It's back in the cupboard", "Card 2"] {
      tab.click(target)
    }

    keeper.send(Server.cupboard.mark_for_wiping(1))
    if is_lent {
      keeper.send(Server.cupboard.mark_wiped(1))
      borrow(bo, ["Robin"], card: 1)
    }

    wait(3s)
    expect tab.is_visible("It's in") and tab.is_checked("Card 2")
    tab.click("It's in")
    expect card_in_heron(ann) == 2
  })
}
