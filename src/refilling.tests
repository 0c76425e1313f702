// The screen that follows a card out of a recorder also asks for a clear one. Others may be dealing
// with the old card meanwhile.
import test_tabs { BrowserTab }
import server/scenarios { TestClient, wait }
import ./carrying { Cast, until_noon }
import ./catalog
import ./cupboard
import ./lost_cards
import ./main { play }
import ./station { borrow, give_back, only_copy, sighted }
import ./stock
import ./used_cards

with scenarios, test_tabs

fn card_in_heron(client: TestClient) -> Int? {
  client.send(Server.catalog.list()).listings.first_where(it => it.gear.name == "Heron")?.card
}

test "a reporter can say which card is in, though the old one has been marked or lent meanwhile" {
  is_lent = each(false, true)
  play(() => {
    Cast { keeper, ann, bo, .. } = until_noon()
    tab = ann.open_tab("/")
    for target in ["Return Heron", "No, it can be wiped", "It's back in the cupboard", "Card 2"] {
      tab.click(target)
    }

    keeper.send(Server.cupboard.mark_for_wiping(1))
    if is_lent {
      keeper.send(Server.cupboard.mark_wiped(1))
      borrow(bo, ["Robin"], card: 1)
    }

    wait(3s)
    expect tab.is_visible("It's in") and tab.is_checked("Card 2")
    expect tab.is_visible("There's nothing more to do with card 1")
    expect not tab.screen().contains("none of your audio")
    tab.click("It's in")
    expect card_in_heron(ann) == 2
  })
}

// What can become of a released card. Each stage follows the one before it.
type Wiping = marked | wiped | lent_to_bo | held_for_bo | released_by_bo
type Losing = lost | removed | replaced

fn wipe_and_reuse(cast: Cast, stage: Wiping) {
  match stage {
    :marked => cast.keeper.send(Server.cupboard.mark_for_wiping(1))
    :wiped => cast.keeper.send(Server.cupboard.mark_wiped(1))
    :lent_to_bo => borrow(cast.bo, ["Robin"], card: 1)
    :held_for_bo => give_back(cast.bo, ["Robin"], only_copy(1))
    :released_by_bo => {
      envelope = cast.bo.send(Server.used_cards.one(1)).envelope else panic("it's held")
      cast.bo.send(Server.used_cards.confirm_copied(envelope))
    }
  }
}

fn lose_and_replace(cast: Cast, stage: Losing) {
  match stage {
    :lost => lost_cards.lose(cast.keeper, 1)
    :removed => cast.keeper.send(Server.stock.remove_card(1))
    :replaced => cast.keeper.send(Server.stock.add_card(1))
  }
}

// The ways to reach that screen. The keeper is a reporter too, and may be returning her own loan.
type Arrival = returned | swapped | checked_in | keeper_returned

// Returns the screen, with card 1 released and in the cupboard.
fn arrive(cast: Cast, arrival: Arrival) -> BrowserTab {
  Cast { keeper, ann, .. } = copy cast
  borrow(if arrival is :keeper_returned { keeper } else { ann }, ["Heron"], card: 1)
  tab = match arrival {
    :returned | :swapped => ann.open_tab("/")
    :checked_in => keeper.open_tab("/cupboard/loans")
    :keeper_returned => keeper.open_tab("/")
  }

  presses: List<Text> = match arrival {
    :returned | :keeper_returned => [
      "Return Heron",
      "No, it can be wiped",
      "It's back in the cupboard",
    ]
    :swapped => ["Swap the card in Heron", "No, it can be wiped", "Take the card out"]
    :checked_in => ["Check in Heron", "Check it in"]
  }

  for target in presses { tab.click(target) }
  if arrival is :swapped { keeper.send(Server.carrying.put_away(sighted(keeper, 1))) }
  if arrival is :checked_in { ann.send(Server.used_cards.confirm_copied(1)) }
  tab
}

test "whoever took a card out can finish putting another in, whatever has become of the first" {
  set_time_limit(5m)
  (arrival, is_lost) = (each(Arrival.all), each(false, true))
  stages = each(1..=if is_lost { Losing.all.size } else { Wiping.all.size })
  play(() => {
    cast = carrying.cast()
    tab = arrive(cast, arrival)
    tab.click("Card 2")
    for at in 0..stages {
      if is_lost {
        lose_and_replace(cast, Losing.all[at])
      } else {
        wipe_and_reuse(cast, Wiping.all[at])
      }

      wait(3s)
    }

    expect tab.is_visible("It's in") and tab.is_checked("Card 2")
    if arrival is :returned | :swapped { expect not tab.screen().contains("envelope") }
    tab.click("It's in")
    expect card_in_heron(cast.ann) == 2
    expect tab.address() == if arrival is :checked_in { "/cupboard" } else { "/" }
  })
}
