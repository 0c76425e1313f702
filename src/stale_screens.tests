// A person's press says what's so of a real recorder, going by what their screen showed. If the
// record has moved on since, acting on the press would put a card or a loan in the wrong place.
import test_tabs { BrowserTab }
import server/scenarios { TestClient, stored_rows, wait }
import ./card_box
import ./catalog
import ./extensions
import ./handovers
import ./holding
import ./lost_cards
import ./main { play }
import ./people { invited }
import ./returns
import ./spares
import ./station { book, booking_ids, borrow, item_id, monday_morning, only_copy, stocked }
import ./used_cards

// Each is about Heron, which is Ann's. `button` is the last thing to press.
table Screen        | button: Str {
  picking_up        | "I'm taking it"
  putting_in        | "It's in"
  returning         | "It's back in the cupboard"
  returning_empty   | "It's back in the cupboard"
  swapping          | "Take the card out"
  passing_on        | "Offer it to them"
  passing_on_empty  | "Offer it to them"
  taking_over       | "It's in my hands"
  checking_in       | "Check it in"
  checking_in_empty | "Check it in"
  holding           | "Hold it"
}

// What happens meanwhile on another device.
type Meddling = nothing | another_card | card_moved | checked_in | passed_on | extended

type Cast { keeper: TestClient, ann: TestClient, bo: TestClient, bo_id: Text }

// Fills the screen in, up to its last press.
fn Cast.open(self, screen: Screen) -> BrowserTab {
  if screen is :picking_up | :holding {
    @keeper.send(Server.card_box.put_in(item_id(@ann, "Heron"), 1))
    book(@ann, ["Heron"], 0, 0)
  } else {
    borrow(@ann, ["Heron"], card: 1)
  }

  if screen is :putting_in | :returning_empty | :passing_on_empty | :taking_over
      | :checking_in_empty {
    @empty_heron()
  }

  if screen is :passing_on | :passing_on_empty { book(@bo, ["Heron"], 2, 2) }
  if screen is :taking_over { @offer_heron() }

  (tab, clicks): (BrowserTab, List<Text>) = match screen {
    :picking_up => (@ann.open_tab("/"), ["Pick up Heron"])
    :putting_in => (@ann.open_tab("/"), ["Put a card in Heron", "Card 2"])
    :returning => (@ann.open_tab("/"), ["Return Heron", "No, it can be wiped"])
    :returning_empty => (@ann.open_tab("/"), ["Return Heron"])
    :swapping => (@ann.open_tab("/"), ["Swap the card in Heron", "No, it can be wiped"])
    :passing_on => (@ann.open_tab("/"), ["Pass on Heron", "No, it can be wiped"])
    :passing_on_empty => (@ann.open_tab("/"), ["Pass on Heron"])
    :taking_over => (@bo.open_tab("/"), ["Take over Heron", "Card 2"])
    :checking_in | :checking_in_empty => (@keeper.open_tab("/cupboard/loans"), ["Check in Heron"])
    :holding => (holding.begin_holding(@keeper, 1, "ann"), [])
  }

  for target in clicks { tab.click(target) }
  tab
}

fn Cast.empty_heron(self) {
  if @heron().card is some(number) and @holder() is not none {
    @ann.send(Server.returns.take_card_out(booking_ids(@ann, ["Heron"])[0], only_copy(number)))
  }
}

fn Cast.offer_heron(self) {
  @empty_heron()
  @ann.send(Server.handovers.offer(booking_ids(@ann, ["Heron"]), @bo_id, none))
}

// This fails if it isn't possible just now.
fn Cast.meddle(self, meddling: Meddling) {
  match meddling {
    :nothing => {}
    :another_card if @holder() is none =>
      @keeper.send(Server.card_box.put_in(item_id(@ann, "Heron"), 5))
    :another_card => {
      @empty_heron()
      @ann.send(Server.card_box.put_in_loan(item_id(@ann, "Heron"), 5))
    }
    :card_moved => @keeper.send(Server.card_box.put_in(item_id(@ann, "Robin"), 1))
    :checked_in => if @holder() is not none { station.check_in(@keeper, "Heron") }
    :passed_on => {
      @offer_heron()
      station.take_over(@bo)
    }
    :extended =>
      @ann.send(Server.extensions.keep_until(booking_ids(@ann, ["Heron"]), monday_morning + 1))
  }
}

fn Cast.heron(self) -> catalog.Listing {
  listings = @ann.send(Server.catalog.list()).listings
  listings.first_where(it => it.gear.name == "Heron") else panic("it's in the starter stock")
}

fn Cast.holder(self) -> Text? { @heron().stretches.first_where(it => it.is_out)?.who }

// Who has Heron and which card is in it. Someone who takes it over also agrees to when it's due.
fn Cast.relied_on(self, screen: Screen) -> (Text?, Int?, Int?) {
  due = if screen is :taking_over { @heron().stretches.first()?.span.last } else { none }
  (@holder(), @heron().card, due)
}

fn record() -> List<Text> {
  (stored_rows("cards") + stored_rows("bookings")).map(row => "{row.key} {row.value}")
}

test "a press changes nothing if what its screen said about the recorder is no longer so"
    with scenarios, test_tabs {
  set_time_limit(5m)
  (screen, meddling) = (each(Screen.all), each(Meddling.all))
  has_heard = each(true, false)  // If not, the press is already on its way.
  play(() => {
    (keeper, (ann, _), (bo, bo_id)) = (stocked(), invited("ann"), invited("bo"))
    cast = Cast { keeper, ann, bo, bo_id }
    tab = cast.open(screen)
    shown = cast.relied_on(screen)
    if not has_heard {
      tab.set_network(:late_request(1s))
      tab.click(screen.button)
    }

    cast.meddle(meddling) catch refusal { expect refusal.kind is :invalid | :forbidden }
    (is_stale, before) = (cast.relied_on(screen) != shown, record())
    wait(3s)
    if has_heard and tab.is_visible(screen.button) { tab.click(screen.button) }

    if is_stale { expect record() == before }
    if meddling is :nothing { expect record() != before }
  })
}

// The record is also behind if someone has put a card in without saying so. Once the recorder has
// left their hands, they can't.
test "each screen that lets go of a recorder with no card on record says to look inside"
    with scenarios, test_tabs {
  screen = each(Screen.returning_empty, :passing_on_empty, :checking_in_empty)
  play(() => {
    (keeper, (ann, _), (bo, bo_id)) = (stocked(), invited("ann"), invited("bo"))
    tab = Cast { keeper, ann, bo, bo_id }.open(screen)
    expect tab.screen().contains("Check that Heron is empty.")
  })
}

// Each is about card 2, which Ann is carrying. It's her spare, or else she has swapped it out.
table CardScreen       | button: Str {
  handing_in           | "Hand it in"
  checking_in          | "Check it in"
  taking_over          | "It's in my hands"
  putting_away         | "Yes, it's there"
  keeper_puts_away     | "Yes, it's there"
  reporting_lost       | "Report it lost"
  reporting_from_stock | "Report it lost"
  finding              | "Card 2 turned up"
}

fn Cast.open_card(self, screen: CardScreen) -> BrowserTab {
  if screen is :putting_away | :keeper_puts_away {
    borrow(@ann, ["Heron"], card: 2)
    station.swap_out(@ann, "Heron", station.copied(2))
  } else {
    borrow(@ann, ["Heron"], card: 1)
    @ann.send(Server.spares.sign_out([2]))
  }

  if screen is :taking_over {
    @ann.send(Server.handovers.offer(booking_ids(@ann, ["Heron"]), @bo_id, only_copy(1), [2]))
  }

  if screen is :finding { lost_cards.lose(@keeper, 2) }

  (tab, clicks): (BrowserTab, List<Text>) = match screen {
    :reporting_lost => (@keeper.open_tab("/cupboard"), ["Report card 2 lost"])
    :reporting_from_stock => (@keeper.open_tab("/cupboard/stock"), ["Report card 2 lost"])
    :finding => (@keeper.open_tab("/cupboard/stock"), [])
    :handing_in => (@ann.open_tab("/"), ["Hand in card 2", "No, it's unused"])
    :putting_away => (@ann.open_tab("/"), ["Hand in card 2"])
    :checking_in | :keeper_puts_away => (@keeper.open_tab("/cupboard"), ["Check in card 2"])
    :taking_over => (@bo.open_tab("/"), ["Take over Heron", "None yet"])
  }

  for target in clicks { tab.click(target) }
  tab
}

fn Cast.meddle_with_card(self, screen: CardScreen) {
  match screen {
    :handing_in | :reporting_from_stock => {
      @ann.send(Server.spares.hand_in(station.sighted(@keeper, 2), false))
      @ann.send(Server.spares.sign_out([2]))
    }
    :checking_in | :reporting_lost => {
      @ann.send(Server.handovers.offer(booking_ids(@ann, ["Heron"]), @bo_id, only_copy(1), [2]))
      station.take_over(@bo)
    }
    :taking_over => @keeper.send(Server.spares.check_in(station.sighted(@keeper, 2)))
    :putting_away | :keeper_puts_away => @ann.send(Server.used_cards.hold_after_all(2))
    :finding => {
      _ = lost_cards.find(@keeper, 2)
      lost_cards.lose(@keeper, 2)
    }
  }
}

test "a press changes nothing if what its screen said about a carried card is no longer so"
    with scenarios, test_tabs {
  set_time_limit(5m)
  (screen, is_stale, has_heard) = (each(CardScreen.all), each(true, false), each(true, false))
  play(() => {
    (keeper, (ann, _), (bo, bo_id)) = (stocked(), invited("ann"), invited("bo"))
    cast = Cast { keeper, ann, bo, bo_id }
    tab = cast.open_card(screen)
    if not has_heard {
      tab.set_network(:late_request(1s))
      tab.click(screen.button)
    }

    if is_stale { cast.meddle_with_card(screen) }
    before = record()
    wait(3s)
    if has_heard { tab.click(screen.button) }
    expect (record() == before) == is_stale
  })
}

test "a press changes nothing if the carried card that its screen showed has been reported lost"
    with scenarios, test_tabs {
  set_time_limit(5m)
  (screen, has_heard) = (each(CardScreen.all.filter(it => it is not :finding)), each(true, false))
  play(() => {
    (keeper, (ann, _), (bo, bo_id)) = (stocked(), invited("ann"), invited("bo"))
    tab = Cast { keeper, ann, bo, bo_id }.open_card(screen)
    if not has_heard {
      tab.set_network(:late_request(1s))
      tab.click(screen.button)
    }

    lost_cards.lose(keeper, 2)
    before = record()
    wait(3s)
    if has_heard and tab.is_visible(screen.button) { tab.click(screen.button) }
    expect record() == before
  })
}
