// Whom a kit is offered to, when the record changes while its giver fills in "Pass it on".
import test_tabs { BrowserTab, css }
import server/scenarios { TestClient, move_clock, wait }
import ./bookings
import ./card_box
import ./carrying { Cast, until_noon }
import ./main { play }
import ./people { invited }
import ./spares
import ./station { book, booking_ids, item_id, only_copy, rename, swap_out }
import ./today

with scenarios, test_tabs

const name_field = css("[role=combobox]")

// Ann has spare 2, and Bo has booked Heron for the evening, so he's suggested.
fn begin_passing_on(cast: Cast) -> BrowserTab {
  cast.ann.send(Server.spares.sign_out([2]))
  book(cast.bo, ["Heron"], 2, 2)
  tab = cast.ann.open_tab("/")
  tab.click("Pass on Heron")
  tab
}

fn choose(tab: BrowserTab, name: Str) {
  tab.type(name_field, name.first_bytes(1))
  tab.click(css("[role=option]", text: name))
}

fn cancel_heron(client: TestClient) {
  client.send(Server.bookings.cancel(booking_ids(client, ["Heron"])))
}

// The spares that come with each kit that's offered to the client.
fn offers(client: TestClient) -> List<List<Int>> {
  client.send(Server.today.mine()).offers.map(kit => kit.pieces[0].spares)
}

test "a kit is offered to Bo, though Cy has become next in line since Ann saw his name" {
  (is_chosen, does_bo_cancel) = (each(true, false), each(true, false))
  play(() => {
    cast = until_noon()
    tab = begin_passing_on(cast)
    if is_chosen { choose(tab, "bo") }
    for target in ["Yes, keep it safe", "Spare 2"] { tab.click(target) }
    book(cast.cy, ["Heron"], 1, 1)
    if does_bo_cancel { cancel_heron(cast.bo) }
    wait(3s)
    expect tab.is_visible("cy has Heron next, this afternoon.") and tab.value(name_field) == "bo"
    tab.click("Offer it to them")
    expect offers(cast.bo) == [[2]] and offers(cast.cy).is_empty()
  })
}

type Entry = left_as_suggested | chosen_from_list | typed_in_full

// What happens meanwhile on another device. The taker is whoever Ann has named.
type Meddling =
  | another_is_next
  | nobody_is_next
  | taker_is_renamed
  | name_is_reused
  | taker_is_disabled
  | card_is_swapped
  | hours_pass

test "whatever else happens, the name on the form stays, and nobody else gets the offer" {
  set_time_limit(5m)
  (entry, meddling) = (each(Entry.all), each(Meddling.all))
  is_next = entry is :left_as_suggested or each(true, false)
  play(() => {
    cast = until_noon()
    Cast { keeper, ann, bo, cy, bo_id, .. } = copy cast
    (di, di_id) = invited("di")
    (taker, taker_id, name) = if is_next { (copy bo, bo_id, "bo") } else { (copy di, di_id, "di") }
    tab = begin_passing_on(cast)
    if entry is :chosen_from_list { choose(tab, name) }
    if entry is :typed_in_full { tab.type(name_field, name) }
    tab.press("tab")

    match meddling {
      :another_is_next => book(cy, ["Heron"], 1, 1)
      :nobody_is_next => cancel_heron(bo)
      :taker_is_renamed => rename(taker, "Robert")
      :name_is_reused => {
        rename(taker, "Robert")
        rename(cy, name)
      }
      :taker_is_disabled => keeper.send(Server.people.set_disabled(taker_id, true))
      :card_is_swapped => {
        book(cy, ["Heron"], 1, 1)
        swap_out(ann, "Heron", only_copy(1))
        ann.send(Server.card_box.put_in_loan(item_id(ann, "Heron"), 3))
      }
      :hours_pass => move_clock(24h)
    }

    wait(3s)
    expect tab.value(name_field) == name
    for target in ["Yes, keep it safe", "Spare 2", "Offer it to them"] { tab.click(target) }
    if meddling is :taker_is_disabled {
      expect ann.send(Server.today.mine()).out[0].pieces[0].offered_to is none
    } else {
      expect offers(taker) == [[2]]
    }
  })
}

test "no name is filled in behind the giver's back" {
  play(() => {
    Cast { ann, cy, .. } = until_noon()
    tab = ann.open_tab("/")
    for target in ["Pass on Heron", "Yes, keep it safe"] { tab.click(target) }
    book(cy, ["Heron"], 1, 1)
    wait(3s)
    tab.click("Offer it to them")
    expect tab.value(name_field) == "" and offers(cy).is_empty()
  })
}
