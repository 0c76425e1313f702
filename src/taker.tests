// Whom a kit is offered to, when the record changes while its giver fills in "Pass it on".
import test_tabs { BrowserTab, css }
import server/scenarios { TestClient, wait }
import ./bookings
import ./carrying { Cast, until_noon }
import ./main { play }
import ./spares
import ./station { book, booking_ids }
import ./today

with scenarios, test_tabs

const name_field = css("[role=combobox]")

// Ann has spare 2, and Bo has booked Heron for the evening, so he's suggested.
fn begin_passing_on(cast: Cast) -> BrowserTab {
  cast.ann.send(Server.spares.sign_out([2]))
  book(cast.bo, ["Heron"], 2, 2)
  tab = cast.ann.open_tab("/")
  tab.click("Pass on Heron")
  tab
}

fn choose(tab: BrowserTab, name: Str) {
  tab.type(name_field, name.first_bytes(1))
  tab.click(css("[role=option]", text: name))
}

fn cancel_heron(client: TestClient) {
  client.send(Server.bookings.cancel(booking_ids(client, ["Heron"])))
}

// The spares that come with each kit that's offered to the client.
fn offers(client: TestClient) -> List<List<Int>> {
  client.send(Server.today.mine()).offers.map(kit => kit.pieces[0].spares)
}

test "a kit is offered to Bo, though Cy has become next in line since Ann saw his name" {
  (is_chosen, does_bo_cancel) = (each(true, false), each(true, false))
  play(() => {
    cast = until_noon()
    tab = begin_passing_on(cast)
    if is_chosen { choose(tab, "bo") }
    for target in ["Yes, keep it safe", "Spare 2"] { tab.click(target) }
    book(cast.cy, ["Heron"], 1, 1)
    if does_bo_cancel { cancel_heron(cast.bo) }
    wait(3s)
    expect tab.is_visible("cy has Heron next, this afternoon.") and tab.value(name_field) == "bo"
    tab.click("Offer it to them")
    expect offers(cast.bo) == [[2]] and offers(cast.cy).is_empty()
  })
}
