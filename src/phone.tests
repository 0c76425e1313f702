// The screens are used on phones. These tests measure them in Chromium.
import calls { Edit }
import test_tabs { BrowserTab, css, open_tab }
import server/scenarios { TestClient, wait }
import ./card_box
import ./carrying { Cast, until_noon }
import ./cupboard
import ./extensions
import ./handovers
import ./lost_cards
import ./main { play }
import ./people
import ./spares
import ./station {
  book, booking_ids, borrow, copied, give_back, item_id, monday_morning, only_copy, rename,
  set_in_service, swap_out,
}
import ./stock
import ./today
import ./used_cards
import ./account

with scenarios, test_tabs

fn on_phone(client: TestClient, address: Str, width: Int) -> BrowserTab {
  tab = client.open_tab(address)
  tab.resize(width, 800)
  tab
}

// The page doesn't scroll sideways, and no words are cut off, spill out or run off its edge.
fn fits(tab: BrowserTab, width: Int) -> Bool {
  parts = css(
    ":is(h1, h2, h3, p, li, td, label, button, .button, .card, .strip, nav, dialog, [role=option])"
  )
  not tab.overflows_horizontally(css("html"))
    and not tab.overflows_horizontally(parts)
    and tab.bounding_boxes(parts).all(box => box.x >= 0.0 and box.x + box.width <= F64(width))
}

test "Equipment and Cards fit a phone while something is out with a long name, or held for one" {
  (name, width) = (each(Text("Maria Fernanda Oliveira"), "w".repeat(100)), each(360, 390))
  play(() => {
    Cast { keeper, ann, bo, .. } = until_noon()
    rename(ann, name)
    ann.send(Server.extensions.keep_until(booking_ids(ann, ["Heron"]), monday_morning + 8))
    equipment = on_phone(bo, "/equipment", width)
    expect equipment.is_visible("With {name}, due Wed 3 Mar by midnight")
    expect equipment.count(css("[aria-label=Heron] .day")) == 7
      and equipment.is_visible("Book Heron")
    expect fits(equipment, width)

    give_back(ann, ["Heron"], only_copy(1))
    cards = on_phone(keeper, "/cupboard", width)
    expect cards.is_visible("Ask {name} to copy it")
    expect fits(cards, width)
  })
}

// ## Every screen

// Makes a name of the greatest length, in the widest letter, with or without spaces.
fn stretched(name: Str, length: Int, filler: Str) -> Text {
  Text("{name}{filler.repeat(length)}".first_bytes(length))
}

// Puts something in every list that a screen has. Ann has Heron, Fluffy and Wren, and has offered
// Wren to Bo. Cy has Heron next.
fn busy_station() -> Cast {
  cast = until_noon()
  Cast { keeper, ann, bo, cy, bo_id, .. } = copy cast
  for number in [7, 8, 9, 999] { keeper.send(Server.stock.add_card(number)) }
  keeper.send(Server.people.invite("di", "{"w".repeat(60)}@{"w".repeat(60)}.com", :reporter))
  give_back(ann, ["Heron"], copied(1))
  ann.send(Server.used_cards.hold_after_all(1))
  for number in [2, 3] {
    borrow(ann, ["Heron"], card: number)
    give_back(ann, ["Heron"], copied(number))
  }

  keeper.send(Server.cupboard.mark_for_wiping(3))
  borrow(ann, ["Heron", "Fluffy"], card: 4)
  swap_out(ann, "Heron", only_copy(4, note: "W".repeat(500)))
  ann.send(Server.card_box.put_in_loan(item_id(ann, "Heron"), 5))
  borrow(ann, ["Wren"], card: 6, last: 1)
  ann.send(Server.spares.sign_out([7, 8, 9]))
  lost_cards.lose(keeper, 9)
  ann.send(Server.handovers.offer(booking_ids(ann, ["Wren"]), bo_id, copied(6), [7]))
  keeper.send(Server.card_box.put_in(item_id(ann, "Robin"), 999))
  keeper.send(Server.stock.add_item(:recorder, "Owl", "", :red))
  keeper.send(Server.stock.add_item(:microphone, "Broken", "", :red))
  set_in_service(keeper, "Broken", false)
  book(cy, ["Heron", "Fluffy"], 1, 8)
  book(bo, ["Robin", "Lanky"], 0, 0)
  cast
}

fn stretch_every_name(cast: Cast, filler: Str) {
  for client in [copy cast.keeper, copy cast.ann, copy cast.bo, copy cast.cy] {
    rename(client, stretched(client.send(Server.account.me()).name, 100, filler))
  }

  for gear in cast.keeper.send(Server.stock.list()).gear {
    was = cast.keeper.send(Server.stock.details(gear.id))
    (name, description) = (stretched(gear.name, 24, filler), stretched("", 160, filler))
    edited = stock.Details { ..was, name, description }
    _ = cast.keeper.send(Server.stock.update_item(gear.id, Edit.of(was, edited)))
  }
}

// A screen's address, and what to press on it.
data Stop { address: Text, presses: List<Text> = [] }

fn at(address: Str, presses: List<Text> = []) -> Stop { Stop { address, presses } }

fn labeled(start: Str) -> Text { css("[aria-label^='{start}']") }

// Describes each of these that doesn't fit, as it opens or after any press.
fn misfits(tab: BrowserTab, stops: [Stop]) -> List<Text> {
  tab.resize(360, 800)
  var found = List<Text>()
  for stop in stops {
    tab.visit(stop.address)
    if not fits(tab, 360) { found.push(stop.address) }
    for target in stop.presses {
      tab.click(target)
      wait(1s)
      if not fits(tab, 360) { found.push("{stop.address} after {target}") }
    }
  }

  found
}

test "no screen is wider than a phone of 360 pixels, whatever the names" {
  set_time_limit(5m)
  filler = each("W", "WWWWWW ")
  play(() => {
    cast = busy_station()
    Cast { keeper, ann, bo, cy, .. } = copy cast
    (robin, wren, owl) = (item_id(ann, "Robin"), item_id(ann, "Wren"), item_id(ann, "Owl"))
    (loan, bos) = (copy ann.send(Server.today.mine()).out[0].id, bo.send(Server.today.mine()))
    stretch_every_name(cast, filler)

    // The logbook keeps the names that it had at the time.
    ann.send(Server.card_box.put_in(owl, 999))
    ann.send(Server.card_box.put_in(robin, 999))
    (submit, name_field) = (css("main form button.primary"), css("[role=combobox]"))

    var found = misfits(ann.open_tab("/"), [
      at("/", ["I've copied envelope 2"]),
      at("/", ["Edit the note for envelope 2"]),
      at("/book", [labeled("Owl")]),
      at("/book?recorder={wren}", [submit]),
      at("/equipment"),
      at("/kits/{loan}/return", ["Yes, keep it safe"]),
      at("/kits/{loan}/swap-card"),
      at("/kits/{loan}/pass-on", [name_field]),
      at("/kits/{loan}/longer", [submit]),
      at("/cards/2?recorder={owl}"),
      at("/cards/4"),
      at("/spares"),
      at("/spares/8"),
      at("/carrying", ["Hand in card 4"]),
      at("/account"),
      at("/nowhere"),
    ])

    found += misfits(cy.open_tab("/"), [at("/", [labeled("Cancel booking")])])
    found += misfits(keeper.open_tab("/"), [
      at("/cupboard", ["Card 3 is wiped", "Not yet", "Check in card 8"]),
      at("/cupboard/loans", [css("[aria-label='Out now'] article:last-child button")]),
      at("/cupboard/hold", ["Card 999", name_field, css("[role=option]:last-child"), submit]),
      at("/cupboard/stock", ["Report card 1 lost"]),
      at("/cupboard/stock/{owl}", ["Remove"]),
      at("/cupboard/logbook", [css("main button", text: "Who")]),
      at("/cupboard/people"),
      at("/cards/1"),
      at("/equipment/{owl}/card", ["Card 999", submit]),
    ])

    found += misfits(bo.open_tab("/"), [
      at("/"),
      at("/kits/{bos.booked[0].id}/pick-up", [submit]),
      at("/kits/{bos.offers[0].id}/take-over", [submit, "Card 7", submit]),
    ])

    found += misfits(open_tab("/", browser: "visitor"), [
      at("/"), at("/forgot-password"), at("/reset"),
    ])
    expect found == []
  })
}
