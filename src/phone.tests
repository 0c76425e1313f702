// The screens are used on phones. These tests measure them in Chromium.
import test_tabs { BrowserTab, css }
import server/scenarios { TestClient }
import ./carrying { Cast, until_noon }
import ./extensions
import ./main { play }
import ./station { booking_ids, give_back, monday_morning, only_copy, rename }

with scenarios, test_tabs

fn on_phone(client: TestClient, address: Str, width: Int) -> BrowserTab {
  tab = client.open_tab(address)
  tab.resize(width, 800)
  tab
}

// The page doesn't scroll sideways, and no words are cut off, spill out or run off its edge.
fn expect_fit(tab: BrowserTab, width: Int) {
  parts = css(":is(h1, h2, h3, p, li, td, label, button, .button, .card, .strip, nav, dialog)")
  expect not tab.overflows_horizontally(css("html"))
  expect not tab.overflows_horizontally(parts)
  expect tab.bounding_boxes(parts).all(box => box.x >= 0.0 and box.x + box.width <= F64(width))
}

test "Equipment and Cards fit a phone while something is out with a long name, or held for one" {
  (name, width) = (each(Text("Maria Fernanda Oliveira"), "w".repeat(100)), each(360, 390))
  play(() => {
    Cast { keeper, ann, bo, .. } = until_noon()
    rename(ann, name)
    ann.send(Server.extensions.keep_until(booking_ids(ann, ["Heron"]), monday_morning + 8))
    equipment = on_phone(bo, "/equipment", width)
    expect equipment.is_visible("With {name}, due Wed 3 Mar by midnight")
    expect equipment.count(css("[aria-label=Heron] .day")) == 7
      and equipment.is_visible("Book Heron")
    expect_fit(equipment, width)

    give_back(ann, ["Heron"], only_copy(1))
    cards = on_phone(keeper, "/cupboard", width)
    expect cards.is_visible("Ask {name} to copy it")
    expect_fit(cards, width)
  })
}
