// What the scenes share: a station with the starter stock in it, and ways to look things up.
import calls { Edit }
import server/scenarios { TestClient }
import ./account { signed_in }
import ./catalog
import ./stock

// Loads the starter stock, and returns the keeper.
pub fn stocked() -> TestClient {
  keeper = signed_in("keeper")
  keeper.send(Server.stock.add_starter_stock())
  keeper
}

pub fn item_id(client: TestClient, name: Str) -> Text {
  listed = client.send(Server.catalog.list())
  copy (listed.first_where(gear => gear.name == name) else panic("there's no {name}")).id
}

pub fn set_in_service(keeper: TestClient, name: Str, is_in_service: Bool) {
  id = item_id(keeper, name)
  was = keeper.send(Server.stock.details(id))
  _ = keeper.send(Server.stock.update_item(id, Edit.of(was, stock.Details {
    ..was,
    is_in_service,
  })))
}
