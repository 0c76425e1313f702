// The equipment, as every reporter sees it.
import server/backend { User }
import /share/gear { Kind, Tape }
import ./access
import ./rows/item { Item }
import ./state { State }

// What a screen needs to name and draw an item.
pub data Gear {
  key id: Text,
  kind: Kind,
  name: Text,
  description: Text,
  tape: Tape,
  is_in_service: Bool,
}

pub fn Gear.new(id: Str, item: Item) -> Gear {
  Item { kind, name, description, tape, is_in_service } = item
  Gear { id, kind, name, description, tape, is_in_service }
}

export query list(_user: User, db: State) -> List<Gear> {
  access.items(db).map(((id, item)) => Gear(id, item))
}
