// Who may see and do what. Queries and mutations get their rows from these functions, and don't
// test the user themselves. An export that's only for keepers takes `Staff`.
import calls
import server/backend { User }
import ./roles { Role }
import ./rows/card { Card }
import ./rows/item { Item }
import ./state { State }

pub fn is_keeper(user: User) -> Bool { user.role >= Role.keeper.rank() }

// Everyone who is signed in sees all of the equipment, with its ids.
pub fn items(db: State) -> List<(Text, Item)> {
  db.items.all().to_list().sorted_by(((_, item)) => (Int(item.kind), item.name.lower_ascii()))
}

pub fn item(db: State, id: Str) -> Item {
  db.items.get(id) else fail calls.not_found("That isn't in the catalog.")
}

pub fn card(db: State, number: Int) -> Card {
  db.cards.get(number) else fail calls.not_found("There's no card {number}.")
}
