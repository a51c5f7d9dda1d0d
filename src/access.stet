// Who may see and do what. Queries and mutations get their rows from these functions, and don't
// test the user themselves.
import server/backend { User }
import server/private_rows
import ./state { Shop, State }

pub fn own_shops(db: State, user: User) -> List<(Text, Shop)> {
  var found = List<(Text, Shop)>()
  for row in db.shops.all() {
    stored = row.value()
    if stored.read(private_rows.read_as(user.id)) is some(shop) { found.push((row.key(), shop)) }
  }

  found
}
