// Listing a printer's shops.
import server/backend { User }
import ./access
import ./state { State }

pub data ListedShop { key id: Text, title: Text }

export query mine(user: User, db: State) -> List<ListedShop> {
  access.own_shops(db, user).map(((id, shop)) => ListedShop { id, title: shop.title })
}
