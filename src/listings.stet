// What a seller does with their own listings.
import server/backend { Tx, User }
import ../share/item { Item }
import ./state { Listing, State }

export mutation add(user: User, edit db: State, edit tx: Tx, item: Item) -> Text {
  id = tx.new_id()
  db.listings.insert(id, Listing { seller_id: user.id, item, listed_at: tx.now })
  id
}
