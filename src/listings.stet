// What a seller does with their own listings.
import calls { Edit }
import server/backend { Tx, User }
import ../share/item { Item }
import ./access
import ./state { Listing, State }

export mutation add(user: User, edit db: State, edit tx: Tx, item: Item) -> Text {
  id = tx.new_id()
  db.listings.insert(id, Listing { seller_id: user.id, item, listed_at: tx.now })
  id
}

export query own_item(user: User, db: State, id: Text) -> Item {
  access.own_listing(db, user, id).item
}

export mutation update(user: User, edit db: State, id: Text, change: Edit<Item>) -> Item {
  saved = access.own_listing(db, user, id)
  edited = change.over(saved.item)
  db.listings.put(id, Listing { ..saved, item: edited })
  edited
}
