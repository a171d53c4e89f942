// Adding and changing listings.
import calls { Edit }
import server/backend { Staff, Tx, User }
import ../share/blanks
import ../share/item { has_distinct_ids, Item }
import ./access
import ./limits { max_listings }
import ./state { Listing, State }

export mutation add(user: User, edit db: State, edit tx: Tx, item: Item) -> Text {
  claim succeeds
    == (has_distinct_ids(item.claims)
      and blanks.none_in_item(item)
      and limits.counted_listings(old db, user.id, old tx.now).size < 50)

  blanks.check_item(item)
  check_claim_ids(item)
  if limits.counted_listings(db, user.id, tx.now).size >= max_listings {
    fail calls.invalid("You can add up to {max_listings} listings in any 24 hours.")
  }

  id = tx.new_id()
  db.listings.insert(id, Listing { seller_id: user.id, item, listed_at: tx.now })
  id
}

export query own_item(user: User, db: State, id: Text) -> Item {
  access.own_listing(db, user, id).item
}

export mutation update(user: User, edit db: State, id: Text, change: Edit<Item>) -> Item {
  saved = access.listing_to_edit(db, user, id)
  edited = change.over(saved.item)
  blanks.check_item(edited)
  check_claim_ids(edited)
  db.listings.put(id, Listing { ..saved, item: edited })
  edited
}

export mutation set_withdrawn(user: User, edit db: State, id: Text, is_withdrawn: Bool) {
  db.listings.put(id, Listing { ..access.listing_to_edit(db, user, id), is_withdrawn })
}

// A deal that has already been accepted goes on.
export mutation set_taken_down(_: Staff, edit db: State, id: Text, is_taken_down: Bool) {
  saved = db.listings.get(id) else fail calls.not_found("There's no such listing.")
  db.listings.put(id, Listing { ..saved, is_taken_down })
}

// This isn't a `where` on Claims, since a listing that was saved without it still has to be read.
fn check_claim_ids(item: Item) {
  claim succeeds == every i in 0..item.claims.size {
    every j in 0..i { item.claims[i].id != item.claims[j].id }
  }

  if not has_distinct_ids(item.claims) {
    fail calls.invalid("Two of these claims have the same id. Remove one, and add it again.")
  }
}
