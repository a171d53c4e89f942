// Who may see and do what. Queries and mutations get their rows from these functions, and don't
// test the user themselves.
import calls
import server/backend { User }
import ./state { Listing, State }

pub fn is_seller(user: User?, saved: Listing) -> Bool { user?.id == saved.seller_id }

pub fn listing(db: State, id: Str) -> Listing {
  db.listings.get(id) else fail calls.not_found("That listing isn't on the board.")
}

pub fn own_listing(db: State, user: User, id: Str) -> Listing {
  saved = listing(db, id)
  if saved.seller_id != user.id { fail calls.forbidden("That isn't your listing.") }
  saved
}
