// Who may see and do what. Queries and mutations get their rows from these functions, and don't
// test the user themselves.
import calls
import server/backend { User }
import server/private_rows
import ../share/acts { Act }
import ../share/bargain { Side }
import ../share/terms { Terms }
import ./roles { Role }
import ./state { Deal, deal_owner, Event, Listing, State }

// ## Listings

pub fn is_seller(user: User?, saved: Listing) -> Bool { user?.id == saved.seller_id }

pub fn is_staff(user: User?) -> Bool { user is some(member) and member.role >= Role.staff.rank() }

// A listing that's off the board is only for its seller, and for staff if they took it down.
pub fn find_listing(db: State, user: User?, id: Str) -> Listing? {
  claim (result is not none)
    == (db.listings.row(id) is some(row)
      and (not (row.is_withdrawn or row.is_taken_down)
        or (user is some(member)
          and (member.id == row.seller_id
            or (row.is_taken_down and member.role >= Role.staff.rank())))))
  claim if result is not none { identical(result, db.listings.row(id)) }

  saved = try db.listings.get(id)
  may_see = saved.is_public() or is_seller(user, saved) or (saved.is_taken_down and is_staff(user))
  if may_see { saved } else { none }
}

pub fn listing(db: State, user: User?, id: Str) -> Listing {
  find_listing(db, user, id) else fail calls.not_found("That listing isn't on the board.")
}

pub fn own_listing(db: State, user: User, id: Str) -> Listing {
  saved = listing(db, user, id)
  if saved.seller_id != user.id { fail calls.forbidden("That isn't your listing.") }
  saved
}

pub fn listing_to_edit(db: State, user: User, id: Str) -> Listing {
  saved = own_listing(db, user, id)
  if db.is_held(id) {
    fail calls.invalid("You've accepted an offer on this, so the listing can't change.")
  }

  saved
}

// A claim may refer to the photos, so they stay as they are until the meeting is over.
pub fn listing_to_photograph(db: State, user: User, id: Str) -> Listing {
  saved = own_listing(db, user, id)
  if db.availability(id) is :reserved {
    fail calls.invalid("The photos can't change while this is reserved.")
  }

  saved
}

pub fn listing_to_buy(db: State, user: User, id: Str) -> Listing {
  claim if db.listings.row(id) is some(row) and row.is_public() and row.seller_id != user.id {
    succeeds
  }

  saved = listing(db, user, id)
  if saved.seller_id == user.id {
    fail calls.forbidden("You can't make an offer on your own listing.")
  }

  saved
}

// ## Deals

// This is the only way for a query or a mutation to look inside a deal. Staff get no exception.
pub fn find_deal(db: State, user: User, id: Str) -> Deal? {
  claim if result is some(found) { found.buyer_id == user.id or found.seller_id == user.id }
  claim if result is not none { identical(result, db.deal(id)) }
  claim if db.deal(id) is some(row) and (row.buyer_id == user.id or row.seller_id == user.id) {
    result is not none
  }

  stored = try db.deals.get(id)
  saved = try stored.read(private_rows.read_as(deal_owner))
  if saved.buyer_id == user.id or saved.seller_id == user.id { saved } else { none }
}

pub fn deal(db: State, user: User, id: Str) -> Deal {
  find_deal(db, user, id) else fail calls.not_found("That isn't one of your deals.")
}

pub fn deal_as_seller(db: State, user: User, id: Str) -> Deal {
  saved = deal(db, user, id)
  if saved.seller_id != user.id { fail calls.forbidden("Only the seller can do that.") }
  saved
}

// How many other deals on this one's listing are still on offer. Only the seller may know that.
pub fn other_buyer_count(db: State, user: User, own_deal: Deal) -> Int {
  claim if own_deal.seller_id != user.id { result == 0 }

  if own_deal.seller_id != user.id { return 0 }
  on_offer = db.deals.count_by(it => it.on_offer, own_deal.listing_id)
  if own_deal.bargain.stage is :offered { on_offer - 1 } else { on_offer }
}

pub fn deal_ids(db: State, user: User) -> List<Text> {
  db.deals.all_with_key(it => it.member, user.id).keys()
}

// Gives up to `count` of a deal's latest events, oldest first.
pub fn latest_events(db: State, user: User, id: Str, count: Size) -> List<Event> {
  claim if find_deal(db, user, id) is none { result.is_empty() }
  claim every line in result {
    any number: Int { identical(db.event(id, number), some(line)) }
  }

  if find_deal(db, user, id) is none { return [] }
  reader = private_rows.read_as(deal_owner)
  newest_first = db.events.all().under(id).reversed().limit(count).values()
  prove every stored in newest_first {
    any key: (Text, Int) { key.0 == id and identical(db.events.row(key), some(stored)) }
  }

  newest_first.reversed().filter_map(stored => stored.read(reader).map(it => copy it))
}

// The terms that the offer on the table answers. Those are the other side's last, so that sending
// two in a row can't hide a change. If the other side has sent none, they're the deal's first.
pub fn answered_terms(db: State, user: User, id: Str) -> Terms? {
  claim if find_deal(db, user, id) is none { result is none }
  claim if result is some(found) {
    any position: Int { db.event(id, position)?.act == Act.moved(:offer(found)) }
  }

  answered_side = (try find_deal(db, user, id)).bargain.offer.by.other()
  theirs = db.events.all_with_key(it => it.offers, (id, answered_side is :buyer))
  number = theirs.reversed().limit(1).keys().first()?.1 else 0
  stored = try db.events.get((id, number))
  event = try stored.read(private_rows.read_as(deal_owner))
  if event.act is :moved(:offer(terms)) { terms } else { none }
}

pub fn side(user: User, own_deal: Deal) -> Side {
  if own_deal.buyer_id == user.id { :buyer } else { :seller }
}

// The deal that this user has going as the buyer of a listing.
pub fn unfinished_deal_id(db: State, user: User, listing_id: Str) -> Text? {
  claim if result is some(id) { db.deals.row(id) is not none }
  claim every id: Text {
    if db.deal(id) is some(found) {
      (result == id)
        == (found.listing_id == listing_id
          and found.buyer_id == user.id
          and found.bargain.stage is :offered | :agreed | :ticked(_))
    }
  }

  db.deals.find(it => it.unfinished, (listing_id, user.id))?.0
}

// How many deals this user has started on a listing.
pub fn tries(db: State, user: User, listing_id: Str) -> Int {
  db.deals.count_by(it => it.tries, (listing_id, user.id))
}
