// Making an offer, and each move that follows it. Every one takes what its maker was looking at,
// and is refused if that has changed. Its claims say just when it goes through, and what it saves.
import calls { Seen }
import server/backend { Tx, User }
import server/private_rows { Private }
import ../share/bargain { Bargain, Offer, Side }
import ../share/acts { Move }
import ../share/blanks
import ../share/item { Item }
import ../share/terms { Terms, Ticks }
import ./access
import ./history
import ./moves
import ./promises
import ./repeats
import ./state { Deal, deal_owner, max_tries, State }

export query item_to_buy(user: User, db: State, listing_id: Text) -> Item {
  access.listing_to_buy(db, user, listing_id).item
}

// Starts a deal, and returns its id.
export mutation offer(
  user: User,
  edit db: State,
  edit tx: Tx,
  listing_id: Text,
  seen: Seen<Item>,
  terms: Terms,
) -> Text {
  claim succeeds
    == ((old db).listings.row(listing_id) is some(listed)
      and listed.seller_id != user.id
      and listed.is_public()
      and (old db).availability(listing_id) is :for_sale
      and listed.item == seen.value
      and terms.deductions.size == listed.item.claims.size
      and may_add(listed.item, terms)
      and access.unfinished_deal_id(old db, user, listing_id) is none
      and access.tries(old db, user, listing_id) < 20)

  // It's a new deal, on the listing that this person saw, with the terms that they sent.
  claim if succeeds {
    (old db).deal(result) is none
      and db.deal(result) is some(made)
      and made.listing_id == listing_id
      and made.buyer_id == user.id
      and made.item == seen.value
      and made.bargain.offer.terms == terms
      and made.bargain.stage is :offered
      and made.meeting is none
  }

  listing = access.listing_to_buy(db, user, listing_id)
  check_for_sale(db, listing_id)
  seen.check_unchanged(
    listing.item,
    message: "The seller has changed this listing. Read it again before you offer.",
  )
  moves.check_fit(terms, listing.item.claims.size)
  check_added(listing.item, terms)
  if access.unfinished_deal_id(db, user, listing_id) is not none {
    fail calls.invalid("You already have an offer on this. You'll find it under Deals.")
  }

  if access.tries(db, user, listing_id) >= max_tries {
    fail calls.invalid("You've had {max_tries} deals on this listing, so you can't start another.")
  }

  deal = Deal {
    listing_id,
    buyer_id: user.id,
    seller_id: listing.seller_id,
    item: listing.item,
    bargain: Bargain { offer: Offer { by: :buyer, terms } },
    photo_ids: listing.photo_ids(),
  }

  id = tx.new_id()
  if db.events.count_under(id) > 0 {
    panic("a new deal has no history, so its offer isn't a counter")
  }

  db.deals.insert(id, Private(deal_owner, deal))
  history.record(user, edit db, edit tx, id, :moved(:offer(terms)))
  id
}

export mutation counter(
  user: User,
  edit db: State,
  edit tx: Tx,
  id: Text,
  seen: Seen<Bargain>,
  terms: Terms,
) {
  claim succeeds == may_counter(old db, user, old tx.now, id, seen, terms)

  // No other buyer is sent it.
  claim if succeeds {
    db.deals.differs_only_at(old db.deals, id)
      and history.has_added(old db, db, user, old tx.now, id, :moved(:offer(terms)))
  }

  claim if succeeds {
    db.deal(id) is some(deal)
      and deal.bargain.offer.terms == terms
      and deal.bargain.stage is :offered
  }

  check_added(access.deal(db, user, id).item, terms)
  make_move(user, edit db, edit tx, id, seen, :offer(terms))
}

export mutation accept(user: User, edit db: State, edit tx: Tx, id: Text, seen: Seen<Bargain>) {
  claim succeeds
    == (is_current(old db, user, id, seen)
      and has_item_for_sale(old db, id)
      and seen.value.stage is :offered
      and not is_side(old db, user, id, seen.value.offer.by))

  // The terms that are agreed are the ones that this person saw.
  claim if succeeds {
    access.find_deal(db, user, id) is some(deal)
      and deal.bargain.stage is :agreed
      and deal.bargain.offer == seen.value.offer
  }

  make_move(user, edit db, edit tx, id, seen, :accept)
}

export mutation tick(
  user: User,
  edit db: State,
  edit tx: Tx,
  id: Text,
  seen: Seen<Bargain>,
  held: Ticks,
) {
  claim succeeds
    == (is_current(old db, user, id, seen)
      and moves.may_tick(seen.value, held)
      and history.used(old db, user, old tx.now, id, :ticks) < 100)
  claim if succeeds {
    db.deal(id)?.bargain.stage is some(:ticked(saved)) and saved.held == held
  }

  make_move(user, edit db, edit tx, id, seen, :tick(held))
}

export mutation confirm(user: User, edit db: State, edit tx: Tx, id: Text, seen: Seen<Bargain>) {
  claim succeeds
    == (is_current(old db, user, id, seen)
      and seen.value.stage is :ticked(ticks)
      and not is_side(old db, user, id, ticks.by))

  // The ticks that the deal is settled on are the ones that this person saw.
  claim if succeeds {
    access.find_deal(db, user, id) is some(deal)
      and deal.bargain.stage is :settled(inspection, _)
      and seen.value.stage == :ticked(inspection)
  }

  make_move(user, edit db, edit tx, id, seen, :confirm)
}

// Withdraws or declines an offer, or calls off a deal that was accepted.
export mutation end(user: User, edit db: State, edit tx: Tx, id: Text, seen: Seen<Bargain>) {
  claim succeeds
    == (is_current(old db, user, id, seen) and seen.value.stage is :offered | :agreed | :ticked(_))
  claim if succeeds {
    db.deal(id)?.bargain.stage is some(:dropped(_) | :called_off(_))
  }

  make_move(user, edit db, edit tx, id, seen, :end)
}

pub spec fn may_counter(
  db: State,
  user: User,
  now: Moment,
  id: Str,
  seen: Seen<Bargain>,
  terms: Terms,
) -> Bool {
  is_current(db, user, id, seen)
    and has_item_for_sale(db, id)
    and moves.may_counter(seen.value, terms)
    and db.deal(id) is some(earlier)
    and may_add(earlier.item, terms)
    and history.used(db, user, now, id, :counters) < 100
}

pub spec fn may_add(listed: Item, terms: Terms) -> Bool {
  blanks.none_in_added(terms.added) and repeats.find(listed.claims, terms.added) is none
}

spec fn is_side(db: State, user: User, id: Str, side: Side) -> Bool {
  db.deal(id) is some(deal)
    and user.id == if side is :buyer { deal.buyer_id } else { deal.seller_id }
}

// Whether this is one of the user's deals, and still stands as they saw it.
spec fn is_current(db: State, user: User, id: Str, seen: Seen<Bargain>) -> Bool {
  (is_side(db, user, id, :buyer) or is_side(db, user, id, :seller))
    and db.deal(id)?.bargain == seen.value
}

spec fn has_item_for_sale(db: State, deal_id: Str) -> Bool {
  db.deal(deal_id) is some(deal) and is_for_sale(db, deal.listing_id)
}

// This says the same as `State.availability`, but can't panic, so other proofs can rest on it.
spec fn is_for_sale(db: State, listing_id: Str) -> Bool {
  db.listings.row(listing_id) is some(listed)
    and listed.is_public()
    and not promises.is_promised(db, listing_id)
}

// Refuses typed terms if an added claim reads as blank, or else if one is a repeat.
pub fn check_added(listed: Item, terms: Terms) {
  claim succeeds == may_add(listed, terms)

  blanks.check_added(terms.added)
  repeats.check(listed.claims, terms.added)
}

// If the move has terms that someone has typed, call `check_added` first.
pub fn make_move(
  user: User,
  edit db: State,
  edit tx: Tx,
  id: Str,
  seen: Seen<Bargain>,
  move: Move,
) {
  claim if succeeds { db.deals.differs_only_at(old db.deals, id) }
  claim if succeeds {
    history.has_added(old db, db, user, old tx.now, id, :moved(move))
  }

  claim if succeeds {
    (old db).deal(id) is some(earlier)
      and db.deal(id) is some(later)
      and identical(later, Deal { ..earlier, bargain: later.bargain })
      and identical(later.bargain, moves.apply(earlier.bargain, access.side(user, earlier), move))
  }

  deal = access.deal(db, user, id)
  seen.check_unchanged(
    deal.bargain,
    message: "This deal has changed since you saw it, so nothing was saved. Please look again.",
  )
  if deal.bargain.stage is :offered and move is not :end { check_for_sale(db, deal.listing_id) }

  next = moves.apply(deal.bargain, access.side(user, deal), move)
  history.record(user, edit db, edit tx, id, :moved(move))
  db.deals.put(id, Private(deal_owner, Deal { ..deal, bargain: next }))
}

fn check_for_sale(db: State, listing_id: Str) {
  claim succeeds == (db.availability(listing_id) is :for_sale)
  claim succeeds == is_for_sale(db, listing_id)
  claim if succeeds { not db.is_held(listing_id) }

  match db.availability(listing_id) {
    :for_sale => {}
    :reserved => fail calls.invalid("This is promised to another buyer for now.")
    :withdrawn | :taken_down => fail calls.invalid("This has been taken off the board.")
    :sold => fail calls.invalid("This has been sold.")
  }
}
