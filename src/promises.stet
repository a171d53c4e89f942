// What it means that an item is never promised twice. Only proofs use this. It reads the deals
// themselves, and mustn't use their indexes or `holds_item`, so that a slip in those fails a proof.
import server/private_rows
import ./state { State }

// Whether this deal has been accepted, and hasn't fallen through.
pub spec fn is_promise(db: State, deal_id: Str, listing_id: Str) -> Bool {
  db.deals.row(deal_id) is some(stored)
    and stored.read(private_rows.read_as(stored.owner)) is some(deal)
    and deal.listing_id == listing_id
    and deal.bargain.stage is :agreed | :ticked(_) | :settled(_, :sale(_))
}

pub spec fn is_promised(db: State, listing_id: Str) -> Bool {
  any deal_id: Text { is_promise(db, deal_id, listing_id) }
}

pub spec fn none_twice(db: State) -> Bool {
  every listing_id: Text, first: Text, second: Text {
    if is_promise(db, first, listing_id) and is_promise(db, second, listing_id) { first == second }
  }
}

// `State.rules` proves that each change keeps it so.
pub proof fn none_twice_at_first() { claim none_twice(State {}) }
