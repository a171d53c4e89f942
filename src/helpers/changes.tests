// Makes changes straight to the store, with no mutation, to see which of its rules objects. The
// mutations never break a rule, so nothing else would notice if one were weakened or left out.
import server/private_rows { Private }
import server/saved_state
import ./samples { bicycle }
import ../state { Deal, deal_owner, Listing, State }

// Names the first rule that's broken if this user makes this edit.
pub fn broken_rule(user_id: Str, before: State, role: Int = 0, make_edit: fn(edit State)) -> Text? {
  var after = copy before, tx = saved_state.fake_tx(user_id, Moment.epoch(), role)
  make_edit(edit after)
  saved_state.run_rules(before, after, edit tx)
  tx.broken_rule.map(rule => "{rule.text()}")
}

pub fn listing_by(seller_id: Str) -> Listing {
  Listing { seller_id, item: bicycle(), listed_at: Moment.epoch() }
}

// Ann's listing, and any deal on it under the id "1".
pub fn state_with(deal: Deal?) -> State {
  var made = State {}
  made.listings.insert("bike", listing_by("ann"))
  if deal is some(only) { save(edit made, "1", only) }
  made
}

pub fn save(edit db: State, id: Str, deal: Deal) { db.deals.put(id, Private(deal_owner, deal)) }
