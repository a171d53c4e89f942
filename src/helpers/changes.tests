// Makes changes straight to the store, with no mutation, to see which of its rules objects. The
// mutations never break a rule, so nothing else would notice if one were weakened or left out.
import server/private_rows { Private }
import server/saved_state
import ../../share/acts { Act, Move }
import ../../share/bargain { Bargain, Inspection, Offer, Side, Stage }
import ../state { Deal, deal_owner, Event, Listing, State }
import ./samples { bicycle, bike_terms, dearer_terms }

// Names the first rule that's broken if this user makes this edit.
pub fn broken_rule(user_id: Str, before: State, role: Int = 0, make_edit: fn(edit State)) -> Text? {
  var after = copy before, tx = saved_state.fake_tx(user_id, Moment.epoch(), role)
  make_edit(edit after)
  saved_state.run_rules(before, after, edit tx)
  tx.broken_rule.map(rule => "{rule.text()}")
}

pub fn listing_by(seller_id: Str) -> Listing {
  Listing { seller_id, item: bicycle(), listed_at: Moment.epoch() }
}

// Ann's listing, and any deal on it under the id "1".
pub fn state_with(deal: Deal?) -> State {
  var made = State {}
  made.listings.insert("bike", listing_by("ann"))
  if deal is some(only) { save(edit made, "1", only) }
  made
}

pub fn save(edit db: State, id: Str, deal: Deal) { db.deals.put(id, Private(deal_owner, deal)) }

// ## Deals and their history

// Bo's offer on Ann's bicycle.
pub fn deal_at(stage: Stage) -> Deal {
  position = Bargain { offer: Offer { by: :buyer, terms: bike_terms() }, stage }
  Deal {
    listing_id: "bike",
    buyer_id: "bo",
    seller_id: "ann",
    item: bicycle(),
    bargain: position,
    photo_ids: some([]),
  }
}

pub fn repriced(stage: Stage, by: Side) -> Deal {
  Deal { ..deal_at(stage), bargain: Bargain { offer: Offer { by, terms: dearer_terms() }, stage } }
}

pub const bad_tires = Inspection { by: :buyer, held: [true, false, true] }

// Names the first rule that's broken if this user replaces one deal with another. As a mutation
// would, they raise its revision and add the move to its history.
pub fn objection_to_deal(
  user_id: Str,
  earlier: Deal?,
  take later: Deal?,
  revision: Int = 2,
) -> Text? {
  if edit later is some(deal) { deal.bargain.revision = revision }
  broken_rule(user_id, state_with(earlier), after => {
    deal = later else return after.deals.remove("1")
    save(edit after, "1", deal)
    add_line(
      edit after,
      line_by(if user_id == "bo" { :buyer } else { :seller }, :moved(move_to(deal.bargain))),
    )
  })
}

pub fn line_by(by: Side, act: Act) -> Event { Event { number: 0, by, at: Moment.epoch(), act } }

pub fn add_line(edit db: State, line: Event) {
  db.events.put(("1", line.number), Private(deal_owner, line))
}

fn move_to(reached: Bargain) -> Move {
  match reached.stage {
    :offered => :offer(reached.offer.terms)
    :agreed => :accept
    :ticked(inspection) => :tick(inspection.held)
    :settled(_, _) => :confirm
    :dropped(_) | :called_off(_) => :end
  }
}
