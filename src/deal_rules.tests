// These tests break each rule about deals on purpose, and check that it's the one that objects. The
// mutations never break one, so nothing else would notice if a rule were weakened or left out.
import server/private_rows { Private }
import server/saved_state
import ../share/bargain { Bargain, Inspection, Offer, Stage }
import ../share/item { Availability }
import ../share/terms { bike_terms }
import ./listings { bicycle }
import ./moves { dearer_terms }
import ./roles { Role }
import ./state { deal_owner, Listing, listing_by, State }

// Bo's offer on Ann's bicycle.
fn deal_at(stage: Stage) -> Deal {
  position = Bargain { offer: Offer { by: :buyer, terms: bike_terms() }, stage }
  Deal { listing_id: "bike", buyer_id: "bo", seller_id: "ann", item: bicycle(), bargain: position }
}

fn repriced(stage: Stage, by: Side) -> Deal {
  Deal { ..deal_at(stage), bargain: Bargain { offer: Offer { by, terms: dearer_terms() }, stage } }
}

// Names the first rule that's broken if this user replaces one deal with another, and gives that
// one the next revision.
fn objection(user_id: Str, earlier: Deal?, take later: Deal?, revision: Int = 2) -> Text? {
  if edit later is some(deal) { deal.bargain.revision = revision }
  broken_rule(user_id, state_with(earlier), after => {
    if later is some(deal) { save(edit after, "1", deal) } else { after.deals.remove("1") }
  })
}

// Ann's listing, and any deal on it under the id "1".
fn state_with(deal: Deal?) -> State {
  var made = State {}
  made.listings.insert("bike", listing_by("ann"))
  if deal is some(only) { save(edit made, "1", only) }
  made
}

fn save(edit db: State, id: Str, deal: Deal) { db.deals.put(id, Private(deal_owner, deal)) }

fn broken_rule(user_id: Str, before: State, role: Int = 0, make_edit: fn(edit State)) -> Text? {
  var after = copy before, tx = saved_state.fake_tx(user_id, Moment.epoch(), role)
  make_edit(edit after)
  saved_state.run_rules(before, after, edit tx)
  tx.broken_rule.map(rule => "{rule.text()}")
}

const bad_tires = Inspection { by: :buyer, held: [true, false, true] }

test "a deal begins as its buyer's offer on a listing" {
  rule = "a deal begins as its buyer's offer on a listing"
  offered = deal_at(:offered)
  expect objection("bo", none, offered) is none
  expect objection("ann", none, offered) == rule
  expect objection("bo", none, each(deal_at(:agreed), repriced(:offered, :seller))) == rule
  expect objection("bo", none, Deal { ..offered, seller_id: "cy" }) == rule
}

test "a stranger can't change a deal, and nobody can delete one" {
  rule = "only its buyer and seller can change a deal"
  expect objection("cy", deal_at(:offered), deal_at(:agreed)) == rule
  expect objection(each("ann", "bo"), deal_at(:offered), none) is not none
}

test "a deal's people and claims never change" {
  rule = "a deal's people and claims never change"
  var reworded = deal_at(:agreed)
  reworded.item.claims[0].text = "It has brakes"
  expect objection("ann", deal_at(:agreed), reworded) == rule
  expect objection("ann", deal_at(:agreed), Deal { ..deal_at(:agreed), buyer_id: "cy" }) == rule
}

test "nobody offers, ticks or ends a deal in someone else's name" {
  rule = "nobody offers, ticks or ends a deal in someone else's name"
  expect objection("ann", deal_at(:offered), repriced(:offered, :seller)) is none
  expect objection("ann", deal_at(:offered), repriced(:offered, :buyer)) == rule
  expect objection("ann", deal_at(:agreed), deal_at(:ticked(bad_tires))) == rule
  (user_id, own) = each(("ann", Side.seller), ("bo", Side.buyer))
  expect objection(user_id, deal_at(:offered), deal_at(:dropped(own))) is none
  expect objection(user_id, deal_at(:offered), deal_at(:dropped(own.other()))) == rule
  expect objection(user_id, deal_at(:agreed), deal_at(:called_off(own))) is none
  expect objection(user_id, deal_at(:agreed), deal_at(:called_off(own.other()))) == rule
}

test "each move raises the revision" {
  moved = each(repriced(:offered, :seller), deal_at(:agreed), deal_at(:dropped(:seller)))
  expect objection("ann", deal_at(:offered), moved, revision: each(0, 1))
    == "each move raises the revision"
}

test "there's one tick for each claim" {
  expect objection("bo", deal_at(:agreed), deal_at(:ticked(bad_tires))) is none
  uneven = Inspection { by: :buyer, held: List.filled(each(0, 2, 4), true) }
  expect objection("bo", deal_at(:agreed), deal_at(:ticked(uneven)))
    == "there's one tick for each claim"
}

test "an offer is accepted as it is, by the other side" {
  rule = "an offer is accepted as it is, by the other side"
  expect objection("ann", deal_at(:offered), deal_at(:agreed)) is none
  expect objection("bo", deal_at(:offered), deal_at(each(:agreed, :ticked(bad_tires)))) == rule
  expect objection("ann", deal_at(:offered), repriced(:agreed, :seller)) == rule
}

test "terms can't change after acceptance" {
  rule = "terms can't change after acceptance"
  stage = each(Stage.agreed, Stage.ticked(bad_tires))
  expect objection("ann", deal_at(stage), repriced(stage, :seller)) == rule
  expect objection("ann", deal_at(stage), deal_at(each(:offered, :dropped(:seller)))) == rule
}

test "ticks are confirmed as they are, by the other side" {
  rule = "ticks are confirmed as they are, by the other side"
  (ticked, settled) = (deal_at(:ticked(bad_tires)), deal_at(:settled(bad_tires, :sale(150))))
  all_held = Inspection { by: :buyer, held: [true, true, true] }
  expect objection("ann", ticked, settled) is none
  expect objection("bo", ticked, settled) == rule
  expect objection("ann", deal_at(:agreed), settled) == rule
  expect objection("ann", ticked, deal_at(:settled(all_held, :sale(180)))) == rule
}

test "the outcome follows from the terms and the ticks" {
  wrong = deal_at(:settled(bad_tires, each(:sale(150.01), :walk_away)))
  expect objection("ann", deal_at(:ticked(bad_tires)), wrong)
    == "the outcome follows from the terms and the ticks"
}

test "a finished deal never changes" {
  finished = deal_at(each(:settled(bad_tires, :sale(150)), :dropped(:buyer), :called_off(:buyer)))
  expect objection("ann", finished, deal_at(:agreed)) == "a finished deal never changes"
}

test "an item is never promised to two buyers" {
  var before = State {}
  first = deal_at(each(:agreed, :ticked(bad_tires), :settled(bad_tires, :sale(150))))
  before.deals.insert("1", Private(deal_owner, Deal { ..first, buyer_id: "cy" }))
  before.deals.insert("2", Private(deal_owner, deal_at(:offered)))
  var after = copy before, tx = saved_state.fake_tx("ann", Moment.epoch())
  var second = deal_at(:agreed)
  second.bargain.revision += 1
  after.deals.put("2", Private(deal_owner, second))
  saved_state.run_rules(before, after, edit tx)
  expect tx.broken_rule.map(rule => "{rule.text()}") == "an item is never promised to two buyers"
}

test "a reserved or sold listing isn't edited or withdrawn" {
  rule = "a reserved or sold listing isn't edited or withdrawn"
  (stage, is_held) = each(
    (Stage.offered, false),
    (Stage.agreed, true),
    (Stage.ticked(bad_tires), true),
    (Stage.settled(bad_tires, :sale(150)), true),
    (Stage.settled(bad_tires, :walk_away), false),
    (Stage.dropped(:buyer), false),
    (Stage.called_off(:buyer), false),
  )
  (before, listed) = (state_with(deal_at(stage)), listing_by("ann"))
  var reworded = copy listed
  reworded.item.claims[0].text = "It has brakes"
  for changed in [reworded, Listing { ..listed, is_withdrawn: true }] {
    broken = broken_rule("ann", before, after => after.listings.put("bike", changed))
    expect if is_held { broken == rule } else { broken is none }
  }

  taken_down = Listing { ..listed, is_taken_down: true }
  expect broken_rule("cy", before, Role.staff.rank(), it => it.listings.put("bike", taken_down))
    is none
}

test "offers wait while their listing is off the board" {
  rule = "offers wait while their listing is off the board"
  var before = state_with(deal_at(:offered))
  match each(Availability.withdrawn, Availability.taken_down, Availability.reserved) {
    :withdrawn => before.listings.put("bike", Listing { ..listing_by("ann"), is_withdrawn: true })
    :taken_down => before.listings.put("bike", Listing { ..listing_by("ann"), is_taken_down: true })
    else => save(edit before, "2", Deal { ..deal_at(:agreed), buyer_id: "cy" })
  }

  first_offer = Deal { ..deal_at(:offered), buyer_id: "di" }
  expect broken_rule("di", before, after => save(edit after, "3", first_offer)) == rule
  var countered = repriced(:offered, :seller)
  countered.bargain.revision += 1
  expect broken_rule("ann", before, after => save(edit after, "1", countered)) == rule
}
