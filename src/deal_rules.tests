// These tests break each rule about deals on purpose, and check that it's the one that objects.
import ../share/bargain { Bargain, Inspection, Offer, Stage }
import ../share/item { Availability }
import ../share/terms { AddedClaims, PricedClaim }
import ./helpers/changes {
  add_line, bad_tires, broken_rule, deal_at, line_by, listing_by, objection_to_deal, repriced, save,
  state_with,
}
import ./helpers/samples { adding, bike_terms, frame, lock }
import ./state { Listing }

fn with_added(stage: Stage, by: Side, added: AddedClaims) -> Deal {
  Deal { ..deal_at(stage), bargain: Bargain { offer: Offer { by, terms: adding(added) }, stage } }
}

test "a deal begins as its buyer's offer on a listing" {
  rule = "a deal begins as its buyer's offer on a listing"
  offered = deal_at(:offered)
  expect objection_to_deal("bo", none, offered) is none
  expect objection_to_deal("ann", none, offered) == rule
  expect objection_to_deal("bo", none, each(deal_at(:agreed), repriced(:offered, :seller))) == rule
  expect objection_to_deal("bo", none, Deal { ..offered, seller_id: "cy" }) == rule
  expect objection_to_deal("bo", none, Deal { ..offered, photo_ids: each(none, some(["1"])) })
    == rule
}

test "a buyer starts only so many deals on a listing" {
  (count, buyer_id) = (each(19, 20), each("bo", "cy"))
  var before = state_with(none)
  for i in 0..count {
    save(edit before, "old {i}", Deal { ..deal_at(:dropped(:buyer)), buyer_id })
  }

  broken = broken_rule("bo", before, after => {
    save(edit after, "1", deal_at(:offered))
    add_line(edit after, line_by(:buyer, :moved(:offer(bike_terms()))))
  })

  if count == 20 and buyer_id == "bo" {
    expect broken == "a buyer starts only so many deals on a listing"
  } else {
    expect broken is none
  }
}

test "an added claim doesn't repeat another" {
  earlier: Deal? = each(none, deal_at(:offered), with_added(:offered, :seller, [frame]))
  expect objection_to_deal("bo", earlier, with_added(:offered, :buyer, [lock])) is none
  repeat = PricedClaim { text: each("the BELL rings", "The lock  is included"), deduction: 1 }
  expect objection_to_deal("bo", earlier, with_added(:offered, :buyer, [lock, repeat]))
    == "an added claim doesn't repeat another"
}

test "an added claim doesn't read as blank" {
  earlier: Deal? = each(none, deal_at(:offered))
  blank = PricedClaim { text: "\u{200e}", deduction: 1 }
  expect objection_to_deal("bo", earlier, with_added(:offered, :buyer, [lock, blank]))
    == "an added claim doesn't read as blank"
}

test "a stranger can't change a deal, and nobody can delete one" {
  rule = "only its buyer and seller can change a deal"
  expect objection_to_deal("cy", deal_at(:offered), deal_at(:agreed)) == rule
  expect objection_to_deal(each("ann", "bo"), deal_at(:offered), none) is not none
}

test "a deal's people and claims never change" {
  rule = "a deal's people and claims never change"
  var reworded = deal_at(:agreed)
  reworded.item.claims[0].text = "It has brakes"
  expect objection_to_deal("ann", deal_at(:agreed), reworded) == rule
  expect objection_to_deal("ann", deal_at(:agreed), Deal { ..deal_at(:agreed), buyer_id: "cy" })
    == rule
  repictured = Deal { ..deal_at(:agreed), photo_ids: each(none, some(["1"])) }
  expect objection_to_deal("ann", deal_at(:offered), repictured) == rule
}

test "nobody offers, ticks or ends a deal in someone else's name" {
  rule = "nobody offers, ticks or ends a deal in someone else's name"
  expect objection_to_deal("ann", deal_at(:offered), repriced(:offered, :seller)) is none
  expect objection_to_deal("ann", deal_at(:offered), repriced(:offered, :buyer)) == rule
  expect objection_to_deal("ann", deal_at(:agreed), deal_at(:ticked(bad_tires))) == rule
  (user_id, own) = each(("ann", Side.seller), ("bo", Side.buyer))
  expect objection_to_deal(user_id, deal_at(:offered), deal_at(:dropped(own))) is none
  expect objection_to_deal(user_id, deal_at(:offered), deal_at(:dropped(own.other()))) == rule
  expect objection_to_deal(user_id, deal_at(:agreed), deal_at(:called_off(own))) is none
  expect objection_to_deal(user_id, deal_at(:agreed), deal_at(:called_off(own.other()))) == rule
}

test "each move raises the revision" {
  moved = each(repriced(:offered, :seller), deal_at(:agreed), deal_at(:dropped(:seller)))
  expect objection_to_deal("ann", deal_at(:offered), moved, revision: each(0, 1))
    == "each move raises the revision"
}

test "there's one tick for each claim" {
  expect objection_to_deal("bo", deal_at(:agreed), deal_at(:ticked(bad_tires))) is none
  uneven = Inspection { by: :buyer, held: List.filled(each(0, 2, 4), true) }
  expect objection_to_deal("bo", deal_at(:agreed), deal_at(:ticked(uneven)))
    == "there's one tick for each claim"
}

test "an added claim needs a tick too" {
  count = each(3, 4, 5)
  ticked = Stage.ticked(Inspection { by: :buyer, held: List.filled(count, true) })
  broken =
    objection_to_deal("bo", with_added(:agreed, :buyer, [lock]), with_added(ticked, :buyer, [lock]))
  expect if count == 4 { broken is none } else { broken == "there's one tick for each claim" }
}

test "no claim is added, removed, changed or moved at acceptance or after it" {
  added: AddedClaims = each(
    [frame],
    [lock, frame],
    [frame, PricedClaim { ..lock, text: "The lock has a key" }],
    [frame, PricedClaim { ..lock, deduction: 14 }],
    [frame, lock, PricedClaim { ..lock, text: "The lock has a key" }],
  )
  changed = with_added(:agreed, :seller, added)
  expect objection_to_deal("ann", with_added(:agreed, :seller, [frame, lock]), changed)
    == "terms can't change after acceptance"
  expect objection_to_deal("ann", with_added(:offered, :buyer, [frame, lock]), changed)
    == "an offer is accepted as it is, by the other side"
}

test "an offer is accepted as it is, by the other side" {
  rule = "an offer is accepted as it is, by the other side"
  expect objection_to_deal("ann", deal_at(:offered), deal_at(:agreed)) is none
  expect objection_to_deal("bo", deal_at(:offered), deal_at(each(:agreed, :ticked(bad_tires))))
    == rule
  expect objection_to_deal("ann", deal_at(:offered), repriced(:agreed, :seller)) == rule
}

test "terms can't change after acceptance" {
  rule = "terms can't change after acceptance"
  stage = each(Stage.agreed, Stage.ticked(bad_tires))
  expect objection_to_deal("ann", deal_at(stage), repriced(stage, :seller)) == rule
  expect objection_to_deal("ann", deal_at(stage), deal_at(each(:offered, :dropped(:seller))))
    == rule
}

test "ticks are confirmed as they are, by the other side" {
  rule = "ticks are confirmed as they are, by the other side"
  (ticked, settled) = (deal_at(:ticked(bad_tires)), deal_at(:settled(bad_tires, :sale(150))))
  all_held = Inspection { by: :buyer, held: [true, true, true] }
  expect objection_to_deal("ann", ticked, settled) is none
  expect objection_to_deal("bo", ticked, settled) == rule
  expect objection_to_deal("ann", deal_at(:agreed), settled) == rule
  expect objection_to_deal("ann", ticked, deal_at(:settled(all_held, :sale(180)))) == rule
}

test "the outcome follows from the terms and the ticks" {
  wrong = deal_at(:settled(bad_tires, each(:sale(150.01), :walk_away)))
  expect objection_to_deal("ann", deal_at(:ticked(bad_tires)), wrong)
    == "the outcome follows from the terms and the ticks"
}

test "a finished deal never changes" {
  finished = deal_at(each(:settled(bad_tires, :sale(150)), :dropped(:buyer), :called_off(:buyer)))
  expect objection_to_deal("ann", finished, deal_at(:agreed)) == "a finished deal never changes"
}

test "a deal that's called off says whether it had ticks" {
  (had_ticks, is_marked) = (each(false, true), each(false, true))
  var later = deal_at(:called_off(:seller))
  later.bargain.is_called_off_after_ticks = is_marked
  broken =
    objection_to_deal("ann", deal_at(if had_ticks { :ticked(bad_tires) } else { :agreed }), later)
  expect if is_marked == had_ticks {
    broken is none
  } else {
    broken == "a deal that's called off says whether it had ticks"
  }
}

test "an item is never promised to two buyers" {
  var before = State {}
  first = deal_at(each(:agreed, :ticked(bad_tires), :settled(bad_tires, :sale(150))))
  save(edit before, "1", Deal { ..first, buyer_id: "cy" })
  save(edit before, "2", deal_at(:offered))
  var second = deal_at(:agreed)
  second.bargain.revision += 1
  expect broken_rule("ann", before, after => save(edit after, "2", second))
    == "an item is never promised to two buyers"
}

test "offers wait while their listing is off the board" {
  rule = "offers wait while their listing is off the board"
  var before = state_with(deal_at(:offered))
  match each(Availability.withdrawn, Availability.taken_down, Availability.reserved) {
    :withdrawn => before.listings.put("bike", Listing { ..listing_by("ann"), is_withdrawn: true })
    :taken_down => before.listings.put("bike", Listing { ..listing_by("ann"), is_taken_down: true })
    else => save(edit before, "2", Deal { ..deal_at(:agreed), buyer_id: "cy" })
  }

  first_offer = Deal { ..deal_at(:offered), buyer_id: "di" }
  expect broken_rule("di", before, after => save(edit after, "3", first_offer)) == rule
  var countered = repriced(:offered, :seller)
  countered.bargain.revision += 1
  expect broken_rule("ann", before, after => save(edit after, "1", countered)) == rule
}
