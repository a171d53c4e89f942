// These tests break each rule about deals on purpose, and check that it's the one that objects. The
// mutations never break one, so nothing else would notice if a rule were weakened or left out.
import server/attachments
import server/backend_uploads { SavedFile }
import server/private_rows { Private }
import ../share/acts { Act, Meeting, Move }
import ../share/bargain { Bargain, Inspection, Offer, Stage }
import ../share/item { Availability }
import ../share/terms { AddedClaims, PricedClaim }
import ./helpers/changes { broken_rule, listing_by, save, state_with }
import ./helpers/samples { adding, bicycle, bike_terms, dearer_terms, frame, lock }
import ./roles { Role }
import ./state { deal_owner, Listing, Photo, State }

// Bo's offer on Ann's bicycle.
fn deal_at(stage: Stage) -> Deal {
  position = Bargain { offer: Offer { by: :buyer, terms: bike_terms() }, stage }
  Deal {
    listing_id: "bike",
    buyer_id: "bo",
    seller_id: "ann",
    item: bicycle(),
    bargain: position,
    photo_ids: some([]),
  }
}

fn repriced(stage: Stage, by: Side) -> Deal {
  Deal { ..deal_at(stage), bargain: Bargain { offer: Offer { by, terms: dearer_terms() }, stage } }
}

fn with_added(stage: Stage, by: Side, added: AddedClaims) -> Deal {
  Deal { ..deal_at(stage), bargain: Bargain { offer: Offer { by, terms: adding(added) }, stage } }
}

// Names the first rule that's broken if this user replaces one deal with another. As a mutation
// would, they raise its revision and add the move to its history.
fn objection(user_id: Str, earlier: Deal?, take later: Deal?, revision: Int = 2) -> Text? {
  if edit later is some(deal) { deal.bargain.revision = revision }
  broken_rule(user_id, state_with(earlier), after => {
    deal = later else return after.deals.remove("1")
    save(edit after, "1", deal)
    add_line(
      edit after,
      line_by(if user_id == "bo" { :buyer } else { :seller }, :moved(move_to(deal.bargain))),
    )
  })
}

fn move_to(reached: Bargain) -> Move {
  match reached.stage {
    :offered => :offer(reached.offer.terms)
    :agreed => :accept
    :ticked(inspection) => :tick(inspection.held)
    :settled(_, _) => :confirm
    :dropped(_) | :called_off(_) => :end
  }
}

fn line_by(by: Side, act: Act) -> Event { Event { number: 0, by, at: Moment.epoch(), act } }

fn add_line(edit db: State, line: Event) {
  db.events.put(("1", line.number), Private(deal_owner, line))
}

const bad_tires = Inspection { by: :buyer, held: [true, false, true] }

test "a deal begins as its buyer's offer on a listing" {
  rule = "a deal begins as its buyer's offer on a listing"
  offered = deal_at(:offered)
  expect objection("bo", none, offered) is none
  expect objection("ann", none, offered) == rule
  expect objection("bo", none, each(deal_at(:agreed), repriced(:offered, :seller))) == rule
  expect objection("bo", none, Deal { ..offered, seller_id: "cy" }) == rule
  expect objection("bo", none, Deal { ..offered, photo_ids: each(none, some(["1"])) }) == rule
}

test "a buyer starts only so many deals on a listing" {
  (count, buyer_id) = (each(19, 20), each("bo", "cy"))
  var before = state_with(none)
  for i in 0..count {
    save(edit before, "old {i}", Deal { ..deal_at(:dropped(:buyer)), buyer_id })
  }

  broken = broken_rule("bo", before, after => {
    save(edit after, "1", deal_at(:offered))
    add_line(edit after, line_by(:buyer, :moved(:offer(bike_terms()))))
  })

  if count == 20 and buyer_id == "bo" {
    expect broken == "a buyer starts only so many deals on a listing"
  } else {
    expect broken is none
  }
}

test "an added claim doesn't repeat another" {
  earlier: Deal? = each(none, deal_at(:offered), with_added(:offered, :seller, [frame]))
  expect objection("bo", earlier, with_added(:offered, :buyer, [lock])) is none
  repeat = PricedClaim { text: each("the BELL rings", "The lock  is included"), deduction: 1 }
  expect objection("bo", earlier, with_added(:offered, :buyer, [lock, repeat]))
    == "an added claim doesn't repeat another"
}

test "an added claim doesn't read as blank" {
  earlier: Deal? = each(none, deal_at(:offered))
  blank = PricedClaim { text: "\u{200e}", deduction: 1 }
  expect objection("bo", earlier, with_added(:offered, :buyer, [lock, blank]))
    == "an added claim doesn't read as blank"
}

test "a stranger can't change a deal, and nobody can delete one" {
  rule = "only its buyer and seller can change a deal"
  expect objection("cy", deal_at(:offered), deal_at(:agreed)) == rule
  expect objection(each("ann", "bo"), deal_at(:offered), none) is not none
}

test "a deal's people and claims never change" {
  rule = "a deal's people and claims never change"
  var reworded = deal_at(:agreed)
  reworded.item.claims[0].text = "It has brakes"
  expect objection("ann", deal_at(:agreed), reworded) == rule
  expect objection("ann", deal_at(:agreed), Deal { ..deal_at(:agreed), buyer_id: "cy" }) == rule
  repictured = Deal { ..deal_at(:agreed), photo_ids: each(none, some(["1"])) }
  expect objection("ann", deal_at(:offered), repictured) == rule
}

test "nobody offers, ticks or ends a deal in someone else's name" {
  rule = "nobody offers, ticks or ends a deal in someone else's name"
  expect objection("ann", deal_at(:offered), repriced(:offered, :seller)) is none
  expect objection("ann", deal_at(:offered), repriced(:offered, :buyer)) == rule
  expect objection("ann", deal_at(:agreed), deal_at(:ticked(bad_tires))) == rule
  (user_id, own) = each(("ann", Side.seller), ("bo", Side.buyer))
  expect objection(user_id, deal_at(:offered), deal_at(:dropped(own))) is none
  expect objection(user_id, deal_at(:offered), deal_at(:dropped(own.other()))) == rule
  expect objection(user_id, deal_at(:agreed), deal_at(:called_off(own))) is none
  expect objection(user_id, deal_at(:agreed), deal_at(:called_off(own.other()))) == rule
}

test "each move raises the revision" {
  moved = each(repriced(:offered, :seller), deal_at(:agreed), deal_at(:dropped(:seller)))
  expect objection("ann", deal_at(:offered), moved, revision: each(0, 1))
    == "each move raises the revision"
}

test "there's one tick for each claim" {
  expect objection("bo", deal_at(:agreed), deal_at(:ticked(bad_tires))) is none
  uneven = Inspection { by: :buyer, held: List.filled(each(0, 2, 4), true) }
  expect objection("bo", deal_at(:agreed), deal_at(:ticked(uneven)))
    == "there's one tick for each claim"
}

test "an added claim needs a tick too" {
  count = each(3, 4, 5)
  ticked = Stage.ticked(Inspection { by: :buyer, held: List.filled(count, true) })
  broken = objection("bo", with_added(:agreed, :buyer, [lock]), with_added(ticked, :buyer, [lock]))
  expect if count == 4 { broken is none } else { broken == "there's one tick for each claim" }
}

test "no claim is added, removed, changed or moved at acceptance or after it" {
  added: AddedClaims = each(
    [frame],
    [lock, frame],
    [frame, PricedClaim { ..lock, text: "The lock has a key" }],
    [frame, PricedClaim { ..lock, deduction: 14 }],
    [frame, lock, PricedClaim { ..lock, text: "The lock has a key" }],
  )
  changed = with_added(:agreed, :seller, added)
  expect objection("ann", with_added(:agreed, :seller, [frame, lock]), changed)
    == "terms can't change after acceptance"
  expect objection("ann", with_added(:offered, :buyer, [frame, lock]), changed)
    == "an offer is accepted as it is, by the other side"
}

test "an offer is accepted as it is, by the other side" {
  rule = "an offer is accepted as it is, by the other side"
  expect objection("ann", deal_at(:offered), deal_at(:agreed)) is none
  expect objection("bo", deal_at(:offered), deal_at(each(:agreed, :ticked(bad_tires)))) == rule
  expect objection("ann", deal_at(:offered), repriced(:agreed, :seller)) == rule
}

test "terms can't change after acceptance" {
  rule = "terms can't change after acceptance"
  stage = each(Stage.agreed, Stage.ticked(bad_tires))
  expect objection("ann", deal_at(stage), repriced(stage, :seller)) == rule
  expect objection("ann", deal_at(stage), deal_at(each(:offered, :dropped(:seller)))) == rule
}

test "ticks are confirmed as they are, by the other side" {
  rule = "ticks are confirmed as they are, by the other side"
  (ticked, settled) = (deal_at(:ticked(bad_tires)), deal_at(:settled(bad_tires, :sale(150))))
  all_held = Inspection { by: :buyer, held: [true, true, true] }
  expect objection("ann", ticked, settled) is none
  expect objection("bo", ticked, settled) == rule
  expect objection("ann", deal_at(:agreed), settled) == rule
  expect objection("ann", ticked, deal_at(:settled(all_held, :sale(180)))) == rule
}

test "the outcome follows from the terms and the ticks" {
  wrong = deal_at(:settled(bad_tires, each(:sale(150.01), :walk_away)))
  expect objection("ann", deal_at(:ticked(bad_tires)), wrong)
    == "the outcome follows from the terms and the ticks"
}

test "a finished deal never changes" {
  finished = deal_at(each(:settled(bad_tires, :sale(150)), :dropped(:buyer), :called_off(:buyer)))
  expect objection("ann", finished, deal_at(:agreed)) == "a finished deal never changes"
}

test "a deal that's called off says whether it had ticks" {
  (had_ticks, is_marked) = (each(false, true), each(false, true))
  var later = deal_at(:called_off(:seller))
  later.bargain.is_called_off_after_ticks = is_marked
  broken = objection("ann", deal_at(if had_ticks { :ticked(bad_tires) } else { :agreed }), later)
  expect if is_marked == had_ticks {
    broken is none
  } else {
    broken == "a deal that's called off says whether it had ticks"
  }
}

test "an item is never promised to two buyers" {
  var before = State {}
  first = deal_at(each(:agreed, :ticked(bad_tires), :settled(bad_tires, :sale(150))))
  save(edit before, "1", Deal { ..first, buyer_id: "cy" })
  save(edit before, "2", deal_at(:offered))
  var second = deal_at(:agreed)
  second.bargain.revision += 1
  expect broken_rule("ann", before, after => save(edit after, "2", second))
    == "an item is never promised to two buyers"
}

test "a reserved or sold listing isn't edited or withdrawn" {
  rule = "a reserved or sold listing isn't edited or withdrawn"
  (stage, is_held) = each(
    (Stage.offered, false),
    (Stage.agreed, true),
    (Stage.ticked(bad_tires), true),
    (Stage.settled(bad_tires, :sale(150)), true),
    (Stage.settled(bad_tires, :walk_away), false),
    (Stage.dropped(:buyer), false),
    (Stage.called_off(:buyer), false),
  )
  (before, listed) = (state_with(deal_at(stage)), listing_by("ann"))
  var reworded = copy listed
  reworded.item.claims[0].text = "It has brakes"
  for changed in [reworded, Listing { ..listed, is_withdrawn: true }] {
    broken = broken_rule("ann", before, after => after.listings.put("bike", changed))
    expect if is_held { broken == rule } else { broken is none }
  }

  taken_down = Listing { ..listed, is_taken_down: true }
  expect broken_rule("cy", before, Role.staff.rank(), it => it.listings.put("bike", taken_down))
    is none
}

test "a reserved listing's photos don't change" {
  (stage, is_reserved) = each(
    (Stage.offered, false),
    (Stage.agreed, true),
    (Stage.ticked(bad_tires), true),
    (Stage.settled(bad_tires, :sale(150)), false),
    (Stage.called_off(:buyer), false),
  )
  file = SavedFile { file: attachments.fake_file(), name: "a.gif", media_type: "image/gif" }
  pictured = Listing { ..listing_by("ann"), photos: [Photo { id: "1", file }] }
  broken = broken_rule("ann", state_with(deal_at(stage)), it => it.listings.put("bike", pictured))
  expect if is_reserved {
    broken == "a reserved listing's photos don't change"
  } else {
    broken is none
  }
}

test "offers wait while their listing is off the board" {
  rule = "offers wait while their listing is off the board"
  var before = state_with(deal_at(:offered))
  match each(Availability.withdrawn, Availability.taken_down, Availability.reserved) {
    :withdrawn => before.listings.put("bike", Listing { ..listing_by("ann"), is_withdrawn: true })
    :taken_down => before.listings.put("bike", Listing { ..listing_by("ann"), is_taken_down: true })
    else => save(edit before, "2", Deal { ..deal_at(:agreed), buyer_id: "cy" })
  }

  first_offer = Deal { ..deal_at(:offered), buyer_id: "di" }
  expect broken_rule("di", before, after => save(edit after, "3", first_offer)) == rule
  var countered = repriced(:offered, :seller)
  countered.bargain.revision += 1
  expect broken_rule("ann", before, after => save(edit after, "1", countered)) == rule
}

// ## History

test "a deal's history is never rewritten" {
  rule = "a deal's history is never rewritten"
  var before = state_with(deal_at(:offered))
  add_line(edit before, line_by(:seller, :said("Hello")))
  bye = line_by(:seller, :said("Bye"))
  expect broken_rule("ann", before, after => add_line(edit after, Event { ..bye, number: 1 }))
    is none
  expect broken_rule("ann", before, after => add_line(edit after, bye)) == rule
  expect broken_rule("ann", before, after => after.events.remove(("1", 0))) == rule
}

// Names the first rule that's broken if this user adds a line, and leaves the deal as it is.
fn objection_to_line(user_id: Str, deal: Deal?, line: Event) -> Text? {
  broken_rule(user_id, state_with(deal), after => add_line(edit after, line))
}

test "a line of history is one side's, in their own name" {
  rule = "a line of history is one side's, in their own name"
  (author, other, side) = each(("ann", "bo", Side.seller), ("bo", "ann", Side.buyer))
  (deal, line) = (deal_at(each(:offered, :dropped(:buyer))), line_by(side, :said("Hello")))
  expect objection_to_line(author, deal, line) is none
  expect objection_to_line(each(other, "cy", ""), deal, line) == rule
  expect objection_to_line(author, none, line) == rule
}

test "a line of history is added at the end, with its real time" {
  rule = "a line of history is added at the end, with its real time"
  (deal, line) = (deal_at(:offered), line_by(:seller, :said("Hello")))
  expect objection_to_line("ann", deal, Event { ..line, number: each(-1, 1) }) == rule
  expect objection_to_line("ann", deal, Event { ..line, at: line.at + 1s }) == rule
  misnumbered = Private(deal_owner, Event { ..line, number: 1 })
  expect broken_rule("ann", state_with(deal), it => it.events.put(("1", 0), misnumbered)) == rule
}

const on_the_porch = Meeting { place: "The porch", at: Moment.epoch() }

test "a history can't tell of a move or a plan that wasn't made" {
  deal = deal_at(:agreed)
  expect objection_to_line(
    "ann",
    deal,
    line_by(:seller, each(:moved(:accept), :planned(on_the_porch))),
  ) == "a line of history says what happened to the deal"
}

test "a history can't tell of one change as another" {
  all_held = Inspection { by: :seller, held: [true, true, true] }
  changes: List<(Stage, Deal, Act)> = [
    (:offered, repriced(:offered, :seller), :moved(:offer(dearer_terms()))),
    (:offered, deal_at(:agreed), :moved(:accept)),
    (:agreed, deal_at(:ticked(all_held)), :moved(:tick(all_held.held))),
    (:ticked(bad_tires), deal_at(:settled(bad_tires, :sale(150))), :moved(:confirm)),
    (:agreed, deal_at(:called_off(:seller)), :moved(:end)),
    (:agreed, Deal { ..deal_at(:agreed), meeting: on_the_porch }, :planned(on_the_porch)),
  ]
  near_misses: List<Act> = [
    :moved(:offer(bike_terms())),
    :moved(:tick(bad_tires.held)),
    :planned(Meeting { ..on_the_porch, place: "The park" }),
  ]
  for (stage, reached, real_act) in changes {
    var later = copy reached
    if real_act is :moved(_) { later.bargain.revision += 1 }
    for act in changes.map(it => it.2) + near_misses {
      broken = broken_rule("ann", state_with(deal_at(stage)), after => {
        save(edit after, "1", later)
        add_line(edit after, line_by(:seller, act))
      })

      if act == real_act {
        expect broken is none
      } else {
        expect broken == "a line of history says what happened to the deal"
      }
    }
  }
}

test "a move can't carry a change that its line doesn't tell of" {
  rule = "a line of history says what happened to the deal"
  expect objection("bo", none, Deal { ..deal_at(:offered), meeting: on_the_porch }) == rule
  planned = Deal { ..deal_at(:agreed), meeting: on_the_porch }
  expect objection("ann", deal_at(:offered), planned) == rule
  expect objection("bo", planned, deal_at(:ticked(bad_tires))) == rule
  expect objection("ann", deal_at(:ticked(bad_tires)), deal_at(:agreed)) == rule
}

test "a message or a place doesn't read as blank" {
  (nowhere, is_plan) = (Meeting { ..on_the_porch, place: "\u{200e}" }, each(false, true))
  broken = broken_rule("ann", state_with(deal_at(:agreed)), after => {
    if is_plan {
      save(edit after, "1", Deal { ..deal_at(:agreed), meeting: nowhere })
    }

    add_line(
      edit after,
      line_by(:seller, if is_plan { :planned(nowhere) } else { :said("\u{200e}") }),
    )
  })

  expect broken == "a message or a place doesn't read as blank"
}

test "each change to a deal is in its history" {
  has_message = each(false, true)
  broken = broken_rule("ann", state_with(deal_at(:agreed)), after => {
    save(edit after, "1", Deal { ..deal_at(:agreed), meeting: on_the_porch })
    if has_message { add_line(edit after, line_by(:seller, :said("Hello"))) }
  })

  expect broken == "each change to a deal is in its history"
}

test "a side sends only so much in a deal in a day" {
  (count, sender) = (each(99, 100), each(Side.all))
  var before = state_with(deal_at(:offered))
  hello = line_by(:seller, :said("Hello"))
  for number in 0..count { add_line(edit before, Event { ..hello, number, by: sender }) }
  broken =
    broken_rule("ann", before, after => add_line(edit after, Event { ..hello, number: count }))
  if count == 100 and sender is :seller {
    expect broken == "a side sends only so much in a deal in a day"
  } else {
    expect broken is none
  }
}
