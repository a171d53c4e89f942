// These tests break each rule about listings on purpose, and check that it's the one that objects.
import server/attachments
import server/backend_uploads { SavedFile }
import ../share/bargain { Stage }
import ./helpers/changes { bad_tires, broken_rule, deal_at, listing_by, state_with }
import ./state { Photo }

const staff = Role.staff.rank()

// Names the first rule that's broken if this user saves a listing, where Ann's is under "bike".
fn objection_to_listing(user_id: Str, id: Str, saved: Listing, role: Int = 0) -> Text? {
  broken_rule(user_id, state_with(none), role, it => it.listings.put(id, saved))
}

test "only its seller can add or edit a listing" {
  rule = "only its seller can add or edit a listing"
  expect objection_to_listing("ann", each("bike", "another"), listing_by("ann")) is none
  expect objection_to_listing("bo", "another", listing_by("ann")) == rule
  expect objection_to_listing("bo", "bike", listing_by("bo")) == rule
}

test "only staff take down or restore a listing, and that's all that they can do to one" {
  taken_down = Listing { ..listing_by("ann"), is_taken_down: true }
  expect objection_to_listing("bo", "bike", taken_down, role: staff) is none
  expect objection_to_listing(each("ann", "bo"), "bike", taken_down)
    == "only staff take down or restore a listing"
  expect objection_to_listing(
    "bo",
    "bike",
    Listing { ..taken_down, is_withdrawn: true },
    role: staff,
  ) == "only its seller can add or edit a listing"
}

test "a reserved or sold listing isn't edited or withdrawn" {
  rule = "a reserved or sold listing isn't edited or withdrawn"
  (stage, is_held) = each(
    (Stage.offered, false),
    (Stage.agreed, true),
    (Stage.ticked(bad_tires), true),
    (Stage.settled(bad_tires, :sale(150)), true),
    (Stage.settled(bad_tires, :walk_away), false),
    (Stage.dropped(:buyer), false),
    (Stage.called_off(:buyer), false),
  )
  (before, listed) = (state_with(deal_at(stage)), listing_by("ann"))
  var reworded = copy listed
  reworded.item.claims[0].text = "It has brakes"
  for changed in [reworded, Listing { ..listed, is_withdrawn: true }] {
    broken = broken_rule("ann", before, after => after.listings.put("bike", changed))
    expect if is_held { broken == rule } else { broken is none }
  }

  taken_down = Listing { ..listed, is_taken_down: true }
  expect broken_rule("cy", before, staff, it => it.listings.put("bike", taken_down)) is none
}

test "a reserved listing's photos don't change" {
  (stage, is_reserved) = each(
    (Stage.offered, false),
    (Stage.agreed, true),
    (Stage.ticked(bad_tires), true),
    (Stage.settled(bad_tires, :sale(150)), false),
    (Stage.called_off(:buyer), false),
  )
  file = SavedFile { file: attachments.fake_file(), name: "a.gif", media_type: "image/gif" }
  pictured = Listing { ..listing_by("ann"), photos: [Photo { id: "1", file }] }
  broken = broken_rule("ann", state_with(deal_at(stage)), it => it.listings.put("bike", pictured))
  expect if is_reserved {
    broken == "a reserved listing's photos don't change"
  } else {
    broken is none
  }
}

test "no two of a listing's claims have the same id" {
  var twins = listing_by("ann")
  twins.item.claims[2].id = twins.item.claims[0].id
  expect objection_to_listing("ann", each("bike", "another"), twins)
    == "no two of a listing's claims have the same id"
}

test "staff can take down a listing that was saved with the same id twice" {
  var twins = listing_by("ann"), before = State {}
  twins.item.claims[2].id = twins.item.claims[0].id
  before.listings.insert("bike", twins)
  taken_down = Listing { ..twins, is_taken_down: true }
  expect broken_rule("bo", before, staff, it => it.listings.put("bike", taken_down)) is none
}

test "a listing's title, area and claims don't read as blank" {
  var blank = listing_by("ann")
  match each(0..3) {
    0 => blank.item.title = "\u{200e}"
    1 => blank.item.area = "\u{200e}"
    else => blank.item.claims[2].text = "\u{200e}"
  }

  expect objection_to_listing("ann", each("bike", "another"), blank)
    == "a listing's title, area and claims don't read as blank"
}

test "a listing keeps the time at which it was added" {
  backdated = Listing { ..listing_by("ann"), listed_at: Moment.epoch() - 24h }
  expect objection_to_listing("ann", each("bike", "another"), backdated)
    == "a listing keeps the time at which it was added"
}

test "a member adds only so many listings a day" {
  count = each(49, 50)
  broken = broken_rule("ann", state_with(none), after => {
    for i in 0..count { after.listings.put("{i}", listing_by("ann")) }
  })

  expect if count == 49 {
    broken is none
  } else {
    broken == "a member adds only so many listings a day"
  }
}
