// These tests break each rule about members and listings on purpose, and check that it's the one
// that objects.
import ./helpers/changes { broken_rule, listing_by, state_with }

const staff = Role.staff.rank()

test "only staff can set someone else's name" {
  before = State {}
  expect broken_rule("ann", before, it => it.names.put("ann", "Ann")) is none
  expect broken_rule("bo", before, it => it.names.put("ann", "Ann"))
    == "only staff can set someone else's name"
  expect broken_rule("bo", before, staff, it => it.names.put("ann", "Ann")) is none
}

test "a new name doesn't read as blank" {
  expect broken_rule("ann", State {}, it => it.names.put("ann", "\u{200e}"))
    == "a new name doesn't read as blank"
}

test "nobody turns someone else's mail on or off" {
  expect broken_rule("ann", State {}, it => it.wants_mail.put("ann", false)) is none
  expect broken_rule("bo", State {}, it => it.wants_mail.put("ann", false))
    == "nobody turns someone else's mail on or off"
}

// Names the first rule that's broken if this user saves a listing, where Ann's is under "bike".
fn objection(user_id: Str, id: Str, saved: Listing, role: Int = 0) -> Text? {
  broken_rule(user_id, state_with(none), role, it => it.listings.put(id, saved))
}

test "only its seller can add or edit a listing" {
  rule = "only its seller can add or edit a listing"
  expect objection("ann", each("bike", "another"), listing_by("ann")) is none
  expect objection("bo", "another", listing_by("ann")) == rule
  expect objection("bo", "bike", listing_by("bo")) == rule
}

test "only staff take down or restore a listing, and that's all that they can do to one" {
  taken_down = Listing { ..listing_by("ann"), is_taken_down: true }
  expect objection("bo", "bike", taken_down, role: staff) is none
  expect objection(each("ann", "bo"), "bike", taken_down)
    == "only staff take down or restore a listing"
  expect objection("bo", "bike", Listing { ..taken_down, is_withdrawn: true }, role: staff)
    == "only its seller can add or edit a listing"
}

test "no two of a listing's claims have the same id" {
  var twins = listing_by("ann")
  twins.item.claims[2].id = twins.item.claims[0].id
  expect objection("ann", each("bike", "another"), twins)
    == "no two of a listing's claims have the same id"
}

test "staff can take down a listing that was saved with the same id twice" {
  var twins = listing_by("ann"), before = State {}
  twins.item.claims[2].id = twins.item.claims[0].id
  before.listings.insert("bike", twins)
  taken_down = Listing { ..twins, is_taken_down: true }
  expect broken_rule("bo", before, staff, it => it.listings.put("bike", taken_down)) is none
}

test "a listing's title, area and claims don't read as blank" {
  var blank = listing_by("ann")
  match each(0..3) {
    0 => blank.item.title = "\u{200e}"
    1 => blank.item.area = "\u{200e}"
    else => blank.item.claims[2].text = "\u{200e}"
  }

  expect objection("ann", each("bike", "another"), blank)
    == "a listing's title, area and claims don't read as blank"
}

test "a listing keeps the time at which it was added" {
  backdated = Listing { ..listing_by("ann"), listed_at: Moment.epoch() - 24h }
  expect objection("ann", each("bike", "another"), backdated)
    == "a listing keeps the time at which it was added"
}

test "a member adds only so many listings a day" {
  count = each(49, 50)
  broken = broken_rule("ann", state_with(none), after => {
    for i in 0..count { after.listings.put("{i}", listing_by("ann")) }
  })

  expect if count == 49 {
    broken is none
  } else {
    broken == "a member adds only so many listings a day"
  }
}
