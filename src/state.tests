// These tests break each rule in `State.rules` on purpose. The mutations never do, so nothing else
// would notice if a rule were weakened or removed.
import ./helpers/samples { bicycle }

pub fn listing_by(seller_id: Str) -> Listing {
  Listing { seller_id, item: bicycle(), listed_at: Moment.epoch() }
}

// Returns whether the rules let `user_id` make this edit, starting from a State in which Ann has
// one listing.
fn is_allowed(user_id: Str, role: Int = 0, make_edit: fn(edit State)) -> Bool {
  var before = State {}
  before.listings.insert("bike", listing_by("ann"))
  var after = copy before, tx = saved_state.fake_tx(user_id, Moment.epoch(), role)
  make_edit(edit after)
  saved_state.run_rules(before, after, edit tx)
  tx.broken_rule is none  // It's an Error, whose text() is the rule's message, or else its name.
}

test "only staff can set someone else's name" {
  expect is_allowed("ann", current => current.names.put("ann", "Ann"))
  expect not is_allowed("bo", current => current.names.put("ann", "Ann"))
  expect is_allowed("bo", Role.staff.rank(), current => current.names.put("ann", "Ann"))
}

test "nobody turns someone else's mail on or off" {
  expect is_allowed("ann", current => current.wants_mail.put("ann", false))
  expect not is_allowed("bo", current => current.wants_mail.put("ann", false))
}

test "only its seller can add or edit a listing" {
  id = each("bike", "another")
  expect is_allowed("ann", current => current.listings.put(id, listing_by("ann")))
  expect not is_allowed("bo", current => current.listings.put("another", listing_by("ann")))
  expect not is_allowed("bo", current => current.listings.put("bike", listing_by("bo")))
}

test "no two of a listing's claims have the same id" {
  var twins = listing_by("ann")
  twins.item.claims[2].id = twins.item.claims[0].id
  id = each("bike", "another")
  expect not is_allowed("ann", current => current.listings.put(id, twins))
}

test "no new name, title, area or listed claim reads as blank" {
  expect not is_allowed("ann", current => current.names.put("ann", "\u{200e}"))

  var unseen = listing_by("ann")
  match each(0..3) {
    0 => unseen.item.title = "\u{200e}"
    1 => unseen.item.area = "\u{200e}"
    else => unseen.item.claims[2].text = "\u{200e}"
  }

  id = each("bike", "another")
  expect not is_allowed("ann", current => current.listings.put(id, unseen))
}

test "staff can take down a listing that was saved with the same id twice" {
  var twins = listing_by("ann"), before = State {}
  twins.item.claims[2].id = twins.item.claims[0].id
  before.listings.insert("bike", twins)
  var after = copy before, tx = saved_state.fake_tx("bo", Moment.epoch(), Role.staff.rank())
  after.listings.put("bike", Listing { ..twins, is_taken_down: true })
  saved_state.run_rules(before, after, edit tx)
  expect tx.broken_rule is none
}

test "only staff take down or restore a listing, and that's all that they can do to one" {
  (taken_down, staff) = (Listing { ..listing_by("ann"), is_taken_down: true }, Role.staff.rank())
  expect is_allowed("bo", staff, current => current.listings.put("bike", taken_down))
  expect not is_allowed(each("ann", "bo"), current => current.listings.put("bike", taken_down))

  withdrawn = Listing { ..taken_down, is_withdrawn: true }
  expect not is_allowed("bo", staff, current => current.listings.put("bike", withdrawn))
}

test "a listing keeps the time at which it was added" {
  backdated = Listing { ..listing_by("ann"), listed_at: Moment.epoch() - 24h }
  id = each("bike", "another")
  expect not is_allowed("ann", current => current.listings.put(id, backdated))
}

test "a member adds only so many listings a day" {
  count = each(49, 50)
  has_passed = is_allowed("ann", current => {
    for i in 0..count { current.listings.put("{i}", listing_by("ann")) }
  })

  expect has_passed == (count == 49)
}
