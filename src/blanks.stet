// Refuses a record whose text reads as blank, as its `where` refuses one whose text is. This can't
// be part of the `where`, since rows that were saved with such text still have to be read.
import calls
import ../share/acts { Meeting }
import ../share/item { Item }
import ../share/terms { PricedClaim }
import ../share/unseen { reads_as_blank }

const claim_refusal = "Write a claim of up to 120 characters."

pub fn check_item(item: Item) {
  claim succeeds == is_seen_item(item)

  check(item.title, "Say what it is, in up to 80 characters.", "title")
  check(item.area, "Name an area, in up to 60 characters.", "area")
  for i, stated in item.claims { check(stated.text, claim_refusal, "claims[{i}].text") }
}

pub spec fn is_seen_item(item: Item) -> Bool {
  not reads_as_blank(item.title)
    and not reads_as_blank(item.area)
    and every stated in item.claims { not reads_as_blank(stated.text) }
}

pub fn check_added(added: [PricedClaim]) {
  claim succeeds == are_seen(added)

  for i, stated in added { check(stated.text, claim_refusal, "added[{i}].text") }
}

pub spec fn are_seen(added: [PricedClaim]) -> Bool {
  every stated in added { not reads_as_blank(stated.text) }
}

pub fn check_meeting(meeting: Meeting) {
  check(meeting.place, "Say where, in up to 200 characters.", "place")
}

fn check(text: Str, refusal: Str, field: Str) {
  if reads_as_blank(text) { fail calls.invalid(refusal, field: field) }
}
