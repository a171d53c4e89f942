// No new name, title, area, claim, message or place may read as blank.
//
// Each of those is saved as a type whose `where` refuses white space. That can't refuse unseen
// characters too, since rows that were saved with just those still have to be read. So this file
// holds new text to `reads_as_blank`, in one of two ways:
// - Text that's sent by itself has a narrower type, which the page tests before it sends anything.
// - Text inside a record is checked by the mutation. A narrower type won't do there, since the page
//   also sends saved records back, as what it saw.
//
// The store's rules say the same again, in case a mutation misses it.
import calls
import json { Json }
import ./acts { max_message_length, Meeting, Place }
import ./item { Area, ClaimText, Item, Title }
import ./terms { PricedClaim }
import ./unseen { without_unseen }
import ./user_name { max_name_length }

pub fn reads_as_blank(text: Str) -> Bool { without_unseen(text).is_blank() }

// ## Text that's sent by itself

pub type NewName = Text
  where not it.is_blank() and it.char_count() <= max_name_length and not reads_as_blank(it),
    "Enter a name of up to 100 characters."

pub type NewMessage = Text
  where not it.is_blank() and it.char_count() <= max_message_length and not reads_as_blank(it),
    "Write a message of up to 1,000 characters."

// ## Text inside a record

const title_refusal = refusal_of<Title>()
const area_refusal = refusal_of<Area>()
const claim_refusal = refusal_of<ClaimText>()
const place_refusal = refusal_of<Place>()

// The message after a type's `where`, which can only be had by breaking that. It's worked out when
// the program is built.
fn refusal_of<T: Json + Owned>() -> Text {
  _ = json.decode<T>(`""`) catch error { return "{error.reason}" }
  panic("this type allows blank text")
}

pub fn check_item(item: Item) {
  claim succeeds == none_in_item(item)

  check(item.title, title_refusal, "title")
  check(item.area, area_refusal, "area")
  for i, stated in item.claims { check(stated.text, claim_refusal, "claims[{i}].text") }
}

pub spec fn none_in_item(item: Item) -> Bool {
  not reads_as_blank(item.title)
    and not reads_as_blank(item.area)
    and every stated in item.claims { not reads_as_blank(stated.text) }
}

pub fn check_added(added: [PricedClaim]) {
  claim succeeds == none_in_added(added)

  for i, stated in added { check(stated.text, claim_refusal, "added[{i}].text") }
}

pub spec fn none_in_added(added: [PricedClaim]) -> Bool {
  every stated in added { not reads_as_blank(stated.text) }
}

pub fn check_meeting(meeting: Meeting) { check(meeting.place, place_refusal, "place") }

fn check(text: Str, refusal: Str, field: Str) {
  if reads_as_blank(text) { fail calls.invalid(refusal, field: field) }
}
