// One flaw mustn't be charged twice, so an added claim can't repeat another of the same offer.
import calls
import unicode
import ../share/item { Claim }
import ../share/terms { PricedClaim }
import ../share/unseen { without_unseen }

// Two wordings repeat each other if they have the same key.
fn wording_key(wording: Str) -> Text {
  var folded = "", is_on_i = false
  for character in unicode.nfd(unicode.name_key(without_unseen(wording))).chars {
    // By now İ is an i, then any accents that go under it, and then a dot.
    if unicode.mark_category(character) is none { is_on_i = character is 'i' | 'ı' }
    match character {
      '\u{307}' if is_on_i => {}
      'ı' => folded.push('i')
      '’' => folded.push('\'')
      else => folded.push_char(character)
    }
  }

  unicode.words(folded).join(" ")
}

// Gives the position of an added claim that repeats a listed one or an earlier added one. Listed
// claims may repeat each other, since nobody in the deal can change those.
pub fn find(listed: [Claim], added: [PricedClaim]) -> Int? {
  claim (result is none) == every i in 0..added.size { not is_repeat(listed, added, i) }
  claim if result is some(i) { 0 <= i < added.size and is_repeat(listed, added, i) }

  if added.is_empty() { return none }
  listed_keys = listed.map(it => wording_key(it.text))
  added_keys = added.map(it => wording_key(it.text))
  for i, wording in added_keys {
    invariant every j in 0..i { not is_repeat(listed, added, j) }

    if listed_keys.has(wording) or added_keys[..i].has(wording) { return i }
  }

  none
}

spec fn is_repeat(listed: [Claim], added: [PricedClaim], position: Int) -> Bool {
  require 0 <= position < added.size

  wording = wording_key(added[position].text)
  (any other in listed { wording_key(other.text) == wording })
    or any i in 0..position { wording_key(added[i].text) == wording }
}

// A form shows the refusal at the claim's own field.
pub fn check(listed: [Claim], added: [PricedClaim]) {
  claim succeeds == (find(listed, added) is none)

  i = find(listed, added) else return
  is_listed = find(listed, added[i..=i]) is not none
  original = if is_listed { "a listed claim" } else { "another added claim" }
  fail calls.invalid("Added claim {i + 1} repeats {original}.", field: "added[{i}].text")
}
