// One flaw mustn't be charged twice, so an added claim can't repeat another of the same offer.
import calls
import unicode
import ../share/item { Claim }
import ../share/terms { PricedClaim }

// Two wordings repeat each other if they have the same key.
pub fn wording_key(wording: Str) -> Text { unicode.words(unicode.name_key(wording)).join(" ") }

// The refusal is shown at the added claim that repeats. Listed claims may repeat each other, since
// nobody in the deal can change those.
pub fn check(listed: [Claim], added: [PricedClaim]) {
  claim fails == has_any(listed, added)

  for i, later in added {
    (wording, field) = (wording_key(later.text), "added[{i}].text")
    if listed.any(it => wording_key(it.text) == wording) {
      fail calls.invalid("Added claim {i + 1} repeats a listed claim.", field)
    }

    if added[..i].any(it => wording_key(it.text) == wording) {
      fail calls.invalid("Added claim {i + 1} repeats another added claim.", field)
    }
  }
}

// This is what the rules and the claims go by, so it mustn't call `check`.
pub fn has_any(listed: [Claim], added: [PricedClaim]) -> Bool {
  for i, later in added {
    earlier = listed.map(it => it.text) + added[..i].map(it => it.text)
    if earlier.any(it => wording_key(it) == wording_key(later.text)) { return true }
  }

  false
}
