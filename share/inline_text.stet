// A member's words, as they go inside one of the site's own sentences. A line break or a change of
// direction would act on the words and the amounts that follow them.
pub type InlineText = Text where is_inline(it)

fn is_inline(text: Str) -> Bool {
  for character in text.chars {
    if character.is_unsafe_to_print() { return false }
  }

  true
}

pub fn inlined(text: Str) -> InlineText {
  var plain = ""
  for character in text.chars {
    plain.push_char(if character.is_unsafe_to_print() { ' ' } else { character })
  }

  InlineText.of(plain.trim()) else panic("each unsafe character has been replaced")
}
