// Characters that Unicode calls default-ignorable, such as a mark of direction, aren't drawn. So
// they count for nothing in whether text is blank, or repeats other text.
import unicode

pub fn without_unseen(text: Str) -> Text {
  var kept = ""
  for character in text.chars {
    if not unicode.is_default_ignorable(character) { kept.push_char(character) }
  }

  kept
}
