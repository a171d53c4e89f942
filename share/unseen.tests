pub fn unseen_characters() -> List<Char> {
  ranges = unicode.property_ranges("Default_Ignorable_Code_Point") else never
  var found = List<Char>()
  for i in 0..ranges.size by 2 {
    for code in ranges[i]..=ranges[i + 1] { found.push(Char.of(u32(code)) else never) }
  }

  found
}

test "every default-ignorable character reads as blank, alone or among spaces, but not by a letter" {
  expect unseen_characters().size == 4_174
  for unseen in unseen_characters() {
    expect reads_as_blank("{unseen}") and reads_as_blank(" {unseen}\u{3000}{unseen}\n")
    expect not reads_as_blank("{unseen}a") and not reads_as_blank("é {unseen}")
  }
}
