import ../src/helpers/samples { unseen_characters }

test "every default-ignorable character reads as blank, alone or among spaces, but not by a letter" {
  expect unseen_characters().size == 4_174
  for unseen in unseen_characters() {
    expect reads_as_blank("{unseen}") and reads_as_blank(" {unseen}\u{3000}{unseen}\n")
    expect not reads_as_blank("{unseen}a") and not reads_as_blank("é {unseen}")
  }
}
