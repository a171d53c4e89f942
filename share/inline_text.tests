expect inlined("Bike\r\nPay\u{2028}here") == "Bike  Pay here"
expect inlined("\u{202a}Ann\u{202c}\u{2069}\u{202e}") == "Ann"

test "names in any script are left alone, with their joiners" {
  name = each("Zoë O'Neil", "李明", "שרה", "علی\u{200c}رضا", "👩\u{200d}🔧")
  expect inlined(name) == name
}

test "any text can be inlined, and once is enough" (text: Text) {
  expect inlined(inlined(text)) == inlined(text)
}
