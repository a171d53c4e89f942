import ../share/item { ClaimText }

fn is_refused(listed_texts: [ClaimText], added_texts: [ClaimText]) -> Bool {
  listed = listed_texts.map(text => Claim { id: 0, text })
  added = added_texts.map(text => PricedClaim { text, deduction: 1 })
  check(listed, added) catch _ { return true }
  false
}

test "case and white space don't make a claim a different one, in any script" {
  (first, second): (ClaimText, ClaimText) = each(
    ("The brakes work", " the BRAKES  work "),
    ("The brakes work", "The\tbrakes\r\nwork\n"),
    ("The brakes work", "\u{3000}The\u{a0}brakes \u{2003}work\u{a0}"),
    ("Тормоза работают", "ТОРМОЗА РАБОТАЮТ"),
    ("Η ΟΔΟΣ", "η οδος"),
    ("Der Fuß hält", "DER FUSS HÄLT"),
    ("The décor is whole", "The de\u{301}cor is whole"),
  )
  expect is_refused(["It rolls", first], [second]) and is_refused([second], ["It rolls", first])
  expect is_refused(["It rolls"], [first, "It stops", second])
}

test "nor do unseen characters, the four letters I or the two apostrophes" {
  (first, second): (ClaimText, ClaimText) = each(
    ("Zil iyi", "ZİL İYİ"),
    ("Işık çalışıyor", "IŞIK ÇALIŞIYOR"),
    ("It's new", "It’s new"),
    ("The brakes work", "The brakes work\u{200b}"),
  )
  expect is_refused([first], [second]) and is_refused([second], [first])
  expect is_refused(["It rolls"], [first, second])
}

test "any other difference does" {
  other: ClaimText = each(
    "The front brakes work",
    "The brakes work.",
    "The brakeswork",
    "The brakes",
    "The brákes work",
  )
  expect not is_refused(["The brakes work"], [other])
  expect not is_refused(["It rolls"], ["The brakes work", other])
}

test "listed claims that repeat each other stop no offer" {
  expect not is_refused(["It rolls", "It rolls"], each([], ["It stops"]))
}
