import ../share/item { ClaimText }
import ./helpers/samples { unseen_characters }

fn is_refused(listed_texts: [ClaimText], added_texts: [ClaimText]) -> Bool {
  listed = listed_texts.map(text => Claim { id: 0, text })
  added = added_texts.map(text => PricedClaim { text, deduction: 1 })
  check(listed, added) catch _ { return true }
  false
}

test "case and white space don't make a claim a different one, in any script" {
  (first, second): (ClaimText, ClaimText) = each(
    ("The brakes work", " the BRAKES  work "),
    ("The brakes work", "The\tbrakes\r\nwork\n"),
    ("The brakes work", "\u{3000}The\u{a0}brakes \u{2003}work\u{a0}"),
    ("Тормоза работают", "ТОРМОЗА РАБОТАЮТ"),
    ("Η ΟΔΟΣ", "η οδος"),
    ("Der Fuß hält", "DER FUSS HÄLT"),
    ("The décor is whole", "The de\u{301}cor is whole"),
  )
  expect is_refused(["It rolls", first], [second]) and is_refused([second], ["It rolls", first])
  expect is_refused(["It rolls"], [first, "It stops", second])
}

test "nor do unseen characters, the four letters I or the two apostrophes" {
  (first, second): (ClaimText, ClaimText) = each(
    ("Zil iyi", "ZİL İYİ"),
    ("Işık çalışıyor", "IŞIK ÇALIŞIYOR"),
    ("It's new", "It’s new"),
    ("The brakes work", "The brakes work\u{200b}"),
  )
  expect is_refused([first], [second]) and is_refused([second], [first])
  expect is_refused(["It rolls"], [first, second])
}

// Each row has ways to type what counts as one letter or mark.
const spellings: List<List<Text>> = [
  ["i", "I", "İ", "ı", "I\u{307}", "i\u{307}"],
  ["í", "Í", "i\u{301}", "ı\u{301}", "İ\u{301}"],
  ["ị", "Ị", "İ\u{323}"],
  ["'", "’"],
  ["‘"],
  ["l", "L"],
  ["z", "Z"],
  ["ż", "Ż", "z\u{307}"],
]

const ignorables = unseen_characters()

type Row = Int where 0 <= it < 8

// One letter of a wording, how it's typed, and an unseen character that follows it or is inside it.
data Stroke { row: Row, spelling: u8, unseen: u16? }

type Strokes = List<Stroke> where 1 <= it.size <= 12

fn typed(strokes: [Stroke]) -> ClaimText {
  var wording = ""
  for stroke in strokes {
    ways = spellings[stroke.row]
    for character in ways[Int(stroke.spelling) % ways.size].chars {
      wording.push_char(character)
      if stroke.unseen is some(i) { wording.push_char(ignorables[Int(i) % ignorables.size]) }
    }
  }

  ClaimText.of(wording) else never
}

test "a wording is a repeat just if it has the same letters, however they're typed" (
  strokes: Strokes,
  last: Stroke,
) {
  plain = strokes.map(it => Stroke { row: it.row, spelling: 0, unseen: none })
  for row in 0..8 {
    listed = typed(plain + [Stroke { row, spelling: 0, unseen: none }])
    expect is_refused([listed], [typed(strokes + [last])]) == (row == last.row)
  }
}

test "any other difference does" {
  other: ClaimText = each(
    "The front brakes work",
    "The brakes work.",
    "The brakeswork",
    "The brakes",
    "The brákes work",
  )
  expect not is_refused(["The brakes work"], [other])
  expect not is_refused(["It rolls"], ["The brakes work", other])
}

test "listed claims that repeat each other stop no offer" {
  expect not is_refused(["It rolls", "It rolls"], each([], ["It stops"]))
}
