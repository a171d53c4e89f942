// The listings, terms and other values that tests share.
import calls
import codec
import unicode
import ../../share/acts { Move }
import ../../share/bargain { Bargain, Offer, Side }
import ../../share/item { Claim, Item }
import ../../share/money { Amount }
import ../../share/terms { AddedClaims, PricedClaim, Terms }
import ../moves

// ## Listings

pub fn bicycle() -> Item {
  Item {
    title: "Blue bicycle",
    category: :bikes,
    asking_price: 200,
    area: "Riverside",
    description: "Kept indoors.",
    claims: [
      Claim { id: 1, text: "The brakes work" },
      Claim { id: 2, text: "The tires are new" },
      Claim { id: 3, text: "The bell rings" },
    ],
  }
}

pub fn twelve_claims() -> Item {
  Item { ..bicycle(), claims: List.filled_by(12, i => Claim { id: i, text: "Part {i + 1} works" }) }
}

// A GIF of one pixel, with a comment that says where it was taken.
pub fn tiny_picture() -> List<u8> {
  pixel = codec.from_hex(
    "47494638396101000100800000ff0000ffffff2c00000000010001000002024401" + "0021fe0c"
  ) else never
  concat([pixel, "12 Elm Close", [0, ';']])
}

pub fn upload(bytes: [u8]) -> calls.Upload<2_000_000> {
  calls.Upload { client_file_name: "a.gif", client_content_type: "image/gif", bytes }
}

// ## Terms

// The brakes take off $50, the tires $30 and the bell $4.50.
pub fn bike_terms() -> Terms {
  Terms { price: 180, deductions: [50, 30, 4.50], walk_away_at: 80 }
}

pub fn dearer_terms() -> Terms { Terms { ..bike_terms(), price: 195 } }

pub fn usual_counter() -> Terms {
  Terms { price: 190, deductions: [40, 20, 0], walk_away_at: 60 }
}

pub const frame = PricedClaim { text: "The frame has no cracks", deduction: 100 }
pub const lock = PricedClaim { text: "The lock is included", deduction: 15 }

pub fn adding(added: AddedClaims) -> Terms { Terms { ..bike_terms(), added } }

pub fn frame_and_lock() -> Terms { adding([frame, lock]) }

// Six added claims of 120 characters, and every amount at $1,000,000, for a listing with 12 claims.
pub fn largest_terms() -> Terms {
  Terms {
    price: 1_000_000,
    deductions: List.filled(12, Amount(1_000_000)),
    walk_away_at: none,
    added: List.filled_by(6, i => PricedClaim {
      text: "{i}{"é".repeat(119)}",
      deduction: 1_000_000,
    }),
  }
}

// Plays some moves, starting from the buyer's offer of `bike_terms`.
pub fn played(steps: [(Side, Move)]) -> Bargain {
  var current = Bargain { offer: Offer { by: :buyer, terms: bike_terms() } }
  for (side, move) in steps { current = moves.apply(current, side, move) }
  current
}

// ## Text

pub fn unseen_characters() -> List<Char> {
  ranges = unicode.property_ranges("Default_Ignorable_Code_Point") else never
  var found = List<Char>()
  for i in 0..ranges.size by 2 {
    for code in ranges[i]..=ranges[i + 1] { found.push(Char.of(u32(code)) else never) }
  }

  found
}
