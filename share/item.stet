// What a seller says about the thing that they're selling. A form shows the message that follows
// each `where`.
import ./money { Amount }

pub const max_claims = 12
pub const max_photos = 6

pub table Category | label: Str {
  bikes            | "Bikes"
  electronics      | "Electronics"
  furniture        | "Furniture"
  appliances       | "Appliances"
  music            | "Music"
  outdoors         | "Outdoors"
  tools            | "Tools"
  other            | "Other"
}

pub type Title = Text
  where not it.is_blank() and it.char_count() <= 80, "Say what it is, in up to 80 characters."

pub type Area = Text
  where not it.is_blank() and it.char_count() <= 60, "Name an area, in up to 60 characters."

pub type Description = Text where it.char_count() <= 2_000, "Keep this to 2,000 characters."

pub type ClaimText = Text
  where not it.is_blank() and it.char_count() <= 120, "Write a claim of up to 120 characters."

// The id only tells the page's rows apart.
pub data Claim { key id: Int, text: ClaimText }

pub type Claims = List<Claim> where 1 <= it.size <= max_claims, "Make from 1 to 12 claims."

pub fn has_distinct_ids(claims: [Claim]) -> Bool {
  for i, later in claims {
    if claims[..i].any(earlier => earlier.id == later.id) { return false }
  }

  true
}

pub data Item {
  title: Title,
  category: Category,
  asking_price: Amount,
  area: Area,
  description: Description,
  claims: Claims,
}

pub table Availability | label: Str {
  for_sale             | "For sale"
  reserved             | "Reserved"
  sold                 | "Sold"
  withdrawn            | "Withdrawn"
  taken_down           | "Taken down by staff"
}
