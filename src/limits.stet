// How much one member may send in any 24 hours. It's counted from what's saved, so a refusal uses
// up nothing and a restart frees nothing.
import calls
import server/private_rows
import ../share/bargain { Side }
import ./state { Event, State }

const window = 24h

pub const max_listings = 50

// What each side has in each deal.
pub table Allowance | limit: Int | label: Str {
  plans             | 10         | "plans to meet"
  messages          | 100        | "messages"
  counters          | 100        | "counters"
  ticks             | 100        | "sets of ticks"
}

// Gives none for a line that no limit may stop.
pub fn allowance_for(line: Event) -> Allowance? {
  match line.act {
    :planned(_) => :plans
    :said(_) => :messages
    :moved(:offer(_)) if line.number > 0 => :counters
    :moved(:tick(_)) => :ticks
    :moved(:offer(_) | :accept | :confirm | :end) => none
  }
}

// The ids of the listings that count toward a member's limit, whatever has become of them.
pub fn counted_listings(db: State, member_id: Str, now: Moment) -> List<Text> {
  claim every id in result { is_counted_listing(db, id, member_id, now) }
  claim every id: Text {
    if is_counted_listing(db, id, member_id, now) { result.has(id) }
  }

  db.listings.all_by(it => it.added).under(member_id).after((member_id, now - window)).keys()
}

spec fn is_counted_listing(db: State, id: Str, member_id: Str, now: Moment) -> Bool {
  db.listings.row(id) is some(listing)
    and listing.seller_id == member_id
    and listing.listed_at > now - 24h
}

pub fn check_allowance(db: State, id: Str, line: Event) {
  allowance = allowance_for(line) else return
  if counted_lines(db, id, line.by, allowance, line.at).size >= allowance.limit {
    fail calls.invalid(
      "You can send up to {allowance.limit} {allowance.label} in one deal in any 24 hours."
    )
  }
}

// The keys of the lines that count toward one of a side's allowances in a deal.
pub fn counted_lines(
  db: State,
  id: Str,
  side: Side,
  allowance: Allowance,
  now: Moment,
) -> List<(Text, Int)> {
  // Nothing that the other side sends uses it up, nor anything of another kind or in another deal.
  claim every key in result {
    key.0 == id
      and db.events.row(key) is some(stored)
      and stored.read(private_rows.read_as(stored.owner)) is some(line)
      and line.by == side
      and allowance_for(line) == allowance
  }

  (is_buyer, kind) = (side is :buyer, Int(allowance))
  keys = db.events
    .all_by(it => it.sent)
    .under((id, is_buyer, kind))
    .after((id, is_buyer, kind, now - window))
    .keys()
  prove every key in keys {
    db.events.row(key) is some(stored)
      and stored.read(private_rows.read_as(stored.owner)) is some(line)
      and (line.by is :buyer) == is_buyer
      and allowance_for(line) is some(found)
      and Int(found) == kind
  }

  keys
}
