// A seller's one counter to every buyer whose deal on a listing is still on offer.
import calls { Seen }
import server/backend { Tx, User }
import ../share/bargain { Bargain }
import ../share/item { Item }
import ../share/terms { Terms }
import ./access
import ./account
import ./deals
import ./limits { Allowance }
import ./moves
import ./state { State }

// Why a deal can't take the counter.
pub type Obstacle = other_claims | same_terms | daily_limit(limit: Int)

// What became of the counter in one of the other deals. It was sent if there's no obstacle.
pub data Delivery { key deal_id: Text, buyer_name: Text, obstacle: Obstacle? }

pub data Report { terms: Terms, deliveries: List<Delivery> }

// Counters in this deal, and then in each of the others that can take it. It's all one change, so a
// repeat of the call sends nothing, and gets the same report.
export mutation counter_all(
  user: User,
  edit db: State,
  edit tx: Tx,
  id: Text,
  seen: Seen<Bargain>,
  terms: Terms,
) -> Report {
  deal = access.deal_as_seller(db, user, id)
  deals.counter(user, edit db, edit tx, id, seen, terms)

  var deliveries = List<Delivery>()
  for other_id in db.deals.all_with_key(it => it.on_offer, deal.listing_id).keys() {
    if other_id == id { continue }
    deliveries.push(deliver(user, edit db, edit tx, other_id, deal.item, terms))
  }

  Report { terms, deliveries }
}

// This looks for an obstacle first, since catching a refusal wouldn't undo what came before it.
fn deliver(
  user: User,
  edit db: State,
  edit tx: Tx,
  id: Str,
  typed_for: Item,
  terms: Terms,
) -> Delivery {
  deal = access.deal_as_seller(db, user, id)
  limit = Allowance.counters.limit

  // Deductions go by position, so beside any other claims they'd be for the wrong flaws.
  obstacle: Obstacle? = if deal.item.claims.map(it => it.text)
      != typed_for.claims.map(it => it.text) {
    :other_claims
  } else if moves.is_unchanged(terms, deal.bargain.offer.terms) {
    :same_terms
  } else if limits.counted_lines(db, id, :seller, :counters, tx.now).size >= limit {
    :daily_limit(limit)
  } else {
    none
  }

  if obstacle is none {
    deals.counter(user, edit db, edit tx, id, Seen.of(deal.bargain), terms)
  }

  Delivery { deal_id: id, buyer_name: account.name_of(db, deal.buyer_id), obstacle }
}
