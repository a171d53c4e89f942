// A seller's one counter to every buyer whose deal on a listing is still on offer.
import calls { CallError, Seen }
import server/backend { Tx, User }
import ../share/bargain { Bargain, Offer }
import ../share/item { Item }
import ../share/money { Amount }
import ../share/terms { Terms }
import ./access
import ./account
import ./deals
import ./history
import ./limits { Allowance }
import ./moves
import ./state { Deal, Event, State }

// Why a deal can't take the counter.
pub type Obstacle =
  | higher_offer(price: Amount)
  | other_claims
  | same_terms
  | daily_limit(limit: Int)

// What became of the counter in one of the other deals. It was sent if there's no obstacle.
pub data Delivery { key deal_id: Text, buyer_name: Text, obstacle: Obstacle? }

pub data Report { terms: Terms, deliveries: List<Delivery> }

// Counters in this deal, and then in each of the others that can take it. It's all one change, so a
// repeat of the call sends nothing, and gets the same report.
export mutation counter_all(
  user: User,
  edit db: State,
  edit tx: Tx,
  id: Text,
  seen: Seen<Bargain>,
  terms: Terms,
) -> Report {
  claim if succeeds {
    (old db).deal(id)?.seller_id == user.id
      and deals.may_counter(old db, user, old tx.now, id, seen, terms)
  }

  claim if succeeds {
    result.terms == terms and is_true_report(result.deliveries, old db, user, old tx.now, id, terms)
  }

  // This deal and those that are reported as sent it get one counter each, and no other is touched.
  claim if succeeds {
    is_carried_out(result.deliveries, old db, db, old tx.now, id, terms)
  }

  // No other deal gains, loses or changes an added claim, so no buyer reads another's.
  claim if succeeds {
    every other: Text {
      other == id
        or db.deal(other)?.bargain.offer.terms.added
          == (old db).deal(other)?.bargain.offer.terms.added
    }
  }

  // The seller never loses a better price than the one that she typed.
  claim if succeeds {
    every other: Text {
      if other != id
          and (old db).deal(other)?.bargain.offer is some(theirs)
          and theirs.by is :buyer
          and theirs.terms.price > terms.price {
        is_untouched(old db, db, other)
      }
    }
  }

  // Nothing reaches another listing.
  claim if succeeds {
    every other: Text {
      is_untouched(old db, db, other)
        or (old db).deal(other)?.listing_id == (old db).deal(id)?.listing_id
    }
  }

  // An outsider learns nothing from the refusal.
  claim if access.find_deal(old db, user, id) is none {
    fails CallError(sent) and identical(sent, calls.not_found("That isn't one of your deals."))
  }

  deal = access.deal_as_seller(db, user, id)
  deliveries = decide_deliveries(db, user, tx.now, id, deal, terms)
  deals.check_added(deal.item, terms)
  send(user, edit db, edit tx, id, seen, terms)

  // The other deals' own added claims aren't checked again, so one that was saved under looser
  // rules can't stop the counter.
  for done, delivery in deliveries {
    invariant is_carried_out(deliveries[..done], old db, db, old tx.now, id, terms)

    if delivery.obstacle is not none { continue }
    theirs = access.deal(db, user, delivery.deal_id).bargain
    send(user, edit db, edit tx, delivery.deal_id, Seen.of(theirs), terms_for(theirs, terms))
    prove was_passed_on(old db, db, old tx.now, delivery.deal_id, terms)
  }

  Report { terms, deliveries }
}

// Added claims belong to their deal alone, so another deal gets the amounts and keeps its own.
fn terms_for(other: Bargain, typed: Terms) -> Terms {
  Terms { ..typed, added: other.offer.terms.added }
}

// Saves the seller's counter in one deal. Its claims are those that a loop over several deals
// needs.
fn send(user: User, edit db: State, edit tx: Tx, id: Text, seen: Seen<Bargain>, terms: Terms) {
  claim if succeeds and (old db).deal(id) is some(deal) and deals.may_add(deal.item, terms) {
    deals.may_counter(old db, user, old tx.now, id, seen, terms)
  }

  claim if succeeds {
    identical(db, State { ..old db, deals: db.deals, events: db.events })
  }

  claim if succeeds and (old db).deal(id)?.seller_id == user.id {
    was_countered(old db, db, old tx.now, id, terms)
  }

  claim if succeeds {
    every other: Text { other == id or is_untouched(old db, db, other) }
  }

  deals.make_move(user, edit db, edit tx, id, seen, :offer(terms))
}

// Works out what will become of the counter in each other deal, before anything is saved.
fn decide_deliveries(
  db: State,
  user: User,
  now: Moment,
  id: Str,
  deal: Deal,
  terms: Terms,
) -> List<Delivery> {
  proved require identical(db.deal(id), some(deal))
  claim is_true_report(result, db, user, now, id, terms)

  on_offer = db.deals.all_with_key(it => it.on_offer, deal.listing_id).keys()
  prove every other: Text {
    if is_other_offer(db, id, other) { on_offer.has(other) }
  }

  prove every other in on_offer {
    other == id or db.deal(other) is none or is_other_offer(db, id, other)
  }

  prove on_offer.all_distinct(it => it)

  var deliveries = List<Delivery>()
  for done, other in on_offer {
    invariant deliveries.all_distinct(it => it.deal_id)
    invariant every i in 0..done {
      on_offer[i] == id or any it in deliveries { it.deal_id == on_offer[i] }
    }

    invariant every it in deliveries { on_offer[..done].has(it.deal_id) }
    invariant every it in deliveries {
      is_other_offer(db, id, it.deal_id)
        and is_true_of_its_deal(it, db, user, now, deal.item, terms)
    }

    if other != id {
      deliveries.push(delivery_to(db, user, now, other, deal.item, terms))
    }
  }

  deliveries
}

fn delivery_to(
  db: State,
  user: User,
  now: Moment,
  id: Str,
  typed_for: Item,
  terms: Terms,
) -> Delivery {
  claim result.deal_id == id and is_true_of_its_deal(result, db, user, now, typed_for, terms)

  deal = access.deal_as_seller(db, user, id) catch _ { panic("a listing's deals have one seller") }
  (theirs, limit) = (deal.bargain.offer, Allowance.counters.limit)

  // Deductions go by position, so beside any other claims they'd be for the wrong flaws.
  has_same_claims = deal.item.claims.map(it => it.text) == typed_for.claims.map(it => it.text)
  obstacle: Obstacle? = if theirs.by is :buyer and theirs.terms.price > terms.price {
    :higher_offer(theirs.terms.price)
  } else if not has_same_claims {
    :other_claims
  } else if moves.is_unchanged(terms_for(deal.bargain, terms), theirs.terms) {
    :same_terms
  } else if limits.counted_lines(db, id, :seller, :counters, now).size >= limit {
    :daily_limit(limit)
  } else {
    none
  }

  Delivery { deal_id: id, buyer_name: account.name_of(db, deal.buyer_id), obstacle }
}

// Whether these name each of the listing's other deals on offer once, and say what's so of each.
spec fn is_true_report(
  deliveries: [Delivery],
  db: State,
  user: User,
  now: Moment,
  id: Str,
  terms: Terms,
) -> Bool {
  db.deal(id) is some(deal)
    and deliveries.all_distinct(it => it.deal_id)
    and (every other: Text {
      if is_other_offer(db, id, other) {
        any it in deliveries { it.deal_id == other }
      }
    })
    and every it in deliveries {
      is_other_offer(db, id, it.deal_id)
        and is_true_of_its_deal(it, db, user, now, deal.item, terms)
    }
}

spec fn is_other_offer(db: State, id: Str, other_id: Str) -> Bool {
  other_id != id
    and db.deal(other_id) is some(other)
    and other.listing_id == db.deal(id)?.listing_id
    and other.bargain.stage is :offered
}

// Whether the buyer's name, and the obstacle or the lack of one, are right for that deal.
spec fn is_true_of_its_deal(
  told: Delivery,
  db: State,
  user: User,
  now: Moment,
  typed_for: Item,
  terms: Terms,
) -> Bool {
  deal = db.deal(told.deal_id) else return false
  (theirs, typed) = (deal.item.claims, typed_for.claims)
  has_same_claims = theirs.size == typed.size
    and every i in 0..typed.size { theirs[i].text == typed[i].text }
  on_table = deal.bargain.offer.terms
  has_those_terms = on_table.price == terms.price
    and on_table.deductions == terms.deductions
    and on_table.walk_away_at == terms.walk_away_at
  is_higher = deal.bargain.offer.by is :buyer and on_table.price > terms.price
  is_at_limit = history.used(db, user, now, told.deal_id, :counters) >= 100
  deal.seller_id == user.id
    and told.buyer_name == account.name_of(db, deal.buyer_id)
    and (told.obstacle is some(:higher_offer(_))) == is_higher
    and match told.obstacle {
      none => has_same_claims and not has_those_terms and not is_at_limit
      some(:higher_offer(price)) => price == on_table.price
      some(:other_claims) => not has_same_claims
      some(:same_terms) => has_same_claims and has_those_terms
      some(:daily_limit(limit)) => is_at_limit and limit == 100
    }
}

spec fn is_carried_out(
  deliveries: [Delivery],
  before: State,
  after: State,
  now: Moment,
  id: Str,
  terms: Terms,
) -> Bool {
  every other: Text {
    if other == id {
      was_countered(before, after, now, id, terms)
    } else if any it in deliveries { it.deal_id == other and it.obstacle is none } {
      was_passed_on(before, after, now, other, terms)
    } else {
      is_untouched(before, after, other)
    }
  }
}

spec fn was_passed_on(before: State, after: State, now: Moment, id: Str, terms: Terms) -> Bool {
  before.deal(id)?.bargain.offer.terms.added is some(added)
    and was_countered(before, after, now, id, Terms { ..terms, added })
}

// Whether all that has happened in this deal is one move and its line: the seller's offer of these
// terms.
spec fn was_countered(before: State, after: State, now: Moment, id: Str, terms: Terms) -> Bool {
  earlier = before.deal(id) else return false
  later = after.deal(id) else return false
  number = before.events.count_in(:under(id))
  identical(later, Deal { ..earlier, bargain: later.bargain })
    and later.bargain.revision == earlier.bargain.revision + 1
    and later.bargain.stage is :offered
    and identical(later.bargain.offer, Offer { by: :seller, terms })
    and before.events.row((id, number)) is none
    and after.event(id, number) is some(line)
    and identical(line, Event { number, by: :seller, at: now, act: :moved(:offer(terms)) })
    and every other: Int {
      other == number or identical(after.events.row((id, other)), before.events.row((id, other)))
    }
}

spec fn is_untouched(before: State, after: State, id: Str) -> Bool {
  identical(after.deals.row(id), before.deals.row(id))
    and after.events.count_in(:under(id)) == before.events.count_in(:under(id))
    and every number: Int {
      identical(after.events.row((id, number)), before.events.row((id, number)))
    }
}
