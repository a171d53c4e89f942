// All of one member's deals, as buyer and as seller.
import fields
import server/backend { User }
import ../share/bargain { Bargain, Side }
import ../share/money { Money }
import ../share/status { Status, status_for }
import ./access
import ./account
import ./state { State }

pub data DealRow {
  id: Text,
  listing_id: Text,
  title: Text,
  my_side: Side,
  other_name: Text,
  status: Status,
  price: Money?,
  most_off: Money,
  walk_away_at: Money?,
  changed_at: Moment,
  // Whether the latest thing in it is a message from the other side.
  has_message: Bool,
}

pub DealRow is fields.Fields

// Gives those that need this member first, and then the latest.
export query mine(user: User, db: State) -> List<DealRow> {
  rows(db, user).sorted_by(it => (it.status.is_my_move, it.changed_at)).reversed()
}

export query moves_waiting(user: User?, db: State) -> Int by anyone {
  rows(db, user else return 0).count(it => it.status.is_my_move)
}

fn rows(db: State, user: User) -> List<DealRow> {
  access.deal_ids(db, user).map(id => row(db, user, id))
}

fn row(db: State, user: User, id: Str) -> DealRow {
  deal = access.deal(db, user, id)
  my_side = access.side(user, deal)
  status = status_for(my_side, deal.bargain, db.availability(deal.listing_id))
  terms = deal.bargain.offer.terms
  [latest] = access.latest_events(db, user, id, 1) else panic("a deal's first offer is an event")
  DealRow {
    id,
    listing_id: deal.listing_id,
    title: deal.item.title,
    my_side,
    other_name: account.name_of(db, deal.id_of(my_side.other())),
    status,
    price: current_price(deal.bargain, status),
    most_off: terms.all_deductions().sum(),
    walk_away_at: terms.walk_away_at,
    changed_at: latest.at,
    has_message: latest.act is :said(_) and latest.by != my_side,
  }
}

// The price on offer, or the final one. A deal that ended with no sale has neither.
fn current_price(deal: Bargain, status: Status) -> Money? {
  if deal.stage is :settled(_, :sale(price)) { return price }
  if status.is_over { none } else { deal.offer.terms.price }
}
