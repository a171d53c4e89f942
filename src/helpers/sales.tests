// Sets up deals and moves in them by calling the server directly, as anyone could.
import calls { Edit, Seen }
import server/scenarios { TestClient }
import ../../share/acts { Meeting }
import ../../share/bargain { Bargain, Side }
import ../../share/item { Item }
import ../../share/money { Money }
import ../../share/terms { Terms, Ticks }
import ../account { joined }
import ../deal_pages
import ../deals
import ./samples { bicycle, bike_terms, frame, usual_counter }
import ../history
import ../listings

// Ann is selling a bicycle, and Bo is buying it.
pub data Sale { ann: TestClient, bo: TestClient, listing_id: Text, id: Text }

pub fn offered_sale() -> Sale { offered_at(bike_terms()) }

pub fn offered_at(offered: Terms) -> Sale {
  (ann, bo) = (joined("ann"), joined("bo"))
  listing_id = ann.send(Server.listings.add(bicycle()))
  id = bo.send(Server.deals.offer(listing_id, Seen.of(bicycle()), offered))
  Sale { ann, bo, listing_id, id }
}

pub fn agreed_sale() -> Sale { agreed_at(bike_terms()) }

pub fn agreed_at(offered: Terms) -> Sale {
  sale = offered_at(offered)
  sale.ann.send(Server.deals.accept(sale.id, sale.seen()))
  sale
}

// Ann's bicycle has offers from Bo at $180, Cy at $150 and Di at $170.
pub fn three_offers() -> (Sale, Sale, Sale) {
  a = offered_sale()
  b = rival(a, "cy", Terms { price: 150, deductions: [60, 20, 0], walk_away_at: none })
  c = rival(a, "di", Terms { price: 170, deductions: [50, 30, 10], walk_away_at: 80 })
  (a, b, c)
}

// A new member's offer on the same listing, as that now stands.
pub fn rival(sale: Sale, name: Str, offered: Terms) -> Sale {
  buyer = joined(name)
  listed = buyer.send(Server.deals.item_to_buy(sale.listing_id))
  Sale {
    ..sale,
    bo: buyer,
    id: buyer.send(Server.deals.offer(sale.listing_id, Seen.of(listed), offered)),
  }
}

pub fn offer_on(buyer: TestClient, listing_id: Str) -> Text {
  buyer.send(Server.deals.offer(listing_id, Seen.of(bicycle()), bike_terms()))
}

pub fn seen_by(member: TestClient, id: Str) -> Seen<Bargain> {
  Seen.of(member.send(Server.deal_pages.one(id)).bargain)
}

pub fn Sale.seen(self) -> Seen<Bargain> { seen_by(@ann, @id) }

pub fn Sale.member(self, side: Side) -> TestClient {
  if side is :buyer { @bo } else { @ann }
}

// The price on the table in each deal, and how many lines its history has.
pub fn standings(sales: [Sale]) -> List<Text> {
  sales.map(sale => {
    deal = sale.bo.send(Server.deal_pages.one(sale.id))
    "{deal.bargain.offer.terms.price} in {deal.history.size}"
  })
}

pub fn Sale.counter(self, side: Side, offered: Terms) {
  @member(side).send(Server.deals.counter(@id, @seen(), offered))
}

pub fn Sale.settle(self, held: Ticks) {
  @bo.send(Server.deals.tick(@id, @seen(), held))
  @ann.send(Server.deals.confirm(@id, @seen()))
}

pub fn send_plan(member: TestClient, id: Str, meeting: Meeting) {
  seen = Seen.of(member.send(Server.deal_pages.one(id)).meeting)
  member.send(Server.history.plan(id, seen, meeting))
}

// Uses up the seller's counters in this deal, and leaves it at $155.
pub fn use_up_counters(sale: Sale) {
  for dollars in 56..=155 {
    sale.counter(:seller, Terms { ..usual_counter(), price: Money.units(dollars * 100) })
  }
}

pub fn edit_listing(sale: Sale, edited: Item) {
  _ = sale.ann.send(Server.listings.update(sale.listing_id, Edit.of(bicycle(), edited)))
}

// The seller drops the bell from the listing, and claims the frame in its place.
pub fn swap_bell_for_frame(sale: Sale) {
  var edited = bicycle()
  edited.claims[2].text = frame.text
  _ = sale.ann.send(Server.listings.update(sale.listing_id, Edit.of(bicycle(), edited)))
}
