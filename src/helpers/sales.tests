// Sets up deals, and moves in them by calling the server directly, as anyone could.
import calls { Edit, Seen }
import server/scenarios { TestClient, wait }
import ../../share/acts { Meeting }
import ../../share/bargain { Bargain, Side }
import ../../share/blanks { NewMessage }
import ../../share/item { Item }
import ../../share/money { Money }
import ../../share/terms { Terms, Ticks }
import ../account { joined }
import ../deal_pages { MyDeal }
import ../deals
import ../history
import ../listings
import ../other_buyers { Report }
import ./samples { bicycle, bike_terms, frame, usual_counter }

// One deal, and a client for each side. The seller is Ann, and the first buyer is Bo.
pub data Sale { seller: TestClient, buyer: TestClient, listing_id: Text, id: Text }

// ## Setting up

pub fn offered_sale() -> Sale { offered_at(bike_terms()) }

pub fn offered_at(offered: Terms, listed: Item = bicycle()) -> Sale {
  (seller, buyer) = (joined("ann"), joined("bo"))
  listing_id = seller.send(Server.listings.add(listed))
  id = buyer.send(Server.deals.offer(listing_id, Seen.of(listed), offered))
  Sale { seller, buyer, listing_id, id }
}

pub fn agreed_sale() -> Sale { agreed_at(bike_terms()) }

pub fn agreed_at(offered: Terms) -> Sale {
  sale = offered_at(offered)
  sale.accept(:seller)
  sale
}

// Ann's bicycle has offers from Bo at $180, Cy at $150 and Di at $170.
pub fn three_offers() -> (Sale, Sale, Sale) {
  a = offered_sale()
  b = rival(a, "cy", Terms { price: 150, deductions: [60, 20, 0], walk_away_at: none })
  c = rival(a, "di", Terms { price: 170, deductions: [50, 30, 10], walk_away_at: 80 })
  (a, b, c)
}

// A new member's offer on the same listing, as that now stands.
pub fn rival(sale: Sale, name: Str, offered: Terms) -> Sale {
  buyer = joined(name)
  listed = buyer.send(Server.deals.item_to_buy(sale.listing_id))
  id = buyer.send(Server.deals.offer(sale.listing_id, Seen.of(listed), offered))
  Sale { ..sale, buyer, id }
}

// Offers `bike_terms` on a listing of the bicycle, and gives the deal's id.
pub fn offer_on(buyer: TestClient, listing_id: Str) -> Text {
  buyer.send(Server.deals.offer(listing_id, Seen.of(bicycle()), bike_terms()))
}

// The same, for a scene that has made its own members and listing.
pub fn sale_between(seller: TestClient, buyer: TestClient, listing_id: Str) -> Sale {
  Sale { seller, buyer, listing_id, id: offer_on(buyer, listing_id) }
}

// ## Reading

pub fn Sale.member(self, side: Side) -> TestClient {
  if side is :buyer { @buyer } else { @seller }
}

pub fn Sale.shown_to(self, side: Side) -> MyDeal { @member(side).send(Server.deal_pages.one(@id)) }

pub fn Sale.bargain(self) -> Bargain { @shown_to(:seller).bargain }

// For a call that's made now and sent later, or by someone else.
pub fn Sale.seen(self) -> Seen<Bargain> { @seen_by(:seller) }

fn Sale.seen_by(self, side: Side) -> Seen<Bargain> { Seen.of(@shown_to(side).bargain) }

// The price on the table in each deal, and how many lines its history has.
pub fn standings(deals: [Sale]) -> List<Text> {
  deals.map(sale => {
    deal = sale.shown_to(:buyer)
    "{deal.bargain.offer.terms.price} in {deal.history.size}"
  })
}

// ## Moves, each on the deal as it now stands

pub fn Sale.counter(self, side: Side, offered: Terms) {
  @member(side).send(Server.deals.counter(@id, @seen_by(side), offered))
}

pub fn Sale.counter_all(self, offered: Terms) -> Report {
  @seller.send(Server.other_buyers.counter_all(@id, @seen(), offered))
}

pub fn Sale.accept(self, side: Side) {
  @member(side).send(Server.deals.accept(@id, @seen_by(side)))
}

pub fn Sale.tick(self, side: Side, held: Ticks) {
  @member(side).send(Server.deals.tick(@id, @seen_by(side), held))
}

pub fn Sale.confirm(self, side: Side) {
  @member(side).send(Server.deals.confirm(@id, @seen_by(side)))
}

pub fn Sale.end(self, side: Side) { @member(side).send(Server.deals.end(@id, @seen_by(side))) }

pub fn Sale.settle(self, held: Ticks) {
  @tick(:buyer, held)
  @confirm(:seller)
}

pub fn Sale.say(self, side: Side, text: NewMessage) {
  @member(side).send(Server.history.say(@id, text))
}

pub fn Sale.plan(self, side: Side, meeting: Meeting) {
  @member(side).send(Server.history.plan(@id, Seen.of(@shown_to(side).meeting), meeting))
}

// Uses up the seller's counters in this deal, and leaves it at $155.
pub fn Sale.use_up_counters(self) {
  for dollars in 56..=155 {
    @counter(:seller, Terms { ..usual_counter(), price: Money.units(dollars * 100) })
  }
}

// The seller's 500 messages, over five days, push all else out of the history that's shown.
pub fn Sale.flood_with_messages(self) {
  for _ in 0..5 {
    for _ in 0..100 { @say(:seller, "Hello?") }
    wait(24h)
  }
}

// ## The listing

pub fn Sale.edit_listing(self, edited: Item) {
  _ = @seller.send(Server.listings.update(@listing_id, Edit.of(bicycle(), edited)))
}

// The seller drops the bell from the listing, and claims the frame in its place.
pub fn Sale.swap_bell_for_frame(self) {
  var edited = bicycle()
  edited.claims[2].text = frame.text
  @edit_listing(edited)
}

pub fn Sale.set_withdrawn(self, is_withdrawn: Bool) {
  @seller.send(Server.listings.set_withdrawn(@listing_id, is_withdrawn))
}
