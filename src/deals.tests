// These scenes call the server directly, as anyone could.
import tasks
import server/scenarios { kill, start }
import ../share/bargain { Inspection }
import ./account { joined, signed_in }
import ./deal_pages
import ./helpers/sales { agreed_sale, offer_on, offered_sale, rival }
import ./helpers/samples { bicycle, bike_terms, dearer_terms }
import ./listings
import ./main { play }

with scenarios

fn is_out_of_date(refusal: calls.CallError) -> Bool { refusal.code == "changed_elsewhere" }

test "a deal goes from offer to sale, with a restart in the middle" {
  play(() => {
    sale = agreed_sale()
    kill()
    start([])
    sale.settle([true, false, false])
    expect sale.bargain().stage
      == :settled(Inspection { by: :buyer, held: [true, false, false] }, :sale(145.50))
    expect offer_on(joined("cy"), sale.listing_id) fails e and e.message == "This has been sold."
  })
}

test "nobody offers on their own listing, twice at once, or on claims that they haven't read" {
  play(() => {
    sale = offered_sale()
    expect offer_on(sale.seller, sale.listing_id) fails e and e.kind is :forbidden
    expect offer_on(sale.buyer, sale.listing_id) fails e
      and e.message.contains("already have an offer")

    var reworded = bicycle()
    reworded.claims[0].text = "It has brakes"
    sale.edit_listing(reworded)
    expect offer_on(joined("cy"), sale.listing_id) fails e and is_out_of_date(e)
    expect sale.shown_to(:buyer).item == bicycle()
  })
}

test "a buyer's twentieth deal on a listing is their last, and holds up nobody else" {
  set_time_limit(2m)
  play(() => {
    var sale = offered_sale()
    for _ in 2..=20 {
      sale.end(:seller)
      sale.id = offer_on(sale.buyer, sale.listing_id)
    }

    sale.counter(:seller, dearer_terms())
    sale.accept(:buyer)
    sale.end(:buyer)
    expect offer_on(sale.buyer, sale.listing_id) fails e
      and e.message == "You've had 20 deals on this listing, so you can't start another."
    _ = offer_on(joined("cy"), sale.listing_id)
    _ = offer_on(sale.buyer, sale.seller.send(Server.listings.add(bicycle())))
  })
}

test "an offer that has been replaced can't be accepted" {
  play(() => {
    sale = offered_sale()
    first = sale.seen()
    sale.counter(:buyer, Terms { ..bike_terms(), price: 1 })
    expect sale.seller.send(Server.deals.accept(sale.id, first)) fails e and is_out_of_date(e)
  })
}

test "a confirmation is refused once the ticks have changed, even if they've changed back" {
  play(() => {
    sale = agreed_sale()
    sale.tick(:buyer, [true, true, true])
    confirming = Server.deals.confirm(sale.id, sale.seen())
    for do_brakes_work in [false, true] {
      sale.tick(:buyer, [do_brakes_work, true, true])
      expect sale.seller.send(confirming) fails e and is_out_of_date(e)
    }
  })
}

test "nobody can confirm ticks that they've made up" {
  play(() => {
    sale = agreed_sale()
    sale.tick(:buyer, [false, true, true])
    forged = Bargain {
      ..sale.bargain(),
      stage: :ticked(Inspection { by: :buyer, held: [true, true, true] }),
    }

    expect sale.seller.send(Server.deals.confirm(sale.id, Seen.of(forged))) fails e
      and is_out_of_date(e)
  })
}

test "neither a stranger nor an admin can read a deal or act on it" {
  play(() => {
    sale = offered_sale()
    (id, seen) = (sale.id, sale.seen())
    for outsider in [joined("cy"), signed_in("admin")] {
      expect outsider.send(Server.deal_pages.one(id)) fails e and e.kind is :not_found
      for call in [
        Server.deals.counter(id, seen, dearer_terms()),
        Server.deals.accept(id, seen),
        Server.deals.tick(id, seen, [true, true, true]),
        Server.deals.confirm(id, seen),
        Server.deals.end(id, seen),
      ] {
        expect outsider.send(call) fails e and e.kind is :not_found
      }
    }
  })
}

test "a second offer waits while the item is promised, and can be taken if that falls through" {
  play(() => {
    sale = offered_sale()
    second = rival(sale, "cy", bike_terms())
    accepting = Server.deals.accept(second.id, second.seen())
    sale.accept(:seller)
    expect sale.seller.send(accepting) fails e
      and e.message == "This is promised to another buyer for now."

    if each(true, false) { sale.settle([false, false, true]) } else { sale.end(:buyer) }

    sale.seller.send(accepting)
  })
}

test "of three offers that are accepted at once, just one is" {
  play(() => {
    sale = offered_sale()
    offers = [copy sale, rival(sale, "cy", bike_terms()), rival(sale, "di", bike_terms())]
    seen = sale.seen()
    simulate(only: [], () => {
      replies =
        tasks.map_index(3, i => sale.seller.post_call(Server.deals.accept(offers[i].id, seen)))
      expect replies.count(reply => reply.contains("promised to another buyer")) == 2
      expect offers.count(it => it.bargain().stage is :agreed) == 1
    })
  })
}

test "a confirmation that races with new ticks never settles on the new ones" {
  play(() => {
    sale = agreed_sale()
    sale.tick(:buyer, [true, true, true])
    seen = sale.seen()
    simulate(only: [], () => {
      _ = tasks.map_index(2, i => {
        if i == 0 {
          return sale.seller.post_call(Server.deals.confirm(sale.id, seen))
        }

        sale.buyer.post_call(Server.deals.tick(sale.id, seen, [false, true, true]))
      })

      stage = sale.bargain().stage
      expect stage == :settled(Inspection { by: :buyer, held: [true, true, true] }, :sale(180))
        or stage == :ticked(Inspection { by: :buyer, held: [false, true, true] })
    })
  })
}

test "an acceptance is saved once, even if the server crashes or its disk fails" {
  play(() => {
    sale = offered_sale()
    (same_call, accepting) =
      (sale.seller.with_header("idempotency-key", "k1"), Server.deals.accept(sale.id, sale.seen()))
    _ = simulate(() => same_call.post_call(accepting))
    same_call.send(accepting)
    expect sale.bargain().stage is :agreed and sale.bargain().revision == 2
  })
}
