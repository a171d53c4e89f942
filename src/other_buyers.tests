// These scenes call the server directly, as anyone could.
import tasks
import server/scenarios { checkpoint, wait }
import ../share/item { Claim }
import ./account { signed_in }
import ./deals
import ./helpers/inbox { mail_counts }
import ./helpers/sales { offered_sale, rival, Sale, standings, three_offers }
import ./helpers/samples { adding, bicycle, frame, lock, usual_counter }
import ./main { play }

with scenarios

fn counter_all_from(sale: Sale, sent: Terms) -> List<(Text, Obstacle?)> {
  report = sale.counter_all(sent)
  expect report.terms == sent
  report.deliveries.map(it => (it.buyer_name, it.obstacle))
}

test "every deal on offer gets the counter, and keeps its added claims, whoever's offer it had" {
  play(() => {
    (a, b, c) = three_offers()
    b.counter(:seller, adding([lock]))
    wait(1h)
    (sent, since) = (Terms { ..usual_counter(), added: [frame] }, checkpoint())
    expect counter_all_from(a, sent) == [("cy", none), ("di", none)]
    expect [a, b, c].map(it => it.bargain().offer)
      == [sent, Terms { ..sent, added: [lock] }, usual_counter()].map(it => Offer {
        by: :seller,
        terms: it,
      })

    expect standings([a, b, c]) == ["190.00 in 2", "190.00 in 3", "190.00 in 2"]
    expect mail_counts(since) == [1, 1, 1]
  })
}

test "a buyer who has just heard from the seller isn't mailed again" {
  play(() => {
    (a, b, _) = three_offers()
    since = checkpoint()
    b.counter(:seller, adding([lock]))
    expect counter_all_from(a, usual_counter()) == [("cy", none), ("di", none)]
    expect mail_counts(since) == [1, 1, 1]
  })
}

test "a buyer, a rival and an admin can't counter to all" {
  play(() => {
    (a, b, c) = three_offers()
    call = Server.other_buyers.counter_all(a.id, a.seen(), usual_counter())
    expect a.buyer.send(call) fails e and e.message == "Only the seller can do that."
    for outsider in [copy b.buyer, signed_in("admin")] {
      expect outsider.send(call) fails e and e.kind is :not_found
    }

    expect standings([a, b, c]) == ["180.00 in 1", "150.00 in 1", "170.00 in 1"]
  })
}

type Refusal = out_of_date | repeat | too_few | off_the_board | reserved | used_up

test "if this deal's counter is refused, nobody is sent anything" {
  set_time_limit(2m)
  play(() => {
    (a, b, c) = three_offers()
    var seen = a.seen(), sent = usual_counter()
    match each(Refusal.all) {
      :out_of_date => a.counter(:buyer, adding([lock]))
      :repeat => sent.added = [lock, lock]
      :too_few => sent.deductions = [40, 20]
      :off_the_board => a.set_withdrawn(true)
      :reserved => c.accept(:seller)
      :used_up => {
        a.use_up_counters()
        seen = a.seen()
      }
    }

    wait(1h)
    (before, since) = (standings([a, b, c]), checkpoint())
    expect a.seller.send(Server.other_buyers.counter_all(a.id, seen, sent)) fails _
    expect standings([a, b, c]) == before and mail_counts(since) == [0, 0, 0]
  })
}

test "a deal whose buyer has offered those amounts, whatever they've added, is left as it was" {
  play(() => {
    (a, b, c) = three_offers()
    b.counter(:buyer, adding([lock, frame]))
    before = b.bargain()
    expect counter_all_from(a, adding(each([frame, lock], [frame])))
      == [("cy", :same_terms), ("di", none)]
    expect b.bargain() == before and standings([c]) == ["180.00 in 2"]
  })
}

test "a deal at its daily limit is left as it was, until a place is free" {
  set_time_limit(2m)
  play(() => {
    (a, b, c) = three_offers()
    b.use_up_counters()
    wait(1h)
    (before, since) = (b.bargain(), checkpoint())
    expect counter_all_from(a, usual_counter()) == [("cy", :daily_limit(100)), ("di", none)]
    expect b.bargain() == before and mail_counts(since) == [1, 0, 1]
    wait(23h)
    expect counter_all_from(a, adding([lock])) == [("cy", none), ("di", none)]
    expect standings([a, b, c]) == ["180.00 in 3", "180.00 in 102", "180.00 in 3"]
  })
}

test "deductions don't slide onto other claims in a deal from before or after an edit" {
  play(() => {
    a = offered_sale()
    [brakes, tires, bell] = bicycle().claims else never
    seat = Claim { id: 3, text: "The seat is leather" }
    claims: List<Claim> = each([brakes, tires, seat], [tires, brakes, bell], [brakes, tires])
    a.edit_listing(Item { ..bicycle(), claims })
    offered = Terms { price: 150, deductions: claims.map(_ => 5), walk_away_at: none }
    (b, c) = (rival(a, "cy", offered), rival(a, "di", offered))
    expect counter_all_from(a, usual_counter()) == [("cy", :other_claims), ("di", :other_claims)]
    expect counter_all_from(b, Terms { ..offered, price: 160 })
      == [("bo", :other_claims), ("di", none)]
    expect standings([a, b, c]) == ["190.00 in 2", "160.00 in 2", "160.00 in 2"]
  })
}

test "a higher offer is the reason that's given, even if the deal's claims differ too" {
  play(() => {
    a = offered_sale()
    a.edit_listing(Item { ..bicycle(), claims: bicycle().claims[..2] })
    (price, reason): (Amount, Obstacle) = each((250, :higher_offer(250)), (150, :other_claims))
    b = rival(a, "cy", Terms { price, deductions: [60, 20], walk_away_at: none })
    expect counter_all_from(a, usual_counter()) == [("cy", reason)]
    expect standings([a, b]) == ["190.00 in 2", "{price} in 1"]
  })
}

test "an edit that keeps the claims' words leaves nobody out" {
  play(() => {
    a = offered_sale()
    claims = bicycle().claims.map(it => Claim { ..it, id: it.id + 10 })
    a.edit_listing(Item { ..bicycle(), title: "Bike", asking_price: 210, claims })
    _ = rival(a, "cy", adding([]))
    expect counter_all_from(a, usual_counter()) == [("cy", none)]
  })
}

test "a counter to all that races with a buyer's moves reports what it did" {
  play(() => {
    (a, b, c) = three_offers()
    seen = [a, b, c].map(it => it.seen())
    simulate(only: [], () => {
      replies = tasks.map_index(3, i => match i {
        0 => a.seller.post_call(Server.other_buyers.counter_all(a.id, seen[0], usual_counter()))
        1 => b.buyer.post_call(Server.deals.end(b.id, seen[1]))
        else => c.buyer.post_call(Server.deals.counter(c.id, seen[2], usual_counter()))
      })

      // A buyer's move is out of date if it comes second.
      (is_b_first, is_c_first) = (replies[1].status() < 300, replies[2].status() < 300)
      expect replies[0].contains(b.id) != is_b_first
      expect replies[0].contains("same_terms") == is_c_first
      expect (c.bargain().offer.by is :buyer) == is_c_first
      expect standings([a, b, c])
        == ["190.00 in 2", if is_b_first { "150.00 in 2" } else { "190.00 in 2" }, "190.00 in 2"]
    })
  })
}

test "a raise that races with a counter to all is never replaced" {
  play(() => {
    (a, b, _) = three_offers()
    (seen, raised) = ([a, b].map(it => it.seen()), Terms { ..usual_counter(), price: 250 })
    simulate(only: [], () => {
      replies = tasks.map_index(2, i => match i {
        0 => a.seller.post_call(Server.other_buyers.counter_all(a.id, seen[0], usual_counter()))
        else => b.buyer.post_call(Server.deals.counter(b.id, seen[1], raised))
      })

      is_raised = replies[1].status() < 300
      expect replies[0].contains("higher_offer") == is_raised
      expect standings([b]) == [if is_raised { "250.00 in 2" } else { "190.00 in 2" }]
    })
  })
}

test "a counter to all is saved once, with the same report, even if the server crashes" {
  play(() => {
    (a, b, c) = three_offers()
    same_call = a.seller.with_header("idempotency-key", "k1")
    countering = Server.other_buyers.counter_all(a.id, a.seen(), usual_counter())
    _ = simulate(() => same_call.post_call(countering))
    expect same_call.send(countering).deliveries.map(it => (it.buyer_name, it.obstacle))
      == [("cy", none), ("di", none)]
    expect standings([a, b, c]) == ["190.00 in 2", "190.00 in 2", "190.00 in 2"]
  })
}
