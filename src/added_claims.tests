// These scenes send added claims straight to the server, as anyone could.
import calls { Seen }
import test_tabs
import server/scenarios { checkpoint }
import ../share/item { Claim, Item }
import ../share/terms {
  adding, bike_terms, frame, frame_and_lock, largest_terms, lock, PricedClaim, Terms,
}
import ./account { joined }
import ./deal_mail { subjects }
import ./deals { agreed_at, offered_at, Sale }
import ./listings { bicycle }
import ./main { play }
import ./board

with scenarios

fn Sale.counter(self, offered: Terms) { @ann.send(Server.deals.counter(@id, @seen(), offered)) }

pub fn twelve_claims() -> Item {
  Item { ..bicycle(), claims: List.filled_by(12, i => Claim { id: i, text: "Part {i + 1} works" }) }
}

test "twelve listed claims and six added ones need eighteen ticks, and can settle at $0" {
  play(() => {
    (ann, bo) = (joined("ann"), joined("bo"))
    listing_id = ann.send(Server.listings.add(twelve_claims()))
    id = bo.send(Server.deals.offer(listing_id, Seen.of(twelve_claims()), largest_terms()))
    sale = Sale { ann, bo, listing_id, id }
    sale.ann.send(Server.deals.accept(sale.id, sale.seen()))
    for count in [12, 17] {
      expect sale.settle(List.filled(count, false)) fails e
        and e.message == "Say whether each claim held."
    }

    sale.settle(List.filled(18, false))
    expect sale.seen().value.stage is :settled(_, outcome) and outcome == :sale(0)
  })
}

test "adding, removing, rewording or repricing a claim is a counter by itself, and is mailed" {
  play(() => {
    changed = adding(
      each(
        [frame, lock, PricedClaim { text: "The gears shift", deduction: 0 }],
        [frame],
        [frame, PricedClaim { ..lock, text: "The LOCK is included" }],
        [frame, PricedClaim { ..lock, deduction: 15.01 }],
      )
    )
    (sale, since) = (offered_at(frame_and_lock()), checkpoint())
    sale.counter(changed)
    expect sale.seen().value.offer.terms == changed
    expect subjects("bo", since) == ["You have an offer"]
    expect sale.bo.send(Server.board.listing(sale.listing_id)).card.item == bicycle()
  })
}

test "neither side can add or remove a claim after acceptance" {
  play(() => {
    sale = agreed_at(adding([frame]))
    for member in [sale.ann, sale.bo] {
      for changed in [frame_and_lock(), bike_terms()] {
        expect member.send(Server.deals.counter(sale.id, sale.seen(), changed)) fails e
          and e.message == "The terms have been accepted, so they can't change."
      }
    }
  })
}
