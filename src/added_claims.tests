// These scenes send added claims straight to the server, as anyone could.
import calls { Seen }
import server/scenarios { checkpoint }
import ../share/bargain { Side }
import ../share/item { ClaimText }
import ../share/terms { AddedClaims, PricedClaim, Terms }
import ./account { joined }
import ./board
import ./deal_lists
import ./deals
import ./helpers/inbox { subjects }
import ./helpers/sales { agreed_at, offered_at, offered_sale }
import ./helpers/samples {
  adding, bicycle, bike_terms, frame, frame_and_lock, largest_terms, lock, twelve_claims,
  usual_counter,
}
import ./main { play }
import ./other_buyers

with scenarios

test "twelve listed claims and six added ones need eighteen ticks, and can settle at $0" {
  play(() => {
    sale = offered_at(largest_terms(), listed: twelve_claims())
    sale.accept(:seller)
    for count in [12, 17] {
      expect sale.settle(List.filled(count, false)) fails e
        and e.message == "Say whether each claim held."
    }

    sale.settle(List.filled(18, false))
    expect sale.bargain().stage is :settled(_, outcome) and outcome == :sale(0)
  })
}

test "adding, removing, rewording or repricing a claim is a counter by itself, and is mailed" {
  play(() => {
    changed = adding(
      each(
        [frame, lock, PricedClaim { text: "The gears shift", deduction: 0 }],
        [frame],
        [frame, PricedClaim { ..lock, text: "The LOCK is included" }],
        [frame, PricedClaim { ..lock, deduction: 15.01 }],
      )
    )
    (sale, since) = (offered_at(frame_and_lock()), checkpoint())
    sale.counter(:seller, changed)
    expect sale.bargain().offer.terms == changed
    expect subjects("bo", since) == ["You have an offer"]
    expect sale.buyer.send(Server.board.listing(sale.listing_id)).card.item == bicycle()
  })
}

test "neither side can add or remove a claim after acceptance" {
  play(() => {
    sale = agreed_at(adding([frame]))
    for side in Side.all {
      for changed in [frame_and_lock(), bike_terms()] {
        expect sale.counter(side, changed) fails e
          and e.message == "The terms have been accepted, so they can't change."
      }
    }
  })
}

// ## Refusals

fn worded(texts: [ClaimText]) -> Terms {
  adding(texts.map(text => PricedClaim { text, deduction: 40 }))
}

test "a first offer or a counter that repeats a claim is refused, and saves and mails nothing" {
  play(() => {
    (sale, cy) = (offered_at(frame_and_lock()), joined("cy"))
    _ = subjects("ann", checkpoint())  // so that the first offer's mail has gone
    (before, since) = (sale.bargain(), checkpoint())
    for (offered, reason) in [
      (worded([" the BRAKES  work "]), "Added claim 1 repeats a listed claim."),
      (worded(["It has a lock", "it has a LOCK"]), "Added claim 2 repeats another added claim."),
      (adding([frame, frame]), "Added claim 2 repeats another added claim."),
      (adding([frame, lock, lock]), "Added claim 3 repeats another added claim."),
    ] {
      expect sale.counter(:seller, offered) fails e and e.message == reason
      expect cy.send(Server.deals.offer(sale.listing_id, Seen.of(bicycle()), offered)) fails e
        and e.message == reason
    }

    expect sale.bargain() == before and cy.send(Server.deal_lists.mine()).is_empty()
    expect subjects("ann", since).is_empty() and subjects("bo", since).is_empty()
  })
}

test "a counter is refused first for a blank claim, then for a repeat, and then as out of date" {
  play(() => {
    sale = offered_sale()
    (id, stale) = (copy sale.id, sale.seen())
    sale.counter(:buyer, Terms { ..bike_terms(), price: 185 })
    bell = PricedClaim { text: "The bell rings", deduction: 5 }
    refusals: List<(AddedClaims, Text)> = [
      ([bell, PricedClaim { ..bell, text: "\u{200e}" }], "Write a claim of up to 120 characters."),
      ([bell], "Added claim 1 repeats a listed claim."),
      ([], "This deal has changed since you saw it, so nothing was saved. Please look again."),
    ]
    for (added, reason) in refusals {
      sent = Terms { ..usual_counter(), added }
      field: Text? = if added.is_empty() { none } else { "added[{added.size - 1}].text" }
      expect sale.seller.send(Server.deals.counter(id, stale, sent)) fails e
        and (e.message, e.field) == (reason, field)
      expect sale.seller.send(Server.other_buyers.counter_all(id, stale, sent)) fails e
        and (e.message, e.field) == (reason, field)
    }
  })
}

test "a look-alike in another script isn't a repeat, and a blank Braille cell isn't blank" {
  play(() => {
    offered = adding([
      PricedClaim { text: "The br\u{430}kes work", deduction: 5 },
      PricedClaim { text: "\u{2800}", deduction: 5 },
    ])
    expect offered_at(offered).bargain().offer.terms == offered
  })
}

test "a seventh claim, a blank one, a long one and one with no deduction are refused" {
  play(() => {
    (sale, cy) = (offered_sale(), joined("cy"))
    one = `{"text":"One","deduction":40.00}`
    seven = List.filled_by(7, i => one.replace("One", "No. {i}")).join(",")
    for (member, call) in [
      (cy, cy.new_call(Server.deals.offer(sale.listing_id, Seen.of(bicycle()), worded(["One"])))),
      (
        sale.seller,
        sale.seller.new_call(Server.deals.counter(sale.id, sale.seen(), worded(["One"]))),
      ),
    ] {
      for (added, reason) in [
        (copy seven, "Add up to 6 claims."),
        (one.replace("One", " "), "Write a claim of up to 120 characters."),
        (one.replace("One", "x".repeat(121)), "Write a claim of up to 120 characters."),
        (Text(`{"text":"One"}`), "deduction: is needed"),
      ] {
        reply = member.post(call.path, call.body.replace(one, added))
        expect reply.status() == 400 and reply.contains(reason)
      }
    }

    expect sale.bargain().revision == 1 and cy.send(Server.deal_lists.mine()).is_empty()
  })
}

test "a new order of the added claims is no change, but is kept if it comes with one" {
  play(() => {
    sale = offered_at(frame_and_lock())
    expect sale.counter(:seller, adding([lock, frame])) fails e
      and e.message.starts_with("Those terms are already on offer.")

    // These swap the deductions, and keep the wordings where they are.
    swapped =
      adding([PricedClaim { ..frame, deduction: 15 }, PricedClaim { ..lock, deduction: 100 }])
    changed = each(swapped, Terms { ..adding([lock, frame]), price: 185 })
    sale.counter(:seller, changed)
    expect sale.bargain().offer.terms == changed
  })
}

test "a repeat goes by the claims that the deal began with, and not by the listing's now" {
  play(() => {
    sale = offered_sale()
    sale.swap_bell_for_frame()
    expect sale.counter(:seller, worded(["The bell rings"])) fails e
      and e.message == "Added claim 1 repeats a listed claim."
    sale.counter(:seller, worded([frame.text]))
    expect sale.shown_to(:buyer).item == bicycle()
  })
}
