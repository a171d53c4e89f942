// Each journal here was written in a scene, by an earlier release.
import calls { Edit }
import test_tabs
import server/scenarios { kill, start, wait }
import ../share/item { Item }
import ../share/terms { Terms }
import ./account { signed_in }
import ./deal_lists
import ./helpers/pages { accept_offer, confirm_ticks, figures, marks_on, tab_of, tabs_of }
import ./helpers/sales { rival, Sale }
import ./helpers/samples { adding, bike_terms, lock, usual_counter }
import ./listings
import ./main { play_with_files }

// Starts the server on a journal, and gives the scene Ann's deals with Bo, least recent first.
fn play_journal(journal: [u8], scene: fn([Sale])) {
  play_with_files([("data/state.0", journal)], () => {
    // Every scene starts at the same time and uses the same idempotency keys, so the journal's have
    // to expire first.
    wait(72h)
    (seller, buyer) = (signed_in("ann"), signed_in("bo"))
    rows = seller.send(Server.deal_lists.mine()).sorted_by(it => it.changed_at)
    scene(rows.map(it => Sale { seller, buyer, listing_id: it.listing_id, id: it.id }))
  })
}

// From before added claims. Bo has offered `bike_terms` on three of Ann's bicycles. One deal is on
// offer, one is ticked with just the tires failed, and one was sold with every claim held.
const before_added_claims: [u8] = embed "../test/data/before_added_claims.journal"

test "deals from before added claims open as they were, and go on" with scenarios, test_tabs {
  play_journal(before_added_claims, sales => {
    [offered, ticked, sold] = sales else never
    for sale in [offered, ticked, sold] { expect sale.bargain().offer.terms == bike_terms() }
    expect figures(tabs_of(offered).0) == ["$180", "$50", "$30", "$4.50", "$80"]
    expect figures(tabs_of(sold).0) == ["$180", "Held", "Held", "Held", "$0", "$80", "$180"]
    listing = offered.buyer.open_tab("/listings/{offered.listing_id}")
    expect listing.is_visible("Every listed claim held at 1 of 1 meeting")

    offered.counter(:seller, adding([lock]))
    tab = tab_of(ticked, :seller)
    confirm_ticks(tab)
    expect tab.is_visible("bo pays you $150")

    kill()
    start([])
    expect marks_on(tabs_of(offered).1) == [lock.text, "New"]
    listing.reload()
    expect listing.is_visible("Every listed claim held at 1 of 2 meetings")
  })
}

test "a deal from an earlier release is counted among the other buyers, and is sent their counter"
    with scenarios {
  play_journal(before_added_claims, sales => {
    earlier = sales[0]
    later = rival(earlier, "cy", bike_terms())
    expect later.shown_to(:seller).other_buyer_count == 1
    _ = later.counter_all(usual_counter())
    expect earlier.bargain().offer.terms == usual_counter()
  })
}

// From before unseen text was refused. Bo's name is just U+200E. He has offered `bike_terms`,
// adding a claim of just U+200E at $50, and "The brakes work" with a U+200B at $10. In a later
// deal, which is accepted at $20, the title, the area, the $5 claim, a message and the place are
// all unseen.
const before_unseen_text: [u8] = embed "../test/data/before_unseen_text.journal"

test "deals that have unseen or repeated text open, and can be finished" with scenarios, test_tabs {
  play_journal(before_unseen_text, sales => {
    [offered, agreed] = sales else never
    (ann, bo) = tabs_of(offered)
    for tab in [ann, bo] {
      expect figures(tab) == ["$180", "$50", "$30", "$4.50", "$50", "$10", "$80"]
    }

    accept_offer(ann)
    offered.settle([true, true, true, true, false])
    wait(1s)
    expect bo.is_visible("You pay ann $170")

    agreed.settle([false])
    expect tabs_of(agreed).1.is_visible("You pay ann $15")
  })
}

test "such added claims don't stop a counter to all, and are kept" with scenarios {
  play_journal(before_unseen_text, sales => {
    [offered, _] = sales else never
    (added, later) = (offered.bargain().offer.terms.added, rival(offered, "cy", bike_terms()))
    _ = later.counter_all(usual_counter())
    expect offered.bargain().offer.terms == Terms { ..usual_counter(), added }
  })
}

test "a counter that's typed in such a deal is refused until its added claims are mended"
    with scenarios {
  play_journal(before_unseen_text, sales => {
    offered = sales[0]
    [blank, repeat] = offered.bargain().offer.terms.added else never
    expect blank.text == "\u{200e}" and repeat.text == "The brakes work\u{200b}"
    expect offered.counter(:seller, Terms { ..usual_counter(), added: [blank, repeat] }) fails e
      and e.message == "Write a claim of up to 120 characters."
    expect offered.counter(:seller, Terms { ..usual_counter(), added: [repeat] }) fails e
      and e.message == "Added claim 1 repeats a listed claim."
    offered.counter(:seller, usual_counter())
    expect offered.bargain().offer.terms == usual_counter()
  })
}

test "a listing whose title is unseen refuses an edit of just its price" with scenarios {
  play_journal(before_unseen_text, sales => {
    agreed = sales[1]
    agreed.end(:buyer)
    listed = agreed.seller.send(Server.listings.own_item(agreed.listing_id))
    expect listed.title == "\u{200e}"
    repriced = Edit.of(listed, Item { ..listed, asking_price: 1 })
    expect agreed.seller.send(Server.listings.update(agreed.listing_id, repriced)) fails e
      and e.message == "Say what it is, in up to 80 characters."
  })
}

test "a listing that has unseen text can still be withdrawn, taken down and offered on"
    with scenarios {
  play_journal(before_unseen_text, sales => {
    [_, agreed] = sales else never
    agreed.end(:buyer)
    for is_hidden in [true, false] {
      agreed.set_withdrawn(is_hidden)
      signed_in("admin").send(Server.listings.set_taken_down(agreed.listing_id, is_hidden))
    }

    offered = Terms { price: 10, deductions: [1], walk_away_at: none }
    expect rival(agreed, "cy", offered).bargain().offer.terms == offered
  })
}
