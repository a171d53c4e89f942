// The journal here was written in a scene, by the last release that had no added claims. In it, Bo
// has offered `bike_terms` on three of Ann's bicycles. One deal is on offer, one is ticked with
// just the tires failed, and one was sold with every claim held.
import test_tabs { css }
import server/scenarios { kill, start, wait }
import ../share/terms { adding, bike_terms, lock }
import ./account { signed_in }
import ./added_sheets { marks_on }
import ./deal_lists
import ./deal_pages { confirm, figures, tabs_of }
import ./deals { Sale }
import ./main { play }
import ./other_buyers { rival, usual_counter }

const journal: [u8] = embed "../test/data/before_added_claims.journal"

test "deals from before added claims open as they were, and go on" with scenarios, test_tabs {
  play(files: [("data/state.0", journal)], () => {
    // Every scene starts at the same time and uses the same idempotency keys, so the journal's have
    // to expire first.
    wait(72h)
    (ann, bo) = (signed_in("ann"), signed_in("bo"))
    rows = ann.send(Server.deal_lists.mine()).sorted_by(it => it.changed_at)
    [offered, ticked, sold] =
      rows.map(it => Sale { ann, bo, listing_id: it.listing_id, id: it.id }) else never
    for sale in [offered, ticked, sold] { expect sale.seen().value.offer.terms == bike_terms() }
    expect figures(tabs_of(offered).0) == ["$180", "$50", "$30", "$4.50", "$80"]
    expect figures(tabs_of(sold).0) == ["$180", "Held", "Held", "Held", "$0", "$80", "$180"]
    listing = bo.open_tab("/listings/{offered.listing_id}")
    expect listing.is_visible("Every listed claim held at 1 of 1 meeting")

    offered.counter(:seller, adding([lock]))
    tab = ann.open_tab("/deals/{ticked.id}")
    confirm(tab)
    expect tab.is_visible("bo pays you $150")

    kill()
    start([])
    expect marks_on(tabs_of(offered).1) == [lock.text, "New"]
    listing.reload()
    expect listing.is_visible("Every listed claim held at 1 of 2 meetings")
  })
}

test "a deal from an earlier release is counted among the other buyers, and is sent their counter"
    with scenarios {
  play(files: [("data/state.0", journal)], () => {
    wait(72h)
    (ann, bo) = (signed_in("ann"), signed_in("bo"))
    row = ann.send(Server.deal_lists.mine()).min_by(it => it.changed_at) else never
    earlier = Sale { ann, bo, listing_id: row.listing_id, id: row.id }
    later = rival(earlier, "cy", bike_terms())
    expect ann.send(Server.deal_pages.one(later.id)).other_buyer_count == 1
    _ = ann.send(Server.other_buyers.counter_all(later.id, later.seen(), usual_counter()))
    expect earlier.seen().value.offer.terms == usual_counter()
  })
}
