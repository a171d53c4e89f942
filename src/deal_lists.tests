import test_tabs { BrowserTab, css }
import server/scenarios { wait }
import ../share/terms { Terms }
import ./account { joined }
import ./helpers/sales { offer_on, offered_at, offered_sale, sale_between }
import ./helpers/samples { bicycle, frame_and_lock }
import ./listings
import ./main { play }

with scenarios

fn column(tab: BrowserTab, number: Int) -> List<Text> {
  tab.texts(css("tbody tr:has(a) > :nth-child({number})"))
}

fn nav_count(tab: BrowserTab) -> List<Text> { tab.texts(css("nav .count")) }

test "each person's list follows a deal, and counts the moves that wait for them" with test_tabs {
  play(() => {
    (sale, rival) = (offered_sale(), joined("cy"))
    _ = offer_on(rival, sale.listing_id)
    (ann, bo, cy) =
      (sale.seller.open_tab("/deals"), sale.buyer.open_tab("/deals"), rival.open_tab("/deals"))
    expect column(ann, 2) == ["cy (buyer)", "bo (buyer)"] and nav_count(ann) == ["2"]
    expect column(bo, 3) == ["Offer sent"] and nav_count(bo).is_empty()

    sale.accept(:seller)
    wait(1s)
    expect column(ann, 3) == ["Ready to meet", "On hold"] and nav_count(ann).is_empty()

    sale.tick(:buyer, [true, false, true])
    wait(1s)
    expect column(ann, 3) == ["Confirm the ticks", "On hold"] and nav_count(ann) == ["1"]
    expect column(bo, 3) == ["Ticks sent"] and column(bo, 4) == ["$180"]

    sale.confirm(:seller)
    wait(1s)
    expect bo.is_visible("Offers that you make or get will be here.")
    for tab in [bo, cy] { tab.click("Finished (1)") }
    expect column(bo, 3) == ["Bought"] and column(bo, 4) == ["$150"]
    expect column(cy, 3) == ["Sold to someone else"] and column(cy, 4) == ["No sale"]
  })
}

test "a seller compares the offers on one listing, and a buyer doesn't see them" with test_tabs {
  play(() => {
    (sale, cy) = (offered_sale(), joined("cy"))
    _ = offer_on(cy, sale.seller.send(Server.listings.add(bicycle())))
    other = sale_between(sale.seller, cy, sale.listing_id)
    other.counter(:buyer, Terms { price: 195, deductions: [100, 50, 0], walk_away_at: none })
    tab = sale.seller.open_tab("/listings/{sale.listing_id}")
    expect column(tab, 1) == ["cy", "bo"] and column(tab, 3) == ["$195", "$180"]
    expect column(tab, 4) == ["$150", "$84.50"] and column(tab, 5) == ["None", "$80"]
    expect sale.buyer.open_tab("/listings/{sale.listing_id}").count(css("table")) == 0
  })
}

test "an offer's total includes its added claims" with test_tabs {
  play(() => {
    sale = offered_at(frame_and_lock())
    expect column(sale.seller.open_tab("/listings/{sale.listing_id}"), 4) == ["$199.50"]
  })
}

test "a message is flagged for the one who got it, until they answer" with test_tabs {
  play(() => {
    sale = offered_sale()
    sale.say(:buyer, "Is Saturday good?")
    (ann, bo) = (sale.seller.open_tab("/deals"), sale.buyer.open_tab("/deals"))
    expect ann.is_visible("Message") and not bo.is_visible("Message")
    sale.say(:seller, "Yes.")
    wait(1s)
    expect bo.is_visible("Message") and not ann.is_visible("Message")
  })
}
