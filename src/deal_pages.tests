// These scenes go through the page, and compare its figures with ones that were worked out by hand.
import calls { Edit }
import test_tabs { css, open_tab }
import server/scenarios { wait }
import ../share/item { Claim, ClaimText }
import ../share/money { Amount }
import ../share/terms { Terms }
import ./account { join_by_form, joined }
import ./helpers/pages {
  accept_offer, confirm_ticks, figures, send_ticks, shows, tab_of, tabs_of, tick_claims,
}
import ./helpers/sales { agreed_sale, offered_sale, rival, sale_between }
import ./helpers/samples { bicycle, bike_terms }
import ./listings
import ./main { play }

with scenarios

// ## Offers

test "a visitor joins in order to offer, and sees what their terms would come to" with test_tabs {
  play(() => {
    tab = open_tab("/listings/{joined("ann").send(Server.listings.add(bicycle()))}")
    tab.click("Make an offer")
    join_by_form(tab, "bo")
    tab.type("Price", "180")
    tab.type("Deduction: The brakes work", "60")
    tab.type("Deduction: The tires are new", "30")
    tab.click("Send offer")
    expect tab.count(css(".field-error")) == 1

    tab.type("Deduction: The bell rings", "4.5")
    expect tab.is_visible("If every claim fails, it still sells, for $85.50.")
    tab.type("Walk-away point", "95")
    expect shows(tab, "The deductions can't reach the walk-away point.")
    tab.type("Walk-away point", "60")
    expect tab.is_visible("If every claim fails, there's no sale.")
    tab.click("Send offer")
    expect figures(tab) == ["$180", "$60", "$30", "$4.50", "$60"]
    expect tab.texts(css(".line > span:has(.badge)")) == ["The brakes work Deal-breaker"]
    expect not tab.is_visible("Accept")
    tab.click("See the listing")
    expect tab.is_visible("Go to your deal")
  })
}

test "deductions don't slide onto other claims when the seller edits the listing" with test_tabs {
  play(() => {
    ann = joined("ann")
    id = ann.send(Server.listings.add(bicycle()))
    tab = joined("bo").open_tab("/listings/{id}/offer")
    tab.type("Deduction: The brakes work", "60")
    _ = ann.send(Server.listings.update(id, Edit.of(bicycle(), Item {
      ..bicycle(),
      claims: bicycle().claims[1..],
    })))

    wait(1s)
    expect tab.value("Deduction: The tires are new") == ""
  })
}

test "the offer form has a field for each claim after the seller splits one" with test_tabs {
  play(() => {
    ann = joined("ann")
    var merged = Item { ..bicycle(), claims: bicycle().claims[..2] }
    merged.claims[1].text = "The tires are new\nThe bell rings"
    id = ann.send(Server.listings.add(merged))
    tab = joined("bo").open_tab("/listings/{id}/offer")
    _ = ann.send(Server.listings.update(id, Edit.of(merged, bicycle())))
    wait(1s)
    expect tab.value("Deduction: The bell rings") == ""
  })
}

fn claiming(texts: [Str]) -> Item {
  claims = List.filled_by(texts.size, i => Claim { id: i, text: ClaimText.of(texts[i]) else never })
  Item { ..bicycle(), claims }
}

test "typed deductions stay just as long as the claims are word for word the same" with test_tabs {
  set_time_limit(2m)
  play(() => {
    gap = each("", " ", ",", "\n")
    first = claiming(["A{gap}B", "C"])
    second = each(
      claiming(["A", "B{gap}C"]),
      claiming(["A", "B", "C"]),
      claiming(["C", "A{gap}B"]),
      Item { ..first, title: "Bike" },
    )
    ann = joined("ann")
    id = ann.send(Server.listings.add(first))
    tab = joined("bo").open_tab("/listings/{id}/offer")
    tab.type("Deduction: C", "60")
    _ = ann.send(Server.listings.update(id, Edit.of(first, second)))
    wait(1s)
    expect tab.count(css("[aria-label^=Deduction]")) == second.claims.size
    expect tab.screen().contains(`"60"`) == (second.claims == first.claims)
  })
}

test "a buyer can still read what they offered on after the listing is edited" with test_tabs {
  play(() => {
    sale = offered_sale()
    (_, bo) = tabs_of(sale)
    notice = "The listing has been edited since the first offer."
    expect not bo.is_visible(notice)
    edited = Item { ..bicycle(), description: "Kept outside.", claims: bicycle().claims[1..] }
    sale.edit_listing(edited)
    wait(2s)
    bo.click(notice)
    expect bo.is_visible("The description said: “Kept indoors.”")
      and bo.is_visible("The brakes work")
  })
}

test "the seller counters, the buyer accepts, and neither can counter again" with test_tabs {
  play(() => {
    (ann, bo) = tabs_of(offered_sale())
    ann.click("Counter")
    ann.type("Price", "195")
    ann.type("Walk-away point", "")
    ann.click("Send these terms")
    wait(1s)
    expect bo.is_visible("ann's offer")
    expect figures(bo) == ["$195", "$50", "$30", "$4.50", "None"]
    accept_offer(bo)
    for tab in [ann, bo] {
      expect figures(tab) == ["$195", "None"]
      expect tab.texts(css(".question small"))
        == ["$50", "$30", "$4.50"].map(it => "{it} off if it's false")
      expect tab.is_visible("The agreed terms") and not tab.is_visible("Counter")
    }
  })
}

test "everything that a counter changed is marked, even if it came in two parts" with test_tabs {
  play(() => {
    sale = offered_sale()
    first = Terms { price: 180, deductions: [50, 3, 4.50], walk_away_at: none }
    for sent in [copy first, Terms { ..first, price: 175 }] { sale.counter(:seller, sent) }

    (_, bo) = tabs_of(sale)
    expect bo.texts(css(".was, .line > b"))
      == ["was $180", "$175", "$50", "was $30", "$3", "$4.50", "was $80", "None"]
  })
}

test "a counter's changes are marked after the offer has left the history that's shown"
    with test_tabs {
  set_time_limit(2m)
  play(() => {
    sale = offered_sale()
    sale.flood_with_messages()
    smaller = Terms { ..bike_terms(), deductions: [5, 30, 4.50] }
    sale.counter(:seller, smaller)
    lines = sale.shown_to(:buyer).history
    expect lines.size == 500 and lines[0].number == 2
    expect tab_of(sale, :buyer).texts(css(".was, .line > b"))
      == ["$180", "was $50", "$5", "$30", "$4.50", "$80"]
  })
}

test "an offer is compared with the other side's last in the same deal, or else with the first" {
  play(() => {
    sale = offered_sale()
    other = rival(sale, "cy", bike_terms())
    steps: List<(Side, Amount, Amount)> = [
      (:buyer, 181, 180),
      (:buyer, 182, 180),
      (:seller, 199, 182),
      (:seller, 198, 182),
      (:buyer, 183, 198),
      (:seller, 197, 183),
    ]
    for (side, price, was) in steps {
      sale.counter(side, Terms { ..bike_terms(), price })
      other.counter(:seller, Terms { ..bike_terms(), price: price + 100 })
      for reader in Side.all { expect sale.shown_to(reader).answered_terms?.price == was }
    }
  })
}

test "both sides are told who ended a deal, and how" with test_tabs {
  play(() => {
    (button, heading) = each(
      ("Withdraw", "withdrew this offer"),
      ("Decline", "declined this offer"),
      ("Call off", "called off this deal"),
    )
    sale = if button == "Call off" { agreed_sale() } else { offered_sale() }
    (ann, bo) = tabs_of(sale)
    (ender, other, name) = if button == "Withdraw" { (bo, ann, "bo") } else { (ann, bo, "ann") }
    ender.click(button)
    ender.click(css("dialog .danger"))
    wait(1s)
    expect ender.is_visible("You {heading}") and other.is_visible("{name} {heading}")
  })
}

// ## The meeting

test "one side ticks, the other corrects, and both see the same final price" with test_tabs {
  play(() => {
    (ann, bo) = tabs_of(agreed_sale())
    ann.click("Held: The brakes work")
    expect ann.is_disabled("Send ticks to confirm")
    send_ticks(ann, [true, true, true])
    expect not ann.is_visible("Confirm these ticks")

    bo.click("Tick differently")
    tick_claims(bo, [true, false, false])
    expect figures(bo) == ["$180", "$34.50", "$80", "$145.50"]
    send_ticks(bo, [true, false, false])
    expect not ann.is_visible("Final price")
      and ann.has_text(css(".steps [aria-current]"), "Confirm")
    ann.click("Confirm these ticks")
    expect ann.is_visible("Settle at $145.50?")
    ann.click(css("dialog .primary"))
    wait(1s)
    expect ann.is_visible("bo pays you $145.50") and bo.is_visible("You pay ann $145.50")
    for tab in [ann, bo] {
      expect figures(tab)
        == ["$180", "Held", "Failed: −$30", "Failed: −$4.50", "$34.50", "$80", "$145.50"]
    }
  })
}

test "a buyer's findings aren't replaced by the seller's ticks that arrive first" with test_tabs {
  play(() => {
    (ann, bo) = tabs_of(agreed_sale())
    tick_claims(bo, [false, true, false])
    send_ticks(ann, [true, true, true])
    bo.click("Tick differently")
    expect figures(bo) == ["$180", "$54.50", "$80", "$125.50"]
  })
}

test "at the walk-away point there's no sale, and the item goes back on the board" with test_tabs {
  play(() => {
    (ann, bo) = tabs_of(agreed_sale())
    visitor = open_tab("/", browser: "phone")
    expect not visitor.is_visible("Blue bicycle")
    send_ticks(bo, [false, false, true])
    confirm_ticks(ann)
    expect bo.is_visible("The walk-away point was reached")
    expect figures(bo)[4..] == ["$80", "$80", "No sale"]
    expect visitor.is_visible("Blue bicycle")
  })
}

test "deductions that are more than the price leave nothing to pay" with test_tabs {
  play(() => {
    sale = offered_sale()
    sale.counter(:buyer, Terms { ..bike_terms(), price: 40 })
    sale.accept(:seller)
    sale.settle([false, true, true])
    (_, bo) = tabs_of(sale)
    expect bo.is_visible("You pay ann $0") and bo.is_visible("It never drops below zero.")
  })
}

test "a seller's name can't turn the price after it back to front" with test_tabs {
  play(() => {
    (ann, bo) = (joined("ann", shown_as: "Ann\u{202e}"), joined("bo"))
    sale = sale_between(ann, bo, ann.send(Server.listings.add(bicycle())))
    sale.accept(:seller)
    sale.settle([true, false, false])
    expect tab_of(sale, :buyer).texts(css("h2"))[0] == "You pay Ann $145.50"
  })
}

test "a confirmation whose reply is lost still shows the price, and no error" with test_tabs {
  play(() => {
    (ann, bo) = tabs_of(agreed_sale())
    send_ticks(bo, [true, true, false])
    ann.set_network(:lost_reply(1))
    confirm_ticks(ann)
    wait(45s)
    expect ann.is_visible("bo pays you $175.50") and not shows(ann, "changed")
  })
}
