// These scenes go through the page, and compare its figures with ones that were worked out by hand.
import calls { Edit }
import test_tabs { BrowserTab, css, open_tab }
import server/scenarios { wait }
import ../share/terms { bike_terms, Terms }
import ./account { join_by_form, joined }
import ./deals { offered_sale, Sale }
import ./listings { bicycle }
import ./main { play }

with scenarios

fn figures(tab: BrowserTab) -> List<Text> { tab.texts(css(".sheet .line > b")) }

fn shows(tab: BrowserTab, text: Str) -> Bool { tab.has_text(css("body"), text) }

// Opens the deal for Ann and for Bo.
pub fn tabs_of(sale: Sale) -> (BrowserTab, BrowserTab) {
  (sale.ann.open_tab("/deals/{sale.id}"), sale.bo.open_tab("/deals/{sale.id}"))
}

// ## Offers

test "a visitor joins in order to offer, and sees what their terms would come to" with test_tabs {
  play(() => {
    tab = open_tab("/listings/{joined("ann").send(Server.listings.add(bicycle()))}")
    tab.click("Make an offer")
    join_by_form(tab, "bo")
    tab.type("Price", "180")
    tab.type("Deduction: The brakes work", "60")
    tab.type("Deduction: The tires are new", "30")
    tab.click("Send offer")
    expect tab.count(css(".field-error")) == 1

    tab.type("Deduction: The bell rings", "4.5")
    expect tab.is_visible("If every claim fails, it still sells, for $85.50.")
    tab.type("Walk-away point", "95")
    expect shows(tab, "The deductions can't reach the walk-away point.")
    tab.type("Walk-away point", "60")
    expect tab.is_visible("If every claim fails, there's no sale.")
    tab.click("Send offer")
    expect figures(tab) == ["$180", "$60", "$30", "$4.50", "$60"]
    expect tab.count(css(".line .badge")) == 1 and not tab.is_visible("Accept")
    tab.click("See the listing")
    expect tab.is_visible("Go to your deal")
  })
}

test "deductions don't slide onto other claims when the seller edits the listing" with test_tabs {
  play(() => {
    ann = joined("ann")
    id = ann.send(Server.listings.add(bicycle()))
    tab = joined("bo").open_tab("/listings/{id}/offer")
    tab.type("Deduction: The brakes work", "60")
    _ = ann.send(Server.listings.update(id, Edit.of(bicycle(), Item {
      ..bicycle(),
      claims: bicycle().claims[1..],
    })))

    wait(1s)
    expect tab.value("Deduction: The tires are new") == ""
  })
}

test "the seller counters, the buyer accepts, and neither can counter again" with test_tabs {
  play(() => {
    (ann, bo) = tabs_of(offered_sale())
    ann.click("Counter")
    ann.type("Price", "195")
    ann.type("Walk-away point", "")
    ann.click("Send these terms")
    wait(1s)
    expect bo.is_visible("ann's offer")
    bo.click("Accept")
    bo.click("Accept the terms")
    wait(1s)
    for tab in [ann, bo] {
      expect figures(tab) == ["$195", "$50", "$30", "$4.50", "None"]
      expect tab.is_visible("The agreed terms") and not tab.is_visible("Counter")
    }
  })
}

test "an offer that's swapped while the seller is deciding isn't accepted" with test_tabs {
  play(() => {
    sale = offered_sale()
    (ann, _) = tabs_of(sale)
    ann.click("Accept")
    sale.bo.send(Server.deals.counter(sale.id, sale.seen(), Terms { ..bike_terms(), price: 18 }))
    wait(1s)
    ann.click("Accept the terms")
    expect shows(ann, "changed") and sale.seen().value.stage is :offered
  })
}
