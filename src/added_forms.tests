// These scenes add, change and remove claims in the forms for an offer and a counter.
import test_tabs { BrowserTab, css }
import server/scenarios { wait }
import ../share/terms { PricedClaim }
import ./account { joined }
import ./deal_lists
import ./deal_pages
import ./helpers/pages { add_claim, added_part, counter_form, figures, marks_on, shows, tabs_of }
import ./helpers/sales { offered_at, offered_sale }
import ./helpers/samples {
  adding, bicycle, frame, frame_and_lock, largest_terms, lock, twelve_claims,
}
import ./listings
import ./main { play }

with scenarios

// Bo's form for a first offer on the bicycle, with all but the added claims filled in.
fn offer_form() -> BrowserTab {
  tab = joined("bo")
    .open_tab("/listings/{joined("ann").send(Server.listings.add(bicycle()))}/offer")
  tab.type("Price", "180")
  for i, amount in ["50", "30", "4.50"] {
    tab.type("Deduction: {bicycle().claims[i].text}", amount)
  }

  tab.type("Walk-away point", "80")
  tab
}

fn rows(tab: BrowserTab) -> List<(Text, Text)> {
  List.filled_by(tab.count(css(".added-row")), i => {
    (tab.value("Added claim {i + 1}"), tab.value("Deduction: added claim {i + 1}"))
  })
}

fn send(tab: BrowserTab) { tab.click(css("form button.primary")) }

test "a buyer adds two claims to a first offer, and sees what they'd come to" with test_tabs {
  play(() => {
    tab = offer_form()
    expect not tab.is_visible("Added to this deal")
    tab.click("Add a claim")
    expect rows(tab) == [("", "")] and tab.is_focused("Added claim 1")
    tab.type("Added claim 1", frame.text)
    tab.press("enter")
    expect tab.is_focused("Deduction: added claim 1")
    tab.type("Deduction: added claim 1", "100")
    add_claim(tab, lock.text, "0")
    expect tab.count(css(".badge")) == 1
    expect tab.count(css(".line:has(.badge) [aria-label='Deduction: added claim 1']")) == 1

    tab.type("Price", "200")
    tab.type("Walk-away point", "")
    expect tab.is_visible("If every claim fails, it still sells, for $15.50.")
    send(tab)
    expect added_part(tab) == ["Added to this deal", frame.text, "$100", lock.text, "$0"]
  })
}

test "a counter starts from the added claims on the table, and can change any of them"
    with test_tabs {
  play(() => {
    sale = offered_at(frame_and_lock())
    ann = counter_form(sale)
    expect rows(ann).map(it => it.0) == [frame.text, lock.text]
    ann.double_click("Remove added claim 1")
    ann.type("Deduction: added claim 1", "10")
    add_claim(ann, "The gears shift", "20")
    send(ann)
    gears = PricedClaim { text: "The gears shift", deduction: 20 }
    expect sale.bargain().offer.terms == adding([PricedClaim { ..lock, deduction: 10 }, gears])

    (_, bo) = tabs_of(sale)
    bo.click("Counter")
    bo.type("Added claim 1", "The lock has a key")
    send(bo)
    expect marks_on(ann) == ["The lock has a key", "New", lock.text, "Removed"]

    ann.click("Counter")
    for _ in 0..2 { ann.click("Remove added claim 1") }
    send(ann)
    expect sale.bargain().offer.terms == adding([])
  })
}

test "a refusal says what's wrong at its row, and leaves what was typed" with test_tabs {
  set_time_limit(2m)
  play(() => {
    tab = if each(false, true) { counter_form(offered_sale()) } else { offer_form() }
    add_claim(tab, "It has a lock", "15")
    add_claim(tab, "It rolls", "5")
    refusals: List<(Text, Text, Text)> = [
      (" ", "5", "Write a claim of up to 120 characters."),
      ("x".repeat(121), "5", "Write a claim of up to 120 characters."),
      ("It rolls", "", "This is required."),
      (" the BRAKES  work ", "5", "Added claim 2 repeats a listed claim."),
      ("it has a LOCK", "5", "Added claim 2 repeats another added claim."),
    ]
    for (wording, deduction, reason) in refusals {
      tab.type("Added claim 2", wording)
      tab.type("Deduction: added claim 2", deduction)
      send(tab)
      expect tab.texts(css(".field-error, .form-error")) == [reason]
      expect tab.count(css(".added-row + .added-row .field-error")) == 1
      expect rows(tab) == [("It has a lock", "15"), (wording, deduction)]
    }

    tab.click("Remove added claim 1")
    send(tab)
    expect added_part(tab).has("it has a LOCK") and not shows(tab, "repeats")
  })
}

test "a refused row takes its message with it when it's removed" with test_tabs {
  play(() => {
    tab = offer_form()
    add_claim(tab, each("", "The bell rings"), "5")
    add_claim(tab, lock.text, "15")
    send(tab)
    expect tab.count(css(".field-error")) == 1
    tab.click("Remove added claim 1")
    expect tab.count(css(".field-error")) == 0 and rows(tab) == [(lock.text, "15")]
  })
}

test "a counter that only puts the lock before the frame is refused, and kept" with test_tabs {
  play(() => {
    sale = offered_at(frame_and_lock())
    tab = counter_form(sale)
    tab.click("Remove added claim 1")
    add_claim(tab, frame.text, "100")
    send(tab)
    expect shows(tab, "Those terms are already on offer.") and sale.bargain().revision == 1
    expect rows(tab).map(it => it.0) == [lock.text, frame.text]
  })
}

test "six claims can be added to twelve, and not a seventh" with test_tabs {
  set_time_limit(2m)
  play(() => {
    (bo, id) = (joined("bo"), joined("ann").send(Server.listings.add(twelve_claims())))
    tab = bo.open_tab("/listings/{id}/offer")
    tab.type("Price", "1000000")
    for stated in twelve_claims().claims { tab.type("Deduction: {stated.text}", "1000000") }
    for added in largest_terms().added { add_claim(tab, added.text, "1000000") }
    expect tab.is_visible("An offer can add up to 6 claims.") and not tab.is_visible("Add a claim")
    send(tab)
    expect tab.is_visible("You proposed $1,000,000, with $18,000,000 in possible deductions")
    deal_id = bo.send(Server.deal_lists.mine())[0].id
    expect bo.send(Server.deal_pages.one(deal_id)).bargain.offer.terms == largest_terms()
  })
}

test "a seller can add what they've since put in the listing, but not what they've dropped"
    with test_tabs {
  play(() => {
    sale = offered_sale()
    sale.swap_bell_for_frame()
    tab = counter_form(sale)
    add_claim(tab, "The bell rings", "40")
    send(tab)
    expect tab.is_visible("Added claim 1 repeats a listed claim.")
    tab.type("Added claim 1", frame.text)
    send(tab)
    (_, bo) = tabs_of(sale)
    expect marks_on(bo) == [frame.text, "New"] and bo.is_visible("The bell rings")
    expect figures(bo) == ["$180", "$50", "$30", "$4.50", "$40", "$80"]
  })
}

test "a counter that hasn't been begun follows the added claims on the table" with test_tabs {
  play(() => {
    sale = offered_at(frame_and_lock())
    tab = counter_form(sale)
    sale.counter(:buyer, adding([lock]))
    wait(1s)
    expect rows(tab).map(it => it.0) == [lock.text]
  })
}
