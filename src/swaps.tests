// Ann sends ticks or an offer, Bo reads that, and she swaps it for one that suits her better. These
// scenes compare what he's told, and what's saved, with figures that were worked out by hand.
import test_tabs { BrowserTab, css }
import server/scenarios { checkpoint, wait }
import ../share/terms { Terms }
import ./account { sign_in_by_form, signed_in }
import ./helpers/inbox { mail_counts }
import ./helpers/pages { accept_offer, confirm_ticks, shows, tab_of, type_usual_counter }
import ./helpers/sales { agreed_sale, offered_sale, Sale, standings, three_offers }
import ./helpers/samples { adding, bike_terms, frame, usual_counter }
import ./main { play }

with scenarios, test_tabs

// What Bo does between reading and answering.
pub type Errand =
  | slow_message
  | offline_message
  | reload
  | listing_afterward
  | listing_meanwhile
  | sign_in
  | late_plan

// Ann has her chance to swap during the errand, or just before it.
pub fn run_errand(tab: BrowserTab, errand: Errand, chance: fn()) {
  match errand {
    :slow_message | :offline_message => {
      tab.type("Message", "That looks fair")
      tab.set_network(if errand is :slow_message { :late_request(1500ms) } else { :offline })
      tab.click("Send")
      chance()
      if errand is :offline_message { wait(15s) }
      tab.set_network(:ok)
      wait(15s)
    }
    :reload => {
      chance()
      wait(2s)
      tab.reload()
    }
    :listing_afterward => {
      chance()
      wait(2s)
      tab.click("See the listing")
      tab.back()
    }
    :listing_meanwhile => {
      tab.click("See the listing")
      chance()
      wait(2s)
      tab.back()
    }
    :sign_in => {
      tab.click("Message")  // A page that nobody has touched may just reload as a visitor's.
      elsewhere = signed_in("bo")
      elsewhere.send(Server.account.change_password("a-password", "a-password"))
      wait(5s)
      expect shows(tab, "Your session has ended.")
      chance()
      sign_in_by_form(tab, "bo", "a-password")
    }
    :late_plan => {
      chance()
      wait(11m)
      tab.type("Where", "The park")
      tab.type("When", "2027-04-01T12:00")
      tab.click("Set the meeting")
    }
  }

  wait(2s)
}

fn tick_brakes(sale: Sale, did_hold: Bool) { sale.tick(:seller, [did_hold, true, true]) }

const fair = Terms { price: 190, deductions: [40, 30, 4.50], walk_away_at: 80 }
const sly = Terms { ..fair, deductions: [4, 30, 4.50] }

test "swapped ticks stop a confirmation once, whatever came between" {
  set_time_limit(5m)
  play(() => {
    (sale, is_swapped) = (agreed_sale(), each(true, false))
    tick_brakes(sale, false)
    bo = tab_of(sale, :buyer)
    run_errand(bo, each(Errand.all), () => {
      if is_swapped { tick_brakes(sale, true) }
    })

    before = sale.bargain()
    confirm_ticks(bo)
    if is_swapped {
      expect sale.bargain() == before and shows(bo, "changed")
      confirm_ticks(bo)
    }

    expect bo.is_visible(if is_swapped { "You pay ann $180" } else { "You pay ann $130" })
  })
}

test "a swapped offer stops an acceptance once, whatever came between" {
  set_time_limit(5m)
  play(() => {
    sale = offered_sale()
    sale.counter(:seller, fair)
    bo = tab_of(sale, :buyer)
    run_errand(bo, each(Errand.all.filter(it => it is not :late_plan)), () => {
      sale.counter(:seller, sly)
    })

    accept_offer(bo)
    expect sale.bargain().stage is :offered and shows(bo, "changed")
    accept_offer(bo)
    expect sale.bargain().stage is :agreed and sale.bargain().offer.terms == sly
  })
}

test "a swap that only the server has heard of stops the answer once too" {
  play(() => {
    sale = agreed_sale()
    tick_brakes(sale, false)
    bo = tab_of(sale, :buyer)
    bo.set_network(:late_request(1500ms))
    confirm_ticks(bo)
    tick_brakes(sale, true)
    wait(5s)
    expect sale.bargain().stage is :ticked(_) and shows(bo, "nothing was saved")
    if each(true, false) { bo.reload() }
    confirm_ticks(bo)
    expect bo.is_visible("You pay ann $180")
  })
}

type Hazard = signed_out | storage_full | flood

test "neither signing out, full storage nor a flood of messages hides a swap" {
  set_time_limit(2m)
  play(() => {
    (sale, hazard) = (agreed_sale(), each(Hazard.all))
    tick_brakes(sale, false)
    bo = sale.buyer.open_tab("/")
    bo.set_storage_full(hazard is :storage_full)
    bo.visit("/deals/{sale.id}")
    bo.click(if hazard is :signed_out { "Sign out" } else { "See the listing" })
    bo.hide()
    tick_brakes(sale, true)
    if hazard is :flood { sale.flood_with_messages() }
    bo.show()
    if hazard is :signed_out {
      bo.visit("/deals/{sale.id}")
      sign_in_by_form(bo, "bo", "a-password")
    } else {
      bo.back()
    }

    confirm_ticks(bo)
    expect sale.bargain().stage is :ticked(_) and shows(bo, "changed")
    confirm_ticks(bo)
    expect bo.is_visible("You pay ann $180")
  })
}

test "each tab that showed the earlier ticks is stopped, and no other" {
  play(() => {
    sale = agreed_sale()
    tick_brakes(sale, false)
    (first, second) = (tab_of(sale, :buyer), tab_of(sale, :buyer))
    tick_brakes(sale, true)
    wait(2s)
    for tab in [first, second] {
      confirm_ticks(tab)
      expect shows(tab, "That wasn't saved, because ann's list of ticks has changed")
    }

    confirm_ticks(tab_of(sale, :buyer))
    expect sale.bargain().stage is :settled(_, _)
  })
}

test "a row in Deals or in a listing's Offers doesn't count as showing an offer" {
  play(() => {
    sale = offered_sale()
    (address, link): (Text, Str) =
      each(("/deals", "Blue bicycle"), ("/listings/{sale.listing_id}", "bo"))
    ann = sale.seller.open_tab(address)
    expect ann.has_text(css("tbody"), "$180")
    sale.counter(:buyer, Terms { ..bike_terms(), price: 170 })
    wait(2s)
    ann.click(link)
    accept_offer(ann)
    expect sale.bargain().stage is :agreed and sale.bargain().offer.terms.price == 170
  })
}

test "a counter that arrives behind one's own form stops that once" {
  play(() => {
    sale = offered_sale()
    bo = tab_of(sale, :buyer)
    bo.click("Change it")
    bo.type("Price", "195")
    run_errand(bo, :slow_message, () => sale.counter(:seller, fair))
    bo.click("Send these terms")
    expect sale.bargain().offer.terms == fair and shows(bo, "changed")
    bo.click("Send these terms")
    expect sale.bargain().offer.terms.price == 195
  })
}

test "a double click doesn't get past the stop" {
  play(() => {
    is_agreed = each(false, true)
    sale = if is_agreed { agreed_sale() } else { offered_sale() }
    if is_agreed { tick_brakes(sale, false) } else { sale.counter(:seller, fair) }
    bo = tab_of(sale, :buyer)
    if is_agreed { tick_brakes(sale, true) } else { sale.counter(:seller, sly) }
    wait(2s)
    bo.click(if is_agreed { "Tick differently" } else { "Counter" })
    if not is_agreed { bo.type("Price", "185") }
    before = sale.bargain()
    bo.double_click(if is_agreed { "Send ticks to confirm" } else { "Send these terms" })
    wait(2s)
    expect sale.bargain() == before and shows(bo, "changed")
  })
}

test "a counter that's begun after the swap is stopped once, and kept" {
  play(() => {
    sale = offered_sale()
    sale.counter(:seller, fair)
    bo = tab_of(sale, :buyer)
    sale.counter(:seller, sly)
    wait(2s)
    bo.click("Counter")
    bo.type("Price", "185")
    bo.click("Send these terms")
    expect sale.bargain().offer.terms == sly and shows(bo, "changed")
    expect bo.value("Price") == "185"
    bo.click("Send these terms")
    expect sale.bargain().offer.terms == Terms { ..sly, price: 185 }
  })
}

test "ticks that are begun after the swap are stopped once, and kept" {
  play(() => {
    sale = agreed_sale()
    tick_brakes(sale, false)
    bo = tab_of(sale, :buyer)
    tick_brakes(sale, true)
    wait(2s)
    bo.click("Tick differently")
    bo.click("Failed: The bell rings")
    before = sale.bargain()
    bo.click("Send ticks to confirm")
    expect sale.bargain() == before and shows(bo, "changed")
    wait(1s)
    bo.click("Send ticks to confirm")
    expect sale.bargain().stage is :ticked(sent) and sent.held == [true, true, false]
  })
}

test "a counter to every buyer that's begun after the swap reaches nobody until the second try" {
  play(() => {
    (a, b, c) = three_offers()
    ann = tab_of(a, :seller)
    a.counter(:buyer, Terms { ..bike_terms(), walk_away_at: none })
    wait(1m)
    since = checkpoint()
    ann.click("Counter")
    type_usual_counter(ann)
    ann.click("Send this to my 2 other buyers too")
    ann.click("Send these terms")
    expect standings([a, b, c]) == ["180.00 in 2", "150.00 in 1", "170.00 in 1"]
    expect shows(ann, "changed") and mail_counts(since) == [0, 0, 0]
    ann.click("Send these terms")
    for sale in [a, b, c] { expect sale.bargain().offer.terms == usual_counter() }
  })
}

test "a counter to every buyer is stopped once if added claims that she read elsewhere are swapped" {
  play(() => {
    (a, b, c) = three_offers()
    ann = a.seller.open_tab("/deals/{b.id}")
    for sale in [c, a] { ann.visit("/deals/{sale.id}") }
    ann.click("Counter")
    type_usual_counter(ann)
    ann.click("Send this to my 2 other buyers too")

    // A new price alone stops nothing, since the counter doesn't take that over.
    is_swapped = each(true, false)
    b.counter(:buyer, adding(if is_swapped { [frame] } else { [] }))
    c.counter(:buyer, bike_terms())
    ann.click("Send these terms")
    if is_swapped {
      expect standings([a, b, c]) == ["180.00 in 1", "180.00 in 2", "180.00 in 2"]
      expect shows(ann, "That wasn't saved, because the offer from cy has changed")
      ann.click("Send these terms")
    }

    expect standings([a, b, c]) == ["190.00 in 2", "190.00 in 3", "190.00 in 3"]
  })
}
