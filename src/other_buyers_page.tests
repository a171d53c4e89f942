// These scenes send a counter to every buyer through the page, and read back what each is shown.
import test_server
import test_tabs { BrowserTab, css }
import server/scenarios { checkpoint, kill, start, wait }
import ../share/bargain { Side }
import ../share/money { Amount }
import ../share/terms { PricedClaim, Terms }
import ./account { joined }
import ./helpers/inbox { mail_counts }
import ./helpers/pages {
  accept_offer, add_claim, added_part, counter_form, marks_on, report_on, shows, tab_of, tabs_of,
  type_usual_counter,
}
import ./helpers/sales {
  offer_on, offered_at, offered_sale, rival, Sale, sale_between, standings, three_offers,
}
import ./helpers/samples { adding, bicycle, bike_terms, lock, usual_counter }
import ./listings
import ./main { play }

with scenarios, test_tabs

const box = "Send this to my 2 other buyers too"
const box_for_one = "Send this to my 1 other buyer too"
const sent_to_both: List<Text> = ["Your counter of $190", "Also sent to", "cy", "di"]

// Opens the seller's form in this deal, and types the usual counter.
fn typed_counter(sale: Sale) -> BrowserTab {
  tab = counter_form(sale)
  type_usual_counter(tab)
  tab
}

fn send_ticked(tab: BrowserTab, label: Str = box) {
  tab.click(label)
  tab.click("Send these terms")
}

fn has_box(tab: BrowserTab) -> Bool { tab.count(css("input[type=checkbox]")) > 0 }

// ## Who is sent it

test "each buyer gets the counter, with their own marks, one line and one mail" {
  play(() => {
    (a, b, c) = three_offers()
    (tab, since) = (typed_counter(a), checkpoint())
    expect not tab.is_checked(box)
    send_ticked(tab)
    expect report_on(tab) == sent_to_both and tab.is_focused(css(".report"))
    expect mail_counts(since) == [1, 1, 1]
    for sale in [a, b, c] {
      expect tab_of(sale, :buyer).texts(css(".history p"))[1..]
        == ["ann proposed $190, with $60 in possible deductions"]
    }

    expect tab_of(b, :buyer).texts(css(".was, .line > b"))
      == ["was $150", "$190", "was $60", "$40", "$20", "$0", "was none", "$60"]
    expect tab_of(c, :buyer).texts(css(".was"))
      == ["was $170", "was $50", "was $30", "was $10", "was $80"]
  })
}

test "after a restart, the first to accept reserves the item, and settles on the counter" {
  play(() => {
    (a, b, c) = three_offers()
    send_ticked(typed_counter(a))
    kill()
    start([])
    tab = tab_of(c, :buyer)
    accept_offer(tab)
    for sale in [a, b] {
      late = tab_of(sale, :buyer)
      expect shows(late, "This is promised to another buyer.") and not late.is_visible("Accept")
      expect sale.accept(:buyer) fails e
        and e.message == "This is promised to another buyer for now."
    }

    c.settle([true, false, true])
    expect tab_of(c, :buyer).is_visible("You pay ann $170")
  })
}

test "unticked, it goes to one deal, and there's no box for a buyer or with no other buyer" {
  play(() => {
    (a, b, c) = three_offers()
    (tab, since) = (typed_counter(a), checkpoint())
    tab.click("Send these terms")
    expect standings([a, b, c]) == ["190.00 in 2", "150.00 in 1", "170.00 in 1"]
    expect mail_counts(since) == [1, 0, 0] and report_on(tab).is_empty()

    buying = tab_of(a, :buyer)
    buying.click("Counter")
    expect not has_box(buying) and a.shown_to(:buyer).other_buyer_count == 0
    tab.click("Change it")
    expect tab.is_visible(box)
    for sale in [b, c] { sale.end(:buyer) }
    wait(2s)
    expect tab.is_visible("Send these terms") and not has_box(tab)
  })
}

test "a deal that's over, or is on another listing, isn't counted or sent it" {
  play(() => {
    (a, b, c) = three_offers()
    b.end(:buyer)
    listing_id = a.seller.send(Server.listings.add(bicycle()))
    elsewhere = sale_between(a.seller, b.buyer, listing_id)
    tab = typed_counter(a)
    send_ticked(tab, label: box_for_one)
    expect report_on(tab) == ["Your counter of $190", "Also sent to", "di"]
    expect standings([a, b, c, elsewhere])
      == ["190.00 in 2", "150.00 in 2", "190.00 in 2", "180.00 in 1"]
  })
}

test "a deal that already has those terms is left out, and the seller is told" {
  play(() => {
    (a, b, c) = three_offers()
    since = checkpoint()
    c.counter(:seller, usual_counter())
    wait(1h)
    tab = typed_counter(a)
    send_ticked(tab)
    expect report_on(tab)[1..]
      == ["Also sent to", "cy", "Not sent to", "di", "Those terms are already on offer."]
    expect standings([a, b, c]) == ["190.00 in 2", "190.00 in 2", "190.00 in 2"]
    expect mail_counts(since) == [1, 1, 1]
  })
}

test "unchanged terms are refused, nobody is sent them, and the box stays ticked" {
  play(() => {
    (a, b, c) = three_offers()
    (tab, since) = (tabs_of(a).0, checkpoint())
    tab.click("Counter")
    send_ticked(tab)
    expect tab.is_visible("Those terms are already on offer. Change something first.")
    expect tab.is_checked(box) and report_on(tab).is_empty()
    expect standings([a, b, c]) == ["180.00 in 1", "150.00 in 1", "170.00 in 1"]
    expect mail_counts(since) == [0, 0, 0]
  })
}

test "a deal at its daily limit is left out, and the seller is told the limit" {
  set_time_limit(2m)
  play(() => {
    (a, b, c) = three_offers()
    b.use_up_counters()
    tab = typed_counter(a)
    send_ticked(tab)
    limit = "You can send up to 100 counters in one deal in any 24 hours."
    expect report_on(tab)[1..] == ["Also sent to", "di", "Not sent to", "cy", limit]
    expect standings([a, b, c]) == ["190.00 in 2", "155.00 in 101", "190.00 in 2"]
  })
}

test "one press gives each deal one counter, and a true report, on a bad network" {
  set_time_limit(2m)
  play(() => {
    (a, b, c) = three_offers()
    (tab, since) = (typed_counter(a), checkpoint())
    tab.set_network(
      each(:lost_reply(1), :lost_reply(3), :lost_request(1), :late_request(5s), :repeat(5s))
    )
    send_ticked(tab)
    wait(1m)
    expect report_on(tab) == sent_to_both
    expect standings([a, b, c]) == ["190.00 in 2", "190.00 in 2", "190.00 in 2"]
    expect mail_counts(since) == [1, 1, 1]
  })
}

test "if no reply ever comes, pressing again sends nobody a second counter" {
  play(() => {
    (a, b, c) = three_offers()
    tab = typed_counter(a)
    tab.set_network(:lost_reply(test_server.every_time))
    send_ticked(tab)
    wait(2m)
    tab.set_network(:ok)
    b.counter(:buyer, bike_terms())
    for refusal in ["Your earlier try was saved", "Change something first."] {
      wait(5s)
      tab.click("Send these terms")
      expect shows(tab, refusal) and report_on(tab).is_empty()
    }

    expect standings([a, b, c]) == ["190.00 in 2", "180.00 in 3", "190.00 in 2"]
  })
}

// ## Higher offers

fn raise(sale: Sale, side: Side, price: Amount) {
  sale.counter(side, Terms { ..sale.bargain().offer.terms, price })
}

test "a buyer's higher offer is left on the table, and the seller is told its price" {
  play(() => {
    (a, b, c) = three_offers()
    tab = typed_counter(a)
    raise(b, :buyer, 250)
    raise(c, :buyer, 190)
    since = checkpoint()
    send_ticked(tab)
    expect standings([a, b, c]) == ["190.00 in 2", "250.00 in 2", "190.00 in 3"]
    expect report_on(tab)[1..]
      == ["Also sent to", "di", "Not sent to", "cy", "They have offered $250, which is higher."]
    expect mail_counts(since) == [1, 0, 1]
  })
}

test "the seller's own higher offer is replaced, and so is one in the deal where she typed" {
  play(() => {
    (a, b, c) = three_offers()
    raise(a, :buyer, 250)
    raise(b, :seller, 250)
    tab = typed_counter(a)
    send_ticked(tab)
    expect report_on(tab) == sent_to_both
    expect standings([a, b, c]) == ["190.00 in 3", "190.00 in 3", "190.00 in 2"]
  })
}

// ## Added claims

const shed = PricedClaim { text: "It fits in the shed at 14 Elm Street", deduction: 25 }

test "each deal keeps its own added claims, and no other buyer reads them" {
  play(() => {
    a = offered_at(adding([shed]))
    b = rival(a, "cy", Terms {
      price: 150,
      deductions: [60, 20, 0],
      walk_away_at: none,
      added: [lock],
    })

    c = rival(a, "di", Terms { price: 170, deductions: [50, 30, 10], walk_away_at: 80 })
    tab = typed_counter(a)
    add_claim(tab, "The seat is dry", "5")
    send_ticked(tab)
    expect report_on(tab) == sent_to_both

    (bo, cy, di) = (tab_of(a, :buyer), tab_of(b, :buyer), tab_of(c, :buyer))
    expect a.bargain().offer.terms.added
      == [shed, PricedClaim { text: "The seat is dry", deduction: 5 }]
    expect added_part(cy) == ["Added to this deal", lock.text, "$15"]
    expect not marks_on(cy).has(lock.text) and not shows(di, "Added to this deal")
    for (buyer, total) in [(bo, 90), (cy, 75), (di, 60)] {
      expect buyer.is_visible("ann proposed $190, with ${total} in possible deductions")
    }

    for buyer in [cy, di] {
      expect not buyer.received_text().contains("the shed")
        and not buyer.received_text().contains("The seat")
    }

    b.accept(:buyer)
    b.settle([true, true, true, false])
    expect tab_of(b, :buyer).is_visible("You pay ann $175")
  })
}

test "a deal already has those terms if it has them with its own added claims" {
  play(() => {
    (a, b, c) = three_offers()
    b.counter(:buyer, Terms { ..b.bargain().offer.terms, added: [lock] })
    b.counter(:seller, Terms { ..usual_counter(), added: [lock] })
    tab = typed_counter(a)
    expect shows(tab, "Each keeps its own added claims")
    send_ticked(tab)
    expect report_on(tab)[1..]
      == ["Also sent to", "di", "Not sent to", "cy", "Those terms are already on offer."]
    expect standings([a, b, c]) == ["190.00 in 2", "190.00 in 3", "190.00 in 2"]
  })
}

// ## The box

test "the box is unticked whenever the form is opened again" {
  set_time_limit(2m)
  play(() => {
    (a, _, _) = three_offers()
    tab = typed_counter(a)
    tab.click(box)
    match each("cancel", "send", "reload", "leave") {
      "cancel" => tab.click("Cancel")
      "send" => tab.click("Send these terms")
      "reload" => tab.reload()
      else => {
        tab.click("See the listing")
        tab.back()
      }
    }

    wait(2s)
    tab.click(if tab.is_visible("Counter") { "Counter" } else { "Change it" })
    wait(2s)
    expect not tab.is_checked(box)
  })
}

test "a counter that's stopped or refused keeps what was typed and ticked" {
  play(() => {
    (a, b, c) = three_offers()
    tab = typed_counter(a)
    add_claim(tab, "The bell rings", "5")
    send_ticked(tab)
    expect shows(tab, "Added claim 1 repeats a listed claim.") and tab.is_checked(box)

    tab.type("Added claim 1", "The seat is dry")
    a.counter(:buyer, Terms { ..bike_terms(), price: 185 })
    wait(2s)
    tab.click("Send these terms")
    expect shows(tab, "changed") and tab.is_checked(box) and tab.value("Price") == "190"
    expect standings([a, b, c]) == ["185.00 in 2", "150.00 in 1", "170.00 in 1"]
    tab.click("Send these terms")
    expect report_on(tab) == sent_to_both and marks_on(tab_of(a, :buyer)).has("The seat is dry")
  })
}

test "a tick whose box has gone sends nothing to a buyer who comes later" {
  play(() => {
    a = offered_sale()
    b = rival(a, "cy", bike_terms())
    tab = typed_counter(a)
    tab.click(box_for_one)
    b.end(:buyer)
    wait(2s)
    expect not has_box(tab)
    c = rival(a, "di", bike_terms())
    wait(2s)
    expect not tab.is_checked(box_for_one)
    tab.click("Send these terms")
    expect standings([a, c]) == ["190.00 in 2", "180.00 in 1"]
  })
}

test "a form that gives way to another buyer's acceptance comes back afresh" {
  play(() => {
    (a, b, _) = three_offers()
    tab = counter_form(a)
    tab.type("Price", "195")
    tab.click(box)
    b.accept(:seller)
    wait(2s)
    expect not tab.is_visible("Send these terms")
      and tab.is_visible(
        "This is promised to another buyer. The offer can be taken up again if that falls through."
      )

    b.end(:buyer)
    wait(2s)
    expect tab.value("Price") == "180.00" and not tab.is_checked(box_for_one)
  })
}

// ## The report

test "the report stays, whatever becomes of the deal, until it's dismissed or left" {
  set_time_limit(2m)
  play(() => {
    (a, _, _) = three_offers()
    tab = typed_counter(a)
    send_ticked(tab)
    wait(10m)
    tab.click("Change it")
    tab.type("Price", "185")
    tab.click("Send these terms")
    a.accept(:buyer)
    wait(2s)
    expect tab.is_visible("The agreed terms")
    expect report_on(tab) == ["Your earlier counter of $190", "Also sent to", "cy", "di"]
    if each(true, false) {
      tab.click("Dismiss")
    } else {
      tab.click("See the listing")
      tab.back()
    }

    expect report_on(tab).is_empty() and tab.is_visible("The agreed terms")
  })
}

test "the report comes even if a buyer accepts while the reply is lost" {
  play(() => {
    (a, _, c) = three_offers()
    tab = typed_counter(a)
    tab.set_network(:lost_reply(3))
    send_ticked(tab)
    first = each(a, c)
    first.accept(:buyer)
    wait(1m)
    expect report_on(tab) == sent_to_both
  })
}

test "the report says so if the other buyers left while the counter was on its way" {
  play(() => {
    (a, b, c) = three_offers()
    tab = typed_counter(a)
    tab.set_network(:lost_request(1))
    send_ticked(tab)
    for sale in [b, c] { sale.end(:buyer) }
    wait(1m)
    expect report_on(tab)[1..] == ["It went to this deal alone, since no other was still on offer."]
  })
}

test "the report names a buyer whose deal has other claims" {
  play(() => {
    a = offered_sale()
    var edited = bicycle()
    edited.claims[0].text = "The seat is leather"
    a.edit_listing(edited)
    _ = rival(a, "cy", bike_terms())
    tab = typed_counter(a)
    send_ticked(tab, label: box_for_one)
    expect report_on(tab)[1..] == [
      "Not sent to",
      "cy",
      "Their deal has different listed claims, since the listing was edited.",
    ]
  })
}

test "on a phone, the report comes into view, and a long name fits in it" {
  set_time_limit(2m)
  play(() => {
    a = offered_sale()
    _ = offer_on(joined("cy", shown_as: "W".repeat(100)), a.listing_id)
    tab = typed_counter(a)
    tab.resize(360, 560)
    send_ticked(tab, label: box_for_one)
    wait(2s)
    card = tab.bounding_box(css(".report"))
    expect card.y >= 50 and card.y + card.height <= 510
    expect not tab.overflows_horizontally(css("main"))
  })
}
