// A swap is when one side replaces an offer or ticks that the other has read. The reader's next
// answer has to be stopped once, and site/src/answers.stet does that. These scenes compare what the
// reader is told, and what's saved, with figures that were worked out by hand.
//
// To try something new that can come between reading and answering, add a case to `Interruption` in
// helpers/swapping.tests. The first section then plays it before agreeing and before ending, with a
// swap and without. Any other scene goes in the section for its moment. swap_model.tests strings
// several swaps and interruptions together, and deals.tests has the server's own refusal of an
// answer that's out of date.
import test_tabs { BrowserTab, css }
import server/scenarios { checkpoint, wait }
import ../share/bargain { Side, Stage }
import ../share/terms { PricedClaim, Terms, Ticks }
import ./account { sign_in_by_form }
import ./helpers/inbox { mail_counts }
import ./helpers/pages {
  accept_offer, add_claim, added_part, confirm_ticks, counter_form, marks_on, send_ticks, shows,
  tab_of, tabs_of, type_usual_counter,
}
import ./helpers/sales { agreed_sale, offered_at, offered_sale, Sale, standings, three_offers }
import ./helpers/samples { adding, bike_terms, frame, frame_and_lock, lock, usual_counter }
import ./helpers/swapping {
  Answer, expect_move, expect_stop, fair, interrupt, Interruption, open_form, press, propose, sly,
}
import ./main { play }

with scenarios, test_tabs

// ## Whatever comes between reading and answering

// Ann proposes, Bo reads that, and she may swap it during the interruption. He then answers.
fn answer_after(
  sale: Sale,
  interruption: Interruption,
  is_swapped: Bool,
  answer: Answer,
) -> BrowserTab {
  propose(sale, :seller, fair)
  bo = tab_of(sale, :buyer)
  interrupt(sale, bo, interruption, () => {
    if is_swapped { propose(sale, :seller, sly) }
  })

  if is_swapped { expect_stop(sale, bo, answer) }
  expect_move(sale, bo, answer)
  bo
}

test "an answer to an offer is stopped once, just if the offer was swapped" {
  set_time_limit(10m)
  play(() => {
    (sale, is_swapped, answer) = (offered_sale(), each(true, false), each(Answer.agree, Answer.end))
    _ = answer_after(sale, each(Interruption.all.filter(it => it.fits_offer)), is_swapped, answer)
    expect sale.bargain().stage == if answer is :agree { Stage.agreed } else { :dropped(:buyer) }
    expect sale.bargain().offer.terms == if is_swapped { sly.terms } else { fair.terms }
  })
}

test "an answer to ticks is stopped once, just if the ticks were swapped" {
  set_time_limit(10m)
  play(() => {
    (sale, is_swapped, answer) = (agreed_sale(), each(true, false), each(Answer.agree, Answer.end))
    bo = answer_after(sale, each(Interruption.all.filter(it => it.fits_ticks)), is_swapped, answer)
    if answer is :agree {
      expect bo.is_visible(if is_swapped { "You pay ann $180" } else { "You pay ann $130" })
    } else {
      expect bo.is_visible("You called off this deal")
    }
  })
}

test "taking turns stops nobody" {
  set_time_limit(2m)
  play(() => {
    sale = offered_sale()
    propose(sale, :seller, fair)
    bo = tab_of(sale, :buyer)
    bo.click("Counter")
    bo.type("Price", "170")
    expect_move(sale, bo, :send_own)
    propose(sale, :seller, sly)
    wait(2s)
    expect_move(sale, bo, :agree)
    expect sale.bargain().stage is :agreed

    propose(sale, :seller, fair)
    wait(2s)
    bo.click("Tick differently")
    bo.click("Failed: The bell rings")
    expect_move(sale, bo, :send_own)
    propose(sale, :seller, sly)
    wait(2s)
    expect_move(sale, bo, :agree)
    expect sale.bargain().stage is :settled(_, _)
  })
}

// ## The seller is stopped too

test "a claim that's reworded on the seller's screen stops her once, and is marked" {
  play(() => {
    sale = offered_at(frame_and_lock())
    ann = tab_of(sale, :seller)
    scratches = PricedClaim { ..frame, text: "The frame has no scratches" }
    sale.counter(:buyer, adding([scratches, lock]))
    expect marks_on(ann) == ["{scratches.text} Deal-breaker", "New", frame.text, "Removed"]
    expect_stop(sale, ann, :agree)
    accept_offer(ann)

    sale.settle([true, true, true, true, true])
    wait(1s)
    expect added_part(ann) == ["Added to this deal", scratches.text, "Held", lock.text, "Held"]
  })
}

test "ticks that are swapped on the seller's screen, or behind her checklist, stop her once" {
  play(() => {
    (sale, is_behind_form) = (agreed_sale(), each(false, true))
    (ann, bo) = tabs_of(sale)
    send_ticks(bo, [true, true, true])
    if is_behind_form { open_form(ann) }
    open_form(bo)
    send_ticks(bo, [false, true, true])
    if is_behind_form { ann.click("Cancel") }
    expect_stop(sale, ann, :agree)
    confirm_ticks(ann)
    expect ann.is_visible("bo pays you $130")
  })
}

// ## While a question is open

test "an offer that's swapped while the seller is deciding isn't accepted" {
  play(() => {
    sale = offered_sale()
    (ann, _) = tabs_of(sale)
    ann.click("Accept")
    sale.counter(:buyer, Terms { ..bike_terms(), price: 18 })
    wait(1s)
    ann.click("Accept the terms")
    expect shows(ann, "changed") and sale.bargain().stage is :offered
  })
}

test "ticks that are swapped while the question is open aren't confirmed" {
  play(() => {
    // The last of these puts the first ticks back.
    swaps: List<Ticks> =
      each([[false, true, true]], [[false, false, true]], [[false, true, true], [true, true, true]])
    sale = agreed_sale()
    (ann, bo) = tabs_of(sale)
    send_ticks(bo, [true, true, true])
    ann.click("Confirm these ticks")
    for held in swaps { sale.tick(:buyer, held) }
    wait(1s)
    swapped = sale.bargain()
    expect ann.is_visible("Settle at $180?")
    ann.click(css("dialog .primary"))
    wait(1s)
    expect shows(ann, "changed") and sale.bargain() == swapped

    confirm_ticks(ann)
    expect sale.bargain().stage is :settled(inspection, _) and inspection.held == swaps.last()
  })
}

// Ann's own ticks, from her phone, take away the button that asked. Bo's bring a new one.
test "an open question goes away with the button that asked it" {
  play(() => {
    sale = agreed_sale()
    (ann, bo) = tabs_of(sale)
    send_ticks(bo, [true, true, true])
    ann.click("Confirm these ticks")
    sale.tick(:seller, [true, true, false])
    wait(2s)
    expect shows(ann, "Your ticks")
    sale.tick(:buyer, [false, true, true])
    wait(2s)
    expect ann.is_visible("This page changed before you could answer “Settle at $180?”")
    expect not ann.is_visible(css("dialog .primary"))
    expect sale.bargain().stage is :ticked(_)
  })
}

// ## In a form

test "a counter that's being typed when another arrives is stopped once, and kept" {
  play(() => {
    sale = offered_sale()
    ann = counter_form(sale)
    ann.type("Price", "190")
    sale.counter(:buyer, Terms { ..bike_terms(), price: 185 })
    wait(1s)
    expect_stop(sale, ann, :send_own)
    expect_move(sale, ann, :send_own)
    expect sale.bargain().offer.terms.price == 190
  })
}

test "added claims that are being typed when a counter arrives are stopped once, and kept" {
  play(() => {
    sale = offered_at(adding([frame]))
    ann = counter_form(sale)
    add_claim(ann, lock.text, "15")
    sale.counter(:buyer, adding([]))
    wait(1s)
    expect_stop(sale, ann, :send_own)
    expect_move(sale, ann, :send_own)
    expect sale.bargain().offer.terms == frame_and_lock()
  })
}

test "a counter that arrives behind one's own form stops that once" {
  play(() => {
    sale = offered_sale()
    bo = tab_of(sale, :buyer)
    bo.click("Change it")
    bo.type("Price", "195")
    interrupt(sale, bo, :slow_message, () => propose(sale, :seller, fair))
    expect_stop(sale, bo, :send_own)
    expect_move(sale, bo, :send_own)
    expect sale.bargain().offer.terms.price == 195
  })
}

// Bo's tab, once it has shown Ann's proposal and then her swap.
fn tab_after_swap(sale: Sale) -> BrowserTab {
  propose(sale, :seller, fair)
  bo = tab_of(sale, :buyer)
  propose(sale, :seller, sly)
  wait(2s)
  bo
}

test "a counter that's begun after the swap is stopped once, and kept" {
  play(() => {
    sale = offered_sale()
    bo = tab_after_swap(sale)
    bo.click("Counter")
    bo.type("Price", "185")
    expect_stop(sale, bo, :send_own)
    expect bo.value("Price") == "185"
    expect_move(sale, bo, :send_own)
    expect sale.bargain().offer.terms == Terms { ..sly.terms, price: 185 }
  })
}

test "ticks that are begun after the swap are stopped once, and kept" {
  play(() => {
    sale = agreed_sale()
    bo = tab_after_swap(sale)
    bo.click("Tick differently")
    bo.click("Failed: The bell rings")
    expect_stop(sale, bo, :send_own)
    wait(1s)
    expect_move(sale, bo, :send_own)
    expect sale.bargain().stage is :ticked(sent) and sent.held == [true, true, false]
  })
}

test "a double click doesn't get past the stop" {
  play(() => {
    is_agreed = each(false, true)
    sale = if is_agreed { agreed_sale() } else { offered_sale() }
    bo = tab_after_swap(sale)
    open_form(bo)
    if not is_agreed { bo.type("Price", "185") }
    before = sale.bargain()
    bo.double_click(if is_agreed { "Send ticks to confirm" } else { "Send these terms" })
    wait(2s)
    expect sale.bargain() == before and shows(bo, "changed")
  })
}

// ## While the answer is on its way

test "a swap that only the server has heard of stops the answer once too" {
  play(() => {
    sale = agreed_sale()
    (reader, delay, heading): (Side, Duration, Str) =
      each((:buyer, 1500ms, "You pay ann $180"), (:seller, 5s, "bo pays you $180"))
    propose(sale, reader.other(), fair)
    tab = tab_of(sale, reader)
    tab.set_network(:late_request(delay))
    confirm_ticks(tab)
    propose(sale, reader.other(), sly)
    wait(delay * 3)
    expect sale.bargain().stage is :ticked(_) and shows(tab, "nothing was saved")
    if each(true, false) { tab.reload() }
    confirm_ticks(tab)
    expect tab.is_visible(heading)
  })
}

// The button is only hidden while the form is open, so it's still there to hear the refusal.
test "that refusal is the one stop, even if a form was opened meanwhile" {
  play(() => {
    sale = if each(false, true) { agreed_sale() } else { offered_sale() }
    propose(sale, :seller, fair)
    bo = tab_of(sale, :buyer)
    bo.set_network(:late_request(1500ms))
    press(sale, bo, :agree)
    propose(sale, :seller, sly)
    open_form(bo)
    wait(5s)
    expect shows(bo, "nothing was saved")
    bo.set_network(:ok)
    bo.click("Cancel")
    expect_move(sale, bo, :agree)
  })
}

// ## What a tab remembers

test "each tab that showed the earlier ticks is stopped, and no other" {
  play(() => {
    sale = agreed_sale()
    propose(sale, :seller, fair)
    (first, second) = (tab_of(sale, :buyer), tab_of(sale, :buyer))
    propose(sale, :seller, sly)
    wait(2s)
    for tab in [first, second] {
      confirm_ticks(tab)
      expect shows(tab, "That wasn't saved, because ann's list of ticks has changed")
    }

    confirm_ticks(tab_of(sale, :buyer))
    expect sale.bargain().stage is :settled(_, _)
  })
}

test "a tab stores just ids, its side and a revision" {
  play(() => {
    sale = agreed_sale()
    propose(sale, :seller, fair)
    stored = tab_of(sale, :buyer).stored(:tab, "readings") else never
    expect stored.replace(sale.listing_id, "L").replace(sale.id, "D")
      == `{"stet_version":2,"revisions":[[{"listing_id":"L","side":"buyer","deal_id":"D"},3]]}`
  })
}

test "a tab that was open before this release is still stopped, in each deal that it showed" {
  play(() => {
    (a, b, _) = three_offers()
    for sale in [a, b] { sale.counter(:buyer, adding([frame])) }
    ann = a.seller.open_tab("/")
    readings = [a, b].map(it => "\"{it.listing_id} seller {it.id}\":1").join(",")
    ann.store(:tab, "readings", `{"revisions":{READINGS}}`.replace("READINGS", readings))
    ann.reload()
    ann.visit("/deals/{a.id}")
    ann.click("Counter")
    type_usual_counter(ann)
    ann.click("Send this to my 2 other buyers too")
    for subject in ["bo's offer", "the offer from cy"] {
      expect_stop(a, ann, :send_own)
      expect shows(ann, "That wasn't saved, because {subject} has changed")
    }

    expect_move(a, ann, :send_own)
  })
}

test "a row in Deals or in a listing's Offers doesn't count as showing an offer" {
  play(() => {
    sale = offered_sale()
    (address, link): (Text, Str) =
      each(("/deals", "Blue bicycle"), ("/listings/{sale.listing_id}", "bo"))
    ann = sale.seller.open_tab(address)
    expect ann.has_text(css("tbody"), "$180")
    sale.counter(:buyer, Terms { ..bike_terms(), price: 170 })
    wait(2s)
    ann.click(link)
    accept_offer(ann)
    expect sale.bargain().stage is :agreed and sale.bargain().offer.terms.price == 170
  })
}

type Hazard = signed_out | storage_full | flood

test "neither signing out, full storage nor a flood of messages hides a swap" {
  set_time_limit(2m)
  play(() => {
    (sale, hazard) = (agreed_sale(), each(Hazard.all))
    propose(sale, :seller, fair)
    bo = sale.buyer.open_tab("/")
    bo.set_storage_full(hazard is :storage_full)
    bo.visit("/deals/{sale.id}")
    bo.click(if hazard is :signed_out { "Sign out" } else { "See the listing" })
    bo.hide()
    propose(sale, :seller, sly)
    if hazard is :flood { sale.flood_with_messages() }
    bo.show()
    if hazard is :signed_out {
      bo.visit("/deals/{sale.id}")
      sign_in_by_form(bo, "bo", "a-password")
    } else {
      bo.back()
    }

    expect_stop(sale, bo, :agree)
    confirm_ticks(bo)
    expect bo.is_visible("You pay ann $180")
  })
}

// ## A counter to every buyer

test "a counter to every buyer that's begun after the swap reaches nobody until the second try" {
  play(() => {
    (a, b, c) = three_offers()
    ann = tab_of(a, :seller)
    a.counter(:buyer, Terms { ..bike_terms(), walk_away_at: none })
    wait(1m)
    since = checkpoint()
    ann.click("Counter")
    type_usual_counter(ann)
    ann.click("Send this to my 2 other buyers too")
    ann.click("Send these terms")
    expect standings([a, b, c]) == ["180.00 in 2", "150.00 in 1", "170.00 in 1"]
    expect shows(ann, "changed") and mail_counts(since) == [0, 0, 0]
    ann.click("Send these terms")
    for sale in [a, b, c] { expect sale.bargain().offer.terms == usual_counter() }
  })
}

test "a counter to every buyer is stopped once if added claims that she read elsewhere are swapped" {
  play(() => {
    (a, b, c) = three_offers()
    ann = a.seller.open_tab("/deals/{b.id}")
    for sale in [c, a] { ann.visit("/deals/{sale.id}") }
    ann.click("Counter")
    type_usual_counter(ann)
    ann.click("Send this to my 2 other buyers too")

    // A new price alone stops nothing, since the counter doesn't take that over.
    is_swapped = each(true, false)
    b.counter(:buyer, adding(if is_swapped { [frame] } else { [] }))
    c.counter(:buyer, bike_terms())
    ann.click("Send these terms")
    if is_swapped {
      expect standings([a, b, c]) == ["180.00 in 1", "180.00 in 2", "180.00 in 2"]
      expect shows(ann, "That wasn't saved, because the offer from cy has changed")
      ann.click("Send these terms")
    }

    expect standings([a, b, c]) == ["190.00 in 2", "190.00 in 3", "190.00 in 3"]
  })
}

test "a stop for another buyer's swap doesn't use up the one for a swap in this deal" {
  play(() => {
    (a, b, c) = three_offers()
    ann = tab_of(b, :seller)
    ann.visit("/deals/{a.id}")
    ann.click("Counter")
    type_usual_counter(ann)
    ann.click("Send this to my 2 other buyers too")
    b.counter(:buyer, adding([frame]))
    wait(2s)

    // Bo's swap reaches the tab while it's still looking up Cy's deal.
    ann.set_network(:late_request(5s), only: "/_calls/deal_pages/one")
    ann.click("Send these terms")
    ann.set_network(:ok)
    a.counter(:buyer, adding([lock]))
    wait(10s)
    expect shows(ann, "That wasn't saved, because the offer from cy has changed")
    expect_stop(a, ann, :send_own)
    expect shows(ann, "That wasn't saved, because bo's offer has changed")
    expect_move(a, ann, :send_own)
    expect standings([a, b, c]) == ["190.00 in 3", "190.00 in 3", "190.00 in 2"]
  })
}
