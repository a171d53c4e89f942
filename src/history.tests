import tasks
import test_tabs { css, open_blank_tab }
import time
import server/scenarios { checkpoint, wait }
import ../share/money { Money }
import ../share/terms { Terms }
import ./account { joined, sign_in_by_form }
import ./deals
import ./helpers/inbox { subjects }
import ./helpers/pages { accept_offer, tab_of, tabs_of }
import ./helpers/sales { agreed_sale, offer_on, offered_sale, sale_between }
import ./helpers/samples { bicycle, bike_terms, dearer_terms }
import ./listings
import ./main { play }

with scenarios

fn tomorrow_at(place: Str) -> Meeting { Meeting { place, at: Clock.now() + 24h } }

test "each side reads their own deal's moves and messages, in order" with test_tabs {
  play(() => {
    sale = offered_sale()
    other_deal = offer_on(joined("cy"), sale.listing_id)
    sale.seller.send(Server.history.say(other_deal, "This is for Cy."))
    sale.accept(:seller)
    (ann, bo) = tabs_of(sale)
    bo.type("Message", "I'm outside")
    bo.click("Send")
    sale.settle([true, false, true])
    wait(1s)
    expect ann.texts(css(".history p")) == [
      "bo proposed $180, with $84.50 in possible deductions",
      "You accepted the terms",
      "bo: I'm outside",
      "bo ticked 2 of 3 as held",
      "You confirmed the ticks",
    ]
  })
}

test "messages that race with a move each get their own line" {
  play(() => {
    sale = offered_sale()
    seen = sale.seen()
    simulate(only: [], () => {
      _ = tasks.map_index(3, i => match i {
        0 => sale.seller.post_call(Server.deals.accept(sale.id, seen))
        1 => sale.seller.post_call(Server.history.say(sale.id, "Done"))
        else => sale.buyer.post_call(Server.history.say(sale.id, "Well?"))
      })

      lines = sale.shown_to(:seller).history
      expect lines.map(it => it.number) == [0, 1, 2, 3]
      added = lines.map(it => (it.is_mine, it.act))
      expect added.has((true, :moved(:accept)))
      expect added.has((true, :said("Done"))) and added.has((false, :said("Well?")))
    })
  })
}

test "a meeting can't be in the past, and goes by the person's own clock" with test_tabs {
  play(() => {
    (sale, bo) = (agreed_sale(), open_blank_tab())
    bo.set_time_zone("Europe/Berlin")
    bo.visit("/deals/{sale.id}")
    sign_in_by_form(bo, "bo", "a-password")
    bo.type("Where", "The library steps")
    bo.type("When", "2027-02-28T15:00")
    bo.click("Set the meeting")
    expect bo.is_visible("That time has already passed.")

    bo.type("When", "2027-03-06T15:00")
    bo.click("Set the meeting")
    expect bo.texts(css(".plan li")) == ["Saturday, March 6, 2027 at 3:00 PM", "The library steps"]
    expect sale.shown_to(:seller).meeting?.at == time.parse("2027-03-06T14:00:00Z")
  })
}

test "a plan isn't replaced by someone who hasn't seen it" {
  play(() => {
    sale = agreed_sale()
    sale.seller.send(Server.history.plan(sale.id, Seen.of(none), tomorrow_at("Mine")))
    expect sale.buyer.send(
      Server.history.plan(sale.id, Seen.of(none), tomorrow_at("No, mine"))
    ) fails e and e.code == "changed_elsewhere"
  })
}

test "there's no meeting before acceptance, and a stranger can neither plan nor write" {
  play(() => {
    (sale, cy) = (offered_sale(), joined("cy"))
    planning = Server.history.plan(sale.id, Seen.of(none), tomorrow_at("The park"))
    expect sale.buyer.send(planning) fails e and e.message.contains("only plan a meeting")
    expect cy.send(planning) fails e and e.kind is :not_found
    expect cy.send(Server.history.say(sale.id, "Hi")) fails e and e.kind is :not_found
  })
}

// ## Daily limits

// Each number gives other terms, since a counter has to change something.
fn numbered_terms(number: Int) -> Terms { Terms { ..bike_terms(), price: Money.units(number) } }

test "a buyer's 101st message and 11th plan are refused, and nothing else is" {
  set_time_limit(2m)
  play(() => {
    sale = agreed_sale()
    for _ in 0..100 { sale.say(:buyer, "Hello?") }
    for number in 1..=10 { sale.plan(:buyer, tomorrow_at("Gate {number}")) }
    wait(15m)
    (before, since) = (sale.shown_to(:seller), checkpoint())
    expect sale.say(:buyer, "Hello?") fails e
      and e.message == "You can send up to 100 messages in one deal in any 24 hours."
    expect sale.plan(:buyer, tomorrow_at("Gate 11")) fails e
      and e.message == "You can send up to 10 plans to meet in one deal in any 24 hours."
    expect sale.shown_to(:seller) == before and before.meeting?.place == "Gate 10"
    expect subjects("ann", since).is_empty()

    sale.say(:seller, "I'm here.")
    sale.plan(:seller, tomorrow_at("The park"))
    second_listing = sale.seller.send(Server.listings.add(bicycle()))
    sale_between(sale.seller, sale.buyer, second_listing).say(:buyer, "Hello?")
    for side in [Side.buyer, :seller] { sale.tick(side, [true, true, true]) }
    if each(true, false) { sale.confirm(:buyer) } else { sale.end(:buyer) }
  })
}

test "a buyer's 101st counter is refused, and they can still accept the seller's" with test_tabs {
  set_time_limit(2m)
  play(() => {
    sale = offered_sale()
    for number in 1..=100 { sale.counter(:buyer, numbered_terms(number)) }

    expect sale.counter(:buyer, dearer_terms()) fails e
      and e.message == "You can send up to 100 counters in one deal in any 24 hours."
    tab = tab_of(sale, :buyer)
    tab.click("Change it")
    tab.type("Price", "170")
    tab.click("Send these terms")
    expect tab.is_visible("You can send up to 100 counters in one deal in any 24 hours.")
    expect tab.value("Price") == "170"

    tab.click("Cancel")
    sale.counter(:seller, dearer_terms())
    wait(2s)
    accept_offer(tab)
    expect sale.bargain().stage is :agreed
  })
}

test "a refused message, plan or set of ticks stays in its form" with test_tabs {
  set_time_limit(2m)
  play(() => {
    sale = agreed_sale()
    for _ in 0..10 { sale.plan(:buyer, tomorrow_at("The park")) }
    for _ in 0..100 {
      sale.say(:buyer, "Hello?")
      sale.tick(:buyer, [true, true, true])
    }

    tab = tab_of(sale, :buyer)
    for button in ["Change the plan", "Tick differently", "Failed: The bell rings"] {
      tab.click(button)
    }

    typed: [(Str, Str)] = [
      ("Message", "One more"), ("Where", "The station"), ("When", "2027-03-06T15:00"),
    ]
    for (field, text) in typed { tab.type(field, text) }
    refusals: [(Str, Str)] = [
      ("Send", "100 messages"),
      ("Set the meeting", "10 plans to meet"),
      ("Send ticks to confirm", "100 sets of ticks"),
    ]
    for (button, limit) in refusals {
      tab.click(button)
      expect tab.is_visible("You can send up to {limit} in one deal in any 24 hours.")
    }

    for (field, text) in typed { expect tab.value(field) == text }
    expect tab.attribute("Failed: The bell rings", "aria-pressed") == "true"
  })
}
