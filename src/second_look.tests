// The server can only tell that a decision is about the latest terms or ticks. It's the page that
// knows whether those replaced the ones that the person had been reading.
import calls { Edit }
import test_tabs { BrowserTab, css }
import server/scenarios { wait }
import ../share/item { Item }
import ../share/terms { Terms }
import ./account { signed_in }
import ./helpers/pages { tab_of }
import ./helpers/sales { agreed_sale, offered_sale, rival, Sale }
import ./helpers/samples { bicycle, bike_terms }
import ./listings
import ./main { play }

with scenarios

// Whatever can come between Bo's reading what Ann has sent, and his answer to it.
type Interruption = form | hidden_tab | message | taken_down | withdrawn | rival | listing_edit

test "an answer to an offer is stopped once, just if the offer was replaced" with test_tabs {
  set_time_limit(5m)
  play(
    () => decide(
      offered_sale(),
      each("Accept", "Decline"),
      each(Interruption.all),
      each(false, true),
    )
  )
}

// The other interruptions can't happen to a listing that's reserved.
test "an answer to ticks is stopped once, just if the ticks were replaced" with test_tabs {
  set_time_limit(5m)
  play(() => {
    interruption: Interruption = each(:form, :hidden_tab, :message, :taken_down)
    decide(agreed_sale(), each("Confirm these ticks", "Call off"), interruption, each(false, true))
  })
}

test "taking turns stops nobody" with test_tabs {
  set_time_limit(2m)
  play(() => {
    sale = offered_sale()
    propose(sale, is_swap: false)
    bo = tab_of(sale, :buyer)
    bo.click("Counter")
    bo.type("Price", "170")
    bo.click("Send these terms")
    propose(sale, is_swap: true)
    press(bo, "Accept")
    expect sale.bargain().stage is :agreed

    propose(sale, is_swap: false)
    bo.click("Tick differently")
    bo.click("Failed: The bell rings")
    bo.click("Send ticks to confirm")
    propose(sale, is_swap: true)
    press(bo, "Confirm these ticks")
    expect sale.bargain().stage is :settled(_, _)
  })
}

fn decide(sale: Sale, button: Str, interruption: Interruption, is_swapped: Bool) {
  propose(sale, is_swap: false)
  bo = tab_of(sale, :buyer)
  interrupt(sale, bo, interruption, () => {
    if is_swapped { propose(sale, is_swap: true) }
  })

  wait(2s)
  latest = sale.bargain()
  if is_swapped {
    press(bo, button)
    expect sale.bargain() == latest and bo.has_text(css("body"), "changed")
  }

  press(bo, button)
  expect sale.bargain().revision == latest.revision + 1
}

fn propose(sale: Sale, is_swap: Bool) {
  if sale.bargain().stage is :offered {
    sent = Terms { ..bike_terms(), deductions: [if is_swap { 4 } else { 40 }, 30, 4.50] }
    sale.counter(:seller, sent)
  } else {
    sale.tick(:seller, [is_swap, true, true])
  }

  wait(2s)
}

// Ann gets her chance during the interruption, or just before one that makes her offers wait.
fn interrupt(sale: Sale, bo: BrowserTab, interruption: Interruption, chance: fn()) {
  (ann, listing_id) = (sale.seller, sale.listing_id)
  match interruption {
    :form => {
      bo.click(if bo.is_visible("Counter") { "Counter" } else { "Tick differently" })
      chance()
      bo.click("Cancel")
    }
    :hidden_tab => {
      bo.hide()
      chance()
      bo.show()
    }
    :message => {
      bo.type("Message", "That looks fair")
      chance()
      bo.click("Send")
    }
    :taken_down => {
      admin = signed_in("admin")
      chance()
      admin.send(Server.listings.set_taken_down(listing_id, true))
      wait(2s)
      admin.send(Server.listings.set_taken_down(listing_id, false))
    }
    :withdrawn => {
      chance()
      ann.send(Server.listings.set_withdrawn(listing_id, true))
      wait(2s)
      ann.send(Server.listings.set_withdrawn(listing_id, false))
    }
    :rival => {
      other = rival(sale, "cy", bike_terms())
      chance()
      other.accept(:seller)
      wait(2s)
      other.end(:seller)
    }
    :listing_edit => {
      renamed = Item { ..bicycle(), title: "Bike" }
      _ = ann.send(Server.listings.update(listing_id, Edit.of(bicycle(), renamed)))
      chance()
    }
  }
}

fn press(tab: BrowserTab, button: Str) {
  tab.click(button)
  tab.click(css("dialog .primary, dialog .danger"))
  wait(1s)
}
