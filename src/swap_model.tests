// Plays generated stories in Bo's tab, and compares each of his answers with a plain model of when
// he's owed a warning.
import test_tabs { BrowserTab, css }
import server/scenarios { wait }
import ../share/bargain { Side }
import ../share/money { Money }
import ../share/terms { Terms }
import ./account { signed_in }
import ./deals
import ./helpers/pages { shows, tab_of }
import ./helpers/sales { agreed_sale, offered_sale, Sale }
import ./helpers/samples { bike_terms }
import ./main { play }
import ./swaps { Errand, run_errand }

// What's sent during an errand. The tab may or may not show the first of two.
table Traffic | senders: List<Side> {
  quiet       | []
  ann         | [:seller]
  turns       | [:buyer, :seller]
}

type Senders = List<Side> where it.size <= 3
type Step = watch(Side) | hide(Senders) | run(Errand, Traffic) | send_own
type Steps = List<Step> where it.size <= 5
type Ending = agree | send_own | end

// Bo's tab shows the latest version before and after each step.
data Model { latest_by: Side = :seller, is_owed: Bool = false }

fn Model.pass(edit self, senders: [Side]) {
  if @latest_by is :seller and senders.first() is some(:seller) { @is_owed = true }
  @latest_by = senders.last() else @latest_by
  if @latest_by is :buyer { @is_owed = false }
}

test "a tab's next answer is stopped once, just if what it showed was replaced" (
  is_agreed: Bool,
  steps: Steps,
  ending: Ending,
) with scenarios, test_tabs {
  set_time_limit(5m)
  play(() => {
    sale = if is_agreed { agreed_sale() } else { offered_sale() }
    send_from(sale, [:seller])
    tab = tab_of(sale, :buyer)
    var model = Model {}
    for step in steps {
      match step {
        :watch(side) => {
          send_from(sale, [side])
          model.pass([side])
        }
        :hide(senders) => {
          tab.hide()
          send_from(sale, senders)
          tab.show()
          model.pass(senders)
        }
        :run(errand, traffic) => {
          if errand is :late_plan and not tab.is_visible("Set the meeting") { continue }
          if traffic is :turns and model.is_owed { continue }
          run_errand(tab, errand, () => send_from(sale, traffic.senders))
          model.pass(traffic.senders)
        }
        :send_own => {
          answer(sale, tab, :send_own, model.is_owed)
          model = Model { latest_by: :buyer }
        }
      }

      wait(2s)
    }

    if model.latest_by is :buyer { send_from(sale, [:seller]) }
    wait(2s)
    answer(sale, tab, ending, model.is_owed)
  })
}

// Bo sends from another device. Each offer has its own price, so none is refused as unchanged.
fn send_from(sale: Sale, senders: [Side]) {
  for side in senders {
    seen = sale.seen()
    sender = if side is :buyer { signed_in("bo") } else { sale.seller }
    price = Money.units(seen.value.revision * 100)
    sender.send(
      if seen.value.stage is :offered {
        Server.deals.counter(sale.id, seen, Terms { ..bike_terms(), price })
      } else {
        Server.deals.tick(sale.id, seen, [seen.value.revision % 2 == 0, true, true])
      }
    )
  }
}

fn answer(sale: Sale, tab: BrowserTab, ending: Ending, is_owed: Bool) {
  before = sale.bargain()
  is_offered = before.stage is :offered
  if ending is :send_own and is_offered {
    tab.click(if before.offer.by is :buyer { "Change it" } else { "Counter" })
    tab.type("Price", "{1000 + before.revision}")
  } else if ending is :send_own {
    tab.click("Tick differently")
  }

  if is_owed {
    press(tab, ending, is_offered)
    expect sale.bargain() == before and shows(tab, "changed")
  }

  press(tab, ending, is_offered)
  expect sale.bargain().revision == before.revision + 1
}

fn press(tab: BrowserTab, ending: Ending, is_offered: Bool) {
  tab.click(button(ending, is_offered))
  if ending is not :send_own { tab.click(css("dialog .primary, dialog .danger")) }
  wait(1s)
}

table button(ending: Ending, is_offered: Bool) -> Str {
  :agree    | true  => "Accept"
  :agree    | false => "Confirm these ticks"
  :send_own | true  => "Send these terms"
  :send_own | false => "Send ticks to confirm"
  :end      | true  => "Decline"
  :end      | false => "Call off"
}
