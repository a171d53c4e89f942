// Plays generated stories in Bo's tab, and compares each of his answers with a plain model of when
// he's owed a warning.
import test_tabs { BrowserTab, css }
import server/scenarios { TestClient, wait }
import ../share/bargain { Side }
import ../share/money { Money }
import ../share/terms { bike_terms, Terms }
import ./account { signed_in }
import ./deal_pages { shows }
import ./deals { agreed_sale, offered_sale, Sale }
import ./main { play }
import ./swaps { Errand, run_errand }

// What's sent meanwhile. Bo sends his from another device.
table Traffic | senders: List<Side> {
  quiet       | []
  ann         | [:seller]
  ann_twice   | [:seller, :seller]
  turns       | [:buyer, :seller]
  swap_first  | [:seller, :buyer, :seller]
}

type Step = watch(Traffic) | hide(Traffic) | run(Errand, Traffic) | send_own
type Steps = List<Step> where it.size <= 5
type Ending = agree | send_own | end

// Bo's tab shows the latest version before and after each step.
data Model { latest_by: Side = :seller, is_owed: Bool = false }

fn Model.pass(edit self, traffic: Traffic) {
  if @latest_by is :seller and traffic.senders.first() is some(:seller) { @is_owed = true }
  @latest_by = traffic.senders.last() else @latest_by
}

test "a tab's next answer is stopped once, just if what it showed was replaced" (
  is_agreed: Bool,
  steps: Steps,
  ending: Ending,
) with scenarios, test_tabs {
  set_time_limit(5m)
  play(() => {
    sale = if is_agreed { agreed_sale() } else { offered_sale() }
    send_traffic(sale, :ann)
    tab = sale.bo.open_tab("/deals/{sale.id}")
    var model = Model {}
    for step in steps {
      match step {
        :watch(traffic) => {
          send_traffic(sale, traffic)
          model.pass(traffic)
        }
        :hide(traffic) => {
          tab.hide()
          send_traffic(sale, traffic)
          tab.show()
          model.pass(traffic)
        }
        :run(errand, traffic) => {
          if errand is :late_plan and not tab.is_visible("Set the meeting") { continue }
          run_errand(tab, errand, () => send_traffic(sale, traffic))
          model.pass(traffic)
        }
        :send_own => {
          answer(sale, tab, :send_own, model.is_owed)
          model = Model { latest_by: :buyer }
        }
      }

      wait(2s)
    }

    if model.latest_by is :buyer { send_traffic(sale, :ann) }
    wait(2s)
    answer(sale, tab, ending, model.is_owed)
  })
}

// Each offer has a price of its own, so that none is refused as unchanged.
fn send_traffic(sale: Sale, traffic: Traffic) {
  for side in traffic.senders {
    seen = sale.seen()
    sender = if side is :buyer { signed_in("bo") } else { sale.ann }
    price = Money.units(seen.value.revision * 100)
    sender.send(
      if seen.value.stage is :offered {
        Server.deals.counter(sale.id, seen, Terms { ..bike_terms(), price })
      } else {
        Server.deals.tick(sale.id, seen, [seen.value.revision % 2 == 0, true, true])
      }
    )
  }
}

fn answer(sale: Sale, tab: BrowserTab, ending: Ending, is_owed: Bool) {
  before = sale.seen().value
  is_offered = before.stage is :offered
  if ending is :send_own and is_offered {
    tab.click(if before.offer.by is :buyer { "Change it" } else { "Counter" })
    tab.type("Price", "{1000 + before.revision}")
  } else if ending is :send_own {
    tab.click("Tick differently")
  }

  if is_owed {
    press(tab, ending, is_offered)
    expect sale.seen().value == before and shows(tab, "changed")
  }

  press(tab, ending, is_offered)
  expect sale.seen().value.revision == before.revision + 1
}

fn press(tab: BrowserTab, ending: Ending, is_offered: Bool) {
  tab.click(button(ending, is_offered))
  if ending is not :send_own { tab.click(css("dialog .primary, dialog .danger")) }
  wait(1s)
}

table button(ending: Ending, is_offered: Bool) -> Str {
  :agree    | true  => "Accept"
  :agree    | false => "Confirm these ticks"
  :send_own | true  => "Send these terms"
  :send_own | false => "Send ticks to confirm"
  :end      | true  => "Decline"
  :end      | false => "Call off"
}
