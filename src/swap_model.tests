// Plays generated stories in Bo's tab, and compares each of his answers with a plain model of when
// he's owed a warning.
import test_tabs { BrowserTab }
import server/scenarios { wait }
import ../share/bargain { Side }
import ../share/money { Money }
import ../share/terms { Terms }
import ./account { signed_in }
import ./helpers/pages { tab_of }
import ./helpers/sales { agreed_sale, offered_sale, Sale }
import ./helpers/samples { bike_terms }
import ./helpers/swapping {
  Answer, expect_move, expect_stop, interrupt, Interruption, open_form, Proposal, propose,
}
import ./main { play }

// What's sent during an interruption. The tab may or may not show the first of two.
table Traffic | senders: List<Side> {
  quiet       | []
  ann         | [:seller]
  turns       | [:buyer, :seller]
}

type Senders = List<Side> where it.size <= 3
type StoryInterruption = Interruption where it.is_in_stories
type Step = watch(Side) | hide(Senders) | interrupt(StoryInterruption, Traffic) | send_own
type Steps = List<Step> where it.size <= 5

// Bo's tab shows the latest version before and after each step.
data Model { latest_by: Side = :seller, is_owed: Bool = false }

fn Model.pass(edit self, senders: [Side]) {
  if @latest_by is :seller and senders.first() is some(:seller) { @is_owed = true }
  @latest_by = senders.last() else @latest_by
  if @latest_by is :buyer { @is_owed = false }
}

test "a tab's next answer is stopped once, just if what it showed was replaced" (
  is_agreed: Bool,
  steps: Steps,
  last_answer: Answer,
) with scenarios, test_tabs {
  set_time_limit(5m)
  play(() => {
    sale = if is_agreed { agreed_sale() } else { offered_sale() }
    propose_in_turn(sale, [:seller])
    tab = tab_of(sale, :buyer)
    var model = Model {}
    for step in steps {
      match step {
        :watch(side) => {
          propose_in_turn(sale, [side])
          model.pass([side])
        }
        :hide(senders) => {
          tab.hide()
          propose_in_turn(sale, senders)
          tab.show()
          model.pass(senders)
        }
        :interrupt(interruption, traffic) => {
          if interruption is :late_plan and not tab.is_visible("Set the meeting") { continue }
          if traffic is :turns and model.is_owed { continue }
          interrupt(sale, tab, interruption, () => propose_in_turn(sale, traffic.senders))
          model.pass(traffic.senders)
        }
        :send_own => {
          check_answer(sale, tab, :send_own, model.is_owed)
          model = Model { latest_by: :buyer }
        }
      }

      wait(2s)
    }

    if model.latest_by is :buyer { propose_in_turn(sale, [:seller]) }
    wait(2s)
    check_answer(sale, tab, last_answer, model.is_owed)
  })
}

// Bo sends from another device. Each offer has its own price, so none is refused as unchanged.
fn propose_in_turn(sale: Sale, senders: [Side]) {
  for side in senders {
    revision = sale.bargain().revision
    sending = if side is :buyer { Sale { ..sale, buyer: signed_in("bo") } } else { copy sale }
    propose(sending, side, Proposal {
      terms: Terms { ..bike_terms(), price: Money.units(revision * 100) },
      held: [revision % 2 == 0, true, true],
    })
  }
}

fn check_answer(sale: Sale, tab: BrowserTab, answer: Answer, is_owed: Bool) {
  if answer is :send_own {
    open_form(tab)
    if sale.bargain().stage is :offered { tab.type("Price", "{1000 + sale.bargain().revision}") }
  }

  if is_owed {
    expect_stop(sale, tab, answer)
    wait(1s)
  }

  expect_move(sale, tab, answer)
}
