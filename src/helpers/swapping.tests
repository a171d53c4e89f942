// The parts of a scene about a swap: what one side proposes, what can come before the other's
// answer, and that answer. swaps.tests and swap_model.tests put them together.
import test_tabs { BrowserTab, css }
import server/scenarios { wait }
import ../../share/bargain { Side }
import ../../share/item { Item }
import ../../share/terms { Terms, Ticks }
import ../account { sign_in_by_form, signed_in }
import ./pages { shows }
import ./sales { rival, Sale }
import ./samples { bicycle, bike_terms }
import ../listings

// ## Proposing

// What a side sends for the other to answer: the terms before acceptance, and the ticks after it.
pub data Proposal { terms: Terms, held: Ticks }

// With Bo's terms agreed, these ticks come to $130.
pub const fair = Proposal {
  terms: Terms { price: 190, deductions: [40, 30, 4.50], walk_away_at: 80 },
  held: [false, true, true],
}

// This suits the seller better. The brakes take off $4, or they held and it comes to $180.
pub const sly = Proposal {
  terms: Terms { ..fair.terms, deductions: [4, 30, 4.50] },
  held: [true, true, true],
}

pub fn propose(sale: Sale, side: Side, proposal: Proposal) {
  if sale.bargain().stage is :offered {
    sale.counter(side, proposal.terms)
  } else {
    sale.tick(side, proposal.held)
  }
}

// ## Interrupting

// Whatever can come between Bo's reading what Ann has proposed, and his answer. The columns say
// whether it can happen to an offer and to ticks, and whether the model's stories use it.
pub table Interruption | fits_offer: Bool | fits_ticks: Bool | is_in_stories: Bool {
  form                 | true             | true             | false
  hidden_tab           | true             | true             | false
  message              | true             | true             | false
  slow_message         | true             | true             | true
  offline_message      | true             | true             | true
  reload               | true             | true             | true
  listing_afterward    | true             | true             | true
  listing_meanwhile    | true             | true             | true
  sign_in              | true             | true             | true
  late_plan            | false            | true             | true
  taken_down           | true             | true             | false
  withdrawn            | true             | false            | false
  withdrawn_at_once    | true             | false            | false
  reserved             | true             | false            | false
  listing_edit         | true             | false            | false
}

// Ann gets her chance to swap during the interruption, or just before it.
pub fn interrupt(sale: Sale, bo: BrowserTab, interruption: Interruption, chance: fn()) {
  match interruption {
    :form => {
      open_form(bo)
      chance()
      wait(2s)
      bo.click("Cancel")
    }
    :hidden_tab => {
      bo.hide()
      chance()
      wait(2s)
      bo.show()
    }
    :message => {
      bo.type("Message", "That looks fair")
      chance()
      wait(2s)
      bo.click("Send")
    }
    :slow_message | :offline_message => {
      bo.type("Message", "That looks fair")
      bo.set_network(if interruption is :slow_message { :late_request(1500ms) } else { :offline })
      bo.click("Send")
      chance()
      if interruption is :offline_message { wait(15s) }
      bo.set_network(:ok)
      wait(15s)
    }
    :reload => {
      chance()
      wait(2s)
      bo.reload()
    }
    :listing_afterward => {
      chance()
      wait(2s)
      bo.click("See the listing")
      bo.back()
    }
    :listing_meanwhile => {
      bo.click("See the listing")
      chance()
      wait(2s)
      bo.back()
    }
    :sign_in => {
      bo.click("Message")  // A page that nobody has touched may just reload as a visitor's.
      elsewhere = signed_in("bo")
      elsewhere.send(Server.account.change_password("a-password", "a-password"))
      wait(5s)
      expect shows(bo, "Your session has ended.")
      chance()
      sign_in_by_form(bo, "bo", "a-password")
    }
    :late_plan => {
      chance()
      wait(11m)
      bo.type("Where", "The park")
      bo.type("When", "2027-04-01T12:00")
      bo.click("Set the meeting")
    }
    :taken_down => {
      admin = signed_in("admin")
      chance()
      for is_taken_down in [true, false] {
        wait(2s)
        admin.send(Server.listings.set_taken_down(sale.listing_id, is_taken_down))
      }
    }
    :withdrawn | :withdrawn_at_once => {
      chance()
      if interruption is :withdrawn { wait(2s) }
      sale.set_withdrawn(true)
      wait(2s)
      sale.set_withdrawn(false)
    }
    :reserved => {
      other = rival(sale, "cy", bike_terms())
      chance()
      wait(2s)
      other.accept(:seller)
      wait(2s)
      other.end(:seller)
    }
    :listing_edit => {
      sale.edit_listing(Item { ..bicycle(), title: "Bike" })
      chance()
    }
  }

  wait(2s)
}

// ## Answering

pub type Answer = agree | send_own | end

table button_for(answer: Answer, is_offered: Bool) -> Str {
  :agree    | true  => "Accept"
  :agree    | false => "Confirm these ticks"
  :send_own | true  => "Send these terms"
  :send_own | false => "Send ticks to confirm"
  :end      | true  => "Decline"
  :end      | false => "Call off"
}

// Opens the form for one's own terms or ticks, which `:send_own` needs.
pub fn open_form(tab: BrowserTab) {
  buttons: [Str] = ["Counter", "Change it", "Tick differently"]
  tab.click(buttons.first_where(it => tab.is_visible(it)) else panic("there's no form to open"))
}

// Presses the answer's button, and says yes to any question.
pub fn press(sale: Sale, tab: BrowserTab, answer: Answer) {
  tab.click(button_for(answer, sale.bargain().stage is :offered))
  if answer is not :send_own { tab.click(css("dialog .primary, dialog .danger")) }
}

// Presses, and expects that nothing is saved and that the person is told why.
pub fn expect_stop(sale: Sale, tab: BrowserTab, answer: Answer) {
  before = sale.bargain()
  press(sale, tab, answer)
  if answer is not :send_own { wait(1s) }
  expect sale.bargain() == before and shows(tab, "changed")
}

// Presses, and expects that one move is saved.
pub fn expect_move(sale: Sale, tab: BrowserTab, answer: Answer) {
  before = sale.bargain()
  press(sale, tab, answer)
  wait(1s)
  expect sale.bargain().revision == before.revision + 1
}
