// Reads a deal's page, and takes the steps on it that several scenes need.
import test_tabs { BrowserTab, css }
import server/scenarios { wait }
import ../../share/bargain { Side }
import ./sales { Sale }
import ./samples { bicycle }

pub fn tab_of(sale: Sale, side: Side) -> BrowserTab {
  sale.member(side).open_tab("/deals/{sale.id}")
}

// Opens the deal for its seller and for its buyer.
pub fn tabs_of(sale: Sale) -> (BrowserTab, BrowserTab) {
  (tab_of(sale, :seller), tab_of(sale, :buyer))
}

// ## Reading

pub fn shows(tab: BrowserTab, text: Str) -> Bool { tab.has_text(css("body"), text) }

pub fn figures(tab: BrowserTab) -> List<Text> { tab.texts(css(".sheet .line > b")) }

// The heading for added claims, and each line from there to the next heading, a part at a time.
pub fn added_part(tab: BrowserTab) -> List<Text> {
  (headings, parts) = (tab.texts(css(".sheet h3")), tab.texts(css(".sheet h3, .line > *:not(svg)")))
  from = parts.find("Added to this deal") else return []
  parts[from..from + 1 + (parts[from + 1..].find_where(it => headings.has(it)) else never)]
}

// Each mark on the page, after the words of its line.
pub fn marks_on(tab: BrowserTab) -> List<Text> {
  wait(1s)
  tab.texts(css(".line:has(.was) > span"))
}

// The seller's report of a counter to every buyer.
pub fn report_on(tab: BrowserTab) -> List<Text> { tab.texts(css(".report :is(h2, h3, b, p)")) }

// ## Steps

// Opens the seller's form for a counter.
pub fn counter_form(sale: Sale) -> BrowserTab {
  tab = tab_of(sale, :seller)
  tab.click("Counter")
  tab
}

pub fn type_usual_counter(tab: BrowserTab) {
  tab.type("Price", "190")
  tab.type("Deduction: The brakes work", "40")
  tab.type("Deduction: The tires are new", "20")
  tab.type("Deduction: The bell rings", "0")
  tab.type("Walk-away point", "60")
}

pub fn add_claim(tab: BrowserTab, wording: Str, deduction: Str) {
  tab.click("Add a claim")
  number = tab.count(css(".added-row"))
  tab.type("Added claim {number}", wording)
  tab.type("Deduction: added claim {number}", deduction)
}

pub fn accept_offer(tab: BrowserTab) {
  tab.click("Accept")
  tab.click("Accept the terms")
  wait(1s)
}

// Answers each of the bicycle's claims in the checklist, and sends nothing.
pub fn tick_claims(tab: BrowserTab, held: [Bool]) {
  for i, stated in bicycle().claims {
    tab.click("{if held[i] { "Held" } else { "Failed" }}: {stated.text}")
  }
}

pub fn send_ticks(tab: BrowserTab, held: [Bool]) {
  tick_claims(tab, held)
  tab.click("Send ticks to confirm")
  wait(1s)
}

pub fn confirm_ticks(tab: BrowserTab) {
  tab.click("Confirm these ticks")
  tab.click(css("dialog .primary"))
  wait(1s)
}
