// Every answer in a deal is sent from here. The server can tell that one is about the latest offer
// or ticks, but only the tab knows whether those replaced the ones that the person had read.
import calls { CallError, Seen }
import ../../share/acts { Move }
import ../../share/bargain { Bargain }
import ../../share/terms { Terms }
import ../../src/deal_pages { MyDeal }
import ../../src/deals
import ../../src/other_buyers { Report }
import ./readings

const changed = "changed_elsewhere"

// Gives the Seen for an answer that was begun at this revision, or fails with why it's stopped.
pub fn check(deal: MyDeal, begun_at: Int) -> Seen<Bargain> {
  replaced = readings.replacement(deal)

  // allow(unchecked-edit): `deciding_on` forgets a change at a reload, a link or another save.
  if replaced is none and begun_at == deal.bargain.revision { return Seen.of(deal.bargain) }
  fail stop(replaced else "this deal").with_code(changed)
}

// A counter to all makes the other deals' added claims part of the seller's offer, so it's stopped
// once if a buyer has swapped those that this tab showed.
fn check_other_deals(deal: MyDeal) {
  var swapped = List<MyDeal>()
  for id in readings.other_deals_shown(deal) {
    other = await Server.deal_pages.one(id)
    if readings.has_swapped_added_claims(other) { swapped.push(other) }
  }

  if swapped.is_empty() { return }
  for other in swapped { readings.note_read(other) }

  // This has no `changed` code, since that would also use up the stop for a swap in this deal that
  // came while the others were being looked up.
  fail stop("the offer from {swapped.map(it => it.other_name).join(" and from ")}")
}

fn stop(subject: Str) -> CallError {
  reason = "That wasn't saved, because {subject} has changed since you opened it."
  calls.invalid("{reason} Please check it and try again.")
}

// Sends a button's answer, which is about the deal as it was at the press, or a form's, which is
// about the deal as it was when the form opened.
pub helper answering(deal: MyDeal, is_form: Bool = false) {
  var opened_at = deal.bargain.revision
  live begun_at = if is_form { @opened_at } else { deal.bargain.revision }
  var failure: CallError? = none

  // This is a task since a handler keeps the deal that it began with. The server's refusal counts
  // as the one stop too, and Stet has its own stop for the press after an uncertain try.
  task catch_up {
    run while @failure is some(error)

    if error.code == changed { readings.note_read(deal) }
    if error.code == changed or error.kind is :uncertain { @opened_at = deal.bargain.revision }
    @failure = none
  }

  pub fn send(move: Move) {
    await send_move(deal.id, check(deal, @begun_at), move) catch error {
      @failure = error
      fail error
    }
  }

  pub fn send_to_all(terms: Terms) -> Report {
    {
      seen = check(deal, @begun_at)
      await check_other_deals(deal)
      await Server.other_buyers.counter_all(deal.id, seen, terms)
    } catch error {
      @failure = error
      fail error
    }
  }
}

// Submits a form's answer. If the first half of a double click is stopped, the second mustn't go.
pub view SendButton(children: view(), ...button) {
  <button class="primary" on.click={if event.click_count > 1 { event.prevent_default() }} ...>
    children()
  </button>
}

fn send_move(id: Str, seen: Seen<Bargain>, move: Move) {
  match move {
    :offer(terms) => await Server.deals.counter(id, seen, terms)
    :accept => await Server.deals.accept(id, seen)
    :tick(held) => await Server.deals.tick(id, seen, held)
    :confirm => await Server.deals.confirm(id, seen)
    :end => await Server.deals.end(id, seen)
  }
}
