// Every answer in a deal is sent from here. The server can tell that one is about the latest offer
// or ticks, but only the tab knows whether those replaced the ones that the person had read.
//
// A view sends its answer through `button_answer` or `form_answer`. Either first calls `check`,
// which stops the answer if readings.stet knows of a replacement. `stops` then marks that as read,
// so that the second try goes through.
import calls { CallError, Seen }
import ../../share/acts { Move }
import ../../share/bargain { Bargain }
import ../../share/terms { Terms }
import ../../src/deal_pages { MyDeal }
import ../../src/deals
import ../../src/other_buyers { Report }
import ./readings

// A handler keeps the deal that it began with, so this answer is about the deal as it was at the
// press. If it changes while the button's question is open, the server refuses the answer.
pub helper button_answer(deal: MyDeal) {
  live stopper = stops(deal)

  pub fn send(move: Move) {
    await @stopper.attempt(() => await send_move(deal.id, check(deal, deal.bargain.revision), move))
  }
}

// This answer is about the deal as it was when the form opened, or when it was last stopped.
pub helper form_answer(deal: MyDeal) {
  var opened_at = deal.bargain.revision
  live stopper = stops(deal, on.stop: @opened_at = value)

  pub fn send(move: Move) {
    await @stopper.attempt(() => await send_move(deal.id, check(deal, @opened_at), move))
  }

  pub fn send_to_all(terms: Terms) -> Report {
    await @stopper.attempt(() => {
      seen = check(deal, @opened_at)
      await check_other_deals(deal)
      await Server.other_buyers.counter_all(deal.id, seen, terms)
    })
  }
}

// Submits a form's answer. If the first half of a double click is stopped, the second mustn't go.
pub view SendButton(children: view(), ...button) {
  <button class="primary" on.click={if event.click_count > 1 { event.prevent_default() }} ...>
    children()
  </button>
}

fn send_move(id: Str, seen: Seen<Bargain>, move: Move) {
  match move {
    :offer(terms) => await Server.deals.counter(id, seen, terms)
    :accept => await Server.deals.accept(id, seen)
    :tick(held) => await Server.deals.tick(id, seen, held)
    :confirm => await Server.deals.confirm(id, seen)
    :end => await Server.deals.end(id, seen)
  }
}

// ## Stopping an answer

// The server gives this code to an answer that's out of date, and so does `check`.
const changed = "changed_elsewhere"

// Gives the Seen for an answer that was begun at this revision, or fails with why it's stopped.
pub fn check(deal: MyDeal, begun_at: Int) -> Seen<Bargain> {
  replaced = readings.replacement(deal)

  // allow(unchecked-edit): `deciding_on` forgets a change at a reload, a link or another save.
  if replaced is none and begun_at == deal.bargain.revision { return Seen.of(deal.bargain) }
  fail refusal(replaced else "this deal").with_code(changed)
}

// A counter to all makes the other deals' added claims part of the seller's offer, so it's stopped
// once if a buyer has swapped those that this tab showed.
fn check_other_deals(deal: MyDeal) {
  var swapped = List<MyDeal>()
  for id in readings.other_deals_shown(deal) {
    other = await Server.deal_pages.one(id)
    if readings.has_swapped_added_claims(other) { swapped.push(other) }
  }

  if swapped.is_empty() { return }
  for other in swapped { readings.note_read(other) }

  // This has no `changed` code, since that would also use up the stop for a swap in this deal that
  // came while the others were being looked up.
  fail refusal("the offer from {swapped.map(it => it.other_name).join(" and from ")}")
}

fn refusal(subject: Str) -> CallError {
  reason = "That wasn't saved, because {subject} has changed since you opened it."
  calls.invalid("{reason} Please check it and try again.")
}

// Makes sure that one change stops an answer only once, whether `check` or the server noticed it.
// `on.stop` is given the revision that the next try starts from.
helper stops(deal: MyDeal, on.stop: Int) {
  var failure: CallError? = none

  pub fn attempt<T: Owned>(sending: fn() -> T fails CallError) -> T {
    await sending() catch error {
      @failure = error
      fail error
    }
  }

  // This is a task so that it has the latest deal, and not the one that the handler began with.
  task catch_up {
    run while @failure is some(error)

    if error.code == changed { readings.note_read(deal) }

    // Stet has its own stop for the press after an uncertain try.
    if error.code == changed or error.kind is :uncertain { on.stop(deal.bargain.revision) }
    @failure = none
  }
}
