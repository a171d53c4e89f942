// Every answer in a deal is sent from here. The server can tell that one is about the latest offer
// or ticks, but only the tab knows whether those replaced the ones that the person had read.
import calls { CallError, Seen }
import json { Json }
import storage
import ../../share/acts { Move }
import ../../share/bargain { Bargain }
import ../../share/terms { Terms }
import ../../src/deal_pages { HistoryLine, MyDeal }
import ../../src/deals
import ../../src/other_buyers { Report }

// For each deal and side, the revision at which this tab showed the other side's offer or ticks. If
// those are replaced, it stays as it is until the person has been told.
data Readings { revisions: Map<Text, Int> = Map() }
Readings is Json

// This outlasts a reload and a sign-out, so it mustn't hold anything that was said in a deal.
live readings = storage.slot("readings", Readings {}, area: :tab, shows_notice: false)

fn reading_key(deal: MyDeal) -> Text { "{key_prefix(deal)}{deal.id}" }

fn key_prefix(deal: MyDeal) -> Text { "{deal.listing_id} {deal.my_side.name} " }

// Call this whenever a deal is shown, and whenever it changes.
pub fn note_shown(deal: MyDeal) {
  // Back can show an older version for a moment.
  if @readings.value.revisions.get(reading_key(deal)) is some(revision)
      and revision > deal.bargain.revision {
    return
  }

  // If it isn't their turn, they've already answered from elsewhere.
  if replacement(deal) is none or deal.bargain.awaits() != deal.my_side { note_read(deal) }
}

fn note_read(deal: MyDeal) {
  (name, revision) = (reading_key(deal), deal.bargain.revision)
  is_theirs = deal.bargain.awaits() == deal.my_side
  @readings.change(it => {
    if is_theirs { it.revisions[name] = revision } else { _ = it.revisions.swap_remove(name) }
  })
}

// Gives the move that this tab showed, if `later` is 0, or one after it. It's none if there's no
// such move, or if a flood of messages has pushed it out of the history that's sent.
fn move_after_reading(deal: MyDeal, later: Int) -> HistoryLine? {
  revision = later + try @readings.value.revisions.get(reading_key(deal))
  moves = deal.history.filter(it => it.act is :moved(_))
  moves.get(moves.size - 1 - (deal.bargain.revision - revision))
}

// Names what the other side has replaced since this tab showed it, unless the person has been told.
fn replacement(deal: MyDeal) -> Text? {
  if deal.bargain.revision <= try @readings.value.revisions.get(reading_key(deal)) { return none }
  next = move_after_reading(deal, 1) else return "this deal"
  if next.is_mine { return none }
  match next.act {
    :moved(:offer(_)) => "{deal.other_name}'s offer"
    :moved(:tick(_)) => "{deal.other_name}'s list of ticks"
    else => none
  }
}

const changed = "changed_elsewhere"

// Gives the Seen for an answer that was begun at this revision, or fails with why it's stopped.
pub fn check(deal: MyDeal, begun_at: Int) -> Seen<Bargain> {
  replaced = replacement(deal)

  // allow(unchecked-edit): `deciding_on` forgets a change at a reload, a link or another save.
  if replaced is none and begun_at == deal.bargain.revision { return Seen.of(deal.bargain) }
  fail stop(replaced else "this deal").with_code(changed)
}

// A counter to all makes the other deals' added claims part of the seller's offer, so it's stopped
// once if a buyer has swapped those that this tab showed.
fn check_other_deals(deal: MyDeal) {
  var swapped = List<MyDeal>()
  for name in @readings.value.revisions.keys() {
    id = name.strip_prefix(key_prefix(deal)) else continue
    if id == deal.id { continue }
    other = await Server.deal_pages.one(id)
    if other.bargain.stage is not :offered or other.bargain.offer.by is :seller { continue }
    has_same_added = move_after_reading(other, 0)?.act is some(:moved(:offer(read)))
      and read.added == other.bargain.offer.terms.added
    if not has_same_added and replacement(other) is not none { swapped.push(other) }
  }

  if swapped.is_empty() { return }
  for other in swapped { note_read(other) }

  // This has no `changed` code, since that would also use up the stop for a swap in this deal that
  // came while the others were being looked up.
  fail stop("the offer from {swapped.map(it => it.other_name).join(" and from ")}")
}

fn stop(subject: Str) -> CallError {
  reason = "That wasn't saved, because {subject} has changed since you opened it."
  calls.invalid("{reason} Please check it and try again.")
}

// Sends a button's answer, which is about the deal as it was at the press, or a form's, which is
// about the deal as it was when the form opened.
pub helper answering(deal: MyDeal, is_form: Bool = false) {
  var opened_at = deal.bargain.revision
  live begun_at = if is_form { @opened_at } else { deal.bargain.revision }
  var failure: CallError? = none

  // This is a task since a handler keeps the deal that it began with. The server's refusal counts
  // as the one stop too, and Stet has its own stop for the press after an uncertain try.
  task catch_up {
    run while @failure is some(error)

    if error.code == changed { note_read(deal) }
    if error.code == changed or error.kind is :uncertain { @opened_at = deal.bargain.revision }
    @failure = none
  }

  pub fn send(move: Move) {
    await send_move(deal.id, check(deal, @begun_at), move) catch error {
      @failure = error
      fail error
    }
  }

  pub fn send_to_all(terms: Terms) -> Report {
    {
      seen = check(deal, @begun_at)
      await check_other_deals(deal)
      await Server.other_buyers.counter_all(deal.id, seen, terms)
    } catch error {
      @failure = error
      fail error
    }
  }
}

// Submits a form's answer. If the first half of a double click is stopped, the second mustn't go.
pub view SendButton(children: view(), ...button) {
  <button class="primary" on.click={if event.click_count > 1 { event.prevent_default() }} ...>
    children()
  </button>
}

fn send_move(id: Str, seen: Seen<Bargain>, move: Move) {
  match move {
    :offer(terms) => await Server.deals.counter(id, seen, terms)
    :accept => await Server.deals.accept(id, seen)
    :tick(held) => await Server.deals.tick(id, seen, held)
    :confirm => await Server.deals.confirm(id, seen)
    :end => await Server.deals.end(id, seen)
  }
}
