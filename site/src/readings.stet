// What this tab has shown of each deal, and so whether the other side has replaced an offer or
// ticks that the person had read. answers.stet stops the next answer if they have.
import json { Json }
import storage
import ../../share/bargain { Side }
import ../../src/deal_pages { HistoryLine, MyDeal }

// A deal, as one of its sides sees it.
data DealKey { listing_id: Text, side: Side, deal_id: Text }
DealKey is Json

fn key_of(deal: MyDeal) -> DealKey {
  DealKey { listing_id: deal.listing_id, side: deal.my_side, deal_id: deal.id }
}

// The revision at which this tab showed the other side's offer or ticks. If those are replaced, it
// stays as it is until the person has been told.
data Readings { revisions: Map<DealKey, Int> = Map() }

Readings is Json {
  is_saved = true
  version = 2
  fn upgrade(take old: ReadingsV1) -> Readings { from_v1(old) }
}

// This outlasts a reload and a sign-out, so it mustn't hold anything that was said in a deal.
live readings = storage.slot("readings", Readings {}, area: :tab, shows_notice: false)

fn shown_revision(deal: MyDeal) -> Int? { @readings.value.revisions.get(key_of(deal)) }

// Call this whenever a deal is shown, and whenever it changes.
pub fn note_shown(deal: MyDeal) {
  // Back can show an older version for a moment.
  if shown_revision(deal) is some(shown) and shown > deal.bargain.revision { return }

  // If it isn't their turn, they've already answered from elsewhere.
  if replacement(deal) is none or deal.bargain.awaits() != deal.my_side { note_read(deal) }
}

// Takes the deal as read, as it now stands, so that nothing before this stops an answer.
pub fn note_read(deal: MyDeal) {
  (deal_key, revision) = (key_of(deal), deal.bargain.revision)
  is_my_turn = deal.bargain.awaits() == deal.my_side
  @readings.change(it => {
    if is_my_turn {
      it.revisions[deal_key] = revision
    } else {
      _ = it.revisions.swap_remove(deal_key)
    }
  })
}

// Names what the other side has replaced since this tab showed it, unless the person has been told.
pub fn replacement(deal: MyDeal) -> Text? {
  shown = try shown_revision(deal)
  if deal.bargain.revision <= shown { return none }
  next = move_that_made(deal, revision: shown + 1) else return "this deal"
  if next.is_mine { return none }
  match next.act {
    :moved(:offer(_)) => "{deal.other_name}'s offer"
    :moved(:tick(_)) => "{deal.other_name}'s list of ticks"
    else => none
  }
}

// The ids of this listing's other deals in which this tab has shown something to answer.
pub fn other_deals_shown(deal: MyDeal) -> List<Text> {
  @readings.value.revisions.keys()
    .filter(
      it => it.listing_id == deal.listing_id and it.side == deal.my_side and it.deal_id != deal.id
    )
    .map(it => it.deal_id)
}

// Whether the buyer's offer has replaced one that this tab showed, and has other added claims.
pub fn has_swapped_added_claims(deal: MyDeal) -> Bool {
  on_table = deal.bargain.offer
  if deal.bargain.stage is not :offered or on_table.by is :seller { return false }
  shown = shown_revision(deal) else return false
  has_same_added = move_that_made(deal, revision: shown)?.act is some(:moved(:offer(read)))
    and read.added == on_table.terms.added
  not has_same_added and replacement(deal) is not none
}

// Each move raises the revision by one. This is none if there's no such move, or if a flood of
// messages has pushed it out of the history that's sent.
fn move_that_made(deal: MyDeal, revision: Int) -> HistoryLine? {
  moves = deal.history.filter(it => it.act is :moved(_))
  moves.get(moves.size - 1 - (deal.bargain.revision - revision))
}

// ## What an earlier release stored

// A tab that's open during a deploy still has this. Each key has a DealKey's parts, between spaces.
data ReadingsV1 { revisions: Map<Text, Int> = Map() }
ReadingsV1 is Json

fn from_v1(earlier: ReadingsV1) -> Readings {
  var revisions = Map<DealKey, Int>()
  for parts, revision in earlier.revisions {
    [listing_id, side_name, deal_id] = parts.split(' ').list() else continue
    side = Side.from_name(side_name) else continue
    revisions[DealKey { listing_id, side, deal_id }] = revision
  }

  Readings { revisions }
}
