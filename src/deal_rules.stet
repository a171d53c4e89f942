// The rules about deals, which `State.rules` applies to every change. They're written apart from
// moves.stet, and mustn't call it, so that a slip there breaks a rule here.
import server/private_rows { Reader }
import server/saved_state { Tx }
import ../share/bargain { Side }
import ../share/blanks { reads_as_blank }
import ./repeats
import ./state { Deal, max_tries, State }

// One edit to a deal, and who made it.
data Step { earlier: Deal, later: Deal, user_id: Text }

fn Step.is_by(self, side: Side) -> Bool {
  match side {
    :buyer => @user_id == @earlier.buyer_id
    :seller => @user_id == @earlier.seller_id
  }
}

// Whether every edit to a deal follows `rule`. A new deal isn't an edit, so a rule that covers one
// goes through the rows itself. Deleting a deal breaks every rule.
fn all_steps(
  before: State,
  after: State,
  reader: Reader,
  user_id: Str,
  rule: fn(Step) -> Bool,
) -> Bool {
  after.deals.all_changes(before.deals, (_, old_row, new_row) => {
    if old_row is none { return true }
    earlier = old_row?.read(reader) else return false
    later = new_row?.read(reader) else return false
    rule(Step { earlier, later, user_id })
  })
}

// ## How a deal begins

pub fn keep_beginning(before: State, after: State, reader: Reader, edit tx: Tx) {
  begins_as_offer = after.deals.all_changes(before.deals, (_, earlier, later) => {
    earlier is not none
      or (later?.read(reader) is some(deal) and is_first_offer(before, deal, tx.user_id))
  })

  kept_beginning = tx.keeps_rule("a deal begins as its buyer's offer on a listing", begins_as_offer)
  proved require kept_beginning

  has_tries_left = after.deals.all_changes(before.deals, (_, earlier, later) => {
    earlier is not none
      or (later?.read(reader) is some(deal)
        and after.deals.count_by(it => it.tries, (deal.listing_id, deal.buyer_id)) <= max_tries)
  })

  kept_tries = tx.keeps_rule("a buyer starts only so many deals on a listing", has_tries_left)
  proved require kept_tries
}

fn is_first_offer(db: State, deal: Deal, user_id: Str) -> Bool {
  listing = db.listings.get(deal.listing_id) else return false
  deal.buyer_id == user_id
    and deal.seller_id == listing.seller_id
    and deal.item == listing.item
    and deal.photo_ids == listing.photo_ids()
    and deal.bargain.stage is :offered
    and deal.bargain.offer.by is :buyer
}

// ## Added claims

pub fn keep_added_claims(before: State, after: State, reader: Reader, edit tx: Tx) {
  has_no_repeats = after.deals.all_changes(before.deals, (_, old_row, new_row) => {
    later = new_row?.read(reader) else return true
    added = later.bargain.offer.terms.added
    old_row?.read(reader)?.bargain.offer.terms.added == added
      or repeats.find(later.item.claims, added) is none
  })

  kept_no_repeats = tx.keeps_rule("an added claim doesn't repeat another", has_no_repeats)
  proved require kept_no_repeats

  has_no_blanks = after.deals.all_changes(before.deals, (_, old_row, new_row) => {
    added = new_row?.read(reader)?.bargain.offer.terms.added else return true
    old_row?.read(reader)?.bargain.offer.terms.added == added
      or added.all(it => not reads_as_blank(it.text))
  })

  kept_no_blanks = tx.keeps_rule("an added claim doesn't read as blank", has_no_blanks)
  proved require kept_no_blanks
}

// ## Every edit

pub fn keep_every_edit(before: State, after: State, reader: Reader, edit tx: Tx) {
  is_by_a_side = all_steps(before, after, reader, tx.user_id, it => it.is_by_a_side())
  kept_sides = tx.keeps_rule("only its buyer and seller can change a deal", is_by_a_side)
  proved require kept_sides

  is_same_deal = all_steps(before, after, reader, tx.user_id, it => it.keeps_people_and_item())
  kept_subject = tx.keeps_rule("a deal's people and claims never change", is_same_deal)
  proved require kept_subject

  is_in_own_name = all_steps(before, after, reader, tx.user_id, it => it.is_in_own_name())
  kept_own_name =
    tx.keeps_rule("nobody offers, ticks or ends a deal in someone else's name", is_in_own_name)
  proved require kept_own_name

  raises_revision = all_steps(before, after, reader, tx.user_id, it => it.raises_revision())
  kept_revision = tx.keeps_rule("each move raises the revision", raises_revision)
  proved require kept_revision
}

fn Step.is_by_a_side(self) -> Bool { @is_by(:buyer) or @is_by(:seller) }

fn Step.keeps_people_and_item(self) -> Bool {
  @later.listing_id == @earlier.listing_id
    and @later.buyer_id == @earlier.buyer_id
    and @later.seller_id == @earlier.seller_id
    and @later.item == @earlier.item
    and @later.photo_ids == @earlier.photo_ids
}

fn Step.is_in_own_name(self) -> Bool {
  (was, now) = (@earlier.bargain, @later.bargain)
  if now.offer != was.offer and not @is_by(now.offer.by) { return false }
  if now.stage == was.stage { return true }
  match now.stage {
    :ticked(inspection) => @is_by(inspection.by)
    :dropped(by) | :called_off(by) => @is_by(by)
    :offered | :agreed | :settled(_, _) => true
  }
}

// Otherwise ticks that were changed and changed back would pass for the ones that someone saw.
fn Step.raises_revision(self) -> Bool {
  (was, now) = (@earlier.bargain, @later.bargain)
  now == was or now.revision > was.revision
}

// ## Acceptance

pub fn keep_acceptance(before: State, after: State, reader: Reader, edit tx: Tx) {
  is_fair = all_steps(before, after, reader, tx.user_id, it => it.is_fair_acceptance())
  kept_acceptance = tx.keeps_rule("an offer is accepted as it is, by the other side", is_fair)
  proved require kept_acceptance

  keeps_terms = all_steps(before, after, reader, tx.user_id, it => it.keeps_accepted_terms())
  kept_terms = tx.keeps_rule("terms can't change after acceptance", keeps_terms)
  proved require kept_terms
}

// The only way on from an offer, but for dropping it, is the other side's accepting it as it is.
fn Step.is_fair_acceptance(self) -> Bool {
  (was, now) = (@earlier.bargain, @later.bargain)
  if was.stage is not :offered or now.stage is :offered | :dropped(_) { return true }
  now.stage is :agreed and now.offer == was.offer and not @is_by(was.offer.by)
}

// Going back to an offer would let a second step change the terms, and dropping the deal would say
// that they were never agreed.
fn Step.keeps_accepted_terms(self) -> Bool {
  (was, now) = (@earlier.bargain, @later.bargain)
  was.stage is :offered or (now.offer == was.offer and now.stage is not :offered | :dropped(_))
}

// ## Ticks and the final price

pub fn keep_meeting(before: State, after: State, reader: Reader, edit tx: Tx) {
  ticks_each_claim = all_steps(before, after, reader, tx.user_id, it => it.ticks_each_claim())
  kept_ticks = tx.keeps_rule("there's one tick for each claim", ticks_each_claim)
  proved require kept_ticks

  is_fair = all_steps(before, after, reader, tx.user_id, it => it.is_fair_confirmation())
  kept_confirmation = tx.keeps_rule("ticks are confirmed as they are, by the other side", is_fair)
  proved require kept_confirmation

  is_right = all_steps(before, after, reader, tx.user_id, it => it.has_right_outcome())
  kept_outcome = tx.keeps_rule("the outcome follows from the terms and the ticks", is_right)
  proved require kept_outcome
}

// A claim with no tick would be priced as if it had held.
fn Step.ticks_each_claim(self) -> Bool {
  :ticked(inspection) = @later.bargain.stage else return true
  @later.bargain.stage == @earlier.bargain.stage
    or inspection.held.size == @later.item.claims.size + @later.bargain.offer.terms.added.size
}

fn Step.is_fair_confirmation(self) -> Bool {
  :settled(inspection, _) = @later.bargain.stage else return true
  @earlier.bargain.stage == :ticked(inspection) and not @is_by(inspection.by)
}

fn Step.has_right_outcome(self) -> Bool {
  :settled(inspection, outcome) = @later.bargain.stage else return true
  outcome == @later.bargain.offer.terms.outcome(inspection.held)
}

// ## How a deal ends

pub fn keep_ending(before: State, after: State, reader: Reader, edit tx: Tx) {
  was_unfinished = all_steps(before, after, reader, tx.user_id, it => it.was_unfinished())
  kept_finished = tx.keeps_rule("a finished deal never changes", was_unfinished)
  proved require kept_finished

  is_marked = all_steps(before, after, reader, tx.user_id, it => it.marks_late_call_off())
  kept_mark = tx.keeps_rule("a deal that's called off says whether it had ticks", is_marked)
  proved require kept_mark
}

fn Step.was_unfinished(self) -> Bool { @earlier.bargain.stage is :offered | :agreed | :ticked(_) }

// Otherwise a seller could back out of ticks that they dislike, and keep that off their record.
fn Step.marks_late_call_off(self) -> Bool {
  (was, now) = (@earlier.bargain, @later.bargain)
  now.stage is not :called_off(_) or now.is_called_off_after_ticks == (was.stage is :ticked(_))
}

// ## One buyer at a time

pub fn keep_one_buyer(before: State, after: State, reader: Reader, edit tx: Tx) {
  has_one_holder = all_steps(before, after, reader, tx.user_id, step => {
    not step.takes_item() or after.deals.count_by(it => it.holder, step.later.listing_id) <= 1
  })

  kept_one_holder = tx.keeps_rule("an item is never promised to two buyers", has_one_holder)
  proved require kept_one_holder

  offers_wait = after.deals.all_changes(before.deals, (_, old_row, new_row) => {
    later = new_row?.read(reader) else return false
    was_on_offer = old_row is none or old_row?.read(reader)?.bargain.stage is some(:offered)
    not was_on_offer or later.bargain.stage is :dropped(_) or is_on_board(before, later.listing_id)
  })

  kept_waiting = tx.keeps_rule("offers wait while their listing is off the board", offers_wait)
  proved require kept_waiting
}

fn Step.takes_item(self) -> Bool {
  @later.bargain.stage.holds_item() and not @earlier.bargain.stage.holds_item()
}

fn is_on_board(db: State, listing_id: Str) -> Bool {
  db.listings.get(listing_id) is some(listing)
    and listing.is_public()
    and not db.is_held(listing_id)
}
