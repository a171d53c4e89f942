// The rules about a saved deal, which `State.rules` applies to every change. They're written apart
// from moves.stet, and mustn't call it, so that a slip there breaks a rule here.
import ../share/bargain { Side }
import ../share/blanks { reads_as_blank }
import ./limits
import ./state { Deal, Event, State }

// One edit to a deal, and who made it.
pub data Step { earlier: Deal, later: Deal, user_id: Text }

fn Step.is_by(self, side: Side) -> Bool {
  match side {
    :buyer => @user_id == @earlier.buyer_id
    :seller => @user_id == @earlier.seller_id
  }
}

pub fn Step.is_by_a_side(self) -> Bool { @is_by(:buyer) or @is_by(:seller) }

pub fn Step.keeps_people_and_item(self) -> Bool {
  @later.listing_id == @earlier.listing_id
    and @later.buyer_id == @earlier.buyer_id
    and @later.seller_id == @earlier.seller_id
    and @later.item == @earlier.item
    and @later.photo_ids == @earlier.photo_ids
}

pub fn Step.is_in_own_name(self) -> Bool {
  (was, now) = (@earlier.bargain, @later.bargain)
  if now.offer != was.offer and not @is_by(now.offer.by) { return false }
  if now.stage == was.stage { return true }
  match now.stage {
    :ticked(inspection) => @is_by(inspection.by)
    :dropped(by) | :called_off(by) => @is_by(by)
    :offered | :agreed | :settled(_, _) => true
  }
}

// Otherwise ticks that were changed and changed back would pass for the ones that someone saw.
pub fn Step.raises_revision(self) -> Bool {
  (was, now) = (@earlier.bargain, @later.bargain)
  now == was or now.revision > was.revision
}

// The only way on from an offer, but for dropping it, is the other side's accepting it as it is.
pub fn Step.is_fair_acceptance(self) -> Bool {
  (was, now) = (@earlier.bargain, @later.bargain)
  if was.stage is not :offered or now.stage is :offered | :dropped(_) { return true }
  now.stage is :agreed and now.offer == was.offer and not @is_by(was.offer.by)
}

// Going back to an offer would let a second step change the terms, and dropping the deal would say
// that they were never agreed.
pub fn Step.keeps_accepted_terms(self) -> Bool {
  (was, now) = (@earlier.bargain, @later.bargain)
  was.stage is :offered or (now.offer == was.offer and now.stage is not :offered | :dropped(_))
}

// A claim with no tick would be priced as if it had held.
pub fn Step.ticks_each_claim(self) -> Bool {
  :ticked(inspection) = @later.bargain.stage else return true
  @later.bargain.stage == @earlier.bargain.stage
    or inspection.held.size == @later.item.claims.size + @later.bargain.offer.terms.added.size
}

pub fn Step.is_fair_confirmation(self) -> Bool {
  :settled(inspection, _) = @later.bargain.stage else return true
  @earlier.bargain.stage == :ticked(inspection) and not @is_by(inspection.by)
}

pub fn Step.has_right_outcome(self) -> Bool {
  :settled(inspection, outcome) = @later.bargain.stage else return true
  outcome == @later.bargain.offer.terms.outcome(inspection.held)
}

// Otherwise a seller could back out of ticks that they dislike, and keep that off their record.
pub fn Step.marks_late_call_off(self) -> Bool {
  (was, now) = (@earlier.bargain, @later.bargain)
  now.stage is not :called_off(_) or now.is_called_off_after_ticks == (was.stage is :ticked(_))
}

pub fn Step.was_unfinished(self) -> Bool {
  @earlier.bargain.stage is :offered | :agreed | :ticked(_)
}

pub fn Step.takes_item(self) -> Bool {
  @later.bargain.stage.holds_item() and not @earlier.bargain.stage.holds_item()
}

// One line that a change adds to a deal's history. `earlier` is none if that change began the deal.
pub data NewLine {
  deal_id: Text,
  event: Event,
  position: Int,
  lines_before: Int,
  earlier: Deal?,
  later: Deal,
}

pub fn NewLine.is_by(self, user_id: Str) -> Bool {
  match @event.by {
    :buyer => user_id == @later.buyer_id
    :seller => user_id == @later.seller_id
  }
}

pub fn NewLine.is_latest(self, now: Moment) -> Bool {
  @position == @lines_before and @event.number == @position and @event.at == now
}

pub fn NewLine.is_within_limit(self, before: State) -> Bool {
  allowance = limits.allowance_for(@event) else return true
  limits.counted_lines(before, @deal_id, @event.by, allowance, @event.at).size < allowance.limit
}

pub fn NewLine.has_no_blank_text(self) -> Bool {
  match @event.act {
    :said(text) => not reads_as_blank(text)
    :planned(meeting) => not reads_as_blank(meeting.place)
    :moved(_) => true
  }
}

pub fn NewLine.is_true(self) -> Bool {
  now = @later.bargain
  has_moved = @earlier?.bargain.revision != now.revision
  if has_moved != (@event.act is :moved(_)) { return false }
  keeps_plan = if @earlier is some(was) {
    @later.meeting == was.meeting
  } else {
    @later.meeting is none
  }

  if has_moved and not keeps_plan { return false }
  match @event.act {
    :moved(:offer(terms)) => now.stage is :offered and now.offer.terms == terms
    :moved(:accept) => now.stage is :agreed and @earlier?.bargain.stage is some(:offered)
    :moved(:tick(held)) => now.stage is :ticked(inspection) and inspection.held == held
    :moved(:confirm) => now.stage is :settled(_, _)
    :moved(:end) => now.stage is :dropped(_) | :called_off(_)
    :planned(meeting) => now.stage is :agreed | :ticked(_) and @later.meeting == meeting
    :said(_) => true
  }
}
