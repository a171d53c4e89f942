// What each side may do to a bargain, and when.
import calls
import ../share/bargain { Bargain, Inspection, Offer, Side, Stage }
import ../share/acts { Move }
import ../share/terms { Terms, Ticks }

// Gives the bargain that follows a move, or fails with the reason that it can't be made.
pub fn apply(current: Bargain, side: Side, move: Move) -> Bargain {
  // The store's rules would all hold if every move were refused, so these say when one goes
  // through.
  claim if move is :offer(sent) { succeeds == may_counter(current, sent) }
  claim if move is :tick(sent) { succeeds == may_tick(current, sent) }
  claim if move is :accept {
    succeeds == (current.stage is :offered and current.offer.by != side)
  }

  claim if move is :confirm {
    succeeds == (current.stage is :ticked(ticks) and ticks.by != side)
  }

  claim if move is :end {
    succeeds == (current.stage is :offered | :agreed | :ticked(_))
  }

  // An offer is saved as it was sent, and then waits for an answer.
  claim if succeeds and move is :offer(sent) {
    result.offer.terms == sent and result.stage is :offered
  }

  claim if succeeds and move is :tick(sent) {
    result.stage is :ticked(saved) and saved.held == sent
  }

  claim if succeeds { result.revision == current.revision + 1 }

  if current.stage.is_finished() { fail calls.invalid("This deal is over.") }

  var next = Bargain { ..current, revision: current.revision + 1 }
  match move {
    :offer(offered) => next.offer = counter(current, side, offered)
    :accept => next.stage = accept(current, side)
    :tick(held) => next.stage = tick(current, side, held)
    :confirm => next.stage = confirm(current, side)
    :end if current.stage is :offered => next.stage = :dropped(side)
    :end => {
      next.stage = :called_off(side)
      next.is_called_off_after_ticks = current.stage is :ticked(_)
    }
  }

  next
}

pub spec fn may_counter(current: Bargain, sent: Terms) -> Bool {
  on_table = current.offer.terms
  has_same_added = sent.added.size == on_table.added.size
    and (every added in sent.added { on_table.added.has(added) })
    and (every added in on_table.added { sent.added.has(added) })
  current.stage is :offered
    and sent.deductions.size == on_table.deductions.size
    and not (has_same_added and Terms { ..sent, added: on_table.added } == on_table)
}

pub spec fn may_tick(current: Bargain, sent: Ticks) -> Bool {
  current.stage is :agreed | :ticked(_)
    and sent.size == current.offer.terms.deductions.size + current.offer.terms.added.size
}

pub fn check_fit(offered: Terms, claim_count: Int) {
  if offered.deductions.size != claim_count {
    fail calls.invalid("Give one deduction for each claim.")
  }
}

fn counter(current: Bargain, side: Side, offered: Terms) -> Offer {
  if current.stage is not :offered {
    fail calls.invalid("The terms have been accepted, so they can't change.")
  }

  check_fit(offered, current.offer.terms.deductions.size)
  if is_unchanged(offered, current.offer.terms) {
    fail calls.invalid("Those terms are already on offer. Change something first.")
  }

  Offer { by: side, terms: offered }
}

// The order of the added claims makes no difference.
pub fn is_unchanged(offered: Terms, on_table: Terms) -> Bool {
  offered.price == on_table.price
    and offered.deductions == on_table.deductions
    and offered.walk_away_at == on_table.walk_away_at
    and offered.added.size == on_table.added.size
    and offered.added.all(it => on_table.added.has(it))
    and on_table.added.all(it => offered.added.has(it))
}

fn accept(current: Bargain, side: Side) -> Stage {
  if current.stage is not :offered { fail calls.invalid("The terms have already been accepted.") }
  if current.offer.by == side { fail calls.forbidden("You can't accept your own offer.") }
  :agreed
}

fn tick(current: Bargain, side: Side, held: Ticks) -> Stage {
  if not current.stage.is_meeting() {
    fail calls.invalid("Agree on the terms before you check the claims.")
  }

  if held.size != current.offer.terms.all_deductions().size {
    fail calls.invalid("Say whether each claim held.")
  }

  :ticked(Inspection { by: side, held })
}

fn confirm(current: Bargain, side: Side) -> Stage {
  :ticked(inspection) = current.stage else fail calls.invalid("There are no ticks to confirm yet.")
  if inspection.by == side { fail calls.forbidden("You can't confirm your own ticks.") }
  :settled(inspection, current.offer.terms.outcome(inspection.held))
}
