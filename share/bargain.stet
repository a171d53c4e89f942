// Where two people stand, from a first offer to a confirmed price. src/moves.stet says how that
// changes.
import ./terms { Outcome, Terms, Ticks }

pub type Side = buyer | seller

pub table Side.other(self) -> Side {
  :buyer  => :seller
  :seller => :buyer
}

pub data Offer { by: Side, terms: Terms }

// One side's account of which claims held.
pub data Inspection { by: Side, held: Ticks }

pub type Stage =
  | offered
  | agreed
  | ticked(inspection: Inspection)
  | settled(inspection: Inspection, outcome: Outcome)
  | dropped(by: Side)     // before anyone accepted
  | called_off(by: Side)  // after acceptance

// `offer` is the latest one, so from acceptance on it has the agreed terms. `revision` goes up with
// each move, so that what has been changed and changed back doesn't pass for what someone saw.
pub data Bargain {
  offer: Offer,
  stage: Stage = :offered,
  revision: Int = 1,
  is_called_off_after_ticks: Bool = false,
}

// The side that can accept the offer, or confirm the ticks.
pub fn Bargain.awaits(self) -> Side? {
  match @stage {
    :offered => @offer.by.other()
    :ticked(inspection) => inspection.by.other()
    else => none
  }
}

pub fn Stage.is_finished(self) -> Bool { self is :settled(_, _) | :dropped(_) | :called_off(_) }

pub fn Stage.is_meeting(self) -> Bool { self is :agreed | :ticked(_) }

pub fn Stage.is_sold(self) -> Bool { self is :settled(_, :sale(_)) }

// Whether the item is this buyer's, or is being kept for them.
pub fn Stage.holds_item(self) -> Bool { @is_meeting() or @is_sold() }
