// Where a deal stands, from one side's point of view.
import ./bargain { Bargain, Side }
import ./item { Availability }

pub table Status | label: Str             | is_my_move: Bool | is_over: Bool {
  to_confirm     | "Confirm the ticks"    | true             | false
  to_answer      | "Answer the offer"     | true             | false
  to_meet        | "Ready to meet"        | false            | false
  ticks_sent     | "Ticks sent"           | false            | false
  offer_sent     | "Offer sent"           | false            | false
  on_hold        | "On hold"              | false            | false
  bought         | "Bought"               | false            | true
  sold           | "Sold"                 | false            | true
  walked_away    | "Walked away"          | false            | true
  sold_elsewhere | "Sold to someone else" | false            | true
  called_off     | "Called off"           | false            | true
  dropped        | "Not agreed"           | false            | true
}

pub fn status_for(side: Side, deal: Bargain, availability: Availability) -> Status {
  match deal.stage {
    :offered if availability is :sold => :sold_elsewhere
    :offered if availability is not :for_sale => :on_hold
    :offered => if deal.offer.by == side { :offer_sent } else { :to_answer }
    :agreed => :to_meet
    :ticked(inspection) => if inspection.by == side { :ticks_sent } else { :to_confirm }
    :settled(_, :sale(_)) => if side is :buyer { :bought } else { :sold }
    :settled(_, :walk_away) => :walked_away
    :dropped(_) => :dropped
    :called_off(_) => :called_off
  }
}
