import widgets/dialog
import ../../src/deal_pages { MyDeal }
import ./answers { button_answer }

// Withdraws, declines or calls off a deal, after asking.
pub view EndButton(deal: MyDeal) {
  live reply = button_answer(deal)
  live ending = ending_for(deal)

  <button
    type="button"
    class="ghost end"
    on.click={
      warning = if goes_on_record(deal) { " This will show on your listings." } else { "" }
      detail = "That ends it with no sale.{warning}"
      if await dialog.confirm(
        @ending.question,
        detail: detail,
        accept: "End it",
        is_destructive: true,
      ) {
        await @reply.send(:end)
      }
    }
  >
    {@ending.label}
  </button>
}

table Ending | label: Str | question: Str {
  withdraw   | "Withdraw" | "Withdraw your offer?"
  decline    | "Decline"  | "Decline this offer?"
  call_off   | "Call off" | "Call off this deal?"
}

fn ending_for(deal: MyDeal) -> Ending {
  if deal.bargain.stage is not :offered { return :call_off }
  if deal.bargain.offer.by == deal.my_side { :withdraw } else { :decline }
}

// A seller's record counts the deals that they called off once either side had sent ticks.
fn goes_on_record(deal: MyDeal) -> Bool {
  deal.my_side is :seller and deal.bargain.stage is :ticked(_)
}
