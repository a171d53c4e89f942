import calls
import widgets/dialog
import ../../src/deal_pages { MyDeal }
import ../../src/deals

// Withdraws, declines or calls off a deal, after asking.
pub view EndButton(deal: MyDeal) {
  live decision = calls.deciding_on(deal.bargain)
  live ending = ending_for(deal)

  <button
    class="ghost end"
    on.click={
      detail = "That ends it with no sale."
      if await dialog.confirm(
        @ending.question,
        detail: detail,
        accept: "End it",
        is_destructive: true,
      ) {
        await Server.deals.end(deal.id, @decision.seen)
      }
    }
  >
    {@ending.label}
  </button>
}

table Ending | label: Str | question: Str {
  withdraw   | "Withdraw" | "Withdraw your offer?"
  decline    | "Decline"  | "Decline this offer?"
  call_off   | "Call off" | "Call off this deal?"
}

fn ending_for(deal: MyDeal) -> Ending {
  if deal.bargain.stage is not :offered { return :call_off }
  if deal.bargain.offer.by == deal.my_side { :withdraw } else { :decline }
}
