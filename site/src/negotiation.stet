// A deal before acceptance: the offer on the table, and the answers to it.
import calls
import editing { Draft }
import widgets/dialog
import ../../share/terms { Terms }
import ../../src/deal_pages { MyDeal }
import ../../src/deals
import ../../src/other_buyers { Report }
import ./end_button { EndButton }
import ./format { dollars }
import ./other_buyers_parts { OtherBuyersBox }
import ./sheets { TermsSheet }
import ./terms_fields { TermsFields, WorstCase }

pub view Negotiation(deal: MyDeal, on.report: Report) {
  live offer = deal.bargain.offer
  live is_mine = @offer.by == deal.my_side
  live is_for_sale = deal.availability is :for_sale
  var is_countering = false
  live has_form = @is_countering and @is_for_sale

  if @has_form {
    <h2>
      if @is_mine { "Change your offer" } else { "Your counter" }
    </h2>
    <CounterForm deal={deal} on.close={@is_countering = false} on.report={await on.report(value)}/>
  }
  <div class="stack" hidden={@has_form}>
    <h2>
      if @is_mine { "Your offer" } else { "{deal.other_name}'s offer" }
    </h2>
    <Obstacle deal={deal}/>
    <TermsSheet claims={deal.item.claims} terms={@offer.terms} earlier={deal.answered_terms}/>
    <WorstCase terms={@offer.terms}/>
    <div class="row actions">
      if not @is_mine { <AcceptButton deal={deal} is_hidden={not @is_for_sale}/> }
      if @is_for_sale {
        <button on.click={@is_countering = true}>
          if @is_mine { "Change it" } else { "Counter" }
        </button>
      }
      <EndButton deal={deal}/>
    </div>
  </div>
}

// If the offer is replaced, the next press is stopped and explained. A new button wouldn't know of
// that, so while the offer is the other side's, hide this one and don't remove it.
view AcceptButton(deal: MyDeal, is_hidden: Bool) {
  live decision = calls.deciding_on(deal.bargain)

  <button
    class="primary"
    hidden={is_hidden}
    on.click={
      terms = deal.bargain.offer.terms
      question = "Accept {dollars(terms.price)}, with these deductions?"
      if await dialog.confirm(
        question,
        detail: acceptance_detail(terms.added.size),
        accept: "Accept the terms",
      ) {
        await Server.deals.accept(deal.id, @decision.seen)
      }
    }
  >
    "Accept"
  </button>
}

fn acceptance_detail(added_count: Int) -> Text {
  warning = "Neither of you can change the terms afterward."
  if added_count == 0 { return warning }
  "This includes {added_count.with_noun("added claim", "added claims")}. {warning}"
}

// Says why an offer can't be answered, if it can't.
view Obstacle(deal: MyDeal) {
  match deal.availability {
    :for_sale => {}
    :reserved => <p class="alert warning">
      "This is promised to another buyer. The offer can be taken up again if that falls through."
    </p>
    :withdrawn | :taken_down => <p class="alert warning">
      "This has been taken off the board. The offer can be taken up again if it comes back."
    </p>
    :sold => <p class="alert">"This was sold to another buyer."</p>
  }
}

view CounterForm(deal: MyDeal, on.close, on.report: Report) {
  live decision = calls.deciding_on(deal.bargain)
  var draft = Draft<Terms>.blank().preset((edit new) => new.set(deal.bargain.offer.terms))
  var is_ticked = false
  live has_box = deal.other_buyer_count > 0

  // A tick mustn't outlast its box, or it would be for a buyer who comes later.
  task untick {
    run while not @has_box

    @is_ticked = false
  }

  <form
    edits={edit @draft}
    key={deal.id}
    on.submit={
      if @is_ticked {
        report = await Server.other_buyers.counter_all(deal.id, @decision.seen, form)
        await on.report(report)
      } else {
        await Server.deals.counter(deal.id, @decision.seen, form)
      }
      on.close()
    }
  >
    <TermsFields terms={edit @draft} item={deal.item}/>
    if @has_box {
      <OtherBuyersBox count={deal.other_buyer_count} is_ticked={edit @is_ticked}/>
    }
    <div class="row actions">
      <button class="primary">"Send these terms"</button>
      <button type="button" on.click={on.close()}>"Cancel"</button>
    </div>
  </form>
}
