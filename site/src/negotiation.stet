// A deal before acceptance: the offer on the table, and the answers to it.
import calls
import editing { Draft }
import widgets/dialog
import ../../share/terms { Terms }
import ../../src/deal_pages { MyDeal }
import ../../src/deals
import ./end_button { EndButton }
import ./format { dollars }
import ./sheets { TermsSheet }
import ./terms_fields { TermsFields, WorstCase }

pub view Negotiation(deal: MyDeal) {
  live offer = deal.bargain.offer
  live is_mine = @offer.by == deal.my_side
  live is_for_sale = deal.availability is :for_sale
  var is_countering = false

  if @is_countering and @is_for_sale {
    <h2>
      if @is_mine { "Change your offer" } else { "Your counter" }
    </h2>
    <CounterForm deal={deal} on.close={@is_countering = false}/>
  } else {
    <h2>
      if @is_mine { "Your offer" } else { "{deal.other_name}'s offer" }
    </h2>
    <Obstacle deal={deal}/>
    <TermsSheet claims={deal.item.claims} terms={@offer.terms} earlier={deal.answered_terms}/>
    <WorstCase terms={@offer.terms}/>
    <div class="row actions">
      if @is_for_sale {
        if not @is_mine { <AcceptButton deal={deal}/> }
        <button on.click={@is_countering = true}>
          if @is_mine { "Change it" } else { "Counter" }
        </button>
      }
      <EndButton deal={deal}/>
    </div>
  }
}

// If the offer is replaced while this is on the screen, the next press is stopped and explained.
view AcceptButton(deal: MyDeal) {
  live decision = calls.deciding_on(deal.bargain)

  <button
    class="primary"
    on.click={
      question = "Accept {dollars(deal.bargain.offer.terms.price)}, with these deductions?"
      detail = "Neither of you can change the terms afterward."
      if await dialog.confirm(question, detail, accept: "Accept the terms") {
        await Server.deals.accept(deal.id, @decision.seen)
      }
    }
  >
    "Accept"
  </button>
}

// Says why an offer can't be answered, if it can't.
view Obstacle(deal: MyDeal) {
  match deal.availability {
    :for_sale => {}
    :reserved => <p class="alert warning">
      "This is promised to another buyer. The offer can be taken up again if that falls through."
    </p>
    :withdrawn | :taken_down => <p class="alert warning">
      "This has been taken off the board. The offer can be taken up again if it comes back."
    </p>
    :sold => <p class="alert">"This was sold to another buyer."</p>
  }
}

view CounterForm(deal: MyDeal, on.close) {
  live decision = calls.deciding_on(deal.bargain)
  var draft = Draft<Terms>.blank().preset((edit new) => new.set(deal.bargain.offer.terms))

  <form
    edits={edit @draft}
    key={deal.id}
    on.submit={
      await Server.deals.counter(deal.id, @decision.seen, form)
      on.close()
    }
  >
    <TermsFields terms={edit @draft} item={deal.item}/>
    <div class="row actions">
      <button class="primary">"Send these terms"</button>
      <button type="button" on.click={on.close()}>"Cancel"</button>
    </div>
  </form>
}
