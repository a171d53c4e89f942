// A deal before acceptance: the offer on the table, and the answers to it.
import editing { Draft }
import widgets/dialog
import ../../share/terms { Terms }
import ../../src/deal_pages { MyDeal }
import ../../src/other_buyers { Report }
import ./answers { button_answer, form_answer, SendButton }
import ./end_button { EndButton }
import ./format { dollars }
import ./other_buyers_parts { OtherBuyersBox }
import ./sheets { TermsSheet }
import ./terms_fields { TermsFields, WorstCase }

pub view Negotiation(deal: MyDeal, on.report: Report) {
  live offer = deal.bargain.offer
  live is_mine = @offer.by == deal.my_side
  live is_for_sale = deal.availability is :for_sale
  var is_countering = false
  live has_form = @is_countering and @is_for_sale

  if @has_form {
    <h2>
      if @is_mine { "Change your offer" } else { "Your counter" }
    </h2>
    <CounterForm deal={deal} on.close={@is_countering = false} on.report={await on.report(value)}/>
  }

  // The buttons are hidden and not removed, since an answer of theirs may still be on its way. If
  // the server refuses it, its button has to be there to count that as the one stop.
  <div class="stack" hidden={@has_form}>
    <h2>
      if @is_mine { "Your offer" } else { "{deal.other_name}'s offer" }
    </h2>
    <OffTheBoardNotice deal={deal}/>
    <TermsSheet claims={deal.item.claims} terms={@offer.terms} earlier={deal.answered_terms}/>
    <WorstCase terms={@offer.terms}/>
    <div class="row actions">
      if @is_for_sale {
        if not @is_mine { <AcceptButton deal={deal}/> }
        <button on.click={@is_countering = true}>
          if @is_mine { "Change it" } else { "Counter" }
        </button>
      }
      <EndButton deal={deal}/>
    </div>
  </div>
}

view AcceptButton(deal: MyDeal) {
  live reply = button_answer(deal)

  <button
    class="primary"
    on.click={
      terms = deal.bargain.offer.terms
      question = "Accept {dollars(terms.price)}, with these deductions?"
      if await dialog.confirm(
        question,
        detail: acceptance_detail(terms.added.size),
        accept: "Accept the terms",
      ) {
        await @reply.send(:accept)
      }
    }
  >
    "Accept"
  </button>
}

fn acceptance_detail(added_count: Int) -> Text {
  warning = "Neither of you can change the terms afterward."
  if added_count == 0 { return warning }
  "This includes {added_count.with_noun("added claim", "added claims")}. {warning}"
}

// Says why an offer can't be answered, if it can't.
view OffTheBoardNotice(deal: MyDeal) {
  match deal.availability {
    :for_sale => {}
    :reserved => <p class="alert warning">
      "This is promised to another buyer. The offer can be taken up again if that falls through."
    </p>
    :withdrawn | :taken_down => <p class="alert warning">
      "This has been taken off the board. The offer can be taken up again if it comes back."
    </p>
    :sold => <p class="alert">"This was sold to another buyer."</p>
  }
}

view CounterForm(deal: MyDeal, on.close, on.report: Report) {
  live reply = form_answer(deal)
  var draft = Draft<Terms>.blank().preset((edit new) => new.set(deal.bargain.offer.terms))
  var is_ticked = false
  live has_box = deal.other_buyer_count > 0

  // A tick mustn't outlast its box, or it would be for a buyer who comes later.
  task untick {
    run while not @has_box

    @is_ticked = false
  }

  fn send(terms: Terms) {
    if @is_ticked {
      report = await @reply.send_to_all(terms)
      await on.report(report)
    } else {
      await @reply.send(:offer(terms))
    }

    on.close()
  }

  <form edits={edit @draft} key={deal.id} on.submit={await send(form)}>
    <TermsFields terms={edit @draft} item={deal.item}/>
    if @has_box {
      <OtherBuyersBox count={deal.other_buyer_count} is_ticked={edit @is_ticked}/>
    }
    <div class="row actions">
      <SendButton>"Send these terms"</SendButton>
      <button type="button" on.click={on.close()}>"Cancel"</button>
    </div>
  </form>
}
