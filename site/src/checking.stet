// A deal at the meeting: one side ticks which claims held, and the other confirms.
import icons { Icon }
import widgets/dialog
import ../../share/bargain { Inspection }
import ../../share/terms { Outcome, Ticks }
import ../../src/deal_pages { MyDeal }
import ./answers { button_answer, form_answer, SendButton }
import ./end_button { EndButton }
import ./format { dollars }
import ./sheets { AddedHeading, AgreedPrice, DealBreaker, Receipt, Totals, WalkAwayLine }

pub view Checking(deal: MyDeal) {
  var is_correcting = false

  // These outlive the checklist, which gives way to the other side's ticks if those come first.
  var answers = no_answers(deal)

  fn open_checklist(latest: Ticks) {
    if @answers == no_answers(deal) { @answers = latest.map(it => some(it)) }
    @is_correcting = true
  }

  fn close_checklist() { (@is_correcting, @answers) = (false, no_answers(deal)) }

  // The buttons are hidden and not removed, since an answer of theirs may still be on its way. If
  // the server refuses it, its button has to be there to count that as the one stop.
  if deal.bargain.stage is :ticked(inspection) {
    <div class="stack" hidden={@is_correcting}>
      <SentTicks deal={deal} inspection={inspection} on.correct={open_checklist(inspection.held)}/>
    </div>
  }
  if deal.bargain.stage is :agreed or @is_correcting {
    <Checklist deal={deal} answers={edit @answers} on.close={close_checklist()}/>
  }
}

view Checklist(deal: MyDeal, edit answers: List<Bool?>, on.close) {
  live terms = deal.bargain.offer.terms
  live reply = form_answer(deal)
  live held: Ticks? = if @answers.has(none) {
    none
  } else {
    Ticks.of(@answers.map(it => it == true))
  }

  <hgroup>
    <h2>"The agreed terms"</h2>
    <p>
      "These are locked. When you meet, one of you ticks which claims held, and the other confirms."
    </p>
  </hgroup>
  <div class="sheet">
    <AgreedPrice terms={@terms}/>
    <h3>"Did it hold?"</h3>
    for i, stated in @terms.all_claims(deal.item.claims) key i {
      if i == deal.item.claims.size { <AddedHeading/> }
      <div class="line question">
        <span>
          {stated.text}
          if @terms.is_walk_away(stated.deduction) { <DealBreaker/> }
          <small>"{dollars(stated.deduction)} off if it's false"</small>
        </span>
        <Answer about={stated.text} answer={edit @answers[i]}/>
      </div>
    }
    if @held is some(ticks) {
      <Totals terms={@terms} held={ticks} is_final={false}/>
    } else {
      <WalkAwayLine terms={@terms}/>
    }
  </div>
  <form
    on.submit={
      await @reply.send(:tick(@held else return))
      await on.close()
    }
  >
    <div class="row actions">
      <SendButton disabled={@held is none}>"Send ticks to confirm"</SendButton>
      if deal.bargain.stage is :agreed {
        <EndButton deal={deal}/>
      } else {
        <button type="button" on.click={on.close()}>"Cancel"</button>
      }
    </div>
  </form>
}

// No claim starts out answered, so that none is passed or failed by oversight.
fn no_answers(deal: MyDeal) -> List<Bool?> {
  List.filled(deal.bargain.offer.terms.all_deductions().size, none)
}

view Answer(about: Str, edit answer: Bool?) {
  <div class="answer">
    <button
      class="yes"
      aria-label="Held: {about}"
      aria-pressed={@answer == true}
      on.click={@answer = true}
    >
      <Icon name={icons.check}/>"Held"
    </button>
    <button
      class="no"
      aria-label="Failed: {about}"
      aria-pressed={@answer == false}
      on.click={@answer = false}
    >
      <Icon name={icons.x}/>"Failed"
    </button>
  </div>
}

view SentTicks(deal: MyDeal, inspection: Inspection, on.correct) {
  live is_mine = inspection.by == deal.my_side
  live terms = deal.bargain.offer.terms

  <hgroup>
    if @is_mine {
      <h2>"Your ticks"</h2>
      <p>"Nothing is final until {deal.other_name} confirms them."</p>
    } else {
      <h2>"{deal.other_name}'s ticks"</h2>
      <p>"Confirm these only if they're what you found too."</p>
    }
  </hgroup>
  <Receipt claims={deal.item.claims} terms={@terms} held={inspection.held} is_final={false}/>
  <div class="row actions">
    if not @is_mine {
      <ConfirmButton deal={deal} outcome={@terms.outcome(inspection.held)}/>
    }
    <button on.click={on.correct()}>"Tick differently"</button>
    <EndButton deal={deal}/>
  </div>
}

view ConfirmButton(deal: MyDeal, outcome: Outcome) {
  live reply = button_answer(deal)
  live question: Text = match outcome {
    :sale(price) => "Settle at {dollars(price)}?"
    :walk_away => "Confirm that there's no sale?"
  }

  <button
    class="primary"
    on.click={
      if await dialog.confirm(@question, detail: "This can't be undone.", accept: "Confirm") {
        await @reply.send(:confirm)
      }
    }
  >
    "Confirm these ticks"
  </button>
}
