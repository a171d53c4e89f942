// One deal, from its first offer to its final price.
import icons { Icon }
import ../../share/bargain { Inspection, Side, Stage }
import ../../share/inline_text { inlined }
import ../../share/terms { Outcome }
import ../../src/deal_pages { MyDeal }
import ../../src/other_buyers { Report }
import ./checking { Checking }
import ./conversation { Conversation, MeetingCard }
import ./format { dollars }
import ./layout { Layout }
import ./negotiation { Negotiation }
import ./other_buyers_parts { ReportCard }
import ./readings
import ./sheets { Receipt, TermsSheet }

view DealScreen(id: Text) at "/deals/{id}" in Layout {
  live deal = await Server.deal_pages.one(id)

  <title>"{inlined(@deal.item.title)}, with {@deal.other_name}"</title>
  <main class="flow">
    <header>
      <hgroup>
        <h1>{@deal.item.title}</h1>
        <p>
          if @deal.my_side is :buyer { "Buying from" } else { "Selling to" }
          " {@deal.other_name} · "
          <a href="/listings/{@deal.listing_id}">"See the listing"</a>
        </p>
      </hgroup>
      <Progress stage={@deal.bargain.stage}/>
    </header>
    <div class="halves">
      <CurrentStage key={@deal.id} deal={@deal}/>
      <aside class="stack">
        if @deal.bargain.stage.is_meeting() { <MeetingCard deal={@deal}/> }
        <Conversation deal={@deal}/>
      </aside>
    </div>
  </main>
}

view CurrentStage(deal: MyDeal) {
  // It's kept here, so that it stays even if this deal is accepted or ended.
  var report: Report? = none

  task note_shown {
    restart on deal.bargain.revision

    readings.note_shown(deal)
  }

  <div class="stack">
    if @report is some(report) {
      <ReportCard report={report} on_table={deal.bargain.offer.terms} on.dismiss={@report = none}/>
    }
    if deal.is_listing_edited { <EditedNotice description={deal.item.description}/> }
    if deal.has_photo_notice {
      <p class="alert warning">"The listing's photos have changed since this deal began."</p>
    }
    match deal.bargain.stage {
      :offered => <Negotiation deal={deal} on.report={@report = value}/>
      :agreed | :ticked(_) => <Checking deal={deal}/>
      :settled(inspection, outcome) => <Settled
        deal={deal}
        inspection={inspection}
        outcome={outcome}
      />
      :dropped(by) if by == deal.bargain.offer.by => <Ended
        deal={deal}
        by={by}
        how="withdrew this offer"
      />
      :dropped(by) => <Ended deal={deal} by={by} how="declined this offer"/>
      :called_off(by) => <Ended deal={deal} by={by} how="called off this deal"/>
    }
  </div>
}

view EditedNotice(description: Str) {
  <details class="card">
    <summary>"The listing has been edited since the first offer."</summary>
    <p>"This deal is still about the claims below."</p>
    if not description.is_blank() { <p>"The description said: “{description}”"</p> }
  </details>
}

view Settled(deal: MyDeal, inspection: Inspection, outcome: Outcome) {
  <hgroup>
    <h2>
      match outcome {
        :walk_away => "The walk-away point was reached"
        :sale(price) if deal.my_side is :buyer => "You pay {deal.other_name} {dollars(price)}"
        :sale(price) => "{deal.other_name} pays you {dollars(price)}"
      }
    </h2>
    <p>
      if inspection.by == deal.my_side {
        "You ticked, and {deal.other_name} confirmed."
      } else {
        "{deal.other_name} ticked, and you confirmed."
      }
    </p>
  </hgroup>
  <Receipt
    claims={deal.item.claims}
    terms={deal.bargain.offer.terms}
    held={inspection.held}
    is_final={true}
  />
}

view Ended(deal: MyDeal, by: Side, how: Str) {
  <h2>
    if by == deal.my_side { "You {how}" } else { "{deal.other_name} {how}" }
  </h2>
  <div class="void"><TermsSheet claims={deal.item.claims} terms={deal.bargain.offer.terms}/></div>
}

view Progress(stage: Stage) {
  done = steps_done(stage) else return

  <ol class="steps" aria-label="Progress">
    for i, step in ["Agree", "Meet and tick", "Confirm"] key i {
      <li class.done={i < done} aria-current={if i == done { "step" }}>
        <span>
          if i < done { <Icon name={icons.check}/> } else { "{i + 1}" }
        </span>
        {step}
      </li>
    }
  </ol>
}

table steps_done(stage: Stage) -> Int? {
  :offered       => 0
  :agreed        => 1
  :ticked(_)     => 2
  :settled(_, _) => 3
  else           => none
}
