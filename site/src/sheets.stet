// Terms and ticks, set out as on a receipt.
import icons { Icon }
import ../../share/item { Claim }
import ../../share/marks
import ../../share/money { Money }
import ../../share/terms { PricedClaim, Terms }
import ./format { dollars }

// Each amount or added claim that differs from `earlier` is marked, so that a counter can't slip
// one past its reader.
pub view TermsSheet(claims: [Claim], terms: Terms, earlier: Terms? = none) {
  <div class="sheet">
    <p class="line total">
      <span>"Price"</span>
      if earlier is some(was) { <Was earlier={was.price} now={terms.price}/> }
      <b>{dollars(terms.price)}</b>
    </p>
    <h3>"Taken off if it's false"</h3>
    for i, stated in claims key i {
      <p class="line">
        <span>
          {stated.text}
          if terms.is_walk_away(terms.deductions[i]) { <DealBreaker/> }
        </span>
        if earlier is some(was) {
          <Was earlier={was.deductions[i]} now={terms.deductions[i]}/>
        }
        <b>{dollars(terms.deductions[i])}</b>
      </p>
    }
    <AddedLines terms={terms} earlier={earlier?.added else terms.added}/>
    <WalkAwayLine terms={terms} earlier={earlier}/>
  </div>
}

view AddedLines(terms: Terms, earlier: [PricedClaim]) {
  removed = marks.removed(earlier, terms.added)

  if not terms.added.is_empty() or not removed.is_empty() { <AddedHeading/> }
  for i, added in terms.added key i {
    <p class="line">
      <span>
        {added.text}
        if terms.is_walk_away(added.deduction) { <DealBreaker/> }
      </span>
      match marks.mark_for(added, earlier) {
        :unchanged => {}
        :new => <span class="was">"New"</span>
        :was(deduction) => <Was earlier={deduction} now={added.deduction}/>
      }
      <b>{dollars(added.deduction)}</b>
    </p>
  }
  for i, gone in removed key i {
    <p class="line muted">
      <span><del>{gone.text}</del></span>
      <span class="was">"Removed"</span>
      <del>{dollars(gone.deduction)}</del>
    </p>
  }
}

pub view AddedHeading() { <h3>"Added to this deal"</h3> }

view Was(earlier: Money?, now: Money?) {
  if earlier != now {
    <span class="was">"was {earlier.map(it => dollars(it)) else "none"}"</span>
  }
}

pub view WalkAwayLine(terms: Terms, earlier: Terms? = none) {
  point = terms.walk_away_at

  <h3>"Walk-away point"</h3>
  <p class="line">
    <span>
      if point is none {
        "The sale goes ahead whatever fails"
      } else {
        "No sale if the deductions reach"
      }
    </span>
    if earlier is some(was) { <Was earlier={was.walk_away_at} now={point}/> }
    <b>{point.map(it => dollars(it)) else "None"}</b>
  </p>
}

pub view Receipt(claims: [Claim], terms: Terms, held: [Bool], is_final: Bool) {
  <div class="sheet">
    <AgreedPrice terms={terms}/>
    <h3>"What was found"</h3>
    for i, stated in terms.all_claims(claims) key i {
      if i == claims.size { <AddedHeading/> }
      <p class="line finding" class.failed={not held[i]}>
        <Icon name={if held[i] { icons.circle_check } else { icons.circle_x }}/>
        <span>{stated.text}</span>
        <b>
          if held[i] { "Held" } else { "Failed: −{dollars(stated.deduction)}" }
        </b>
      </p>
    }
    <Totals terms={terms} held={held} is_final={is_final}/>
  </div>
}

pub view AgreedPrice(terms: Terms) {
  <p class="line">
    <Icon name={icons.lock}/><span>"Agreed price"</span><b>{dollars(terms.price)}</b>
  </p>
}

pub view Totals(terms: Terms, held: [Bool], is_final: Bool) {
  deducted = terms.deducted(held)

  <h3>"What it comes to"</h3>
  <p class="line"><span>"Deductions"</span><b>{dollars(deducted)}</b></p>
  if terms.walk_away_at is some(point) {
    <p class="line muted"><span>"Walk-away point"</span><b>{dollars(point)}</b></p>
  }
  <p
    class="line total outcome"
    class.final={is_final}
    class.no-sale={terms.is_walk_away(deducted)}
    role="status"
  >
    match terms.outcome(held) {
      :walk_away => {
        <span>"Walk-away point reached"</span>
        <b>"No sale"</b>
      }
      :sale(price) => {
        <span>
          if is_final { "Final price" } else { "Price, once confirmed" }
          if deducted > terms.price { <small>"It never drops below zero."</small> }
        </span>
        <b>{dollars(price)}</b>
      }
    }
  </p>
}

pub view DealBreaker() {
  " "
  <span class="badge warning" data-tip="This one reaches the walk-away point by itself.">
    "Deal-breaker"
  </span>
}
