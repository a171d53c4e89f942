// Terms, set out as on a receipt.
import ../../share/item { Claim }
import ../../share/terms { Terms }
import ./format { dollars }

pub view TermsSheet(claims: [Claim], terms: Terms) {
  <div class="sheet">
    <p class="line total"><span>"Price"</span><b>{dollars(terms.price)}</b></p>
    <h3>"Taken off if it's false"</h3>
    for i, stated in claims key i {
      <p class="line">
        <span>
          {stated.text}
          if terms.is_walk_away(terms.deductions[i]) { <DealBreaker/> }
        </span>
        <b>{dollars(terms.deductions[i])}</b>
      </p>
    }
    <h3>"Walk-away point"</h3>
    <p class="line">
      if terms.walk_away_at is some(point) {
        <span>"No sale if the deductions reach"</span>
        <b>{dollars(point)}</b>
      } else {
        <span>"The sale goes ahead whatever fails"</span>
        <b>"None"</b>
      }
    </p>
  </div>
}

pub view DealBreaker() {
  <span class="badge warning" data-tip="This one reaches the walk-away point by itself.">
    "Deal-breaker"
  </span>
}
