// The fields for an offer or a counter, and what they'd come to.
import editing { Draft }
import ../../share/item { Item }
import ../../share/terms { Terms }
import ./added_fields { AddedFields }
import ./format { dollars }
import ./layout { MoneyInput }
import ./sheets { DealBreaker }

pub view TermsFields(edit terms: Draft<Terms>, item: Item) {
  <div class="sheet">
    <div>
      <label class="line">
        <span>
          <b>"Price"</b>
          <small>"If every claim holds. The asking price is {dollars(item.asking_price)}."</small>
        </span>
        <MoneyInput aria-label="Price" required value={edit @terms.price}/>
      </label>
    </div>
    <h3>"Taken off if it's false"</h3>
    for i, stated in item.claims key i {
      <div>
        <label class="line">
          <span>
            {stated.text}
            if @terms.value() is some(whole) and whole.is_walk_away(whole.deductions[i]) {
              <DealBreaker/>
            }
          </span>
          <MoneyInput
            aria-label="Deduction: {stated.text}"
            required
            value={edit @terms.deductions[i]}
          />
        </label>
      </div>
    }
    <AddedFields terms={edit @terms}/>
    <h3>"Walk-away point"</h3>
    <div>
      <label class="line">
        <span>
          "No sale if the deductions reach"
          <small>"Leave it blank to go ahead whatever fails."</small>
        </span>
        <MoneyInput aria-label="Walk-away point" value={edit @terms.walk_away_at}/>
      </label>
    </div>
  </div>
  if @terms.value() is some(whole) { <WorstCase terms={whole}/> }
}

pub view WorstCase(terms: Terms) {
  <p class="worst-case muted">
    match terms.outcome(terms.all_deductions().map(_ => false)) {
      :walk_away => "If every claim fails, there's no sale."
      :sale(price) => {
        "If every claim fails, it still sells, for {dollars(price)}."
        if terms.walk_away_at is not none { " The deductions can't reach the walk-away point." }
      }
    }
  </p>
}
