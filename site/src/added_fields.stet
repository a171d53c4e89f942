// The fields for the claims that an offer or a counter adds to the listed ones.
import editing { Draft }
import icons { Icon }
import ../../share/terms { max_added, Terms }
import ./layout { MoneyInput }
import ./sheets { AddedHeading, DealBreaker }

pub view AddedFields(edit terms: Draft<Terms>) {
  fn add_row() {
    _ = @terms.added.add()
    Window.focus("added-claim-{@terms.added.size - 1}")
  }

  if not @terms.added.is_empty() { <AddedHeading/> }
  for i, _ in @terms.added key i {
    <div class="added-row">
      <div>
        <textarea
          id="added-claim-{i}"
          aria-label="Added claim {i + 1}"
          placeholder="Something that you can both check"
          rows="2"
          enterkeyhint="next"
          value={edit @terms.added[i].text}
          on.keydown.enter.prevent={Window.focus("added-deduction-{i}")}
        ></textarea>
      </div>
      <button
        type="button"
        class="ghost icon"
        aria-label="Remove added claim {i + 1}"
        data-tip="Remove"
        // The next row takes this one's place, so a double click would remove that too.
        on.click={if event.click_count <= 1 { _ = @terms.added.remove(i) }}
      >
        <Icon name={icons.x}/>
      </button>
      <div class="added-deduction">
        <label class="line">
          <span>
            <span class="muted">"Taken off if it's false"</span>
            if @terms.value() is some(whole) and whole.is_walk_away(whole.added[i].deduction) {
              <DealBreaker/>
            }
          </span>
          <MoneyInput
            id="added-deduction-{i}"
            aria-label="Deduction: added claim {i + 1}"
            required
            value={edit @terms.added[i].deduction}
          />
        </label>
      </div>
    </div>
  }
  if @terms.added.size < max_added {
    <div class="row actions">
      <button type="button" on.click={add_row()}><Icon name={icons.plus}/>"Add a claim"</button>
    </div>
  } else {
    <small class="muted">"An offer can add up to {max_added} claims."</small>
  }
}
