// The fields in which a seller describes what they're selling.
import editing { Draft }
import icons { Icon }
import ../../share/item { Category, Claim, ClaimText, Item, max_claims }
import ./layout { Field, MoneyInput }

pub view ItemFields(edit item: Draft<Item>) {
  <div class="card stack">
    <Field label="What is it?" placeholder="Trek city bike, 54 cm" value={edit @item.title}/>
    <div class="facts">
      <label>
        "Category"
        <select value={edit @item.category}>
          for category in Category.all key category {
            <option value={category.name}>{category.label}</option>
          }
        </select>
      </label>
      <div><label>"Asking price" <MoneyInput value={edit @item.asking_price}/></label></div>
      <Field label="Area" placeholder="Not your address" value={edit @item.area}/>
    </div>
    <div>
      <label>"Description" <textarea rows="3" value={edit @item.description}></textarea></label>
    </div>
  </div>
  <ClaimFields item={edit @item}/>
}

view ClaimFields(edit item: Draft<Item>) {
  live has_room = @item.claims.size < max_claims
  live unused = suggestions(@item.category.value() else :other)
    .filter(text => not @item.claims.any(it => it.text.text() == text))

  fn add_suggestion(text: ClaimText) {
    @item.claims.retain(it => not it.text.text().is_blank())
    @item.claims.push(Draft.of(Claim { id: new_row_id(), text }))
  }

  <div class="card stack">
    <hgroup>
      <h2>"What do you claim?"</h2>
      <p>
        "Write things that you can both check in a minute, with a yes or a no. Buyers will say what each takes off the price if it's false."
      </p>
    </hgroup>
    for i, row in @item.claims {
      <div class="claim-row">
        <div><input aria-label="Claim {i + 1}" value={edit @item.claims[i].text}/></div>
        <button
          type="button"
          class="ghost icon"
          aria-label="Remove claim {i + 1}"
          data-tip="Remove"
          disabled={@item.claims.size == 1}
          on.click={_ = @item.claims.remove(i)}
        >
          <Icon name={icons.x}/>
        </button>
      </div>
    }
    if @has_room {
      <div class="row">
        <button type="button" class="small" on.click={@item.claims.add().id.set(new_row_id())}>
          <Icon name={icons.plus}/>
          "Add a claim"
        </button>
        for text in @unused {
          <button
            type="button"
            class="small suggestion"
            aria-label="Add the claim {text}"
            on.click={add_suggestion(text)}
          >
            {text}
          </button>
        }
      </div>
    }
  </div>
}

fn new_row_id() -> Int { Random.below(1 << 50) }

table suggestions(category: Category) -> List<ClaimText> {
  :bikes       => ["The brakes work", "The tires are new", "It shifts into every gear"]
  :electronics => ["It turns on and charges", "The screen has no cracks", "Every port works"]
  :furniture   => ["It doesn't wobble", "There are no stains", "It doesn't smell of smoke"]
  :appliances  => ["It runs on every setting", "It doesn't leak", "The cord is undamaged"]
  :music       => ["Every note plays", "There are no cracks", "The case is included"]
  :outdoors    => ["There are no rips", "Every zipper closes", "No parts are missing"]
  :tools       => ["It starts the first time", "There's no rust", "The charger is included"]
  :other       => ["Nothing is broken", "No parts are missing", "I have the receipt"]
}
