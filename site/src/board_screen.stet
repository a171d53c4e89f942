// The first screen, which has everything that's for sale.
import ../../share/item { Category }
import ../../src/board
import ./layout { Layout }
import ./tiles { CategoryIcon, Tile }

view BoardScreen(
  edit search: Text = "",
  edit category: Category? = none,
  edit before: Text? = none,
) at "/" in Layout {
  live page = await Server.board.browse(@search, @category, @before)
  var is_turning = false

  fn turn_to(cursor: Text?) { (@before, @is_turning) = (cursor, true) }

  // This waits for the new page, or the browser would follow a listing that's on both.
  task show_first_listing {
    run while @is_turning and @page.before == @before

    Window.scroll_to("listings")
    @is_turning = false
  }

  <title>"As Described: used goods without the doorstep haggle"</title>
  <main class="flow">
    <Introduction/>
    <search class="stack">
      <input
        type="search"
        aria-label="Search"
        placeholder="Search by item, claim or area"
        value={edit @search}
        on.input={@before = none}
      />
      <Categories chosen={@category} on.choose={(@category, @before) = (value, none)}/>
    </search>
    if @page.cards.is_empty() {
      <p class="empty">
        if @search.is_blank() and @category is none {
          "Nothing is for sale yet."
        } else {
          "Nothing matches that."
        }
      </p>
    }
    <ul id="listings" class="tiles">
      for card in @page.cards { <Tile card={card}/> }
    </ul>
    <nav class="row" aria-label="Pages">
      if @before is not none {
        <button on.click={turn_to(none)}>"Newest listings"</button>
      }
      if @page.next is some(next) {
        <button class="end" on.click={turn_to(next)}>"Older listings"</button>
      }
    </nav>
  </main>
}

view Introduction() {
  <div class="introduction">
    <h1>"Agree on the flaws " <em>"before"</em> " you meet."</h1>
    <ol>
      <li><b>"Sellers make claims."</b> <span>"The brakes work. The tires are new."</span></li>
      <li><b>"You both price them."</b> <span>"If the tires aren't new, that's $30 off."</span></li>
      <li><b>"Meet and tick."</b> <span>"What held sets the price. Nobody haggles."</span></li>
    </ol>
  </div>
}

view Categories(chosen: Category?, on.choose: Category?) {
  <div class="categories" role="group" aria-label="Category">
    <button aria-pressed={chosen is none} on.click={on.choose(none)}>"Everything"</button>
    for category in Category.all key category {
      <button aria-pressed={chosen == category} on.click={on.choose(category)}>
        <CategoryIcon category={category}/>
        {category.label}
      </button>
    }
  </div>
}
