// A buyer's first offer on a listing.
import calls
import editing { Draft }
import router
import ../../share/inline_text { inlined }
import ../../share/item { Item }
import ../../share/terms { Terms }
import ../../src/deals
import ./layout { Layout }
import ./terms_fields { TermsFields }

view OfferScreen(id: Text) at "/listings/{id}/offer" in Layout {
  live listed = await Server.deals.item_to_buy(id)
  live decision = calls.deciding_on(@listed)

  <title>"Make an offer"</title>
  <main class="flow narrow">
    <hgroup>
      <h1>"Make an offer"</h1>
      <p>
        "Say what you'd pay for "
        <a href="/listings/{id}">{inlined(@listed.title)}</a>
        ", and what each flaw would take off. The seller can accept or counter."
      </p>
    </hgroup>
    // Deductions go by position, so the form has to start over if the seller edits the claims.
    <OfferForm
      key={@listed.claims.map(it => it.text)}
      item={@listed}
      on.send={
        deal_id = await Server.deals.offer(id, @decision.seen, value)
        router.replace("/deals/{deal_id}")
      }
    />
  </main>
}

view OfferForm(item: Item, on.send: Terms) {
  // Deductions start blank, so that nobody gives up a claim by overlooking it.
  var draft = Draft<Terms>.blank().preset((edit new) => {
    new.price.set(item.asking_price)
    for _ in item.claims { _ = new.deductions.add() }
  })

  <form edits={edit @draft} key="offer" on.submit={await on.send(form)}>
    <TermsFields terms={edit @draft} item={item}/>
    <footer><button class="primary">"Send offer"</button></footer>
  </form>
}
