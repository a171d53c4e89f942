// One deal, from its first offer to its final price.
import ../../src/deal_pages
import ./layout { Layout }
import ./negotiation { Negotiation }
import ./sheets { TermsSheet }

view DealScreen(id: Text) at "/deals/{id}" in Layout {
  live deal = await Server.deal_pages.one(id)

  <title>"{@deal.item.title}, with {@deal.other_name}"</title>
  <main class="flow">
    <hgroup>
      <h1>{@deal.item.title}</h1>
      <p>
        if @deal.my_side is :buyer { "Buying from" } else { "Selling to" }
        " {@deal.other_name} · "
        <a href="/listings/{@deal.listing_id}">"See the listing"</a>
      </p>
    </hgroup>
    <div class="stack">
      if @deal.bargain.stage is :offered {
        <Negotiation deal={@deal}/>
      } else {
        <h2>
          if @deal.bargain.stage.is_finished() { "This deal is over" } else { "The agreed terms" }
        </h2>
        <TermsSheet claims={@deal.item.claims} terms={@deal.bargain.offer.terms}/>
      }
    </div>
  </main>
}
