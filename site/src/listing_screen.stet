// One listing, as a visitor, a buyer or its seller sees it.
import avatar { Avatar }
import icons { Icon }
import widgets/relative_time { RelativeTime }
import ../../share/inline_text { inlined }
import ../../share/item { Claim }
import ../../src/board { Card, ListingPage, Record }
import ../../src/deal_lists
import ../../src/listings
import ./deal_tables { OffersTable }
import ./format { dollars }
import ./gallery { Gallery }
import ./layout { Layout }

view ListingScreen(id: Text) at "/listings/{id}" in Layout {
  live listing = await Server.board.listing(id)
  live item = @listing.card.item

  <title>{@item.title}</title>
  <main class="flow">
    <header>
      <hgroup>
        <h1>{@item.title}</h1>
        <p>
          "{@item.category.label} · {inlined(@item.area)} · Listed "
          <RelativeTime at={@listing.card.listed_at} is_past={true}/>
        </p>
      </hgroup>
      <span class="price-tag">{dollars(@item.asking_price)}</span>
    </header>
    if @listing.is_mine { <Offers listing_id={id}/> }
    <div class="halves">
      <div class="stack">
        <Gallery card={@listing.card} is_mine={@listing.is_mine}/>
        <p class="description">{@item.description}</p>
      </div>
      <div class="stack">
        <ClaimsCard seller={@listing.seller} record={@listing.record} claims={@item.claims}/>
        if @listing.card.availability is not :for_sale {
          <p class="alert warning">{@listing.card.availability.label}</p>
        }
        if @listing.is_mine {
          <SellerActions card={@listing.card}/>
        } else {
          <BuyerActions listing={@listing}/>
        }
        if @listing.may_moderate {
          <StaffActions listing_id={id} is_taken_down={@listing.is_taken_down}/>
        }
      </div>
    </div>
  </main>
}

view ClaimsCard(seller: Str, record: Record, claims: [Claim]) {
  <div class="card stack">
    <div class="seller">
      <Avatar name={seller}/>
      <div>
        <h2>"{seller} claims"</h2>
        <small class="muted">
          if record.meetings == 0 {
            "No confirmed meetings yet"
          } else {
            "Every listed claim held at {record.as_described} of {record.meetings.with_noun("meeting", "meetings")}"
          }
        </small>
        if record.called_off > 0 {
          <small class="muted">
            "Called off {record.called_off.with_noun("deal", "deals")} after the claims were checked"
          </small>
        }
      </div>
    </div>
    <ul class="claims">
      for stated in claims { <li><Icon name={icons.square_check}/>{stated.text}</li> }
    </ul>
  </div>
}

view BuyerActions(listing: ListingPage) {
  <div class="stack actions">
    if listing.my_deal_id is some(id) {
      <a class="button primary" href="/deals/{id}">"Go to your deal"</a>
    } else if listing.card.availability is :for_sale {
      <a class="button primary" href="/listings/{listing.card.id}/offer">"Make an offer"</a>
      <p class="muted">
        "You name a price, and what each claim takes off it if it turns out to be false."
      </p>
    }
  </div>
}

view SellerActions(card: Card) {
  if card.availability is :reserved | :sold { return }
  <div class="row actions">
    <a class="button" href="/listings/{card.id}/edit"><Icon name={icons.pencil}/>"Edit"</a>
    if card.availability is :for_sale {
      <button on.click={await Server.listings.set_withdrawn(card.id, true)}>
        "Take it off the board"
      </button>
    } else if card.availability is :withdrawn {
      <button class="primary" on.click={await Server.listings.set_withdrawn(card.id, false)}>
        "Put it back on the board"
      </button>
    }
  </div>
}

view StaffActions(listing_id: Str, is_taken_down: Bool) {
  <div class="row">
    <span class="muted">"For staff:"</span>
    <button
      class="small"
      on.click={await Server.listings.set_taken_down(listing_id, not is_taken_down)}
    >
      if is_taken_down { "Restore" } else { "Take down" }
    </button>
  </div>
}

view Offers(listing_id: Str) {
  live all = Server.deal_lists.mine()

  rows = (@all else return).filter(it => it.listing_id == listing_id)

  if rows.is_empty() { return }
  <div class="card stack">
    <h2>"Offers"</h2>
    <OffersTable rows={rows}/>
  </div>
}
