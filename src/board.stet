// The board, which anyone can read.
import text_search
import server/backend { Staff, User }
import server/private_rows
import ../share/item { Availability, Category, Item }
import ./access
import ./account
import ./state { Listing, State }

pub data Card {
  key id: Text,
  item: Item,
  listed_at: Moment,
  availability: Availability,
  is_public: Bool,
  photo_ids: List<Text>,
}

fn card(db: State, id: Str, saved: Listing) -> Card {
  Card {
    id,
    item: saved.item,
    listed_at: saved.listed_at,
    availability: db.availability(id),
    is_public: saved.is_public(),
    photo_ids: saved.photo_ids(),
  }
}

// `before` is what this page was asked for by. `next` is that for the following page, if any.
pub data BoardPage { before: Text?, cards: List<Card>, next: Text? }

const page_size = 24

// Each word is looked for in every listing, so a pasted essay mustn't count in full.
const max_search_bytes = 100

// Gives what's for sale, newest first.
export query browse(
  db: State,
  search: Text,
  category: Category?,
  before: Text?,
) -> BoardPage by anyone {
  words = text_search.fold(search.first_bytes(max_search_bytes))
  page = db.listings.all().reversed().page<Card>(before else "", page_size, (id, saved) => {
    if db.availability(id) is not :for_sale { return none }
    is_in_category = category is none or category == saved.item.category
    if not is_in_category or not mentions(saved.item, words) { return none }
    card(db, id, saved)
  })

  BoardPage { before, cards: page.items, next: page.next }
}

// `words` has already been folded, which takes away case and accents.
fn mentions(item: Item, words: Str) -> Bool {
  claims = item.claims.map(it => it.text).join(" ")
  text = text_search.fold("{item.title} {item.area} {item.description} {claims}")
  words.words().all(word => text.contains(word))
}

// Gives a member's own listings, newest first, including those that are off the board.
export query mine(user: User, db: State) -> List<Card> {
  db.listings
    .all_with_key(it => it.seller, user.id)
    .reversed()
    .map(row => card(db, row.key(), row.value()))
}

export query taken_down(_: Staff, db: State) -> List<Card> {
  var cards = List<Card>()
  for row in db.listings.all().reversed() {
    if row.value().is_taken_down { cards.push(card(db, row.key(), row.value())) }
  }

  cards
}

// How many of a seller's meetings were confirmed, and at how many of those every listed claim held.
// `called_off` is how many deals they called off after ticks, and those aren't among the meetings.
pub data Record { meetings: Int, as_described: Int, called_off: Int }

fn record_of(db: State, seller_id: Str) -> Record {
  as_described = db.deals.count_by(it => it.record, (seller_id, true))
  Record {
    meetings: as_described + db.deals.count_by(it => it.record, (seller_id, false)),
    as_described,
    called_off: db.deals.count_by(it => it.called_off, seller_id),
  }
}

spec fn has_backed_out(db: State, seller_id: Str, deal_id: Str) -> Bool {
  db.deals.row(deal_id) is some(stored)
    and stored.read(private_rows.read_as(stored.owner)) is some(deal)
    and deal.seller_id == seller_id
    and deal.bargain.stage is :called_off(:seller)
    and deal.bargain.is_called_off_after_ticks
}

// Nobody can clean their record, since `State.rules` lets nothing change or delete a finished deal.
pub proof fn called_off_never_drops(before: State, after: State, seller_id: Str) {
  require every id: Text {
    if has_backed_out(before, seller_id, id) {
      identical(after.deals.row(id), before.deals.row(id))
    }
  }

  claim record_of(before, seller_id).called_off <= record_of(after, seller_id).called_off

  earlier = before.deals.rows_with(it => it.called_off, seller_id)
  later = after.deals.rows_with(it => it.called_off, seller_id)
  prove every id: Text {
    if earlier.has(id) { has_backed_out(before, seller_id, id) }
  }

  pigeonhole(earlier.keys(), id => id, later.keys())
}

pub data ListingPage {
  card: Card,
  seller: Text,
  record: Record,
  is_mine: Bool,
  may_moderate: Bool,
  is_taken_down: Bool,
  my_deal_id: Text?,
}

export query listing(user: User?, db: State, id: Text) -> ListingPage by anyone {
  saved = access.listing(db, user, id)
  ListingPage {
    card: card(db, id, saved),
    seller: account.name_of(db, saved.seller_id),
    record: record_of(db, saved.seller_id),
    is_mine: access.is_seller(user, saved),
    may_moderate: access.is_staff(user),
    is_taken_down: saved.is_taken_down,
    my_deal_id: if user is some(buyer) { access.unfinished_deal_id(db, buyer, id) } else { none },
  }
}
