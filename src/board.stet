// The board, which anyone can read.
import text_search
import server/backend { User }
import ../share/item { Category, Item }
import ./access
import ./account
import ./state { State }

pub data Card { key id: Text, item: Item, listed_at: Moment }

// `next` is what to pass as `before` for the following page, if there is one.
pub data BoardPage { cards: List<Card>, next: Text? }

const page_size = 24

// Each word is looked for in every listing, so a pasted essay mustn't count in full.
const max_search_bytes = 100

// Gives the newest listings first.
export query browse(
  db: State,
  search: Text,
  category: Category?,
  before: Text?,
) -> BoardPage by anyone {
  words = search.first_bytes(max_search_bytes)
  page = db.listings.all().reversed().page<Card>(before else "", page_size, (id, saved) => {
    is_in_category = category is none or category == saved.item.category
    if not is_in_category or not mentions(saved.item, words) { return none }
    Card { id, item: saved.item, listed_at: saved.listed_at }
  })

  BoardPage { cards: page.items, next: page.next }
}

fn mentions(item: Item, words: Str) -> Bool {
  claims = item.claims.map(it => it.text).join(" ")
  text = "{item.title} {item.area} {item.description} {claims}"
  words.words().all(word => text_search.contains(text, word))
}

pub data ListingPage { card: Card, seller: Text, is_mine: Bool }

export query listing(user: User?, db: State, id: Text) -> ListingPage by anyone {
  saved = access.listing(db, id)
  ListingPage {
    card: Card { id, item: saved.item, listed_at: saved.listed_at },
    seller: account.name_of(db, saved.seller_id),
    is_mine: access.is_seller(user, saved),
  }
}
