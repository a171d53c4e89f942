// What a buyer or a seller reads about their deals.
import server/backend { User }
import ../share/bargain { Bargain, Side }
import ../share/acts { Act, Meeting }
import ../share/item { Availability, Item }
import ../share/terms { Terms }
import ./access
import ./account
import ./state { Deal, State }

pub data HistoryLine { key number: Int, is_mine: Bool, at: Moment, act: Act }

// A deal as one of its sides sees it.
pub data MyDeal {
  key id: Text,
  listing_id: Text,
  item: Item,
  bargain: Bargain,
  // The page marks what the latest offer changed from these, which may be older than `history`.
  answered_terms: Terms?,
  my_side: Side,
  other_name: Text,
  // This is 0 for a buyer.
  other_buyer_count: Int,
  availability: Availability,
  is_listing_edited: Bool,
  has_photo_notice: Bool,
  meeting: Meeting?,
  history: List<HistoryLine>,
}

const max_events_shown = 500

export query one(user: User, db: State, id: Text) -> MyDeal {
  // Deductions and ticks go by position, so they'd mean something else beside any other claims.
  claim if succeeds {
    db.deal(id) is some(deal)
      and identical(result.item, deal.item)
      and identical(result.bargain, deal.bargain)
      and (result.my_side is :buyer) == (user.id == deal.buyer_id)
  }

  // Nobody goes on with a deal unaware that its photos have changed, and nobody is told so wrongly.
  claim if succeeds
      and db.deal(id) is some(deal)
      and db.listings.row(deal.listing_id) is some(listed) {
    result.has_photo_notice
      == (deal.bargain.stage is :offered | :agreed | :ticked(_)
        and deal.photo_ids is some(at_first)
        and at_first != listed.photos.map(it => it.id))
  }

  // A buyer isn't told how many rivals they have.
  claim if succeeds and result.my_side is :buyer { result.other_buyer_count == 0 }

  claim succeeds
    == (db.deal(id) is some(deal) and (user.id == deal.buyer_id or user.id == deal.seller_id))

  shown(db, user, id, access.deal(db, user, id))
}

fn shown(db: State, user: User, id: Str, deal: Deal) -> MyDeal {
  my_side = access.side(user, deal)
  listing = db.listings.get(deal.listing_id) else panic("a listing is never deleted")
  MyDeal {
    id,
    listing_id: deal.listing_id,
    item: deal.item,
    bargain: deal.bargain,
    answered_terms: access.answered_terms(db, user, id),
    my_side,
    other_name: account.name_of(db, deal.id_of(my_side.other())),
    other_buyer_count: access.other_buyer_count(db, user, deal),
    availability: db.availability(deal.listing_id),
    is_listing_edited: listing.item != deal.item,
    has_photo_notice: not deal.bargain.stage.is_finished()
      and deal.photo_ids is some(ids)
      and ids != listing.photo_ids(),
    meeting: deal.meeting,
    history: access.latest_events(db, user, id, max_events_shown).map(it => HistoryLine {
      number: it.number,
      is_mine: it.by == my_side,
      at: it.at,
      act: it.act,
    }),
  }
}
