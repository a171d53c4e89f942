// The rules about listings, which `State.rules` applies to every change.
import server/saved_state { Tx }
import ../share/blanks { reads_as_blank }
import ../share/item { has_distinct_ids }
import ./limits
import ./roles { Role }
import ./state { Listing, State }

pub fn keep_who_may_edit(before: State, after: State, edit tx: Tx) {
  only_own_listings = after.listings.all_changes(before.listings, (_, old_row, new_row) => {
    later = new_row else return false
    earlier = old_row else return later.seller_id == tx.user_id
    is_own = earlier.seller_id == tx.user_id and later.seller_id == tx.user_id
    is_own or later == Listing { ..earlier, is_taken_down: later.is_taken_down }
  })

  kept_listings = tx.keeps_rule("only its seller can add or edit a listing", only_own_listings)
  proved require kept_listings

  is_unmoderated = after.listings.all_changes(before.listings, (_, earlier, later) => {
    later?.is_taken_down == (earlier?.is_taken_down else false)
  })

  kept_moderation = tx.keeps_rule(
    "only staff take down or restore a listing",
    is_unmoderated or tx.role >= Role.staff.rank(),
  )
  proved require kept_moderation
}

pub fn keep_promised_item(before: State, after: State, edit tx: Tx) {
  is_held_item_fixed = after.listings.all_changes(before.listings, (id, old_row, new_row) => {
    earlier = old_row else return true
    later = new_row else return false
    (later.item == earlier.item and later.is_withdrawn == earlier.is_withdrawn)
      or not (before.is_held(id) or after.is_held(id))
  })

  kept_held_item =
    tx.keeps_rule("a reserved or sold listing isn't edited or withdrawn", is_held_item_fixed)
  proved require kept_held_item

  are_photos_fixed = after.listings.all_changes(before.listings, (id, earlier, later) => {
    earlier is none or later?.photos == earlier?.photos or before.availability(id) is not :reserved
  })

  kept_photos = tx.keeps_rule("a reserved listing's photos don't change", are_photos_fixed)
  proved require kept_photos
}

pub fn keep_contents(before: State, after: State, edit tx: Tx) {
  has_own_ids =
    after.listings.all_new_values(before.listings, it => it.item.claims, it => has_distinct_ids(it))
  kept_own_ids = tx.keeps_rule("no two of a listing's claims have the same id", has_own_ids)
  proved require kept_own_ids

  has_no_blanks = after.listings.all_new_values(
    before.listings,
    it => it.item,
    item => {
      not reads_as_blank(item.title)
        and not reads_as_blank(item.area)
        and item.claims.all(it => not reads_as_blank(it.text))
    },
  )

  kept_no_blanks =
    tx.keeps_rule("a listing's title, area and claims don't read as blank", has_no_blanks)
  proved require kept_no_blanks
}

pub fn keep_daily_limit(before: State, after: State, edit tx: Tx) {
  has_real_time = after.listings.all_changes(before.listings, (_, earlier, later) => {
    later?.listed_at == (earlier?.listed_at else tx.now)
  })

  kept_time = tx.keeps_rule("a listing keeps the time at which it was added", has_real_time)
  proved require kept_time

  has_listings_left = after.listings.size() <= before.listings.size()
    or limits.counted_listings(before, tx.user_id, tx.now).size
        + after.listings.size()
        - before.listings.size()
      <= limits.max_listings
  kept_limit = tx.keeps_rule("a member adds only so many listings a day", has_listings_left)
  proved require kept_limit
}
