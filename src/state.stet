// What the server saves, and the rules that it follows. Rows are held in memory, and each change is
// synced to a log on disk before the reply is sent.
import server/attachments
import server/backend_uploads { SavedFile }
import server/members
import server/private_rows { Private, Reader }
import server/saved_state
import server/store
import ../share/bargain { Bargain, Side }
import ../share/acts { Act, Meeting }
import ../share/blanks { reads_as_blank }
import ../share/item { Availability, has_distinct_ids, Item }
import ../share/user_name { UserName }
import ./deal_rules { NewLine, Step }
import ./limits
import ./promises
import ./repeats
import ./roles { Role }

pub data Photo { id: Text, file: SavedFile }

// A listing is withdrawn by its seller, and taken down by staff.
pub data Listing {
  seller_id: Text,
  item: Item,
  listed_at: Moment,
  photos: List<Photo> = [],
  is_withdrawn: Bool = false,
  is_taken_down: Bool = false,
}

pub fn Listing.is_public(self) -> Bool { not @is_withdrawn and not @is_taken_down }

pub fn Listing.photo_ids(self) -> List<Text> { @photos.map(it => it.id) }

pub data ListingIndexes {
  seller: store.Index<Text>,
  // By seller, and when it was listed.
  added: store.Index<(Text, Moment)>,
}

pub ListingIndexes is store.Indexes<Text, Listing> {
  fn add_keys(edit self, _id: Text, listing: Listing) {
    @seller.add(listing.seller_id)
    @added.add((listing.seller_id, listing.listed_at))
  }
}

// One buyer's dealings over one listing. `item` is the listing as they saw it when they first
// offered.
pub data Deal {
  listing_id: Text,
  buyer_id: Text,
  seller_id: Text,
  item: Item,
  bargain: Bargain,
  meeting: Meeting? = none,
  // The listing's photos when the deal began, or none if it began before these were noted. It keeps
  // just their ids, so that a seller can take one back.
  photo_ids: List<Text>? = none,
} where buyer_id != seller_id and bargain.offer.terms.deductions.size == item.claims.size

pub fn Deal.id_of(self, side: Side) -> Text {
  if side is :buyer { @buyer_id } else { @seller_id }
}

// The listed claims' ticks come first. A seller answers to the public for those alone.
fn Deal.has_listed_claims_held(self, held: [Bool]) -> Bool {
  claim result == every i in 0..@item.claims.size { held.get(i) != false }

  first_failure = held.find(false) else return true
  first_failure >= @item.claims.size
}

// How many deals a buyer may start on one listing. Each mails the seller, and stays in their list.
pub const max_tries = 20

// A deal's events are numbered from 0.
pub data Event { number: Int, by: Side, at: Moment, act: Act }

// A private row has one owner, but a deal has two sides. So deals and their events share this
// made-up owner, and access.stet decides who may look inside each.
pub const deal_owner = "deals"

pub data DealIndexes {
  member: store.Index<Text>,
  // By listing, the deal for which it's kept or was sold. A rule allows only one.
  holder: store.Index<Text>,
  // By listing, the deal in which it was sold.
  sale: store.Index<Text>,
  // By listing, the deals that are still on offer.
  on_offer: store.Index<Text>,
  // By listing and buyer. There can only be one.
  unfinished: store.Index<(Text, Text)>,
  // By listing and buyer, finished or not.
  tries: store.Index<(Text, Text)>,
  // Confirmed deals, by their seller and whether every listed claim held.
  record: store.Index<(Text, Bool)>,
  // By seller, the deals that they called off after ticks.
  called_off: store.Index<Text>,
}

pub DealIndexes is store.Indexes<Text, Private<Deal>> {
  fn add_keys(edit self, _id: Text, stored: Private<Deal>) {
    deal = stored.read_for_index(@member)
    @member.add(deal.buyer_id)
    @member.add(deal.seller_id)
    @tries.add((deal.listing_id, deal.buyer_id))
    stage = deal.bargain.stage
    if stage is :offered { @on_offer.add(deal.listing_id) }
    if stage.holds_item() { @holder.add(deal.listing_id) }
    if stage is :settled(inspection, _) {
      @record.add((deal.seller_id, deal.has_listed_claims_held(inspection.held)))
    }

    if stage is :called_off(:seller) and deal.bargain.is_called_off_after_ticks {
      @called_off.add(deal.seller_id)
    }

    if stage.is_sold() { @sale.add(deal.listing_id) }
    if not stage.is_finished() { @unfinished.add_unique((deal.listing_id, deal.buyer_id)) }
  }
}

pub data EventIndexes {
  // Offers and counters, by their deal and whether its buyer made them.
  offers: store.Index<(Text, Bool)>,
  // Lines that have a limit, by their deal, whether its buyer sent them, their allowance and their
  // time.
  sent: store.Index<(Text, Bool, Int, Moment)>,
}

pub EventIndexes is store.Indexes<(Text, Int), Private<Event>> {
  fn add_keys(edit self, key: (Text, Int), stored: Private<Event>) {
    event = stored.read_for_index(@offers)
    if event.act is :moved(:offer(_)) { @offers.add((key.0, event.by is :buyer)) }
    if limits.allowance_for(event) is some(allowance) {
      @sent.add((key.0, event.by is :buyer, Int(allowance), event.at))
    }
  }
}

pub type State {
  // By user id. Show these to others, and not email addresses.
  pub names: store.Table<Text, UserName> = store.Table(),
  // by id
  pub wants_mail: store.Table<Text, Bool> = store.Table(),  // by user id, and true if it's missing
  pub listings: store.Table<Text, Listing, store.InMemory, ListingIndexes> = store.Table(),
  pub deals: store.Table<Text, Private<Deal>, store.InMemory, DealIndexes> = store.Table(),
  // by deal and number
  pub events: store.Table<(Text, Int), Private<Event>, store.InMemory, EventIndexes> =
    store.Table(),
}

pub State is store.Tables

// What's saved, whoever is asking. Only a claim can use these two.
pub spec fn State.deal(self, id: Str) -> Deal? {
  @deals.row(id)?.read(private_rows.read_as(deal_owner))
}

pub spec fn State.event(self, deal_id: Str, number: Int) -> Event? {
  @events.row((deal_id, number))?.read(private_rows.read_as(deal_owner))
}

// Whether it's reserved or sold is worked out from the deals, so the two can't disagree.
pub fn State.availability(self, listing_id: Str) -> Availability {
  claim (result is :for_sale)
    == (@listings.row(listing_id) is some(row)
      and not row.is_withdrawn
      and not row.is_taken_down
      and not promises.is_promised(self, listing_id))

  spec sales = @deals.rows_with(it => it.sale, listing_id)
  prove every id: Text {
    if sales.has(id) { promises.is_promise(self, id, listing_id) }
  }

  prove if sales.size() > 0 { promises.is_promise(self, sales.keys()[0], listing_id) }
  listing = @listings.get(listing_id) else panic("a listing is never deleted")
  if @deals.count_by(it => it.sale, listing_id) > 0 { return :sold }
  if @is_held(listing_id) { return :reserved }
  if listing.is_taken_down { return :taken_down }
  if listing.is_withdrawn { :withdrawn } else { :for_sale }
}

pub fn State.is_held(self, listing_id: Str) -> Bool {
  claim every id: Text {
    if promises.is_promise(self, id, listing_id) { result }
  }

  claim if result { promises.is_promised(self, listing_id) }

  spec holders = @deals.rows_with(it => it.holder, listing_id)
  prove every id: Text {
    if holders.has(id) { promises.is_promise(self, id, listing_id) }
  }

  prove if holders.size() > 0 { promises.is_promise(self, holders.keys()[0], listing_id) }
  @deals.count_by(it => it.holder, listing_id) > 0
}

pub const database = saved_state.Database<State>.new()

// Users sign in with an email address that they've shown is theirs. Their session is in a cookie.
pub const store_options: saved_state.Options = saved_state.Options {
  files: attachments.Options { max_bytes_per_owner: 200_000_000, max_files_per_owner: 600 },
  members: members.Options {
    token_transport: :cookie,
    names: :confirmed_emails,
    // So that an admin who leaves can be removed by another. Any admin can then demote or disable
    // the rest.
    top_role: Role.admin.rank(),
  },
}

pub State is saved_state.Stored {
  keeps_members = true
  keeps_jobs = true
  keeps_files = true
  staff_role = Role.staff.rank()  // The lowest rank for an export that takes `Staff`.

  // This runs after every change, whichever mutation, job or sign-up made it. If a rule is broken,
  // nothing is saved.
  fn rules(before: State, after: State, edit tx: saved_state.Tx) {
    State { names, wants_mail, listings, deals, events } = after

    only_own_name = names.all_changes(before.names, (member_id, _, _) => member_id == tx.user_id)
    kept_names = tx.keeps_rule(
      "only staff can set someone else's name",
      only_own_name or tx.role >= Role.staff.rank(),
    )
    proved require kept_names

    no_blank_names = names.all_new_values(before.names, it => it, it => not reads_as_blank(it))
    kept_no_blank_names = tx.keeps_rule("a new name doesn't read as blank", no_blank_names)
    proved require kept_no_blank_names

    only_own_choice = wants_mail.all_changes(before.wants_mail, (id, _, _) => id == tx.user_id)
    kept_choice = tx.keeps_rule("nobody turns someone else's mail on or off", only_own_choice)
    proved require kept_choice

    only_own_listings = listings.all_changes(before.listings, (_, old_row, new_row) => {
      later = new_row else return false
      earlier = old_row else return later.seller_id == tx.user_id
      is_own = earlier.seller_id == tx.user_id and later.seller_id == tx.user_id
      is_own or later == Listing { ..earlier, is_taken_down: later.is_taken_down }
    })

    kept_listings = tx.keeps_rule("only its seller can add or edit a listing", only_own_listings)
    proved require kept_listings

    is_unmoderated = listings.all_changes(before.listings, (_, earlier, later) => {
      later?.is_taken_down == (earlier?.is_taken_down else false)
    })

    kept_moderation = tx.keeps_rule(
      "only staff take down or restore a listing",
      is_unmoderated or tx.role >= Role.staff.rank(),
    )
    proved require kept_moderation

    is_held_item_fixed = listings.all_changes(before.listings, (id, old_row, new_row) => {
      earlier = old_row else return true
      later = new_row else return false
      (later.item == earlier.item and later.is_withdrawn == earlier.is_withdrawn)
        or not (before.is_held(id) or after.is_held(id))
    })

    kept_held_item =
      tx.keeps_rule("a reserved or sold listing isn't edited or withdrawn", is_held_item_fixed)
    proved require kept_held_item

    are_photos_fixed = listings.all_changes(before.listings, (id, earlier, later) => {
      earlier is none
        or later?.photos == earlier?.photos
        or before.availability(id) is not :reserved
    })

    kept_photos = tx.keeps_rule("a reserved listing's photos don't change", are_photos_fixed)
    proved require kept_photos

    has_own_ids =
      listings.all_new_values(before.listings, it => it.item.claims, it => has_distinct_ids(it))
    kept_own_ids = tx.keeps_rule("no two of a listing's claims have the same id", has_own_ids)
    proved require kept_own_ids

    no_blank_items = listings.all_new_values(
      before.listings,
      it => it.item,
      item => {
        not reads_as_blank(item.title)
          and not reads_as_blank(item.area)
          and item.claims.all(it => not reads_as_blank(it.text))
      },
    )

    kept_no_blank_items =
      tx.keeps_rule("a listing's title, area and claims don't read as blank", no_blank_items)
    proved require kept_no_blank_items

    has_real_time = listings.all_changes(before.listings, (_, earlier, later) => {
      later?.listed_at == (earlier?.listed_at else tx.now)
    })

    kept_time = tx.keeps_rule("a listing keeps the time at which it was added", has_real_time)
    proved require kept_time

    has_listings_left = listings.size() <= before.listings.size()
      or limits.counted_listings(before, tx.user_id, tx.now).size
          + listings.size()
          - before.listings.size()
        <= limits.max_listings
    kept_listing_limit =
      tx.keeps_rule("a member adds only so many listings a day", has_listings_left)
    proved require kept_listing_limit

    is_history_kept = events.all_old_rows(before.events, _ => false)
    kept_history = tx.keeps_rule("a deal's history is never rewritten", is_history_kept)
    proved require kept_history

    reader = private_rows.read_as(deal_owner)
    begins_as_offer = deals.all_changes(before.deals, (_, earlier, later) => {
      earlier is not none
        or (later?.read(reader) is some(deal) and before.is_first_offer(deal, tx.user_id))
    })

    kept_beginning =
      tx.keeps_rule("a deal begins as its buyer's offer on a listing", begins_as_offer)
    proved require kept_beginning

    has_tries_left = deals.all_changes(before.deals, (_, earlier, later) => {
      earlier is not none
        or (later?.read(reader) is some(deal)
          and deals.count_by(it => it.tries, (deal.listing_id, deal.buyer_id)) <= max_tries)
    })

    kept_tries = tx.keeps_rule("a buyer starts only so many deals on a listing", has_tries_left)
    proved require kept_tries

    has_no_repeats = deals.all_changes(before.deals, (_, old_row, new_row) => {
      later = new_row?.read(reader) else return true
      added = later.bargain.offer.terms.added
      old_row?.read(reader)?.bargain.offer.terms.added == added
        or repeats.find(later.item.claims, added) is none
    })

    kept_no_repeats = tx.keeps_rule("an added claim doesn't repeat another", has_no_repeats)
    proved require kept_no_repeats

    no_blank_added = deals.all_changes(before.deals, (_, old_row, new_row) => {
      added = new_row?.read(reader)?.bargain.offer.terms.added else return true
      old_row?.read(reader)?.bargain.offer.terms.added == added
        or added.all(it => not reads_as_blank(it.text))
    })

    kept_no_blank_added = tx.keeps_rule("an added claim doesn't read as blank", no_blank_added)
    proved require kept_no_blank_added

    is_by_a_side = all_steps(before, after, reader, tx.user_id, step => step.is_by_a_side())
    kept_sides = tx.keeps_rule("only its buyer and seller can change a deal", is_by_a_side)
    proved require kept_sides

    keeps_people_and_item =
      all_steps(before, after, reader, tx.user_id, step => step.keeps_people_and_item())
    kept_subject = tx.keeps_rule("a deal's people and claims never change", keeps_people_and_item)
    proved require kept_subject

    is_in_own_name = all_steps(before, after, reader, tx.user_id, step => step.is_in_own_name())
    kept_own_name =
      tx.keeps_rule("nobody offers, ticks or ends a deal in someone else's name", is_in_own_name)
    proved require kept_own_name

    raises_revision = all_steps(before, after, reader, tx.user_id, step => step.raises_revision())
    kept_revision = tx.keeps_rule("each move raises the revision", raises_revision)
    proved require kept_revision

    is_fair_acceptance =
      all_steps(before, after, reader, tx.user_id, step => step.is_fair_acceptance())
    kept_acceptance =
      tx.keeps_rule("an offer is accepted as it is, by the other side", is_fair_acceptance)
    proved require kept_acceptance

    keeps_accepted_terms =
      all_steps(before, after, reader, tx.user_id, step => step.keeps_accepted_terms())
    kept_terms = tx.keeps_rule("terms can't change after acceptance", keeps_accepted_terms)
    proved require kept_terms

    ticks_each_claim = all_steps(before, after, reader, tx.user_id, step => step.ticks_each_claim())
    kept_ticks = tx.keeps_rule("there's one tick for each claim", ticks_each_claim)
    proved require kept_ticks

    is_fair_confirmation =
      all_steps(before, after, reader, tx.user_id, step => step.is_fair_confirmation())
    kept_confirmation =
      tx.keeps_rule("ticks are confirmed as they are, by the other side", is_fair_confirmation)
    proved require kept_confirmation

    has_right_outcome =
      all_steps(before, after, reader, tx.user_id, step => step.has_right_outcome())
    kept_outcome =
      tx.keeps_rule("the outcome follows from the terms and the ticks", has_right_outcome)
    proved require kept_outcome

    was_unfinished = all_steps(before, after, reader, tx.user_id, step => step.was_unfinished())
    kept_finished = tx.keeps_rule("a finished deal never changes", was_unfinished)
    proved require kept_finished

    marks_late_call_off =
      all_steps(before, after, reader, tx.user_id, step => step.marks_late_call_off())
    kept_mark =
      tx.keeps_rule("a deal that's called off says whether it had ticks", marks_late_call_off)
    proved require kept_mark

    has_one_holder = all_steps(before, after, reader, tx.user_id, step => {
      not step.takes_item() or deals.count_by(it => it.holder, step.later.listing_id) <= 1
    })

    kept_one_holder = tx.keeps_rule("an item is never promised to two buyers", has_one_holder)
    proved require kept_one_holder

    // The guard above trusts the index, and this doesn't.
    if not tx.skips_proof {
      proved require if promises.none_twice(before) { promises.none_twice(after) }
    }

    offers_wait = deals.all_changes(before.deals, (_, old_row, new_row) => {
      later = new_row?.read(reader) else return false
      was_on_offer = old_row is none or old_row?.read(reader)?.bargain.stage is some(:offered)
      not was_on_offer or later.bargain.stage is :dropped(_) or before.is_on_board(later.listing_id)
    })

    kept_waiting = tx.keeps_rule("offers wait while their listing is off the board", offers_wait)
    proved require kept_waiting

    is_by_its_author = all_new_lines(before, after, reader, line => line.is_by(tx.user_id))
    kept_author =
      tx.keeps_rule("a line of history is one side's, in their own name", is_by_its_author)
    proved require kept_author

    is_latest = all_new_lines(before, after, reader, line => line.is_latest(tx.now))
    kept_order =
      tx.keeps_rule("a line of history is added at the end, with its real time", is_latest)
    proved require kept_order

    is_true = all_new_lines(before, after, reader, line => line.is_true())
    kept_truth = tx.keeps_rule("a line of history says what happened to the deal", is_true)
    proved require kept_truth

    no_blank_lines = all_new_lines(before, after, reader, line => line.has_no_blank_text())
    kept_no_blank_lines =
      tx.keeps_rule("a message or a place doesn't read as blank", no_blank_lines)
    proved require kept_no_blank_lines

    has_allowance_left = all_new_lines(before, after, reader, line => line.is_within_limit(before))
    kept_allowance =
      tx.keeps_rule("a side sends only so much in a deal in a day", has_allowance_left)
    proved require kept_allowance

    is_recorded = deals.all_changes(before.deals, (id, _, _) => {
      events.get((id, before.events.count_under(id)))?.read(reader) is some(line)
        and line.act is not :said(_)
    })

    kept_record = tx.keeps_rule("each change to a deal is in its history", is_recorded)
    proved require kept_record
  }
}

fn State.is_on_board(self, listing_id: Str) -> Bool {
  @listings.get(listing_id) is some(listing) and listing.is_public() and not @is_held(listing_id)
}

fn State.is_first_offer(self, deal: Deal, user_id: Str) -> Bool {
  listing = @listings.get(deal.listing_id) else return false
  deal.buyer_id == user_id
    and deal.seller_id == listing.seller_id
    and deal.item == listing.item
    and deal.photo_ids == listing.photo_ids()
    and deal.bargain.stage is :offered
    and deal.bargain.offer.by is :buyer
}

// Whether every edit to a deal follows `rule`. Deleting a deal breaks all of them.
fn all_steps(
  before: State,
  after: State,
  reader: Reader,
  user_id: Str,
  rule: fn(Step) -> Bool,
) -> Bool {
  after.deals.all_changes(before.deals, (_, old_row, new_row) => {
    if old_row is none { return true }
    earlier = old_row?.read(reader) else return false
    later = new_row?.read(reader) else return false
    rule(Step { earlier, later, user_id })
  })
}

// Whether every line that's added to a history follows `rule`. One with no deal breaks all of them.
fn all_new_lines(before: State, after: State, reader: Reader, rule: fn(NewLine) -> Bool) -> Bool {
  after.events.all_changes(before.events, (key, _, new_row) => {
    (id, position) = key
    event = new_row?.read(reader) else return false
    later = after.deals.get(id)?.read(reader) else return false
    earlier = before.deals.get(id)?.read(reader)
    rule(NewLine {
      deal_id: id,
      event,
      position,
      lines_before: before.events.count_under(id),
      earlier,
      later,
    })
  })
}
