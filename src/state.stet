// What the server saves. Rows are held in memory, and each change is synced to a log on disk before
// the reply is sent. `State.rules`, at the end, leads to the rules that every change follows.
import server/attachments
import server/backend_uploads { SavedFile }
import server/members
import server/private_rows { Private }
import server/saved_state
import server/store
import ../share/bargain { Bargain, Side }
import ../share/acts { Act, Meeting }
import ../share/item { Availability, Item }
import ../share/user_name { UserName }
import ./deal_rules
import ./history_rules
import ./limits
import ./listing_rules
import ./member_rules
import ./promises
import ./roles { Role }

pub data Photo { id: Text, file: SavedFile }

// A listing is withdrawn by its seller, and taken down by staff.
pub data Listing {
  seller_id: Text,
  item: Item,
  listed_at: Moment,
  photos: List<Photo> = [],
  is_withdrawn: Bool = false,
  is_taken_down: Bool = false,
}

pub fn Listing.is_public(self) -> Bool { not @is_withdrawn and not @is_taken_down }

pub fn Listing.photo_ids(self) -> List<Text> { @photos.map(it => it.id) }

pub data ListingIndexes {
  seller: store.Index<Text>,
  // By seller, and when it was listed.
  added: store.Index<(Text, Moment)>,
}

pub ListingIndexes is store.Indexes<Text, Listing> {
  fn add_keys(edit self, _id: Text, listing: Listing) {
    @seller.add(listing.seller_id)
    @added.add((listing.seller_id, listing.listed_at))
  }
}

// One buyer's dealings over one listing. `item` is the listing as they saw it when they first
// offered.
pub data Deal {
  listing_id: Text,
  buyer_id: Text,
  seller_id: Text,
  item: Item,
  bargain: Bargain,
  meeting: Meeting? = none,
  // The listing's photos when the deal began, or none if it began before these were noted. It keeps
  // just their ids, so that a seller can take one back.
  photo_ids: List<Text>? = none,
} where buyer_id != seller_id and bargain.offer.terms.deductions.size == item.claims.size

pub fn Deal.id_of(self, side: Side) -> Text {
  if side is :buyer { @buyer_id } else { @seller_id }
}

// The listed claims' ticks come first. A seller answers to the public for those alone.
fn Deal.has_listed_claims_held(self, held: [Bool]) -> Bool {
  claim result == every i in 0..@item.claims.size { held.get(i) != false }

  first_failure = held.find(false) else return true
  first_failure >= @item.claims.size
}

// How many deals a buyer may start on one listing. Each mails the seller, and stays in their list.
pub const max_tries = 20

// A deal's events are numbered from 0.
pub data Event { number: Int, by: Side, at: Moment, act: Act }

// A private row has one owner, but a deal has two sides. So deals and their events share this
// made-up owner, and access.stet decides who may look inside each.
pub const deal_owner = "deals"

pub data DealIndexes {
  member: store.Index<Text>,
  // By listing, the deal for which it's kept or was sold. A rule allows only one.
  holder: store.Index<Text>,
  // By listing, the deal in which it was sold.
  sale: store.Index<Text>,
  // By listing, the deals that are still on offer.
  on_offer: store.Index<Text>,
  // By listing and buyer. There can only be one.
  unfinished: store.Index<(Text, Text)>,
  // By listing and buyer, finished or not.
  tries: store.Index<(Text, Text)>,
  // Confirmed deals, by their seller and whether every listed claim held.
  record: store.Index<(Text, Bool)>,
  // By seller, the deals that they called off after ticks.
  called_off: store.Index<Text>,
}

pub DealIndexes is store.Indexes<Text, Private<Deal>> {
  fn add_keys(edit self, _id: Text, stored: Private<Deal>) {
    deal = stored.read_for_index(@member)
    @member.add(deal.buyer_id)
    @member.add(deal.seller_id)
    @tries.add((deal.listing_id, deal.buyer_id))
    stage = deal.bargain.stage
    if stage is :offered { @on_offer.add(deal.listing_id) }
    if stage.holds_item() { @holder.add(deal.listing_id) }
    if stage is :settled(inspection, _) {
      @record.add((deal.seller_id, deal.has_listed_claims_held(inspection.held)))
    }

    if stage is :called_off(:seller) and deal.bargain.is_called_off_after_ticks {
      @called_off.add(deal.seller_id)
    }

    if stage.is_sold() { @sale.add(deal.listing_id) }
    if not stage.is_finished() { @unfinished.add_unique((deal.listing_id, deal.buyer_id)) }
  }
}

pub data EventIndexes {
  // Offers and counters, by their deal and whether its buyer made them.
  offers: store.Index<(Text, Bool)>,
  // Lines that have a limit, by their deal, whether its buyer sent them, their allowance and their
  // time.
  sent: store.Index<(Text, Bool, Int, Moment)>,
}

pub EventIndexes is store.Indexes<(Text, Int), Private<Event>> {
  fn add_keys(edit self, key: (Text, Int), stored: Private<Event>) {
    event = stored.read_for_index(@offers)
    if event.act is :moved(:offer(_)) { @offers.add((key.0, event.by is :buyer)) }
    if limits.allowance_for(event) is some(allowance) {
      @sent.add((key.0, event.by is :buyer, Int(allowance), event.at))
    }
  }
}

pub type State {
  // By user id. Show these to others, and not email addresses.
  pub names: store.Table<Text, UserName> = store.Table(),
  // By user id, and true if it's missing.
  pub wants_mail: store.Table<Text, Bool> = store.Table(),
  // By id.
  pub listings: store.Table<Text, Listing, store.InMemory, ListingIndexes> = store.Table(),
  // By id.
  pub deals: store.Table<Text, Private<Deal>, store.InMemory, DealIndexes> = store.Table(),
  // By deal and number.
  pub events: store.Table<(Text, Int), Private<Event>, store.InMemory, EventIndexes> =
    store.Table(),
}

pub State is store.Tables

// What's saved, whoever is asking. Only a claim can use these two.
pub spec fn State.deal(self, id: Str) -> Deal? {
  @deals.row(id)?.read(private_rows.read_as(deal_owner))
}

pub spec fn State.event(self, deal_id: Str, number: Int) -> Event? {
  @events.row((deal_id, number))?.read(private_rows.read_as(deal_owner))
}

// Whether it's reserved or sold is worked out from the deals, so the two can't disagree.
pub fn State.availability(self, listing_id: Str) -> Availability {
  claim (result is :for_sale)
    == (@listings.row(listing_id) is some(row)
      and not row.is_withdrawn
      and not row.is_taken_down
      and not promises.is_promised(self, listing_id))

  spec sales = @deals.rows_with(it => it.sale, listing_id)
  prove every id: Text {
    if sales.has(id) { promises.is_promise(self, id, listing_id) }
  }

  prove if sales.size() > 0 { promises.is_promise(self, sales.keys()[0], listing_id) }
  listing = @listings.get(listing_id) else panic("a listing is never deleted")
  if @deals.count_by(it => it.sale, listing_id) > 0 { return :sold }
  if @is_held(listing_id) { return :reserved }
  if listing.is_taken_down { return :taken_down }
  if listing.is_withdrawn { :withdrawn } else { :for_sale }
}

pub fn State.is_held(self, listing_id: Str) -> Bool {
  claim every id: Text {
    if promises.is_promise(self, id, listing_id) { result }
  }

  claim if result { promises.is_promised(self, listing_id) }

  spec holders = @deals.rows_with(it => it.holder, listing_id)
  prove every id: Text {
    if holders.has(id) { promises.is_promise(self, id, listing_id) }
  }

  prove if holders.size() > 0 { promises.is_promise(self, holders.keys()[0], listing_id) }
  @deals.count_by(it => it.holder, listing_id) > 0
}

pub const database = saved_state.Database<State>.new()

// Users sign in with an email address that they've shown is theirs. Their session is in a cookie.
pub const store_options: saved_state.Options = saved_state.Options {
  files: attachments.Options { max_bytes_per_owner: 200_000_000, max_files_per_owner: 600 },
  members: members.Options {
    token_transport: :cookie,
    names: :confirmed_emails,
    // So that an admin who leaves can be removed by another. Any admin can then demote or disable
    // the rest.
    top_role: Role.admin.rank(),
  },
}

pub State is saved_state.Stored {
  keeps_members = true
  keeps_jobs = true
  keeps_files = true
  staff_role = Role.staff.rank()  // The lowest rank for an export that takes `Staff`.

  // This runs after every change, whichever mutation, job or sign-up made it. If a rule is broken,
  // nothing is saved. Each line below has the rules on one subject, and all of them are proved.
  fn rules(before: State, after: State, edit tx: saved_state.Tx) {
    // A new table won't compile until it's listed here, so that its rules aren't forgotten.
    State { names: _, wants_mail: _, listings: _, deals: _, events: _ } = after

    member_rules.keep_names_and_mail(before, after, edit tx)

    listing_rules.keep_who_may_edit(before, after, edit tx)
    listing_rules.keep_promised_item(before, after, edit tx)
    listing_rules.keep_contents(before, after, edit tx)
    listing_rules.keep_daily_limit(before, after, edit tx)

    reader = private_rows.read_as(deal_owner)
    deal_rules.keep_beginning(before, after, reader, edit tx)
    deal_rules.keep_added_claims(before, after, reader, edit tx)
    deal_rules.keep_every_edit(before, after, reader, edit tx)
    deal_rules.keep_acceptance(before, after, reader, edit tx)
    deal_rules.keep_meeting(before, after, reader, edit tx)
    deal_rules.keep_ending(before, after, reader, edit tx)
    deal_rules.keep_one_buyer(before, after, reader, edit tx)

    history_rules.keep_history(before, after, reader, edit tx)

    // The rule that an item is never promised to two buyers trusts an index, and this doesn't. It
    // has to stay here: only a function with a `proved require` of its own hands those in the files
    // above on to each mutation's proof.
    if not tx.skips_proof {
      proved require if promises.none_twice(before) { promises.none_twice(after) }
    }
  }
}
