// No proof says that another deal never stops a counter to all, so this tries it on generated mixes
// of buyers, with no server.
import calls { Edit, Seen }
import server/backend { fake_user }
import server/saved_state { fake_tx }
import ../share/bargain { Bargain }
import ../share/terms { Terms }
import ./access
import ./deals
import ./helpers/samples { bicycle, bike_terms, dearer_terms, frame, lock, usual_counter }
import ./listings
import ./other_buyers { Obstacle }
import ./state { State }

// Where another buyer's deal stands, and what the seller should be told of it.
table Situation  | is_other_buyer: Bool | obstacle: Obstacle? {
  first_offer    | true                 | none
  nearly_used_up | true                 | none
  used_up        | true                 | :daily_limit(100)
  own_claim      | true                 | none
  same_price     | true                 | none
  cent_higher    | true                 | :higher_offer(190.01)
  same_terms     | true                 | :same_terms
  same_amounts   | true                 | :same_terms
  fewer_claims   | true                 | :other_claims
  lock_is_listed | true                 | :other_claims
  withdrawn      | false                | none
  other_listing  | false                | none
}

type Situations = List<Situation> where it.size <= 6

fn sent_terms() -> Terms { Terms { ..usual_counter(), added: [lock] } }

fn seen_in(db: State, id: Str) -> Seen<Bargain> {
  Seen.of(access.deal(db, fake_user("ann"), id).bargain)
}

// Ann edits the listing for just as long as this buyer takes to offer.
fn start_deal(
  edit db: State,
  now: Moment,
  listing_id: Str,
  buyer: Str,
  situation: Situation,
) -> Text {
  ann = fake_user("ann")
  var selling = fake_tx("ann", now), buying = fake_tx(buyer, now)
  var listed = bicycle(), offered = bike_terms(), target = Text(listing_id)
  match situation {
    :own_claim => offered.added = [frame]
    :same_price => offered.price = 190
    :cent_higher => offered.price = 190.01
    :same_terms => offered = sent_terms()
    :same_amounts => offered = Terms { ..sent_terms(), added: [frame] }
    :fewer_claims => {
      listed.claims = bicycle().claims[1..]
      offered.deductions = [5, 5]
    }
    :lock_is_listed => listed.claims[2].text = lock.text
    :other_listing => target = listings.add(ann, edit db, edit selling, bicycle())
    else => {}
  }

  _ = listings.update(ann, edit db, target, Edit.of(bicycle(), listed))
  id = deals.offer(fake_user(buyer), edit db, edit buying, target, Seen.of(listed), offered)
  _ = listings.update(ann, edit db, target, Edit.of(listed, bicycle()))
  if situation is :withdrawn {
    deals.end(fake_user(buyer), edit db, edit buying, id, seen_in(db, id))
  }

  if situation is :nearly_used_up | :used_up {
    for i in 0..if situation is :used_up { 100 } else { 99 } {
      next = if i % 2 == 0 { dearer_terms() } else { bike_terms() }
      deals.counter(ann, edit db, edit selling, id, seen_in(db, id), next)
    }
  }

  id
}

test "whatever the other deals are like, each that can take the counter gets it" (
  situations: Situations,
) {
  set_time_limit(2m)
  (ann, now) = (fake_user("ann"), Clock.now())
  var db = State {}, tx = fake_tx("ann", now), others = List<(Text, Situation)>()
  listing_id = listings.add(ann, edit db, edit tx, bicycle())
  id = start_deal(edit db, now, listing_id, "bo", :first_offer)
  for i, situation in situations {
    others.push(
      (start_deal(edit db, now + 1s * (i + 1), listing_id, "buyer {i}", situation), situation)
    )
  }

  expected = others.filter(it => it.1.is_other_buyer).map(it => (it.0, it.1.obstacle))
  expect access.other_buyer_count(db, ann, access.deal(db, ann, id)) == expected.size
  before = copy db
  tx = fake_tx("ann", now + 1m)
  report = other_buyers.counter_all(ann, edit db, edit tx, id, seen_in(db, id), sent_terms())
  expect report.deliveries.map(it => (it.deal_id, it.obstacle)) == expected
  for (other, situation) in others {
    (earlier, later) = (seen_in(before, other).value, seen_in(db, other).value)
    if situation.is_other_buyer and situation.obstacle is none {
      expect later.offer.terms == Terms { ..sent_terms(), added: earlier.offer.terms.added }
      expect later.revision == earlier.revision + 1
    } else {
      expect later == earlier
    }
  }
}
