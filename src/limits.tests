// These call the mutations with no server, so that they can set the clock to the millisecond.
import calls { CallError, Seen }
import server/backend { fake_user, Tx }
import server/saved_state { fake_tx }
import ../share/acts { Meeting }
import ./access
import ./deals
import ./helpers/samples { bicycle, bike_terms, dearer_terms }
import ./history
import ./listings

// Some of these add up to just 24 hours, and some fall a millisecond short.
table Pause    | length: Duration {
  instant      | 1ms
  hour         | 1h
  rest_of_day  | 23h
  nearly_a_day | 24h - 1ms
  day          | 24h
}

table Burst | size: Int {
  one       | 1
  few       | 9
  many      | 49
  flood     | 101
}

type Kind = plan | counter | ticks | message | message_on_offer
data Sending { pause: Pause, side: Side, kind: Kind, burst: Burst }
type Sendings = List<Sending> where it.size <= 8

fn name_of(side: Side) -> Literal {
  if side is :buyer { "bo" } else { "ann" }
}

fn add_listing(edit db: State, edit tx: Tx) -> Text {
  listings.add(fake_user(tx.user_id), edit db, edit tx, bicycle())
}

fn start_deal(edit db: State, now: Moment) -> Text {
  var selling = fake_tx("ann", now), tx = fake_tx("bo", now)
  listing_id = add_listing(edit db, edit selling)
  deals.offer(fake_user("bo"), edit db, edit tx, listing_id, Seen.of(bicycle()), bike_terms())
}

// Gives the State that follows, so that a refusal leaves nothing behind, as in the store.
fn after_sending(before: State, id: Str, side: Side, kind: Kind, now: Moment) -> State {
  user = fake_user(name_of(side))
  var db = copy before, tx = fake_tx(user.id, now)
  deal = access.deal(before, user, id)
  seen = Seen.of(deal.bargain)
  match kind {
    :plan => {
      meeting = Meeting { place: "The park", at: now }
      history.plan(user, edit db, edit tx, id, Seen.of(deal.meeting), meeting)
    }
    :counter => {
      other = if deal.bargain.offer.terms == bike_terms() { dearer_terms() } else { bike_terms() }
      deals.counter(user, edit db, edit tx, id, seen, other)
    }
    :ticks => deals.tick(user, edit db, edit tx, id, seen, [true, true, true])
    :message | :message_on_offer => history.say(user, edit db, edit tx, id, "Hello")
  }

  db
}

// Plays these in two deals between the same people, one on offer and one accepted, and compares
// each answer with a plain list of what has gone through.
fn check_sendings(sendings: [Sending]) {
  var db = State {}, now = Clock.now(), sent = List<(Side, Kind, Moment)>()
  (offered, agreed) = (start_deal(edit db, now - 1s), start_deal(edit db, now))
  var tx = fake_tx("ann", now)
  seen = Seen.of(access.deal(db, fake_user("ann"), agreed).bargain)
  deals.accept(fake_user("ann"), edit db, edit tx, agreed, seen)
  for sending in sendings {
    Sending { pause, side, kind, burst } = sending
    now += pause.length
    id = if kind is :counter | :message_on_offer { offered } else { agreed }
    for _ in 0..burst.size {
      used = sent.count(it => it.0 == side and it.1 == kind and now - it.2 < 24h)
      if used < if kind is :plan { 10 } else { 100 } {
        db = after_sending(db, id, side, kind, now)
        sent.push((side, kind, now))
      } else {
        expect after_sending(db, id, side, kind, now) fails CallError(e)
          and e.message.contains("24 hours")
      }
    }
  }
}

test "something is refused just when its sender has used up its kind" (sendings: Sendings) {
  set_time_limit(2m)
  check_sendings(sendings + [Sending { pause: :instant, side: :buyer, kind: :plan, burst: :many }])
}

test "a line stops counting when it's exactly 24 hours old" {
  set_time_limit(2m)
  first = Sending { pause: :instant, side: each(Side.all), kind: each(Kind.all), burst: :flood }
  check_sendings([first, Sending { ..first, pause: :nearly_a_day, burst: :one }, first])
}

type Addings = List<(Pause, Side, Burst)> where it.size <= 6

test "a listing is refused just when its seller has added 50 in under 24 hours" (addings: Addings) {
  set_time_limit(2m)
  to_the_edge: Addings = [
    (:day, :seller, :flood), (:nearly_a_day, :seller, :one), (:instant, :seller, :one),
  ]
  var db = State {}, now = Clock.now(), added = List<(Side, Moment)>()
  for (pause, side, burst) in addings + to_the_edge {
    now += pause.length
    var tx = fake_tx(name_of(side), now)
    for _ in 0..burst.size {
      if added.count(it => it.0 == side and now - it.1 < 24h) < 50 {
        _ = add_listing(edit db, edit tx)
        added.push((side, now))
      } else {
        expect add_listing(edit db, edit tx) fails CallError(e) and e.message.contains("24 hours")
      }
    }
  }
}
