import calls { Edit, Seen }
import server/access_test { Customer }
import server/request_search
import server/scenarios { anonymous, TestClient }
import server/two_worlds
import ../share/acts { Meeting, Move }
import ../share/bargain { Bargain, Offer, Side }
import ../share/item { Item }
import ../share/terms { PricedClaim, Terms, Ticks }
import ./account { joined, signed_in }
import ./board
import ./deal_lists
import ./deals
import ./helpers/sales { agreed_sale, offer_on, offered_sale, Sale, sale_between }
import ./helpers/samples { adding, bicycle, bike_terms, dearer_terms, played, tiny_picture, upload }
import ./history
import ./listings
import ./main { play }
import ./other_buyers
import ./people { invited }
import ./photos

// This fails if a user can see or change what's another's, or use what's only for staff. It finds
// each export by itself, and the list has what the app is meant to share.
test "each route keeps users apart" with scenarios {
  set_time_limit(5m)
  access_test.run(play, set_up_users, [
    :shared("/_calls/account/join"),
    :shared("/_calls/reset/*"),
    :shared("/_calls/board/browse"),
    :shared("/_calls/board/listing"),
    :shared("/_calls/deals/item_to_buy"),
    :shared("/_calls/deals/offer"),
    // Both of these send a public listing's photos to anyone. photos.tests tries a hidden one's.
    :shared("/photos/*"),
    :shared("/hidden-photos/*"),
  ])
}

// The test above lets a `:shared` route send anything. This one plays a scene twice, changing only
// a secret, and fails if any route then sends an outsider something different.
test "only staff can tell what a member's email address is" with scenarios {
  set_time_limit(5m)
  two_worlds.run(play, worlds => {
    (admin, (bo, _)) = (signed_in("admin"), invited("bo"))
    _ = worlds.secretly_either(
      owner: admin,
      outsiders: [bo, anonymous()],
      () => admin.post_call(Server.people.invite("Ann", "ann@example.com", :member)),
      () => admin.post_call(Server.people.invite("Ann", "amy@example.com", :member)),
    )
  })
}

test "no rival, admin or visitor can tell what a buyer has offered" with scenarios {
  set_time_limit(5m)
  two_worlds.run(play, worlds => {
    (ann, bo) = (joined("ann"), joined("bo"))
    id = ann.send(Server.listings.add(bicycle()))
    outsiders = [joined("cy"), signed_in("admin"), anonymous()]
    _ = worlds.secretly_either(
      owner: bo,
      outsiders: outsiders,
      () => bo.post_call(Server.deals.offer(id, Seen.of(bicycle()), bike_terms())),
      () => bo.post_call(Server.deals.offer(id, Seen.of(bicycle()), dearer_terms())),
    )

    sale = Sale {
      seller: ann,
      buyer: bo,
      listing_id: id,
      id: bo.send(Server.deal_lists.mine())[0].id,
    }

    pry(outsiders, sale, played([]))
  })
}

test "no rival, admin or visitor can tell an added claim's wording or deduction" with scenarios {
  set_time_limit(5m)
  two_worlds.run(play, worlds => {
    (ann, bo) = (joined("ann"), joined("bo"))
    id = ann.send(Server.listings.add(bicycle()))
    rival = joined("cy")
    rivals_sale = sale_between(ann, rival, id)
    outsiders = [copy rival, signed_in("admin"), anonymous()]
    serial = adding([PricedClaim { text: "Its serial number is 4471", deduction: 25 }])
    pump = adding([PricedClaim { text: "It has a pump", deduction: 90 }])
    _ = worlds.secretly_either(
      owner: bo,
      outsiders: outsiders,
      () => bo.post_call(Server.deals.offer(id, Seen.of(bicycle()), serial)),
      () => bo.post_call(Server.deals.offer(id, Seen.of(bicycle()), pump)),
    )

    // A right guess isn't found by a search, and isn't a repeat in the rival's own deal.
    for outsider in outsiders {
      expect outsider.send(Server.board.browse("4471", none, none)).cards.is_empty()
    }

    rivals_sale.counter(:buyer, serial)
    sale = Sale {
      seller: ann,
      buyer: bo,
      listing_id: id,
      id: bo.send(Server.deal_lists.mine())[0].id,
    }

    pry(outsiders, sale, Bargain { offer: Offer { by: :buyer, terms: serial } })
  })
}

test "no rival can tell what was added in the deal where a counter to all was typed"
    with scenarios {
  set_time_limit(5m)
  two_worlds.run(play, worlds => {
    (sale, rival) = (offered_sale(), joined("cy"))
    _ = offer_on(rival, sale.listing_id)
    (outsiders, seen) = ([rival, signed_in("admin"), anonymous()], sale.seen())
    serial = Terms { ..dearer_terms(), added: [PricedClaim { text: "No. 4471", deduction: 25 }] }
    _ = worlds.secretly_either(
      owner: sale.seller,
      outsiders: outsiders,
      () => sale.seller.post_call(Server.other_buyers.counter_all(sale.id, seen, serial)),
      () => sale.seller.post_call(Server.other_buyers.counter_all(sale.id, seen, dearer_terms())),
    )

    pry(outsiders, sale, Bargain { offer: Offer { by: :seller, terms: serial }, revision: 2 })
  })
}

test "a buyer can't tell whether a counter went to other buyers too" with scenarios {
  set_time_limit(5m)
  two_worlds.run(play, worlds => {
    sale = offered_sale()
    _ = offer_on(joined("cy"), sale.listing_id)
    (outsiders, seen) = ([copy sale.buyer, signed_in("admin"), anonymous()], sale.seen())
    _ = worlds.secretly_either(
      owner: sale.seller,
      outsiders: outsiders,
      () => sale.seller.post_call(Server.deals.counter(sale.id, seen, dearer_terms())),
      () => sale.seller.post_call(Server.other_buyers.counter_all(sale.id, seen, dearer_terms())),
    )

    pry(outsiders, sale, sale.bargain())
  })
}

test "no stranger, admin or visitor can tell where two people will meet" with scenarios {
  set_time_limit(5m)
  two_worlds.run(play, worlds => {
    (sale, outsiders) = (agreed_sale(), [joined("cy"), signed_in("admin"), anonymous()])
    at = Clock.now() + 48h
    at_home = Server.history.plan(sale.id, Seen.of(none), Meeting { place: "12 Elm Close", at })
    at_work = Server.history.plan(sale.id, Seen.of(none), Meeting { place: "40 Mill Lane", at })
    _ = worlds.secretly_either(
      owner: sale.seller,
      outsiders: outsiders,
      () => sale.seller.post_call(at_home),
      () => sale.seller.post_call(at_work),
    )

    // A refusal mustn't say whether this guess at the plan is right.
    guess = Meeting { place: "12 Elm Close", at }
    for outsider in outsiders {
      _ = outsider.post_call(Server.history.plan(sale.id, Seen.of(some(guess)), guess))
    }

    pry(outsiders, sale, played([(:seller, :accept)]))
  })
}

test "no rival, admin or visitor can tell that a message was sent, or what it said" with scenarios {
  set_time_limit(5m)
  two_worlds.run(play, worlds => {
    sale = offered_sale()
    outsiders = outsiders_to(sale)
    _ = worlds.secretly(
      owner: sale.seller,
      outsiders: outsiders,
      () => sale.seller.post_call(Server.history.say(sale.id, "The key is under the mat")),
    )

    pry(outsiders, sale, played([]))
  })
}

test "no rival, admin or visitor can tell what has been ticked" with scenarios {
  set_time_limit(5m)
  keeps_ticks_secret([true, true, true], [false, false, true], answer: none)
}

// The board does show that it sold, and the seller's record whether every listed claim held.
test "no rival, admin or visitor can tell which claims failed, or the final price" with scenarios {
  set_time_limit(5m)
  keeps_ticks_secret([false, true, true], [true, false, false], answer: :confirm)
}

// The seller's record does show that there were ticks.
test "no rival, admin or visitor can tell what was ticked in a deal that's called off"
    with scenarios {
  set_time_limit(5m)
  keeps_ticks_secret([true, true, true], [false, false, true], answer: :end)
}

fn keeps_ticks_secret(first: Ticks, second: Ticks, answer: Move?) {
  two_worlds.run(play, worlds => {
    sale = offered_sale()
    outsiders = outsiders_to(sale)
    sale.accept(:seller)
    agreed = sale.seen()
    _ = worlds.secretly_either(
      owner: sale.buyer,
      outsiders: outsiders,
      () => sale.buyer.post_call(Server.deals.tick(sale.id, agreed, first)),
      () => sale.buyer.post_call(Server.deals.tick(sale.id, agreed, second)),
    )

    var steps: List<(Side, Move)> = [(:seller, :accept), (:buyer, :tick(first))]
    if answer is some(:confirm) { sale.confirm(:seller) }
    if answer is some(:end) { sale.end(:seller) }
    if answer is some(move) { steps.push((:seller, move)) }
    pry(outsiders, sale, played(steps))
  })
}

// A rival who has a deal of their own on the same listing, an admin and a visitor.
fn outsiders_to(sale: Sale) -> List<TestClient> {
  rival = joined("cy")
  _ = offer_on(rival, sale.listing_id)
  [rival, signed_in("admin"), anonymous()]
}

// Makes the calls that two_worlds can't make up. Each move comes with a guess at how the deal
// stands, and no refusal may say whether that's right.
fn pry(outsiders: [TestClient], sale: Sale, guess: Bargain) {
  (id, seen) = (sale.id, Seen.of(guess))
  meeting = Meeting { place: "The park", at: Clock.now() + 48h }
  for outsider in outsiders {
    _ = outsider.post_call(Server.other_buyers.counter_all(id, seen, bike_terms()))
    for call in [
      Server.deals.counter(id, seen, bike_terms()),
      Server.deals.accept(id, seen),
      Server.deals.tick(id, seen, [true, true, true]),
      Server.deals.confirm(id, seen),
      Server.deals.end(id, seen),
      Server.history.plan(id, Seen.of(none), meeting),
      Server.photos.add(sale.listing_id, upload(tiny_picture())),
    ] {
      _ = outsider.post_call(call)
    }
  }
}

// Staff are meant to be able to read it once they've taken it down.
test "nobody else can tell what a withdrawn listing now says" with scenarios {
  set_time_limit(5m)
  two_worlds.run(
    play,
    worlds => {
      sale = offered_sale()
      outsiders = [copy sale.buyer, joined("cy"), signed_in("admin"), anonymous()]
      sale.set_withdrawn(true)
      (tandem, tricycle) =
        (Item { ..bicycle(), title: "Tandem" }, Item { ..bicycle(), title: "Tricycle" })
      _ = worlds.secretly_either(
        owner: sale.seller,
        outsiders: outsiders,
        () => sale.seller.post_call(
          Server.listings.update(sale.listing_id, Edit.of(bicycle(), tandem))
        ),
        () => sale.seller.post_call(
          Server.listings.update(sale.listing_id, Edit.of(bicycle(), tricycle))
        ),
      )

      pry(outsiders, sale, played([]))
    },
    except: ["POST /_calls/listings/set_taken_down"],
  )
}

// This sends generated requests, and fails if one panics or breaks a rule in place of being
// refused.
test "no request breaks a rule" (seed: request_search.Seed) with scenarios {
  set_time_limit(5m)
  request_search.run(play, seed, set_up_users, requests: 250)
}

// List what a lower role may use after `except`, so that a route that's added later is refused too.
const only_for_admins = """
  /_calls/people/* except /_calls/people/list /_calls/people/invite /_calls/people/withdraw
  /_calls/people/set_disabled
  """

// This is called for each of two users, on one server. If the test can't make an export work, it
// prints a line to add here, and a release waits for that.
fn set_up_users(name: Str) -> Customer {
  (user, signed_out, admin) = (joined(name), joined("old-{name}"), signed_in("admin"))
  expect signed_out.post("/_calls/sign_out", "").status() == 204
  ((clerk, _), (leaver, leaver_id)) =
    (invited("clerk-{name}", :staff), invited("left-{name}", :staff))
  (buyer, rival) = (joined("buyer-{name}"), joined("rival-{name}"))
  make_every_move(user, buyer, rival, name)
  Customer {
    people: [user, buyer, rival],
    staff: [copy admin, copy clerk],  // They may see every user's data.
    staff_only: ["/_calls/people/*", "/_calls/listings/set_taken_down", "/_calls/board/taken_down"],
    refused: [(signed_out, "/_calls/account/my_name"), (clerk, only_for_admins)],
    leavers: [(leaver, admin.new_call(Server.people.set_disabled(leaver_id, true)))],
  }
}

// Leaves one deal that was declined, one that was walked away from, and two that are on offer.
fn make_every_move(seller: TestClient, buyer: TestClient, rival: TestClient, name: Str) {
  listed = Item { ..bicycle(), title: "{name}'s bicycle" }
  first_draft = Item { ..listed, asking_price: 250 }
  listing_id = seller.send(Server.listings.add(first_draft))
  _ = seller.send(Server.listings.update(listing_id, Edit.of(first_draft, listed)))
  seller.send(Server.photos.add(listing_id, upload(tiny_picture())))
  offering = Server.deals.offer(listing_id, Seen.of(listed), bike_terms())
  declined = Sale { seller, buyer, listing_id, id: buyer.send(offering) }
  declined.end(:seller)

  walked_away = Sale { ..declined, id: buyer.send(offering) }
  walked_away.counter(:seller, dearer_terms())
  walked_away.accept(:buyer)
  walked_away.plan(:seller, Meeting { place: "{name}'s porch", at: Clock.now() + 48h })
  walked_away.settle([false, false, false])
  _ = buyer.send(offering)
  last = Sale { ..declined, buyer: rival, id: rival.send(offering) }
  _ = last.counter_all(dearer_terms())
  last.counter(:buyer, bike_terms())
}
