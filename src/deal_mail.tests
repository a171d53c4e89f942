import calls { Seen }
import test_tabs
import server/scenarios { Checkpoint, checkpoint, last_as_reply, wait }
import ../share/acts { Meeting }
import ../share/bargain { Side }
import ../share/item { Item }
import ../share/terms { PricedClaim, Terms }
import ./account { joined, signed_in }
import ./deal_lists
import ./deals
import ./helpers/inbox { subjects }
import ./helpers/sales { agreed_sale, offer_on, offered_at, offered_sale, Sale, seen_by, send_plan }
import ./helpers/samples { adding, bicycle, bike_terms }
import ./history
import ./listings
import ./main { play }
import ./people { invited }

with scenarios

fn mail_count(name: Str, since: Checkpoint) -> Int {
  wait(20s)
  since.outgoing_calls("MAIL {name}@example.com").size
}

test "a buyer is mailed a link when their offer is accepted" {
  play(() => {
    (sale, since) = (offered_sale(), checkpoint())
    sale.ann.send(Server.deals.accept(sale.id, sale.seen()))
    expect mail_count("bo", since) == 1
    lines =
      last_as_reply(since.outgoing_calls("MAIL bo@example.com")).body.lines().map(it => Text(it))
    expect lines[..3]
      == ["Your offer was accepted: Blue bicycle", "", "https://app.example/deals/{sale.id}"]
  })
}

test "a title can't add lines of its own to a mail" {
  play(() => {
    (ann, bo) = (joined("ann"), joined("bo"))
    listed = Item { ..bicycle(), title: "Bike\n\nTo hold it, pay a deposit first." }
    listing_id = ann.send(Server.listings.add(listed))
    id = bo.send(Server.deals.offer(listing_id, Seen.of(listed), bike_terms()))
    since = checkpoint()
    ann.send(Server.deals.accept(id, seen_by(ann, id)))
    expect mail_count("bo", since) == 1
    expect last_as_reply(since.outgoing_calls("MAIL bo@example.com")).body.lines()[2]
      == "https://app.example/deals/{id}"
  })
}

test "a burst of messages brings one mail, and a later message another" {
  play(() => {
    (sale, since) = (offered_sale(), checkpoint())
    for _ in 0..3 { sale.ann.send(Server.history.say(sale.id, "Hello?")) }
    expect mail_count("bo", since) == 1
    wait(15m)
    sale.ann.send(Server.history.say(sale.id, "Still there?"))
    expect mail_count("bo", since) == 2
  })
}

test "a buyer can't bury a seller by offering and withdrawing over and over" {
  set_time_limit(2m)
  play(() => {
    (ann, bo) = (joined("ann"), joined("bo"))
    listing_id = ann.send(Server.listings.add(bicycle()))
    since = checkpoint()
    for _ in 0..50 {
      id = offer_on(bo, listing_id) catch _ { break }
      bo.send(Server.deals.end(id, seen_by(bo, id)))
    }

    expect mail_count("ann", since) == 40
    expect ann.send(Server.deal_lists.mine()).size == 20
  })
}

test "each act is mailed to the other side alone, with no amount, place or message" {
  play(() => {
    sale = offered_sale()
    (id, cheaper) = (sale.id, Terms { ..bike_terms(), price: 170 })
    expect_mail(
      sale,
      "ann",
      "You have an offer",
      () => sale.bo.send(Server.deals.counter(id, sale.seen(), cheaper)),
    )
    expect_mail(
      sale,
      "bo",
      "Your offer was accepted",
      () => sale.ann.send(Server.deals.accept(id, sale.seen())),
    )
    meeting = Meeting { place: "12 Elm Close", at: Clock.now() + 48h }
    expect_mail(
      sale,
      "bo",
      "A meeting has been set",
      () => sale.ann.send(Server.history.plan(id, Seen.of(none), meeting)),
    )
    moved = Meeting { place: "40 Mill Lane", at: meeting.at + 1h }
    expect_mail(sale, "ann", "The meeting has changed", () => send_plan(sale.bo, id, moved))
    expect_mail(
      sale,
      "ann",
      "A deal has ended",
      () => sale.bo.send(Server.deals.end(id, sale.seen())),
    )
    expect_mail(
      sale,
      "ann",
      "You have a message",
      () => sale.bo.send(Server.history.say(id, "Sorry!")),
    )
  })
}

test "an added claim's wording and deduction reach no mail and no log" {
  play(() => {
    (serial, since) =
      (PricedClaim { text: "Its serial number is 4471", deduction: 6283.17 }, checkpoint())
    sale = offered_at(adding([serial]))
    expect sale.counter(:seller, adding([serial, serial])) fails _
    sale.counter(:seller, Terms { ..adding([serial]), price: 185 })
    sale.bo.send(Server.deals.accept(sale.id, sale.seen()))
    sale.bo.send(Server.deals.end(sale.id, sale.seen()))
    expect subjects("ann", since)[1..]
      == ["You have an offer", "Your offer was accepted", "A deal has ended"]
    expect subjects("bo", since)[1..] == ["You have an offer"]
    since.check_places_reached([("a wording", "serial number"), ("a deduction", "283.17")], """
      a deduction: nowhere
      a wording: nowhere
      """)
  })
}

fn expect_mail(sale: Sale, name: Str, subject: Str, act: fn()) {
  wait(15m)
  since = checkpoint()
  act()
  expect mail_count(name, since) == 1
  expect mail_count(if name == "ann" { "bo" } else { "ann" }, since) == 0
  body = last_as_reply(since.outgoing_calls("MAIL {name}@example.com")).body
  expect body.lines().filter(it => not it.is_blank()).map(it => Text(it)) == [
    "{subject}: Blue bicycle",
    "https://app.example/deals/{sale.id}",
    "You can turn these off in your account.",
  ]
}

test "someone who turns mail off gets none" with test_tabs {
  play(() => {
    (sale, since) = (offered_sale(), checkpoint())
    sale.bo.open_tab("/account").click("Email me about my deals")
    sale.ann.send(Server.deals.accept(sale.id, sale.seen()))
    expect mail_count("bo", since) == 0
  })
}

// ## Meetings

test "a meeting that's moved at once is mailed again, unless it's the same or mail is off" {
  play(() => {
    (sale, since, noon) = (offered_sale(), checkpoint(), Clock.now() + 27h)
    sale.ann.send(Server.deals.accept(sale.id, sale.seen()))
    for meeting in [
      Meeting { place: "The library", at: noon },
      Meeting { place: "The park", at: noon },
      Meeting { place: "The park", at: noon + 1h },
      Meeting { place: "The park", at: noon + 1h },
    ] {
      wait(1m)
      send_plan(sale.ann, sale.id, meeting)
    }

    sale.bo.send(Server.deal_mail.set_on(false))
    send_plan(sale.ann, sale.id, Meeting { place: "The station", at: noon + 1h })
    expect subjects("bo", since) == [
      "Your offer was accepted",
      "A meeting has been set",
      "The meeting has changed",
      "The meeting has changed",
    ]
  })
}

test "a plan isn't mailed to someone who has been disabled" {
  play(() => {
    (ann, (bo, bo_id)) = (joined("ann"), invited("bo"))
    id = offer_on(bo, ann.send(Server.listings.add(bicycle())))
    ann.send(Server.deals.accept(id, seen_by(ann, id)))
    wait(20s)
    signed_in("admin").send(Server.people.set_disabled(bo_id, true))
    since = checkpoint()
    send_plan(ann, id, Meeting { place: "The park", at: Clock.now() + 27h })
    expect subjects("bo", since).is_empty()
  })
}

type Doing = plan(is_at_park: Bool, is_late: Bool) | say | tick | pause | switch_mail
type Doings = List<(Side, Doing)> where it.size <= 10

test "a plan is mailed just when it changes the meeting, whatever came before" (doings: Doings) {
  set_time_limit(2m)
  play(() => {
    (sale, noon) = (agreed_sale(), Clock.now() + 27h)
    var agreed: Meeting? = none, wants_mail = [true, true]
    for (side, doing) in doings + [(Side.seller, Doing.plan(true, true))] {
      member = sale.member(side)
      match doing {
        :say => member.send(Server.history.say(sale.id, "Hello"))
        :tick => member.send(Server.deals.tick(sale.id, sale.seen(), [true, true, true]))
        :pause => wait(15m)
        :switch_mail => {
          wants_mail[Int(side)] = not wants_mail[Int(side)]
          member.send(Server.deal_mail.set_on(wants_mail[Int(side)]))
        }
        :plan(is_at_park, is_late) => {
          meeting = Meeting {
            place: if is_at_park { "The park" } else { "The library" },
            at: if is_late { noon + 1h } else { noon },
          }

          var expected = List<Text>()
          if agreed != meeting and wants_mail[Int(side.other())] {
            expected.push(
              if agreed is none { "A meeting has been set" } else { "The meeting has changed" }
            )
          }

          wait(20s)  // so that any earlier mail has gone
          since = checkpoint()
          send_plan(member, sale.id, meeting)
          agreed = meeting
          (sender, other) = if side is :buyer { ("bo", "ann") } else { ("ann", "bo") }
          expect subjects(other, since) == expected and subjects(sender, since).is_empty()
        }
      }
    }
  })
}
