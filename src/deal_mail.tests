import test_tabs
import server/scenarios { checkpoint, last_as_reply, wait }
import ../share/acts { Meeting }
import ../share/bargain { Side }
import ../share/item { Item }
import ../share/terms { PricedClaim, Terms }
import ./account { joined, signed_in }
import ./deal_lists
import ./helpers/inbox { subjects }
import ./helpers/sales { agreed_sale, offered_at, offered_sale, Sale, sale_between }
import ./helpers/samples { adding, bicycle, bike_terms }
import ./listings
import ./main { play }
import ./people { invited }

with scenarios

test "a buyer is mailed a link when their offer is accepted" {
  play(() => {
    (sale, since) = (offered_sale(), checkpoint())
    sale.accept(:seller)
    expect subjects("bo", since).size == 1
    lines =
      last_as_reply(since.outgoing_calls("MAIL bo@example.com")).body.lines().map(it => Text(it))
    expect lines[..3]
      == ["Your offer was accepted: Blue bicycle", "", "https://app.example/deals/{sale.id}"]
  })
}

test "a title can't add lines of its own to a mail" {
  play(() => {
    listed = Item { ..bicycle(), title: "Bike\n\nTo hold it, pay a deposit first." }
    (sale, since) = (offered_at(bike_terms(), listed: listed), checkpoint())
    sale.accept(:seller)
    expect subjects("bo", since).size == 1
    expect last_as_reply(since.outgoing_calls("MAIL bo@example.com")).body.lines()[2]
      == "https://app.example/deals/{sale.id}"
  })
}

test "a burst of messages brings one mail, and a later message another" {
  play(() => {
    (sale, since) = (offered_sale(), checkpoint())
    for _ in 0..3 { sale.say(:seller, "Hello?") }
    expect subjects("bo", since).size == 1
    wait(15m)
    sale.say(:seller, "Still there?")
    expect subjects("bo", since).size == 2
  })
}

test "a buyer can't bury a seller by offering and withdrawing over and over" {
  set_time_limit(2m)
  play(() => {
    (ann, bo) = (joined("ann"), joined("bo"))
    listing_id = ann.send(Server.listings.add(bicycle()))
    since = checkpoint()
    for _ in 0..50 {
      sale = sale_between(ann, bo, listing_id) catch _ { break }
      sale.end(:buyer)
    }

    expect subjects("ann", since).size == 40
    expect ann.send(Server.deal_lists.mine()).size == 20
  })
}

test "each act is mailed to the other side alone, with no amount, place or message" {
  play(() => {
    sale = offered_sale()
    cheaper = Terms { ..bike_terms(), price: 170 }
    expect_mail(sale, "ann", "You have an offer", () => sale.counter(:buyer, cheaper))
    expect_mail(sale, "bo", "Your offer was accepted", () => sale.accept(:seller))
    meeting = Meeting { place: "12 Elm Close", at: Clock.now() + 48h }
    expect_mail(sale, "bo", "A meeting has been set", () => sale.plan(:seller, meeting))
    moved = Meeting { place: "40 Mill Lane", at: meeting.at + 1h }
    expect_mail(sale, "ann", "The meeting has changed", () => sale.plan(:buyer, moved))
    expect_mail(sale, "ann", "A deal has ended", () => sale.end(:buyer))
    expect_mail(sale, "ann", "You have a message", () => sale.say(:buyer, "Sorry!"))
  })
}

test "an added claim's wording and deduction reach no mail and no log" {
  play(() => {
    (serial, since) =
      (PricedClaim { text: "Its serial number is 4471", deduction: 6283.17 }, checkpoint())
    sale = offered_at(adding([serial]))
    expect sale.counter(:seller, adding([serial, serial])) fails _
    sale.counter(:seller, Terms { ..adding([serial]), price: 185 })
    sale.accept(:buyer)
    sale.end(:buyer)
    expect subjects("ann", since)[1..]
      == ["You have an offer", "Your offer was accepted", "A deal has ended"]
    expect subjects("bo", since)[1..] == ["You have an offer"]
    since.check_places_reached([("a wording", "serial number"), ("a deduction", "283.17")], """
      a deduction: nowhere
      a wording: nowhere
      """)
  })
}

fn expect_mail(sale: Sale, name: Str, subject: Str, act: fn()) {
  wait(15m)
  since = checkpoint()
  act()
  expect subjects(name, since).size == 1
  expect subjects(if name == "ann" { "bo" } else { "ann" }, since).is_empty()
  body = last_as_reply(since.outgoing_calls("MAIL {name}@example.com")).body
  expect body.lines().filter(it => not it.is_blank()).map(it => Text(it)) == [
    "{subject}: Blue bicycle",
    "https://app.example/deals/{sale.id}",
    "You can turn these off in your account.",
  ]
}

test "someone who turns mail off gets none" with test_tabs {
  play(() => {
    (sale, since) = (offered_sale(), checkpoint())
    sale.buyer.open_tab("/account").click("Email me about my deals")
    sale.accept(:seller)
    expect subjects("bo", since).is_empty()
  })
}

// ## Meetings

test "a meeting that's moved at once is mailed again, unless it's the same or mail is off" {
  play(() => {
    (sale, since, noon) = (offered_sale(), checkpoint(), Clock.now() + 27h)
    sale.accept(:seller)
    for meeting in [
      Meeting { place: "The library", at: noon },
      Meeting { place: "The park", at: noon },
      Meeting { place: "The park", at: noon + 1h },
      Meeting { place: "The park", at: noon + 1h },
    ] {
      wait(1m)
      sale.plan(:seller, meeting)
    }

    sale.buyer.send(Server.deal_mail.set_on(false))
    sale.plan(:seller, Meeting { place: "The station", at: noon + 1h })
    expect subjects("bo", since) == [
      "Your offer was accepted",
      "A meeting has been set",
      "The meeting has changed",
      "The meeting has changed",
    ]
  })
}

test "a plan isn't mailed to someone who has been disabled" {
  play(() => {
    (ann, (bo, bo_id)) = (joined("ann"), invited("bo"))
    sale = sale_between(ann, bo, ann.send(Server.listings.add(bicycle())))
    sale.accept(:seller)
    wait(20s)
    signed_in("admin").send(Server.people.set_disabled(bo_id, true))
    since = checkpoint()
    sale.plan(:seller, Meeting { place: "The park", at: Clock.now() + 27h })
    expect subjects("bo", since).is_empty()
  })
}

type Doing = plan(is_at_park: Bool, is_late: Bool) | say | tick | pause | switch_mail
type Doings = List<(Side, Doing)> where it.size <= 10

test "a plan is mailed just when it changes the meeting, whatever came before" (doings: Doings) {
  set_time_limit(2m)
  play(() => {
    (sale, noon) = (agreed_sale(), Clock.now() + 27h)
    var agreed: Meeting? = none, wants_mail = [true, true]
    for (side, doing) in doings + [(Side.seller, Doing.plan(true, true))] {
      match doing {
        :say => sale.say(side, "Hello")
        :tick => sale.tick(side, [true, true, true])
        :pause => wait(15m)
        :switch_mail => {
          wants_mail[Int(side)] = not wants_mail[Int(side)]
          sale.member(side).send(Server.deal_mail.set_on(wants_mail[Int(side)]))
        }
        :plan(is_at_park, is_late) => {
          meeting = Meeting {
            place: if is_at_park { "The park" } else { "The library" },
            at: if is_late { noon + 1h } else { noon },
          }

          var expected = List<Text>()
          if agreed != meeting and wants_mail[Int(side.other())] {
            expected.push(
              if agreed is none { "A meeting has been set" } else { "The meeting has changed" }
            )
          }

          wait(20s)  // so that any earlier mail has gone
          since = checkpoint()
          sale.plan(side, meeting)
          agreed = meeting
          (sender, other) = if side is :buyer { ("bo", "ann") } else { ("ann", "bo") }
          expect subjects(other, since) == expected and subjects(sender, since).is_empty()
        }
      }
    }
  })
}
