import tasks
import test_tabs { css, open_tab }
import server/scenarios { anonymous, kill, start, wait }
import ./account { joined, signed_in }
import ./board
import ./deals
import ./helpers/sales { agreed_sale, offer_on, offered_sale }
import ./helpers/samples { bicycle }
import ./main { play }
import ./people { invited }

test "a listing is added once, even if it's sent again after the server is killed" with scenarios {
  play(() => {
    same_call = joined("ann").with_header("idempotency-key", "k1")
    id = same_call.send(Server.listings.add(bicycle()))
    kill()
    start([])
    expect same_call.send(Server.listings.add(bicycle())) == id
    expect anonymous().send(Server.board.browse("", none, none)).cards.map(it => it.id) == [id]
  })
}

test "a visitor can't list anything" with scenarios {
  play(() => {
    expect anonymous().send(Server.listings.add(bicycle())) fails e and e.kind is :signed_out
  })
}

test "only its seller can edit a listing, and not over an edit that they haven't seen"
    with scenarios {
  play(() => {
    (ann, bo) = (joined("ann"), joined("bo"))
    id = ann.send(Server.listings.add(bicycle()))
    cheaper = Server.listings.update(id, Edit.of(bicycle(), Item { ..bicycle(), asking_price: 1 }))
    renamed = Server.listings.update(id, Edit.of(bicycle(), Item { ..bicycle(), title: "Bike" }))
    expect bo.send(cheaper) fails e and e.message == "That isn't your listing."
    _ = ann.send(cheaper)
    expect ann.send(renamed) fails _
    expect ann.send(Server.listings.own_item(id)).asking_price == 1
  })
}

test "a seller lists something, mends their mistakes, and a visitor reads it"
    with scenarios, test_tabs {
  play(() => {
    tab = joined("ann").open_tab("/sell")
    tab.type("What is it?", "Red tandem")
    tab.type("Asking price", "-5")
    tab.type("Area", "Old Town")
    tab.click("Add the claim The brakes work")
    tab.click("Add a claim")
    tab.click("Put it on the board")
    expect tab.is_visible("Enter an amount from $0 to $1,000,000.")
    expect tab.is_visible("Write a claim of up to 120 characters.")

    tab.type("Asking price", "349.99")
    tab.type("Claim 2", "It seats two")
    tab.click("Put it on the board")
    visitor = open_tab(tab.address(), browser: "phone")
    expect visitor.texts(css("h1")) == ["Red tandem"]
    expect visitor.texts(css(".price-tag")) == ["$349.99"]
    expect visitor.texts(css(".claims li")) == ["The brakes work", "It seats two"]
    expect not visitor.is_visible("Edit")
  })
}

test "two claims can't share an id, in a new listing or in an edit" with scenarios {
  play(() => {
    ann = joined("ann")
    id = ann.send(Server.listings.add(bicycle()))
    reason = "Two of these claims have the same id. Remove one, and add it again."
    for (first, second) in [(0, 1), (0, 2), (1, 2)] {
      var twins = bicycle()
      twins.claims[second].id = twins.claims[first].id
      expect ann.send(Server.listings.add(twins)) fails e and e.message == reason
      expect ann.send(Server.listings.update(id, Edit.of(bicycle(), twins))) fails e
        and e.message == reason
    }

    expect ann.send(Server.board.mine()).map(it => it.item) == [bicycle()]
  })
}

test "the form gives each claim its own id, even across a reload" with scenarios, test_tabs {
  play(() => {
    tab = joined("ann").open_tab("/sell")
    tab.type("What is it?", "Red tandem")
    tab.type("Asking price", "350")
    tab.type("Area", "Old Town")
    tab.type("Claim 1", "It's red")
    tab.click("Add a claim")
    tab.type("Claim 2", "It seats two")
    wait(5s)
    tab.reload()
    tab.click("Add a claim")
    tab.type("Claim 3", "It has a bell")
    tab.click("Put it on the board")
    expect tab.texts(css(".claims li")) == ["It's red", "It seats two", "It has a bell"]
  })
}

test "a seller takes back a claim" with scenarios, test_tabs {
  play(() => {
    ann = joined("ann")
    tab = ann.open_tab("/listings/{ann.send(Server.listings.add(bicycle()))}")
    tab.click("Edit")
    tab.click("Remove claim 2")
    tab.click("Save")
    expect tab.texts(css(".claims li")) == ["The brakes work", "The bell rings"]
  })
}

test "a withdrawn listing is hidden, and its offers wait until it's back"
    with scenarios, test_tabs {
  play(() => {
    sale = offered_sale()
    tab = sale.seller.open_tab("/listings/{sale.listing_id}")
    tab.click("Take it off the board")
    expect anonymous().send(Server.board.browse("", none, none)).cards.is_empty()
    expect sale.buyer.send(Server.board.listing(sale.listing_id)) fails e and e.kind is :not_found
    expect offer_on(joined("cy"), sale.listing_id) fails e and e.kind is :not_found
    accepting = Server.deals.accept(sale.id, sale.seen())
    expect sale.seller.send(accepting) fails e and e.message == "This has been taken off the board."

    tab.click("Put it back on the board")
    sale.seller.send(accepting)
  })
}

test "a reserved or sold listing can't be edited or withdrawn" with scenarios {
  play(() => {
    sale = agreed_sale()
    if each(false, true) { sale.settle([true, true, true]) }
    reason = "You've accepted an offer on this, so the listing can't change."
    renamed = Edit.of(bicycle(), Item { ..bicycle(), title: "Bike" })
    expect sale.seller.send(Server.listings.update(sale.listing_id, renamed)) fails e
      and e.message == reason
    expect sale.set_withdrawn(true) fails e and e.message == reason
  })
}

test "what staff take down stays down until they restore it" with scenarios, test_tabs {
  play(() => {
    ann = joined("ann")
    id = ann.send(Server.listings.add(bicycle()))
    office = signed_in("admin").open_tab("/listings/{id}")
    office.click("Take down")
    expect ann.send(Server.listings.set_taken_down(id, false)) fails e and e.kind is :forbidden
    ann.send(Server.listings.set_withdrawn(id, false))
    expect anonymous().send(Server.board.listing(id)) fails e and e.kind is :not_found
    expect anonymous().send(Server.board.browse("", none, none)).cards.is_empty()
    expect ann.open_tab("/listings/{id}").is_visible("Taken down by staff")

    _ = ann.send(Server.listings.add(Item { ..bicycle(), title: "Tandem" }))
    office.visit("/taken-down")
    expect office.texts(css(".tile h2")) == ["Blue bicycle"]
    office.click("Blue bicycle")
    office.click("Restore")
    expect anonymous().send(Server.board.browse("", none, none)).cards.size == 2
  })
}

test "staff can restore their own listing, even if an admin took it down" with scenarios {
  play(() => {
    (ann, _) = invited("ann", :staff)
    id = ann.send(Server.listings.add(bicycle()))
    signed_in("admin").send(Server.listings.set_taken_down(id, true))
    expect anonymous().send(Server.board.listing(id)) fails e and e.kind is :not_found
    ann.send(Server.listings.set_taken_down(id, false))
    expect anonymous().send(Server.board.listing(id)).card.item == bicycle()
  })
}

test "a deal that was accepted goes on after staff take its listing down" with scenarios {
  play(() => {
    sale = agreed_sale()
    signed_in("admin").send(Server.listings.set_taken_down(sale.listing_id, true))
    sale.settle([true, false, true])
    expect sale.shown_to(:buyer).bargain.stage is :settled(_, :sale(price)) and price == 150
  })
}

// ## The daily limit

const too_many = "You can add up to 50 listings in any 24 hours."

test "a member adds 50 listings in any 24 hours, and no more" with scenarios {
  set_time_limit(2m)
  play(() => {
    (ann, adding) = (joined("ann"), Server.listings.add(bicycle()))
    id = ann.send(adding)
    first_at = Clock.now()
    wait(1h)
    for _ in 0..49 { _ = ann.send(adding) }
    ann.send(Server.listings.set_withdrawn(id, true))
    expect ann.send(adding) fails e and e.message == too_many
    kill()
    start([])
    expect ann.send(adding) fails e and e.message == too_many
    _ = ann.send(Server.listings.update(id, Edit.of(bicycle(), Item {
      ..bicycle(),
      title: "Bike",
    })))

    _ = joined("bo").send(adding)

    wait(first_at + 24h - Clock.now())
    _ = ann.send(adding)
    expect ann.send(adding) fails e and e.message == too_many
    expect ann.send(Server.board.mine()).size == 51
  })
}

test "selling or taking down frees no place, and a refused listing stays in its form"
    with scenarios, test_tabs {
  set_time_limit(2m)
  play(() => {
    sale = agreed_sale()
    ids = List.filled_by(49, _ => sale.seller.send(Server.listings.add(bicycle())))
    sale.settle([true, true, true])
    signed_in("admin").send(Server.listings.set_taken_down(ids[0], true))
    tab = sale.seller.open_tab("/sell")
    typed: [(Str, Str)] = [
      ("What is it?", "Red tandem"), ("Asking price", "350"), ("Area", "Old Town"),
      ("Claim 1", "It's red"),
    ]
    for (field, text) in typed { tab.type(field, text) }
    tab.click("Put it on the board")
    expect tab.is_visible(too_many)
    for (field, text) in typed { expect tab.value(field) == text }

    wait(24h)
    tab.click("Put it on the board")
    expect tab.texts(css("h1")) == ["Red tandem"]
  })
}

test "of three listings that race for the last place, just one gets it" with scenarios {
  set_time_limit(2m)
  play(() => {
    (ann, adding) = (joined("ann"), Server.listings.add(bicycle()))
    for _ in 0..49 { _ = ann.send(adding) }
    simulate(only: [], () => {
      replies = tasks.map_index(3, _ => ann.post_call(adding))
      expect replies.count(reply => reply.contains(too_many)) == 2
      expect ann.send(Server.board.mine()).size == 50
    })
  })
}
