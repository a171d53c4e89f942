import test_tabs { BrowserTab, css, open_tab }
import server/scenarios { anonymous, becomes_true, TestClient, wait }
import ./account { joined }
import ./board
import ./helpers/pages { accept_offer, tabs_of }
import ./helpers/sales { agreed_sale, offer_on, offered_sale, sale_between }
import ./helpers/samples { bicycle, dearer_terms, tiny_picture, upload }
import ./listings
import ./main { play }

with scenarios

fn photo_ids(member: TestClient, id: Str) -> List<Text> {
  member.send(Server.board.listing(id)).card.photo_ids
}

test "a photo reaches the board without where it was taken, and can be removed" with test_tabs {
  set_time_limit(2m)
  play(() => {
    ann = joined("ann")
    id = ann.send(Server.listings.add(bicycle()))
    tab = ann.open_tab("/listings/{id}")
    tab.add_file("bike.gif", "image/gif", tiny_picture())
    tab.drop_files(css(".drop-zone"), ["bike.gif"])
    expect becomes_true(20s, () => tab.is_visible("Remove this photo"))

    address = open_tab("/", browser: "phone").attribute(css(".tile img"), "src") else never
    served = anonymous().get(address)
    expect served.status() == 200 and not served.contains("Elm Close")
    tab.click("Remove this photo")
    expect anonymous().get(address).status() == 404
  })
}

test "only its seller changes a listing's photos, which are at most six pictures" {
  play(() => {
    (ann, bo) = (joined("ann"), joined("bo"))
    id = ann.send(Server.listings.add(bicycle()))
    adding = Server.photos.add(id, upload(tiny_picture()))
    expect bo.send(adding) fails e and e.kind is :forbidden
    expect ann.send(Server.photos.add(id, upload("<script>"))) fails e
      and e.message == "That file isn't a picture."
    for _ in 0..6 { ann.send(adding) }
    expect ann.send(adding) fails e and e.message == "A listing can have up to 6 photos."
    expect bo.send(Server.photos.remove(id, photo_ids(bo, id)[0])) fails e and e.kind is :forbidden
  })
}

test "only its seller sees a withdrawn listing's photos" {
  play(() => {
    (ann, bo) = (joined("ann"), joined("bo"))
    id = ann.send(Server.listings.add(bicycle()))
    ann.send(Server.photos.add(id, upload(tiny_picture())))
    ann.send(Server.listings.set_withdrawn(id, true))
    path = "{id}/{photo_ids(ann, id)[0]}"
    expect ann.get("/hidden-photos/{path}").status() == 200
    expect bo.get("/hidden-photos/{path}").status() == 404
    expect anonymous().get("/photos/{path}").status() == 404
  })
}

test "a seller can't swap the photos between acceptance and the meeting" with test_tabs {
  set_time_limit(2m)
  play(() => {
    sale = offered_sale()
    (ann, id) = (sale.seller, sale.listing_id)
    adding = Server.photos.add(id, upload(tiny_picture()))
    ann.send(adding)
    removing = Server.photos.remove(id, photo_ids(ann, id)[0])
    sale.accept(:seller)
    for call in [copy adding, copy removing] {
      expect ann.send(call) fails e
        and e.message == "The photos can't change while this is reserved."
    }

    tab = ann.open_tab("/listings/{id}")
    expect not tab.is_visible("Remove this photo") and not tab.is_visible(css(".drop-zone"))
    sale.end(:seller)
    expect becomes_true(
      5s,
      () => tab.is_visible("Remove this photo") and tab.is_visible(css(".drop-zone")),
    )
    for call in [adding, removing] { ann.send(call) }
  })
}

test "a seller can add and remove photos after a sale" {
  play(() => {
    sale = agreed_sale()
    sale.settle([true, true, true])
    (ann, id) = (sale.seller, sale.listing_id)
    ann.send(Server.photos.add(id, upload(tiny_picture())))
    ann.send(Server.photos.remove(id, photo_ids(ann, id)[0]))
    expect photo_ids(ann, id).is_empty()
  })
}

// ## Photos that change during a deal

const notice = "The listing's photos have changed since this deal began."

fn is_warned(tab: BrowserTab) -> Bool {
  wait(2s)
  tab.is_visible(notice)
}

test "both sides are told that the photos have changed, until their deal is over" with test_tabs {
  set_time_limit(2m)
  play(() => {
    (ann, bo, cy) = (joined("ann"), joined("bo"), joined("cy"))
    listing_id = ann.send(Server.listings.add(bicycle()))
    adding = Server.photos.add(listing_id, upload(tiny_picture()))
    ann.send(adding)
    first = photo_ids(ann, listing_id)[0]
    sale = sale_between(ann, bo, listing_id)
    (seller, buyer) = tabs_of(sale)
    expect not is_warned(seller) and not is_warned(buyer)
    ann.send(adding)
    expect is_warned(seller) and is_warned(buyer)
    ann.send(Server.photos.remove(listing_id, photo_ids(ann, listing_id)[1]))
    expect not is_warned(seller) and not is_warned(buyer)

    ann.send(Server.photos.remove(listing_id, first))
    ann.send(adding)
    rival = cy.open_tab("/deals/{offer_on(cy, listing_id)}")
    expect is_warned(seller)
    accept_offer(seller)
    expect is_warned(seller) and is_warned(buyer) and not is_warned(rival)
    expect buyer.texts(css(".alert, h2"))[..2] == [notice, "The agreed terms"]
    expect anonymous().get("/photos/{listing_id}/{first}").status() == 404

    sale.settle([true, true, true])
    expect not is_warned(seller) and not is_warned(buyer)
  })
}

test "a first photo is a change too, which no counter or ticks clear" {
  play(() => {
    sale = offered_sale()
    sale.seller.send(Server.photos.add(sale.listing_id, upload(tiny_picture())))
    sale.counter(:buyer, dearer_terms())
    sale.accept(:seller)
    sale.tick(:buyer, [true, true, true])
    expect sale.shown_to(:buyer).has_photo_notice
    sale.end(:buyer)
    expect not sale.shown_to(:buyer).has_photo_notice
  })
}
