import test_tabs { BrowserTab, css, open_tab }
import server/scenarios { anonymous, kill, start, wait }
import ../share/bargain { Side }
import ../share/item { Claim }
import ../share/terms { Outcome, PricedClaim, Terms, Ticks }
import ./account { join_by_form, joined }
import ./helpers/pages { tab_of }
import ./helpers/sales { agreed_at, agreed_sale, offer_on, offered_sale, Sale }
import ./helpers/samples { adding, bicycle, frame, frame_and_lock, lock }
import ./listings
import ./main { play }

fn cafe_table() -> Item {
  claims = [Claim { id: 1, text: "It doesn't wobble" }]
  Item { ..bicycle(), title: "Café table", category: :furniture, asking_price: 1234.50, claims }
}

test "a visitor browses the board, newest first, and narrows it" with scenarios, test_tabs {
  play(() => {
    ann = joined("ann")
    for item in [bicycle(), cafe_table()] { _ = ann.send(Server.listings.add(item)) }
    tab = open_tab("/")
    expect tab.texts(css(".tile h2")) == ["Café table", "Blue bicycle"]
    expect tab.texts(css(".tile .price-tag")) == ["$1,234.50", "$200"]

    tab.type("Search", "CAFE wobble")
    expect tab.texts(css(".tile h2")) == ["Café table"]
    tab.click("Bikes")
    expect tab.is_visible("Nothing matches that.")
    tab.type("Search", "")
    expect tab.texts(css(".tile h2")) == ["Blue bicycle"]
  })
}

test "a search looks for each word anywhere in a listing, up to its first 100 bytes"
    with scenarios {
  play(() => {
    _ = joined("ann").send(Server.listings.add(bicycle()))
    searches: List<(Text, Bool)> = [
      ("riverside", true),
      ("INDOORS bell", true),
      ("indoors tandem", false),
      ("blue ".repeat(18) + "tandem", false),
      ("blue ".repeat(20) + "tandem", true),
    ]
    for (search, is_found) in searches {
      cards = anonymous().send(Server.board.browse(search, none, none)).cards
      expect cards.size == if is_found { 1 } else { 0 }
    }
  })
}

test "the second page starts where the first ends, and a search starts over"
    with scenarios, test_tabs {
  play(() => {
    ann = joined("ann")
    for number in 1..=26 {
      _ = ann.send(Server.listings.add(Item { ..bicycle(), title: "No. {number}" }))
    }

    tab = open_tab("/")
    expect tab.texts(css(".tile h2")).last() == "No. 3"
    tab.click("Older listings")
    expect tab.texts(css(".tile h2")) == ["No. 2", "No. 1"]
    tab.type("Search", "26")
    expect tab.texts(css(".tile h2")) == ["No. 26"]
  })
}

// Whether a listing's title is clear of the bars at the window's top and foot.
fn is_in_view(tab: BrowserTab, title: Str, height: Int) -> Bool {
  place = tab.bounding_box(title)
  place.y >= 60 and place.y + place.height <= F64(height - 60)
}

test "turning the page brings its first listing into view" with scenarios, test_tabs {
  set_time_limit(3m)
  play(() => {
    ann = joined("ann")
    for number in 0..50 {
      _ = ann.send(Server.listings.add(Item { ..bicycle(), title: "Bike {number}" }))
    }

    (width, height) = each((360, 740), (1280, 800))
    tab = open_tab("/")
    tab.resize(width, height)
    for (button, first) in [
      ("Older listings", "Bike 25"),
      ("Older listings", "Bike 1"),
      ("Newest listings", "Bike 49"),
      ("Older listings", "Bike 25"),
      ("Newest listings", "Bike 49"),
    ] {
      tab.click(button)
      wait(2s)
      expect tab.texts(css(".tile h2"))[0] == first and is_in_view(tab, first, height)
    }

    // Neither a new listing nor a search moves the page.
    tab.hover("Bike 30")
    _ = joined("bo").send(Server.listings.add(bicycle()))
    wait(2s)
    expect not is_in_view(tab, "Blue bicycle", height)
    tab.type("Search", "Bike 4")
    wait(2s)
    expect tab.is_focused("Search") and is_in_view(tab, "Search", height + 60)
  })
}

test "the newest listing comes into view, even if the two pages now overlap"
    with scenarios, test_tabs {
  set_time_limit(3m)
  play(() => {
    ann = joined("ann")
    ids = List.filled_by(50, i => {
      ann.send(Server.listings.add(Item { ..bicycle(), title: "Bike {i}" }))
    })

    tab = open_tab("/")
    tab.resize(360, 740)
    tab.click("Older listings")
    for id in ids[30..40] { ann.send(Server.listings.set_withdrawn(id, true)) }
    wait(2s)
    tab.set_network(:late_reply(1500ms), only: "/_calls/board/browse")
    tab.click("Newest listings")
    wait(5s)
    expect is_in_view(tab, "Bike 49", 740)
  })
}

test "a visitor joins from an empty board, and signs out again" with scenarios, test_tabs {
  play(() => {
    tab = open_tab("/")
    expect tab.is_visible("Nothing is for sale yet.")
    tab.click("Sign in or join")
    join_by_form(tab, "ann")
    expect tab.address() == "/"
    tab.click("Sign out")
    expect tab.is_visible("Sign in or join")
  })
}

test "a seller's own page has just their listings, and says which are off the board"
    with scenarios, test_tabs {
  play(() => {
    sale = agreed_sale()
    _ = sale.seller.send(Server.listings.add(cafe_table()))
    tab = sale.seller.open_tab("/selling")
    expect tab.texts(css(".tile h2, .ribbon")) == ["Café table", "Reserved", "Blue bicycle"]
    expect sale.buyer.open_tab("/selling").is_visible("You haven't listed anything yet.")
  })
}

test "a seller's record counts confirmed meetings, walk-aways too" with scenarios, test_tabs {
  play(() => {
    var sale = agreed_sale()
    tab = open_tab("/listings/{sale.listing_id}")
    expect tab.is_visible("No confirmed meetings yet")
    for _ in 0..2 {
      sale.settle([false, false, true])
      sale.id = offer_on(sale.buyer, sale.listing_id)
      sale.accept(:seller)
    }

    sale.settle([true, true, true])
    tab.reload()
    expect tab.is_visible("Every listed claim held at 1 of 3 meetings")
    expect tab.is_visible("Sold") and not tab.is_visible("Make an offer")
  })
}

test "ticks that were never confirmed don't count in a seller's record" with scenarios {
  play(() => {
    sale = agreed_sale()
    sale.tick(:seller, [true, true, each(true, false)])
    if each(false, true) { sale.end(:buyer) }
    expect sale.buyer.send(Server.board.listing(sale.listing_id)).record
      == Record { meetings: 0, as_described: 0, called_off: 0 }
  })
}

test "an added claim that fails costs the seller money or the sale, but not their record"
    with scenarios, test_tabs {
  play(() => {
    dear_lock = adding([frame, PricedClaim { ..lock, deduction: 30 }])
    cheap = Terms { ..frame_and_lock(), price: 90, walk_away_at: none }
    (offered, held, outcome, as_described): (Terms, Ticks, Outcome, Int) = each(
      (frame_and_lock(), [true, true, true, true, false], :sale(165), 1),
      (frame_and_lock(), [true, true, true, false, true], :walk_away, 1),
      (dear_lock, [false, true, true, true, false], :walk_away, 0),
      (cheap, [true, true, true, false, true], :sale(0), 1),
      (frame_and_lock(), [true, true, false, true, true], :sale(175.50), 0),
    )
    sale = agreed_at(offered)
    sale.settle(held)
    expect sale.bargain().stage is :settled(_, reached) and reached == outcome
    expect record_on(sale.listing_id) == ["Every listed claim held at {as_described} of 1 meeting"]
    expect anonymous().send(Server.board.browse("", none, none)).cards.map(it => it.item)
      == if outcome is :walk_away { [bicycle()] } else { List<Item>() }
  })
}

// ## Calling off

// What a visitor reads under the seller's name.
fn record_on(listing_id: Str) -> List<Text> {
  open_tab("/listings/{listing_id}").texts(css(".seller small"))
}

fn agree_again(edit sale: Sale) {
  sale.id = offer_on(sale.buyer, sale.listing_id)
  sale.accept(:seller)
}

test "a seller who calls off after ticks has that on each of their listings"
    with scenarios, test_tabs {
  play(() => {
    var sale = agreed_sale()
    other_listing = sale.seller.send(Server.listings.add(cafe_table()))
    sale.tick(:buyer, [false, true, true])
    for deals in ["1 deal", "2 deals"] {
      sale.tick(:seller, [true, true, true])
      sale.end(:seller)
      for id in [copy sale.listing_id, copy other_listing] {
        expect record_on(id)
          == ["No confirmed meetings yet", "Called off {deals} after the claims were checked"]
      }

      agree_again(edit sale)
    }

    expect record_on(sale.buyer.send(Server.listings.add(bicycle())))
      == ["No confirmed meetings yet"]
  })
}

test "declining, calling off before ticks and a buyer's calling off leave no mark"
    with scenarios, test_tabs {
  play(() => {
    var sale = offered_sale()
    sale.end(:seller)
    agree_again(edit sale)
    sale.end(:seller)
    agree_again(edit sale)
    sale.tick(:buyer, [false, true, true])
    sale.end(:buyer)
    agree_again(edit sale)
    sale.settle([true, true, true])
    expect record_on(sale.listing_id) == ["Every listed claim held at 1 of 1 meeting"]
    expect record_on(sale.buyer.send(Server.listings.add(bicycle())))
      == ["No confirmed meetings yet"]
  })
}

test "a calling off counts just if it's the seller's and follows ticks, and outlasts its listing"
    with scenarios {
  play(() => {
    tickers: List<Side> = each([], [:buyer], [:seller], [:seller, :buyer])
    (sale, ender, has_held) = (agreed_sale(), each(Side.all), each(false, true))
    for side in tickers { sale.tick(side, [has_held, has_held, true]) }

    sale.say(ender, "Never mind.")
    sale.end(ender)
    sale.set_withdrawn(true)
    kill()
    start([])
    id = sale.seller.send(Server.listings.add(cafe_table()))
    called_off = if ender is :seller and not tickers.is_empty() { 1 } else { 0 }
    expect anonymous().send(Server.board.listing(id)).record
      == Record { meetings: 0, as_described: 0, called_off }
  })
}

test "the question before ending a deal warns just when that will show" with scenarios, test_tabs {
  set_time_limit(2m)
  play(() => {
    (is_accepted, ticker): (Bool, Side?) =
      each((false, none), (true, none), (true, :buyer), (true, :seller))
    (sale, ender) = (if is_accepted { agreed_sale() } else { offered_sale() }, each(Side.all))
    if ticker is some(side) { sale.tick(side, [true, true, true]) }

    tab = tab_of(sale, ender)
    tab.click(css("button.end"))
    is_warned = tab.has_text(css("dialog"), "This will show on your listings.")
    expect is_warned == (ender is :seller and ticker is not none)
    tab.click("End it")
    expect anonymous().send(Server.board.listing(sale.listing_id)).record.called_off
      == if is_warned { 1 } else { 0 }
  })
}

test "ticks that arrive after the question don't put an unwarned seller on record"
    with scenarios, test_tabs {
  play(() => {
    sale = agreed_sale()
    ann = tab_of(sale, :seller)
    ann.click("Call off")
    is_answer_on_its_way = each(false, true)
    if is_answer_on_its_way {
      ann.set_network(:late_request(5s))
      ann.click("End it")
    }

    sale.tick(:buyer, [false, true, true])
    wait(15s)
    expect not ann.is_visible("End it") and sale.bargain().stage is :ticked(_)
  })
}
