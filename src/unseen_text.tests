// Text with nothing to see in it is refused in each place where blank text is, and in the same way.
import calls { Edit, Seen }
import test_tabs { BrowserTab, css, open_tab }
import server/scenarios { anonymous, Call, TestClient }
import ../share/acts { Meeting }
import ../share/item { Item }
import ../share/terms { PricedClaim }
import ./account { joined, signed_in }
import ./deals
import ./helpers/pages { tab_of }
import ./helpers/sales { agreed_sale, offered_sale }
import ./helpers/samples { adding, bicycle }
import ./history
import ./listings
import ./main { play }
import ./other_buyers
import ./people

with scenarios

const name_refusal = "Enter a name of up to 100 characters."
const claim_refusal = "Write a claim of up to 120 characters."

table Way      | refusal: Str {
  join         | name_refusal
  invite       | name_refusal
  title        | "Say what it is, in up to 80 characters."
  area         | "Name an area, in up to 60 characters."
  listed_claim | claim_refusal
  edit_listing | claim_refusal
  offer        | claim_refusal
  counter      | claim_refusal
  counter_all  | claim_refusal
  message      | "Write a message of up to 1,000 characters."
  place        | "Say where, in up to 200 characters."
}

// Gives who sends it, and a call whose text is "SLOT".
fn call_for(way: Way) -> (TestClient, Call) {
  sale = if way is :place { agreed_sale() } else { offered_sale() }
  (id, seen, added) = (sale.id, sale.seen(), adding([PricedClaim { text: "SLOT", deduction: 5 }]))
  var claiming = bicycle()
  claiming.claims[1].text = "SLOT"
  who = match way {
    :join => anonymous()
    :invite => signed_in("admin")
    :offer => joined("cy")
    else => sale.seller
  }

  call = match way {
    :join => who.new_call(Server.account.join("SLOT", "di@example.com", "a-password", none))
    :invite => who.new_call(Server.people.invite("SLOT", "di@example.com", :member))
    :title => who.new_call(Server.listings.add(Item { ..bicycle(), title: "SLOT" }))
    :area => who.new_call(Server.listings.add(Item { ..bicycle(), area: "SLOT" }))
    :listed_claim => who.new_call(Server.listings.add(claiming))
    :edit_listing =>
      who.new_call(Server.listings.update(sale.listing_id, Edit.of(bicycle(), claiming)))
    :offer => who.new_call(Server.deals.offer(sale.listing_id, Seen.of(bicycle()), added))
    :counter => who.new_call(Server.deals.counter(id, seen, added))
    :counter_all => who.new_call(Server.other_buyers.counter_all(id, seen, added))
    :message => who.new_call(Server.history.say(id, "SLOT"))
    :place => who.new_call(Server.history.plan(id, Seen.of(none), Meeting {
      place: "SLOT",
      at: Clock.now() + 24h,
    }))
  }

  (who, call)
}

test "the server refuses unseen text as blank, and takes it beside letters" {
  set_time_limit(2m)
  play(() => {
    way = each(Way.all)
    (who, call) = call_for(way)
    for text in ["\u{200e}", "\u{202e}", "\u{3164}", "\u{ad} \u{e0041}\u{a0}"] {
      reply = who.post(call.path, call.body.replace("SLOT", text))
      expect reply.status() == 400 and reply.contains(way.refusal)
    }

    expect who.post(call.path, call.body.replace("SLOT", "Dry\u{200e}")).status() < 300
  })
}

// Opens a form, and fills in all but one field. Gives that field's label, and the form's button.
fn form_for(way: Way) -> (BrowserTab, Str, Str) {
  if way is :join {
    tab = open_tab("/sign-in")
    tab.click("Create an account")
    tab.type("Email", "di@example.com")
    tab.type("Password", "a-password")
    return (tab, "Name", "Join")
  }

  sale = if way is :place { agreed_sale() } else { offered_sale() }
  if way is :title | :area | :listed_claim {
    field: Str = match way {
      :title => "What is it?"
      :area => "Area"
      else => "Claim 2"
    }

    return (sale.seller.open_tab("/listings/{sale.listing_id}/edit"), field, "Save")
  }

  tab = tab_of(sale, :seller)
  if way is :message { return (tab, "Message", "Send") }
  if way is :place {
    tab.type("When", "2027-04-01T12:00")
    return (tab, "Where", "Set the meeting")
  }

  tab.click("Counter")
  tab.click("Add a claim")
  tab.type("Deduction: added claim 1", "5")
  (tab, "Added claim 1", "Send these terms")
}

test "a form shows that refusal at its field" with test_tabs {
  set_time_limit(2m)
  play(() => {
    way: Way = each(:join, :title, :area, :listed_claim, :counter, :message, :place)
    (tab, field, button) = form_for(way)
    tab.type(field, "\u{200e}")
    tab.click(button)
    expect tab.texts(css(".field-error")) == [way.refusal]
    expect tab.attribute(field, "aria-invalid") == "true" and tab.value(field) == "\u{200e}"
  })
}
