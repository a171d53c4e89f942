// These scenes read added claims back from the terms, the checklist and the receipt.
import test_tabs { css, open_tab }
import server/scenarios { kill, start, wait }
import ../share/terms { AddedClaims, PricedClaim, Terms }
import ./helpers/pages { added_part, confirm_ticks, figures, marks_on, shows, tabs_of }
import ./helpers/sales { offered_at }
import ./helpers/samples { adding, frame, frame_and_lock, lock }
import ./main { play }

with scenarios

test "added claims are accepted, ticked and priced, with a restart in the middle" with test_tabs {
  play(() => {
    sale = offered_at(frame_and_lock())
    (ann, bo) = tabs_of(sale)
    expect figures(ann) == ["$180", "$50", "$30", "$4.50", "$100", "$15", "$80"]
    expect added_part(ann) == [
      "Added to this deal",
      "The frame has no cracks Deal-breaker",
      "$100",
      "The lock is included",
      "$15",
    ]
    expect ann.is_visible("bo proposed $180, with $199.50 in possible deductions")
    ann.click("Accept")
    expect ann.has_text(css("dialog"), "This includes 2 added claims.")
    ann.click("Accept the terms")
    wait(1s)

    expect bo.texts(css(".sheet h3, .question small")) == [
      "Did it hold?",
      "$50 off if it's false",
      "$30 off if it's false",
      "$4.50 off if it's false",
      "Added to this deal",
      "$100 off if it's false",
      "$15 off if it's false",
      "Walk-away point",
    ]
    expect bo.count(css(".badge")) == 1 and bo.has_text(css(".question:has(.badge)"), frame.text)
    for button in [
      "Held: The brakes work",
      "Held: The tires are new",
      "Failed: The bell rings",
      "Held: {frame.text}",
    ] {
      bo.click(button)
    }

    expect bo.is_disabled("Send ticks to confirm")
    bo.click("Failed: {lock.text}")
    bo.click("Send ticks to confirm")
    expect bo.is_visible("You ticked 3 of 5 as held")

    kill()
    start([])
    for tab in [ann, bo] { tab.reload() }
    confirm_ticks(ann)
    expect ann.is_visible("bo pays you $160.50") and bo.is_visible("You pay ann $160.50")
    for tab in [ann, bo] {
      expect added_part(tab)
        == ["Added to this deal", frame.text, "Held", lock.text, "Failed: −$15"]
      expect figures(tab)[6..] == ["$19.50", "$80", "$160.50"]
    }

    expect open_tab("/listings/{sale.listing_id}", browser: "phone")
      .is_visible("Every listed claim held at 0 of 1 meeting")
  })
}

test "the heading, the worst case and the question go by the added claims, if any" with test_tabs {
  play(() => {
    (added, worst_price, sentence): (AddedClaims, Str, Str) =
      each(([], "$95.50", ""), ([lock], "$80.50", "This includes 1 added claim. "))
    (ann, _) = tabs_of(offered_at(Terms { ..adding(added), walk_away_at: none }))
    expect ann.is_visible("Added to this deal") == not added.is_empty()
    expect ann.is_visible("If every claim fails, it still sells, for {worst_price}.")
    ann.click("Accept")
    expect ann.is_visible("{sentence}Neither of you can change the terms afterward.")
  })
}

// ## Marks

test "what counters did to the added claims is marked, until the terms are accepted"
    with test_tabs {
  play(() => {
    sale = offered_at(frame_and_lock())
    (cheap_lock, gears) = (
      PricedClaim { ..lock, deduction: 10 },
      PricedClaim { text: "The gears shift", deduction: 20 },
    )
    sale.counter(:seller, adding([cheap_lock, gears]))
    (ann, bo) = tabs_of(sale)
    three_marks: List<Text> = [lock.text, "was $15", gears.text, "New", frame.text, "Removed"]
    expect marks_on(bo) == three_marks and bo.texts(css(".line del")) == [frame.text, "$100"]
    expect bo.is_visible("ann proposed $180, with $114.50 in possible deductions")
    expect bo.count(css(".badge")) == 0

    dearer = Terms { ..adding([cheap_lock, gears]), price: 185 }
    sale.counter(:seller, dearer)
    expect marks_on(bo)[..2] == ["Price", "was $180"] and marks_on(bo)[2..] == three_marks

    keyed_lock = PricedClaim { ..cheap_lock, text: "The lock has a key" }
    sale.counter(:buyer, Terms { ..dearer, added: [keyed_lock, gears] })
    expect marks_on(ann) == [keyed_lock.text, "New", lock.text, "Removed"]

    sale.counter(:seller, Terms { ..dearer, added: [] })
    expect marks_on(bo) == [keyed_lock.text, "Removed", gears.text, "Removed"]
    expect bo.is_visible("Added to this deal")
    bo.reload()
    bo.click("Accept")
    expect not bo.has_text(css("dialog"), "added claim")
    bo.click("Accept the terms")
    expect marks_on(bo).is_empty() and bo.count(css(".question")) == 3
    expect not shows(bo, "Added to this deal") and not shows(bo, gears.text)
  })
}

test "a claim that has only moved isn't marked, but one with a letter's case changed is"
    with test_tabs {
  play(() => {
    sale = offered_at(frame_and_lock())
    sale.counter(:seller, Terms { ..adding([lock, frame]), price: 185 })
    (_, bo) = tabs_of(sale)
    expect marks_on(bo) == ["Price", "was $180"] and figures(bo)[4..6] == ["$15", "$100"]
    sale.counter(:seller, adding([frame, PricedClaim { ..lock, text: "The Lock is included" }]))
    expect marks_on(bo) == ["The Lock is included", "New", lock.text, "Removed"]
  })
}
