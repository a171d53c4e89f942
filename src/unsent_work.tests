// Both sides have the deal open at a meeting, and neither may lose their work to the other's.
import test_tabs { BrowserTab, css }
import server/scenarios { wait }
import ../share/acts { Meeting }
import ./helpers/pages { tab_of, tick_claims }
import ./helpers/sales { agreed_sale, Sale }
import ./main { play }

with scenarios

type Deed = ticks | plan | message

fn have_ann_send(sale: Sale, deed: Deed) {
  match deed {
    :ticks => sale.tick(:seller, [true, false, true])
    :plan => sale.plan(:seller, Meeting { place: "The park", at: Clock.now() + 24h })
    :message => sale.say(:seller, "Well?")
  }

  wait(2s)
}

fn open_checklist(tab: BrowserTab) {
  if tab.is_visible("Tick differently") { tab.click("Tick differently") }
}

fn answers(tab: BrowserTab) -> List<Text> { tab.texts(css(".answer [aria-pressed=true]")) }

test "answers and a message that aren't sent yet outlast whatever the other side sends"
    with test_tabs {
  set_time_limit(2m)
  play(() => {
    sale = agreed_sale()
    have_ann_send(sale, each(Deed.all))
    bo = tab_of(sale, :buyer)
    open_checklist(bo)
    bo.click("Failed: The brakes work")
    bo.click("Held: The tires are new")
    bo.type("Message", "The brakes are")
    as_left = answers(bo)
    expect as_left[..2] == ["Failed", "Held"]

    have_ann_send(sale, each(Deed.all))
    open_checklist(bo)
    expect answers(bo) == as_left and bo.value("Message") == "The brakes are"
  })
}

test "once answers are sent or canceled, the checklist starts from the latest ticks"
    with test_tabs {
  play(() => {
    sale = agreed_sale()
    have_ann_send(sale, :ticks)
    bo = tab_of(sale, :buyer)
    open_checklist(bo)
    bo.click("Failed: The brakes work")
    bo.click(each("Send ticks to confirm", "Cancel"))
    have_ann_send(sale, :ticks)
    open_checklist(bo)
    expect answers(bo) == ["Held", "Failed", "Held"]
  })
}

test "the first ticks that are sent don't linger as answers either" with test_tabs {
  play(() => {
    sale = agreed_sale()
    bo = tab_of(sale, :buyer)
    tick_claims(bo, [false, false, false])
    bo.click("Send ticks to confirm")
    have_ann_send(sale, :ticks)
    open_checklist(bo)
    expect answers(bo) == ["Held", "Failed", "Held"]
  })
}
