// This takes the steps under "Try a deal" in README.md, so change the two together.
import test_tabs { open_tab }
import server/scenarios { wait }
import ./account { join_by_form }
import ./helpers/pages { accept_offer, confirm_ticks, figures }
import ./main { play }

test "the README's deal ends at $150" with scenarios, test_tabs {
  play(() => {
    (ann, bo) = (open_tab("/"), open_tab("/", browser: "private"))
    for (tab, name) in [(ann, "Ann"), (bo, "Bo")] {
      tab.click("Sign in or join")
      join_by_form(tab, name)
    }

    ann.click("Sell")
    ann.type("What is it?", "Blue bicycle")
    ann.type("Asking price", "200")
    ann.type("Area", "Riverside")
    ann.click("Add the claim The brakes work")
    ann.click("Add the claim The tires are new")
    ann.click("Put it on the board")
    wait(2s)

    bo.click("Blue bicycle")
    bo.click("Make an offer")
    bo.type("Price", "180")
    bo.type("Deduction: The brakes work", "50")
    bo.type("Deduction: The tires are new", "30")
    bo.type("Walk-away point", "80")
    bo.click("Send offer")
    wait(2s)

    ann.click("Deals 1")
    ann.click("Blue bicycle")
    accept_offer(ann)

    bo.click("Held: The brakes work")
    bo.click("Failed: The tires are new")
    bo.click("Send ticks to confirm")
    wait(2s)
    confirm_ticks(ann)

    expect ann.is_visible("Bo pays you $150") and bo.is_visible("You pay Ann $150")
    for tab in [ann, bo] {
      expect figures(tab) == ["$180", "Held", "Failed: −$30", "$30", "$80", "$150"]
    }
  })
}
