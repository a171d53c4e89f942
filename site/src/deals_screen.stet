// All of a member's deals.
import widgets/tabs
import ../../src/deal_lists
import ./deal_tables { DealsTable }
import ./layout { Layout }

table Pile | label: Str | is_over: Bool | if_empty: Str {
  ongoing  | "Ongoing"  | false         | "Offers that you make or get will be here."
  finished | "Finished" | true          | "None of your deals has finished yet."
}

view DealsScreen(edit show: Pile = :ongoing) at "/deals" in Layout {
  live all = await Server.deal_lists.mine()
  live rows = @all.filter(it => it.status.is_over == @show.is_over)

  <title>"Your deals"</title>
  <main class="flow">
    <h1>"Your deals"</h1>
    <tabs.Tabs
      id="piles"
      aria-label="Deals"
      items={Pile.all}
      selected={@show}
      on.select={@show = value}
    >
      view label(pile) {
        "{pile.label} ({@all.count(it => it.status.is_over == pile.is_over)})"
      }
    </tabs.Tabs>
    <tabs.Panel id="piles">
      if @rows.is_empty() {
        <p class="empty">{@show.if_empty}</p>
      } else {
        <DealsTable rows={@rows}/>
      }
    </tabs.Panel>
  </main>
}
