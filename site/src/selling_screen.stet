// Everything that a member has listed.
import icons { Icon }
import ../../src/board
import ./layout { Layout }
import ./tiles { Tile }

view SellingScreen() at "/selling" in Layout {
  live cards = await Server.board.mine()

  <title>"Your listings"</title>
  <main class="flow">
    <header>
      <h1>"Your listings"</h1>
      <a class="button primary" href="/sell"><Icon name={icons.plus}/>"Sell something"</a>
    </header>
    if @cards.is_empty() { <p class="empty">"You haven't listed anything yet."</p> }
    <ul class="tiles">
      for card in @cards { <Tile card={card}/> }
    </ul>
  </main>
}
