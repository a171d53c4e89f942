// Where staff find a listing that they've taken down, in order to restore it.
import ../../src/board
import ./layout { Layout }
import ./tiles { Tile }

view TakenDownScreen() at "/taken-down" in Layout {
  live cards = await Server.board.taken_down()

  <title>"Taken down"</title>
  <main class="flow">
    <h1>"Taken down"</h1>
    if @cards.is_empty() { <p class="empty">"No listing has been taken down."</p> }
    <ul class="tiles">
      for card in @cards { <Tile card={card}/> }
    </ul>
  </main>
}
