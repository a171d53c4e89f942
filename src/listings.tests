import server/scenarios { anonymous, kill, start }
import ../share/item { Claim }
import ./account { joined }
import ./board
import ./main { play }

pub fn bicycle() -> Item {
  Item {
    title: "Blue bicycle",
    category: :bikes,
    asking_price: 200,
    area: "Riverside",
    description: "Kept indoors.",
    claims: [
      Claim { id: 1, text: "The brakes work" },
      Claim { id: 2, text: "The tires are new" },
      Claim { id: 3, text: "The bell rings" },
    ],
  }
}

test "a listing is added once, even if it's sent again after the server is killed" with scenarios {
  play(() => {
    same_call = joined("ann").with_header("idempotency-key", "k1")
    id = same_call.send(Server.listings.add(bicycle()))
    kill()
    start([])
    expect same_call.send(Server.listings.add(bicycle())) == id
    expect anonymous().send(Server.board.browse("", none, none)).cards.map(it => it.id) == [id]
  })
}

test "a visitor can't list anything" with scenarios {
  play(() => {
    expect anonymous().send(Server.listings.add(bicycle())) fails e and e.kind is :signed_out
  })
}
