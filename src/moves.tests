import ../share/money { Amount }
import ./helpers/samples { bike_terms, dearer_terms, played }

fn refusal(steps: [(Side, Move)]) -> Text {
  _ = played(steps) catch e { return e.message }
  "nothing was refused"
}

test "a counter is accepted, the ticks are corrected, and the last ones set the price" {
  ended = played([
    (:seller, :offer(dearer_terms())),
    (:buyer, :accept),
    (:seller, :tick([true, true, true])),
    (:buyer, :tick([true, false, true])),
    (:seller, :confirm),
  ])
  expect ended.stage == :settled(Inspection { by: :buyer, held: [true, false, true] }, :sale(165))
}

test "either side can end it, before or after acceptance" (side: Side) {
  expect played([(side, :end)]).stage == :dropped(side)
  expect played([(:seller, :accept), (side, :end)]).stage == :called_off(side)
}

test "a move that's out of turn is explained" (side: Side) {
  agreed = (Side.seller, Move.accept)
  ticked = (side, Move.tick([true, true, true]))
  expect refusal([(:buyer, :accept)]) == "You can't accept your own offer."
  expect refusal([ticked]) == "Agree on the terms before you check the claims."
  expect refusal([agreed, (side, :accept)]) == "The terms have already been accepted."
  expect refusal([agreed, (side, :offer(dearer_terms()))])
    == "The terms have been accepted, so they can't change."
  expect refusal([agreed, (side, :confirm)]) == "There are no ticks to confirm yet."
  expect refusal([agreed, ticked, (side, :confirm)]) == "You can't confirm your own ticks."
  expect refusal([agreed, ticked, (side.other(), :confirm), (side, :end)]) == "This deal is over."
}

test "terms and ticks have to cover every claim, and no more" {
  count = each(0, 2, 4)
  uneven = Terms { ..bike_terms(), deductions: List.filled(count, Amount(1)) }
  expect refusal([(:seller, :offer(uneven))]) == "Give one deduction for each claim."
  expect refusal([(:seller, :accept), (:buyer, :tick(List.filled(count, true)))])
    == "Say whether each claim held."
}

test "a counter has to change something" {
  expect refusal([(:seller, :offer(bike_terms()))])
    == "Those terms are already on offer. Change something first."
}
