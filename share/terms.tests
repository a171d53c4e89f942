import ../src/helpers/samples { adding, bike_terms, frame_and_lock, largest_terms, lock }

test "each failed claim takes off its own deduction" {
  expect bike_terms().outcome([true, true, true]) == :sale(180)
  expect bike_terms().outcome([false, true, true]) == :sale(130)
  expect bike_terms().outcome([true, false, false]) == :sale(145.50)
}

test "the walk-away point is reached at exactly that amount, and not a cent sooner" {
  held = [false, false, true]
  expect bike_terms().outcome(held) == :walk_away
  expect Terms { ..bike_terms(), walk_away_at: 80.01 }.outcome(held) == :sale(100)
}

test "the price stops at zero, unless the walk-away point comes first" {
  cheap = Terms { ..bike_terms(), price: 40, walk_away_at: none }
  expect cheap.outcome([false, false, false]) == :sale(0)
  expect Terms { ..cheap, walk_away_at: 84.50 }.outcome([false, false, false]) == :walk_away
}

test "the largest terms that anyone can offer add up" {
  largest = Terms {
    price: 1_000_000,
    deductions: List.filled(12, Amount(1_000_000)),
    walk_away_at: none,
  }

  expect largest.deducted([false; 12]) == 12_000_000
  expect largest_terms().deducted([false; 18]) == 18_000_000
}

test "an added claim that fails comes off the price, and counts toward the walk-away point" {
  expect frame_and_lock().outcome([true, true, true, true, true]) == :sale(180)
  expect frame_and_lock().outcome([true, true, false, true, false]) == :sale(160.50)
  expect frame_and_lock().outcome([true, true, true, false, true]) == :walk_away

  brakes_and_lock = [false, true, true, false]
  expect adding([PricedClaim { ..lock, deduction: 30 }]).outcome(brakes_and_lock) == :walk_away
  expect adding([PricedClaim { ..lock, deduction: 29.99 }]).outcome(brakes_and_lock)
    == :sale(100.01)
}
