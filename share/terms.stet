// What the two sides agree, and the price that follows from it. The page previews a price with the
// same code that the server settles one with.
import ./item { Claim, ClaimText, max_claims }
import ./money { Amount, Money }

pub type WalkAwayPoint = Money
  where 0 < it <= 1_000_000, "Enter an amount from $0.01 to $1,000,000, or leave this blank."

// There's one for each listed claim, in the claims' order.
pub type Deductions = List<Amount> where it.size <= max_claims

pub data PricedClaim { text: ClaimText, deduction: Amount }

pub const max_added = 6

// Claims that aren't in the listing, and that either side has put in this deal's terms.
pub type AddedClaims = List<PricedClaim> where it.size <= max_added, "Add up to 6 claims."

// There's one for each listed claim, and then one for each added claim. It's true if that held.
pub type Ticks = List<Bool> where it.size <= max_claims + max_added

pub data Terms {
  price: Amount,
  deductions: Deductions,
  walk_away_at: WalkAwayPoint?,
  added: AddedClaims = [],
}

pub type Outcome = sale(price: Money) | walk_away

// Gives the deduction for each claim, listed or added, in the order of the ticks.
pub fn Terms.all_deductions(self) -> List<Amount> {
  claim result.size == @deductions.size + @added.size
  claim every i in 0..result.size { result[i] == deduction_at(self, i) }

  @deductions + @added.map(it => it.deduction)
}

// Gives each claim that's ticked, with the deduction that its tick decides.
pub fn Terms.all_claims(self, listed: [Claim]) -> List<PricedClaim> {
  require listed.size == @deductions.size
  claim result.size == listed.size + @added.size
  claim every i in 0..listed.size { result[i].text == listed[i].text }
  claim every i in 0..@added.size { result[listed.size + i] == @added[i] }
  claim every i in 0..result.size { result[i].deduction == deduction_at(self, i) }

  List.filled_by(listed.size, i => PricedClaim { text: listed[i].text, deduction: @deductions[i] })
    + @added
}

// Adds up the deductions for the claims that failed.
pub fn Terms.deducted(self, held: [Bool]) -> Money {
  claim result.units == cents_off(self, held, @deductions.size + @added.size)
  claim result >= 0

  var total: Money = 0
  for i, deduction in @all_deductions() {
    if held.get(i) == false { total += deduction }
  }

  total
}

pub fn Terms.is_walk_away(self, deducted: Money) -> Bool {
  @walk_away_at is some(point) and deducted >= point
}

pub fn Terms.outcome(self, held: [Bool]) -> Outcome {
  spec off = cents_off(self, held, @deductions.size + @added.size)
  claim (result is :walk_away) == (@walk_away_at is some(point) and off >= point.units)
  claim if result is :sale(price) { price.units == max(0, @price.units - off) }

  // The seller never pays the buyer, and the buyer never pays more than they agreed to.
  claim if result is :sale(price) { 0 <= price <= @price }

  deducted = @deducted(held)
  if @is_walk_away(deducted) { return :walk_away }
  :sale(if deducted < @price { @price - deducted } else { 0 })
}

// What the failures among the first `count` claims take off.
spec fn cents_off(terms: Terms, held: [Bool], count: Int) -> Int {
  if count <= 0 or count > terms.deductions.size + terms.added.size { return 0 }
  last = count - 1
  has_failed = last < held.size and not held[last]
  cents_off(terms, held, last) + if has_failed { deduction_at(terms, last).units } else { 0 }
}

// The deduction that goes with the tick at this position.
spec fn deduction_at(terms: Terms, position: Int) -> Amount {
  require 0 <= position < terms.deductions.size + terms.added.size

  listed = terms.deductions.size
  if position < listed {
    terms.deductions[position]
  } else {
    terms.added[position - listed].deduction
  }
}

// An honest seller gets the whole price, and is never walked away from.
pub proof fn full_price_if_all_held(terms: Terms, held: [Bool]) {
  require held.all(it => it)
  claim terms.outcome(held) == :sale(terms.price)

  nothing_off(terms, held, terms.deductions.size + terms.added.size)
}

proof fn nothing_off(terms: Terms, held: [Bool], count: Int) {
  require held.all(it => it)
  claim cents_off(terms, held, count) == 0

  if count > 0 { nothing_off(terms, held, count - 1) }
}
