pub const currency = "USD"

pub type Money = Decimal(2)

// What a person may name as a price or a deduction.
pub type Amount = Money where 0 <= it <= 1_000_000, "Enter an amount from $0 to $1,000,000."
