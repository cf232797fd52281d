// Sums of money, exact to the cent.

pub type Money = Decimal(2)

// The limit leaves room to add and subtract amounts in 64 bits of cents.
pub const max_amount: Money = 1_000_000_000_000_000

pub type Amount = Money where 0 <= it <= max_amount
pub type SignedAmount = Money where -max_amount <= it <= max_amount
