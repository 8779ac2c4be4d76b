// Amounts of money, which are exact to the cent.

pub type Money = Decimal(2)

// An amount that comes from outside. The limit keeps every total far from overflow.
pub type Amount = Money where 0 <= it < 1_000_000_000, "must be 0 to 999999999.99"

pub const zero: Money = 0
