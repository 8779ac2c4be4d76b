// Amounts of money, which are exact to the cent.

pub type Money = Decimal(2)

// An amount that comes from outside. The limit keeps every total far from overflow.
pub type Amount = Money where 0 <= it < 1_000_000_000, "must be 0 to 999999999.99"

// How far a refund may be from its goods' worth. It's the AMOUNT of `--rounding`.
pub type Tolerance = Money where 0 <= it <= 0.05

pub const zero: Money = 0

pub type Percent = Decimal(4) where 0 <= it <= 100, "must be 0 to 100"

// A quotient, rounded half up.
pub spec fn rounded(dividend: Int, divisor: Int) -> Int {
  if divisor > 0 { (2 * dividend + divisor) / (2 * divisor) } else { 0 }
}

// Returns `part / whole` of an amount, to the nearest cent.
pub fn share(amount: Money, part: Int, whole: Int) -> Money {
  require amount >= 0 and 0 <= part <= whole and whole > 0
  claim 0 <= result <= amount
  claim if part == whole { result == amount }
  claim 2 * (result.units * whole - amount.units * part).abs() <= whole
  claim result.units == rounded(amount.units * part, whole)

  amount.mul_div(part, whole, :half_up) else panic("a share is at most the whole")
}

pub type Weight = Int where it >= 0

// Divides an amount by weight. Each share is taken from what the earlier ones left, so the later
// shares come out the same if they're worked out on another day.
pub fn divide(amount: Money, weights: [Weight]) -> List<Money> {
  require amount >= 0 and weights.sum() > 0
  claim result.size == weights.size and result.sum() == amount
  claim every at, each in result { each >= 0 and (weights[at] > 0 or each == 0) }
  claim if amount.units <= weights.sum() {
    every at, each in result { each.units <= weights[at] }
  }

  var shares = List<Money>(), left = amount, weight_left: Int = weights.sum()
  for at, weight in weights {
    invariant shares.size == at and left >= 0 and shares.sum() + left == amount
    invariant weight_left == weights[at..].sum() and (weight_left > 0 or left == 0)
    invariant if amount.units <= weights.sum() {
      left.units <= weight_left and every done, each in shares { each.units <= weights[done] }
    }

    next = if weight == 0 { zero } else { share(left, weight, weight_left) }
    shares.push(next)
    left -= next
    weight_left -= weight
  }

  shares
}

expect divide(1, [1, 1, 1]) == [0.33, 0.34, 0.33]
expect divide(5, [0, 80, 20, 0]) == [0, 4, 1, 0]

// Returns the tax that a price includes.
pub fn tax_within(gross: Money, rate: Percent) -> Money {
  require gross >= 0
  claim 0 <= result <= gross
  claim result.units == rounded(gross.units * rate.units, 1_000_000 + rate.units)

  hundred: Percent = 100
  share(gross, rate.units, hundred.units + rate.units)
}

expect tax_within(119, 19) == 19
expect tax_within(10, 8.875) == 0.82
expect tax_within(0.03, 20) == 0.01  // Half a cent rounds up.
expect tax_within(5, 0) == 0
