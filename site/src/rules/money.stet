// Sums of money, which are exact to the cent, and the price that a profit fetches.

pub type Money = Decimal(2)

// The limit is far above any private company's books, and keeps their totals from overflowing.
pub type Amount = Money where -100_000_000_000 <= it <= 100_000_000_000, "is too large"
pub type Positive = Money where 0 < it <= 100_000_000_000, "must be above zero"

pub type Factor = Decimal(2)
pub type Multiple = Factor where 0 < it <= 100, "must be above 0, and at most 100"

// Rounds to the nearest cent.
pub fn price_of(profit: Money, multiple: Multiple) -> Money {
  claim -50 <= result.units * 100 - profit.units * multiple.units <= 50

  profit.mul(Factor(multiple), :half_up) else panic("amounts and multiples are limited")
}

expect price_of(2_000_000, 6.5) == 13_000_000
expect price_of(0.01, 6.5) == 0.07
expect price_of(-100, 4.25) == -425
