// Exact amounts in euros, and arithmetic that refuses a result that doesn't fit.

pub type Euro = Decimal(2)
pub type Price = Euro where it >= 0, "can't be negative"
pub type Count = Int where it >= 0, "can't be negative"
pub type Percent = Decimal(2)

// An amount doesn't fit in 64 bits of cents, which only a mistake in the input can cause.
pub data TooLarge {}

TooLarge is Shown {
  fn text(self) -> LogLine { "an amount is too large to bill" }
}

pub spec fn fits(cents: Int) -> Bool { Int.min_value() <= cents <= Int.max_value() }

pub fn add(a: Euro, b: Euro) -> Euro {
  claim succeeds == fits(a.units + b.units)
  claim if succeeds { result.units == a.units + b.units }

  a.checked_add(b) else fail TooLarge {}
}

pub fn add_three(a: Euro, b: Euro, c: Euro) -> Euro { add(add(a, b), c) }

pub fn times(price: Price, count: Count) -> Price {
  claim succeeds == fits(price.units * count)
  claim if succeeds { result.units == price.units * count }

  Euro.units(price.units.checked_mul(count) else fail TooLarge {})
}

// Rounds to the nearest cent, and half a cent away from zero.
pub spec fn cents_in_share(cents: Int, percent: Percent) -> Int {
  exact = cents * percent.units
  if exact >= 0 { (exact + 5000) / 10_000 } else { -((5000 - exact) / 10_000) }
}

pub fn share(price: Price, percent: Percent) -> Euro {
  claim succeeds == fits(cents_in_share(price.units, percent))
  claim if succeeds { result.units == cents_in_share(price.units, percent) }

  price.mul_div(percent.units, 10_000, :half_up) else fail TooLarge {}
}

expect share(0.05, 10) == 0.01
expect share(0.05, -10) == -0.01
expect share(0.04, 10) == 0
expect times(7.35, 79) == 580.65
expect times(0.02, Int.max_value()) fails TooLarge {}
expect add(Euro.units(Int.max_value()), 0.01) fails TooLarge {}
