// Exact amounts and percentages.

// A difference between two amounts, which may be negative.
pub type SignedMoney = Decimal(2)
pub type Money = SignedMoney where it >= 0, "can't be negative"

// A number of percentage points, so 2.5 is 2.5%.
pub type Points = Decimal(2)
pub type Percent = Points where 0 <= it <= 100, "must be from 0 to 100"

// 100%, in the units of a Percent.
const whole = 10_000

// Rounds down to a cent.
pub fn percent_of(amount: Money, percent: Percent) -> Money {
  claim result.units == amount.units * percent.units / 10_000
  claim result <= amount

  amount.mul_div(percent.units, whole, :floor) else never
}

// Compares exactly, so 49.999% doesn't pass for 50%.
pub fn reaches_share(part: Money, total: Money, share: Percent) -> Bool {
  claim result == (part.units * 10_000 >= total.units * share.units)

  part >= (total.mul_div(share.units, whole, :ceiling) else never)
}

expect percent_of(1000, 22.5) == 225
expect percent_of(0.07, 25) == 0.01
expect percent_of(Money.units(Int.max_value()), 100) == Money.units(Int.max_value())
expect reaches_share(50, 100, 50)
expect not reaches_share(500_000, 1_000_000.01, 50)
