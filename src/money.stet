// Amounts of money, and the two calculations that have to round: percentages and conversions. Both
// work out the exact fraction in 128 bits, and then round it once.

// A count of a currency's smallest unit, such as cents.
pub type Amount = Int where it >= 0

pub type Percent = Decimal(4) where it >= 0

// How many whole units of one currency a whole unit of another one buys.
pub type ExchangeRate = Decimal(12) where it > 0

pub type Decimals = Int where 0 <= it <= 4  // ISO 4217 has no currency with more.
pub type Step = Int where it >= 1
pub type Rounding = half_up | up | down

pub type CurrencyCode = Text
  where it.size == 3 and it.bytes.all(byte => byte is 'A'..='Z'), "must be three capital letters"

pub data Money { amount: Amount, currency: CurrencyCode }

pub data Currency {
  decimals: Decimals,
  round_to: Step = 1,  // A calculated charge is a multiple of this many smallest units.
  rounding: Rounding = :half_up,
}

// Whether `amount` is what the currency's rule makes of `numerator / denominator` smallest units.
pub spec fn is_rounded(amount: Int, numerator: Int, denominator: Int, currency: Currency) -> Bool {
  excess = amount * denominator - numerator
  step = currency.round_to * denominator
  amount % currency.round_to == 0 and match currency.rounding {
    :half_up => -step < 2 * excess <= step
    :up => 0 <= excess < step
    :down => -step < excess <= 0
  }
}

// Returns none if the result is too large for an Amount.
fn Currency.round(self, numerator: i128, denominator: Int) -> Amount? {
  require numerator >= 0, denominator >= 1
  claim if result is some(amount) { is_rounded(amount, numerator, denominator, self) }

  // Rounding never moves a charge by a whole step.
  claim if result is some(amount) {
    (amount - @round_to) * denominator < numerator < (amount + @round_to) * denominator
  }

  step = i128(denominator) * @round_to
  remainder = numerator % step
  goes_up = match @rounding {
    :half_up => remainder >= step - remainder
    :up => remainder > 0
    :down => false
  }

  steps = try Int.of(numerator / step)
  rounded_steps = if goes_up { try steps.checked_add(1) } else { steps }
  Amount.of(try rounded_steps.checked_mul(@round_to))
}

// Returns none if the result is too large for an Amount.
pub fn Currency.percent_of(self, fare: Amount, percent: Percent) -> Amount? {
  claim if result is some(amount) { is_rounded(amount, fare * percent.units, 100 * 10_000, self) }

  @round(i128(fare) * percent.units, 1_000_000)
}

// Whether `converted` is the rounded value in `to` of `amount` in `from`. A rate has 12 places.
pub spec fn is_converted(
  converted: Int,
  amount: Int,
  from: Currency,
  rate: ExchangeRate,
  to: Currency,
) -> Bool {
  is_rounded(converted, amount * rate.units, 10.pow(12 + from.decimals - to.decimals), to)
}

// Converts an amount of the currency `from` into this one. Returns none if the result is too large
// for an Amount.
pub fn Currency.convert(self, amount: Amount, from: Currency, rate: ExchangeRate) -> Amount? {
  claim if result is some(converted) { is_converted(converted, amount, from, rate, self) }

  @round(i128(amount) * rate.units, 10.pow(12 + from.decimals - @decimals))
}
