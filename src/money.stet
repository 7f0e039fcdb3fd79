// Amounts of money, and the two calculations that have to round: percentages and conversions. Both
// work out the exact fraction in 128 bits, and then round it once.

// A count of a currency's smallest unit, such as cents.
pub type Amount = Int where it >= 0

pub type Percent = Decimal(4) where it >= 0

// How many whole units of one currency a whole unit of another one buys.
pub type ExchangeRate = Decimal(12) where it > 0

pub type Decimals = Int where 0 <= it <= 4  // ISO 4217 has no currency with more.
pub type Step = Int where it >= 1
pub type Rounding = half_up | up | down

pub type CurrencyCode = Text
  where it.size == 3 and it.bytes.all(byte => byte is 'A'..='Z'), "must be three capital letters"

pub data Money { amount: Amount, currency: CurrencyCode }

pub data Currency {
  decimals: Decimals,
  round_to: Step = 1,  // A calculated charge is a multiple of this many smallest units.
  rounding: Rounding = :half_up,
}

// Whether `amount` is what the currency's rule makes of `numerator / denominator` smallest units.
pub spec fn is_rounded(amount: Int, numerator: Int, denominator: Int, currency: Currency) -> Bool {
  excess = amount * denominator - numerator
  step = currency.round_to * denominator
  amount % currency.round_to == 0 and match currency.rounding {
    :half_up => -step < 2 * excess <= step
    :up => 0 <= excess < step
    :down => -step < excess <= 0
  }
}

// The one amount that `is_rounded` allows, however large it is.
internal spec fn Currency.rounded(self, numerator: Int, denominator: Int) -> Int {
  require numerator >= 0, denominator >= 1
  claim result >= 0 and is_rounded(result, numerator, denominator, self)

  step = @round_to * denominator
  @round_to * match @rounding {
    :half_up => (2 * numerator + step) / (2 * step)
    :up => (numerator + step - 1) / step
    :down => numerator / step
  }
}

// Whether `result` is the exact amount, or else none because that's too large for an Amount.
pub spec fn is_exact_if_it_fits(result: Amount?, exact: Int) -> Bool {
  if result is some(amount) { amount == exact } else { exact > Int.max_value() }
}

// Returns none if the result is too large for an Amount.
fn Currency.round(self, numerator: i128, denominator: Int) -> Amount? {
  require numerator >= 0, denominator >= 1
  claim if result is some(amount) { is_rounded(amount, numerator, denominator, self) }
  claim is_exact_if_it_fits(result, @rounded(numerator, denominator))

  // Rounding never moves a charge by a whole step.
  claim if result is some(amount) {
    (amount - @round_to) * denominator < numerator < (amount + @round_to) * denominator
  }

  step = i128(denominator) * @round_to
  remainder = numerator % step
  goes_up = match @rounding {
    :half_up => remainder >= step - remainder
    :up => remainder > 0
    :down => false
  }

  steps = try Int.of(numerator / step)
  rounded_steps = if goes_up { try steps.checked_add(1) } else { steps }
  Amount.of(try rounded_steps.checked_mul(@round_to))
}

// A percentage has 4 places.
internal spec fn Currency.rounded_percent(self, fare: Amount, percent: Percent) -> Int {
  @rounded(fare * percent.units, 100 * 10_000)
}

// Returns none if the result is too large for an Amount.
internal fn Currency.percent_of(self, fare: Amount, percent: Percent) -> Amount? {
  claim is_exact_if_it_fits(result, @rounded_percent(fare, percent))

  @round(i128(fare) * percent.units, 1_000_000)
}

// The rounded value in this currency of `amount` in `from`. A rate has 12 places.
internal spec fn Currency.rounded_conversion(
  self,
  amount: Amount,
  from: Currency,
  rate: ExchangeRate,
) -> Int {
  @rounded(amount * rate.units, 10.power(12 + from.decimals - @decimals))
}

// Converts an amount of the currency `from` into this one. Returns none if the result is too large
// for an Amount.
internal fn Currency.convert(self, amount: Amount, from: Currency, rate: ExchangeRate) -> Amount? {
  claim is_exact_if_it_fits(result, @rounded_conversion(amount, from, rate))

  @round(i128(amount) * rate.units, 10.pow(12 + from.decimals - @decimals))
}
