// Amounts of money, and the calculations that have to round: percentages, conversions and shares.
// They work out the exact fraction in 128 bits, and then round it once.
import format
import json { Json }

// A count of a currency's smallest unit, such as cents.
pub type Amount = Int where it >= 0

// The percentage of a charge that someone pays. Where it's optional, none means the whole charge.
pub type Share = Int where 1 <= it <= 99

pub type Percent = Decimal(4) where it >= 0

// How many whole units of one currency a whole unit of another one buys.
pub type ExchangeRate = Decimal(12) where it > 0

// These have to match the two types above, since Decimal() takes only a literal.
const percent_places = 4
const exchange_rate_places = 12

const hundred_percent: Percent = 100

// How a Percent or an ExchangeRate is read from JSON. The standard reader calls a number with too
// many places "out of range" if it has an exponent, so this one gives reasons of its own.
data DecimalReader {
  places: Int,
  least_units: Int,
  too_small: Text,  // The reason for a number below the least.
  misfit: Text,     // The reason for any other value that's refused.
}

const percent_reader = DecimalReader {
  places: percent_places,
  least_units: 0,
  too_small: "must be at least 0",
  misfit: describe_misfit(percent_places, "from 0 to {Percent.units(Int.max_value())}"),
}

const exchange_rate_reader = DecimalReader {
  places: exchange_rate_places,
  least_units: 1,
  too_small: "must be more than 0",
  misfit: describe_misfit(
    exchange_rate_places,
    "above 0 and up to {ExchangeRate.units(Int.max_value())}",
  ),
}

fn describe_misfit(places: Int, range: Str) -> Text {
  "must be a number with at most {places} places, {range}"
}

fn DecimalReader.read_units<I: format.Reader of json.In>(self, edit input: I) -> Int? {
  from self  // The input keeps the reason for a refusal.
  claim if result is some(count) { count >= @least_units }

  units = try input.read_or_unfit(input.units(@places), @misfit)
  input.read_or_unfit(if units >= @least_units { units } else { none }, @too_small)
}

pub Percent is Json {
  fn put_to(self, edit out: json.Out, _: format.Levels) { out.put_units(@units, percent_places) }

  fn get_from<I: format.Reader of json.In>(edit input: I, _: format.Levels) -> Percent? {
    Percent.units(try percent_reader.read_units(edit input))
  }
}

pub ExchangeRate is Json {
  fn put_to(self, edit out: json.Out, _: format.Levels) {
    out.put_units(@units, exchange_rate_places)
  }

  fn get_from<I: format.Reader of json.In>(edit input: I, _: format.Levels) -> ExchangeRate? {
    ExchangeRate.units(try exchange_rate_reader.read_units(edit input))
  }
}

pub type Decimals = Int where 0 <= it <= 4  // ISO 4217 has no currency with more.
pub type Step = Int where it >= 1
pub type Rounding = half_up | up | down

pub type CurrencyCode = Text
  where it.size == 3 and it.bytes.all(byte => byte is 'A'..='Z'), "must be three capital letters"

pub data Money { amount: Amount, currency: CurrencyCode }

pub data Currency {
  decimals: Decimals,
  round_to: Step = 1,  // A calculated charge is a multiple of this many smallest units.
  rounding: Rounding = :half_up,
}

// Whether `amount` is what the currency's rule makes of `numerator / denominator` smallest units.
pub spec fn is_rounded(amount: Int, numerator: Int, denominator: Int, currency: Currency) -> Bool {
  excess = amount * denominator - numerator
  step = currency.round_to * denominator
  amount % currency.round_to == 0 and match currency.rounding {
    :half_up => -step < 2 * excess <= step
    :up => 0 <= excess < step
    :down => -step < excess <= 0
  }
}

// The one amount that `is_rounded` allows, however large it is.
internal spec fn Currency.spec_round(self, numerator: Int, denominator: Int) -> Int {
  require numerator >= 0, denominator >= 1
  claim result >= 0 and is_rounded(result, numerator, denominator, self)

  step = @round_to * denominator
  @round_to * match @rounding {
    :half_up => (2 * numerator + step) / (2 * step)
    :up => (numerator + step - 1) / step
    :down => numerator / step
  }
}

// Whether `result` is the exact amount, or else none because that's too large for an Amount.
pub spec fn is_exact_if_it_fits(result: Amount?, exact: Int) -> Bool {
  if result is some(amount) { amount == exact } else { exact > Int.max_value() }
}

// Returns none if the result is too large for an Amount.
fn Currency.round(self, numerator: i128, denominator: Int) -> Amount? {
  require numerator >= 0, denominator >= 1
  claim if result is some(amount) { is_rounded(amount, numerator, denominator, self) }
  claim is_exact_if_it_fits(result, @spec_round(numerator, denominator))

  // Rounding never moves a charge by a whole step.
  claim if result is some(amount) {
    (amount - @round_to) * denominator < numerator < (amount + @round_to) * denominator
  }

  step = i128(denominator) * @round_to
  remainder = numerator % step
  goes_up = match @rounding {
    :half_up => remainder >= step - remainder
    :up => remainder > 0
    :down => false
  }

  steps = try Int.of(numerator / step)
  rounded_steps = if goes_up { try steps.checked_add(1) } else { steps }
  Amount.of(try rounded_steps.checked_mul(@round_to))
}

// What's paid of a charge whose exact value is `numerator / denominator` smallest units.
spec fn Currency.spec_round_share(self, numerator: Int, denominator: Int, share: Share?) -> Int {
  require numerator >= 0, denominator >= 1
  claim 0 <= result <= @spec_round(numerator, denominator)

  percent = share else return @spec_round(numerator, denominator)
  @spec_round(numerator * percent, denominator * 100)
}

// The share is taken first, so that the charge is still rounded only once. Returns none if the
// result is too large for an Amount.
fn Currency.round_share(self, numerator: i128, denominator: Int, share: Share?) -> Amount? {
  require numerator >= 0, 1 <= denominator <= Int.max_value() / 100
  claim is_exact_if_it_fits(result, @spec_round_share(numerator, denominator, share))

  // Rounding never moves a share by a whole step from that percentage of the exact charge.
  claim if result is some(amount) and share is some(paid) {
    (amount - @round_to) * denominator * 100
      < numerator * paid
      < (amount + @round_to) * denominator * 100
  }

  percent = share else return @round(numerator, denominator)

  // A product that's beyond 128 bits would still be beyond 64 once it was divided and rounded.
  @round(try numerator.checked_mul(percent), denominator * 100)
}

// What's paid of a fixed charge that's already in this currency.
internal spec fn Currency.spec_share_of(self, amount: Amount, share: Share?) -> Int {
  if share is none { amount } else { min(@spec_round_share(amount, 1, share), amount) }
}

// The whole of a fixed charge isn't rounded, so rounding a share of it up could overtake it.
internal fn Currency.share_of(self, amount: Amount, share: Share?) -> Amount {
  claim result == @spec_share_of(amount, share)
  claim if share is some(paid) {
    (result - @round_to) * 100 < amount * paid < (result + @round_to) * 100
  }

  if share is none { return amount }
  if @round_share(amount, 1, share) is some(rounded) and rounded < amount {
    rounded
  } else {
    amount
  }
}

// A percentage has 4 places.
internal spec fn Currency.spec_percent_of(
  self,
  fare: Amount,
  percent: Percent,
  share: Share?,
) -> Int {
  @spec_round_share(fare * percent.units, 100 * 10_000, share)
}

// Returns none if the result is too large for an Amount.
internal fn Currency.percent_of(
  self,
  fare: Amount,
  percent: Percent,
  share: Share? = none,
) -> Amount? {
  claim is_exact_if_it_fits(result, @spec_percent_of(fare, percent, share))

  @round_share(i128(fare) * percent.units, hundred_percent.units, share)
}

// The rounded value in this currency of `amount` in `from`. A rate has 12 places.
internal spec fn Currency.spec_convert(
  self,
  amount: Amount,
  from: Currency,
  rate: ExchangeRate,
  share: Share?,
) -> Int {
  @spec_round_share(amount * rate.units, 10.power(12 + from.decimals - @decimals), share)
}

// Converts an amount of the currency `from` into this one. Returns none if the result is too large
// for an Amount.
internal fn Currency.convert(
  self,
  amount: Amount,
  from: Currency,
  rate: ExchangeRate,
  share: Share? = none,
) -> Amount? {
  claim is_exact_if_it_fits(result, @spec_convert(amount, from, rate, share))

  denominator = 10.pow(exchange_rate_places + from.decimals - @decimals)
  @round_share(i128(amount) * rate.units, denominator, share)
}
