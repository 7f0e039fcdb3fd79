// A booking site's tables, and what their prices come to in a ticket's currency.
import json { Json }
import ./charges { Charge, Price, Rate }
import ./itinerary { ConnectionLimits }
import ./money { Amount, Currency, CurrencyCode, ExchangeRate, Money }
import ./places { Airports }

pub data Tables {
  airports: Airports,
  connection_limits: ConnectionLimits,
  currencies: Map<CurrencyCode, Currency>,

  // By the charge's currency, and then the ticket's. A rate is never inverted or chained.
  exchange_rates: Map<CurrencyCode, Map<CurrencyCode, ExchangeRate>> = Map(),

  charges: Map<Text, Charge>,  // By their codes, in the order in which a ticket lists them.
}

Tables is Json

// Tables that have been checked. Make one, and price any number of bookings with it.
pub type Tariff { pub readonly tables: Tables }

pub type TablesError =
  | unknown_place(charge: Text, place: Text)
  | unknown_currency(charge: Text, currency: CurrencyCode)

pub TablesError is Shown {
  fn text(self) -> Text {
    match self {
      :unknown_place(charge, place) =>
        "the charge {charge} names {place}, which isn't a listed airport or the country of one"
      :unknown_currency(charge, currency) =>
        "the charge {charge} is in {currency}, which isn't a listed currency"
    }
  }
}

pub type CostError =
  | unknown_currency(CurrencyCode)
  | no_exchange_rate(from: CurrencyCode, to: CurrencyCode)
  | too_large

pub CostError is Shown {
  fn text(self) -> Text {
    match self {
      :unknown_currency(currency) => "the currency {currency} isn't in the tables"
      :no_exchange_rate(from, to) => "the tables have no exchange rate from {from} to {to}"
      :too_large => "an amount is too large to count in 64 bits"
    }
  }
}

// A misspelled place would match no flight, and its tax would silently go uncollected.
fn check_places(code: Str, rate: Rate, known: Set<Text>) {
  for condition in [rate.from, rate.to] {
    area = condition else continue
    for place in area {
      if not known.has(place) { fail TablesError.unknown_place(code, place) }
    }
  }
}

pub fn Tariff.new(take tables: Tables) -> Tariff {
  claim if succeeds { identical(result.tables, old tables) }

  var known_places = Set<Text>()
  for airport, country in tables.airports {
    known_places.add(airport)
    known_places.add(country)
  }

  for code, charge in tables.charges {
    for rate in charge.rates {
      check_places(code, rate, known_places)
      if rate.price is :fixed(fixed) and not tables.currencies.has(fixed.currency) {
        fail TablesError.unknown_currency(code, fixed.currency)
      }
    }
  }

  Tariff { tables }
}

pub fn Tariff.currency(self, code: CurrencyCode) -> Currency {
  @tables.currencies.get(code) else fail CostError.unknown_currency(code)
}

// Whether `amount` is what `price` comes to on a flight with this fare, in the currency `to`.
pub spec fn Tariff.is_cost(self, amount: Int, price: Price, fare: Int, to: CurrencyCode) -> Bool {
  currency = @tables.currencies.get(to) else return false
  match price {
    :percent(percent) => money.is_rounded(amount, fare * percent.units, 100 * 10_000, currency)
    :fixed(fixed) if fixed.currency == to or fixed.amount == 0 => amount == fixed.amount
    :fixed(fixed) => {
      from = @tables.currencies.get(fixed.currency) else return false
      rates = @tables.exchange_rates.get(fixed.currency) else return false
      rate = rates.get(to) else return false
      money.is_converted(amount, fixed.amount, from, rate, currency)
    }
  }
}

fn Tariff.exchange_rate(self, from: CurrencyCode, to: CurrencyCode) -> ExchangeRate? {
  rates = try @tables.exchange_rates.get(from)
  rates.get(to)
}

fn Tariff.convert(self, fixed: Money, to: CurrencyCode) -> Amount {
  rate = @exchange_rate(fixed.currency, to) else fail CostError.no_exchange_rate(fixed.currency, to)
  @currency(to).convert(fixed.amount, @currency(fixed.currency), rate) else fail CostError.too_large
}

// Returns what `price` comes to on a flight with this fare. The fare and the result are in `to`.
pub fn Tariff.cost(self, price: Price, fare: Amount, to: CurrencyCode) -> Amount {
  claim if succeeds { @is_cost(result, price, fare, to) }

  currency = @currency(to)
  match price {
    :percent(percent) => currency.percent_of(fare, percent) else fail CostError.too_large
    :fixed(fixed) if fixed.currency == to => fixed.amount
    :fixed(fixed) if fixed.amount == 0 => 0  // That's so at any exchange rate, so none is needed.
    :fixed(fixed) => @convert(fixed, to)
  }
}
