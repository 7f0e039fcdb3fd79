// A booking site's tables, and what their prices come to in a ticket's currency.
import json { Json }
import ./charges { Charge, Price, Rate }
import ./itinerary { ConnectionLimits }
import ./money { Amount, Currency, CurrencyCode, ExchangeRate, Money, Share }
import ./places { Airports, Area }

pub data Tables {
  airports: Airports,
  connection_limits: ConnectionLimits,
  currencies: Map<CurrencyCode, Currency>,

  // By the charge's currency, and then the ticket's. A rate is never inverted or chained.
  exchange_rates: Map<CurrencyCode, Map<CurrencyCode, ExchangeRate>> = Map(),

  charges: Map<Text, Charge>,  // By their codes, in the order in which a ticket lists them.

  // All that a charge may exempt, or a passenger be in. Without a list, any category is accepted.
  categories: List<Text>? = none,
}

Tables is Json

// Tables that have been checked. Make one, and price any number of bookings with it.
pub type Tariff { pub readonly tables: Tables }

pub type TablesError =
  | unknown_place(charge: Text, place: Text)
  | unknown_currency(charge: Text, currency: CurrencyCode)
  | unknown_category(charge: Text, category: Text)

pub TablesError is Shown {
  fn text(self) -> Text {
    match self {
      :unknown_place(charge, place) =>
        "the charge {charge} names {place}, which isn't a listed airport or the country of one"
      :unknown_currency(charge, currency) =>
        "the charge {charge} is in {currency}, which isn't a listed currency"
      :unknown_category(charge, category) =>
        "the charge {charge} exempts \"{category}\", which isn't a listed category"
    }
  }
}

pub type CostError =
  | unknown_currency(CurrencyCode)
  | no_exchange_rate(from: CurrencyCode, to: CurrencyCode)
  | too_large

pub CostError is Shown {
  fn text(self) -> Text {
    match self {
      :unknown_currency(currency) => "the currency {currency} isn't in the tables"
      :no_exchange_rate(from, to) => "the tables have no exchange rate from {from} to {to}"
      :too_large => "an amount is too large to count in 64 bits"
    }
  }
}

internal spec fn Tables.lists_place(self, place: Text) -> Bool {
  any airport, country in @airports { place == airport or place == country }
}

internal spec fn Tables.lists_area(self, condition: Area?) -> Bool {
  area = condition else return true
  every place in area { @lists_place(place) }
}

// Whether the tables list every place and currency that the rate names.
internal spec fn Tables.lists_names_in(self, rate: Rate) -> Bool {
  @lists_area(rate.from)
    and @lists_area(rate.to)
    and @lists_area(rate.trip_from)
    and @lists_area(rate.trip_to)
    and if rate.price is :fixed(fixed) { @currencies.has(fixed.currency) }
}

// Whether the tables list all of these categories, or else have no list.
internal spec fn Tables.allows_categories(self, named: [Text]) -> Bool {
  listed = @categories else return true
  every category in named { listed.has(category) }
}

fn Tables.known_places(self) -> Set<Text> {
  claim every place: Text { result.has(place) == @lists_place(place) }

  var known = Set<Text>()
  for airport, country in @airports {
    known.add(airport)
    known.add(country)
  }

  known
}

// A misspelled place would match no flight, and its tax would silently go uncollected.
fn check_area(code: Str, condition: Area?, known: Set<Text>) {
  claim succeeds == if condition is some(area) { area.all(place => known.has(place)) }

  area = condition else return
  for place in area {
    if not known.has(place) { fail TablesError.unknown_place(code, place) }
  }
}

// A misspelled category would exempt nobody.
fn Tables.check_exempt_categories(self) {
  claim succeeds == every _, charge in @charges { @allows_categories(charge.exempt_categories) }

  listed = Set.of(@categories else return)
  for code, charge in @charges {
    for category in charge.exempt_categories {
      if not listed.has(category) { fail TablesError.unknown_category(code, category) }
    }
  }
}

pub fn Tariff.new(take tables: Tables) -> Tariff fails TablesError {
  claim if succeeds { identical(result.tables, old tables) }
  claim succeeds == every _, charge in (old tables).charges {
    (old tables).allows_categories(charge.exempt_categories)
      and every rate in charge.rates { (old tables).lists_names_in(rate) }
  }

  known_places = tables.known_places()
  for code, charge in tables.charges {
    for at, rate in charge.rates {
      invariant every earlier in charge.rates[..at] { tables.lists_names_in(earlier) }

      check_area(code, rate.from, known_places)
      check_area(code, rate.to, known_places)
      check_area(code, rate.trip_from, known_places)
      check_area(code, rate.trip_to, known_places)
      if rate.price is :fixed(fixed) and not tables.currencies.has(fixed.currency) {
        fail TablesError.unknown_currency(code, fixed.currency)
      }
    }
  }

  tables.check_exempt_categories()
  Tariff { tables }
}

internal spec fn Tariff.spec_limits_for(self, charge: Charge) -> ConnectionLimits {
  if charge.connection_limits is some(own) { own } else { @tables.connection_limits }
}

// The connection limits that this charge goes by.
internal fn Tariff.limits_for(self, charge: Charge) -> ConnectionLimits {
  claim result == @spec_limits_for(charge)

  charge.connection_limits else @tables.connection_limits
}

internal fn Tariff.currency(self, code: CurrencyCode) -> Currency {
  @tables.currencies.get(code) else fail CostError.unknown_currency(code)
}

// What `price`, or a share of it, comes to on a flight with this fare, in the currency `to`,
// however large that is. It's none if the tables lack a currency or an exchange rate that it needs.
internal spec fn Tariff.spec_cost(
  self,
  price: Price,
  fare: Amount,
  to: CurrencyCode,
  share: Share?,
) -> Int? {
  opaque

  claim (result else 0) >= 0

  currency = try @tables.currencies.get(to)
  match price {
    :percent(percent) => currency.spec_percent_of(fare, percent, share)
    :fixed(fixed) if fixed.currency == to or fixed.amount == 0 =>
      currency.spec_share_of(fixed.amount, share)
    :fixed(fixed) => {
      from = try @tables.currencies.get(fixed.currency)
      rates = try @tables.exchange_rates.get(fixed.currency)
      currency.spec_convert(fixed.amount, from, try rates.get(to), share)
    }
  }
}

// A share can be worked out just when the whole price can, and never comes to more.
pub proof fn share_is_within_cost(
  tariff: Tariff,
  price: Price,
  fare: Amount,
  to: CurrencyCode,
  share: Share?,
) {
  spec whole = tariff.spec_cost(price, fare, to, none)
  spec paid = tariff.spec_cost(price, fare, to, share)

  claim (paid is none) == (whole is none) and (paid else 0) <= (whole else 0)
}

fn Tariff.exchange_rate(self, from: CurrencyCode, to: CurrencyCode) -> ExchangeRate? {
  rates = try @tables.exchange_rates.get(from)
  rates.get(to)
}

fn Tariff.convert(self, fixed: Money, to: CurrencyCode, share: Share?) -> Amount {
  rate = @exchange_rate(fixed.currency, to) else fail CostError.no_exchange_rate(fixed.currency, to)
  @currency(to).convert(fixed.amount, @currency(fixed.currency), rate, share)
    else fail CostError.too_large
}

// Returns what `price`, or a share of it, comes to on a flight with this fare. The fare and the
// result are in `to`.
internal fn Tariff.cost(
  self,
  price: Price,
  fare: Amount,
  to: CurrencyCode,
  share: Share? = none,
) -> Amount {
  spec expected = @spec_cost(price, fare, to, share)

  claim succeeds == (expected is some(amount) and amount <= Int.max_value())
  claim if succeeds { expected == some(result) }

  currency = @currency(to)
  match price {
    :percent(percent) => currency.percent_of(fare, percent, share) else fail CostError.too_large
    :fixed(fixed) if fixed.currency == to => currency.share_of(fixed.amount, share)
    :fixed(fixed) if fixed.amount == 0 => 0  // That's so at any exchange rate, so none is needed.
    :fixed(fixed) => @convert(fixed, to, share)
  }
}
