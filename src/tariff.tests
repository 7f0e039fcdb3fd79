import ./helpers { fixed, tables_with }

fn with_rate(rate: Rate) -> Tariff {
  Tariff(tables_with([("XX", Charge { name: "Fee", on: :departure, rates: [rate] })]))
}

test "a rate may only name places and currencies that the tables list" {
  price = fixed(100, "GBP")
  _ = with_rate(Rate { from: ["GB", "JFK"], to: ["JP"], price })
  expect with_rate(Rate { from: ["GB", "UK"], price }) fails :unknown_place("XX", "UK")
  expect with_rate(Rate { to: ["JKF"], price }) fails :unknown_place("XX", "JKF")
  _ = with_rate(Rate { trip_from: ["GB", "JFK"], trip_to: ["JP"], price })
  expect with_rate(Rate { trip_from: ["GB", "UK"], price }) fails :unknown_place("XX", "UK")
  expect with_rate(Rate { trip_to: ["USA"], price }) fails :unknown_place("XX", "USA")
  expect with_rate(Rate { price: fixed(100, "EUR") }) fails :unknown_currency("XX", "EUR")
}

fn with_categories(listed: List<Text>?, exempt_categories: [Text]) -> Tariff {
  charge = Charge { name: "Fee", on: :departure, exempt_categories, rates: [] }
  Tariff(Tables { ..tables_with([("XX", charge)]), categories: listed })
}

test "a charge may only exempt listed categories, even if the list is empty" {
  expect with_categories(["crew"], ["crew", "Crew"]) fails :unknown_category("XX", "Crew")
  expect with_categories([], ["crew"]) fails :unknown_category("XX", "crew")
  _ = with_categories([], [])
  _ = with_categories(none, ["Crew"])
}

test "a category may be listed twice, or named by no charge" {
  _ = with_categories(["crew", "student", "crew"], ["crew"])
}

test "a price is worked out in the ticket's currency" {
  tariff = Tariff(tables_with([]))
  expect tariff.cost(:percent(7.5), 20_000, "USD") == 1500
  expect tariff.cost(fixed(1300, "GBP"), 20_000, "USD") == 1625
  expect tariff.cost(fixed(560, "USD"), 20_000, "JPY") == 850  // 847.672, rounded up to tens.
}

test "an amount that's already in the ticket's currency is charged as it's written" {
  expect Tariff(tables_with([])).cost(fixed(1001, "JPY"), 0, "JPY") == 1001
}

test "a price that can't be worked out is refused" {
  tariff = Tariff(tables_with([]))
  expect tariff.cost(fixed(100, "USD"), 0, "GBP") fails :no_exchange_rate("USD", "GBP")
  expect tariff.cost(:percent(1), 0, "EUR") fails :unknown_currency("EUR")
  expect tariff.cost(:percent(200), Int.max_value(), "USD") fails :too_large
  expect tariff.cost(fixed(Int.max_value(), "GBP"), 0, "USD") fails :too_large
}

test "a price of nothing needs no exchange rate, but the smallest other one does" {
  tariff = Tariff(tables_with([]))
  expect tariff.cost(fixed(0, "JPY"), 20_000, "GBP") == 0
  expect tariff.cost(fixed(1, "JPY"), 20_000, "GBP") fails :no_exchange_rate("JPY", "GBP")
  expect tariff.cost(fixed(0, "JPY"), 20_000, "EUR") fails :unknown_currency("EUR")
}

test "a share is taken of every kind of price" {
  tariff = Tariff(tables_with([]))
  expect tariff.cost(:percent(7.5), 32_000, "USD", share: 75) == 1800
  expect tariff.cost(fixed(2400, "GBP"), 0, "USD", share: 25) == 750
  expect tariff.cost(fixed(1001, "JPY"), 0, "JPY", share: 50) == 510
  expect tariff.cost(fixed(5, "JPY"), 0, "JPY", share: 50) == 5
}

test "a share needs an exchange rate just when the whole price does" {
  tariff = Tariff(tables_with([]))
  expect tariff.cost(fixed(0, "JPY"), 0, "GBP", share: 1) == 0
  expect tariff.cost(fixed(1, "JPY"), 0, "GBP", share: 1) fails :no_exchange_rate("JPY", "GBP")
}
