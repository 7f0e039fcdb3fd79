const dollar = Currency { decimals: 2 }
const yen = Currency { decimals: 0 }
const dinar = Currency { decimals: 3 }

test "a percentage goes to the nearest cent, and half a cent goes up" {
  expect dollar.percent_of(20_000, 7.5) == 1500
  expect dollar.percent_of(19, 7.5) == 1  // 1.425
  expect dollar.percent_of(20, 7.5) == 2  // 1.5
  expect dollar.percent_of(60, 7.5) == 5  // 4.5
  expect dollar.percent_of(0, 7.5) == 0
}

test "a currency can round up, down, or to a larger step" {
  expect Currency { decimals: 2, rounding: :up }.percent_of(1001, 10) == 101
  expect Currency { decimals: 2, rounding: :up }.percent_of(1000, 10) == 100
  expect Currency { decimals: 2, rounding: :down }.percent_of(1009, 10) == 100
  expect Currency { decimals: 2, round_to: 5 }.percent_of(1025, 10) == 105
}

test "a charge is rounded once, and not to a cent first" {
  // 14.6 cents is nearer to 10 than to 20, though 15 would go up.
  expect Currency { decimals: 2, round_to: 10 }.percent_of(146, 10) == 10
}

test "a conversion allows for each currency's decimals" {
  expect yen.convert(560, dollar, 151.37) == 848  // $5.60 is 847.672 yen.
  expect dollar.convert(1000, yen, 0.006606) == 661
  expect dinar.convert(1000, yen, 0.002031) == 2031
  expect yen.convert(2500, dinar, 492.3) == 1231
}

test "large amounts are exact, and one that doesn't fit is none" {
  expect dollar.percent_of(Int.max_value(), 100) == Int.max_value()
  expect dollar.convert(Int.max_value(), dollar, 1) == Int.max_value()
  expect dollar.percent_of(Int.max_value(), 100.0001) is none
  expect Currency { decimals: 2, round_to: 10 }.percent_of(Int.max_value(), 100) is none
}

test "no amount or rate causes a panic" (
  to: Currency,
  from: Currency,
  amount: Amount,
  percent: Percent,
  rate: ExchangeRate,
) {
  _ = to.percent_of(amount, percent)
  _ = to.convert(amount, from, rate)
}
