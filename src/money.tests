import json

const dollar = Currency { decimals: 2 }
const yen = Currency { decimals: 0 }
const dinar = Currency { decimals: 3 }

test "a percentage goes to the nearest cent, and half a cent goes up" {
  expect dollar.percent_of(20_000, 7.5) == 1500
  expect dollar.percent_of(19, 7.5) == 1  // 1.425
  expect dollar.percent_of(20, 7.5) == 2  // 1.5
  expect dollar.percent_of(60, 7.5) == 5  // 4.5
  expect dollar.percent_of(0, 7.5) == 0
}

test "a currency can round up, down, or to a larger step" {
  expect Currency { decimals: 2, rounding: :up }.percent_of(1001, 10) == 101
  expect Currency { decimals: 2, rounding: :up }.percent_of(1000, 10) == 100
  expect Currency { decimals: 2, rounding: :down }.percent_of(1009, 10) == 100
  expect Currency { decimals: 2, round_to: 5 }.percent_of(1025, 10) == 105
}

test "a charge is rounded once, and not to a cent first" {
  // 14.6 cents is nearer to 10 than to 20, though 15 would go up.
  expect Currency { decimals: 2, round_to: 10 }.percent_of(146, 10) == 10
}

test "a conversion allows for each currency's decimals" {
  expect yen.convert(560, dollar, 151.37) == 848  // $5.60 is 847.672 yen.
  expect dollar.convert(1000, yen, 0.006606) == 661
  expect dinar.convert(1000, yen, 0.002031) == 2031
  expect yen.convert(2500, dinar, 492.3) == 1231
}

test "large amounts are exact, and one that doesn't fit is none" {
  expect dollar.percent_of(Int.max_value(), 100) == Int.max_value()
  expect dollar.convert(Int.max_value(), dollar, 1) == Int.max_value()
  expect dollar.percent_of(Int.max_value(), 100.0001) is none
  expect Currency { decimals: 2, round_to: 10 }.percent_of(Int.max_value(), 100) is none
}

test "a share is taken of the exact amount, and rounded once" {
  // 754.5 cents goes up to 755, and half of that would go up to 378.
  expect dollar.percent_of(10_060, 7.5) == 755
  expect dollar.percent_of(10_060, 7.5, share: 50) == 377

  // 10.01 yen goes up to 11, and so would 91% of that, which is nearly two steps above 9.1091.
  upward = Currency { ..yen, rounding: :up }
  expect upward.convert(10, dollar, 100.1) == 11
  expect upward.convert(10, dollar, 100.1, share: 91) == 10
}

test "a share of a fixed amount is rounded, but never to more than that amount" {
  expect dollar.share_of(455, 50) == 228
  expect Currency { ..yen, round_to: 10, rounding: :down }.share_of(10, 50) == 0

  tens = Currency { ..yen, round_to: 10, rounding: each(:up, :half_up) }
  expect tens.share_of(1009, 99) == 1000
  expect tens.share_of(19, 90) == 19
  expect tens.share_of(19, none) == 19
  expect tens.share_of(0, 99) == 0
}

test "a share that fits is exact, whether or not the whole amount fits" {
  largest = Int.max_value()
  expect dollar.percent_of(largest, 200, share: 50) == largest
  expect dollar.percent_of(largest, 200, share: 51) is none
  expect yen.convert(largest, Currency { decimals: 4 }, 1_000_000, share: 1) == largest
  expect dollar.percent_of(largest, Percent.units(largest), share: 99) is none
  expect Currency { ..yen, round_to: largest - 9, rounding: :up }.share_of(largest, 99)
    == largest - 9
  expect Currency { ..yen, round_to: largest / 2 + 1, rounding: :up }.share_of(largest, 99)
    == largest
}

test "no amount or rate causes a panic" (
  to: Currency,
  from: Currency,
  amount: Amount,
  percent: Percent,
  rate: ExchangeRate,
  share: Share,
) {
  _ = to.percent_of(amount, percent)
  _ = to.convert(amount, from, rate)
  _ = to.percent_of(amount, percent, share)
  _ = to.convert(amount, from, rate, share)
  _ = to.share_of(amount, share)
}

type Digits = Int where 1 <= it <= 999_999
type Places = Int where 1 <= it <= 18

// Ways to write `digits` in JSON, with this many of them after the point.
fn spellings(digits: Digits, places: Places) -> List<Text> {
  padded = digits.zero_pad(places + 1)
  point = padded.size - places
  plain = "{padded[..point]}.{padded[point..]}"
  [plain, "{plain}000", json.quote(plain), "{digits}e-{places}", "0.{padded}E+0{point}"]
}

fn expect_places<T: json.Json + Owned>(
  most: Int,
  digits: Digits,
  places: Places,
  units_of: fn(T) -> Int,
) {
  (scaled, divisor) = (digits * 10.pow(most), 10.pow(places))
  for number in spellings(digits, places) {
    if scaled % divisor == 0 {
      value = json.decode_strict<T>(number)
      expect units_of(value) == scaled / divisor
      expect units_of(json.decode_strict<T>(json.encode(value))) == units_of(value)
    } else {
      expect json.find_read_error<T>(number) is some(e) and "{e}".contains("at most {most} ")
    }
  }
}

test "an exchange rate is read exactly or refused for its places, however it's written" (
  digits: Digits,
  places: Places,
) {
  expect_places<ExchangeRate>(12, digits, places, rate => rate.units)
}

test "so is a percentage" (digits: Digits, places: Places) {
  expect_places<Percent>(4, digits, places, percent => percent.units)
}

fn reason_against<T: json.Json + Owned>(number: Str) -> Text? {
  json.find_read_error<T>(number).map(e => "{e}")
}

test "an exchange rate has the range that its refusal gives" {
  expect reason_against<ExchangeRate>(each("1e-12", "9223372.036854775807")) is none
  expect reason_against<ExchangeRate>(each("0", "-1")) == "must be more than 0"
  expect reason_against<ExchangeRate>(each("9223372.036854775808", "1e-400", `"1e-13"`, "null"))
    == "must be a number with at most 12 places, above 0 and up to 9223372.036854775807"
}

test "a percentage has the range that its refusal gives" {
  expect reason_against<Percent>(each("0", "922337203685477.5807")) is none
  expect reason_against<Percent>("-0.0001") == "must be at least 0"
  expect reason_against<Percent>(each("922337203685477.5808", "1e-400", `"1e-5"`, "null"))
    == "must be a number with at most 4 places, from 0 to 922337203685477.5807"
}
