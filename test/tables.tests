// How the tables are read from JSON, and what's said of a mistake in them.
import json
import ticket_tax { Booking, Charge, ChildShare, ConnectionLimits, Currency, Rate, Tables, Tariff }
import server/scenarios
import /src/helpers {
  ann, example_booking, example_tables, example_tables_json, fixed, flights_through,
}
import /src/main { refusal_of }

// The text of the example's tables, with `from` changed to `to`.
fn edited(from: Str, to: Str) -> Text {
  expect example_tables_json.contains(from)
  example_tables_json.replace(from, to)
}

test "the rules that the example doesn't use are read as README.md spells them" {
  charge = `{"name": "Fee", "on": "arrival", "connections": "only", "max_per_trip": 2, `
    + `"connection_limits": {"domestic_minutes": 240, "international_minutes": 360}, `
    + `"child_share": {"under_age": 12, "percent": 50}, `
    + `"rates": [{"trip_from": ["US"], "trip_to": ["GB", "AMS"], "price": {"percent": 1}}]}`
  tables = json.decode_strict<Tables>(edited(`"YC"`, `"XX": ` + charge + `, "YC"`))
  expect tables.charges["XX"] == Charge {
    name: "Fee",
    on: :arrival,
    connections: :only,
    max_per_trip: 2,
    connection_limits: ConnectionLimits { domestic_minutes: 240, international_minutes: 360 },
    child_share: ChildShare { under_age: 12, percent: 50 },
    rates: [Rate { trip_from: ["US"], trip_to: ["GB", "AMS"], price: :percent(1) }],
  }

  expect json.decode_strict<Tables>(edited(`"up"`, `"down"`)).currencies["JPY"]
    == Currency { decimals: 0, round_to: 10, rounding: :down }
}

test "a rule for trips that's null counts as left out" {
  with_nulls = edited(`"rates"`, `"max_per_trip": null, "connection_limits": null, "rates"`)
    .replace(`"price"`, `"trip_from": null, "trip_to": null, "price"`)
    .replace(`"route"`, `"trip_route": null, "route"`)
  expect json.decode_strict<Tables>(with_nulls) == example_tables()
}

test "a child's share that's null counts as left out" {
  expect json.decode_strict<Tables>(edited(`"rates"`, `"child_share": null, "rates"`))
    == example_tables()
}

test "a rate that's from null covers every airport" {
  tariff = Tariff(json.decode_strict<Tables>(edited(`["JFK", "ORD"]`, "null")))
  flights = flights_through(["EDI", "LHR"], [])
  booking = Booking { currency: "GBP", flights, passengers: [ann([10_000])] }
  breakdown = ticket_tax.price(tariff, booking)
  expect breakdown.tickets[0].flights[0].charges.get("XF") == 353  // $4.50 in pounds.
}

test "a site that doesn't read strictly loses a misspelled exemption" {
  tables = json.decode<Tables>(edited("exempt_under_age", "exempt_undr_age"))
  expect ticket_tax.price(Tariff(tables), example_booking()).total == 206_150
}

// The line of the example's tables on which `text` first appears.
fn line_of(text: Str) -> Int { example_tables_json.cut_text(text).0.count("\n") + 1 }

// Changing `from` to `to` gets the tables refused for the value at `path`. The message gives the
// line of the change too, unless the tables are all on one line, as a program writes them.
fn expect_wrong_value(from: Str, to: Str, path: Str, reason: Str) {
  tables = edited(from, to)
  expect refusal_of(tables) == "tables: \"{path}, line {line_of(from)}\": {reason}"
  expect refusal_of(tables.replace("\n", "")) == "tables: \"{path}\": {reason}"
}

test "tables with a mistake get a message and no price" with scenarios {
  expect refusal_of(edited(`"USD": 1.2731, `, ""))
    == "booking: the tables have no exchange rate from GBP to USD"
  expect refusal_of(edited(`["GB"]`, `["UK"]`))
    == "tables: the charge GB names UK, which isn't a listed airport or the country of one"
  expect refusal_of(edited("max_per_journey", "max_per_tour"))
    == "tables: \"charges.XF.max_per_tour\": line {line_of("max_per_journey")}: "
      + "the name at column 7 isn't allowed here. Did you mean max_per_journey?"
  expect_wrong_value("1.2731", "0", "exchange_rates.GBP.USD", "must be more than 0")
  expect_wrong_value(`"EDI"`, `"edi"`, "airports.edi", "its name must be three capital letters")

  // A repeat is noticed at the end of its entry, which here is on the line before XF's.
  expect refusal_of(edited(`"YC"`, `"US"`))
    == "tables: \"charges.US, line {line_of("XF") - 1}\": appears twice"
}

test "a refusal of the tables says which charge or airport is wrong" with scenarios {
  expect_wrong_value(
    "720",
    "7.20",
    "charges.YC.rates[0].price.fixed.amount",
    "must be a whole number",
  )
  expect_wrong_value(`"ORD":`, `"LGW": "gb", "ORD":`, "airports.LGW", "must be two capital letters")
  expect_wrong_value(
    `"ORD":`,
    `"lgw": "GB", "ORD":`,
    "airports.lgw",
    "its name must be three capital letters",
  )
}

// Giving the example's duty this field gets the tables refused for the value at `path` in the duty.
fn expect_wrong_field(field: Str, path: Str, reason: Str) {
  next = `"exempt_categories"`
  expect_wrong_value(next, "{field}, {next}", "charges.GB.{path}", reason)
}

test "tables with a mistake in a rule for trips get a message and no price" with scenarios {
  condition = `"trip_route": "domestic"`
  expect refusal_of(edited(condition, `"trip_to": ["USA"]`))
    == "tables: the charge GB names USA, which isn't a listed airport or the country of one"

  no_place = "must name an airport or a country"
  expect_wrong_value(
    `["GB"], "price"`,
    `["GB"], "trip_to": [], "price"`,
    "charges.GB.rates[1].trip_to",
    no_place,
  )
  expect_wrong_value(condition, `"trip_from": []`, "charges.GB.rates[0].trip_from", no_place)
  expect_wrong_value(
    condition,
    `"trip_route": "regional"`,
    "charges.GB.rates[0].trip_route",
    "must be domestic or international",
  )
  expect_wrong_field(`"max_per_trip": -1`, "max_per_trip", "must be at least 0")
  expect_wrong_field(
    `"connection_limits": {"domestic_minutes": 360}`,
    "connection_limits.international_minutes",
    "is needed",
  )
  expect_wrong_field(
    `"connection_limits": {"domestic_minutes": -1, "international_minutes": 0}`,
    "connection_limits.domestic_minutes",
    "must be at least 0",
  )
}

test "tables with a mistake in a child's share get a message and no price" with scenarios {
  (share, field, reason) = each(
    (`{"under_age": 12, "percent": 100}`, "percent", "must be 1 to 99"),
    (`{"under_age": 12, "percent": 0}`, "percent", "must be 1 to 99"),
    (`{"under_age": 12, "percent": 7.5}`, "percent", "must be a whole number"),
    (`{"under_age": 12}`, "percent", "is needed"),
    (`{"percent": 50}`, "under_age", "is needed"),
    (`{"under_age": null, "percent": 50}`, "under_age", "is null"),
    (`{"under_age": -1, "percent": 50}`, "under_age", "must be at least 0"),
  )
  expect_wrong_field("\"child_share\": {share}", "child_share.{field}", reason)
}

test "an exchange rate with an exponent and too many places is refused for that" with scenarios {
  rates = `"exchange_rates": {`
  fitting = json.decode_strict<Tables>(edited(rates, rates + `"IDR": {"USD": 6.1349e-05},`))
  expect ticket_tax.price(Tariff(fitting), example_booking()).total == 194_692
  expect_wrong_value(
    rates,
    rates + `"IDR": {"USD": 6.134969325153375e-05},`,
    "exchange_rates.IDR.USD",
    "must be a number with at most 12 places, above 0 and up to 9223372.036854775807",
  )
}

test "a percentage with an exponent and too many places is refused for that" with scenarios {
  expect_wrong_value(
    "7.5",
    "7.5e-5",
    "charges.US.rates[0].price.percent",
    "must be a number with at most 4 places, from 0 to 922337203685477.5807",
  )
}
