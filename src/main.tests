// These tests run the real main on a simulated machine.
import server/scenarios { CommandResult, run_command, start_command, write_file }
import ./helpers { day, example_booking_json, example_tables_json, flights_through }
import ./money { Amount }
import ./passengers { Passenger }
import ./places { AirportCode }

// Runs the command on a machine that has just the files "tables" and "booking".
fn run_on(
  arguments: Str,
  tables: Str = example_tables_json,
  booking: Str = example_booking_json,
  input: Str = "",
) -> CommandResult {
  var printed = CommandResult {}
  on_machine(tables, booking, () => { printed = run_command(arguments, input) })
  printed
}

fn on_machine(tables: Str, booking: Str, scene: fn()) {
  files = [("tables", tables.bytes), ("booking", booking.bytes)]
  scenarios.run(main, autostart: false, files: files, scene)
}

// What the command prints, without its last newline. It has to succeed.
fn output_of(arguments: Str, tables: Tables, booking: Booking) -> Text {
  printed = run_on(arguments, json.encode(tables), input: json.encode(booking))
  output = printed.stdout.trim_suffix("\n")
  expect printed == CommandResult { stdout: "{output}\n" }
  output
}

// The JSON that the command prints, without its indentation.
pub fn json_of(tables: Tables, booking: Booking) -> Text {
  output = output_of("tables -", tables, booking)
  compact = json.parse(output).json()
  expect output == json.pretty(compact)
  compact
}

// The message with which the command refuses these texts. It has to exit with 1 and print no price,
// whether or not a receipt is asked for.
pub fn refusal_of(tables: Str = example_tables_json, booking: Str = example_booking_json) -> Text {
  printed = run_on("tables booking", tables, booking)
  message = printed.stderr.trim_prefix("ticket-tax: ").trim_suffix("\n")
  expect printed == CommandResult { exit_code: 1, stderr: "ticket-tax: {message}\n" }
  expect run_on("--receipt tables -", tables, input: booking) == printed
  message
}

fn with_tool(scene: fn()) {
  files = [("tables", example_tables_json.bytes), ("booking", example_booking_json.bytes)]
  scenarios.run(main, autostart: false, files: files, scene)
}

test "the example's breakdown is printed as JSON" with scenarios {
  with_tool(() => {
    printed = run_command("tables booking")
    expect printed.exit_code == 0 and printed.stderr == ""
    expect printed.stdout.words().list().join("")
      == [
        `{"currency":"USD","decimals":2,"stops":[`,
        `{"kind":"connection","wait_seconds":10200},{"kind":"stopover","wait_seconds":621000}],`,
        `"tickets":[{"passenger":"Ann","flights":[`,
        `{"from":"ORD","to":"JFK","fare":12900,"charges":{"US":968,"XF":450},"total":14318},`,
        `{"from":"JFK","to":"LHR","fare":41000,"charges":{},"total":41000},`,
        `{"from":"LHR","to":"ORD","fare":48500,"charges":{"GB":11458,"YC":720},"total":60678}],`,
        `"total":115996},{"passenger":"Kit","flights":[`,
        `{"from":"ORD","to":"JFK","fare":9675,"charges":{"US":726,"XF":450},"total":10851},`,
        `{"from":"JFK","to":"LHR","fare":30750,"charges":{},"total":30750},`,
        `{"from":"LHR","to":"ORD","fare":36375,"charges":{"YC":720},"total":37095}],`,
        `"total":78696}],"total":194692}`,
      ].join("")
    expect run_command("tables -", input: example_booking_json) == printed
  })
}

test "the example's breakdown is printed as a receipt" with scenarios {
  with_tool(() => {
    expected = """
      Ann
        ORD to JFK, base fare      129.00
          US Transportation tax      9.68
          XF Facility charge         4.50
        (connection of 2h 50m)
        JFK to LHR, base fare      410.00
        (stopover of 172h 30m)
        LHR to ORD, base fare      485.00
          GB Air passenger duty    114.58
          YC Customs fee             7.20
        Ticket total             1,159.96

      Kit
        ORD to JFK, base fare       96.75
          US Transportation tax      7.26
          XF Facility charge         4.50
        (connection of 2h 50m)
        JFK to LHR, base fare      307.50
        (stopover of 172h 30m)
        LHR to ORD, base fare      363.75
          YC Customs fee             7.20
        Ticket total               786.96

      Total in USD               1,946.92
      """
    expect run_command("--receipt tables booking") == CommandResult { stdout: expected + "\n" }
  })
}

test "a receipt in yen has no decimals, and charges that are rounded up to tens" with scenarios {
  with_tool(() => {
    printed = run_command("--receipt tables -", input: example_booking_json.replace("USD", "JPY"))
    lines = printed.stdout.lines().map(line => line.words().list().join(" "))
    expect lines[1] == "ORD to JFK, base fare 12,900"
    expect lines[2] == "US Transportation tax 970"     // 967.5
    expect lines[3] == "XF Facility charge 690"        // 681.165
    expect lines[8] == "GB Air passenger duty 17,350"  // 17,343.9
    expect lines[9] == "YC Customs fee 1,090"          // 1,089.864
    expect lines[10] == "Ticket total 122,500"
    expect lines.last() == "Total in JPY 201,810"
  })
}

test "a name can't add lines or escapes to a receipt" with scenarios {
  with_tool(() => {
    booking = example_booking_json.replace("Ann", `A\u001b[2J\nB`)
    printed = run_command("--receipt tables -", input: booking)
    expect printed.stdout.lines()[0] == "A\u{fffd}[2J\u{fffd}B"
  })
}

fn expect_refusal(printed: CommandResult, message: Str) {
  expect printed == CommandResult { exit_code: 1, stderr: "ticket-tax: {message}\n" }
}

fn with_booking_edit(from: Str, to: Str) -> CommandResult {
  run_command("tables -", input: example_booking_json.replace(from, to))
}

test "an exception of 0 in another currency needs no exchange rate" {
  var tables = json.decode_strict<Tables>(example_tables_json.replace("9000", "0"))
  tables.exchange_rates = Map()
  breakdown = price_booking(Tariff(tables), example_booking_json)
  expect breakdown.tickets[0].flights[2].charges == Map.of_pairs([("YC", 720)])
  expect breakdown.total == 194_692 - 11_458
}

// A duty and an entry fee that exempt connections, and a transfer fee that only they pay.
const transfer_tables: Str = embed "../test/transfer_tables.json"

fn flight_json(from: Str, departs: Str, to: Str, arrives: Str) -> Text {
  json.object()
    .text("from", from)
    .text("to", to)
    .text("departs", "2027-{departs}")
    .text("arrives", "2027-{arrives}")
    .finish()
}

fn booking_json(flights: [Text], passengers: [Text]) -> Text {
  json.object()
    .text("currency", "GBP")
    .raw_list("flights", flights)
    .raw_list("passengers", passengers)
    .finish()
}

fn expect_receipt(tables: Str, booking: Str, expected: Str) {
  write_file("edited", tables)
  expect run_command("--receipt edited -", input: booking)
    == CommandResult { stdout: expected + "\n" }
}

// `expected` is the JSON in pieces, without its whitespace.
fn expect_json(tables: Str, booking: Str, expected: [Str]) {
  write_file("edited", tables)
  expect run_command("edited -", input: booking)
    == CommandResult { stdout: json.pretty(expected.join("")) + "\n" }
}

test "a day trip pays duty both ways, and is still one journey" with scenarios {
  with_tool(() => {
    flights = [
      flight_json("LHR", "03-01T08:00:00Z", "EDI", "03-01T09:20:00Z"),
      flight_json("EDI", "03-01T12:50:00Z", "LHR", "03-01T14:10:00Z"),
    ]
    passengers: List<Text> = [
      `{"name": "Ann", "born": "1990-05-17", "fares": [6000, 5500]}`,
      `{"name": "Kit", "born": "2018-09-30", "fares": [4500, 4000]}`,
    ]
    expected = """
      Ann
        LHR to EDI, base fare                  60.00
          GB Air passenger duty                 7.00
          EN Entry fee                          3.00
        (connection of 3h 30m, turning back)
        EDI to LHR, base fare                  55.00
          GB Air passenger duty                 7.00
        Ticket total                          132.00

      Kit
        LHR to EDI, base fare                  45.00
          EN Entry fee                          3.00
        (connection of 3h 30m, turning back)
        EDI to LHR, base fare                  40.00
        Ticket total                           88.00

      Total in GBP                            220.00
      """
    expect_receipt(transfer_tables, booking_json(flights, passengers), expected)
  })
}

test "flying back to the same country within a day pays duty" with scenarios {
  with_tool(() => {
    flights = [
      flight_json("JFK", "03-01T19:00:00-05:00", "LHR", "03-02T07:00:00Z"),
      flight_json("LHR", "03-03T06:00:00Z", "ORD", "03-03T08:45:00-06:00"),
    ]
    ann = `{"name": "Ann", "born": "1990-05-17", "fares": [41000, 48500]}`
    expected = [
      `{"currency":"GBP","decimals":2,`,
      `"stops":[{"kind":"connection","wait_seconds":82800,"broken_by":"turning_back"}],`,
      `"tickets":[{"passenger":"Ann","flights":[`,
      `{"from":"JFK","to":"LHR","fare":41000,"charges":{"EN":300},"total":41300},`,
      `{"from":"LHR","to":"ORD","fare":48500,"charges":{"GB":9000},"total":57500}],`,
      `"total":98800}],"total":98800}`,
    ]
    expect_json(transfer_tables, booking_json(flights, [ann]), expected)
  })
}

test "leaving from another country pays duty" with scenarios {
  with_tool(() => {
    flights = [
      flight_json("JFK", "03-01T19:00:00-05:00", "CDG", "03-02T08:00:00+01:00"),
      flight_json("LHR", "03-02T16:00:00Z", "JFK", "03-02T19:00:00-05:00"),
    ]
    ann = `{"name": "Ann", "born": "1990-05-17", "fares": [39000, 42000]}`
    expected = """
      Ann
        JFK to CDG, base fare                     390.00
        (connection of 9h 00m, changing country)
        LHR to JFK, base fare                     420.00
          GB Air passenger duty                    90.00
        Ticket total                              900.00

      Total in GBP                                900.00
      """
    expect_receipt(transfer_tables, booking_json(flights, [ann]), expected)
  })
}

test "changing airports, and turning back after a stopover, break nothing" with scenarios {
  with_tool(() => {
    flights = [
      flight_json("JFK", "03-01T19:00:00-05:00", "LHR", "03-02T07:00:00Z"),
      flight_json("LGW", "03-02T12:00:00Z", "CDG", "03-02T14:10:00+01:00"),
      flight_json("CDG", "03-03T14:11:00+01:00", "LGW", "03-03T14:20:00Z"),
      flight_json("LGW", "03-03T16:00:00Z", "EDI", "03-03T17:25:00Z"),
    ]
    ann = `{"name": "Ann", "born": "1990-05-17", "fares": [41000, 7000, 7500, 5000]}`
    expected = [
      `{"currency":"GBP","decimals":2,"stops":[{"kind":"connection","wait_seconds":18000},`,
      `{"kind":"stopover","wait_seconds":86460},{"kind":"connection","wait_seconds":6000}],`,
      `"tickets":[{"passenger":"Ann","flights":[`,
      `{"from":"JFK","to":"LHR","fare":41000,"charges":{},"total":41000},`,
      `{"from":"LGW","to":"CDG","fare":7000,"charges":{"TF":1200},"total":8200},`,
      `{"from":"CDG","to":"LGW","fare":7500,"charges":{},"total":7500},`,
      `{"from":"LGW","to":"EDI","fare":5000,"charges":{"TF":1200,"EN":300},"total":6500}],`,
      `"total":63200}],"total":63200}`,
    ]
    expect_json(transfer_tables, booking_json(flights, [ann]), expected)
  })
}

fn tables_listing(categories: [Text]) -> Text {
  transfer_tables.replace(`"charges"`, `"categories": ` + json.encode(categories) + `, "charges"`)
}

// Each passenger is a name and their categories.
fn london_to_new_york(passengers: [(Text, List<Text>)]) -> Text {
  flight = flight_json("LHR", "03-03T09:00:00Z", "JFK", "03-03T12:00:00-05:00")
  booking_json([flight], passengers.map(((name, categories)) => {
    json.object()
      .text("name", name)
      .text("born", "1990-05-17")
      .ints("fares", [42_000])
      .put("categories", categories)
      .finish()
  }))
}

test "tables that exempt an unlisted category get a message and no price" with scenarios {
  with_tool(() => {
    write_file("edited", tables_listing([]))
    expect_refusal(
      run_command("edited -", input: london_to_new_york([("Ann", [])])),
      `tables: the charge GB exempts "crew", which isn't a listed category`,
    )
  })
}

test "listed categories get a price, whether or not a charge names them" with scenarios {
  with_tool(() => {
    booking = london_to_new_york([("Ann", ["crew"]), ("Bo", ["student"])])
    expected = """
      Ann
        LHR to JFK, base fare    420.00
        Ticket total             420.00

      Bo
        LHR to JFK, base fare    420.00
          GB Air passenger duty   90.00
        Ticket total             510.00

      Total in GBP               930.00
      """
    expect_receipt(tables_listing(["crew", "student", "crew"]), booking, expected)
  })
}

test "a passenger in an unlisted category gets a message and no price" with scenarios {
  with_tool(() => {
    write_file("edited", tables_listing(["crew", "student", "crew"]))
    booking = london_to_new_york([("Ann", ["crew"]), ("Bo", ["student", "Crew"])])
    expect_refusal(
      run_command("--receipt edited -", input: booking),
      `booking: passenger 2 is marked "Crew", which isn't a listed category`,
    )
    expect_refusal(
      with_booking_edit(`"Ann",`, `"Ann", "categories": ["crew "],`),
      `booking: passenger 1 is marked "crew ", which isn't a listed category`,
    )
  })
}

test "tables with no list of categories ignore one that no charge names" with scenarios {
  with_tool(() => {
    expected = """
      Bo
        LHR to JFK, base fare    420.00
          GB Air passenger duty   90.00
        Ticket total             510.00

      Total in GBP               510.00
      """
    expect_receipt(transfer_tables, london_to_new_york([("Bo", ["Crew"])]), expected)
  })
}

// Ann's booking in pounds, with a fare of 100.00 for each flight.
fn booking_through(route: [AirportCode], waits: [Duration]) -> Booking {
  flights = flights_through(route, waits)
  ann = Passenger { name: "Ann", born: day("1990-05-17"), fares: flights.map(_ => 10_000) }
  Booking { currency: "GBP", flights, passengers: [ann] }
}

fn example_duties(booking: Booking) -> List<Int?> {
  breakdown = ticket_tax.price(read_tariff(example_tables_json), booking)
  breakdown.tickets[0].flights.map(flight => flight.charges.get("GB"))
}

test "the example's lower duty is only for a trip that stays in the country" {
  expect example_duties(booking_through(["EDI", "LHR", "JFK"], [2h])) == [9000, none]
  expect example_duties(booking_through(["EDI", "LHR", "JFK"], [25h])) == [700, 9000]
}

const chargeless_tables: Str = embed "../test/trip_tables.json"

// Each charge is its code and its JSON.
fn trip_tables(charges: [(Text, Text)]) -> Text {
  var object = json.object()
  for (code, charge) in charges { object = object.raw(code, charge) }
  chargeless_tables.replace(`{}`, object.finish())
}

const banded_duty: Text = `{"name": "Air passenger duty", "on": "departure", `
  + `"connections": "exempt", "exempt_under_age": 16, "rates": [`
  + `{"from": ["GB"], "trip_route": "domestic", `
  + `"price": {"fixed": {"amount": 700, "currency": "GBP"}}}, `
  + `{"from": ["GB"], "trip_to": ["GB", "FR", "AMS"], `
  + `"price": {"fixed": {"amount": 1300, "currency": "GBP"}}}, `
  + `{"from": ["GB"], "price": {"fixed": {"amount": 9000, "currency": "GBP"}}}]}`

fn banded_duty_with(field: Str) -> Text { banded_duty.replace(`"rates"`, field + `, "rates"`) }

test "a duty goes by where each trip is really going" with scenarios {
  with_tool(() => {
    var booking = booking_through(["EDI", "LHR", "JFK", "LHR", "EDI"], [2h, 150h, 50h])
    booking.passengers.push(Passenger {
      ..booking.passengers[0],
      name: "Kit",
      born: day("2018-09-30"),
    })

    expected = """
      Ann
        EDI to LHR, base fare    100.00
          GB Air passenger duty   90.00
        (connection of 2h 00m)
        LHR to JFK, base fare    100.00
        (stopover of 150h 00m)
        JFK to LHR, base fare    100.00
        (stopover of 50h 00m)
        LHR to EDI, base fare    100.00
          GB Air passenger duty    7.00
        Ticket total             497.00

      Kit
        EDI to LHR, base fare    100.00
        (connection of 2h 00m)
        LHR to JFK, base fare    100.00
        (stopover of 150h 00m)
        JFK to LHR, base fare    100.00
        (stopover of 50h 00m)
        LHR to EDI, base fare    100.00
        Ticket total             400.00

      Total in GBP               897.00
      """
    expect_receipt(trip_tables([("GB", banded_duty)]), json.encode(booking), expected)
  })
}

test "a trip through other countries is international, though it ends at home" with scenarios {
  with_tool(() => {
    var booking = booking_through(["LHR", "CDG", "AMS", "LHR"], [90m, 90m])
    booking.currency = "USD"
    expected = [
      `{"currency":"USD","decimals":2,"stops":[`,
      `{"kind":"connection","wait_seconds":5400},{"kind":"connection","wait_seconds":5400}],`,
      `"tickets":[{"passenger":"Ann","flights":[`,
      `{"from":"LHR","to":"CDG","fare":10000,"charges":{"GB":1625},"total":11625},`,
      `{"from":"CDG","to":"AMS","fare":10000,"charges":{},"total":10000},`,
      `{"from":"AMS","to":"LHR","fare":10000,"charges":{},"total":10000}],`,
      `"total":31625}],"total":31625}`,
    ]
    expect_json(trip_tables([("GB", banded_duty)]), json.encode(booking), expected)
  })
}

test "a flight that the trip's limit spares uses up none of the journey's" with scenarios {
  with_tool(() => {
    facility = `{"name": "Facility charge", "on": "departure", `
      + `"max_per_trip": 2, "max_per_journey": 3, `
      + `"rates": [{"from": ["US"], "price": {"fixed": {"amount": 450, "currency": "USD"}}}]}`
    var booking = booking_through(["JFK", "ORD", "DEN", "LAX", "DEN", "JFK"], [1h, 1h, 3h, 1h])
    booking.currency = "USD"
    expected = """
      Ann
        JFK to ORD, base fare                 100.00
          XF Facility charge                    4.50
        (connection of 1h 00m)
        ORD to DEN, base fare                 100.00
          XF Facility charge                    4.50
        (connection of 1h 00m)
        DEN to LAX, base fare                 100.00
        (connection of 3h 00m, turning back)
        LAX to DEN, base fare                 100.00
          XF Facility charge                    4.50
        (connection of 1h 00m)
        DEN to JFK, base fare                 100.00
        Ticket total                          513.50

      Total in USD                            513.50
      """
    expect_receipt(trip_tables([("XF", facility)]), json.encode(booking), expected)
  })
}

test "shorter connection limits end one charge's trip, and not another's" with scenarios {
  with_tool(() => {
    tax = `{"name": "Transportation tax", "on": "departure", `
      + `"connection_limits": {"domestic_minutes": 240, "international_minutes": 360}, `
      + `"rates": [{"trip_from": ["US"], "trip_route": "domestic", "price": {"percent": 7.5}}]}`
    security = `{"name": "Security fee", "on": "departure", "max_per_trip": 1, "rates": [`
      + `{"from": ["LAX"], "price": {"fixed": {"amount": 0, "currency": "USD"}}}, `
      + `{"from": ["US"], "price": {"fixed": {"amount": 560, "currency": "USD"}}}]}`
    var booking = booking_through(["LAX", "ORD", "JFK", "LHR"], [1h, 361m])
    booking.currency = "USD"
    booking.passengers[0].fares = [12_900, 12_900, 12_900]
    expected = """
      Ann
        LAX to ORD, base fare    129.00
          US Transportation tax    9.68
        (connection of 1h 00m)
        ORD to JFK, base fare    129.00
          US Transportation tax    9.68
          AY Security fee          5.60
        (connection of 6h 01m)
        JFK to LHR, base fare    129.00
        Ticket total             411.96

      Total in USD               411.96
      """
    expect_receipt(trip_tables([("US", tax), ("AY", security)]), json.encode(booking), expected)
  })
}

// The duty allows a day to connect, and the transfer fee only the tables' 12 hours.
fn tables_with_longer_limits() -> Text {
  limits = `"connection_limits": {"domestic_minutes": 360, "international_minutes": 1440}`
  transfer = `{"name": "Transfer fee", "on": "departure", "connections": "only", `
    + `"rates": [{"from": ["LHR"], "price": {"fixed": {"amount": 2000, "currency": "GBP"}}}]}`
  trip_tables([("GB", banded_duty_with(limits)), ("UB", transfer)])
}

test "a charge with longer limits sees a connection where the JSON has a stopover" with scenarios {
  with_tool(() => {
    booking = booking_through(["EDI", "LHR", "JFK"], [24h])
    expected = [
      `{"currency":"GBP","decimals":2,"stops":[{"kind":"stopover","wait_seconds":86400}],`,
      `"tickets":[{"passenger":"Ann","flights":[`,
      `{"from":"EDI","to":"LHR","fare":10000,"charges":{"GB":9000},"total":19000},`,
      `{"from":"LHR","to":"JFK","fare":10000,"charges":{},"total":10000}],`,
      `"total":29000}],"total":29000}`,
    ]
    expect_json(tables_with_longer_limits(), json.encode(booking), expected)
  })
}

test "turning back breaks a charge's own connection, at what's shown as a stopover" with scenarios {
  with_tool(() => {
    booking = booking_through(["JFK", "LHR", "ORD"], [20h])
    expected = """
      Ann
        JFK to LHR, base fare    100.00
        (stopover of 20h 00m)
        LHR to ORD, base fare    100.00
          GB Air passenger duty   90.00
        Ticket total             290.00

      Total in GBP               290.00
      """
    expect_receipt(tables_with_longer_limits(), json.encode(booking), expected)
  })
}

// The tables for trips, with Tokyo and the yen.
fn yen_tables(charges: [(Text, Text)]) -> Text {
  yen = `"JPY": {"decimals": 0, "round_to": 10, "rounding": "down"}`
  trip_tables(charges)
    .replace(`"EDI": "GB"`, `"NRT": "JP", "EDI": "GB"`)
    .replace(`"USD": { "decimals": 2 }`, `"USD": { "decimals": 2 }, ` + yen)
}

const half_under_12: Str = `{"under_age": 12, "percent": 50}`

fn tokyo_tables(child_share: Str) -> Text {
  facility = `{"name": "Facility charge", "on": "departure", "exempt_under_age": 2, `
    + `"child_share": `
    + child_share
    + `, `
    + `"rates": [{"from": ["NRT"], "price": {"fixed": {"amount": 2460, "currency": "JPY"}}}]}`
  tourist = `{"name": "Tourist tax", "on": "departure", `
    + `"rates": [{"from": ["JP"], "price": {"fixed": {"amount": 1000, "currency": "JPY"}}}]}`
  yen_tables([("SW", facility), ("TK", tourist)])
}

fn family_from_tokyo() -> Text {
  json.encode(Booking {
    currency: "JPY",
    flights: flights_through(["NRT", "LAX"], []),
    passengers: [
      Passenger { name: "Ann", born: day("1990-05-17"), fares: [80_000] },
      Passenger { name: "Kit", born: day("2018-09-30"), fares: [80_000] },
      Passenger { name: "Bo", born: day("2026-01-10"), fares: [80_000] },
    ],
  })
}

test "an adult pays in full, a child half and an infant nothing" with scenarios {
  with_tool(() => {
    expected = """
      Ann
        NRT to LAX, base fare   80,000
          SW Facility charge     2,460
          TK Tourist tax         1,000
        Ticket total            83,460

      Kit
        NRT to LAX, base fare   80,000
          SW Facility charge     1,230
          TK Tourist tax         1,000
        Ticket total            82,230

      Bo
        NRT to LAX, base fare   80,000
          TK Tourist tax         1,000
        Ticket total            81,000

      Total in JPY             246,690
      """
    expect_receipt(tokyo_tables(half_under_12), family_from_tokyo(), expected)
  })
}

test "a birthday during the journey doesn't end a child's share" with scenarios {
  with_tool(() => {
    facility = `{"name": "Facility charge", "on": "departure", `
      + `"child_share": {"under_age": 12, "percent": 50}, `
      + `"rates": [{"price": {"fixed": {"amount": 455, "currency": "USD"}}}]}`
    booking = Booking {
      currency: "USD",
      flights: flights_through(["JFK", "ORD", "JFK"], [150h]),
      passengers: [
        Passenger { name: "Lee", born: day("2015-03-01"), fares: [10_000, 10_000] },
        Passenger { name: "Max", born: day("2015-03-02"), fares: [10_000, 10_000] },
      ],
    }

    expected = """
      Lee
        JFK to ORD, base fare   100.00
          XF Facility charge      4.55
        (stopover of 150h 00m)
        ORD to JFK, base fare   100.00
          XF Facility charge      4.55
        Ticket total            209.10

      Max
        JFK to ORD, base fare   100.00
          XF Facility charge      2.28
        (stopover of 150h 00m)
        ORD to JFK, base fare   100.00
          XF Facility charge      2.28
        Ticket total            204.56

      Total in USD              413.66
      """
    expect_receipt(trip_tables([("XF", facility)]), json.encode(booking), expected)
  })
}

test "a converted charge and a percentage each have a share and an age of their own"
    with scenarios {
  with_tool(() => {
    service = `{"name": "Service charge", "on": "departure", `
      + `"child_share": {"under_age": 16, "percent": 25}, `
      + `"rates": [{"price": {"fixed": {"amount": 2400, "currency": "GBP"}}}]}`
    sales = `{"name": "Sales tax", "on": "departure", `
      + `"child_share": {"under_age": 12, "percent": 75}, "rates": [{"price": {"percent": 7.5}}]}`
    booking = Booking {
      currency: "USD",
      flights: flights_through(["LHR", "JFK"], []),
      passengers: [
        Passenger { name: "Ann", born: day("1990-05-17"), fares: [40_000] },
        Passenger { name: "Kit", born: day("2018-09-30"), fares: [32_000] },
        Passenger { name: "Sam", born: day("2013-06-01"), fares: [40_000] },
      ],
    }

    expected = [
      `{"currency":"USD","decimals":2,"stops":[],"tickets":[{"passenger":"Ann","flights":[`,
      `{"from":"LHR","to":"JFK","fare":40000,"charges":{"UB":3000,"VT":3000},"total":46000}],`,
      `"total":46000},{"passenger":"Kit","flights":[`,
      `{"from":"LHR","to":"JFK","fare":32000,"charges":{"UB":750,"VT":1800},"total":34550}],`,
      `"total":34550},{"passenger":"Sam","flights":[`,
      `{"from":"LHR","to":"JFK","fare":40000,"charges":{"UB":750,"VT":3000},"total":43750}],`,
      `"total":43750}],"total":124300}`,
    ]
    expect_json(trip_tables([("UB", service), ("VT", sales)]), json.encode(booking), expected)
  })
}

test "a share counts as a whole payment, and an exempt category pays none" with scenarios {
  with_tool(() => {
    facility = `{"name": "Facility charge", "on": "departure", `
      + `"max_per_trip": 1, "max_per_journey": 2, "exempt_categories": ["escorted"], `
      + `"child_share": {"under_age": 12, "percent": 50}, `
      + `"rates": [{"price": {"fixed": {"amount": 450, "currency": "USD"}}}]}`
    fares: List<Amount> = [10_000, 10_000, 10_000, 10_000]
    booking = Booking {
      currency: "USD",
      flights: flights_through(["JFK", "ORD", "LAX", "ORD", "JFK"], [90m, 150h, 150h]),
      passengers: [
        Passenger { name: "Kit", born: day("2018-09-30"), fares },
        Passenger { name: "Jo", born: day("2019-04-02"), categories: ["escorted"], fares },
      ],
    }

    expected = """
      Kit
        JFK to ORD, base fare   100.00
          XF Facility charge      2.25
        (connection of 1h 30m)
        ORD to LAX, base fare   100.00
        (stopover of 150h 00m)
        LAX to ORD, base fare   100.00
          XF Facility charge      2.25
        (stopover of 150h 00m)
        ORD to JFK, base fare   100.00
        Ticket total            404.50

      Jo
        JFK to ORD, base fare   100.00
        (connection of 1h 30m)
        ORD to LAX, base fare   100.00
        (stopover of 150h 00m)
        LAX to ORD, base fare   100.00
        (stopover of 150h 00m)
        ORD to JFK, base fare   100.00
        Ticket total            400.00

      Total in USD              804.50
      """
    expect_receipt(trip_tables([("XF", facility)]), json.encode(booking), expected)
  })
}

test "a share that comes to nothing leaves the limit for a later flight" with scenarios {
  with_tool(() => {
    security = `{"name": "Security fee", "on": "departure", "max_per_journey": 1, `
      + `"child_share": {"under_age": 12, "percent": 50}, "rates": [`
      + `{"from": ["NRT"], "price": {"fixed": {"amount": 10, "currency": "JPY"}}}, `
      + `{"price": {"fixed": {"amount": 30, "currency": "JPY"}}}]}`
    booking = Booking {
      currency: "JPY",
      flights: flights_through(["NRT", "LAX", "JFK"], [2h]),
      passengers: [
        Passenger { name: "Ann", born: day("1990-05-17"), fares: [10_000, 10_000] },
        Passenger { name: "Kit", born: day("2018-09-30"), fares: [10_000, 10_000] },
      ],
    }

    expected = """
      Ann
        NRT to LAX, base fare   10,000
          HJ Security fee           10
        (connection of 2h 00m)
        LAX to JFK, base fare   10,000
        Ticket total            20,010

      Kit
        NRT to LAX, base fare   10,000
        (connection of 2h 00m)
        LAX to JFK, base fare   10,000
          HJ Security fee           10
        Ticket total            20,010

      Total in JPY              40,020
      """
    expect_receipt(yen_tables([("HJ", security)]), json.encode(booking), expected)
  })
}

test "a flight of over 48 hours gets a message and no price" with scenarios {
  with_tool(() => {
    write_file("edited", example_tables_json.replace(`"EDI"`, `"CDG": "FR", "EDI"`))
    a_week_late = example_booking_json
      .replace("03-02T07:00", "03-09T07:00")
      .replace(`"to": "ORD"`, `"to": "CDG"`)
      .replace("14:15:00-06:00", "13:45:00+01:00")
    expect_refusal(
      run_command("--receipt edited -", input: a_week_late),
      "booking: flight 2 takes more than 48 hours",
    )

    // The clocks show only 43 hours.
    a_second_over = flight_json("LHR", "03-01T11:00:00Z", "JFK", "03-03T06:00:01-05:00")
    ann = `{"name": "Ann", "born": "1990-05-17", "fares": [41000]}`
    expect_refusal(
      run_command("--receipt edited -", input: booking_json([a_second_over], [ann])),
      "booking: flight 1 takes more than 48 hours",
    )
  })
}

test "a flight of just 48 hours gets a price, for someone who turns 150 on it" with scenarios {
  with_tool(() => {
    flight = flight_json("JFK", "03-01T19:00:00-05:00", "LHR", "03-04T00:00:00Z")
    passengers: List<Text> = [
      `{"name": "Ann", "born": "1877-03-02", "fares": [41000]}`,
      `{"name": "Kit", "born": "2018-09-30", "fares": [41000]}`,
    ]
    expected = """
      Ann
        JFK to LHR, base fare  410.00
          XF Facility charge     4.50
        Ticket total           414.50

      Kit
        JFK to LHR, base fare  410.00
          XF Facility charge     4.50
        Ticket total           414.50

      Total in USD             829.00
      """
    booking = booking_json([flight], passengers).replace("GBP", "USD")
    expect_receipt(example_tables_json, booking, expected)
  })
}

test "a change of planes abroad pays the duty, if it leads back to the same country" {
  tariff = read_tariff(example_tables_json.replace(`"EDI"`, `"CDG": "FR", "NCE": "FR", "EDI"`))
  breakdown = ticket_tax.price(tariff, booking_through(["NCE", "LHR", "CDG"], [1h]))
  expect breakdown.tickets[0].flights[1].charges.get("GB") == 9000
}

test "a missing file or operand exits with 2" with scenarios {
  with_tool(() => {
    expect run_command("x booking")
      == CommandResult { exit_code: 2, stderr: "ticket-tax: \"x\": no such file or folder\n" }
    expect run_command("tables").exit_code == 2
    expect run_command("--help").stdout.contains("usage")
  })
}

test "a reader that goes away ends the tool with 141" with scenarios {
  with_tool(() => {
    process = start_command("tables booking")
    process.close_output()
    expect process.wait_for_exit(1m) == 141
  })
}

// Changes one byte of a valid input, or truncates the input there.
fn damaged(text: Str, position: u16, new_byte: u8?) -> List<u8> {
  var input = copy text.bytes
  index = Int(position) % input.size
  if new_byte is some(byte) { input[index] = byte } else { input.truncate(index) }
  input
}

test "damaged input is priced or refused, and never causes a panic" (position: u16, new_byte: u8?) {
  booking = damaged(example_booking_json, position, new_byte)
  tables = damaged(example_tables_json, position, new_byte)
  _ = price_booking(read_tariff(example_tables_json), booking) catch :refused(_) {}
  _ = price_booking(read_tariff(tables), example_booking_json) catch :refused(_) {}
}
