// These tests run the real main on a simulated machine.
import server/scenarios { CommandResult, run_command, start_command, write_file }
import ./helpers { day, example_booking_json, example_tables_json, flights_through }

// Runs the command on a machine that has just the files "tables" and "booking".
fn run_on(
  arguments: Str,
  tables: Str = example_tables_json,
  booking: Str = example_booking_json,
  input: Str = "",
) -> CommandResult {
  var printed = CommandResult {}
  on_machine(tables, booking, () => { printed = run_command(arguments, input) })
  printed
}

fn on_machine(tables: Str, booking: Str, scene: fn()) {
  files = [("tables", tables.bytes), ("booking", booking.bytes)]
  scenarios.run(main, autostart: false, files: files, scene)
}

// What the command prints, without its last newline. It has to succeed.
fn output_of(arguments: Str, tables: Tables, booking: Booking) -> Text {
  printed = run_on(arguments, json.encode(tables), input: json.encode(booking))
  output = printed.stdout.trim_suffix("\n")
  expect printed == CommandResult { stdout: "{output}\n" }
  output
}

pub fn receipt_of(tables: Tables, booking: Booking) -> Text {
  output_of("--receipt tables -", tables, booking)
}

// The JSON that the command prints, without its indentation.
pub fn json_of(tables: Tables, booking: Booking) -> Text {
  output = output_of("tables -", tables, booking)
  compact = json.parse(output).json()
  expect output == json.pretty(compact)
  compact
}

// The message with which the command refuses these texts. It has to exit with 1 and print no price,
// whether or not a receipt is asked for.
pub fn refusal_of(tables: Str = example_tables_json, booking: Str = example_booking_json) -> Text {
  printed = run_on("tables booking", tables, booking)
  message = printed.stderr.trim_prefix("ticket-tax: ").trim_suffix("\n")
  expect printed == CommandResult { exit_code: 1, stderr: "ticket-tax: {message}\n" }
  expect run_on("--receipt tables -", tables, input: booking) == printed
  message
}

fn with_tool(scene: fn()) {
  files = [("tables", example_tables_json.bytes), ("booking", example_booking_json.bytes)]
  scenarios.run(main, autostart: false, files: files, scene)
}

test "the example's breakdown is printed as JSON" with scenarios {
  with_tool(() => {
    printed = run_command("tables booking")
    expect printed.exit_code == 0 and printed.stderr == ""
    expect printed.stdout.words().list().join("")
      == [
        `{"currency":"USD","decimals":2,"stops":[`,
        `{"kind":"connection","wait_seconds":10200},{"kind":"stopover","wait_seconds":621000}],`,
        `"tickets":[{"passenger":"Ann","flights":[`,
        `{"from":"ORD","to":"JFK","fare":12900,"charges":{"US":968,"XF":450},"total":14318},`,
        `{"from":"JFK","to":"LHR","fare":41000,"charges":{},"total":41000},`,
        `{"from":"LHR","to":"ORD","fare":48500,"charges":{"GB":11458,"YC":720},"total":60678}],`,
        `"total":115996},{"passenger":"Kit","flights":[`,
        `{"from":"ORD","to":"JFK","fare":9675,"charges":{"US":726,"XF":450},"total":10851},`,
        `{"from":"JFK","to":"LHR","fare":30750,"charges":{},"total":30750},`,
        `{"from":"LHR","to":"ORD","fare":36375,"charges":{"YC":720},"total":37095}],`,
        `"total":78696}],"total":194692}`,
      ].join("")
    expect run_command("tables -", input: example_booking_json) == printed
  })
}

test "the example's breakdown is printed as a receipt" with scenarios {
  with_tool(() => {
    expected = """
      Ann
        ORD to JFK, base fare      129.00
          US Transportation tax      9.68
          XF Facility charge         4.50
        (connection of 2h 50m)
        JFK to LHR, base fare      410.00
        (stopover of 172h 30m)
        LHR to ORD, base fare      485.00
          GB Air passenger duty    114.58
          YC Customs fee             7.20
        Ticket total             1,159.96

      Kit
        ORD to JFK, base fare       96.75
          US Transportation tax      7.26
          XF Facility charge         4.50
        (connection of 2h 50m)
        JFK to LHR, base fare      307.50
        (stopover of 172h 30m)
        LHR to ORD, base fare      363.75
          YC Customs fee             7.20
        Ticket total               786.96

      Total in USD               1,946.92
      """
    expect run_command("--receipt tables booking") == CommandResult { stdout: expected + "\n" }
  })
}

test "a receipt in yen has no decimals, and charges that are rounded up to tens" with scenarios {
  with_tool(() => {
    printed = run_command("--receipt tables -", input: example_booking_json.replace("USD", "JPY"))
    lines = printed.stdout.lines().map(line => line.words().list().join(" "))
    expect lines[1] == "ORD to JFK, base fare 12,900"
    expect lines[2] == "US Transportation tax 970"     // 967.5
    expect lines[3] == "XF Facility charge 690"        // 681.165
    expect lines[8] == "GB Air passenger duty 17,350"  // 17,343.9
    expect lines[9] == "YC Customs fee 1,090"          // 1,089.864
    expect lines[10] == "Ticket total 122,500"
    expect lines.last() == "Total in JPY 201,810"
  })
}

test "a name can't add lines or escapes to a receipt" with scenarios {
  with_tool(() => {
    booking = example_booking_json.replace("Ann", `A\u001b[2J\nB`)
    printed = run_command("--receipt tables -", input: booking)
    expect printed.stdout.lines()[0] == "A\u{fffd}[2J\u{fffd}B"
  })
}

fn expect_refusal(printed: CommandResult, message: Str) {
  expect printed == CommandResult { exit_code: 1, stderr: "ticket-tax: {message}\n" }
}

test "an exception of 0 in another currency needs no exchange rate" {
  var tables = json.decode_strict<Tables>(example_tables_json.replace("9000", "0"))
  tables.exchange_rates = Map()
  breakdown = price_booking(Tariff(tables), example_booking_json)
  expect breakdown.tickets[0].flights[2].charges == Map.of_pairs([("YC", 720)])
  expect breakdown.total == 194_692 - 11_458
}

fn flight_json(from: Str, departs: Str, to: Str, arrives: Str) -> Text {
  json.object()
    .text("from", from)
    .text("to", to)
    .text("departs", "2027-{departs}")
    .text("arrives", "2027-{arrives}")
    .finish()
}

fn booking_json(flights: [Text], passengers: [Text]) -> Text {
  json.object()
    .text("currency", "GBP")
    .raw_list("flights", flights)
    .raw_list("passengers", passengers)
    .finish()
}

fn expect_receipt(tables: Str, booking: Str, expected: Str) {
  write_file("edited", tables)
  expect run_command("--receipt edited -", input: booking)
    == CommandResult { stdout: expected + "\n" }
}

test "a flight of over 48 hours gets a message and no price" with scenarios {
  with_tool(() => {
    write_file("edited", example_tables_json.replace(`"EDI"`, `"CDG": "FR", "EDI"`))
    a_week_late = example_booking_json
      .replace("03-02T07:00", "03-09T07:00")
      .replace(`"to": "ORD"`, `"to": "CDG"`)
      .replace("14:15:00-06:00", "13:45:00+01:00")
    expect_refusal(
      run_command("--receipt edited -", input: a_week_late),
      "booking: flight 2 takes more than 48 hours",
    )

    // The clocks show only 43 hours.
    a_second_over = flight_json("LHR", "03-01T11:00:00Z", "JFK", "03-03T06:00:01-05:00")
    ann = `{"name": "Ann", "born": "1990-05-17", "fares": [41000]}`
    expect_refusal(
      run_command("--receipt edited -", input: booking_json([a_second_over], [ann])),
      "booking: flight 1 takes more than 48 hours",
    )
  })
}

test "a flight of just 48 hours gets a price, for someone who turns 150 on it" with scenarios {
  with_tool(() => {
    flight = flight_json("JFK", "03-01T19:00:00-05:00", "LHR", "03-04T00:00:00Z")
    passengers: List<Text> = [
      `{"name": "Ann", "born": "1877-03-02", "fares": [41000]}`,
      `{"name": "Kit", "born": "2018-09-30", "fares": [41000]}`,
    ]
    expected = """
      Ann
        JFK to LHR, base fare  410.00
          XF Facility charge     4.50
        Ticket total           414.50

      Kit
        JFK to LHR, base fare  410.00
          XF Facility charge     4.50
        Ticket total           414.50

      Total in USD             829.00
      """
    booking = booking_json([flight], passengers).replace("GBP", "USD")
    expect_receipt(example_tables_json, booking, expected)
  })
}

test "a missing file or operand exits with 2" with scenarios {
  with_tool(() => {
    expect run_command("x booking")
      == CommandResult { exit_code: 2, stderr: "ticket-tax: \"x\": no such file or folder\n" }
    expect run_command("tables").exit_code == 2
    expect run_command("--help").stdout.contains("usage")
  })
}

test "a reader that goes away ends the tool with 141" with scenarios {
  with_tool(() => {
    process = start_command("tables booking")
    process.close_output()
    expect process.wait_for_exit(1m) == 141
  })
}

// Changes one byte of a valid input, or truncates the input there.
fn damaged(text: Str, position: u16, new_byte: u8?) -> List<u8> {
  var input = copy text.bytes
  index = Int(position) % input.size
  if new_byte is some(byte) { input[index] = byte } else { input.truncate(index) }
  input
}

test "damaged input is priced or refused, and never causes a panic" (position: u16, new_byte: u8?) {
  booking = damaged(example_booking_json, position, new_byte)
  tables = damaged(example_tables_json, position, new_byte)
  _ = price_booking(read_tariff(example_tables_json), booking) catch :refused(_) {}
  _ = price_booking(read_tariff(tables), example_booking_json) catch :refused(_) {}
}
