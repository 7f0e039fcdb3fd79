// These tests run the real main on a simulated machine.
import server/scenarios { CommandResult, run_command, start_command, write_file }

const example_tables: Str = embed "../example/tables.json"
const example_booking: Str = embed "../example/booking.json"

fn with_tool(scene: fn()) {
  files = [("tables", example_tables.bytes), ("booking", example_booking.bytes)]
  scenarios.run(main, autostart: false, files: files, scene)
}

test "the example's breakdown is printed as JSON" with scenarios {
  with_tool(() => {
    printed = run_command("tables booking")
    expect printed.exit_code == 0 and printed.stderr == ""
    expect printed.stdout.words().list().join("")
      == [
        `{"currency":"USD","decimals":2,"stops":[`,
        `{"kind":"connection","wait_seconds":10200},{"kind":"stopover","wait_seconds":621000}],`,
        `"tickets":[{"passenger":"Ann","flights":[`,
        `{"from":"ORD","to":"JFK","fare":12900,"charges":{"US":968,"XF":450},"total":14318},`,
        `{"from":"JFK","to":"LHR","fare":41000,"charges":{},"total":41000},`,
        `{"from":"LHR","to":"ORD","fare":48500,"charges":{"GB":11458,"YC":720},"total":60678}],`,
        `"total":115996},{"passenger":"Kit","flights":[`,
        `{"from":"ORD","to":"JFK","fare":9675,"charges":{"US":726,"XF":450},"total":10851},`,
        `{"from":"JFK","to":"LHR","fare":30750,"charges":{},"total":30750},`,
        `{"from":"LHR","to":"ORD","fare":36375,"charges":{"YC":720},"total":37095}],`,
        `"total":78696}],"total":194692}`,
      ].join("")
    expect run_command("tables -", input: example_booking) == printed
  })
}

test "the example's breakdown is printed as a receipt" with scenarios {
  with_tool(() => {
    expected = """
      Ann
        ORD to JFK, base fare      129.00
          US Transportation tax      9.68
          XF Facility charge         4.50
        (connection of 2h 50m)
        JFK to LHR, base fare      410.00
        (stopover of 172h 30m)
        LHR to ORD, base fare      485.00
          GB Air passenger duty    114.58
          YC Customs fee             7.20
        Ticket total             1,159.96

      Kit
        ORD to JFK, base fare       96.75
          US Transportation tax      7.26
          XF Facility charge         4.50
        (connection of 2h 50m)
        JFK to LHR, base fare      307.50
        (stopover of 172h 30m)
        LHR to ORD, base fare      363.75
          YC Customs fee             7.20
        Ticket total               786.96

      Total in USD               1,946.92
      """
    expect run_command("--receipt tables booking") == CommandResult { stdout: expected + "\n" }
  })
}

test "a receipt in yen has no decimals, and charges that are rounded up to tens" with scenarios {
  with_tool(() => {
    printed = run_command("--receipt tables -", input: example_booking.replace("USD", "JPY"))
    lines = printed.stdout.lines().map(line => line.words().list().join(" "))
    expect lines[1] == "ORD to JFK, base fare 12,900"
    expect lines[2] == "US Transportation tax 970"     // 967.5
    expect lines[3] == "XF Facility charge 690"        // 681.165
    expect lines[8] == "GB Air passenger duty 17,350"  // 17,343.9
    expect lines[9] == "YC Customs fee 1,090"          // 1,089.864
    expect lines[10] == "Ticket total 122,500"
    expect lines.last() == "Total in JPY 201,810"
  })
}

test "a name can't add lines or escapes to a receipt" with scenarios {
  with_tool(() => {
    booking = example_booking.replace("Ann", `A\u001b[2J\nB`)
    printed = run_command("--receipt tables -", input: booking)
    expect printed.stdout.lines()[0] == "A\u{fffd}[2J\u{fffd}B"
  })
}

fn expect_refusal(printed: CommandResult, message: Str) {
  expect printed == CommandResult { exit_code: 1, stderr: "ticket-tax: {message}\n" }
}

fn with_booking_edit(from: Str, to: Str) -> CommandResult {
  run_command("tables -", input: example_booking.replace(from, to))
}

fn with_tables_edit(from: Str, to: Str) -> CommandResult {
  write_file("edited", example_tables.replace(from, to))
  run_command("edited booking")
}

test "a booking with a mistake gets a message and no price" with scenarios {
  with_tool(() => {
    expect_refusal(with_booking_edit("JFK", "SFO"), "booking: the airport SFO isn't in the tables")
    expect_refusal(with_booking_edit("USD", "EUR"), "booking: the currency EUR isn't in the tables")
    expect_refusal(
      with_booking_edit("9675, ", ""),
      "booking: passenger 2 needs one fare for each flight",
    )
    expect_refusal(
      with_booking_edit("T19:00", "T16:00"),
      "booking: flight 2 departs before the one before it arrives",
    )
    expect_refusal(
      with_booking_edit("T16:10", "T14:00"),
      "booking: flight 1 doesn't arrive after it departs",
    )
    expect_refusal(
      with_booking_edit("2018", "2028"),
      "booking: passenger 2 is born after the journey starts",
    )
    expect_refusal(
      with_booking_edit("9675", "{Int.max_value()}"),
      "booking: an amount is too large to count in 64 bits",
    )
    expect_refusal(
      with_booking_edit("9675", "-1"),
      `booking: "passengers[1].fares[0]": must be at least 0`,
    )
    expect_refusal(
      with_booking_edit("9675", "96.75"),
      `booking: "passengers[1].fares[0]": must be a whole number`,
    )
    expect_refusal(
      with_booking_edit("13:00:00-06:00", "13:00:00"),
      `booking: "flights[0].departs": must be a time with its offset, `
        + "such as 2027-03-01T09:30:00+01:00",
    )
  })
}

test "a misspelled field in a booking is refused, and doesn't cost an exemption" with scenarios {
  with_tool(() => {
    as_crew = with_booking_edit(`"Ann",`, `"Ann", "categories": ["crew"],`)
    expect as_crew.stdout.contains(`"total": 183234`)  // 194,692, less a duty of 11,458.
    expect_refusal(
      with_booking_edit(`"Ann",`, `"Ann", "catagories": ["crew"],`),
      `booking: "passengers[0]": line 9: catagories isn't allowed here. Did you mean categories?`,
    )
  })
}

test "tables with a mistake get a message and no price" with scenarios {
  with_tool(() => {
    expect_refusal(
      with_tables_edit(`"USD": 1.2731, `, ""),
      "booking: the tables have no exchange rate from GBP to USD",
    )
    expect_refusal(
      with_tables_edit(`["GB"]`, `["UK"]`),
      "tables: the charge GB names UK, which isn't a listed airport or the country of one",
    )
    expect_refusal(
      with_tables_edit("max_per_journey", "max_per_trip"),
      `tables: "charges.*": line 41: the name at column 7 isn't allowed here. `
        + "Did you mean max_per_journey?",
    )
    expect_refusal(with_tables_edit(`"YC"`, `"US"`), `tables: "charges.*, line 36": appears twice`)
    expect_refusal(
      with_tables_edit("1.2731", "0"),
      `tables: "exchange_rates.*.*, line 10": must be more than 0`,
    )
    expect_refusal(
      with_tables_edit(`"EDI"`, `"edi"`),
      `tables: "airports.*, line 2": its name must be three capital letters`,
    )
  })
}

test "an exception of 0 in another currency needs no exchange rate" {
  var tables = json.decode_strict<Tables>(example_tables.replace("9000", "0"))
  tables.exchange_rates = Map()
  breakdown = price_booking(Tariff(tables), example_booking)
  expect breakdown.tickets[0].flights[2].charges == Map.of_pairs([("YC", 720)])
  expect breakdown.total == 194_692 - 11_458
}

test "a missing file or operand exits with 2" with scenarios {
  with_tool(() => {
    expect run_command("x booking")
      == CommandResult { exit_code: 2, stderr: "ticket-tax: \"x\": no such file or folder\n" }
    expect run_command("tables").exit_code == 2
    expect run_command("--help").stdout.contains("usage")
  })
}

test "a reader that goes away ends the tool with 141" with scenarios {
  with_tool(() => {
    process = start_command("tables booking")
    process.close_output()
    expect process.wait_for_exit(1m) == 141
  })
}

// Changes one byte of a valid input, or truncates the input there.
fn damaged(text: Str, position: u16, new_byte: u8?) -> List<u8> {
  var input = copy text.bytes
  index = Int(position) % input.size
  if new_byte is some(byte) { input[index] = byte } else { input.truncate(index) }
  input
}

test "damaged input is priced or refused, and never causes a panic" (position: u16, new_byte: u8?) {
  booking = damaged(example_booking, position, new_byte)
  tables = damaged(example_tables, position, new_byte)
  _ = price_booking(read_tariff(example_tables), booking) catch :refused(_) {}
  _ = price_booking(read_tariff(tables), example_booking) catch :refused(_) {}
}
