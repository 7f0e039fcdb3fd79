// Runs the real main on a simulated machine, to test its arguments, output and exit codes. The
// rules are tested by subject in test/, through `receipt_of`, `json_of` and `refusal_of`.
import server/scenarios { CommandResult, run_command, start_command }
import ./helpers { example_booking_json, example_tables_json }

// Runs the command on a machine that has just the files "tables" and "booking".
fn run_on(
  arguments: Str,
  tables: Str = example_tables_json,
  booking: Str = example_booking_json,
  input: Str = "",
) -> CommandResult {
  var printed = CommandResult {}
  on_machine(tables, booking, () => { printed = run_command(arguments, input) })
  printed
}

fn on_machine(tables: Str, booking: Str, scene: fn()) {
  files = [("tables", tables.bytes), ("booking", booking.bytes)]
  scenarios.run(main, autostart: false, files: files, scene)
}

// What the command prints, without its last newline. It has to succeed.
fn output_of(arguments: Str, tables: Tables, booking: Booking) -> Text {
  printed = run_on(arguments, json.encode(tables), input: json.encode(booking))
  output = printed.stdout.trim_suffix("\n")
  expect printed == CommandResult { stdout: "{output}\n" }
  output
}

pub fn receipt_of(tables: Tables, booking: Booking) -> Text {
  output_of("--receipt tables -", tables, booking)
}

// The JSON that the command prints, without its indentation.
pub fn json_of(tables: Tables, booking: Booking) -> Text {
  output = output_of("tables -", tables, booking)
  compact = json.parse(output).json()
  expect output == json.pretty(compact)
  compact
}

// The message with which the command refuses these texts. It has to exit with 1 and print no price,
// whether or not a receipt is asked for.
pub fn refusal_of(tables: Str = example_tables_json, booking: Str = example_booking_json) -> Text {
  printed = run_on("tables booking", tables, booking)
  message = printed.stderr.trim_prefix("ticket-tax: ").trim_suffix("\n")
  expect printed == CommandResult { exit_code: 1, stderr: "ticket-tax: {message}\n" }
  expect run_on("--receipt tables -", tables, input: booking) == printed
  message
}

test "the example's breakdown is printed as JSON" with scenarios {
  printed = run_on("tables booking")
  expect printed.exit_code == 0 and printed.stderr == ""
  expect printed.stdout.words().list().join("")
    == [
      `{"currency":"USD","decimals":2,"stops":[`,
      `{"kind":"connection","wait_seconds":10200},{"kind":"stopover","wait_seconds":621000}],`,
      `"tickets":[{"passenger":"Ann","flights":[`,
      `{"from":"ORD","to":"JFK","fare":12900,"charges":{"US":968,"XF":450},"total":14318},`,
      `{"from":"JFK","to":"LHR","fare":41000,"charges":{},"total":41000},`,
      `{"from":"LHR","to":"ORD","fare":48500,"charges":{"GB":11458,"YC":720},"total":60678}],`,
      `"total":115996},{"passenger":"Kit","flights":[`,
      `{"from":"ORD","to":"JFK","fare":9675,"charges":{"US":726,"XF":450},"total":10851},`,
      `{"from":"JFK","to":"LHR","fare":30750,"charges":{},"total":30750},`,
      `{"from":"LHR","to":"ORD","fare":36375,"charges":{"YC":720},"total":37095}],`,
      `"total":78696}],"total":194692}`,
    ].join("")
  expect run_on("tables -", input: example_booking_json) == printed
}

test "the example's breakdown is printed as a receipt" with scenarios {
  expected = """
    Ann
      ORD to JFK, base fare      129.00
        US Transportation tax      9.68
        XF Facility charge         4.50
      (connection of 2h 50m)
      JFK to LHR, base fare      410.00
      (stopover of 172h 30m)
      LHR to ORD, base fare      485.00
        GB Air passenger duty    114.58
        YC Customs fee             7.20
      Ticket total             1,159.96

    Kit
      ORD to JFK, base fare       96.75
        US Transportation tax      7.26
        XF Facility charge         4.50
      (connection of 2h 50m)
      JFK to LHR, base fare      307.50
      (stopover of 172h 30m)
      LHR to ORD, base fare      363.75
        YC Customs fee             7.20
      Ticket total               786.96

    Total in USD               1,946.92
    """
  expect run_on("--receipt tables booking") == CommandResult { stdout: expected + "\n" }
}

test "a name can't add lines or escapes to a receipt" with scenarios {
  booking = example_booking_json.replace("Ann", `A\u001b[2J\nB`)
  printed = run_on("--receipt tables -", input: booking)
  expect printed.stdout.lines()[0] == "A\u{fffd}[2J\u{fffd}B"
}

test "a missing file or operand exits with 2" with scenarios {
  expect run_on("x booking")
    == CommandResult { exit_code: 2, stderr: "ticket-tax: \"x\": no such file or folder\n" }
  expect run_on("tables missing.json") == CommandResult {
    exit_code: 2,
    stderr: "ticket-tax: \"missing.json\": no such file or folder\n",
  }

  expect run_on("tables").exit_code == 2
  expect run_on("--help").stdout.contains("usage")
}

test "a reader that goes away ends the tool with 141" with scenarios {
  on_machine(example_tables_json, example_booking_json, () => {
    process = start_command("tables booking")
    process.close_output()
    expect process.wait_for_exit(1m) == 141
  })
}

// Changes one byte of a valid input, or truncates the input there.
fn damaged(text: Str, position: u16, new_byte: u8?) -> List<u8> {
  var input = copy text.bytes
  index = Int(position) % input.size
  if new_byte is some(byte) { input[index] = byte } else { input.truncate(index) }
  input
}

test "damaged input is priced or refused, and never causes a panic" (position: u16, new_byte: u8?) {
  booking = damaged(example_booking_json, position, new_byte)
  tables = damaged(example_tables_json, position, new_byte)
  _ = price_booking(read_tariff(example_tables_json), booking) catch :refused(_) {}
  _ = price_booking(read_tariff(tables), example_booking_json) catch :refused(_) {}
}
