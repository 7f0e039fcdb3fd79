// The command that drives the library. It reads the tables and a booking as JSON, and prints the
// breakdown. It imports the library by name, so it can use only what a site can.
import cli
import io
import json
import system
import ticket_tax { Booking, Breakdown, Tables, Tariff }
import ./json_mistakes

// Adds taxes and airport fees to a booking.
data Options {
  tables: cli.File,         // the site's airports, currencies and charges, as JSON
  booking: cli.FileOrDash,  // the flights and passengers, as JSON, or - for standard input
  receipt: Bool,            // print a receipt for people to read, and not JSON
}

Options is cli.Cli { tables as "TABLES", booking as "BOOKING" }

// The ways that a run can fail. Each one holds the message for the user.
type Failure = refused(Text) | read_failed(Text) | write_failed(Text)

fn read_input(path: Path?) -> List<u8> {
  (io.reader_or_stdin(path).read_all()) catch e { fail Failure.read_failed("{e}") }
}

// Both files are read strictly, since a misspelled limit or exemption would change the price.
fn read_tariff(source: [u8]) -> Tariff {
  tables = json.decode_strict<Tables>(source) catch e {
    fail Failure.refused("tables: {json_mistakes.describe(e, source)}")
  }

  Tariff(tables) catch e { fail Failure.refused("tables: {e}") }
}

fn price_booking(tariff: Tariff, source: [u8]) -> Breakdown {
  ticket_tax.price(tariff, json.decode_strict<Booking>(source)) catch e {
    fail Failure.refused("booking: {e}")
  }
}

fn to_json(breakdown: Breakdown) -> Text {
  claim json.means(result, breakdown)

  json.pretty(json.encode(breakdown)) + "\n"
}

fn run(options: Options) {
  tariff = read_tariff(read_input(options.tables.path()))
  breakdown = price_booking(tariff, read_input(options.booking.path()))
  output = if options.receipt {
    ticket_tax.format_receipt(breakdown, tariff)
  } else {
    to_json(breakdown)
  }

  io.with_stdout(printer => printer(output)) catch e {
    fail Failure.write_failed("the output is incomplete: {e.text()}")
  }
}

// Prints the message on standard error, with any control characters escaped, and returns the code.
fn report_error(exit_code: u8, message: Str) -> u8 {
  io.report(exit_code, "ticket-tax: {system.unquoted_line(message)}")
}

fn main() -> u8 {
  options = cli.read<Options>("ticket-tax") catch e { return cli.report(e) }
  run(options) catch failure {
    return match failure {
      :refused(message) => report_error(1, message)
      :read_failed(message) => report_error(2, message)
      :write_failed(message) => report_error(3, message)
    }
  }

  0
}
