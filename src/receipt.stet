// Lays a breakdown out for a person to read.
import unicode
import ./itinerary { Stop }
import ./money { Amount, Decimals }
import ./pricing { Breakdown }
import ./tariff { Tariff }
import ./tickets { FlightPrice }

type Row = List<Text>

fn format_amount(amount: Amount, decimals: Decimals) -> Text {
  if decimals == 0 { return amount.with_commas() }
  unit = 10.pow(decimals)
  "{(amount / unit).with_commas()}.{(amount % unit).zero_pad(decimals)}"
}

// The wait is rounded up to a minute, so that a stopover never seems to be within the limit.
fn describe_stop(stop: Stop) -> Text {
  minutes = stop.wait.micros().ceil_div(60_000_000)
  reason = match stop.broken_by {
    none => ""
    some(:changing_country) => ", changing country"
    some(:turning_back) => ", turning back"
  }

  "{stop.kind.name} of {minutes / 60}h {(minutes % 60).zero_pad(2)}m{reason}"
}

// A site may print a saved breakdown after one of its charges has left the tables.
fn describe_charge(code: Str, tariff: Tariff) -> Text {
  charge = tariff.tables.charges.get(code) else return code
  "{code} {charge.name}"
}

fn flight_rows(flight: FlightPrice, tariff: Tariff, decimals: Decimals) -> List<Row> {
  var rows = List<Row>()
  rows.push(["  {flight.from} to {flight.to}, base fare", format_amount(flight.fare, decimals)])
  for code, amount in flight.charges {
    rows.push(["    {describe_charge(code, tariff)}", format_amount(amount, decimals)])
  }

  rows
}

// Only the charges' names come from `tariff`.
pub fn format(breakdown: Breakdown, tariff: Tariff) -> Text {
  decimals = breakdown.decimals
  var rows = List<Row>()
  for ticket in breakdown.tickets {
    rows.push([ticket.passenger])
    for at, flight in ticket.flights {
      rows.append(flight_rows(flight, tariff, decimals))
      if breakdown.stops.get(at) is some(stop) { rows.push(["  ({describe_stop(stop)})"]) }
    }

    rows.push(["  Ticket total", format_amount(ticket.total, decimals)])
    rows.push([])
  }

  rows.push(["Total in {breakdown.currency}", format_amount(breakdown.total, decimals)])
  unicode.format_table(rows, [:left, :right])
}

test "an amount has its currency's decimals" {
  expect format_amount(123_405, 0) == "123,405"
  expect format_amount(123_405, 2) == "1,234.05"
  expect format_amount(5, 3) == "0.005"
}

expect describe_stop(Stop { kind: :stopover, wait: 4h + 1s }) == "stopover of 4h 01m"
