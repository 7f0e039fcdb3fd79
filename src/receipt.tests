import json
import ./charges { Charge }
import ./helpers { tables_with }
import ./pricing { Booking }
import ./tariff { Tables }

const example_tables: Str = embed "../example/tables.json"
const example_booking: Str = embed "../example/booking.json"

// The receipt's lines, without their padding.
fn lines_of(breakdown: Breakdown, tables: Tables) -> List<Text> {
  format(breakdown, Tariff(tables)).lines().map(line => line.words().list().join(" "))
}

test "a charge that has since left the tables is listed by its code" {
  var tables = json.decode_strict<Tables>(example_tables)
  breakdown = pricing.price(Tariff(tables), json.decode_strict<Booking>(example_booking))
  tables.charges.retain((code, _) => code != "YC")
  expect lines_of(breakdown, tables)[8..11]
    == ["GB Air passenger duty 114.58", "YC 7.20", "Ticket total 1,159.96"]
}

// Reads the amount at the end of a line, in the currency's smallest unit.
fn amount_on(line: Str, decimals: Decimals) -> Int? {
  (whole, fraction) = (try line.words().last()).replace(",", "").cut('.')
  places = fraction else ""
  if places.size != decimals { return none }
  "{whole}{places}".to_int()
}

test "a receipt shows every amount of a breakdown, whichever charges the tables still have" (
  breakdown: Breakdown,
  is_still_listed: [Bool; 3],
) {
  // What each line should end with. Names, stops and blank lines have no amount.
  var amounts = List<Amount?>(), tables = tables_with([])
  for ticket in breakdown.tickets {
    amounts.push(none)
    for at, flight in ticket.flights {
      amounts.push(flight.fare)
      for code, amount in flight.charges {
        amounts.push(amount)
        if is_still_listed[amounts.size % 3] {
          tables.charges[code] = Charge { name: "Fee", on: :departure, rates: [] }
        }
      }

      if at < breakdown.stops.size { amounts.push(none) }
    }

    amounts.push(ticket.total)
    amounts.push(none)
  }

  amounts.push(breakdown.total)

  lines = lines_of(breakdown, tables)
  expect lines.size == amounts.size
  for at, expected in amounts {
    if expected is some(amount) { expect amount_on(lines[at], breakdown.decimals) == amount }
  }
}
