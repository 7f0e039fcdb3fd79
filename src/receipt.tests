import json
import ./charges { Charge }
import ./helpers { example_booking, example_tables, tables_with }
import ./tariff { Tables }

// The receipt's lines, without their padding.
fn lines_of(breakdown: Breakdown, tables: Tables) -> List<Text> {
  format(breakdown, Tariff(tables)).lines().map(line => line.words().list().join(" "))
}

test "a charge that has since left the tables is listed by its code" {
  var tables = example_tables()
  breakdown = pricing.price(Tariff(tables), example_booking())
  tables.charges.retain((code, _) => code != "YC")
  expect lines_of(breakdown, tables)[8..11]
    == ["GB Air passenger duty 114.58", "YC 7.20", "Ticket total 1,159.96"]
}

test "a broken connection's line gives the reason" {
  expect describe_stop(Stop { kind: :connection, wait: 210m, broken_by: :turning_back })
    == "connection of 3h 30m, turning back"
  expect describe_stop(Stop { kind: :connection, wait: 9h, broken_by: :changing_country })
    == "connection of 9h 00m, changing country"
}

test "a day trip that was saved before connections could be broken prints as it did" {
  saved = [
    `{"currency":"GBP","decimals":2,"stops":[{"kind":"connection","wait_seconds":12600}],`,
    `"tickets":[{"passenger":"Ann","flights":[`,
    `{"from":"LHR","to":"EDI","fare":6000,"charges":{"GB":700},"total":6700},`,
    `{"from":"EDI","to":"LHR","fare":5500,"charges":{},"total":5500}],`,
    `"total":12200}],"total":12200}`,
  ].join("")
  tables = example_tables()
  expect lines_of(json.decode_strict<Breakdown>(saved), tables) == [
    "Ann",
    "LHR to EDI, base fare 60.00",
    "GB Air passenger duty 7.00",
    "(connection of 3h 30m)",
    "EDI to LHR, base fare 55.00",
    "Ticket total 122.00",
    "",
    "Total in GBP 122.00",
  ]
}

// Reads the amount at the end of a line, in the currency's smallest unit.
fn amount_on(line: Str, decimals: Decimals) -> Int? {
  (whole, fraction) = (try line.words().last()).replace(",", "").cut('.')
  places = fraction else ""
  if places.size != decimals { return none }
  "{whole}{places}".to_int()
}

test "a receipt shows every amount of a breakdown, whichever charges the tables still have" (
  breakdown: Breakdown,
  is_still_listed: [Bool; 3],
) {
  // What each line should end with. Names, stops and blank lines have no amount.
  var amounts = List<Amount?>(), tables = tables_with([])
  for ticket in breakdown.tickets {
    amounts.push(none)
    for at, flight in ticket.flights {
      amounts.push(flight.fare)
      for code, amount in flight.charges {
        amounts.push(amount)
        if is_still_listed[amounts.size % 3] {
          tables.charges[code] = Charge { name: "Fee", on: :departure, rates: [] }
        }
      }

      if at < breakdown.stops.size { amounts.push(none) }
    }

    amounts.push(ticket.total)
    amounts.push(none)
  }

  amounts.push(breakdown.total)

  lines = lines_of(breakdown, tables)
  expect lines.size == amounts.size
  for at, expected in amounts {
    if expected is some(amount) { expect amount_on(lines[at], breakdown.decimals) == amount }
  }
}
