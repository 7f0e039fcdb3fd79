import json
import ./pricing { Booking }
import ./tariff { Tables }

const example_tables: Str = embed "../example/tables.json"
const example_booking: Str = embed "../example/booking.json"

// The receipt's lines, without their padding.
fn lines_of(breakdown: Breakdown, tables: Tables) -> List<Text> {
  format(breakdown, Tariff(tables)).lines().map(line => line.words().list().join(" "))
}

test "a charge that has since left the tables is listed by its code" {
  var tables = json.decode_strict<Tables>(example_tables)
  breakdown = pricing.price(Tariff(tables), json.decode_strict<Booking>(example_booking))
  tables.charges.retain((code, _) => code != "YC")
  expect lines_of(breakdown, tables)[8..11]
    == ["GB Air passenger duty 114.58", "YC 7.20", "Ticket total 1,159.96"]
}
