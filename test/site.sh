#!/bin/sh
# Uses the library as a booking site would, from a project of its own. It runs in an empty folder.
set -eu

library=$(cd "$(dirname "$0")/.." && pwd)

stet new site tool empty
cd site
stet add "$library" airline/ticket_tax
cp "$library/example/tables.json" "$library/example/booking.json" src

cat > src/main.stet <<'SITE'
import json
import airline/ticket_tax { Booking, ChildShare, Tables, Tariff }

const tables_json: Str = embed "tables.json"
const booking_json: Str = embed "booking.json"

fn main() {
  tariff = Tariff(json.decode_strict<Tables>(tables_json))
  booking = json.decode_strict<Booking>(booking_json)
  breakdown = ticket_tax.price(tariff, booking)
  Console.print("total: {breakdown.total}")
  Console.print(ticket_tax.format_receipt(breakdown, tariff))

  var tables = copy tariff.tables
  tables.charges["YC"].child_share = ChildShare { under_age: 12, percent: 50 }
  Console.print("with a child's share: {ticket_tax.price(Tariff(tables), booking).total}")

  _ = ticket_tax.price(tariff, Booking { ..booking, passengers: [] })
    catch ticket_tax.BookingError(reason) { Console.print("refused: {reason}") }

  slow = json.decode_strict<Booking>(booking_json.replace("03-02", "03-09"))
  _ = ticket_tax.price(tariff, slow)
    catch ticket_tax.ItineraryError(reason) { Console.print("refused: {reason}") }

  ancient = json.decode_strict<Booking>(booking_json.replace("2018", "0018"))
  _ = ticket_tax.price(tariff, ancient)
    catch ticket_tax.BookingError(reason) { Console.print("refused: {reason}") }
}
SITE

stet run src/main.stet > out
grep -qx 'total: 194692' out
grep -qx 'Total in USD  *1,946.92' out
grep -qx "with a child's share: 194332" out
grep -qx 'refused: the booking has no passengers' out
grep -qx 'refused: flight 2 takes more than 48 hours' out
grep -qx 'refused: passenger 2 is 150 years or older when the journey starts' out
