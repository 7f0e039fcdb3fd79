// Currencies, their rounding and their exchange rates.
import ticket_tax { Booking, Tariff }
import server/scenarios
import /src/helpers { example_booking, example_tables, fixed }
import /src/main { receipt_of }

test "a receipt in yen has no decimals, and charges that are rounded up to tens" with scenarios {
  receipt = receipt_of(example_tables(), Booking { ..example_booking(), currency: "JPY" })
  lines = receipt.lines().map(line => line.words().list().join(" "))
  expect lines[1] == "ORD to JFK, base fare 12,900"
  expect lines[2] == "US Transportation tax 970"     // 967.5
  expect lines[3] == "XF Facility charge 690"        // 681.165
  expect lines[8] == "GB Air passenger duty 17,350"  // 17,343.9
  expect lines[9] == "YC Customs fee 1,090"          // 1,089.864
  expect lines[10] == "Ticket total 122,500"
  expect lines.last() == "Total in JPY 201,810"
}

test "an exception of 0 in another currency needs no exchange rate" {
  var tables = example_tables()
  tables.charges["GB"].rates[1].price = fixed(0, "GBP")
  tables.exchange_rates = Map()
  breakdown = ticket_tax.price(Tariff(tables), example_booking())
  expect breakdown.tickets[0].flights[2].charges == Map.of_pairs([("YC", 720)])
  expect breakdown.total == 194_692 - 11_458
}
