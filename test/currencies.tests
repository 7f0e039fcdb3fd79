// Currencies, their rounding and their exchange rates.
import json
import ticket_tax { Booking, Charge, Currency, Rate, Tariff }
import server/scenarios
import /src/helpers { ann, example_booking, example_tables, fixed, flight, kit, tables_with }
import /src/main { receipt_of, refusal_of }

test "a receipt in yen has no decimals, and charges that are rounded up to tens" with scenarios {
  receipt = receipt_of(example_tables(), Booking { ..example_booking(), currency: "JPY" })
  lines = receipt.lines().map(line => line.words().list().join(" "))
  expect lines[1] == "ORD to JFK, base fare 12,900"
  expect lines[2] == "US Transportation tax 970"     // 967.5
  expect lines[3] == "XF Facility charge 690"        // 681.165
  expect lines[8] == "GB Air passenger duty 17,350"  // 17,343.9
  expect lines[9] == "YC Customs fee 1,090"          // 1,089.864
  expect lines[10] == "Ticket total 122,500"
  expect lines.last() == "Total in JPY 201,810"
}

test "in dinars, a conversion and a percentage are rounded, and a fare and a fixed price aren't"
    with scenarios {
  tourist = Charge {
    name: "Tourist tax",
    on: :departure,
    rates: [Rate { from: ["JP"], price: fixed(1000, "JPY") }],
  }

  sales = Charge { name: "Sales tax", on: :departure, rates: [Rate { price: :percent(2.5) }] }
  arrival = Charge {
    name: "Arrival fee",
    on: :arrival,
    rates: [Rate { to: ["KW"], price: fixed(2002, "KWD") }],
  }

  var tables = tables_with([("TK", tourist), ("ST", sales), ("KW", arrival)])
  tables.airports["KWI"] = "KW"
  tables.currencies["KWD"] = Currency { decimals: 3, round_to: 5, rounding: :up }
  tables.exchange_rates["JPY"] = Map.of_pairs([("KWD", 0.002031)])
  flights = [flight("NRT", "03-01T10:00:00+09:00", "KWI", "03-01T16:00:00+03:00")]
  booking = Booking { currency: "KWD", flights, passengers: [ann([120_001])] }
  expect receipt_of(tables, booking) == """
    Ann
      NRT to KWI, base fare  120.001
        TK Tourist tax         2.035
        ST Sales tax           3.005
        KW Arrival fee         2.002
      Ticket total           127.043

    Total in KWD             127.043
    """
}

test "an exchange rate isn't inverted, and is needed only if someone pays the charge"
    with scenarios {
  duty = Charge {
    name: "Air passenger duty",
    on: :departure,
    exempt_under_age: 16,
    rates: [Rate { from: ["GB"], price: fixed(9000, "GBP") }],
  }

  var tables = tables_with([("GB", duty)])
  tables.exchange_rates = Map.of_pairs([("USD", Map.of_pairs([("GBP", 0.8)]))])
  flights = [flight("LHR", "03-01T11:00:00Z", "JFK", "03-01T14:00:00-05:00")]
  var booking = Booking { currency: "USD", flights, passengers: [kit([30_750])] }
  expect receipt_of(tables, booking) == """
    Kit
      LHR to JFK, base fare  307.50
      Ticket total           307.50

    Total in USD             307.50
    """

  booking.passengers.push(ann([41_000]))
  expect refusal_of(json.encode(tables), json.encode(booking))
    == "booking: the tables have no exchange rate from GBP to USD"
}

test "an exception of 0 in another currency needs no exchange rate" {
  var tables = example_tables()
  tables.charges["GB"].rates[1].price = fixed(0, "GBP")
  tables.exchange_rates = Map()
  breakdown = ticket_tax.price(Tariff(tables), example_booking())
  expect breakdown.tickets[0].flights[2].charges == Map.of_pairs([("YC", 720)])
  expect breakdown.total == 194_692 - 11_458
}
