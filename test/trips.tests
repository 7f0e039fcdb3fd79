// Rates and limits that go by a trip, and charges that have connection limits of their own.
import ticket_tax { Booking, Charge, ConnectionLimits, Rate, Tables, Tariff }
import server/scenarios
import /src/helpers { ann, example_tables, fixed, flights_through, kit, tables_with }
import /src/main { json_of, receipt_of }

// The example's duty on each flight from Edinburgh to New York, with this wait in London.
fn example_duties(wait: Duration) -> List<Int?> {
  flights = flights_through(["EDI", "LHR", "JFK"], [wait])
  booking = Booking { currency: "GBP", flights, passengers: [ann([10_000; 2])] }
  breakdown = ticket_tax.price(Tariff(example_tables()), booking)
  breakdown.tickets[0].flights.map(flight => flight.charges.get("GB"))
}

test "the example's lower duty is only for a trip that stays in the country" {
  expect example_duties(2h) == [9000, none]
  expect example_duties(25h) == [700, 9000]
}

const banded_duty = Charge {
  name: "Air passenger duty",
  on: :departure,
  connections: :exempt,
  exempt_under_age: 16,
  rates: [
    Rate { from: ["GB"], trip_route: :domestic, price: fixed(700, "GBP") },
    Rate { from: ["GB"], trip_to: ["GB", "FR", "AMS"], price: fixed(1300, "GBP") },
    Rate { from: ["GB"], price: fixed(9000, "GBP") },
  ],
}

test "a duty goes by where each trip is really going" with scenarios {
  tables = tables_with([("GB", banded_duty)])
  passengers = [ann([10_000; 4]), kit([10_000; 4])]
  flights = flights_through(["EDI", "LHR", "JFK", "LHR", "EDI"], [2h, 150h, 50h])
  booking = Booking { currency: "GBP", flights, passengers }
  expect receipt_of(tables, booking) == """
    Ann
      EDI to LHR, base fare    100.00
        GB Air passenger duty   90.00
      (connection of 2h 00m)
      LHR to JFK, base fare    100.00
      (stopover of 150h 00m)
      JFK to LHR, base fare    100.00
      (stopover of 50h 00m)
      LHR to EDI, base fare    100.00
        GB Air passenger duty    7.00
      Ticket total             497.00

    Kit
      EDI to LHR, base fare    100.00
      (connection of 2h 00m)
      LHR to JFK, base fare    100.00
      (stopover of 150h 00m)
      JFK to LHR, base fare    100.00
      (stopover of 50h 00m)
      LHR to EDI, base fare    100.00
      Ticket total             400.00

    Total in GBP               897.00
    """
}

test "a trip through other countries is international, though it ends at home" with scenarios {
  tables = tables_with([("GB", banded_duty)])
  flights = flights_through(["LHR", "CDG", "AMS", "LHR"], [90m, 90m])
  booking = Booking { currency: "USD", flights, passengers: [ann([10_000; 3])] }
  expect json_of(tables, booking)
    == [
      `{"currency":"USD","decimals":2,"stops":[`,
      `{"kind":"connection","wait_seconds":5400},{"kind":"connection","wait_seconds":5400}],`,
      `"tickets":[{"passenger":"Ann","flights":[`,
      `{"from":"LHR","to":"CDG","fare":10000,"charges":{"GB":1625},"total":11625},`,
      `{"from":"CDG","to":"AMS","fare":10000,"charges":{},"total":10000},`,
      `{"from":"AMS","to":"LHR","fare":10000,"charges":{},"total":10000}],`,
      `"total":31625}],"total":31625}`,
    ].join("")
}

test "a flight that the trip's limit spares uses up none of the journey's" with scenarios {
  facility = Charge {
    name: "Facility charge",
    on: :departure,
    max_per_trip: 2,
    max_per_journey: 3,
    rates: [Rate { from: ["US"], price: fixed(450, "USD") }],
  }

  tables = tables_with([("XF", facility)])
  flights = flights_through(["JFK", "ORD", "DEN", "LAX", "DEN", "JFK"], [1h, 1h, 3h, 1h])
  booking = Booking { currency: "USD", flights, passengers: [ann([10_000; 5])] }
  expect receipt_of(tables, booking) == """
    Ann
      JFK to ORD, base fare                 100.00
        XF Facility charge                    4.50
      (connection of 1h 00m)
      ORD to DEN, base fare                 100.00
        XF Facility charge                    4.50
      (connection of 1h 00m)
      DEN to LAX, base fare                 100.00
      (connection of 3h 00m, turning back)
      LAX to DEN, base fare                 100.00
        XF Facility charge                    4.50
      (connection of 1h 00m)
      DEN to JFK, base fare                 100.00
      Ticket total                          513.50

    Total in USD                            513.50
    """
}

test "shorter connection limits end one charge's trip, and not another's" with scenarios {
  tax = Charge {
    name: "Transportation tax",
    on: :departure,
    connection_limits: ConnectionLimits { domestic_minutes: 240, international_minutes: 360 },
    rates: [Rate { trip_from: ["US"], trip_route: :domestic, price: :percent(7.5) }],
  }

  security = Charge {
    name: "Security fee",
    on: :departure,
    max_per_trip: 1,
    rates: [
      Rate { from: ["LAX"], price: fixed(0, "USD") },
      Rate { from: ["US"], price: fixed(560, "USD") },
    ],
  }

  tables = tables_with([("US", tax), ("AY", security)])
  flights = flights_through(["LAX", "ORD", "JFK", "LHR"], [1h, 361m])
  booking = Booking { currency: "USD", flights, passengers: [ann([12_900; 3])] }
  expect receipt_of(tables, booking) == """
    Ann
      LAX to ORD, base fare    129.00
        US Transportation tax    9.68
      (connection of 1h 00m)
      ORD to JFK, base fare    129.00
        US Transportation tax    9.68
        AY Security fee          5.60
      (connection of 6h 01m)
      JFK to LHR, base fare    129.00
      Ticket total             411.96

    Total in USD               411.96
    """
}

// The duty allows a day to connect, and the transfer fee only the tables' 12 hours.
fn tables_with_longer_limits() -> Tables {
  duty = Charge {
    ..banded_duty,
    connection_limits: ConnectionLimits { domestic_minutes: 360, international_minutes: 1440 },
  }

  transfer = Charge {
    name: "Transfer fee",
    on: :departure,
    connections: :only,
    rates: [Rate { from: ["LHR"], price: fixed(2000, "GBP") }],
  }

  Tables {
    ..tables_with([("GB", duty), ("UB", transfer)]),
    connection_limits: ConnectionLimits { domestic_minutes: 240, international_minutes: 720 },
  }
}

test "a charge with longer limits sees a connection where the JSON has a stopover" with scenarios {
  flights = flights_through(["EDI", "LHR", "JFK"], [24h])
  booking = Booking { currency: "GBP", flights, passengers: [ann([10_000; 2])] }
  expect json_of(tables_with_longer_limits(), booking)
    == [
      `{"currency":"GBP","decimals":2,"stops":[{"kind":"stopover","wait_seconds":86400}],`,
      `"tickets":[{"passenger":"Ann","flights":[`,
      `{"from":"EDI","to":"LHR","fare":10000,"charges":{"GB":9000},"total":19000},`,
      `{"from":"LHR","to":"JFK","fare":10000,"charges":{},"total":10000}],`,
      `"total":29000}],"total":29000}`,
    ].join("")
}

test "turning back breaks a charge's own connection, at what's shown as a stopover" with scenarios {
  flights = flights_through(["JFK", "LHR", "ORD"], [20h])
  booking = Booking { currency: "GBP", flights, passengers: [ann([10_000; 2])] }
  expect receipt_of(tables_with_longer_limits(), booking) == """
    Ann
      JFK to LHR, base fare    100.00
      (stopover of 20h 00m)
      LHR to ORD, base fare    100.00
        GB Air passenger duty   90.00
      Ticket total             290.00

    Total in GBP               290.00
    """
}
