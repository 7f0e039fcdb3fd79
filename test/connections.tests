// Connections, stopovers and broken connections, and the charges that go by them.
import ticket_tax { Booking, Charge, Rate, Tables, Tariff }
import server/scenarios
import /src/helpers {
  airports, ann, example_tables, fixed, flight, flights_through, kit, tables_with,
}
import /src/main { json_of, receipt_of }

// A duty and an entry fee that exempt connections, and a transfer fee that only they pay.
fn transfer_tables() -> Tables {
  duty = Charge {
    name: "Air passenger duty",
    on: :departure,
    connections: :exempt,
    exempt_under_age: 16,
    rates: [
      Rate { from: ["GB"], route: :domestic, price: fixed(700, "GBP") },
      Rate { from: ["GB"], price: fixed(9000, "GBP") },
    ],
  }

  transfer = Charge {
    name: "Transfer fee",
    on: :departure,
    connections: :only,
    rates: [Rate { from: ["GB"], price: fixed(1200, "GBP") }],
  }

  entry = Charge {
    name: "Entry fee",
    on: :arrival,
    connections: :exempt,
    max_per_journey: 1,
    rates: [Rate { to: ["GB"], price: fixed(300, "GBP") }],
  }

  tables_with([("GB", duty), ("TF", transfer), ("EN", entry)])
}

test "a stop goes by the real wait when the clocks go forward or back" with scenarios {
  security = Charge {
    name: "Security fee",
    on: :departure,
    connections: :exempt,
    rates: [Rate { price: fixed(560, "USD") }],
  }

  // Chicago's clocks show a wait of four and a half hours in March, and three in November.
  flights = [
    flight("JFK", "03-13T23:30:00-05:00", "ORD", "03-14T01:00:00-06:00"),
    flight("ORD", "03-14T05:30:00-05:00", "LAX", "03-14T08:00:00-07:00"),
    flight("LAX", "11-06T19:00:00-07:00", "ORD", "11-07T01:00:00-05:00"),
    flight("ORD", "11-07T04:00:01-06:00", "JFK", "11-07T07:10:00-05:00"),
  ]
  booking = Booking { currency: "USD", flights, passengers: [ann([10_000; 4])] }
  expect receipt_of(tables_with([("AY", security)]), booking) == """
    Ann
      JFK to ORD, base fare    100.00
        AY Security fee          5.60
      (connection of 3h 30m)
      ORD to LAX, base fare    100.00
      (stopover of 5699h 00m)
      LAX to ORD, base fare    100.00
        AY Security fee          5.60
      (stopover of 4h 01m)
      ORD to JFK, base fare    100.00
        AY Security fee          5.60
      Ticket total             416.80

    Total in USD               416.80
    """
}

test "a day trip pays duty both ways, and is still one journey" with scenarios {
  flights = [
    flight("LHR", "03-01T08:00:00Z", "EDI", "03-01T09:20:00Z"),
    flight("EDI", "03-01T12:50:00Z", "LHR", "03-01T14:10:00Z"),
  ]
  booking = Booking { currency: "GBP", flights, passengers: [ann([6000, 5500]), kit([4500, 4000])] }
  expect receipt_of(transfer_tables(), booking) == """
    Ann
      LHR to EDI, base fare                  60.00
        GB Air passenger duty                 7.00
        EN Entry fee                          3.00
      (connection of 3h 30m, turning back)
      EDI to LHR, base fare                  55.00
        GB Air passenger duty                 7.00
      Ticket total                          132.00

    Kit
      LHR to EDI, base fare                  45.00
        EN Entry fee                          3.00
      (connection of 3h 30m, turning back)
      EDI to LHR, base fare                  40.00
      Ticket total                           88.00

    Total in GBP                            220.00
    """
}

test "flying back to the same country within a day pays duty" with scenarios {
  flights = [
    flight("JFK", "03-01T19:00:00-05:00", "LHR", "03-02T07:00:00Z"),
    flight("LHR", "03-03T06:00:00Z", "ORD", "03-03T08:45:00-06:00"),
  ]
  booking = Booking { currency: "GBP", flights, passengers: [ann([41_000, 48_500])] }
  expect json_of(transfer_tables(), booking)
    == [
      `{"currency":"GBP","decimals":2,`,
      `"stops":[{"kind":"connection","wait_seconds":82800,"broken_by":"turning_back"}],`,
      `"tickets":[{"passenger":"Ann","flights":[`,
      `{"from":"JFK","to":"LHR","fare":41000,"charges":{"EN":300},"total":41300},`,
      `{"from":"LHR","to":"ORD","fare":48500,"charges":{"GB":9000},"total":57500}],`,
      `"total":98800}],"total":98800}`,
    ].join("")
}

test "a change of planes abroad pays the duty, if it leads back to the same country" {
  flights = flights_through(["NCE", "LHR", "CDG"], [1h])
  booking = Booking { currency: "GBP", flights, passengers: [ann([10_000; 2])] }
  breakdown = ticket_tax.price(Tariff(Tables { ..example_tables(), airports }), booking)
  expect breakdown.tickets[0].flights[1].charges.get("GB") == 9000
}

test "leaving from another country pays duty" with scenarios {
  flights = [
    flight("JFK", "03-01T19:00:00-05:00", "CDG", "03-02T08:00:00+01:00"),
    flight("LHR", "03-02T16:00:00Z", "JFK", "03-02T19:00:00-05:00"),
  ]
  booking = Booking { currency: "GBP", flights, passengers: [ann([39_000, 42_000])] }
  expect receipt_of(transfer_tables(), booking) == """
    Ann
      JFK to CDG, base fare                     390.00
      (connection of 9h 00m, changing country)
      LHR to JFK, base fare                     420.00
        GB Air passenger duty                    90.00
      Ticket total                              900.00

    Total in GBP                                900.00
    """
}

test "changing airports, and turning back after a stopover, break nothing" with scenarios {
  flights = [
    flight("JFK", "03-01T19:00:00-05:00", "LHR", "03-02T07:00:00Z"),
    flight("LGW", "03-02T12:00:00Z", "CDG", "03-02T14:10:00+01:00"),
    flight("CDG", "03-03T14:11:00+01:00", "LGW", "03-03T14:20:00Z"),
    flight("LGW", "03-03T16:00:00Z", "EDI", "03-03T17:25:00Z"),
  ]
  booking = Booking { currency: "GBP", flights, passengers: [ann([41_000, 7000, 7500, 5000])] }
  expect json_of(transfer_tables(), booking)
    == [
      `{"currency":"GBP","decimals":2,"stops":[{"kind":"connection","wait_seconds":18000},`,
      `{"kind":"stopover","wait_seconds":86460},{"kind":"connection","wait_seconds":6000}],`,
      `"tickets":[{"passenger":"Ann","flights":[`,
      `{"from":"JFK","to":"LHR","fare":41000,"charges":{},"total":41000},`,
      `{"from":"LGW","to":"CDG","fare":7000,"charges":{"TF":1200},"total":8200},`,
      `{"from":"CDG","to":"LGW","fare":7500,"charges":{},"total":7500},`,
      `{"from":"LGW","to":"EDI","fare":5000,"charges":{"TF":1200,"EN":300},"total":6500}],`,
      `"total":63200}],"total":63200}`,
    ].join("")
}
