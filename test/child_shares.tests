// The share of a charge that a child pays.
import ticket_tax { Booking, Charge, ChildShare, Passenger, Rate }
import server/scenarios
import /src/helpers { ann, day, fixed, flights_through, half_under_12, kit, tables_with }
import /src/main { json_of, receipt_of }

test "an adult pays in full, a child half and an infant nothing" with scenarios {
  facility = Charge {
    name: "Facility charge",
    on: :departure,
    exempt_under_age: 2,
    child_share: half_under_12,
    rates: [Rate { from: ["NRT"], price: fixed(2460, "JPY") }],
  }

  tourist = Charge {
    name: "Tourist tax",
    on: :departure,
    rates: [Rate { from: ["JP"], price: fixed(1000, "JPY") }],
  }

  var tables = tables_with([("SW", facility), ("TK", tourist)])
  tables.currencies["JPY"].rounding = :down
  flights = flights_through(["NRT", "LAX"], [])
  passengers = [
    ann([80_000]),
    kit([80_000]),
    Passenger { name: "Bo", born: day("2026-01-10"), fares: [80_000] },
  ]
  booking = Booking { currency: "JPY", flights, passengers }
  expect receipt_of(tables, booking) == """
    Ann
      NRT to LAX, base fare   80,000
        SW Facility charge     2,460
        TK Tourist tax         1,000
      Ticket total            83,460

    Kit
      NRT to LAX, base fare   80,000
        SW Facility charge     1,230
        TK Tourist tax         1,000
      Ticket total            82,230

    Bo
      NRT to LAX, base fare   80,000
        TK Tourist tax         1,000
      Ticket total            81,000

    Total in JPY             246,690
    """
}

test "a birthday during the journey doesn't end a child's share" with scenarios {
  facility = Charge {
    name: "Facility charge",
    on: :departure,
    child_share: half_under_12,
    rates: [Rate { price: fixed(455, "USD") }],
  }

  tables = tables_with([("XF", facility)])
  flights = flights_through(["JFK", "ORD", "JFK"], [150h])
  passengers = [
    Passenger { name: "Lee", born: day("2015-03-01"), fares: [10_000, 10_000] },
    Passenger { name: "Max", born: day("2015-03-02"), fares: [10_000, 10_000] },
  ]
  booking = Booking { currency: "USD", flights, passengers }
  expect receipt_of(tables, booking) == """
    Lee
      JFK to ORD, base fare   100.00
        XF Facility charge      4.55
      (stopover of 150h 00m)
      ORD to JFK, base fare   100.00
        XF Facility charge      4.55
      Ticket total            209.10

    Max
      JFK to ORD, base fare   100.00
        XF Facility charge      2.28
      (stopover of 150h 00m)
      ORD to JFK, base fare   100.00
        XF Facility charge      2.28
      Ticket total            204.56

    Total in USD              413.66
    """
}

test "a converted charge and a percentage each have a share and an age of their own"
    with scenarios {
  service = Charge {
    name: "Service charge",
    on: :departure,
    child_share: ChildShare { under_age: 16, percent: 25 },
    rates: [Rate { price: fixed(2400, "GBP") }],
  }

  sales = Charge {
    name: "Sales tax",
    on: :departure,
    child_share: ChildShare { under_age: 12, percent: 75 },
    rates: [Rate { price: :percent(7.5) }],
  }

  tables = tables_with([("UB", service), ("VT", sales)])
  flights = flights_through(["LHR", "JFK"], [])
  passengers = [
    ann([40_000]),
    kit([32_000]),
    Passenger { name: "Sam", born: day("2013-06-01"), fares: [40_000] },
  ]
  booking = Booking { currency: "USD", flights, passengers }
  expect json_of(tables, booking)
    == [
      `{"currency":"USD","decimals":2,"stops":[],"tickets":[{"passenger":"Ann","flights":[`,
      `{"from":"LHR","to":"JFK","fare":40000,"charges":{"UB":3000,"VT":3000},"total":46000}],`,
      `"total":46000},{"passenger":"Kit","flights":[`,
      `{"from":"LHR","to":"JFK","fare":32000,"charges":{"UB":750,"VT":1800},"total":34550}],`,
      `"total":34550},{"passenger":"Sam","flights":[`,
      `{"from":"LHR","to":"JFK","fare":40000,"charges":{"UB":750,"VT":3000},"total":43750}],`,
      `"total":43750}],"total":124300}`,
    ].join("")
}

test "a share counts as a whole payment, and an exempt category pays none" with scenarios {
  facility = Charge {
    name: "Facility charge",
    on: :departure,
    max_per_trip: 1,
    max_per_journey: 2,
    exempt_categories: ["escorted"],
    child_share: half_under_12,
    rates: [Rate { price: fixed(450, "USD") }],
  }

  tables = tables_with([("XF", facility)])
  flights = flights_through(["JFK", "ORD", "LAX", "ORD", "JFK"], [90m, 150h, 150h])
  passengers = [
    kit([10_000; 4]),
    Passenger { name: "Jo", born: day("2019-04-02"), categories: ["escorted"], fares: [10_000; 4] },
  ]
  booking = Booking { currency: "USD", flights, passengers }
  expect receipt_of(tables, booking) == """
    Kit
      JFK to ORD, base fare   100.00
        XF Facility charge      2.25
      (connection of 1h 30m)
      ORD to LAX, base fare   100.00
      (stopover of 150h 00m)
      LAX to ORD, base fare   100.00
        XF Facility charge      2.25
      (stopover of 150h 00m)
      ORD to JFK, base fare   100.00
      Ticket total            404.50

    Jo
      JFK to ORD, base fare   100.00
      (connection of 1h 30m)
      ORD to LAX, base fare   100.00
      (stopover of 150h 00m)
      LAX to ORD, base fare   100.00
      (stopover of 150h 00m)
      ORD to JFK, base fare   100.00
      Ticket total            400.00

    Total in USD              804.50
    """
}

test "a share that comes to nothing leaves the limit for a later flight" with scenarios {
  security = Charge {
    name: "Security fee",
    on: :departure,
    max_per_journey: 1,
    child_share: half_under_12,
    rates: [Rate { from: ["NRT"], price: fixed(10, "JPY") }, Rate { price: fixed(30, "JPY") }],
  }

  var tables = tables_with([("HJ", security)])
  tables.currencies["JPY"].rounding = :down  // Its step is 10, so half of 10 yen is nothing.
  flights = flights_through(["NRT", "LAX", "JFK"], [2h])
  passengers = [ann([10_000; 2]), kit([10_000; 2])]
  booking = Booking { currency: "JPY", flights, passengers }
  expect receipt_of(tables, booking) == """
    Ann
      NRT to LAX, base fare   10,000
        HJ Security fee           10
      (connection of 2h 00m)
      LAX to JFK, base fare   10,000
      Ticket total            20,010

    Kit
      NRT to LAX, base fare   10,000
      (connection of 2h 00m)
      LAX to JFK, base fare   10,000
        HJ Security fee           10
      Ticket total            20,010

    Total in JPY              40,020
    """
}
