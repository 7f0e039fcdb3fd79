// Exemptions by category and by age, and the tables' list of categories.
import json
import ticket_tax { Booking, Charge, Flight, Passenger, Rate, Tables }
import server/scenarios
import /src/helpers { ann, day, fixed, flight, local, tables_with }
import /src/main { json_of, receipt_of, refusal_of }

// Tables with this list of categories, and a duty that exempts crew.
fn duty_tables(categories: List<Text>?) -> Tables {
  duty = Charge {
    name: "Air passenger duty",
    on: :departure,
    exempt_categories: ["crew"],
    rates: [Rate { from: ["GB"], price: fixed(9000, "GBP") }],
  }

  Tables { ..tables_with([("GB", duty)]), categories }
}

fn london_to_new_york(passengers: [Passenger]) -> Booking {
  flights = [flight("LHR", "03-03T09:00:00Z", "JFK", "03-03T12:00:00-05:00")]
  Booking { currency: "GBP", flights, passengers }
}

fn adult(name: Str, categories: [Text]) -> Passenger {
  Passenger { ..ann([42_000]), name, categories }
}

test "tables that exempt an unlisted category get a message and no price" with scenarios {
  tables = duty_tables(categories: [])
  expect refusal_of(json.encode(tables))
    == `tables: the charge GB exempts "crew", which isn't a listed category`
}

test "listed categories get a price, whether or not a charge names them" with scenarios {
  tables = duty_tables(categories: ["crew", "student", "crew"])
  booking = london_to_new_york([adult("Ann", ["crew"]), adult("Bo", ["student"])])
  expect receipt_of(tables, booking) == """
    Ann
      LHR to JFK, base fare    420.00
      Ticket total             420.00

    Bo
      LHR to JFK, base fare    420.00
        GB Air passenger duty   90.00
      Ticket total             510.00

    Total in GBP               930.00
    """
}

test "a passenger in an unlisted category gets a message and no price" with scenarios {
  tables = duty_tables(categories: ["crew", "student", "crew"])
  booking = london_to_new_york([adult("Ann", ["crew"]), adult("Bo", ["student", "Crew"])])
  expect refusal_of(json.encode(tables), json.encode(booking))
    == `booking: passenger 2 is marked "Crew", which isn't a listed category`
  expect refusal_of(booking: json.encode(london_to_new_york([adult("Ann", ["crew "])])))
    == `booking: passenger 1 is marked "crew ", which isn't a listed category`
}

test "tables with no list of categories ignore one that no charge names" with scenarios {
  tables = duty_tables(categories: none)
  booking = london_to_new_york([adult("Bo", ["Crew"])])
  expect receipt_of(tables, booking) == """
    Bo
      LHR to JFK, base fare    420.00
        GB Air passenger duty   90.00
      Ticket total             510.00

    Total in GBP               510.00
    """
}

test "a child born on February 29 is still exempt late on the local February 28" with scenarios {
  facility = Charge {
    name: "Facility charge",
    on: :departure,
    exempt_under_age: 2,
    rates: [Rate { price: fixed(450, "USD") }],
  }

  departs = local("02-28T22:00:00-08:00", year: 2030)
  arrives = local("03-01T06:20:00-05:00", year: 2030)
  flights = [Flight { from: "LAX", to: "JFK", departs, arrives }]
  passengers = [
    Passenger { name: "Kit", born: day("2028-02-29"), fares: [5000] },
    Passenger { name: "Bo", born: day("2028-02-28"), fares: [5000] },
  ]
  booking = Booking { currency: "USD", flights, passengers }
  expect json_of(tables_with([("XF", facility)]), booking)
    == [
      `{"currency":"USD","decimals":2,"stops":[],"tickets":[{"passenger":"Kit","flights":[`,
      `{"from":"LAX","to":"JFK","fare":5000,"charges":{},"total":5000}],`,
      `"total":5000},{"passenger":"Bo","flights":[`,
      `{"from":"LAX","to":"JFK","fare":5000,"charges":{"XF":450},"total":5450}],`,
      `"total":5450}],"total":10450}`,
    ].join("")
}
