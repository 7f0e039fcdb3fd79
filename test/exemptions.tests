// Exemptions by category and by age, and the tables' list of categories.
import json
import ticket_tax { Booking, Charge, Passenger, Rate, Tables }
import server/scenarios
import /src/helpers { ann, fixed, flight, tables_with }
import /src/main { receipt_of, refusal_of }

// Tables with this list of categories, and a duty that exempts crew.
fn duty_tables(categories: List<Text>?) -> Tables {
  duty = Charge {
    name: "Air passenger duty",
    on: :departure,
    exempt_categories: ["crew"],
    rates: [Rate { from: ["GB"], price: fixed(9000, "GBP") }],
  }

  Tables { ..tables_with([("GB", duty)]), categories }
}

fn london_to_new_york(passengers: [Passenger]) -> Booking {
  flights = [flight("LHR", "03-03T09:00:00Z", "JFK", "03-03T12:00:00-05:00")]
  Booking { currency: "GBP", flights, passengers }
}

fn adult(name: Str, categories: [Text]) -> Passenger {
  Passenger { ..ann([42_000]), name, categories }
}

test "tables that exempt an unlisted category get a message and no price" with scenarios {
  tables = duty_tables(categories: [])
  expect refusal_of(json.encode(tables))
    == `tables: the charge GB exempts "crew", which isn't a listed category`
}

test "listed categories get a price, whether or not a charge names them" with scenarios {
  tables = duty_tables(categories: ["crew", "student", "crew"])
  booking = london_to_new_york([adult("Ann", ["crew"]), adult("Bo", ["student"])])
  expect receipt_of(tables, booking) == """
    Ann
      LHR to JFK, base fare    420.00
      Ticket total             420.00

    Bo
      LHR to JFK, base fare    420.00
        GB Air passenger duty   90.00
      Ticket total             510.00

    Total in GBP               930.00
    """
}

test "a passenger in an unlisted category gets a message and no price" with scenarios {
  tables = duty_tables(categories: ["crew", "student", "crew"])
  booking = london_to_new_york([adult("Ann", ["crew"]), adult("Bo", ["student", "Crew"])])
  expect refusal_of(json.encode(tables), json.encode(booking))
    == `booking: passenger 2 is marked "Crew", which isn't a listed category`
  expect refusal_of(booking: json.encode(london_to_new_york([adult("Ann", ["crew "])])))
    == `booking: passenger 1 is marked "crew ", which isn't a listed category`
}

test "tables with no list of categories ignore one that no charge names" with scenarios {
  tables = duty_tables(categories: none)
  booking = london_to_new_york([adult("Bo", ["Crew"])])
  expect receipt_of(tables, booking) == """
    Bo
      LHR to JFK, base fare    420.00
        GB Air passenger duty   90.00
      Ticket total             510.00

    Total in GBP               510.00
    """
}
