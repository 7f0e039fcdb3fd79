import ./helpers { airports, flights_through }
import ./places { AirportCode }

// The usual limits are 4 hours and 24.
fn first_trip(
  route: [AirportCode],
  waits: [Duration],
  limits: ConnectionLimits = helpers.limits,
) -> Trip {
  legs = itinerary.legs_of(flights_through(route, waits), airports)
  trip_at(legs, 0, limits)
}

test "a lone flight is a trip" {
  expect first_trip(["EDI", "LHR"], []) == Trip { first: 0, last: 0, is_domestic: true }
  expect first_trip(["LHR", "JFK"], []) == Trip { first: 0, last: 0, is_domestic: false }
}

test "a trip runs until a stopover, a broken connection or the journey's end" {
  expect first_trip(["EDI", "LHR", "JFK", "ORD"], [4h, 24h]).last == 2
  expect first_trip(["EDI", "LHR", "JFK", "ORD"], [4h, 24h + 1s]).last == 1
  expect first_trip(["EDI", "LHR", "JFK", "ORD"], [24h + 1s, 0s]).last == 0
  expect first_trip(["EDI", "LHR", "JFK", "LGW"], [1h, 1h]).last == 1
}

test "a trip is domestic only if all of its own airports are in one country" {
  expect first_trip(["LAX", "ORD", "JFK", "LHR"], [1h, 25h]).is_domestic
  expect not first_trip(["LAX", "ORD", "JFK", "LHR"], [1h, 1h]).is_domestic
  expect first_trip(["LHR", "JFK", "NRT", "LHR"], [1h, 1h])
    == Trip { first: 0, last: 2, is_domestic: false }
}

test "other limits may be shorter or longer than the tables'" {
  other = ConnectionLimits { domestic_minutes: 360, international_minutes: 60 }
  expect first_trip(["LAX", "ORD", "JFK"], [6h], other).last == 1
  expect first_trip(["LAX", "ORD", "JFK"], [6h + 1s], other).last == 0
  expect first_trip(["LAX", "ORD", "LHR"], [1h], other).last == 1
  expect first_trip(["LAX", "ORD", "LHR"], [1h + 1s], other).last == 0
}

test "turning back or changing country ends a trip, however long the limits are" {
  endless = ConnectionLimits {
    domestic_minutes: Int.max_value(),
    international_minutes: Int.max_value(),
  }

  expect first_trip(["JFK", "LHR", "NRT"], [100h], endless).last == 1
  expect first_trip(["JFK", "LHR", "ORD"], [100h], endless).last == 0

  var flights = flights_through(["JFK", "LHR", "EDI"], [100h])
  flights[1].from = "NRT"
  expect trip_at(itinerary.legs_of(flights, airports), 0, endless).last == 0
}
