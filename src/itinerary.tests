import ./helpers { airports, flight, limits }

// The stop between a flight from `origin` to Chicago and one from there to Los Angeles.
fn chicago_stop(origin: AirportCode, arrives: Str, departs: Str) -> Stop? {
  flights = [
    flight(origin, "01-01T00:00:00Z", "ORD", arrives),
    flight("ORD", departs, "LAX", "12-31T00:00:00Z"),
  ]
  legs_of(flights, airports, limits)[0].stop_after
}

test "a wait of exactly the limit is a connection, and a second more is a stopover" {
  expect chicago_stop("JFK", "03-01T10:00:00Z", "03-01T14:00:00Z")?.kind == :connection
  expect chicago_stop("JFK", "03-01T10:00:00Z", "03-01T14:00:01Z")?.kind == :stopover
  expect chicago_stop("LHR", "03-01T10:00:00Z", "03-02T10:00:00Z")?.kind == :connection
  expect chicago_stop("LHR", "03-01T10:00:00Z", "03-02T10:00:01Z")?.kind == :stopover
}

test "a clock change doesn't lengthen or shorten a stop" {
  // The clocks go forward, and show four and a half hours.
  expect chicago_stop("JFK", "03-14T01:00:00-06:00", "03-14T05:30:00-05:00")
    == Stop { kind: :connection, wait: 210m }

  // They go back, and show three and a half.
  expect chicago_stop("JFK", "11-07T00:30:00-05:00", "11-07T04:00:00-06:00")
    == Stop { kind: :stopover, wait: 270m }

  // They show the second flight leaving before the first lands.
  expect chicago_stop("JFK", "11-07T01:45:00-05:00", "11-07T01:30:00-06:00")
    == Stop { kind: :connection, wait: 45m }
}

test "a flight over the date line may land before it leaves, by the clocks" {
  tokyo_to_la = flight("NRT", "03-02T00:30:00+09:00", "LAX", "03-01T17:30:00-08:00")
  expect legs_of([tokyo_to_la], airports, limits) == [
    Leg {
      from: Place { airport: "NRT", country: "JP" },
      to: Place { airport: "LAX", country: "US" },
      stop_before: none,
      stop_after: none,
    },
  ]
}

test "a change of airports is classified by its time too" {
  flights = [
    flight("EDI", "03-01T07:00:00Z", "LGW", "03-01T08:30:00Z"),
    flight("LHR", "03-01T14:30:00Z", "JFK", "03-01T17:30:00-05:00"),
  ]
  expect legs_of(flights, airports, limits)[1].stop_before == Stop { kind: :connection, wait: 6h }
}

test "an itinerary that can't be flown is refused" {
  out = flight("LHR", "03-01T09:00:00Z", "JFK", "03-01T12:00:00-05:00")
  overlapping = flight("JFK", "03-01T16:59:00Z", "ORD", "03-01T19:00:00Z")
  instant = flight("JFK", "03-01T13:00:00-05:00", "ORD", "03-01T12:00:00-06:00")
  expect legs_of([], airports, limits) fails :no_flights
  expect legs_of([out, overlapping], airports, limits) fails :departs_too_early(2)
  expect legs_of([out, instant], airports, limits) fails :arrives_too_early(2)
  expect legs_of([Flight { ..out, to: "SFO" }], airports, limits) fails :unknown_airport("SFO")
}
