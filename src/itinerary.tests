import ./helpers { airports, flight, limits, local }

fn first_stop(flights: [Flight]) -> Stop { stops_of(legs_of(flights, airports), limits)[0] }

fn shifted(text: Str, by_time: Duration) -> LocalTime {
  LocalTime { instant: local(text).instant + by_time, offset: 0 }
}

// The stop between a flight from `origin` to Chicago and one from there to Los Angeles.
fn chicago_stop(origin: AirportCode, arrives: Str, departs: Str) -> Stop {
  flights = [
    Flight { from: origin, to: "ORD", departs: shifted(arrives, -2h), arrives: local(arrives) },
    Flight { from: "ORD", to: "LAX", departs: local(departs), arrives: shifted(departs, 2h) },
  ]
  first_stop(flights)
}

test "a wait of exactly the limit is a connection, and a second more is a stopover" {
  expect chicago_stop("JFK", "03-01T10:00:00Z", "03-01T14:00:00Z").kind == :connection
  expect chicago_stop("JFK", "03-01T10:00:00Z", "03-01T14:00:01Z").kind == :stopover
  expect chicago_stop("LHR", "03-01T10:00:00Z", "03-02T10:00:00Z").kind == :connection
  expect chicago_stop("LHR", "03-01T10:00:00Z", "03-02T10:00:01Z").kind == :stopover
}

test "a clock change doesn't lengthen or shorten a stop" {
  // The clocks go forward, and show four and a half hours.
  expect chicago_stop("JFK", "03-14T01:00:00-06:00", "03-14T05:30:00-05:00")
    == Stop { kind: :connection, wait: 210m }

  // They go back, and show three and a half.
  expect chicago_stop("JFK", "11-07T00:30:00-05:00", "11-07T04:00:00-06:00")
    == Stop { kind: :stopover, wait: 270m }

  // They show the second flight leaving before the first lands.
  expect chicago_stop("JFK", "11-07T01:45:00-05:00", "11-07T01:30:00-06:00")
    == Stop { kind: :connection, wait: 45m }
}

test "a flight over the date line may land before it leaves, by the clocks" {
  tokyo_to_la = flight("NRT", "03-02T00:30:00+09:00", "LAX", "03-01T17:30:00-08:00")
  expect legs_of([tokyo_to_la], airports) == [
    Leg {
      from: Place { airport: "NRT", country: "JP" },
      to: Place { airport: "LAX", country: "US" },
      is_domestic: false,
      layover_before: none,
    },
  ]
}

test "a change of airports is classified by its time too" {
  flights = [
    flight("EDI", "03-01T07:00:00Z", "LGW", "03-01T08:30:00Z"),
    flight("LHR", "03-01T14:30:00Z", "JFK", "03-01T17:30:00-05:00"),
  ]
  expect first_stop(flights) == Stop { kind: :connection, wait: 6h }
}

type AirportPair = (AirportCode, AirportCode)

// The stop between a flight that lands at 10:00 UTC on March 1, and one that leaves at `departs`.
fn stop_of(inbound: AirportPair, outbound: AirportPair, departs: Str = "03-01T12:00:00Z") -> Stop {
  flights = [
    flight(inbound.0, "03-01T00:00:00Z", inbound.1, "03-01T10:00:00Z"),
    Flight {
      from: outbound.0,
      to: outbound.1,
      departs: local(departs),
      arrives: shifted(departs, 2h),
    },
  ]
  first_stop(flights)
}

test "flying back to the same airport is turning back" {
  expect stop_of(("LHR", "EDI"), ("EDI", "LHR")).broken_by == :turning_back
  expect stop_of(("JFK", "LHR"), ("LHR", "JFK")).broken_by == :turning_back
  expect stop_of(("EDI", "LHR"), ("LGW", "EDI")).broken_by == :turning_back
}

test "flying back to the same country is turning back only after an international flight" {
  expect stop_of(("JFK", "LHR"), ("LHR", "ORD")).broken_by == :turning_back
  expect stop_of(("LHR", "EDI"), ("EDI", "LGW")).broken_by is none
}

test "leaving from another country breaks a connection, and comes before turning back" {
  expect stop_of(("ORD", "JFK"), ("LHR", "EDI")).broken_by == :changing_country
  expect stop_of(("JFK", "NRT"), ("LHR", "JFK")).broken_by == :changing_country
}

test "flying onward breaks nothing, even from a distant airport in the same country" {
  expect stop_of(("JFK", "LHR"), ("LHR", "EDI")).broken_by is none
  expect stop_of(("LHR", "JFK"), ("LAX", "NRT")).broken_by is none
}

test "a broken connection has the same limits as any other, and a stopover is never marked" {
  expect stop_of(("LHR", "EDI"), ("EDI", "LHR"), "03-01T14:00:00Z")
    == Stop { kind: :connection, wait: 4h, broken_by: :turning_back }
  expect stop_of(("LHR", "EDI"), ("EDI", "LHR"), "03-01T14:00:01Z")
    == Stop { kind: :stopover, wait: 4h + 1s }
  expect stop_of(("ORD", "JFK"), ("LHR", "EDI"), "03-02T10:00:00Z")
    == Stop { kind: :connection, wait: 24h, broken_by: :changing_country }
  expect stop_of(("ORD", "JFK"), ("LHR", "EDI"), "03-02T10:00:01Z")
    == Stop { kind: :stopover, wait: 24h + 1s }
}

test "a stop's JSON says why it's broken, and only if it is" {
  expect json.encode(stop_of(("LHR", "EDI"), ("EDI", "LHR")))
    == `{"kind":"connection","wait_seconds":7200,"broken_by":"turning_back"}`
  expect json.encode(stop_of(("ORD", "JFK"), ("LHR", "EDI")))
    == `{"kind":"connection","wait_seconds":7200,"broken_by":"changing_country"}`
  expect json.encode(stop_of(("JFK", "LHR"), ("LHR", "EDI")))
    == `{"kind":"connection","wait_seconds":7200}`
}

test "an itinerary that can't be flown is refused" {
  out = flight("LHR", "03-01T09:00:00Z", "JFK", "03-01T12:00:00-05:00")
  overlapping = flight("JFK", "03-01T16:59:00Z", "ORD", "03-01T19:00:00Z")
  instant = flight("JFK", "03-01T13:00:00-05:00", "ORD", "03-01T12:00:00-06:00")
  expect legs_of([], airports) fails :no_flights
  expect legs_of([out, overlapping], airports) fails :departs_too_early(2)
  expect legs_of([out, instant], airports) fails :arrives_too_early(2)
  expect legs_of([Flight { ..out, to: "SFO" }], airports) fails :unknown_airport("SFO")
}

test "a flight may take 48 hours and not a microsecond more, whatever the clocks show" {
  eastward = flight("JFK", "03-01T19:00:00-05:00", "LHR", "03-04T00:00:00Z")
  westward = flight("LHR", "12-01T11:00:00Z", "JFK", "12-03T06:00:00.000001-05:00")
  expect legs_of([eastward], airports).size == 1
  expect legs_of([eastward, westward], airports) fails :takes_too_long(2)
}

test "a wait between flights has no limit" {
  expect stop_of(("JFK", "LHR"), ("LHR", "JFK"), "12-31T10:00:00Z")
    == Stop { kind: :stopover, wait: 24h * 305 }
}
