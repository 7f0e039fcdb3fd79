import ./charges { Charge, Rate }
import ./helpers { fixed, flight, tables_with }
import ./tickets { FlightPrice }

// A connection in London, a stopover in New York, and a flight home.
fn journey() -> List<Flight> {
  [
    flight("EDI", "03-01T07:00:00Z", "LHR", "03-01T08:30:00Z"),
    flight("LHR", "03-01T11:00:00Z", "JFK", "03-01T14:00:00-05:00"),
    flight("JFK", "03-05T19:00:00-05:00", "EDI", "03-06T06:45:00Z"),
  ]
}

fn adult() -> Passenger { Passenger { name: "Ann", fares: [5000, 30_000, 25_010] } }

fn priced(charges: [(Text, Charge)], passengers: [Passenger]) -> Breakdown {
  price(Tariff(tables_with(charges)), Booking { currency: "USD", flights: journey(), passengers })
}

fn fee_of(cents: Amount) -> Charge {
  Charge { name: "Fee", on: :departure, rates: [Rate { price: fixed(cents, "USD") }] }
}

// What the passenger pays of one charge, on each flight.
fn paid(charge: Charge, passenger: Passenger) -> List<Amount?> {
  priced([("XX", charge)], [passenger]).tickets[0].flights.map(leg => leg.charges.get("XX"))
}

test "a breakdown has departure, arrival and percentage charges for each flight" {
  duty = Charge {
    name: "Duty",
    on: :departure,
    connections: :exempt,
    rates: [Rate { from: ["GB"], price: fixed(1300, "GBP") }],
  }

  customs = Charge {
    name: "Customs",
    on: :arrival,
    rates: [Rate { to: ["US"], price: fixed(700, "USD") }],
  }

  sales = Charge { name: "Sales tax", on: :departure, rates: [Rate { price: :percent(7.5) }] }
  breakdown = priced([("GB", duty), ("YC", customs), ("ST", sales)], [adult()])

  expect breakdown.stops
    == [Stop { kind: :connection, wait: 150m }, Stop { kind: :stopover, wait: 101h }]
  expect breakdown.tickets[0].flights[0] == FlightPrice {
    from: "EDI",
    to: "LHR",
    fare: 5000,
    charges: Map.of_pairs([("GB", 1625), ("ST", 375)]),
    total: 7000,
  }

  expect breakdown.tickets[0].flights[1].charges == Map.of_pairs([("YC", 700), ("ST", 2250)])
  expect breakdown.tickets[0].flights[2].charges == Map.of_pairs([("ST", 1876)])
  expect breakdown.tickets[0].total == 66_836
}

test "each passenger has their own fares, and the booking's total covers them all" {
  breakdown = priced([("XX", fee_of(100))], [adult(), Passenger { ..adult(), fares: [0, 1, 2] }])
  expect breakdown.tickets.map(ticket => ticket.total) == [60_310, 303]
  expect breakdown.total == 60_613
}

test "a charge that comes to nothing isn't listed" {
  expect paid(fee_of(0), adult()) == [none, none, none]
}

test "a booking needs passengers, and a fare for each flight" {
  expect priced([], []) fails BookingError.no_passengers
  expect priced(
    [],
    [adult(), Passenger { ..adult(), fares: [1, 2] }],
  ) fails BookingError.wrong_fare_count(2)
}

test "a total that's too large is refused, for a flight, a ticket or the booking" {
  richest = Passenger { ..adult(), fares: [Int.max_value(), 0, 0] }
  expect priced([], [richest]).total == Int.max_value()
  expect priced([("XX", fee_of(1))], [richest]) fails tariff.CostError.too_large
  expect priced(
    [],
    [Passenger { ..richest, fares: [Int.max_value(), 0, 1] }],
  ) fails tariff.CostError.too_large
  expect priced([], [richest, adult()]) fails tariff.CostError.too_large
}
