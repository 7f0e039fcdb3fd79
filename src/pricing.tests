import ./charges { Charge, ChildShare, Rate }
import ./helpers { ann, day, fixed, flight, half_under_12, tables_with }
import ./itinerary { ConnectionLimits }

// A connection in London, a stopover in New York, and a flight home.
fn journey() -> List<Flight> {
  [
    flight("EDI", "03-01T07:00:00Z", "LHR", "03-01T08:30:00Z"),
    flight("LHR", "03-01T11:00:00Z", "JFK", "03-01T14:00:00-05:00"),
    flight("JFK", "03-05T19:00:00-05:00", "EDI", "03-06T06:45:00Z"),
  ]
}

fn adult() -> Passenger { ann([5000, 30_000, 25_010]) }

fn born_on(date: Str) -> Passenger { Passenger { ..adult(), born: day(date) } }

fn priced(charges: [(Text, Charge)], passengers: [Passenger]) -> Breakdown {
  price(Tariff(tables_with(charges)), Booking { currency: "USD", flights: journey(), passengers })
}

fn fee_of(cents: Amount) -> Charge {
  Charge { name: "Fee", on: :departure, rates: [Rate { price: fixed(cents, "USD") }] }
}

// What the passenger pays of one charge, on each flight.
fn paid(charge: Charge, passenger: Passenger) -> List<Amount?> {
  priced([("XX", charge)], [passenger]).tickets[0].flights.map(leg => leg.charges.get("XX"))
}

// The breakdown and its totals.

test "a breakdown has departure, arrival and percentage charges for each flight" {
  duty = Charge {
    name: "Duty",
    on: :departure,
    connections: :exempt,
    rates: [Rate { from: ["GB"], price: fixed(1300, "GBP") }],
  }

  customs = Charge {
    name: "Customs",
    on: :arrival,
    rates: [Rate { to: ["US"], price: fixed(700, "USD") }],
  }

  sales = Charge { name: "Sales tax", on: :departure, rates: [Rate { price: :percent(7.5) }] }
  breakdown = priced([("GB", duty), ("YC", customs), ("ST", sales)], [adult()])

  expect breakdown.stops
    == [Stop { kind: :connection, wait: 150m }, Stop { kind: :stopover, wait: 101h }]
  expect breakdown.tickets[0].flights[0] == FlightPrice {
    from: "EDI",
    to: "LHR",
    fare: 5000,
    charges: Map.of_pairs([("GB", 1625), ("ST", 375)]),
    total: 7000,
  }

  expect breakdown.tickets[0].flights[1].charges == Map.of_pairs([("YC", 700), ("ST", 2250)])
  expect breakdown.tickets[0].flights[2].charges == Map.of_pairs([("ST", 1876)])
  expect breakdown.tickets[0].total == 66_836
}

test "each passenger has their own fares, and the booking's total covers them all" {
  breakdown = priced([("XX", fee_of(100))], [adult(), Passenger { ..adult(), fares: [0, 1, 2] }])
  expect breakdown.tickets.map(ticket => ticket.total) == [60_310, 303]
  expect breakdown.total == 60_613
}

test "a charge that comes to nothing isn't listed" {
  expect paid(fee_of(0), adult()) == [none, none, none]
}

// Bookings that get no price.

test "a booking needs passengers, and a fare for each flight" {
  expect priced([], []) fails BookingError.no_passengers
  expect priced(
    [],
    [adult(), Passenger { ..adult(), fares: [1, 2] }],
  ) fails BookingError.wrong_fare_count(2)
}

test "a passenger has to be born by the first flight" {
  expect priced([], [born_on("2027-03-02")]) fails BookingError.not_born_yet(1)
}

test "an empty list of categories allows only passengers who have none" {
  tariff = Tariff(Tables { ..tables_with([]), categories: [] })
  booking = Booking { currency: "USD", flights: journey(), passengers: [adult()] }
  crew = Passenger { ..adult(), categories: ["crew"] }
  expect price(tariff, booking).total == 60_010
  with_crew = Booking { ..booking, passengers: [adult(), crew] }
  expect price(tariff, with_crew) fails BookingError.unknown_category(2, "crew")
}

test "a total that's too large is refused, for a flight, a ticket or the booking" {
  richest = Passenger { ..adult(), fares: [Int.max_value(), 0, 0] }
  expect priced([], [richest]).total == Int.max_value()
  expect priced([("XX", fee_of(1))], [richest]) fails tariff.CostError.too_large
  expect priced(
    [],
    [Passenger { ..richest, fares: [Int.max_value(), 0, 1] }],
  ) fails tariff.CostError.too_large
  expect priced([], [richest, adult()]) fails tariff.CostError.too_large
}

// Exchange rates.

test "a missing exchange rate stops a price only if the charge is due" {
  tariff = Tariff(tables_with([("XX", Charge { ..fee_of(100), exempt_under_age: 16 })]))
  in_pounds = Booking { currency: "GBP", flights: journey(), passengers: [born_on("2020-01-01")] }
  expect price(tariff, in_pounds).total == 60_010
  expect price(tariff, Booking { ..in_pounds, passengers: [adult()] }) fails :no_exchange_rate(
    "USD",
    "GBP",
  )
}

test "a flight that a trip's limit spares needs no exchange rate" {
  rates = [Rate { from: ["LHR"], price: fixed(500, "JPY") }, Rate { price: fixed(100, "USD") }]
  charge = Charge { ..fee_of(0), rates }
  expect paid(charge, adult()) fails :no_exchange_rate("JPY", "USD")
  expect paid(Charge { ..charge, max_per_trip: 1 }, adult()) == [100, none, 100]
}

// Exemptions.

test "a child is exempt for the whole journey, by their age when it starts" {
  duty = Charge { ..fee_of(100), exempt_under_age: 16 }
  expect paid(duty, born_on("2011-03-02")) == [none, none, none]
  expect paid(duty, born_on("2011-03-01")) == [100, 100, 100]
  expect paid(fee_of(100), born_on("2027-03-01")) == [100, 100, 100]
}

test "a child's age goes by the local date, and not the date in UTC" {
  tariff = Tariff(tables_with([("XX", Charge { ..fee_of(100), exempt_under_age: 2 })]))
  passengers = [Passenger { name: "Kit", born: day("2025-03-02"), fares: [0] }]
  evening_before = flight("LAX", "03-01T22:00:00-08:00", "JFK", "03-02T06:00:00-05:00")
  birthday = flight("NRT", "03-02T00:30:00+09:00", "LAX", "03-01T17:30:00-08:00")
  expect price(tariff, Booking { currency: "USD", flights: [evening_before], passengers }).total
    == 0
  expect price(tariff, Booking { currency: "USD", flights: [birthday], passengers }).total == 100
}

test "a category exempts only the passengers who are in it" {
  duty = Charge { ..fee_of(100), exempt_categories: ["crew", "diplomat"] }
  expect paid(duty, Passenger { ..adult(), categories: ["student", "crew"] }) == [none, none, none]
  expect paid(duty, Passenger { ..adult(), categories: ["student"] }) == [100, 100, 100]
}

// Limits for a journey.

test "a limited charge falls on the earliest flights, and a stopover doesn't renew it" {
  expect paid(Charge { ..fee_of(100), max_per_journey: 0 }, adult()) == [none, none, none]
  expect paid(Charge { ..fee_of(100), max_per_journey: 2 }, adult()) == [100, 100, none]
  expect paid(Charge { ..fee_of(100), max_per_journey: 3 }, adult()) == [100, 100, 100]
}

test "a limit covers all of a charge's rates, and a flight that pays nothing doesn't use it" {
  rates = [
    Rate { from: ["EDI"], price: fixed(0, "USD") },
    Rate { from: ["LHR"], price: fixed(300, "USD") },
    Rate { from: ["JFK"], price: fixed(450, "USD") },
  ]
  expect paid(Charge { ..fee_of(0), rates, max_per_journey: 1 }, adult()) == [none, 300, none]
}

test "each passenger and each charge has a limit of its own" {
  charges: List<(Text, Charge)> = [
    ("AA", Charge { ..fee_of(100), max_per_journey: 1 }),
    ("BB", Charge { ..fee_of(7), max_per_journey: 2 }),
  ]
  expect priced(charges, [adult(), adult()]).tickets.map(ticket => ticket.total) == [60_124, 60_124]
}

// Trips, and a charge's own connection limits.

test "a charge's own connection limits change neither another charge nor the stops" {
  duty = Charge { ..fee_of(100), connections: :exempt }
  shorter = ConnectionLimits { domestic_minutes: 240, international_minutes: 149 }
  breakdown =
    priced([("AA", Charge { ..duty, connection_limits: shorter }), ("BB", duty)], [adult()])
  expect breakdown.tickets[0].flights[1].charges == Map.of_pairs([("AA", 100)])
  expect breakdown.stops == priced([], [adult()]).stops
}

test "a trip's limit falls on its earliest flights, and the next trip renews it" {
  expect paid(Charge { ..fee_of(100), max_per_trip: 0 }, adult()) == [none, none, none]
  expect paid(Charge { ..fee_of(100), max_per_trip: 1 }, adult()) == [100, none, 100]
  expect paid(Charge { ..fee_of(100), max_per_trip: 2 }, adult()) == [100, 100, 100]
}

test "only a charge that's listed counts toward either limit" {
  once = Charge { ..fee_of(100), max_per_trip: 1 }
  expect paid(Charge { ..once, max_per_journey: 2 }, adult()) == [100, none, 100]
  expect paid(Charge { ..once, max_per_journey: 1 }, adult()) == [100, none, none]

  share = Charge { ..once, rates: [Rate { price: :percent(1) }] }
  expect paid(share, Passenger { ..adult(), fares: [49, 100, 200] }) == [none, 1, 2]
}

test "a trip's limit goes by the charge's own connection limits" {
  longer = ConnectionLimits { domestic_minutes: 0, international_minutes: 101 * 60 }
  shorter = ConnectionLimits { domestic_minutes: 240, international_minutes: 0 }
  once = Charge { ..fee_of(100), max_per_trip: 1 }
  expect paid(Charge { ..once, connection_limits: shorter }, adult()) == [100, 100, 100]

  // The wait in New York is now short enough, but the flight home turns back.
  expect paid(Charge { ..once, connection_limits: longer }, adult()) == [100, none, 100]
}

// Children's shares.

test "a child pays a share for the whole journey, by their age when it starts" {
  fee = Charge { ..fee_of(100), child_share: half_under_12 }
  expect paid(fee, born_on("2015-03-02")) == [50, 50, 50]
  expect paid(fee, born_on("2015-03-01")) == [100, 100, 100]

  for_nobody = Charge { ..fee, child_share: ChildShare { under_age: 0, percent: 50 } }
  expect paid(for_nobody, born_on("2027-03-01")) == [100, 100, 100]

  for_all = Charge { ..fee, child_share: ChildShare { under_age: Int.max_value(), percent: 50 } }
  expect paid(for_all, adult()) == [50, 50, 50]
}

test "an exemption comes before a child's share, even one that lasts to a greater age" {
  fee = Charge { ..fee_of(100), exempt_under_age: 2, child_share: half_under_12 }
  expect paid(fee, born_on("2025-03-02")) == [none, none, none]
  expect paid(fee, born_on("2025-03-01")) == [50, 50, 50]
  expect paid(Charge { ..fee, exempt_under_age: 16 }, born_on("2020-01-01")) == [none, none, none]
}

test "a child's share counts toward either limit only if it's listed" {
  rates = [Rate { price: :percent(1) }]
  once = Charge { ..fee_of(0), rates, max_per_trip: 1, child_share: half_under_12 }
  child = Passenger { ..born_on("2020-01-01"), fares: [99, 200, 400] }
  expect paid(once, Passenger { ..child, born: adult().born }) == [1, none, 4]
  expect paid(once, child) == [none, 1, 2]
  expect paid(Charge { ..once, max_per_journey: 1 }, child) == [none, 1, none]
}

test "a child gets a price if their share fits, though an adult's amount wouldn't" {
  rates = [Rate { from: ["EDI"], price: fixed(8_000_000_000_000_000_000, "GBP") }]
  fee = Charge { ..fee_of(0), rates, child_share: half_under_12 }
  expect paid(fee, born_on("2020-01-01")) == [5_000_000_000_000_000_000, none, none]
  expect paid(fee, adult()) fails tariff.CostError.too_large
}
