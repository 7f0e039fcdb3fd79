import ./helpers { airports, flight, limits }
import ./itinerary { Flight }

// A connection in London, a stopover in New York, and the journey's end in Chicago.
fn legs() -> List<Leg> {
  flights = [
    flight("EDI", "03-01T07:00:00Z", "LHR", "03-01T08:30:00Z"),
    flight("LHR", "03-01T11:00:00Z", "JFK", "03-01T14:00:00-05:00"),
    flight("JFK", "03-05T09:00:00-05:00", "ORD", "03-05T10:45:00-06:00"),
  ]
  itinerary.legs_of(flights, airports)
}

// The charge's price on each flight.
fn prices(charge: Charge, journey: [Leg]) -> List<Price?> {
  var trip = trips.trip_at(journey, 0, limits)
  List.filled_by(journey.size, at => {
    if at > trip.last { trip = trips.trip_at(journey, at, limits) }
    charge.price_on(journey, at, trip)
  })
}

fn applies(charge: Charge) -> List<Bool> { prices(charge, legs()).map(price => price is not none) }

const everywhere = Rate { price: :percent(1) }
const fee = Charge { name: "Fee", on: :departure, rates: [everywhere] }

test "a departure charge goes by the stop before the flight" {
  expect applies(fee) == [true, true, true]
  expect applies(Charge { ..fee, connections: :exempt }) == [true, false, true]
  expect applies(Charge { ..fee, connections: :only }) == [false, true, false]
}

test "an arrival charge goes by the stop after the flight" {
  expect applies(Charge { ..fee, on: :arrival }) == [true, true, true]
  expect applies(Charge { ..fee, on: :arrival, connections: :exempt }) == [false, true, true]
  expect applies(Charge { ..fee, on: :arrival, connections: :only }) == [true, false, false]
}

test "a broken connection counts as a stopover does, on departure and on arrival" {
  out = flight("JFK", "03-01T19:00:00-05:00", "LHR", "03-02T07:00:00Z")
  turning_back = flight("LHR", "03-02T11:00:00Z", "JFK", "03-02T19:00:00Z")
  changing_country = Flight { ..turning_back, from: "NRT", to: "EDI" }
  journey = itinerary.legs_of([out, each(turning_back, changing_country)], airports)
  charge = Charge { ..fee, on: each(Event.all) }
  expect not prices(charge, journey).has(none)
  expect not prices(Charge { ..charge, connections: :exempt }, journey).has(none)
  expect prices(Charge { ..charge, connections: :only }, journey) == [none, none]
}

fn covered(rate: Rate) -> List<Bool> { applies(Charge { ..fee, rates: [rate] }) }

test "a rate covers the flights that meet all of its conditions" {
  expect covered(Rate { ..everywhere, from: ["GB"] }) == [true, true, false]
  expect covered(Rate { ..everywhere, from: ["LHR", "US"] }) == [false, true, true]
  expect covered(Rate { ..everywhere, to: ["US"] }) == [false, true, true]
  expect covered(Rate { ..everywhere, from: ["GB"], to: ["US"] }) == [false, true, false]
  expect covered(Rate { ..everywhere, route: :domestic }) == [true, false, true]
  expect covered(Rate { ..everywhere, to: ["US"], route: :international }) == [false, true, false]
}

test "a rate with only trip conditions covers each flight of a matching trip" {
  expect covered(Rate { ..everywhere, trip_from: ["EDI"] }) == [true, true, false]
  expect covered(Rate { ..everywhere, trip_from: ["US"] }) == [false, false, true]
  expect covered(Rate { ..everywhere, trip_to: ["JFK"] }) == [true, true, false]
  expect covered(Rate { ..everywhere, trip_to: ["GB"] }) == [false, false, false]
  expect covered(Rate { ..everywhere, trip_route: :domestic }) == [false, false, true]
  expect covered(Rate { ..everywhere, trip_route: :international }) == [true, true, false]
}

test "a rate's conditions on the flight and on its trip all have to hold" {
  feeder = Rate { ..everywhere, route: :domestic, trip_route: :international }
  expect covered(feeder) == [true, false, false]
  expect covered(Rate { ..everywhere, from: ["LHR"], trip_to: ["US"] }) == [false, true, false]
}

test "the first rate that covers a flight sets its price" {
  banded = Charge {
    ..fee,
    rates: [Rate { to: ["GB"], price: :percent(2) }, Rate { from: ["GB"], price: :percent(3) }],
  }

  expect prices(banded, legs()) == [some(:percent(2)), some(:percent(3)), none]
}
