// Prices one passenger's journey.
import time
import ./charges { Charge }
import ./due { Due }
import ./itinerary { Leg }
import ./money { Amount, CurrencyCode }
import ./passengers { Passenger }
import ./places { AirportCode }
import ./tariff { CostError, Tariff }
import ./trips { Trip }

// What all of a booking's tickets have in common. Ages are counted on `start`.
pub data Journey { currency: CurrencyCode, start: time.Date, legs: List<Leg> }

pub data Ticket { passenger: Text, flights: List<FlightPrice>, total: Amount }

pub data FlightPrice {
  from: AirportCode,
  to: AirportCode,
  fare: Amount,
  charges: Map<Text, Amount>,  // By their codes. A charge that comes to nothing isn't listed.
  total: Amount,
}

// Whether the ticket has the passenger's own fares, and its totals are those plus what it lists.
internal spec fn Ticket.adds_up(self, passenger: Passenger) -> Bool {
  @flights.map(flight => flight.fare) == passenger.fares
    and @flights.all(flight => flight.total == flight.fare + flight.charges.values().sum())
    and @total == @flights.sum(flight => flight.total)
}

// Whether the ticket names this passenger, and the airports of each leg.
internal spec fn Ticket.is_made_out_to(self, passenger: Passenger, legs: [Leg]) -> Bool {
  @passenger == passenger.name and @flights.size == legs.size and every at, flight in @flights {
    flight.from == legs[at].from.airport and flight.to == legs[at].to.airport
  }
}

pub spec fn times_listed(flights: [FlightPrice], code: Text) -> Int {
  flights.count(flight => flight.charges.has(code))
}

// Whether no charge appears on these flights more often than its limit allows.
pub spec fn keeps_limits(flights: [FlightPrice], tariff: Tariff) -> Bool {
  every code, charge in tariff.tables.charges {
    if charge.max_per_journey is some(limit) { times_listed(flights, code) <= limit }
  }
}

// Whether the flight is free of every charge that exempts a child of this passenger's age.
internal spec fn FlightPrice.spares_child(
  self,
  tariff: Tariff,
  passenger: Passenger,
  start: time.Date,
) -> Bool {
  every code, charge in tariff.tables.charges {
    if charge.exempt_under_age is some(age) and passenger.spec_is_under(age, start) {
      not @charges.has(code)
    }
  }
}

// Whether the flight is free of every charge that exempts one of this passenger's categories.
internal spec fn FlightPrice.spares_categories(self, tariff: Tariff, passenger: Passenger) -> Bool {
  every code, charge in tariff.tables.charges {
    every category in passenger.categories {
      if charge.exempt_categories.has(category) { not @charges.has(code) }
    }
  }
}

// Whether this lists all of the charges that are due on the flight `at`, at their cost, and no
// others.
internal spec fn FlightPrice.lists_what_is_due(self, due: Due, at: Int) -> Bool {
  (every code, amount in @charges { amount > 0 and due.tariff.tables.charges.has(code) })
    and every code, charge in due.tariff.tables.charges {
      due.amount(charge, at) == some(@charges.get(code) else 0)
    }
}

pub proof fn listed_charges_apply(flight: FlightPrice, due: Due, at: Int) {
  require 0 <= at < due.journey.legs.size, flight.lists_what_is_due(due, at)
  claim flight.spares_categories(due.tariff, due.passenger)
  claim every code, charge in due.tariff.tables.charges {
    if flight.charges.has(code) { charge.spec_fits_stop(at, due.trip(charge, at)) }
  }
}

pub fn total_of(amounts: [Amount]) -> Amount {
  claim succeeds == (amounts.sum() <= Int.max_value())
  claim if succeeds { result == amounts.sum() }

  var total: Amount = 0
  for amount in amounts {
    total = total.checked_add(amount) else fail CostError.too_large
  }

  total
}

// How far one charge has got along a passenger's journey. Only its latest trip is kept, since a
// list of trips for each charge would take memory for charges × flights.
data Tally { trip: Trip, paid_on_trip: Int = 0, paid_on_journey: Int = 0 }

// Whether the tally has taken in just the flights before `at`.
spec fn Tally.has_reached(self, due: Due, charge: Charge, at: Int) -> Bool {
  latest = max(at - 1, 0)
  latest < due.journey.legs.size
    and @trip == due.trip(charge, latest)
    and @paid_on_journey == due.times_paid_before(charge, at)
    and @paid_on_trip == @paid_on_journey - due.times_paid_before(charge, @trip.first)
}

// Whether there's such a tally for each charge, in the tables' order.
spec fn have_reached(tallies: [Tally], due: Due, at: Int) -> Bool {
  tallies.size == due.tariff.tables.charges.size and every index, tally in tallies {
    tally.has_reached(due, due.tariff.tables.charges.value_at(index), at)
  }
}

// Moves on to the flight `at`, and returns what the passenger pays of the charge there.
fn Tally.charge_flight(
  edit self,
  tariff: Tariff,
  journey: Journey,
  passenger: Passenger,
  charge: Charge,
  at: Size,
) -> Amount {
  spec due = Due { tariff, journey, passenger }

  require at < journey.legs.size, passenger.fares.size == journey.legs.size
  proved require @has_reached(due, charge, at)
  claim succeeds == (due.amount(charge, at) is some(owed) and owed <= Int.max_value())
  claim if succeeds { due.amount(charge, at) == some(result) }
  claim if succeeds { @has_reached(due, charge, at + 1) }

  if at > @trip.last {
    @trip = trips.trip_at(journey.legs, at, tariff.limits_for(charge))
    @paid_on_trip = 0
  }

  price = charge.price_on(journey.legs, at, @trip) else return 0
  if charge.exempts(passenger, journey.start) { return 0 }
  if not charge.has_room(@paid_on_trip, @paid_on_journey) { return 0 }
  share = charge.share_for(passenger, journey.start)
  amount = tariff.cost(price, passenger.fares[at], journey.currency, share)
  if amount > 0 {
    @paid_on_trip += 1
    @paid_on_journey += 1
  }

  amount
}

fn price_flight(
  tariff: Tariff,
  journey: Journey,
  passenger: Passenger,
  at: Size,
  edit tallies: List<Tally>,
) -> FlightPrice {
  spec due = Due { tariff, journey, passenger }

  require at < journey.legs.size, passenger.fares.size == journey.legs.size
  proved require have_reached(tallies, due, at)
  claim if succeeds { have_reached(tallies, due, at + 1) }
  claim if succeeds {
    result.fare == passenger.fares[at]
      and result.total == result.fare + result.charges.values().sum()
  }

  claim if succeeds {
    result.from == journey.legs[at].from.airport and result.to == journey.legs[at].to.airport
  }

  claim if succeeds { result.spares_child(tariff, passenger, journey.start) }
  claim if succeeds { result.lists_what_is_due(due, at) }
  claim if succeeds { result.total == due.flight_total(at) }
  claim succeeds == (due.is_known_on(at) and due.flight_total(at) <= Int.max_value())

  leg = journey.legs[at]
  fare = passenger.fares[at]
  var charges = Map<Text, Amount>(), index = 0
  for code, charge in tariff.tables.charges {
    invariant every done, amount in charges {
      amount > 0 and tariff.tables.charges.has(done) and not _rest.has(done)
    }

    invariant every done, earlier in tariff.tables.charges {
      _rest.has(done) or due.amount(earlier, at) == some(charges.get(done) else 0)
    }

    invariant fare
        + charges.values().sum()
        + _rest.entry_list().sum(entry => due.amount(entry.value, at) else 0)
      == due.flight_total(at)

    amount = tallies[index].charge_flight(tariff, journey, passenger, charge, at)
    if amount > 0 { charges[code] = amount }
    index += 1
  }

  total = total_of([fare, total_of(charges.values())])
  FlightPrice { from: leg.from.airport, to: leg.to.airport, fare, charges, total }
}

pub fn price_ticket(tariff: Tariff, journey: Journey, passenger: Passenger) -> Ticket {
  spec due = Due { tariff, journey, passenger }

  require journey.legs.size > 0, passenger.fares.size == journey.legs.size
  claim succeeds == (due.is_known() and due.total() <= Int.max_value())
  claim if succeeds { result.total == due.total() }
  claim if succeeds { result.is_made_out_to(passenger, journey.legs) }
  claim if succeeds { result.adds_up(passenger) }
  claim if succeeds {
    every at, flight in result.flights { flight.lists_what_is_due(due, at) }
  }

  claim if succeeds { keeps_limits(result.flights, tariff) }
  claim if succeeds {
    every flight in result.flights { flight.spares_child(tariff, passenger, journey.start) }
  }

  var tallies = tariff.tables.charges.map((_, charge) => {
    Tally { trip: trips.trip_at(journey.legs, 0, tariff.limits_for(charge)) }
  })

  var flights = List<FlightPrice>()
  for at in 0..journey.legs.size {
    // Each tally has counted just the flights that are already priced.
    invariant have_reached(tallies, due, at)
    invariant every code, charge in tariff.tables.charges {
      times_listed(flights, code) == due.times_paid_before(charge, at)
    }

    flights.push(price_flight(tariff, journey, passenger, at, edit tallies))
  }

  total = total_of(flights.map(flight => flight.total))
  Ticket { passenger: passenger.name, flights, total }
}
