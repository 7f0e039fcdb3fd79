// Prices one passenger's journey.
import time
import ./due { Due }
import ./itinerary { Leg }
import ./money { Amount, CurrencyCode }
import ./passengers { Passenger }
import ./places { AirportCode }
import ./tariff { CostError, Tariff }

// What all of a booking's tickets have in common. Ages are counted on `start`.
pub data Journey { currency: CurrencyCode, start: time.Date, legs: List<Leg> }

pub data Ticket { passenger: Text, flights: List<FlightPrice>, total: Amount }

pub data FlightPrice {
  from: AirportCode,
  to: AirportCode,
  fare: Amount,
  charges: Map<Text, Amount>,  // By their codes. A charge that comes to nothing isn't listed.
  total: Amount,
}

// Whether the ticket has the passenger's own fares, and its totals are those plus what it lists.
internal spec fn Ticket.adds_up(self, passenger: Passenger) -> Bool {
  @flights.map(flight => flight.fare) == passenger.fares
    and @flights.all(flight => flight.total == flight.fare + flight.charges.values().sum())
    and @total == @flights.sum(flight => flight.total)
}

// Whether the ticket names this passenger, and the airports of each leg.
internal spec fn Ticket.is_made_out_to(self, passenger: Passenger, legs: [Leg]) -> Bool {
  @passenger == passenger.name and @flights.size == legs.size and every at, flight in @flights {
    flight.from == legs[at].from.airport and flight.to == legs[at].to.airport
  }
}

pub spec fn times_listed(flights: [FlightPrice], code: Text) -> Int {
  flights.count(flight => flight.charges.has(code))
}

// Whether no charge appears on these flights more often than its limit allows.
pub spec fn keeps_limits(flights: [FlightPrice], tariff: Tariff) -> Bool {
  every code, charge in tariff.tables.charges {
    if charge.max_per_journey is some(limit) { times_listed(flights, code) <= limit }
  }
}

// Whether the flight is free of every charge that exempts a child of this passenger's age.
internal spec fn FlightPrice.spares_child(
  self,
  tariff: Tariff,
  passenger: Passenger,
  start: time.Date,
) -> Bool {
  every code, charge in tariff.tables.charges {
    if charge.exempt_under_age is some(age) and passenger.is_under(age, start) {
      not @charges.has(code)
    }
  }
}

// Whether the flight is free of every charge that exempts one of this passenger's categories.
internal spec fn FlightPrice.spares_categories(self, tariff: Tariff, passenger: Passenger) -> Bool {
  every code, charge in tariff.tables.charges {
    every category in passenger.categories {
      if charge.exempt_categories.has(category) { not @charges.has(code) }
    }
  }
}

// Whether a passenger who changes from one of these flights to the other pays nothing for that
// arrival or departure, under any charge that exempts connections.
pub spec fn spares_connection(inbound: FlightPrice, outbound: FlightPrice, tariff: Tariff) -> Bool {
  every code, charge in tariff.tables.charges {
    if charge.connections is :exempt {
      not (if charge.on is :arrival { inbound } else { outbound }).charges.has(code)
    }
  }
}

// Whether this lists all of the charges that are due on the flight `at`, at their cost, and no
// others.
internal spec fn FlightPrice.lists_what_is_due(self, due: Due, at: Int) -> Bool {
  (every code, amount in @charges { amount > 0 and due.tariff.tables.charges.has(code) })
    and every code, charge in due.tariff.tables.charges {
      due.amount(charge, at) == some(@charges.get(code) else 0)
    }
}

pub proof fn listed_charges_apply(flight: FlightPrice, due: Due, at: Int) {
  require 0 <= at < due.journey.legs.size, flight.lists_what_is_due(due, at)
  claim flight.spares_categories(due.tariff, due.passenger)
  claim every code, charge in due.tariff.tables.charges {
    if flight.charges.has(code) { charge.is_allowed_at_stop(due.journey.legs[at]) }
  }
}

// Whether `times_paid` says how often each charge was due before the flight `at`.
spec fn counts_earlier_flights(times_paid: Map<Text, Int>, due: Due, at: Int) -> Bool {
  every code, charge in due.tariff.tables.charges {
    (times_paid.get(code) else 0) == due.times_paid_before(charge, at)
  }
}

pub fn total_of(amounts: [Amount]) -> Amount {
  claim succeeds == (amounts.sum() <= Int.max_value())
  claim if succeeds { result == amounts.sum() }

  var total: Amount = 0
  for amount in amounts {
    total = total.checked_add(amount) else fail CostError.too_large
  }

  total
}

// `times_paid` says how many of the passenger's earlier flights list each charge.
fn price_flight(
  tariff: Tariff,
  journey: Journey,
  passenger: Passenger,
  at: Size,
  times_paid: Map<Text, Int>,
) -> FlightPrice {
  spec due = Due { tariff, journey, passenger }

  require at < journey.legs.size, passenger.fares.size == journey.legs.size
  proved require counts_earlier_flights(times_paid, due, at)
  claim if succeeds {
    result.fare == passenger.fares[at]
      and result.total == result.fare + result.charges.values().sum()
  }

  claim if succeeds {
    result.from == journey.legs[at].from.airport and result.to == journey.legs[at].to.airport
  }

  claim if succeeds { result.spares_child(tariff, passenger, journey.start) }
  claim if succeeds { result.lists_what_is_due(due, at) }
  claim if succeeds { result.total == due.flight_total(at) }
  claim succeeds == (due.is_known_on(at) and due.flight_total(at) <= Int.max_value())

  leg = journey.legs[at]
  fare = passenger.fares[at]
  var charges = Map<Text, Amount>()
  for code, charge in tariff.tables.charges {
    invariant every done, amount in charges {
      amount > 0 and tariff.tables.charges.has(done) and not _rest.has(done)
    }

    invariant every done, earlier in tariff.tables.charges {
      _rest.has(done) or due.amount(earlier, at) == some(charges.get(done) else 0)
    }

    invariant fare
        + charges.values().sum()
        + _rest.entry_list().sum(entry => due.amount(entry.value, at) else 0)
      == due.flight_total(at)

    price = charge.price_on(leg) else continue
    if charge.exempts(passenger, journey.start) { continue }
    if charge.is_used_up(times_paid.get(code) else 0) { continue }
    amount = tariff.cost(price, fare, journey.currency)
    if amount > 0 { charges[code] = amount }
  }

  total = total_of([fare, total_of(charges.values())])
  FlightPrice { from: leg.from.airport, to: leg.to.airport, fare, charges, total }
}

fn count_charges(edit times_paid: Map<Text, Int>, flight: FlightPrice) {
  proved require every code: Text { (times_paid.get(code) else 0) < Int.max_value() }
  claim every code: Text {
    (times_paid.get(code) else 0)
      == ((old times_paid).get(code) else 0) + if flight.charges.has(code) { 1 } else { 0 }
  }

  for code, _ in flight.charges { times_paid.get_or_insert(code, 0) += 1 }
}

pub fn price_ticket(tariff: Tariff, journey: Journey, passenger: Passenger) -> Ticket {
  spec due = Due { tariff, journey, passenger }

  require passenger.fares.size == journey.legs.size
  claim succeeds == (due.is_known() and due.total() <= Int.max_value())
  claim if succeeds { result.total == due.total() }
  claim if succeeds { result.is_made_out_to(passenger, journey.legs) }
  claim if succeeds { result.adds_up(passenger) }
  claim if succeeds {
    every at, flight in result.flights { flight.lists_what_is_due(due, at) }
  }

  claim if succeeds { keeps_limits(result.flights, tariff) }
  claim if succeeds {
    every flight in result.flights { flight.spares_child(tariff, passenger, journey.start) }
  }

  var flights = List<FlightPrice>(), times_paid = Map<Text, Int>()
  for at in 0..journey.legs.size {
    invariant every code: Text { (times_paid.get(code) else 0) == times_listed(flights, code) }
    invariant keeps_limits(flights, tariff)
    invariant counts_earlier_flights(times_paid, due, at)

    flight = price_flight(tariff, journey, passenger, at, times_paid)
    count_charges(edit times_paid, flight)
    flights.push(flight)
  }

  total = total_of(flights.map(flight => flight.total))
  Ticket { passenger: passenger.name, flights, total }
}
