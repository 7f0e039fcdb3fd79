// Prices one passenger's journey.
import time
import ./itinerary { Leg }
import ./money { Amount, CurrencyCode }
import ./passengers { Passenger }
import ./places { AirportCode }
import ./tariff { CostError, Tariff }

// What all of a booking's tickets have in common. Ages are counted on `start`.
pub data Journey { currency: CurrencyCode, start: time.Date, legs: List<Leg> }

pub data Ticket { passenger: Text, flights: List<FlightPrice>, total: Amount }

pub data FlightPrice {
  from: AirportCode,
  to: AirportCode,
  fare: Amount,
  charges: Map<Text, Amount>,  // By their codes. A charge that comes to nothing isn't listed.
  total: Amount,
}

// Whether the ticket has the passenger's own fares, and its totals are those plus what it lists.
pub spec fn Ticket.adds_up(self, passenger: Passenger) -> Bool {
  @flights.map(flight => flight.fare) == passenger.fares
    and @flights.all(flight => flight.total == flight.fare + flight.charges.values().sum())
    and @total == @flights.sum(flight => flight.total)
}

// Whether the flight is free of every charge that exempts a child of this passenger's age.
pub spec fn FlightPrice.spares_child(
  self,
  tariff: Tariff,
  passenger: Passenger,
  start: time.Date,
) -> Bool {
  every code, charge in tariff.tables.charges {
    if charge.exempt_under_age is some(age) and passenger.is_under(age, start) {
      not @charges.has(code)
    }
  }
}

pub fn total_of(amounts: [Amount]) -> Amount {
  claim if succeeds { result == amounts.sum() }

  var total: Amount = 0
  for amount in amounts {
    total = total.checked_add(amount) else fail CostError.too_large
  }

  total
}

fn price_flight(tariff: Tariff, journey: Journey, passenger: Passenger, at: Size) -> FlightPrice {
  require at < journey.legs.size, at < passenger.fares.size
  claim if succeeds {
    result.fare == passenger.fares[at]
      and result.total == result.fare + result.charges.values().sum()
  }

  claim if succeeds { result.spares_child(tariff, passenger, journey.start) }

  leg = journey.legs[at]
  fare = passenger.fares[at]
  var charges = Map<Text, Amount>()
  for code, charge in tariff.tables.charges {
    price = charge.price_on(leg) else continue
    if charge.exempts(passenger, journey.start) { continue }
    amount = tariff.cost(price, fare, journey.currency)
    if amount > 0 { charges[code] = amount }
  }

  total = total_of([fare, total_of(charges.values())])
  FlightPrice { from: leg.from.airport, to: leg.to.airport, fare, charges, total }
}

pub fn price_ticket(tariff: Tariff, journey: Journey, passenger: Passenger) -> Ticket {
  require passenger.fares.size == journey.legs.size
  claim if succeeds { result.adds_up(passenger) }
  claim if succeeds {
    every flight in result.flights { flight.spares_child(tariff, passenger, journey.start) }
  }

  var flights = List<FlightPrice>()
  for at in 0..journey.legs.size { flights.push(price_flight(tariff, journey, passenger, at)) }

  total = total_of(flights.map(flight => flight.total))
  Ticket { passenger: passenger.name, flights, total }
}
