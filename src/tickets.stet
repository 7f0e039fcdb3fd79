// Prices one passenger's journey.
import ./itinerary { Leg }
import ./money { Amount, CurrencyCode }
import ./passengers { Passenger }
import ./places { AirportCode }
import ./tariff { CostError, Tariff }

pub data Ticket { passenger: Text, flights: List<FlightPrice>, total: Amount }

pub data FlightPrice {
  from: AirportCode,
  to: AirportCode,
  fare: Amount,
  charges: Map<Text, Amount>,  // By their codes. A charge that comes to nothing isn't listed.
  total: Amount,
}

// Whether the ticket has the passenger's own fares, and its totals are those plus what it lists.
pub spec fn Ticket.adds_up(self, passenger: Passenger) -> Bool {
  @flights.map(flight => flight.fare) == passenger.fares
    and @flights.all(flight => flight.total == flight.fare + flight.charges.values().sum())
    and @total == @flights.sum(flight => flight.total)
}

pub fn total_of(amounts: [Amount]) -> Amount {
  claim if succeeds { result == amounts.sum() }

  var total: Amount = 0
  for amount in amounts {
    total = total.checked_add(amount) else fail CostError.too_large
  }

  total
}

fn price_flight(tariff: Tariff, currency: CurrencyCode, leg: Leg, fare: Amount) -> FlightPrice {
  claim if succeeds {
    result.fare == fare and result.total == fare + result.charges.values().sum()
  }

  var charges = Map<Text, Amount>()
  for code, charge in tariff.tables.charges {
    price = charge.price_on(leg) else continue
    amount = tariff.cost(price, fare, currency)
    if amount > 0 { charges[code] = amount }
  }

  total = total_of([fare, total_of(charges.values())])
  FlightPrice { from: leg.from.airport, to: leg.to.airport, fare, charges, total }
}

pub fn price_ticket(
  tariff: Tariff,
  currency: CurrencyCode,
  legs: [Leg],
  passenger: Passenger,
) -> Ticket {
  require passenger.fares.size == legs.size
  claim if succeeds { result.adds_up(passenger) }

  var flights = List<FlightPrice>()
  for at, leg in legs {
    flights.push(price_flight(tariff, currency, leg, passenger.fares[at]))
  }

  total = total_of(flights.map(flight => flight.total))
  Ticket { passenger: passenger.name, flights, total }
}
