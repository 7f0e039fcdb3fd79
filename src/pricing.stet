// Prices a whole booking. Each part proves what follows from the claims on `price`, for one
// subject.
part edit_claims, exemption_claims, share_claims, trip_claims

import json { Json }
import ./charges { Charge }
import ./due { Due }
import ./itinerary { Flight, Stop }
import ./money { Amount, CurrencyCode, Decimals }
import ./passengers { Passenger }
import ./tariff { Tariff }
import ./tickets { Journey, Ticket }

pub data Booking { currency: CurrencyCode, flights: List<Flight>, passengers: List<Passenger> }

// Every amount is in the smallest unit of `currency`.
pub data Breakdown {
  currency: CurrencyCode,
  decimals: Decimals,
  stops: List<Stop>,      // The stop after each flight but the last.
  tickets: List<Ticket>,  // One for each passenger, in the booking's order.
  total: Amount,
}

Booking is Json
Breakdown is Json

// Anyone this old has a mistyped birth year, which could cost a child their exemptions.
const impossible_age = 150

// Passengers are numbered from 1.
pub type BookingError =
  | no_passengers
  | wrong_fare_count(passenger: Int)
  | not_born_yet(passenger: Int)
  | unknown_category(passenger: Int, category: Text)
  | too_old(passenger: Int)

pub BookingError is Shown {
  fn text(self) -> Text {
    match self {
      :no_passengers => "the booking has no passengers"
      :wrong_fare_count(passenger) => "passenger {passenger} needs one fare for each flight"
      :not_born_yet(passenger) => "passenger {passenger} is born after the journey starts"
      :unknown_category(passenger, category) =>
        "passenger {passenger} is marked \"{category}\", which isn't a listed category"
      :too_old(passenger) =>
        "passenger {passenger} is {impossible_age} years or older when the journey starts"
    }
  }
}

// The journey that the claims judge a booking by, worked out from the booking and the tables alone.
pub spec fn spec_journey(tariff: Tariff, booking: Booking) -> Journey {
  require booking.flights.size > 0,
    itinerary.has_known_airports(booking.flights, tariff.tables.airports)

  Journey {
    currency: booking.currency,
    start: booking.flights[0].departs.calendar_day(),
    legs: itinerary.spec_legs_of(booking.flights, tariff.tables.airports),
  }
}

pub spec fn are_valid_passengers(passengers: [Passenger], journey: Journey) -> Bool {
  passengers.size > 0 and every passenger in passengers {
    passenger.fares.size == journey.legs.size
      and not passenger.spec_is_under(0, journey.start)
      and passenger.spec_is_under(150, journey.start)
  }
}

pub spec fn have_allowed_categories(passengers: [Passenger], tariff: Tariff) -> Bool {
  every passenger in passengers { tariff.tables.allows_categories(passenger.categories) }
}

// Whether the booking makes sense, whatever its charges are.
pub spec fn is_valid(tariff: Tariff, booking: Booking) -> Bool {
  tariff.tables.currencies.has(booking.currency)
    and itinerary.is_in_order(booking.flights)
    and itinerary.has_plausible_durations(booking.flights)
    and itinerary.has_known_airports(booking.flights, tariff.tables.airports)
    and are_valid_passengers(booking.passengers, spec_journey(tariff, booking))
    and have_allowed_categories(booking.passengers, tariff)
}

// Whether an unbroken connection follows the flight `at`, by this charge's limits. This goes by the
// booking's own flights, and not by its legs or its trips.
pub spec fn is_connecting_after(tariff: Tariff, booking: Booking, charge: Charge, at: Int) -> Bool {
  0 <= at < booking.flights.size - 1
    and itinerary.is_unbroken_connection(
      booking.flights[at],
      booking.flights[at + 1],
      tariff.tables.airports,
      tariff.spec_limits_for(charge),
    )
}

// What the passenger at the position `who` owes.
pub spec fn due_of(tariff: Tariff, booking: Booking, who: Int) -> Due {
  require is_valid(tariff, booking), 0 <= who < booking.passengers.size

  Due { tariff, journey: spec_journey(tariff, booking), passenger: booking.passengers[who] }
}

pub spec fn total_due(tariff: Tariff, journey: Journey, passengers: [Passenger]) -> Int {
  passengers.sum(passenger => Due { tariff, journey, passenger }.total())
}

// Whether all that's due can be worked out, and its total fits in an Amount.
pub spec fn has_a_price(tariff: Tariff, journey: Journey, passengers: [Passenger]) -> Bool {
  (every passenger in passengers { Due { tariff, journey, passenger }.is_known() })
    and total_due(tariff, journey, passengers) <= Int.max_value()
}

fn check_passengers(passengers: [Passenger], journey: Journey) {
  claim succeeds == are_valid_passengers(passengers, journey)

  if passengers.is_empty() { fail BookingError.no_passengers }
  for at, passenger in passengers {
    if passenger.fares.size != journey.legs.size { fail BookingError.wrong_fare_count(at + 1) }

    // A mistyped year would otherwise earn every child's exemption.
    if passenger.born > journey.start { fail BookingError.not_born_yet(at + 1) }

    if not passenger.is_under(impossible_age, journey.start) { fail BookingError.too_old(at + 1) }
  }
}

// A misspelled category would silently cost a passenger their exemption.
fn check_categories(passengers: [Passenger], tariff: Tariff) {
  claim succeeds == have_allowed_categories(passengers, tariff)

  listed = Set.of(tariff.tables.categories else return)
  for at, passenger in passengers {
    for category in passenger.categories {
      if not listed.has(category) { fail BookingError.unknown_category(at + 1, category) }
    }
  }
}

// Fails with an ItineraryError, a BookingError or a CostError. It never gives part of a price.
pub fn price(tariff: Tariff, booking: Booking) -> Breakdown {
  claim never panics
  claim terminates

  // Every booking that can be priced is, and no other.
  claim succeeds
    == (is_valid(tariff, booking)
      and has_a_price(tariff, spec_journey(tariff, booking), booking.passengers))

  // A mistyped date can't hide more than 48 hours of a priced journey inside one flight.
  claim if succeeds {
    every flight in booking.flights { flight.arrives.instant - flight.departs.instant <= 48h }
  }

  // Nobody is priced with a birth year that's after the journey's, or over 150 years before it.
  // This doesn't mention the rule for ages.
  claim if succeeds {
    every passenger in booking.passengers {
      0 <= booking.flights[0].departs.calendar_day().year - passenger.born.year <= 150
    }
  }

  // Nobody is quoted a price for a category that the tables' list leaves out.
  claim if succeeds and tariff.tables.categories is some(listed) {
    every passenger in booking.passengers {
      every category in passenger.categories { listed.has(category) }
    }
  }

  // Each stop is classified by the time that really passes, and marked if it's a broken connection.
  claim if succeeds {
    result.stops.size == booking.flights.size - 1 and every at, stop in result.stops {
      itinerary.is_stop_between(
        stop,
        booking.flights[at],
        booking.flights[at + 1],
        tariff.tables.airports,
        tariff.tables.connection_limits,
      )
    }
  }

  // Each passenger's fares and listed charges add up to their total, and those to the booking's.
  claim if succeeds {
    result.tickets.size == booking.passengers.size
      and result.total == result.tickets.sum(ticket => ticket.total)
      and every at, ticket in result.tickets { ticket.adds_up(booking.passengers[at]) }
  }

  // No ticket lists a charge more often than its limit allows.
  claim if succeeds {
    every ticket in result.tickets { tickets.keeps_limits(ticket.flights, tariff) }
  }

  // A child never pays a charge that exempts children of their age.
  claim if succeeds {
    every at, ticket in result.tickets {
      every flight in ticket.flights {
        flight.spares_child(
          tariff,
          booking.passengers[at],
          booking.flights[0].departs.calendar_day(),
        )
      }
    }
  }

  // Each ticket is its passenger's own, and lists every charge that's due, at its cost, and no
  // other.
  claim if succeeds {
    expected = spec_journey(tariff, booking)
    every at, ticket in result.tickets {
      due = Due { tariff, journey: expected, passenger: booking.passengers[at] }
      ticket.is_made_out_to(due.passenger, expected.legs)
        and every index, flight in ticket.flights { flight.lists_what_is_due(due, index) }
    }
  }

  // The breakdown says which unit its amounts are in.
  claim if succeeds {
    result.currency == booking.currency
      and tariff.tables.currencies.get(booking.currency)?.decimals == result.decimals
  }

  decimals = tariff.currency(booking.currency).decimals
  legs = itinerary.legs_of(booking.flights, tariff.tables.airports)
  journey = Journey { currency: booking.currency, start: booking.flights[0].departs.date(), legs }

  // This carries what's proved of each ticket over to the journey that the claims speak of.
  prove journey == spec_journey(tariff, booking)

  check_passengers(booking.passengers, journey)
  check_categories(booking.passengers, tariff)

  var priced = List<Ticket>()
  for at, passenger in booking.passengers {
    invariant priced.sum(ticket => ticket.total)
      == total_due(tariff, journey, booking.passengers[..at])

    priced.push(tickets.price_ticket(tariff, journey, passenger))
  }

  stops = itinerary.stops_of(journey.legs, tariff.tables.connection_limits)
  total = tickets.total_of(priced.map(ticket => ticket.total))
  Breakdown { currency: booking.currency, decimals, stops, tickets: priced, total }
}
