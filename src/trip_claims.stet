// What a passenger can rely on about trips, in terms of their booking and its breakdown.
part of pricing

import ./trips

// Each flight is in exactly one trip for each charge, and that trip runs on exactly as long as the
// passenger is connecting by the charge's limits. `price` claims that it charges by these trips.
pub proof fn trips_follow_connections(tariff: Tariff, booking: Booking, charge: Charge, at: Size) {
  require is_valid(tariff, booking), at < booking.flights.size

  spec legs = expected_journey(tariff, booking).legs
  spec limits = tariff.expected_limits(charge)
  spec trip = trips.expected_trip(legs, at, limits)

  claim trip.first <= at <= trip.last < booking.flights.size
  claim every other in trip.first..=trip.last { trips.expected_trip(legs, other, limits) == trip }
  claim every other in trip.first..trip.last { is_connecting_after(tariff, booking, charge, other) }
  claim not is_connecting_after(tariff, booking, charge, trip.first - 1)
  claim not is_connecting_after(tariff, booking, charge, trip.last)
  claim trip.is_domestic == are_in_one_country(tariff, booking, trip.first, trip.last)

  trips.is_a_longest_run(legs, at, limits)
  legs_connect_as_flights_do(tariff, booking, charge)
  domestic_legs_share_a_country(tariff, booking, charge, trip.first, trip.last)
}

// Whether every airport of these flights is in the country that the first one leaves from.
pub spec fn are_in_one_country(tariff: Tariff, booking: Booking, first: Int, last: Int) -> Bool {
  require 0 <= first <= last < booking.flights.size

  airports = tariff.tables.airports
  home = airports.get(booking.flights[first].from)
  every at in first..=last {
    airports.get(booking.flights[at].from) == home and airports.get(booking.flights[at].to) == home
  }
}

proof fn legs_connect_as_flights_do(tariff: Tariff, booking: Booking, charge: Charge) {
  require is_valid(tariff, booking)

  spec legs = expected_journey(tariff, booking).legs

  claim every at: Int {
    trips.connects_before(legs, at + 1, tariff.expected_limits(charge))
      == is_connecting_after(tariff, booking, charge, at)
  }
}

proof fn domestic_legs_share_a_country(
  tariff: Tariff,
  booking: Booking,
  charge: Charge,
  first: Int,
  last: Int,
) {
  require is_valid(tariff, booking), 0 <= first <= last < booking.flights.size
  require every at in first..last { is_connecting_after(tariff, booking, charge, at) }

  spec legs = expected_journey(tariff, booking).legs

  decreases last

  claim are_in_one_country(tariff, booking, first, last)
    == every at in first..=last { legs[at].is_domestic }

  if last > first {
    domestic_legs_share_a_country(tariff, booking, charge, first, last - 1)
    prove is_connecting_after(tariff, booking, charge, last - 1)
  }
}
