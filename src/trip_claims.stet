// What a passenger can rely on about trips, in terms of their booking and its breakdown.
part of pricing

import ./tickets { FlightPrice }
import ./trips

// Each flight is in exactly one trip for each charge, and that trip runs on exactly as long as the
// passenger is connecting by the charge's limits. `price` claims that it charges by these trips.
pub proof fn trips_follow_connections(tariff: Tariff, booking: Booking, charge: Charge, at: Size) {
  require is_valid(tariff, booking), at < booking.flights.size

  spec legs = spec_journey(tariff, booking).legs
  spec limits = tariff.spec_limits_for(charge)
  spec trip = trips.spec_trip_at(legs, at, limits)

  claim trip.first <= at <= trip.last < booking.flights.size
  claim every other in trip.first..=trip.last { trips.spec_trip_at(legs, other, limits) == trip }
  claim every other in trip.first..trip.last { is_connecting_after(tariff, booking, charge, other) }
  claim not is_connecting_after(tariff, booking, charge, trip.first - 1)
  claim not is_connecting_after(tariff, booking, charge, trip.last)
  claim trip.is_domestic == are_in_one_country(tariff, booking, trip.first, trip.last)

  trips.is_a_longest_run(legs, at, limits)
  legs_connect_as_flights_do(tariff, booking, charge)
  domestic_legs_share_a_country(tariff, booking, charge, trip.first, trip.last)
}

// Whether every airport of these flights is in the country that the first one leaves from.
pub spec fn are_in_one_country(tariff: Tariff, booking: Booking, first: Int, last: Int) -> Bool {
  require 0 <= first <= last < booking.flights.size

  airports = tariff.tables.airports
  home = airports.get(booking.flights[first].from)
  every at in first..=last {
    airports.get(booking.flights[at].from) == home and airports.get(booking.flights[at].to) == home
  }
}

proof fn legs_connect_as_flights_do(tariff: Tariff, booking: Booking, charge: Charge) {
  require is_valid(tariff, booking)

  spec legs = spec_journey(tariff, booking).legs

  claim every at: Int {
    trips.spec_connects_before(legs, at + 1, tariff.spec_limits_for(charge))
      == is_connecting_after(tariff, booking, charge, at)
  }
}

proof fn domestic_legs_share_a_country(
  tariff: Tariff,
  booking: Booking,
  charge: Charge,
  first: Int,
  last: Int,
) {
  require is_valid(tariff, booking), 0 <= first <= last < booking.flights.size
  require every at in first..last { is_connecting_after(tariff, booking, charge, at) }

  spec legs = spec_journey(tariff, booking).legs

  decreases last

  claim are_in_one_country(tariff, booking, first, last)
    == every at in first..=last { legs[at].is_domestic }

  if last > first {
    domestic_legs_share_a_country(tariff, booking, charge, first, last - 1)
    prove is_connecting_after(tariff, booking, charge, last - 1)
  }
}

// However a passenger connects from the flight `first` to `last`, those flights list a charge no
// more often than it's allowed on a trip. This doesn't mention Due, or how trips are found.
pub proof fn trip_limit_is_kept(
  tariff: Tariff,
  booking: Booking,
  breakdown: Breakdown,
  who: Size,
  code: Text,
  first: Size,
  last: Size,
) {
  require price(tariff, booking) returns priced and identical(priced, breakdown)
  require who < booking.passengers.size, first <= last < booking.flights.size
  require tariff.tables.charges.has(code)

  spec charge = tariff.tables.charges[code]
  spec flights = breakdown.tickets[who].flights

  require every at in first..last { is_connecting_after(tariff, booking, charge, at) }

  claim if charge.max_per_trip is some(limit) {
    tickets.times_listed(flights[first..last + 1], code) <= limit
  }

  due = due_of(tariff, booking, who)
  trip = due.trip(charge, last)
  trips_follow_connections(tariff, booking, charge, last)
  is_listed_as_often_as_due(flights, due, code, trip.first, first)
  is_listed_as_often_as_due(flights, due, code, first, last + 1)
  is_due_within_trip_limit(due, charge, last)
}

// While a ticket's earlier flights list a charge less often than each limit allows, the next flight
// pays just what it would with no limits.
pub proof fn unreached_limits_spare_nothing(
  tariff: Tariff,
  booking: Booking,
  breakdown: Breakdown,
  who: Size,
  code: Text,
  at: Size,
) {
  require price(tariff, booking) returns priced and identical(priced, breakdown)
  require who < booking.passengers.size, at < booking.flights.size
  require tariff.tables.charges.has(code)

  spec charge = tariff.tables.charges[code]
  spec flights = breakdown.tickets[who].flights
  spec due = due_of(tariff, booking, who)
  spec first = due.first_of_trip(charge, at)
  spec on_trip = tickets.times_listed(flights[first..at], code)
  spec on_journey = tickets.times_listed(flights[..at], code)

  claim due.without_limit(charge, at) == some(flights[at].charges.get(code) else 0)
    or (charge.max_per_trip is some(per_trip) and on_trip >= per_trip)
    or (charge.max_per_journey is some(per_journey) and on_journey >= per_journey)

  is_listed_as_often_as_due(flights, due, code, 0, at)
  is_listed_as_often_as_due(flights, due, code, first, at)
  prove flights[at].lists_what_is_due(due, at)
}

proof fn is_listed_as_often_as_due(
  flights: [FlightPrice],
  due: Due,
  code: Text,
  from: Int,
  until: Int,
) {
  require 0 <= from <= until <= flights.size, due.tariff.tables.charges.has(code)
  require every at, flight in flights { flight.lists_what_is_due(due, at) }

  spec charge = due.tariff.tables.charges[code]

  decreases until

  claim tickets.times_listed(flights[from..until], code)
    == due.times_paid_before(charge, until) - due.times_paid_before(charge, from)

  if until > from {
    is_listed_as_often_as_due(flights, due, code, from, until - 1)
    prove flights[until - 1].lists_what_is_due(due, until - 1)
  }
}

proof fn is_due_within_trip_limit(due: Due, charge: Charge, at: Int) {
  require at >= 0
  decreases at
  claim if charge.max_per_trip is some(limit) {
    due.times_paid_before(charge, at + 1)
        - due.times_paid_before(charge, due.first_of_trip(charge, at))
      <= limit
  }

  if at > 0 { is_due_within_trip_limit(due, charge, at - 1) }
}
