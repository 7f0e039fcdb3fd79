// What a passenger can rely on about children's shares, in terms of their booking's breakdown.
part of pricing

import ./itinerary { Leg }
import ./tariff { share_is_within_cost }
import ./trips { Trip }

// Whatever a passenger is charged, it's no more than the charge's full amount for the same flight
// and fare. Nor is it more than a fellow passenger who's too old for a share is charged there, on
// the same fare. That claim doesn't mention Due, so it'd catch a mistake shared with the code.
pub proof fn share_is_within_full_amount(
  tariff: Tariff,
  booking: Booking,
  breakdown: Breakdown,
  who: Size,
  adult: Size,
  code: Text,
  at: Size,
) {
  require price(tariff, booking) returns priced and identical(priced, breakdown)
  require who < booking.passengers.size, adult < booking.passengers.size, at < booking.flights.size
  require tariff.tables.charges.has(code)

  spec charge = tariff.tables.charges[code]
  spec due = due_of(tariff, booking, who)
  spec flight = breakdown.tickets[who].flights[at]
  spec adults_flight = breakdown.tickets[adult].flights[at]

  claim if flight.charges.get(code) is some(paid) {
    due.without_limit(Charge { ..charge, child_share: none }, at) is some(full) and paid <= full
  }

  claim if is_too_old_for_share(charge, booking, adult)
      and adults_flight.fare == flight.fare
      and adults_flight.charges.get(code) is some(full) {
    (flight.charges.get(code) else 0) <= full
  }

  prove flight.lists_what_is_due(due, at)
  prove adults_flight.lists_what_is_due(due_of(tariff, booking, adult), at)

  trip = due.trip(charge, at)
  rates_ignore_shares(charge, Charge { ..charge, child_share: none }, due.journey.legs, at, trip)
  if charge.spec_price_on(due.journey.legs, at, trip) is some(applicable) {
    share = charge.spec_share_for(due.passenger, due.journey.start)
    share_is_within_cost(tariff, applicable, flight.fare, booking.currency, share)
  }
}

// Whether the passenger has reached the age at which the charge's share ends, if it has one.
pub spec fn is_too_old_for_share(charge: Charge, booking: Booking, who: Int) -> Bool {
  require booking.flights.size > 0, 0 <= who < booking.passengers.size

  child = charge.child_share else return true
  not booking.passengers[who].spec_is_under(
    child.under_age,
    booking.flights[0].departs.calendar_day(),
  )
}

pub spec fn differ_only_in_share(one: Charge, other: Charge) -> Bool {
  identical(other, Charge { ..one, child_share: other.child_share })
}

proof fn rates_ignore_shares(one: Charge, other: Charge, legs: [Leg], at: Int, trip: Trip) {
  require differ_only_in_share(one, other), trip.first <= at <= trip.last < legs.size
  claim one.spec_price_on(legs, at, trip) == other.spec_price_on(legs, at, trip)
}
