// What stays the same when a site edits its charges, for a booking that has a price both before
// and after.
part of pricing

import ./tariff { Tables }

pub spec fn differ_only_in_charges(one: Tariff, other: Tariff) -> Bool {
  identical(other.tables, Tables { ..one.tables, charges: other.tables.charges })
}

// Whatever else differs among two tariffs' charges, such as one's connection limits, a charge that
// they share costs the same on each flight, and the stops are the same.
pub proof fn charges_are_independent(
  one: Tariff,
  other: Tariff,
  booking: Booking,
  by_one: Breakdown,
  by_other: Breakdown,
  who: Size,
  code: Text,
  at: Size,
) {
  require differ_only_in_charges(one, other)
  require price(one, booking) returns priced and identical(priced, by_one)
  require price(other, booking) returns repriced and identical(repriced, by_other)
  require who < booking.passengers.size, at < booking.flights.size

  spec is_shared = identical(one.tables.charges.get(code), other.tables.charges.get(code))
  spec one_flight = by_one.tickets[who].flights[at]
  spec other_flight = by_other.tickets[who].flights[at]

  claim by_one.stops == by_other.stops
  claim if is_shared {
    one_flight.charges.get(code) == other_flight.charges.get(code)
  }

  one_due = due_of(one, booking, who)
  other_due = due_of(other, booking, who)
  prove one_flight.lists_what_is_due(one_due, at)
  prove other_flight.lists_what_is_due(other_due, at)
  if is_shared and one.tables.charges.get(code) is some(charge) {
    is_due_alike(one_due, other_due, charge, charge, at)
    is_due_alike(one_due, other_due, charge, charge, one_due.first_of_trip(charge, at))
  }
}

// Adding, changing or removing a charge's share changes nothing that's listed for a passenger who's
// too old for it. `charges_are_independent` says the same of the stops and the other charges.
pub proof fn share_changes_nothing_for_adults(
  one: Tariff,
  other: Tariff,
  booking: Booking,
  by_one: Breakdown,
  by_other: Breakdown,
  who: Size,
  code: Text,
  at: Size,
) {
  require differ_only_in_charges(one, other)
  require price(one, booking) returns priced and identical(priced, by_one)
  require price(other, booking) returns repriced and identical(repriced, by_other)
  require who < booking.passengers.size, at < booking.flights.size
  require one.tables.charges.has(code), other.tables.charges.has(code)

  spec before = one.tables.charges[code]
  spec after = other.tables.charges[code]
  spec one_flight = by_one.tickets[who].flights[at]
  spec other_flight = by_other.tickets[who].flights[at]

  require differ_only_in_share(before, after)
  require is_too_old_for_share(before, booking, who), is_too_old_for_share(after, booking, who)

  claim one_flight.charges.get(code) == other_flight.charges.get(code)

  one_due = due_of(one, booking, who)
  other_due = due_of(other, booking, who)
  prove one_flight.lists_what_is_due(one_due, at)
  prove other_flight.lists_what_is_due(other_due, at)
  is_due_alike(one_due, other_due, before, after, at)
  is_due_alike(one_due, other_due, before, after, one_due.first_of_trip(before, at))
}

// A charge is due alike under two tariffs, if it's the same in both but for its child's share, and
// this passenger pays the same part of it in both.
proof fn is_due_alike(one: Due, other: Due, before: Charge, after: Charge, at: Int) {
  require differ_only_in_charges(one.tariff, other.tariff), differ_only_in_share(before, after)
  require identical(one.journey, other.journey), identical(one.passenger, other.passenger)
  require before.spec_share_for(one.passenger, one.journey.start)
    == after.spec_share_for(one.passenger, one.journey.start)
  decreases at
  claim one.without_limit(before, at) == other.without_limit(after, at)
  claim one.times_paid_before(before, at) == other.times_paid_before(after, at)

  if at > 0 {
    is_due_alike(one, other, before, after, at - 1)
    is_due_alike(one, other, before, after, one.first_of_trip(before, at - 1))
  }
}
