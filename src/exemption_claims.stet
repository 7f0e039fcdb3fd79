// What a passenger can rely on about being let off a charge, for their category or a connection.
part of pricing

import ./due { exempt_charge_is_first_on_trip }

// Nobody pays a charge that exempts their category, or the unbroken connection that they're making.
// These claims don't mention Due, so they'd catch a mistake that it shared with the code.
pub proof fn exemptions_are_honored(
  tariff: Tariff,
  booking: Booking,
  breakdown: Breakdown,
  who: Size,
  at: Size,
) {
  require price(tariff, booking) returns priced and identical(priced, breakdown)
  require who < booking.passengers.size, at < booking.flights.size

  spec flights = breakdown.tickets[who].flights

  claim flights[at].spares_categories(tariff, booking.passengers[who])
  claim every code, charge in tariff.tables.charges {
    if charge.connections is :exempt and is_connecting_after(tariff, booking, charge, at) {
      not flights[if charge.on is :arrival { at } else { at + 1 }].charges.has(code)
    }
  }

  due = due_of(tariff, booking, who)
  tickets.listed_charges_apply(flights[at], due, at)
  if at + 1 < flights.size { tickets.listed_charges_apply(flights[at + 1], due, at + 1) }
}

// Someone who flies straight back, or on from another country, isn't changing planes. They never
// pay a transfer fee for it, and they're let off no duty. The first claim doesn't mention Due, and
// neither mentions the rule for broken connections.
pub proof fn is_not_charged_as_a_transfer(
  tariff: Tariff,
  booking: Booking,
  breakdown: Breakdown,
  who: Size,
  at: Size,
) {
  require price(tariff, booking) returns priced and identical(priced, breakdown)
  require who < booking.passengers.size, at + 1 < booking.flights.size
  require booking.flights[at + 1].to == booking.flights[at].from
    or tariff.tables.airports.get(booking.flights[at + 1].from)
      != tariff.tables.airports.get(booking.flights[at].to)

  spec flights = breakdown.tickets[who].flights
  spec due = due_of(tariff, booking, who)

  claim every code, charge in tariff.tables.charges {
    index = if charge.on is :arrival { at } else { at + 1 }
    if charge.connections is :only { not flights[index].charges.has(code) }
  }

  claim every code, charge in tariff.tables.charges {
    index = if charge.on is :arrival { at } else { at + 1 }
    if charge.connections is :exempt
        and charge.max_per_journey is none
        and charge.max_per_trip != 0 {
      due.without_limit(Charge { ..charge, connections: :charged }, index)
        == some(flights[index].charges.get(code) else 0)
    }
  }

  tickets.listed_charges_apply(flights[at], due, at)
  tickets.listed_charges_apply(flights[at + 1], due, at + 1)
  prove due.journey.legs[at + 1].layover_before?.break_reason is not none
  prove every _, charge in tariff.tables.charges {
    if charge.connections is :exempt and charge.on is :arrival {
      due.times_paid_before(charge, at)
        == due.times_paid_before(charge, due.first_of_trip(charge, at))
    }
  } by {
    exempt_charge_is_first_on_trip(due, charge, at, at)
  }
}
