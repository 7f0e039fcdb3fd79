// What a passenger owes for a journey. The claims on tickets are judged by this, and nothing here
// is run. It mustn't call the code that prices a ticket, or one slip would change both.
import ./charges { Charge }
import ./passengers { Passenger }
import ./tariff { Tariff }
import ./tickets { Journey }
import ./trips { Trip }

// All that one ticket's price depends on.
pub spec data Due { tariff: Tariff, journey: Journey, passenger: Passenger }

// The trip that the flight `at` is in, as this charge sees it.
pub spec fn Due.trip(self, charge: Charge, at: Int) -> Trip {
  require 0 <= at < @journey.legs.size

  trips.spec_trip_at(@journey.legs, at, @tariff.spec_limits_for(charge))
}

pub spec fn Due.first_of_trip(self, charge: Charge, at: Int) -> Int {
  trips.first_of_trip(@journey.legs, at, @tariff.spec_limits_for(charge))
}

// What the charge would come to on the flight `at`, if it had no limit. It's none if the tables
// can't say.
pub spec fn Due.without_limit(self, charge: Charge, at: Int) -> Int? {
  claim (result else 0) >= 0

  if at < 0 or at >= @journey.legs.size { return 0 }
  fare = @passenger.fares.get(at) else return 0
  price = charge.spec_price_on(@journey.legs, at, @trip(charge, at)) else return 0
  if charge.spec_exempts(@passenger, @journey.start) { return 0 }
  share = charge.spec_share_for(@passenger, @journey.start)
  @tariff.spec_cost(price, fare, @journey.currency, share)
}

// How many flights before `at` pay the charge. One that either limit spares isn't counted.
pub spec fn Due.times_paid_before(self, charge: Charge, at: Int) -> Int {
  decreases at
  claim 0 <= result <= max(at, 0)
  claim if charge.max_per_journey is some(limit) { result <= limit }

  if at <= 0 { return 0 }
  previous = at - 1
  on_journey = @times_paid_before(charge, previous)
  on_trip = on_journey - @times_paid_before(charge, @first_of_trip(charge, previous))
  pays = charge.spec_has_room(on_trip, on_journey) and @without_limit(charge, previous) != 0
  if pays { on_journey + 1 } else { on_journey }
}

// What's due of the charge on the flight `at`. It's none if the tables can't say.
pub spec fn Due.amount(self, charge: Charge, at: Int) -> Int? {
  claim (result else 0) >= 0

  on_journey = @times_paid_before(charge, at)
  on_trip = on_journey - @times_paid_before(charge, @first_of_trip(charge, at))
  if not charge.spec_has_room(on_trip, on_journey) { return 0 }
  @without_limit(charge, at)
}

// Whether the tables say what's due of every charge on the flight `at`.
pub spec fn Due.is_known_on(self, at: Int) -> Bool {
  every _, charge in @tariff.tables.charges { @amount(charge, at) is not none }
}

pub spec fn Due.is_known(self) -> Bool {
  every at in 0..@journey.legs.size { @is_known_on(at) }
}

// The fare and the known charges of the flight `at`, however large that is.
pub spec fn Due.flight_total(self, at: Int) -> Int {
  claim result >= 0

  (@passenger.fares.get(at) else 0)
    + @tariff.tables.charges.entry_list().sum(entry => @amount(entry.value, at) else 0)
}

pub spec fn Due.total(self) -> Int {
  claim result >= 0

  range_list(0, @journey.legs.size).sum(at => @flight_total(at))
}

// A charge that exempts connections can fall on only one flight of a trip, so none of the flights
// from the trip's first to `until` has paid it.
pub proof fn exempt_charge_is_first_on_trip(due: Due, charge: Charge, at: Int, until: Int) {
  spec first = due.first_of_trip(charge, at)

  require 0 <= at < due.journey.legs.size, first <= until <= at
  require charge.connections is :exempt, charge.spec_fits_stop(at, due.trip(charge, at))
  decreases until

  claim due.times_paid_before(charge, until) == due.times_paid_before(charge, first)

  if until > first {
    trips.is_a_longest_run(due.journey.legs, at, due.tariff.spec_limits_for(charge))
    exempt_charge_is_first_on_trip(due, charge, at, until - 1)
  }
}
