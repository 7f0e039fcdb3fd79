// A tax or a fee, and the rules for which flights and passengers it applies to.
import time
import ./itinerary { ConnectionLimits, Leg }
import ./money { Money, Percent, Share }
import ./passengers { Passenger }
import ./places { Area }
import ./trips { Trip }

pub data Charge {
  name: Text,
  on: Event,
  connections: ConnectionRule = :charged,
  connection_limits: ConnectionLimits? = none,  // In place of the tables', for this charge alone.
  exempt_under_age: Age? = none,
  exempt_categories: List<Text> = [],
  child_share: ChildShare? = none,  // Paid by a child who isn't exempt.
  max_per_journey: Times? = none,  // For each passenger. The earliest flights pay.
  max_per_trip: Times? = none,  // The same, for each trip. A flight pays only within both limits.
  rates: List<Rate>,  // The first one that covers a flight sets the price.
}

pub data ChildShare { under_age: Age, percent: Share }

pub type Age = Int where it >= 0
pub type Times = Int where it >= 0

// The end of the flight whose stop decides whether the passenger is connecting.
pub type Event = departure | arrival

pub type ConnectionRule = charged | exempt | only

// A condition that's none holds for every flight.
pub data Rate {
  from: Area? = none,
  to: Area? = none,
  route: Route? = none,
  trip_from: Area? = none,
  trip_to: Area? = none,
  trip_route: Route? = none,
  price: Price,
}

pub type Route = domestic | international

// A percentage is taken of the flight's base fare, and never of other charges.
pub type Price = fixed(Money) | percent(Percent)

// Each spec_NAME below restates one of README.md's rules, and the function NAME after it is proved
// to agree. A rule mustn't call the code that it judges, or one slip would change both.

// Whether the charge's rule for connections lets it apply to the flight `at`, which is in `trip`.
internal spec fn Charge.spec_fits_stop(self, at: Int, trip: Trip) -> Bool {
  connects_before = at != trip.first
  connects_after = at != trip.last
  match (@connections, @on) {
    (:charged, _) => true
    (:exempt, :departure) => not connects_before
    (:exempt, :arrival) => not connects_after
    (:only, :departure) => connects_before
    (:only, :arrival) => connects_after
  }
}

internal fn Charge.fits_stop(self, at: Size, trip: Trip) -> Bool {
  claim result == @spec_fits_stop(at, trip)

  is_connecting = match @on {
    :departure => at != trip.first
    :arrival => at != trip.last
  }

  match @connections {
    :charged => true
    :exempt => not is_connecting
    :only => is_connecting
  }
}

spec fn Route.spec_matches(self, is_domestic: Bool) -> Bool {
  match self {
    :domestic => is_domestic
    :international => not is_domestic
  }
}

fn Route.matches(self, is_domestic: Bool) -> Bool {
  claim result == @spec_matches(is_domestic)

  (self is :domestic) == is_domestic
}

// Whether the flight `at` and its trip meet all of the rate's conditions.
internal spec fn Rate.spec_covers(self, legs: [Leg], at: Int, trip: Trip) -> Bool {
  require trip.first <= at <= trip.last < legs.size

  (if @from is some(area) { legs[at].from.spec_is_in(area) })
    and (if @to is some(area) { legs[at].to.spec_is_in(area) })
    and (if @route is some(route) { route.spec_matches(legs[at].is_domestic) })
    and (if @trip_from is some(area) { legs[trip.first].from.spec_is_in(area) })
    and (if @trip_to is some(area) { legs[trip.last].to.spec_is_in(area) })
    and if @trip_route is some(route) { route.spec_matches(trip.is_domestic) }
}

internal fn Rate.covers(self, legs: [Leg], at: Size, trip: Trip) -> Bool {
  require trip.first <= at <= trip.last < legs.size
  claim result == @spec_covers(legs, at, trip)

  leg = legs[at]
  if @route is some(route) and not route.matches(leg.is_domestic) { return false }
  if @from is some(area) and not leg.from.is_in(area) { return false }
  if @to is some(area) and not leg.to.is_in(area) { return false }
  if @trip_route is some(route) and not route.matches(trip.is_domestic) { return false }
  if @trip_from is some(area) and not legs[trip.first].from.is_in(area) { return false }
  if @trip_to is some(area) and not legs[trip.last].to.is_in(area) { return false }
  true
}

// The price of the first rate that the flight meets, or none if the charge doesn't apply to it.
internal spec fn Charge.spec_price_on(self, legs: [Leg], at: Int, trip: Trip) -> Price? {
  opaque

  require trip.first <= at <= trip.last < legs.size

  if not @spec_fits_stop(at, trip) { return none }
  first = try @rates.find_where(rate => rate.spec_covers(legs, at, trip))
  @rates[first].price
}

// Returns none if the charge doesn't apply to the flight `at`, which is in `trip`.
internal fn Charge.price_on(self, legs: [Leg], at: Size, trip: Trip) -> Price? {
  require trip.first <= at <= trip.last < legs.size
  claim result == @spec_price_on(legs, at, trip)

  // A passenger who's only changing planes doesn't pay a charge that exempts connections.
  claim if @connections is :exempt and result is not none {
    at == if @on is :departure { trip.first } else { trip.last }
  }

  if not @fits_stop(at, trip) { return none }
  rate = try @rates.first_where(each_rate => each_rate.covers(legs, at, trip))
  rate.price
}

// Whether the passenger is too young for the charge on `start`, or in a category that it exempts.
internal spec fn Charge.spec_exempts(self, passenger: Passenger, start: time.Date) -> Bool {
  (@exempt_under_age is some(age) and passenger.spec_is_under(age, start))
    or any category in @exempt_categories { passenger.categories.has(category) }
}

// Whether this passenger is let off the charge, on a journey that starts on `start`.
internal fn Charge.exempts(self, passenger: Passenger, start: time.Date) -> Bool {
  claim result == @spec_exempts(passenger, start)

  is_child = @exempt_under_age is some(age) and passenger.is_under(age, start)
  is_child or passenger.categories.any(category => @exempt_categories.has(category))
}

// The share that the passenger pays by their age on `start`, or none if they pay in full.
internal spec fn Charge.spec_share_for(self, passenger: Passenger, start: time.Date) -> Share? {
  match @child_share {
    some(child) if passenger.spec_is_under(child.under_age, start) => child.percent
    _ => none
  }
}

// Returns none if this passenger pays the whole charge, on a journey that starts on `start`.
internal fn Charge.share_for(self, passenger: Passenger, start: time.Date) -> Share? {
  claim result == @spec_share_for(passenger, start)

  child = try @child_share
  if passenger.is_under(child.under_age, start) { child.percent } else { none }
}

// Whether both limits allow one more payment, after this many.
internal spec fn Charge.spec_has_room(self, on_trip: Int, on_journey: Int) -> Bool {
  (if @max_per_trip is some(per_trip) { on_trip < per_trip })
    and if @max_per_journey is some(per_journey) { on_journey < per_journey }
}

// Whether a passenger who has paid the charge this often is still below both of its limits.
internal fn Charge.has_room(self, paid_on_trip: Int, paid_on_journey: Int) -> Bool {
  claim result == @spec_has_room(paid_on_trip, paid_on_journey)

  if @max_per_trip is some(per_trip) and paid_on_trip >= per_trip { return false }
  if @max_per_journey is some(per_journey) and paid_on_journey >= per_journey { return false }
  true
}
