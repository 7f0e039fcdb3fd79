// A tax or a fee, and the rules for which flights and passengers it applies to.
import time
import ./itinerary { ConnectionLimits, Leg }
import ./money { Money, Percent, Share }
import ./passengers { Passenger }
import ./places { Area, Place }
import ./trips { Trip }

pub data Charge {
  name: Text,
  on: Event,
  connections: ConnectionRule = :charged,
  connection_limits: ConnectionLimits? = none,  // In place of the tables', for this charge alone.
  exempt_under_age: Age? = none,
  exempt_categories: List<Text> = [],
  child_share: ChildShare? = none,  // Paid by a child who isn't exempt.
  max_per_journey: Times? = none,  // For each passenger. The earliest flights pay.
  max_per_trip: Times? = none,  // The same, for each trip. A flight pays only within both limits.
  rates: List<Rate>,  // The first one that covers a flight sets the price.
}

pub data ChildShare { under_age: Age, percent: Share }

pub type Age = Int where it >= 0
pub type Times = Int where it >= 0

// The end of the flight whose stop decides whether the passenger is connecting.
pub type Event = departure | arrival

pub type ConnectionRule = charged | exempt | only

// A condition that's none holds for every flight.
pub data Rate {
  from: Area? = none,
  to: Area? = none,
  route: Route? = none,
  trip_from: Area? = none,
  trip_to: Area? = none,
  trip_route: Route? = none,
  price: Price,
}

pub type Route = domestic | international

// A percentage is taken of the flight's base fare, and never of other charges.
pub type Price = fixed(Money) | percent(Percent)

// The spec functions here restate README.md's rules for the claims. They mustn't call the code that
// they judge, or one slip would change both.

// Whether the charge's rule for connections lets it apply to the flight `at`, which is in `trip`.
internal spec fn Charge.spec_fits_stop(self, at: Int, trip: Trip) -> Bool {
  connects_before = at != trip.first
  connects_after = at != trip.last
  match (@connections, @on) {
    (:charged, _) => true
    (:exempt, :departure) => not connects_before
    (:exempt, :arrival) => not connects_after
    (:only, :departure) => connects_before
    (:only, :arrival) => connects_after
  }
}

pub spec fn is_place_allowed(place: Place, condition: Area?) -> Bool {
  area = condition else return true
  any code in area { code == place.airport or code == place.country }
}

pub spec fn is_route_allowed(is_domestic: Bool, condition: Route?) -> Bool {
  match condition {
    none => true
    some(:domestic) => is_domestic
    some(:international) => not is_domestic
  }
}

// Whether the flight `at` and its trip meet all of the rate's conditions.
internal spec fn Rate.spec_covers(self, legs: [Leg], at: Int, trip: Trip) -> Bool {
  require trip.first <= at <= trip.last < legs.size

  is_place_allowed(legs[at].from, @from)
    and is_place_allowed(legs[at].to, @to)
    and is_route_allowed(legs[at].is_domestic, @route)
    and is_place_allowed(legs[trip.first].from, @trip_from)
    and is_place_allowed(legs[trip.last].to, @trip_to)
    and is_route_allowed(trip.is_domestic, @trip_route)
}

// The price of the first rate that the flight meets, or none if the charge doesn't apply to it.
internal spec fn Charge.spec_price_on(self, legs: [Leg], at: Int, trip: Trip) -> Price? {
  opaque

  require trip.first <= at <= trip.last < legs.size

  if not @spec_fits_stop(at, trip) { return none }
  first = try @rates.find_where(rate => rate.spec_covers(legs, at, trip))
  @rates[first].price
}

// Whether the passenger is too young for the charge on `start`, or in a category that it exempts.
internal spec fn Charge.spec_exempts(self, passenger: Passenger, start: time.Date) -> Bool {
  (@exempt_under_age is some(age) and passenger.spec_is_under(age, start))
    or any category in @exempt_categories { passenger.categories.has(category) }
}

// The share that the passenger pays by their age on `start`, or none if they pay in full.
internal spec fn Charge.spec_share_for(self, passenger: Passenger, start: time.Date) -> Share? {
  match @child_share {
    some(child) if passenger.spec_is_under(child.under_age, start) => child.percent
    _ => none
  }
}

// Whether both limits allow one more payment, after this many.
internal spec fn Charge.spec_has_room(self, on_trip: Int, on_journey: Int) -> Bool {
  (if @max_per_trip is some(per_trip) { on_trip < per_trip })
    and if @max_per_journey is some(per_journey) { on_journey < per_journey }
}

internal fn Charge.fits_stop(self, at: Size, trip: Trip) -> Bool {
  claim result == @spec_fits_stop(at, trip)

  is_connecting = match @on {
    :departure => at != trip.first
    :arrival => at != trip.last
  }

  match @connections {
    :charged => true
    :exempt => not is_connecting
    :only => is_connecting
  }
}

fn Route.matches(self, is_domestic: Bool) -> Bool { (self is :domestic) == is_domestic }

internal fn Rate.covers(self, legs: [Leg], at: Size, trip: Trip) -> Bool {
  require trip.first <= at <= trip.last < legs.size
  claim result == @spec_covers(legs, at, trip)

  leg = legs[at]
  if @route is some(route) and not route.matches(leg.is_domestic) { return false }
  if @from is some(area) and not leg.from.is_in(area) { return false }
  if @to is some(area) and not leg.to.is_in(area) { return false }
  if @trip_route is some(route) and not route.matches(trip.is_domestic) { return false }
  if @trip_from is some(area) and not legs[trip.first].from.is_in(area) { return false }
  if @trip_to is some(area) and not legs[trip.last].to.is_in(area) { return false }
  true
}

// Returns none if the charge doesn't apply to the flight `at`, which is in `trip`.
internal fn Charge.price_on(self, legs: [Leg], at: Size, trip: Trip) -> Price? {
  require trip.first <= at <= trip.last < legs.size
  claim result == @spec_price_on(legs, at, trip)

  // A passenger who's only changing planes doesn't pay a charge that exempts connections.
  claim if @connections is :exempt and result is not none {
    at == if @on is :departure { trip.first } else { trip.last }
  }

  if not @fits_stop(at, trip) { return none }
  rate = try @rates.first_where(each_rate => each_rate.covers(legs, at, trip))
  rate.price
}

// Whether this passenger is let off the charge, on a journey that starts on `start`.
internal fn Charge.exempts(self, passenger: Passenger, start: time.Date) -> Bool {
  claim result == @spec_exempts(passenger, start)

  is_child = @exempt_under_age is some(age) and passenger.age_on(start) < age
  is_child or passenger.categories.any(category => @exempt_categories.has(category))
}

// Returns none if this passenger pays the whole charge, on a journey that starts on `start`.
internal fn Charge.share_for(self, passenger: Passenger, start: time.Date) -> Share? {
  claim result == @spec_share_for(passenger, start)

  child = try @child_share
  if passenger.age_on(start) < child.under_age { child.percent } else { none }
}

// Whether a passenger who has paid the charge this often has reached either of its limits.
internal fn Charge.is_used_up(self, paid_on_trip: Int, paid_on_journey: Int) -> Bool {
  (@max_per_trip is some(per_trip) and paid_on_trip >= per_trip)
    or (@max_per_journey is some(per_journey) and paid_on_journey >= per_journey)
}
