// Divides a journey into trips, which are its longest runs of flights with unbroken connections.
import ./itinerary { ConnectionLimits, Leg }

// `first` and `last` are positions among the journey's legs.
pub data Trip { first: Size, last: Size, is_domestic: Bool }

// Whether an unbroken connection comes before the flight `at`, by these limits.
pub spec fn spec_connects_before(legs: [Leg], at: Int, limits: ConnectionLimits) -> Bool {
  if at <= 0 or at >= legs.size { return false }
  layover = legs[at].layover_before else return false
  minutes = if layover.is_domestic { limits.domestic_minutes } else { limits.international_minutes }
  layover.break_reason is none and layover.wait.micros() <= minutes * 60_000_000
}

// The first flight of the trip that the flight `at` is in.
pub spec fn first_of_trip(legs: [Leg], at: Int, limits: ConnectionLimits) -> Int {
  decreases at
  claim min(0, at) <= result <= at

  if spec_connects_before(legs, at, limits) { first_of_trip(legs, at - 1, limits) } else { at }
}

pub spec fn last_of_trip(legs: [Leg], at: Int, limits: ConnectionLimits) -> Int {
  decreases legs.size - at
  claim at <= result <= max(at, legs.size - 1)

  if spec_connects_before(legs, at + 1, limits) { last_of_trip(legs, at + 1, limits) } else { at }
}

// The trip that the flight `at` is in.
pub spec fn spec_trip_at(legs: [Leg], at: Int, limits: ConnectionLimits) -> Trip {
  require 0 <= at < legs.size, legs.size <= 1 << 56  // A position has to fit in a Size.

  first = first_of_trip(legs, at, limits)
  last = last_of_trip(legs, at, limits)
  Trip { first, last, is_domestic: every index in first..=last { legs[index].is_domestic } }
}

// A trip is connected all the way through, and not at either end. All of its flights agree on it.
pub proof fn is_a_longest_run(legs: [Leg], at: Int, limits: ConnectionLimits) {
  spec first = first_of_trip(legs, at, limits)
  spec last = last_of_trip(legs, at, limits)

  claim not spec_connects_before(legs, first, limits)
    and not spec_connects_before(legs, last + 1, limits)
  claim every other in first + 1..=last { spec_connects_before(legs, other, limits) }
  claim every other in first..=last {
    first_of_trip(legs, other, limits) == first and last_of_trip(legs, other, limits) == last
  }
}

fn connects_before(legs: [Leg], at: Size, limits: ConnectionLimits) -> Bool {
  require 0 < at < legs.size
  claim result == spec_connects_before(legs, at, limits)

  layover = legs[at].layover_before else return false
  layover.break_reason is none and layover.is_within(limits)
}

// Returns the trip that begins with the flight `first`. It's inline because a journey of stopovers
// calls it for every passenger, flight and charge.
pub inline fn trip_at(legs: [Leg], first: Size, limits: ConnectionLimits) -> Trip {
  require first < legs.size
  proved require not spec_connects_before(legs, first, limits)
  claim result == spec_trip_at(legs, first, limits)

  var last = first, is_domestic = legs[first].is_domestic
  while last + 1 < legs.size and connects_before(legs, last + 1, limits) {
    last += 1
    is_domestic = is_domestic and legs[last].is_domestic
  }

  Trip { first, last, is_domestic }
}
