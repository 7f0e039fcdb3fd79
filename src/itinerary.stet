// Checks a journey's flights, and classifies the stops between them.
import json { Json }
import time
import ./local_time { LocalTime }
import ./places { AirportCode, Airports, Place }

pub data Flight { from: AirportCode, to: AirportCode, departs: LocalTime, arrives: LocalTime }

// A flight that takes longer has a mistyped date, which could turn a stopover into a connection.
const max_flight_hours = 48

pub type Minutes = Int where it >= 0

// The longest waits that still count as connections.
pub data ConnectionLimits {
  domestic_minutes: Minutes,  // Between two flights that are both within the same country.
  international_minutes: Minutes,
}

pub type StopKind = connection | stopover

// Why a wait that's short enough for a connection isn't just a change of planes.
pub type BreakReason = changing_country | turning_back

pub data Stop {
  kind: StopKind,  // This goes by the wait alone.
  wait: time.Seconds,
  broken_by: BreakReason? = none,  // A stopover is never broken.
}

Stop is Json { wait as "wait_seconds" }

// What happens between two flights, whatever the limits are. The breakdown judges it by the
// tables' limits, and each charge by the limits that its trips go by.
pub data Layover {
  wait: Duration,
  is_domestic: Bool,           // Whether both flights stay within one country.
  break_reason: BreakReason?,  // What would break a connection here, however long the wait is.
}

// A flight, and the layover before it. The journey's first leg has none.
pub data Leg { from: Place, to: Place, is_domestic: Bool, layover_before: Layover? }

// Flights are numbered from 1.
pub type ItineraryError =
  | no_flights
  | unknown_airport(AirportCode)
  | arrives_too_early(flight: Int)
  | departs_too_early(flight: Int)
  | takes_too_long(flight: Int)

pub ItineraryError is Shown {
  fn text(self) -> Text {
    match self {
      :no_flights => "the booking has no flights"
      :unknown_airport(airport) => "the airport {airport} isn't in the tables"
      :arrives_too_early(flight) => "flight {flight} doesn't arrive after it departs"
      :departs_too_early(flight) => "flight {flight} departs before the one before it arrives"
      :takes_too_long(flight) => "flight {flight} takes more than {max_flight_hours} hours"
    }
  }
}

// The microseconds that really pass between two flights. No local clock is mentioned here.
pub spec fn elapsed_between(inbound: Flight, outbound: Flight) -> Int {
  outbound.departs.instant.micros() - inbound.arrives.instant.micros()
}

pub spec fn spec_stays_in_one_country(
  inbound: Flight,
  outbound: Flight,
  airports: Airports,
) -> Bool {
  home = airports.get(inbound.from)
  airports.get(inbound.to) == home
    and airports.get(outbound.from) == home
    and airports.get(outbound.to) == home
}

pub spec fn is_connection(
  inbound: Flight,
  outbound: Flight,
  airports: Airports,
  limits: ConnectionLimits,
) -> Bool {
  is_domestic = spec_stays_in_one_country(inbound, outbound, airports)
  minutes = if is_domestic { limits.domestic_minutes } else { limits.international_minutes }
  elapsed_between(inbound, outbound) <= minutes * 60_000_000
}

pub spec fn changes_country(inbound: Flight, outbound: Flight, airports: Airports) -> Bool {
  airports.get(outbound.from) != airports.get(inbound.to)
}

pub spec fn turns_back(inbound: Flight, outbound: Flight, airports: Airports) -> Bool {
  was_international = airports.get(inbound.from) != airports.get(inbound.to)
  outbound.to == inbound.from
    or (was_international and airports.get(outbound.to) == airports.get(inbound.from))
}

pub spec fn is_unbroken_connection(
  inbound: Flight,
  outbound: Flight,
  airports: Airports,
  limits: ConnectionLimits,
) -> Bool {
  is_connection(inbound, outbound, airports, limits)
    and not changes_country(inbound, outbound, airports)
    and not turns_back(inbound, outbound, airports)
}

// The first reason that would break a connection between two flights.
pub spec fn spec_break_reason(
  inbound: Flight,
  outbound: Flight,
  airports: Airports,
) -> BreakReason? {
  if changes_country(inbound, outbound, airports) { return :changing_country }
  if turns_back(inbound, outbound, airports) { return :turning_back }
  none
}

// Whether `stop` is right for the wait between two flights.
pub spec fn is_stop_between(
  stop: Stop,
  inbound: Flight,
  outbound: Flight,
  airports: Airports,
  limits: ConnectionLimits,
) -> Bool {
  connects = is_connection(inbound, outbound, airports, limits)
  stop.wait.micros() == elapsed_between(inbound, outbound)
    and (stop.kind is :connection) == connects
    and stop.broken_by
      == if connects { spec_break_reason(inbound, outbound, airports) } else { none }
}

// Whether there are flights, and their times are in order. Their airports needn't join up.
pub spec fn is_in_order(flights: [Flight]) -> Bool {
  flights.size > 0
    and (every flight in flights { flight.departs.instant < flight.arrives.instant })
    and every at in 1..flights.size { elapsed_between(flights[at - 1], flights[at]) >= 0 }
}

// Whether each flight really takes 48 hours or less. No local clock is mentioned here.
pub spec fn has_plausible_durations(flights: [Flight]) -> Bool {
  every flight in flights {
    flight.arrives.instant.micros() - flight.departs.instant.micros() <= 48 * 3_600_000_000
  }
}

pub spec fn has_known_airports(flights: [Flight], airports: Airports) -> Bool {
  every flight in flights { airports.has(flight.from) and airports.has(flight.to) }
}

// The layover before the flight `at`. There's none at either end of the journey.
pub spec fn spec_layover_before(flights: [Flight], at: Int, airports: Airports) -> Layover? {
  if at <= 0 or at >= flights.size { return none }
  Layover {
    wait: flights[at].departs.instant - flights[at - 1].arrives.instant,
    is_domestic: spec_stays_in_one_country(flights[at - 1], flights[at], airports),
    break_reason: spec_break_reason(flights[at - 1], flights[at], airports),
  }
}

// Each flight's own airports, the countries that the tables give them, and the layover before it.
pub spec fn spec_legs_of(flights: [Flight], airports: Airports) -> [Leg] {
  require has_known_airports(flights, airports)

  range_list(0, flights.size).map(at => Leg {
    from: Place { airport: flights[at].from, country: airports[flights[at].from] },
    to: Place { airport: flights[at].to, country: airports[flights[at].to] },
    is_domestic: airports[flights[at].from] == airports[flights[at].to],
    layover_before: spec_layover_before(flights, at, airports),
  })
}

fn break_reason(inbound: Flight, outbound: Flight, airports: Airports) -> BreakReason? {
  came_from = airports.get(inbound.from)
  landed_in = airports.get(inbound.to)
  if airports.get(outbound.from) != landed_in { return :changing_country }
  if outbound.to == inbound.from { return :turning_back }
  if came_from != landed_in and airports.get(outbound.to) == came_from { return :turning_back }
  none
}

fn stays_in_one_country(inbound: Flight, outbound: Flight, airports: Airports) -> Bool {
  home = airports.get(inbound.from)
  others = [inbound.to, outbound.from, outbound.to]
  others.all(airport => airports.get(airport) == home)
}

fn layover_before(flights: [Flight], at: Size, airports: Airports) -> Layover? {
  require at < flights.size
  claim result == spec_layover_before(flights, at, airports)

  inbound = try flights.get(at - 1)
  outbound = flights[at]
  Layover {
    wait: outbound.departs.instant - inbound.arrives.instant,
    is_domestic: stays_in_one_country(inbound, outbound, airports),
    break_reason: break_reason(inbound, outbound, airports),
  }
}

// This is the one place where a wait is compared with its limit.
internal fn Layover.is_within(self, limits: ConnectionLimits) -> Bool {
  minutes = if @is_domestic { limits.domestic_minutes } else { limits.international_minutes }
  @wait <= 1m * minutes
}

fn Layover.to_stop(self, limits: ConnectionLimits) -> Stop {
  if not @is_within(limits) { return Stop { kind: :stopover, wait: @wait } }
  Stop { kind: :connection, wait: @wait, broken_by: @break_reason }
}

fn locate(airport: AirportCode, airports: Airports) -> Place {
  country = airports.get(airport) else fail ItineraryError.unknown_airport(airport)
  Place { airport, country }
}

fn check_times(flights: [Flight]) {
  claim succeeds == (is_in_order(flights) and has_plausible_durations(flights))

  if flights.is_empty() { fail ItineraryError.no_flights }
  for at, flight in flights {
    if flight.arrives.instant <= flight.departs.instant {
      fail ItineraryError.arrives_too_early(at + 1)
    }

    if at > 0 and flight.departs.instant < flights[at - 1].arrives.instant {
      fail ItineraryError.departs_too_early(at + 1)
    }

    if flight.arrives.instant - flight.departs.instant > 1h * max_flight_hours {
      fail ItineraryError.takes_too_long(at + 1)
    }
  }
}

// Returns a leg for each flight. The flights have to be in the order in which they're flown.
pub fn legs_of(flights: [Flight], airports: Airports) -> List<Leg> {
  claim succeeds
    == (is_in_order(flights)
      and has_plausible_durations(flights)
      and has_known_airports(flights, airports))
  claim if succeeds { result == spec_legs_of(flights, airports) }
  claim if succeeds { result.size == flights.size and flights.size > 0 }
  claim if succeeds { result[0].layover_before is none }
  claim if succeeds {
    every at in 1..flights.size {
      result[at].layover_before is some(layover) and every limits: ConnectionLimits {
        is_stop_between(layover.to_stop(limits), flights[at - 1], flights[at], airports, limits)
      }
    }
  }

  check_times(flights)
  var legs = List<Leg>()
  for at, flight in flights {
    from = locate(flight.from, airports)
    to = locate(flight.to, airports)
    is_domestic = from.country == to.country
    legs.push(Leg { from, to, is_domestic, layover_before: layover_before(flights, at, airports) })
  }

  legs
}

// Returns the stop after each leg but the last.
pub fn stops_of(legs: [Leg], limits: ConnectionLimits) -> List<Stop> {
  legs[1..].map(leg => {
    layover = leg.layover_before else panic("a layover comes before each later leg")
    layover.to_stop(limits)
  })
}
