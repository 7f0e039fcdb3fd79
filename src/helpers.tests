// Values that the tests of several modules share.
import json
import time
import ./charges { Charge, ChildShare, Price }
import ./itinerary { ConnectionLimits, Flight }
import ./local_time { LocalTime }
import ./money { Amount, Currency, CurrencyCode, Money }
import ./passengers { Passenger }
import ./places { AirportCode, Airports }
import ./pricing { Booking }
import ./tariff { Tables }

pub const example_tables_json: Str = embed "../example/tables.json"
pub const example_booking_json: Str = embed "../example/booking.json"

pub fn example_tables() -> Tables { json.decode_strict<Tables>(example_tables_json) }
pub fn example_booking() -> Booking { json.decode_strict<Booking>(example_booking_json) }

pub const airports: Airports = Map.of_pairs([
  ("LHR", "GB"),
  ("LGW", "GB"),
  ("EDI", "GB"),
  ("JFK", "US"),
  ("ORD", "US"),
  ("LAX", "US"),
  ("DEN", "US"),
  ("CDG", "FR"),
  ("NCE", "FR"),
  ("AMS", "NL"),
  ("NRT", "JP"),
])

pub const limits = ConnectionLimits { domestic_minutes: 240, international_minutes: 1440 }

pub fn day(text: Str) -> time.Date {
  time.Date.parse(text) else panic("the test's date is malformed")
}

// Reads a time without its year, such as "03-01T09:30:00Z".
pub fn local(text: Str, year: Int = 2027) -> LocalTime {
  LocalTime.read("{year}-{text}") else panic("the test's time is malformed")
}

pub fn flight(from: AirportCode, departs: Str, to: AirportCode, arrives: Str) -> Flight {
  Flight { from, to, departs: local(departs), arrives: local(arrives) }
}

// A flight of two hours from each airport to the next, with these waits between them.
pub fn flights_through(route: [AirportCode], waits: [Duration]) -> List<Flight> {
  require route.size == waits.size + 2

  var flights = List<Flight>(), now = local("03-01T06:00:00Z").instant
  for at in 0..route.size - 1 {
    if at > 0 { now += 2h + waits[at - 1] }
    flights.push(Flight {
      from: route[at],
      to: route[at + 1],
      departs: LocalTime { instant: now, offset: 0 },
      arrives: LocalTime { instant: now + 2h, offset: 0 },
    })
  }

  flights
}

// An adult.
pub fn ann(fares: [Amount]) -> Passenger {
  Passenger { name: "Ann", born: day("1990-05-17"), fares }
}

// A child who's 8 in March 2027.
pub fn kit(fares: [Amount]) -> Passenger {
  Passenger { name: "Kit", born: day("2018-09-30"), fares }
}

pub const half_under_12 = ChildShare { under_age: 12, percent: 50 }

pub fn fixed(amount: Amount, currency: CurrencyCode) -> Price { :fixed(Money { amount, currency }) }

pub fn tables_with(charges: [(Text, Charge)]) -> Tables {
  Tables {
    airports,
    connection_limits: limits,
    currencies: Map.of_pairs([
      ("USD", Currency { decimals: 2 }),
      ("GBP", Currency { decimals: 2, rounding: :down }),
      ("JPY", Currency { decimals: 0, round_to: 10, rounding: :up }),
    ]),
    exchange_rates: Map.of_pairs([
      ("GBP", Map.of_pairs([("USD", 1.25), ("JPY", 189.2)])),
      ("USD", Map.of_pairs([("JPY", 151.37)])),
    ]),
    charges: Map.of_pairs(charges),
  }
}
