// Values that the tests of several modules share.
import ./itinerary { ConnectionLimits, Flight }
import ./local_time { LocalTime }
import ./places { AirportCode, Airports }

pub const airports: Airports = Map.of_pairs([
  ("LHR", "GB"),
  ("LGW", "GB"),
  ("EDI", "GB"),
  ("JFK", "US"),
  ("ORD", "US"),
  ("LAX", "US"),
  ("NRT", "JP"),
])

pub const limits = ConnectionLimits { domestic_minutes: 240, international_minutes: 1440 }

// Reads a time in 2027, such as "03-01T09:30:00Z".
pub fn local(text: Str) -> LocalTime {
  LocalTime.read("2027-{text}") else panic("the test's time is malformed")
}

pub fn flight(from: AirportCode, departs: Str, to: AirportCode, arrives: Str) -> Flight {
  Flight { from, to, departs: local(departs), arrives: local(arrives) }
}
