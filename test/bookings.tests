// Which bookings are accepted, and what's said of the others.
import json
import ticket_tax { Booking, Charge, Passenger, Rate, Tables }
import server/scenarios
import /src/helpers {
  airports, ann, day, example_booking, example_booking_json, example_tables, fixed, flight, kit,
  local, tables_with,
}
import /src/main { json_of, receipt_of, refusal_of }

// The refusal of the example's booking, once `from` in its text has been changed to `to`.
fn refusal_after(from: Str, to: Str) -> Text {
  refusal_of(booking: example_booking_json.replace(from, to))
}

test "a booking with a mistake gets a message and no price" with scenarios {
  expect refusal_after("JFK", "SFO") == "booking: the airport SFO isn't in the tables"
  expect refusal_after("USD", "EUR") == "booking: the currency EUR isn't in the tables"
  expect refusal_after("9675, ", "") == "booking: passenger 2 needs one fare for each flight"
  expect refusal_after("T19:00", "T16:00")
    == "booking: flight 2 departs before the one before it arrives"
  expect refusal_after("T16:10", "T14:00") == "booking: flight 1 doesn't arrive after it departs"
  expect refusal_after("2018", "2028") == "booking: passenger 2 is born after the journey starts"
  expect refusal_after("9675", "{Int.max_value()}")
    == "booking: an amount is too large to count in 64 bits"
  expect refusal_after("9675", "-1") == `booking: "passengers[1].fares[0]": must be at least 0`
  expect refusal_after("9675", "96.75")
    == `booking: "passengers[1].fares[0]": must be a whole number`
  expect refusal_after("13:00:00-06:00", "13:00:00")
    == `booking: "flights[0].departs": must be a time with its offset, `
      + "such as 2027-03-01T09:30:00+01:00"
}

test "a misspelled field in a booking is refused, and doesn't cost an exemption" with scenarios {
  as_crew = example_booking_json.replace(`"Ann",`, `"Ann", "categories": ["crew"],`)
  printed = json_of(example_tables(), json.decode_strict<Booking>(as_crew))
  expect printed.ends_with(`"total":183234}`)  // 194,692, less a duty of 11,458.

  // Ann is on line 9 of the example's booking.
  expect refusal_of(booking: as_crew.replace("categories", "catagories"))
    == `booking: "passengers[0]": line 9: catagories isn't allowed here. Did you mean categories?`
}

test "a flight of over 48 hours gets a message and no price" with scenarios {
  tables = json.encode(Tables { ..example_tables(), airports })
  var a_week_late = example_booking()
  a_week_late.flights[1].arrives = local("03-09T07:00:00Z")
  a_week_late.flights[2] = flight("LHR", "03-09T11:30:00Z", "CDG", "03-09T13:45:00+01:00")
  expect refusal_of(tables, json.encode(a_week_late))
    == "booking: flight 2 takes more than 48 hours"

  // The clocks show only 43 hours.
  flights = [flight("LHR", "03-01T11:00:00Z", "JFK", "03-03T06:00:01-05:00")]
  a_second_over = Booking { currency: "GBP", flights, passengers: [ann([41_000])] }
  expect refusal_of(tables, json.encode(a_second_over))
    == "booking: flight 1 takes more than 48 hours"
}

test "a passenger of 150 or older gets a message and no price" with scenarios {
  expect refusal_after("2018-09-30", "0018-09-30")
    == "booking: passenger 2 is 150 years or older when the journey starts"
  expect refusal_after("1990-05-17", "1877-03-01")
    == "booking: passenger 1 is 150 years or older when the journey starts"
}

test "a flight of just 48 hours gets a price, for someone who turns 150 on it" with scenarios {
  flights = [flight("JFK", "03-01T19:00:00-05:00", "LHR", "03-04T00:00:00Z")]
  passengers = [Passenger { ..ann([41_000]), born: day("1877-03-02") }, kit([41_000])]
  booking = Booking { currency: "USD", flights, passengers }
  expect receipt_of(example_tables(), booking) == """
    Ann
      JFK to LHR, base fare  410.00
        XF Facility charge     4.50
      Ticket total           414.50

    Kit
      JFK to LHR, base fare  410.00
        XF Facility charge     4.50
      Ticket total           414.50

    Total in USD             829.00
    """
}

test "a charge that takes the total one unit past 2^63 - 1 gets a message and no price"
    with scenarios {
  customs = Charge { name: "Customs fee", on: :arrival, rates: [Rate { price: fixed(720, "USD") }] }
  flights = [flight("LHR", "03-01T11:00:00Z", "JFK", "03-01T14:00:00-05:00")]
  booking = Booking { currency: "USD", flights, passengers: [ann([Int.max_value() - 719])] }
  expect refusal_of(json.encode(tables_with([("YC", customs)])), json.encode(booking))
    == "booking: an amount is too large to count in 64 bits"
}
