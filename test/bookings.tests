// Which bookings are accepted, and what's said of the others.
import json
import ticket_tax { Booking }
import server/scenarios
import /src/helpers { example_booking_json, example_tables }
import /src/main { json_of, refusal_of }

// The refusal of the example's booking, once `from` in its text has been changed to `to`.
fn refusal_after(from: Str, to: Str) -> Text {
  refusal_of(booking: example_booking_json.replace(from, to))
}

test "a booking with a mistake gets a message and no price" with scenarios {
  expect refusal_after("JFK", "SFO") == "booking: the airport SFO isn't in the tables"
  expect refusal_after("USD", "EUR") == "booking: the currency EUR isn't in the tables"
  expect refusal_after("9675, ", "") == "booking: passenger 2 needs one fare for each flight"
  expect refusal_after("T19:00", "T16:00")
    == "booking: flight 2 departs before the one before it arrives"
  expect refusal_after("T16:10", "T14:00") == "booking: flight 1 doesn't arrive after it departs"
  expect refusal_after("2018", "2028") == "booking: passenger 2 is born after the journey starts"
  expect refusal_after("9675", "{Int.max_value()}")
    == "booking: an amount is too large to count in 64 bits"
  expect refusal_after("9675", "-1") == `booking: "passengers[1].fares[0]": must be at least 0`
  expect refusal_after("9675", "96.75")
    == `booking: "passengers[1].fares[0]": must be a whole number`
  expect refusal_after("13:00:00-06:00", "13:00:00")
    == `booking: "flights[0].departs": must be a time with its offset, `
      + "such as 2027-03-01T09:30:00+01:00"
}

test "a misspelled field in a booking is refused, and doesn't cost an exemption" with scenarios {
  as_crew = example_booking_json.replace(`"Ann",`, `"Ann", "categories": ["crew"],`)
  printed = json_of(example_tables(), json.decode_strict<Booking>(as_crew))
  expect printed.ends_with(`"total":183234}`)  // 194,692, less a duty of 11,458.

  // Ann is on line 9 of the example's booking.
  expect refusal_of(booking: as_crew.replace("categories", "catagories"))
    == `booking: "passengers[0]": line 9: catagories isn't allowed here. Did you mean categories?`
}

test "a passenger of 150 or older gets a message and no price" with scenarios {
  expect refusal_after("2018-09-30", "0018-09-30")
    == "booking: passenger 2 is 150 years or older when the journey starts"
  expect refusal_after("1990-05-17", "1877-03-01")
    == "booking: passenger 1 is 150 years or older when the journey starts"
}
