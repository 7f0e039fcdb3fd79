import time

// A time as a timetable gives it, such as 2027-03-01T09:30:00+01:00.
pub data LocalTime {
  instant: Moment,
  offset: time.Offset,  // The minutes by which the local clock is ahead of UTC.
}

pub LocalTime is Shown {
  fn text(self) -> Text { time.Timestamp.of(@instant).format_with_offset(@offset) }
}

pub LocalTime is FromText {
  misfit = "must be a time with its offset, such as 2027-03-01T09:30:00+01:00"

  fn read(text: Str) -> LocalTime? {
    claim (result is not none) == time.is_valid_timestamp(text)
    claim if result is some(local) {
      time.parsed_timestamp(text) is some((seconds, nanoseconds, minutes_ahead))
        and local.instant.micros() == seconds * 1_000_000 + nanoseconds / 1000
        and local.offset == minutes_ahead
    }

    (timestamp, offset) = time.Timestamp.parse_zoned(text) catch _ { return none }
    LocalTime { instant: timestamp.moment(), offset }
  }
}

// The day that the local clock is in, which begins at its own midnight. This is the rule that
// judges `date`. It has no spec_ in its name because a site's own claims may call it by this one.
pub spec fn LocalTime.calendar_day(self) -> time.Date {
  time.date_of_epoch_day((@instant.micros() + @offset * 60_000_000).floor_div(86_400_000_000))
}

// The date on the local calendar, which may not be the date in UTC.
pub fn LocalTime.date(self) -> time.Date {
  claim result == @calendar_day()

  time.date(@instant + 1m * @offset)
}

test "a time keeps its local date and its offset" {
  late = LocalTime.read("2027-03-01T23:30:00-08:00") else panic("that's a time")
  expect late.instant == time.parse("2027-03-02T07:30:00Z")
  expect late.date() == time.Date.of(2027, 3, 1)
  expect "{late}" == "2027-03-01T23:30:00-08:00"
}

expect LocalTime.read("2027-03-01T23:30:00") is none
expect LocalTime.read("2027-02-29T10:00:00Z") is none
