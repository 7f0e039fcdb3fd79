import ./helpers { day }

fn age(born: Str, on: Str) -> Int {
  Passenger { name: "Kit", born: day(born), fares: [] }.age_on(day(on))
}

test "a passenger is a year older on their birthday" {
  expect age("2011-03-01", "2027-02-28") == 15
  expect age("2011-03-01", "2027-03-01") == 16
  expect age("2027-03-01", "2027-03-01") == 0
}

test "a birthday on February 29 comes on March 1 in other years" {
  expect age("2024-02-29", "2026-02-28") == 1
  expect age("2024-02-29", "2026-03-01") == 2
  expect age("2024-02-29", "2028-02-29") == 4
}
