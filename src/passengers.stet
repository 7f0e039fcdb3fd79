import time
import ./money { Amount }

pub data Passenger {
  name: Text,
  born: time.Date,
  categories: List<Text> = [],  // The site's own words for who may be exempt, such as "crew".
  fares: List<Amount>,          // The base fare of each flight, in the booking's currency.
}

// Whether the passenger's birthday of this age is still to come on `date`. One on February 29 has
// passed by March 1.
internal spec fn Passenger.spec_is_under(self, age: Int, date: time.Date) -> Bool {
  year = @born.year + age
  date.year < year
    or (date.year == year and date.month * 100 + date.day < @born.month * 100 + @born.day)
}

internal fn Passenger.is_under(self, age: Int, date: time.Date) -> Bool {
  claim result == @spec_is_under(age, date)

  @age_on(date) < age
}

// The passenger's age in whole years, which is negative before they're born.
fn Passenger.age_on(self, date: time.Date) -> Int {
  claim every age: Int { (result < age) == @spec_is_under(age, date) }

  years = date.year - @born.year
  if (date.month, date.day) < (@born.month, @born.day) { years - 1 } else { years }
}
