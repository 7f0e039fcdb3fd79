// Airports and countries.

pub type AirportCode = Text where is_code(it, 3), "must be three capital letters"
pub type CountryCode = Text where is_code(it, 2), "must be two capital letters"

// The codes of airports and countries differ in length, so one list can hold both kinds.
pub type Area = List<Text> where it.size > 0, "must name an airport or a country"

// The country that each airport is in.
pub type Airports = Map<AirportCode, CountryCode>

pub data Place { airport: AirportCode, country: CountryCode }

pub spec fn Place.spec_is_in(self, area: Area) -> Bool {
  any code in area { code == @airport or code == @country }
}

pub fn Place.is_in(self, area: Area) -> Bool {
  claim result == @spec_is_in(area)

  area.has(@airport) or area.has(@country)
}

fn is_code(text: Str, size: Int) -> Bool {
  text.size == size and text.bytes.all(byte => byte is 'A'..='Z')
}

expect is_code("LHR", 3) and not is_code("lhr", 3) and not is_code("GB", 3)
