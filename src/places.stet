// Airports and countries. Their codes differ in length, so one list can hold both kinds.

pub type AirportCode = Text where is_code(it, 3), "must be three capital letters"
pub type CountryCode = Text where is_code(it, 2), "must be two capital letters"

// The country that each airport is in.
pub type Airports = Map<AirportCode, CountryCode>

pub data Place { airport: AirportCode, country: CountryCode }

fn is_code(text: Str, size: Int) -> Bool {
  text.size == size and text.bytes.all(byte => byte is 'A'..='Z')
}

expect is_code("LHR", 3) and not is_code("lhr", 3) and not is_code("GB", 3)
