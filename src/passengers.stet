import ./money { Amount }

pub data Passenger {
  name: Text,
  fares: List<Amount>,  // The base fare of each flight, in the booking's currency.
}
