{
  "airports": { "EDI": "GB", "LHR": "GB", "LGW": "GB", "CDG": "FR", "JFK": "US", "ORD": "US" },
  "connection_limits": { "domestic_minutes": 240, "international_minutes": 1440 },
  "currencies": { "GBP": { "decimals": 2 } },
  "charges": {
    "GB": {
      "name": "Air passenger duty",
      "on": "departure",
      "connections": "exempt",
      "exempt_under_age": 16,
      "exempt_categories": ["crew"],
      "rates": [
        { "from": ["GB"], "route": "domestic", "price": { "fixed": { "amount": 700, "currency": "GBP" } } },
        { "from": ["GB"], "price": { "fixed": { "amount": 9000, "currency": "GBP" } } }
      ]
    },
    "TF": {
      "name": "Transfer fee",
      "on": "departure",
      "connections": "only",
      "rates": [{ "from": ["GB"], "price": { "fixed": { "amount": 1200, "currency": "GBP" } } }]
    },
    "EN": {
      "name": "Entry fee",
      "on": "arrival",
      "connections": "exempt",
      "max_per_journey": 1,
      "rates": [{ "to": ["GB"], "price": { "fixed": { "amount": 300, "currency": "GBP" } } }]
    }
  }
}
