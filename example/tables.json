{
  "airports": { "EDI": "GB", "LHR": "GB", "JFK": "US", "ORD": "US" },
  "connection_limits": { "domestic_minutes": 240, "international_minutes": 1440 },
  "currencies": {
    "GBP": { "decimals": 2 },
    "USD": { "decimals": 2 },
    "JPY": { "decimals": 0, "round_to": 10, "rounding": "up" }
  },
  "exchange_rates": {
    "GBP": { "USD": 1.2731, "JPY": 192.71 },
    "USD": { "GBP": 0.7855, "JPY": 151.37 }
  },
  "charges": {
    "GB": {
      "name": "Air passenger duty",
      "on": "departure",
      "connections": "exempt",
      "exempt_under_age": 16,
      "exempt_categories": ["crew"],
      "rates": [
        { "from": ["GB"], "trip_route": "domestic", "price": { "fixed": { "amount": 700, "currency": "GBP" } } },
        { "from": ["GB"], "price": { "fixed": { "amount": 9000, "currency": "GBP" } } }
      ]
    },
    "US": {
      "name": "Transportation tax",
      "on": "departure",
      "rates": [{ "from": ["US"], "route": "domestic", "price": { "percent": 7.5 } }]
    },
    "YC": {
      "name": "Customs fee",
      "on": "arrival",
      "rates": [
        { "to": ["US"], "route": "international", "price": { "fixed": { "amount": 720, "currency": "USD" } } }
      ]
    },
    "XF": {
      "name": "Facility charge",
      "on": "departure",
      "exempt_under_age": 2,
      "max_per_journey": 1,
      "rates": [{ "from": ["JFK", "ORD"], "price": { "fixed": { "amount": 450, "currency": "USD" } } }]
    }
  },
  "categories": ["crew"]
}
