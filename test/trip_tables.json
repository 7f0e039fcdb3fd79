{
  "airports": {
    "EDI": "GB", "LHR": "GB", "JFK": "US", "ORD": "US", "DEN": "US", "LAX": "US", "CDG": "FR", "AMS": "NL"
  },
  "connection_limits": { "domestic_minutes": 240, "international_minutes": 720 },
  "currencies": { "GBP": { "decimals": 2 }, "USD": { "decimals": 2 } },
  "exchange_rates": { "GBP": { "USD": 1.25 } },
  "charges": {}
}
