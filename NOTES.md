# Notes

## Open questions about the spec
None.

## Rules that must always hold
1. A stop is a connection or a stopover by how long I really wait, whatever the local clocks say.
2. For each charge, each of my flights is in exactly one trip, which runs on exactly as long as I'm
   connecting. I'm connecting exactly when my wait is within the charge's limit (or the tables', if
   it has none), I leave from the country where I landed, and I'm not turning back.
3. One charge's own connection times never change another charge, or what my stops are called.
4. I pay every charge that's due, and never one that I'm exempt from or that doesn't apply to my
   flight. If one that's due can't be worked out, I get no price at all. One that isn't due never
   keeps me from getting a price.
5. No charge is on a trip of mine, or on my journey, more often than allowed, and none is left off
   for a limit that I haven't reached.
6. My child's share of a charge is never more than its full amount for the same flight and fare, and
   it changes nothing for anyone who's too old for it.
7. Each charge is rounded once, the way its ticket's currency says, and by less than one step.
8. My fares and the charges listed for me add up to my total, in the currency's smallest unit.
9. If the tables list their categories, no booking with any other category gets a price.
10. No booking gets a price if a flight takes over 48 hours or a passenger is 150 or older, and
    these limits refuse no other booking.
11. When the command refuses my tables for one entry, it tells me which.

## Other rules
- Flights have to be listed in the order they're flown. Each has to arrive after it departs, and
  can't depart before the one before it arrives. A wait of no time at all is a connection.
- Which of a charge's own two connection limits applies at a stop goes by the two flights beside it,
  and not by whether the whole trip is domestic.
- A birthday on February 29 comes on March 1 in other years.
- A fixed price of 0 needs no exchange rate. Any other that falls on a passenger needs its rate, even
  if it would round to nothing.
- A child's share that fits in 2^63 - 1 smallest units is priced, even if the full amount wouldn't fit.
- A `null` counts as left out for the tables' `categories`, and for a charge's `max_per_trip`,
  `child_share` and `connection_limits`.
- A refusal names just the first mistake that's found. If that's the currency that several exchange
  rates are from, it names that currency alone.
- An exchange rate or a percentage that has too many places, is too large or isn't a number gets one
  message, which gives both its places and its range. Zeros at its end don't count as places.
- A receipt rounds a wait up to a whole minute.
