# Notes

## Open questions about the spec
None.

## Rules that must always hold
1. A stop is a connection or a stopover by how long I really wait, whatever the local clocks say.
2. No charge is on a trip of mine, or on my journey, more often than allowed, and none is left off
   for a limit that I haven't reached.
3. My fares and the charges listed for me add up to my total, in the currency's smallest unit.
4. I never pay a charge that I'm exempt from, or one that doesn't apply to my flight.
5. The price that I'm shown is the full price. No charge that's due is left out, and if one can't
   be worked out, I get no price at all. A charge that isn't due never keeps me from getting one.
6. Each charge is rounded once, the way its ticket's currency says, and by less than one step.
7. A charge treats me as connecting exactly when my wait is within its limit (or the tables', if it
   has none), I leave from the country where I landed, and I'm not turning back.
8. If the tables list their categories, no booking with any other category gets a price.
9. Each of my flights is in exactly one trip for each charge, and that trip runs on exactly as long
   as I'm connecting by that charge's limits.
10. One charge's own connection times never change another charge, or what my stops are called.
11. My child's share of a charge is never more than its full amount for the same flight and fare.
12. A child's share changes nothing for anyone of that age or older.
13. No booking gets a price if a flight takes over 48 hours or a passenger is 150 or older, and
    these limits refuse no other booking.
14. When the command refuses my tables for one entry, it tells me which.

## Other rules
- A journey is the whole itinerary, out and back. Neither a stopover nor a broken connection starts
  a new one.
- Which of a charge's own two connection limits applies at a stop goes by the two flights beside it,
  as with the tables' limits, and not by whether the whole trip is domestic.
- A `max_per_trip`, `child_share` or charge's `connection_limits` that's `null` counts as left out.
- A child's age counts on the local date of the first departure, for the whole journey.
- A rate that can never apply is accepted, as when an exception of 0 is listed after the general
  rate, or a `domestic` rate goes from one country to another.
- Flights have to be listed in the order they're flown. Each has to arrive after it departs, and
  can't depart before the one before it arrives. A wait of no time at all is a connection.
- A booking needs a flight and a passenger, and nobody may be born after its first day.
- A birthday on February 29 comes on March 1 in other years.
- A passenger's category that no charge names is ignored, unless the tables list their categories
  and leave it out. Categories are matched exactly.
- Tables whose `categories` is `null` have no list, as if the field were left out.
- A refusal names just the first mistake that's found. If that's the currency that several exchange
  rates are from, it names that currency alone.
- An exchange rate or a percentage that has too many places, is too large or isn't a number gets one
  message, which gives both its places and its range. Zeros at its end don't count as places.
- Fares are never rounded, and nor is a fixed charge that's already in the booking's currency. A
  child's share of such a charge is rounded, but never to more than the charge.
- A percentage is rounded for each flight and passenger, and not on the sum of the fares.
- An exchange rate is needed only when a charge in that currency is due. A fixed price of 0 is never
  due. Any other needs its rate, even if it would round to nothing.
- An amount or a total above 2^63 - 1 smallest units is refused. A child's share that fits is
  priced, even if the full amount wouldn't fit.
- A receipt rounds a wait up to a whole minute. The JSON has the exact wait.
- A receipt takes its amounts from the breakdown, and its charges' names from the tables that it's
  printed with. A charge that has since left them is listed by its code alone.
