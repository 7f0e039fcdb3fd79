# Reviews

## 2027-01-08, at 6014e0a

**No bug found.**

### What was tried
- 5,000 random bookings through the built command, against a separate model in exact fractions. They
  mixed shares, exemptions, both limits, trips, a charge's own connection times, every rounding rule,
  missing exchange rates, leap-day birthdays, and waits at a limit and a microsecond over. Every
  breakdown, refusal and amount on a receipt agreed. The 23 given cases pass too.
- About 90 odd inputs: bad shares, repeated keys, nulls, too many decimal places, numbers near 2^63,
  odd times, files cut short or doubled, and names with control characters or in other scripts. Each
  was priced rightly or refused. A full disk and a folder for a file got their exit codes.
- The library from another project: saving and reading back tables, a booking and a breakdown, and a
  receipt with extreme values and no charges left in the tables.
- 17,000 flights, 100,000 charges, and 4 million listed charges each took under 2 seconds. A million
  rates, one for each pair of airports, took 2 seconds for 9 passengers on 6 flights and 51 for 300.
  That's over twice what README.md said for two million places.

### For the owner to decide
Each of these follows a written rule, but could hurt a user, and none of the prices comes with a
warning. They use the example's tables, with LGW and CDG added where they're needed.

1. **Should a quick return through a third airport escape the duty?** JFK to LHR and back 23 hours
   later pays $114.58. JFK to LHR to EDI to JFK, with 23 hours at each stop, pays none. LHR to EDI and
   back to LGW 3h 30m later pays one way only, and landing at EDI from JFK and leaving LHR for CDG
   five minutes later pays none. These are the limits in README.md's "Broken connections".
2. **Is a share taken of the adult's rounded amount?** At 7.5% of $100.60 an adult pays $7.55, and a
   child on half pays $3.77. The ticket's "what an adult would be charged" reads more naturally as
   half of $7.55, which rounds to $3.78. This is NOTES.md's open question. The two readings differed
   on 231 of the 5,000 random bookings.
3. **May a child pay more of a limited charge than an adult?** Take a fee of ¥10 from ORD and ¥3,000
   from elsewhere, with `max_per_journey` of 1, a share of 50%, and yen rounded down to tens. On ORD to
   JFK to LHR the adult pays ¥10. The child's first share comes to nothing, so they pay ¥1,500 on the
   second flight. The ticket's rule for limits asks for this.
4. **Should these slips in the tables be refused?**
   - With `"LGW": "UK"` beside `"LHR": "GB"`, LGW to JFK pays no duty.
   - With `"from": null` on the £90 rate, ORD to JFK pays it, though `"from": []` is refused.
   - With the duty's two rates swapped, LHR to EDI pays $114.58 and not $8.91.
   - With no `categories` list, a passenger marked `Crew` pays the $114.58.

   An earlier ticket chose to keep the last two.
5. **Is README.md's warning about UTC enough?** Someone born on 2011-06-01 who leaves LHR for JFK at
   `2027-06-01T00:30:00+01:00` pays $114.58. Given as `2027-05-31T23:30:00Z`, the same flight is exempt.
6. **Should a site's own Stet code get a refusal for a number out of range?** Building a `ChildShare`
   with a `percent` of 100 that's known only at run time panics in the site's code, before `Tariff`
   sees it. The same value in JSON is refused.
