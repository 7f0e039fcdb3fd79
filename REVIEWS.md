# Reviews

The owner has answered all eleven questions below. 8 and 9 led to fixes, and the rest are settled as
the program behaved. README.md and NOTES.md say what holds today.

## 2027-01-08, at 6014e0a

**No bug found.**

### What was tried
- 5,000 random bookings through the built command, against a separate model in exact fractions. They
  mixed shares, exemptions, both limits, trips, a charge's own connection times, every rounding rule,
  missing exchange rates, leap-day birthdays, and waits at a limit and a microsecond over. Every
  breakdown, refusal and amount on a receipt agreed. The 23 given cases pass too.
- About 90 odd inputs: bad shares, repeated keys, nulls, too many decimal places, numbers near 2^63,
  odd times, files cut short or doubled, and names with control characters or in other scripts. Each
  was priced rightly or refused. A full disk and a folder for a file got their exit codes.
- The library from another project: saving and reading back tables, a booking and a breakdown, and a
  receipt with extreme values and no charges left in the tables.
- 17,000 flights, 100,000 charges, and 4 million listed charges each took under 2 seconds. A million
  rates, one for each pair of airports, took 2 seconds for 9 passengers on 6 flights and 51 for 300.
  That's over twice what README.md said for two million places.

### For the owner to decide
Each of these follows a written rule, but could hurt a user, and none of the prices comes with a
warning. They use the example's tables, with LGW and CDG added where they're needed.

1. **Should a quick return through a third airport escape the duty?** JFK to LHR and back 23 hours
   later pays $114.58. JFK to LHR to EDI to JFK, with 23 hours at each stop, pays none. LHR to EDI and
   back to LGW 3h 30m later pays one way only, and landing at EDI from JFK and leaving LHR for CDG
   five minutes later pays none. These are the limits in README.md's "Broken connections".
2. **Is a share taken of the adult's rounded amount?** At 7.5% of $100.60 an adult pays $7.55, and a
   child on half pays $3.77. The ticket's "what an adult would be charged" reads more naturally as
   half of $7.55, which rounds to $3.78. This is NOTES.md's open question. The two readings differed
   on 231 of the 5,000 random bookings.
3. **May a child pay more of a limited charge than an adult?** Take a fee of ¥10 from ORD and ¥3,000
   from elsewhere, with `max_per_journey` of 1, a share of 50%, and yen rounded down to tens. On ORD to
   JFK to LHR the adult pays ¥10. The child's first share comes to nothing, so they pay ¥1,500 on the
   second flight. The ticket's rule for limits asks for this.
4. **Should these slips in the tables be refused?**
   - With `"LGW": "UK"` beside `"LHR": "GB"`, LGW to JFK pays no duty.
   - With `"from": null` on the £90 rate, ORD to JFK pays it, though `"from": []` is refused.
   - With the duty's two rates swapped, LHR to EDI pays $114.58 and not $8.91.
   - With no `categories` list, a passenger marked `Crew` pays the $114.58.

   An earlier ticket chose to keep the last two.
5. **Is README.md's warning about UTC enough?** Someone born on 2011-06-01 who leaves LHR for JFK at
   `2027-06-01T00:30:00+01:00` pays $114.58. Given as `2027-05-31T23:30:00Z`, the same flight is exempt.
6. **Should a site's own Stet code get a refusal for a number out of range?** Building a `ChildShare`
   with a `percent` of 100 that's known only at run time panics in the site's code, before `Tariff`
   sees it. The same value in JSON is refused.

## 2027-01-08, at 510265e

**No bug found.** This second review looked where the one above didn't. The code is the same, and its
six questions stand.

### What was tried
- 1,500 bookings built from known answers, in 12 real time zones. They crossed the date line, New Year
  and leap days, and the clocks changed during 92 of their stops. Each had a conversion that fell
  exactly on a half step, or one unit of the rate's last place to either side, between currencies of 0
  to 4 decimals. Every wait, kind of stop, converted amount and order of charges was right. Shuffling
  the JSON's keys, and reversing and repeating the passengers, changed nobody's price.
- About 1,600 inputs with one value replaced by another kind or an unknown field added, and about 90
  other spellings: exponents, quoted numbers, two prices in one rate, keys repeated through escapes,
  leap seconds, odd offsets and other encodings. None panicked or was misread.
- Links, slow pipes, closed input and output, a limit on the output's size, tables replaced during a
  run, swapped files, and the command piped into itself. Each got the right price or exit code.
- Names that look like JSON or a receipt's total, and charges with codes such as `total` and `fare`.
- From another project, 2,000 calls in tasks that shared one `Tariff`, half of them with a bad booking,
  and saving and reading back generated tables, bookings and breakdowns. The one loss was the offset
  of a local time before the year 0, which no real booking has.
- A million exchange rates, and a name with a million accents, each took under a second. With 10,000
  categories on each of 4 charges and 9 passengers it took 8 seconds, and with 1,000 a tenth of one.

### For the owner to decide
None of these breaks a written rule, but each could hurt a user. They use the example's files, with
NCE, CDG and AMS added where they're needed.

7. **Should a real change of planes abroad count as turning back?** NCE to LHR to CDG, with an hour at
   LHR, pays $114.58 of duty. NCE to LHR to AMS at the same times pays none. The rule asks for this,
   but README.md's limits of it list only cases that pay too little, and this one pays too much.
8. **Should a date that's plainly mistyped be refused?** Neither of these gets a warning.
   - With Kit born on `0018-09-30` and not `2018-09-30`, the child pays the $114.58.
   - Send the example's last flight to CDG, and have the one before land on `03-09` and not `03-02`.
     That flight now takes a week, the stopover becomes a connection, and Ann's $114.58 is left off.
9. **Should a refusal of the tables name the charge or the currency?** With the tables on one line, as
   a program would write them, nothing in these messages says which entry is wrong.
   - An `amount` of `7.20` in YC gives `"charges.*.rates[0].price.fixed.amount": must be a whole number`.
   - An exchange rate of `6.134969325153375e-05`, which is how Python writes 1/16300, gives
     `"exchange_rates.*.*": is out of range`. It's rightly refused, but for having over 12 places.
10. **Should README.md say that the library needs `json.decode_strict`?** Its sample uses it, but it
    says without any condition that unknown fields are refused. A site that calls `json.decode`, with
    `exempt_under_age` misspelled, gets $2,061.50 and not $1,946.92, since the child pays the duty.
11. **Should a receipt trust a saved breakdown?** One whose `total` was changed to 1 prints tickets of
    1,159.96 and 786.96 above a total of 0.01. And if the code GB has since been given to a "Baggage
    fee", the old duty is printed under that name.
