# Airline ticket tax breakdown

A booking site has to show the full price of a ticket before anyone pays. This library works that
price out, and comes with a small command that drives it.

The site supplies its own *tables* of taxes and fees, which this page calls *charges*, and a *booking*
with flights, passengers and base fares. The library decides whether each stop is a connection or a
stopover, and which charges each passenger owes on each flight. It allows for exemptions, children's
shares, limits on how often a charge is paid, and each currency's rounding. It returns a *breakdown*
that lists every fare and charge.

Read [Limits and warnings](#limits-and-warnings) before you rely on a price.

## Running the command

Run `stet build` in this folder to make `tmp/main`. Give that a file of tables and a file with a
booking. It prints [the breakdown](#the-breakdown) as JSON, or with `--receipt` as a page for people
to read. The example's taxes are made up.

```sh
tmp/main --receipt example/tables.json example/booking.json
```

```text
Ann
  ORD to JFK, base fare      129.00
    US Transportation tax      9.68
    XF Facility charge         4.50
  (connection of 2h 50m)
  JFK to LHR, base fare      410.00
  (stopover of 172h 30m)
  LHR to ORD, base fare      485.00
    GB Air passenger duty    114.58
    YC Customs fee             7.20
  Ticket total             1,159.96

Kit
  ORD to JFK, base fare       96.75
    US Transportation tax      7.26
    XF Facility charge         4.50
  (connection of 2h 50m)
  JFK to LHR, base fare      307.50
  (stopover of 172h 30m)
  LHR to ORD, base fare      363.75
    YC Customs fee             7.20
  Ticket total               786.96

Total in USD               1,946.92
```

The command exits with 1 if the tables or the booking are refused, 2 for a wrong command line or a
file that can't be read, and 3 if output was lost. When it refuses well-formed JSON for one charge,
airport, currency or exchange rate, it gives that entry's code, or the rate's two currencies:

```sh
sed s/720/7.20/ example/tables.json > tmp/wrong.json
tmp/main tmp/wrong.json example/booking.json || echo "exit code $?"
```

```text
ticket-tax: tables: "charges.YC.rates[0].price.fixed.amount, line 34": must be a whole number
exit code 1
```

## Using the library

Starting from this folder, these commands make a Stet project beside it that has the library and the
example's files:

```sh
library=$PWD
stet new ../site tool empty
cd ../site
stet add "$library" airline/ticket_tax
cp "$library"/example/*.json src
```

Put this program in its src/main.stet. It checks the tables once by making a `Tariff`, which can then
price any number of bookings. It reads the JSON strictly, [as every site should](#reading-json).

```stet
import json
import airline/ticket_tax { Booking, Tables, Tariff }

const tables_json: Str = embed "tables.json"
const booking_json: Str = embed "booking.json"

fn main() {
  tariff = Tariff(json.decode_strict<Tables>(tables_json))
  breakdown = ticket_tax.price(tariff, json.decode_strict<Booking>(booking_json))
  for ticket in breakdown.tickets { Console.print("{ticket.passenger} pays {ticket.total} cents.") }
}
```

Then run it, and come back to this folder:

```sh
stet run src/main.stet
cd "$library"
```

```text
Ann pays 115996 cents.
Kit pays 78696 cents.
```

`Tariff` fails with a `TablesError` if it refuses the tables. `price` fails with an `ItineraryError`,
a `BookingError` or a `CostError`, and never gives part of a price. `format_receipt` lays a breakdown
out as `--receipt` does. [ticket_tax.stet](ticket_tax.stet) lists all that the library offers. It uses
no files, network or clock.

## The booking

**Every amount, in and out, is a whole number of its currency's smallest unit,** such as cents. The
JSON's fields are those of the Stet types, except that a stop's `wait` is written as `wait_seconds`.

A [booking](example/booking.json) has three fields. Its whole itinerary, out and back, is one *journey*.

| Field | Meaning |
|-|-|
| `currency` | The currency of the fares, and of the breakdown. |
| `flights` | The flights, in the order they're flown. Each has the airports that it's `from` and `to`, and the times when it `departs` and `arrives`. A time has its offset, as in `2027-03-01T13:00:00-06:00`. |
| `passengers` | Each has a `name`, a date when they were `born`, one of their `fares` for each flight, and optionally `categories`, such as `crew`. |

## The tables

The [tables](example/tables.json) have these fields:

| Field | Meaning |
|-|-|
| `airports` | The country of each airport. |
| `connection_limits` | The longest wait that's still a connection. `domestic_minutes` applies when the flights on both sides stay within one country, and `international_minutes` otherwise. |
| `currencies` | Each one's `decimals`. Percentages, conversions into it and children's shares are rounded to a multiple of `round_to` (1 by default), with a `rounding` of `half_up` (the default), `up` or `down`. |
| `exchange_rates` | By the charge's currency and then the booking's, in whole units, to 12 places and up to about 9.2 million. A rate is never inverted or chained. |
| `charges` | By code, in the order in which they're listed on a ticket. |
| `categories` | Optional. A list of texts, matched exactly. With it, even empty, tables in which a charge exempts another category are refused, and so is a booking in which a passenger has another. Without it, a category that no charge names is ignored. |

A charge appears at most once on a flight. It needs `name`, `on` and `rates`:

| Field | Meaning |
|-|-|
| `name` | What a receipt calls it. |
| `on` | `departure` or `arrival`: whether `connections` looks at the stop before the flight or after it. |
| `connections` | `charged` (the default), `exempt` or `only`. The journey's start and end aren't connections, and a broken connection counts as a stopover. |
| `connection_limits` | Limits of its own, with both of the fields that the tables' have. They may be shorter or longer. See [Trips](#trips). |
| `exempt_under_age` | A child below this age on the local date of the first departure doesn't pay. |
| `exempt_categories` | A passenger in any of these doesn't pay. |
| `child_share` | A child below its `under_age` pays only its `percent` of the charge. See [Children's shares](#childrens-shares). |
| `max_per_journey` | Each passenger pays it at most this often, on their earliest flights. |
| `max_per_trip` | The same, on each trip. With both limits, a flight pays only if neither has been reached, and one that's spared counts toward neither. |
| `rates` | The first rate that covers a flight sets the price. If none does, there's no charge. |

A rate may ask that the flight itself is `from` or `to` one of a list of airports and countries, and
that its `route` is `domestic` or `international`. Its `price` is `{"percent": 7.5}` of the flight's
base fare, to 4 places, or `{"fixed": {"amount": 450, "currency": "USD"}}`. A charge that comes to
nothing isn't listed, and doesn't count toward a limit, so a rate of 0 makes an exception.
A rate's condition that's `null` counts as left out, so `"from": null` covers every airport.

Places and currencies that a charge names and the tables don't list are refused. NOTES.md has the
finer rules.

## The breakdown

This prices a quick return from Chicago to New York. The `-` stands for a booking on standard input.

```sh
tmp/main example/tables.json - <<'BOOKING'
{
  "currency": "USD",
  "flights": [
    { "from": "ORD", "to": "JFK", "departs": "2027-03-01T07:00:00-06:00", "arrives": "2027-03-01T10:00:00-05:00" },
    { "from": "JFK", "to": "ORD", "departs": "2027-03-01T13:30:00-05:00", "arrives": "2027-03-01T15:00:00-06:00" }
  ],
  "passengers": [{ "name": "Ann", "born": "1990-05-17", "fares": [12900, 10000] }]
}
BOOKING
```

```json
{
  "currency": "USD",
  "decimals": 2,
  "stops": [
    {
      "kind": "connection",
      "wait_seconds": 12600,
      "broken_by": "turning_back"
    }
  ],
  "tickets": [
    {
      "passenger": "Ann",
      "flights": [
        {
          "from": "ORD",
          "to": "JFK",
          "fare": 12900,
          "charges": {
            "US": 968,
            "XF": 450
          },
          "total": 14318
        },
        {
          "from": "JFK",
          "to": "ORD",
          "fare": 10000,
          "charges": {
            "US": 750
          },
          "total": 10750
        }
      ],
      "total": 25068
    }
  ],
  "total": 25068
}
```

| Field | Meaning |
|-|-|
| `currency` | The booking's currency, which every amount is in. |
| `decimals` | How many decimal places that currency has. With 2, the amount 25068 is 250.68. |
| `stops` | The stop after each flight but the last, in order. All of the passengers share them. |
| `stops[].kind` | `connection` if the real wait is within the tables' limit, and otherwise `stopover`. |
| `stops[].wait_seconds` | The exact time that really passes between the two flights. It can have a fraction if their times do. |
| `stops[].broken_by` | `changing_country` or `turning_back`. Only a [broken connection](#broken-connections) has this field. |
| `tickets` | One ticket for each passenger, in the booking's order. |
| `tickets[].passenger` | The passenger's name. |
| `tickets[].flights` | What the passenger pays for each flight, in the booking's order. |
| `tickets[].flights[].from`, `.to` | The flight's airports. |
| `tickets[].flights[].fare` | The base fare that the booking gave. |
| `tickets[].flights[].charges` | The amount of each charge that's paid, by its code and in the tables' order. The charges' names are in the tables. |
| `tickets[].flights[].total` | The fare plus those charges. |
| `tickets[].total` | The sum of that ticket's flights. |
| `total` | The sum of the tickets, which is the booking's full price. |

## Broken connections

A stop's `kind` goes by the real wait alone. But a connection is *broken* for the first of these
reasons that holds:

1. `changing_country`: the next flight leaves from a country other than the one where the flight
   before it landed.
2. `turning_back`: the next flight lands at the airport that the flight before it left from. Or the
   flight before it was international, and the next one lands in the country that it left from.

A charge that's `exempt` for connections applies there, and one that's `only` for them doesn't. In
the JSON, such a stop has a field like `"broken_by": "turning_back"`, and a receipt says
`(connection of 3h 30m, turning back)`. A stopover is never marked.

## Trips

A *trip* is a longest run of flights joined by unbroken connections. A stopover or a broken
connection ends it, so a lone flight is a trip too. A rate may ask about its flight's trip:

| Field | Meaning |
|-|-|
| `trip_from` | A list of airports and countries, for where the trip's first flight leaves. |
| `trip_to` | The same, for where its last flight lands. |
| `trip_route` | `domestic` if every airport on the trip is in one country, and otherwise `international`, even if it ends where it began. |

Charges are still decided flight by flight. A rate covers a flight when all of its conditions hold, so
one with only trip conditions covers each flight of a matching trip. A percentage is of that flight's
own fare. In the example, EDI to JFK with a change at LHR is an international trip, so its first
flight pays the £90 duty and not the £7 one. Its second is exempt as a connection.

If a charge has `connection_limits`, they replace the tables' for its `connections` rule, and for the
trips that its rates and its `max_per_trip` see.

## Children's shares

    "exempt_under_age": 2,
    "child_share": {"under_age": 12, "percent": 50}

With these on a charge, an infant pays nothing, a child of 2 to 11 pays half, and everyone else pays
in full. Both of a share's fields are required: `under_age` is a whole number from 0 up, and `percent`
a whole number from 1 to 99. Age is counted as for `exempt_under_age`, and any exemption comes first.

The share is of the charge's price for the same flight and the child's own fare, whether that's fixed,
converted or a percentage. It's rounded as the booking's currency says, but never to more than an
adult's amount. Like any charge, it's rounded only once, so it's taken before the adult's amount is
rounded. At 7.5% of $100.60, which is $7.545, an adult pays $7.55 and a child on half pays $3.77.

A share is listed under the charge's own code and name, and counts as one payment toward its limits.
One that comes to nothing isn't listed and doesn't count, so the child may then pay on a later flight
where a limit spares the adults.

## Limits and warnings

### Reading JSON

**Read the tables and the booking with `json.decode_strict`.** The command refuses unknown fields, and
a site gets the same only if it reads strictly. The ordinary `json.decode` skips a misspelled field, so
the library never sees that rule, and gives a wrong price with no warning. With `exempt_under_age`
misspelled, the example's child pays the duty, and the total is $2,061.50 and not $1,946.92.

### Dates and times

Give the first departure in its airport's own time and not in UTC, since children's ages go by its date.

Two limits catch a date that's plainly mistyped. The command and the library both refuse a booking if:

- **A flight takes more than 48 hours** of real time, whatever the local clocks say. Exactly 48 hours
  is fine, and a wait between flights has no limit.
- **A passenger is 150 years or older** on the local date of the first departure.

A smaller slip in a date isn't caught, and can change the price with no warning.

### Mistakes in the tables

The library can't tell whether a site's tables are right, and nor can its proofs. These mistakes are
accepted, and can give a wrong price with no warning: an airport in the wrong country (`UK` where the
charges say `GB`), a rate that no flight can reach, and a misspelled category if the tables have no list.

### Connections

The tables know no distances, so the rule for broken connections has limits:

- Only the two flights beside the stop are looked at. JFK to LHR to CDG to JFK never turns back.
- A change of airports within one country breaks nothing, however far apart they are. Landing at JFK
  and leaving from LAX five minutes later is a connection.
- It can also charge too much. NCE to LHR to CDG counts as turning back to France, so it pays the
  example's duty, with only an hour at LHR.

**A charge may see a stop differently from how the receipt names it.** The stops in the JSON and the
receipt go by the tables' limits alone, and not by a charge's own. Say that the tables allow 12 hours,
and a duty that exempts connections allows 24. Then a wait of 20 hours is shown as a stopover, and the
duty still isn't paid there. Changing country or turning back breaks the duty's connection too, though
the receipt doesn't mark it.

### Saved breakdowns

`format_receipt` prints a saved breakdown's amounts without checking them, even if they don't add up.
It takes the charges' names from the tables that it's given, so a reused code gets its new name.

### Ranges

The ranges of the input's numbers and the form of its codes are checked at run time. A bad one in JSON
is refused. If a site's own Stet code builds one, such as a share of 100 percent, that code panics. A
booking whose total is above 2^63 - 1 smallest units is refused.

### Speed

test/large.sh prices 500 passengers on 200 flights against 500 charges, which takes about a second,
whether they see 200 trips or one, and for adults or children. Each of those charges names a place or
two. The time grows with passengers × flights × places named in rates: with two million places and 6
flights, 9 passengers take 1 to 2 seconds, and 300 take 20 to 50.

## What's proved, and what's tested

These rules are proved of `ticket_tax.price`, for any tables and any booking.

These are about stops and trips:

- A stop is a connection exactly when the real wait is within the tables' limit, whatever the local
  clocks say.
- A connection is marked as broken exactly when it changes country or turns back, with the first of
  those reasons. A stopover is never marked.
- A charge treats a passenger as connecting exactly when the wait is within its own limit (or the
  tables', if it has none), and they neither change country nor turn back.
- For each charge, each flight is in exactly one trip, which runs on exactly as long as the passenger
  is connecting. The trip is domestic exactly when all of its airports are in one country.

These say which charges are paid:

- Each flight of each ticket lists every charge that's due, and no other. A charge is due if its rule
  for connections allows it, a rate covers the flight, the passenger isn't exempt, earlier flights
  haven't used up either limit, and it comes to more than nothing.
- Nobody pays a charge that exempts their age, their category or the unbroken connection that
  they're making.
- Someone who flies straight back to the same airport, or on from another country, pays no charge at
  that stop that's only for connections.
- No ticket lists a charge more often than its `max_per_journey`, or on one trip more often than its
  `max_per_trip`. A limit spares a flight only once earlier flights list the charge that often.

These say how much is paid:

- The first rate that covers a flight sets the price. A fixed price in the booking's currency is
  charged as it is. A percentage or a conversion is worked out exactly, and rounded once by the rule
  of the booking's currency, which moves it by less than `round_to`.
- A child below a share's `under_age` pays its `percent` of the unrounded price, rounded once in the
  same way, or the full amount if that's less.
- A child's share is never more than the charge's full amount for the same flight and fare. That
  holds flight by flight: over a journey, a child can pay more of a limited charge than an adult does.
  See [Children's shares](#childrens-shares).
- Each ticket has its passenger's name and fares, and the booking's airports. A flight's fare and
  listed charges add up to its total, the flights' totals to the ticket's, and the tickets' to the
  booking's.

These hold when a site edits its charges, if a booking gets a price both before and after:

- Adding, changing or removing one charge changes neither the stops nor what's paid of any other.
- Adding, changing or removing a child's share changes no charge for a passenger who's too old for it
  both before and after.

These say whether there's a price:

- A booking gets a price exactly when all of these hold:
  - The tables list its currency and its airports.
  - It has flights, and their times are in order. One needn't leave from where the last one landed.
  - No flight takes more than 48 hours of real time.
  - It has passengers, each with one fare for each flight.
  - Everyone is born by the first day, and is under 150 on it.
  - If the tables list their categories, each passenger's are among them.
  - The tables can convert each charge that's due.
  - Its total is at most 2^63 - 1.
- Pricing always ends and never panics, as long as memory doesn't run out.

These are proved of the steps before and after pricing:

- `Tariff` refuses tables exactly when a charge names a place or a currency that they don't list, or
  exempts a category that their list leaves out. Otherwise it keeps them as they are.
- A flight's time is read as the instant and the offset that its text gives, to the microsecond.
- The JSON that the command makes from a breakdown holds that breakdown's values.
- `format_receipt` never panics, whatever breakdown and tables it's given.

**Where the proofs stop.** They show that the code agrees with a separate statement of the rules, in
src/due.stet and the other spec functions. Whether that says what this page does is for a reader and
the tests to check. The proofs take the calendar and the meaning of JSON and of a time's text from
Stet's standard library.

The rest is only tested:

- The order of a flight's charges is compared with a plain model's, and so are the prices. The bookings
  have generated currencies, rounding rules, exchange rates, dates, offsets, ages, categories and
  children's shares.
- A receipt's amounts are read back from generated breakdowns. The rest of what it says is tested by
  examples, including a breakdown that was saved before connections could be broken.
- Examples test which reason a refusal gives, how JSON is read, and the command that joins the steps
  and sets the exit code. Damaged JSON is tested not to cause a panic.
- A refusal is tested to name the right flight, passenger or entry of the tables. That's tried on
  generated bookings and codes, and with each value in the example's tables made wrong in turn.
- An exchange rate or a percentage is tested to be read exactly, or else refused for its places. That's
  tried on generated numbers, each written in several ways.

`stet prove --thorough` checks the proofs. `stet test --thorough --scripts` runs the tests, which
include this page's commands. [AGENTS.md](AGENTS.md) says where things are in the code.
