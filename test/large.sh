#!/bin/sh
# Prices a booking that's far larger than any real one: 500 passengers on 200 flights, against
# 10,000 airports and 500 charges. It runs in an empty folder.
set -eu

awk '
function letter(n) { return sprintf("%c", 65 + int(n) % 26) }
function airport(n) { return letter(n / 676) letter(n / 26) letter(n) }
function comma(n) { return n > 0 ? "," : "" }

BEGIN {
  tables = "tables.json"
  print "{\"connection_limits\": {\"domestic_minutes\": 240, \"international_minutes\": 1440}," > tables
  print "\"currencies\": {\"USD\": {\"decimals\": 2}}, \"airports\": {" > tables
  for (n = 0; n < 10000; n++) printf "%s\"%s\": \"US\"\n", comma(n), airport(n) > tables
  print "}, \"charges\": {" > tables

  # Each charge is 1% of the fare, on two flights at most.
  for (n = 0; n < 500; n++) {
    printf "%s\"C%d\": {\"name\": \"Fee\", \"on\": \"departure\",", comma(n), n > tables
    print "\"max_per_journey\": 2, \"rates\": [{\"from\": [\"US\"], \"price\": {\"percent\": 1}}]}" > tables
  }
  print "}}" > tables

  booking = "booking.json"
  print "{\"currency\": \"USD\", \"flights\": [" > booking
  for (n = 0; n < 200; n++) {
    date = sprintf("2027-%02d-%02d", 1 + int(n / 28), 1 + n % 28)
    printf "%s{\"from\": \"%s\", \"to\": \"%s\",", comma(n), airport(n), airport(n + 1) > booking
    printf "\"departs\": \"%sT08:00:00Z\", \"arrives\": \"%sT10:00:00Z\"}\n", date, date > booking
    fares = fares comma(n) 10000
  }
  print "], \"passengers\": [" > booking
  for (n = 0; n < 500; n++) {
    printf "%s{\"name\": \"P%d\", \"born\": \"1990-01-01\",", comma(n), n > booking
    print "\"fares\": [" fares "]}" > booking
  }
  print "]}" > booking
}'

# Each passenger pays 200 fares of $100, and 500 charges of $1 twice, which is $21,000.
"$PROGRAM" tables.json booking.json > breakdown
test "$(grep -c '"total": 2100000$' breakdown)" = 500
grep -q '"total": 1050000000$' breakdown

"$PROGRAM" --receipt tables.json booking.json > receipt
tail -n 1 receipt | grep -q '^Total in USD  *10,500,000.00$'

# The tables call each wait of 22 hours or more a stopover. Here every charge allows a week, so it
# sees one trip of 200 flights, and is paid once on it.
limits='"connection_limits": {"domestic_minutes": 10080, "international_minutes": 0}'
sed -e "s/\"max_per_journey\": 2/\"max_per_trip\": 1, $limits/" \
  -e 's/"from": \["US"\]/"trip_from": ["AAA"], "trip_to": ["AHS"], "trip_route": "domestic"/' \
  tables.json > by_trip.json
"$PROGRAM" by_trip.json booking.json > breakdown
test "$(grep -c '"kind": "stopover"' breakdown)" = 199
test "$(grep -c '"total": 2050000$' breakdown)" = 500

# Every passenger is a child who pays half of each charge, so $20,500 in all.
share='"child_share": {"under_age": 12, "percent": 50}'
sed "s/\"max_per_journey\": 2/&, $share/" tables.json > with_shares.json
sed 's/1990-01-01/2020-01-01/' booking.json > children.json
"$PROGRAM" with_shares.json children.json > breakdown
test "$(grep -c '"total": 2050000$' breakdown)" = 500

# A mistake in the last of the 10,000 airports is named, though the tables are on one line.
sed 's/"OUP": "US"/"OUP": "us"/' tables.json | tr -d '\n' > one_line.json
code=0
"$PROGRAM" one_line.json booking.json 2> refusal || code=$?
test "$code" = 1
grep -qF '"airports.OUP": must be two capital letters' refusal
