// Compares `price` with a plain model, on generated bookings. The model shares no logic with the
// library: it takes one charge at a time, and knows each wait and age without any clock or
// calendar.
import time
import ./charges { Charge, ChildShare, ConnectionRule, Event, Price, Rate, Route }
import ./helpers { day, fixed, local, tables_with }
import ./itinerary { BreakReason, ConnectionLimits, Flight }
import ./local_time { LocalTime }
import ./money { Currency, CurrencyCode, Decimals, ExchangeRate, Percent, Rounding, Share }
import ./passengers { Passenger }
import ./places { Area }
import ./pricing { Booking }
import ./tariff { Tables, Tariff }

table Airport | code: Str | country: Str {
  heathrow    | "LHR"     | "GB"
  edinburgh   | "EDI"     | "GB"
  new_york    | "JFK"     | "US"
  chicago     | "ORD"     | "US"
  tokyo       | "NRT"     | "JP"
}

table Wait        | minutes: Int {
  no_time         | 0
  four_hours      | 240
  over_four_hours | 241
  one_day         | 1440
  over_one_day    | 1441
}

data Limits { domestic: Wait, international: Wait }

const tables_limits = Limits { domestic: :four_hours, international: :one_day }

// The days on each side of a year's end and of a leap day, in order.
table DayOfYear | text: Str {
  new_year      | "01-01"
  february_28   | "02-28"
  leap_day      | "02-29"
  march_1       | "03-01"
  march_2       | "03-02"
  year_end      | "12-31"
}

// Each begins with a leap year, and has one in every four.
table Era     | first_year: Int {
  present     | 2008
  around_1970 | 1952
  far_future  | 9976
}

// Years are counted from the start of the era, so that everyone is born before the journey.
type BirthYear = Int where 0 <= it <= 17
type StartYear = Int where 18 <= it <= 21

table ClockTime | text: Str {
  midnight      | "00:00:00"
  noon          | "12:00:00"
  last_second   | "23:59:59"
}

table Zone     | text: Str {
  utc          | "Z"
  baker_island | "-12:00"
  newfoundland | "-03:30"
  nepal        | "+05:45"
  kiritimati   | "+14:00"
}

// What the local calendar and clock show at the first departure.
data Start { era: Era, year: StartYear, day: DayOfYear, clock: ClockTime, zone: Zone }

table Coin | code: Str {
  dollar   | "USD"
  pound    | "GBP"
  yen      | "JPY"
}

// The simple ones often land on a whole step, or halfway between two.
table SampleExchange | numerator: Int  | denominator: Int {
  half               | 1               | 2
  par                | 1               | 1
  five_for_four      | 5               | 4
  large              | 15_137          | 100
  small              | 6606            | 1_000_000
  twelve_places      | 785_500_000_001 | 1_000_000_000_000
}

type SampleStep = Int where 1 <= it <= 100

// `buys` has the rate into each Coin. They needn't agree with the rates back.
data SampleCurrency {
  decimals: Decimals,
  round_to: SampleStep,
  rounding: Rounding,
  buys: [SampleExchange?; 3],
}

// The rules of each Coin, and the one that the booking is in.
data Market { currencies: [SampleCurrency; 3], paid_in: Coin }

// The model fails with this if it needs an exchange rate that the market lacks.
type NoRate {}

type Small = Int where 0 <= it <= 3
type Units = Int where 0 <= it <= 100_000
type Age = Int where 0 <= it <= 18
type FlightMinutes = Int where 1 <= it <= 48 * 60
type Category = crew | diplomat | student
type Categories = List<Category> where it.size <= 2
type Region = airport(Airport) | country_of(Airport)
type Millionths = Int where 0 <= it <= 1_500_000
type SamplePrice = fixed(Units, Coin) | share_of_fare(Millionths) | eighths_of_fare(Small)

data Hop {
  from: Airport,
  to: Airport,
  wait_before: Wait,
  minutes: FlightMinutes,
  offsets: (time.Offset, time.Offset),
}

data Traveler { year: BirthYear, birthday: DayOfYear, categories: Categories, first_fare: Units }
data Conditions { from: Region?, to: Region?, route: Route? }
data SampleRate { flight: Conditions, trip: Conditions?, price: SamplePrice }

data SampleShare { under: Age, percent: Share }

data SampleCharge {
  on: Event,
  connections: ConnectionRule,
  own_limits: Limits?,
  exempt_under: Age?,
  exempt_categories: Categories,
  child_share: SampleShare?,
  limit: Small?,
  trip_limit: Small?,
  rates: List<SampleRate>,
}

fn Traveler.fare(self, at: Int) -> Int { @first_fare + 1001 * at }

// A generated February 29 stands for March 1 in a year that has none.
fn DayOfYear.in_year(self, year: Int) -> DayOfYear {
  if self is :leap_day and year % 4 != 0 { :march_1 } else { self }
}

// Counts the birthdays that have come by the first departure.
fn age_at(start: Start, birth_year: Int, born_on: DayOfYear) -> Int {
  birthday = Int(born_on.in_year(birth_year))
  today = (start.year, Int(start.day.in_year(start.year)))
  var age = 0
  while (birth_year + age + 1, birthday) <= today { age += 1 }
  age
}

fn Traveler.age(self, start: Start) -> Int { age_at(start, @year, @birthday) }

// Whether the stop before the flight `at` is a connection. There's none at either end.
fn is_connection(hops: [Hop], at: Int, limits: Limits) -> Bool {
  if at == 0 or at == hops.size { return false }
  airports = [hops[at - 1].from, hops[at - 1].to, hops[at].from, hops[at].to]
  countries = Set.of(airports.map(airport => "{airport.country}"))
  longest = if countries.size == 1 { limits.domestic } else { limits.international }
  hops[at].wait_before.minutes <= longest.minutes
}

// Each reason that breaks a connection before the flight `at`, in order.
fn break_reasons(hops: [Hop], at: Int, limits: Limits) -> List<BreakReason> {
  var reasons = List<BreakReason>()
  if not is_connection(hops, at, limits) { return reasons }
  (last, next) = (hops[at - 1], hops[at])
  goes_back = if last.from.country == last.to.country {
    next.to == last.from
  } else {
    next.to.country == last.from.country
  }

  if next.from.country != last.to.country { reasons.push(:changing_country) }
  if goes_back { reasons.push(:turning_back) }
  reasons
}

fn SampleCharge.connects_before(self, hops: [Hop], at: Int) -> Bool {
  limits = @own_limits else tables_limits
  is_connection(hops, at, limits) and break_reasons(hops, at, limits).is_empty()
}

// Each flight's trip is numbered by how many have begun so far.
fn SampleCharge.trip_numbers(self, hops: [Hop]) -> List<Int> {
  begins = List.filled_by(hops.size, at => not @connects_before(hops, at))
  List.filled_by(hops.size, at => begins[..=at].count(is_first => is_first))
}

fn is_within(airport: Airport, region: Region?) -> Bool {
  match region {
    none => true
    some(:airport(other)) => airport == other
    some(:country_of(other)) => airport.country == other.country
  }
}

// `run` is one flight, or a whole trip.
fn Conditions.hold_for(self, run: [Hop]) -> Bool {
  countries = Set.of(run.flat_map(hop => ["{hop.from.country}", "{hop.to.country}"]))
  if @route == :domestic and countries.size > 1 { return false }
  if @route == :international and countries.size == 1 { return false }
  is_within(run[0].from, @from) and is_within(run[run.size - 1].to, @to)
}

// Chooses between the multiples of the booking's step on each side of a fraction.
fn Market.round(self, numerator: i128, denominator: i128) -> Int {
  currency = @currencies[Int(@paid_in)]
  whole_units = numerator / denominator
  below = whole_units - whole_units % currency.round_to
  if below * denominator == numerator { return Int(below) }
  above = below + currency.round_to
  is_nearer_below = numerator - below * denominator < above * denominator - numerator
  Int(match currency.rounding {
    :half_up => if is_nearer_below { below } else { above }
    :up => above
    :down => below
  })
}

// What `percent` of the amount comes to.
fn Market.exchange(self, amount: Int, coin: Coin, percent: Int) -> Int {
  if amount == 0 or (coin == @paid_in and percent == 100) { return amount }
  if coin == @paid_in { return @round(amount * percent, 100) }
  from = @currencies[Int(coin)]
  to = @currencies[Int(@paid_in)]
  rate = from.buys[Int(@paid_in)] else fail NoRate {}
  @round(
    i128(amount) * rate.numerator * 10.pow(to.decimals) * percent,
    i128(rate.denominator) * 10.pow(from.decimals) * 100,
  )
}

// What one flight would pay of `percent` of the charge, before any exemption or limit.
fn flight_cost(
  charge: SampleCharge,
  hop: Hop,
  trip: [Hop],
  fare: Int,
  market: Market,
  percent: Int,
) -> Int {
  for rate in charge.rates {
    if not rate.flight.hold_for([hop]) { continue }
    if rate.trip is some(conditions) and not conditions.hold_for(trip) { continue }
    return match rate.price {
      :fixed(amount, coin) => market.exchange(amount, coin, percent)
      :share_of_fare(millionths) => market.round(fare * millionths * percent, 100_000_000)
      :eighths_of_fare(eighths) => market.round(fare * eighths * percent, 800)
    }
  }

  0
}

// What a passenger pays of one charge, on each flight.
fn modeled_costs(
  charge: SampleCharge,
  hops: [Hop],
  start: Start,
  traveler: Traveler,
  market: Market,
) -> List<Int> {
  var costs = List.filled(hops.size, 0)
  if Set.of(charge.exempt_categories).has_any(Set.of(traveler.categories)) { return costs }
  if charge.exempt_under is some(age) and traveler.age(start) < age { return costs }
  numbers = charge.trip_numbers(hops)
  positions = List.filled_by(hops.size, at => at)
  for at, hop in hops {
    trip = positions.filter(other => numbers[other] == numbers[at])
    next = if charge.on is :departure { at } else { at + 1 }
    connects = charge.connects_before(hops, next)
    if charge.connections == (if connects { :exempt } else { :only }) { continue }
    if charge.limit == costs.count(cost => cost > 0) { break }
    if charge.trip_limit == trip.count(other => costs[other] > 0) { continue }
    run = trip.map(other => hops[other])
    costs[at] = flight_cost(charge, hop, run, traveler.fare(at), market, 100)
    if charge.child_share is some(child) and traveler.age(start) < child.under {
      share = flight_cost(charge, hop, run, traveler.fare(at), market, child.percent)
      costs[at] = min(share, costs[at])
    }
  }

  costs
}

fn date_text(era: Era, year: Int, day_of_year: DayOfYear) -> Text {
  "{era.first_year + year}-{day_of_year.in_year(year).text}"
}

fn first_departure(start: Start) -> LocalTime {
  text = "{date_text(start.era, start.year, start.day)}T{start.clock.text}{start.zone.text}"
  LocalTime.read(text) else panic("the model's time is malformed")
}

// The clocks are set at random.
fn flights_of(hops: [Hop], start: Start) -> List<Flight> {
  first = first_departure(start)
  var flights = List<Flight>(), now = first.instant
  for at, hop in hops {
    if at > 0 { now += 1m * hop.wait_before.minutes }
    departs = if at == 0 { first } else { written_and_read(now, hop.offsets.0) }
    now += 1m * hop.minutes
    arrives = written_and_read(now, hop.offsets.1)
    flights.push(Flight { from: hop.from.code, to: hop.to.code, departs, arrives })
  }

  flights
}

fn written_and_read(instant: Moment, offset: time.Offset) -> LocalTime {
  text = time.Timestamp.of(instant).format_with_offset(offset)
  LocalTime.read(text) else panic("a time reads back")
}

fn area_of(region: Region?) -> Area? {
  match try region {
    :airport(airport) => [airport.code]
    :country_of(airport) => [airport.country]
  }
}

fn rate_of(sample: SampleRate) -> Rate {
  price: Price = match sample.price {
    :fixed(amount, coin) => fixed(amount, coin.code)
    :share_of_fare(millionths) => :percent(Percent.units(millionths))
    :eighths_of_fare(eighths) => :percent(Percent.units(eighths * 125_000))
  }

  Rate {
    from: area_of(sample.flight.from),
    to: area_of(sample.flight.to),
    route: sample.flight.route,
    trip_from: area_of(sample.trip?.from),
    trip_to: area_of(sample.trip?.to),
    trip_route: sample.trip?.route,
    price,
  }
}

fn charge_of(sample: SampleCharge) -> Charge {
  Charge {
    name: "Fee",
    on: sample.on,
    connections: sample.connections,
    connection_limits: sample.own_limits.map(own => ConnectionLimits {
      domestic_minutes: own.domestic.minutes,
      international_minutes: own.international.minutes,
    }),
    exempt_under_age: sample.exempt_under,
    exempt_categories: sample.exempt_categories.map(category => "{category.name}"),
    child_share: sample.child_share.map(child => ChildShare {
      under_age: child.under,
      percent: child.percent,
    }),
    max_per_journey: sample.limit,
    max_per_trip: sample.trip_limit,
    rates: sample.rates.map(rate => rate_of(rate)),
  }
}

fn tables_of(samples: [SampleCharge], market: Market) -> Tables {
  var tables = tables_with(List.filled_by(samples.size, at => ("C{at}", charge_of(samples[at]))))
  for from in Coin.all {
    SampleCurrency { decimals, round_to, rounding, buys } = market.currencies[Int(from)]
    tables.currencies[from.code] = Currency { decimals, round_to, rounding }

    var rates = Map<CurrencyCode, ExchangeRate>()
    for to in Coin.all {
      rate = buys[Int(to)] else continue
      rates[to.code] = ExchangeRate.units(1_000_000_000_000 / rate.denominator * rate.numerator)
    }

    tables.exchange_rates[from.code] = rates
  }

  tables
}

fn passenger_of(traveler: Traveler, era: Era, flight_count: Size) -> Passenger {
  Passenger {
    name: traveler.birthday.name,
    born: day(date_text(era, traveler.year, traveler.birthday)),
    categories: traveler.categories.map(category => "{category.name}"),
    fares: List.filled_by(flight_count, at => traveler.fare(at)),
  }
}

type Hops = List<Hop> where 1 <= it.size <= 8
type Travelers = List<Traveler> where 1 <= it.size <= 3

fn expect_modeled_price(
  hops: Hops,
  start: Start,
  travelers: Travelers,
  samples: List<SampleCharge>,
  market: Market,
) {
  tariff = Tariff(tables_of(samples, market))
  passengers = travelers.map(traveler => passenger_of(traveler, start.era, hops.size))
  booking = Booking { currency: market.paid_in.code, flights: flights_of(hops, start), passengers }
  modeled = travelers.map(
    traveler => samples.map(sample => modeled_costs(sample, hops, start, traveler, market))
  ) catch _ {
    expect pricing.price(tariff, booking) fails :no_exchange_rate(_, _)
    return
  }

  breakdown = pricing.price(tariff, booking)
  expect breakdown.currency == market.paid_in.code
  expect breakdown.decimals == market.currencies[Int(market.paid_in)].decimals
  expect breakdown.stops.map(stop => stop.kind is :connection)
    == List.filled_by(hops.size - 1, at => is_connection(hops, at + 1, tables_limits))
  expect breakdown.stops.map(stop => stop.broken_by)
    == List.filled_by(hops.size - 1, at => copy break_reasons(hops, at + 1, tables_limits).first())

  var total = 0
  for index, traveler in travelers {
    ticket = breakdown.tickets[index]
    expect ticket.passenger == traveler.birthday.name
    costs = modeled[index]
    for at, hop in hops {
      all_costs = List.filled_by(costs.size, number => ("C{number}", costs[number][at]))
      flight = ticket.flights[at]
      expect flight.from == hop.from.code and flight.to == hop.to.code
      expect flight.charges.map((code, cost) => (code, Int(cost)))
        == all_costs.filter(((_, cost)) => cost > 0)
      total += traveler.fare(at) + costs.sum(cost => cost[at])
    }
  }

  expect breakdown.total == total
}

test "a breakdown matches a plain model" (
  hops: Hops,
  start: Start,
  travelers: Travelers,
  samples: List<SampleCharge>,
  market: Market,
) {
  expect_modeled_price(hops, start, travelers, samples, market)
}

// Generated flights seldom leave from where the last one landed, so their trips are short.
test "so does one whose flights join up into longer trips" (
  hops: Hops,
  start: Start,
  travelers: Travelers,
  samples: List<SampleCharge>,
  market: Market,
) {
  var joined = copy hops
  for at in 1..hops.size { joined[at].from = hops[at - 1].to }
  expect_modeled_price(joined, start, travelers, samples, market)
}

// Generated rates seldom cover a flight, so few of those bookings have a child who pays a share.
test "so does one whose charge falls on every flight, and has a share for children" (
  hops: Hops,
  start: Start,
  travelers: Travelers,
  sample: SampleCharge,
  price: SamplePrice,
  child: SampleShare,
  market: Market,
) {
  anywhere = SampleRate {
    flight: Conditions { from: none, to: none, route: none },
    trip: none,
    price,
  }

  shared_charge = SampleCharge {
    ..sample,
    connections: :charged,
    exempt_categories: [],
    child_share: child,
    rates: sample.rates + [anywhere],
  }

  expect_modeled_price(hops, start, travelers, [shared_charge], market)
}

test "a list of categories refuses just what it leaves out, and changes no price" (
  listed: List<Category>,
  exempted: [Categories; 2],
  hops: Hops,
  start: Start,
  travelers: Travelers,
) {
  var tables = tables_with([])
  for at, categories in exempted {
    tables.charges["C{at}"] = Charge {
      name: "Fee",
      on: :departure,
      exempt_categories: categories.map(category => "{category.name}"),
      rates: [Rate { price: fixed(100, "USD") }],
    }
  }

  passengers = travelers.map(traveler => passenger_of(traveler, start.era, hops.size))
  booking = Booking { currency: "USD", flights: flights_of(hops, start), passengers }
  without_list = pricing.price(Tariff(tables), booking)

  tables.categories = listed.map(category => "{category.name}")
  if exempted.any(categories => categories.any(category => not listed.has(category))) {
    expect Tariff(tables) fails :unknown_category(_, _)
    return
  }

  tariff = Tariff(tables)
  if travelers.any(traveler => traveler.categories.any(category => not listed.has(category))) {
    expect pricing.price(tariff, booking) fails :unknown_category(_, _)
  } else {
    expect pricing.price(tariff, booking) == without_list
  }
}

test "a flight of over 48 hours is refused by its number, wherever it is in the journey" (
  hops: Hops,
  start: Start,
  traveler: Traveler,
  position: u8,
) {
  late = Int(position) % hops.size
  var flights = flights_of(hops, start)
  flights[late].arrives.instant = flights[late].departs.instant + 48h + each(1us, 24h * 365)
  passengers = [passenger_of(traveler, start.era, hops.size)]
  booking = Booking { currency: "USD", flights, passengers }
  expect pricing.price(Tariff(tables_with([])), booking) fails :takes_too_long(late + 1)
}

test "a passenger is refused by their number from their 150th birthday, and no sooner" (
  hops: Hops,
  start: Start,
  travelers: Travelers,
  position: u8,
) {
  eldest = Int(position) % travelers.size
  (year, birthday) = (start.year - each(149, 150, 151), travelers[eldest].birthday)
  var passengers = travelers.map(traveler => passenger_of(traveler, start.era, hops.size))
  passengers[eldest].born = day(date_text(start.era, year, birthday))

  tariff = Tariff(tables_with([]))
  booking = Booking { currency: "USD", flights: flights_of(hops, start), passengers }
  if age_at(start, year, birthday) >= 150 {
    expect pricing.price(tariff, booking) fails :too_old(eldest + 1)
  } else {
    expect pricing.price(tariff, booking).tickets.size == travelers.size
  }
}
