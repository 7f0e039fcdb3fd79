// Adds taxes and airport fees to a booking. This is all that a site can use of the library.

pub module

import ./src/charges
import ./src/itinerary
import ./src/local_time
import ./src/money
import ./src/passengers
import ./src/places
import ./src/pricing
import ./src/receipt
import ./src/tariff
import ./src/tickets

// A site's tables. `Tariff(tables)` checks them.
pub type Tariff = tariff.Tariff
pub type Tables = tariff.Tables
pub type Airports = places.Airports
pub type AirportCode = places.AirportCode
pub type CountryCode = places.CountryCode
pub type ConnectionLimits = itinerary.ConnectionLimits
pub type Minutes = itinerary.Minutes

// The charges in the tables.
pub type Charge = charges.Charge
pub type Event = charges.Event
pub type ConnectionRule = charges.ConnectionRule
pub type ChildShare = charges.ChildShare
pub type Age = charges.Age
pub type Times = charges.Times
pub type Rate = charges.Rate
pub type Area = places.Area
pub type Route = charges.Route
pub type Price = charges.Price

// Money and its rounding.
pub type Amount = money.Amount
pub type Money = money.Money
pub type Percent = money.Percent
pub type Share = money.Share
pub type ExchangeRate = money.ExchangeRate
pub type Currency = money.Currency
pub type CurrencyCode = money.CurrencyCode
pub type Decimals = money.Decimals
pub type Step = money.Step
pub type Rounding = money.Rounding

// A booking.
pub type Booking = pricing.Booking
pub type Flight = itinerary.Flight
pub type LocalTime = local_time.LocalTime
pub type Passenger = passengers.Passenger

// Its price.
pub type Breakdown = pricing.Breakdown
pub type Stop = itinerary.Stop
pub type StopKind = itinerary.StopKind
pub type BreakReason = itinerary.BreakReason
pub type Ticket = tickets.Ticket
pub type FlightPrice = tickets.FlightPrice

// The reasons for a refusal.
pub type TablesError = tariff.TablesError
pub type ItineraryError = itinerary.ItineraryError
pub type BookingError = pricing.BookingError
pub type CostError = tariff.CostError

// Returns the breakdown for each passenger and flight. It never gives part of a price.
pub fn price(tariff: Tariff, booking: Booking) -> Breakdown
    fails ItineraryError | BookingError | CostError {
  // These carry every claim of pricing.price over to a site's call.
  claim never panics
  claim terminates
  claim succeeds == (pricing.price(tariff, booking) returns _)
  claim if succeeds {
    pricing.price(tariff, booking) returns priced and identical(priced, result)
  }

  pricing.price(tariff, booking)
}

// Lays a breakdown out for a person to read. Only the charges' names come from `tariff`, and a
// charge that it doesn't have is listed by its code alone.
pub fn format_receipt(breakdown: Breakdown, tariff: Tariff) -> Text {
  claim never panics

  receipt.format(breakdown, tariff)
}
