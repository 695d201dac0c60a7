// Bills airlines for their visits to a Dutch airport. This module is all that other projects see.

pub module

import json
import ./src/billing
import ./src/contradictions
import ./src/dutch_time
import ./src/faults
import ./src/invoice
import ./src/lines
import ./src/money
import ./src/noise
import ./src/printing
import ./src/runs
import ./src/statements
import ./src/tariff
import ./src/tracing
import ./src/visit
import ./src/volume

// Reads no files and no clock, so the same records and tariff always give the same invoice.
pub fn bill(prices: Tariff, records: Visit) -> Invoice fails Contradiction | TooLarge uses nothing {
  // These carry the claims in src/billing.stet over to this function.
  claim succeeds == (billing.bill(prices, records) succeeds)
  claim if succeeds { result == billing.bill(prices, records) }
  claim (fails Contradiction(_)) == not billing.is_consistent(prices, records)
  claim never panics except [dutch_time.netherlands]

  billing.bill(prices, records)
}

// The invoice as a page for people, with Dutch times.
pub fn to_text(billed: Invoice) -> Text { printing.to_text(billed) }

// The invoice for other programs, with times in UTC.
pub fn to_json(billed: Invoice) -> Text {
  claim json.try_decode<Invoice>(result) == billed

  printing.to_json(billed)
}

// Bills the visits together, in whatever order they're listed, with a statement for each airline.
pub fn bill_run(prices: Tariff, take visits: List<Visit>) -> Run fails Refused | TooLarge
    uses nothing {
  // These carry the claims in src/runs.stet over to this function.
  claim succeeds == (runs.bill(prices, old visits) succeeds)
  claim if succeeds { result == runs.bill(prices, old visits) }

  runs.bill(prices, visits)
}

// Each statement with its invoices, and then the unmatched bags and the run's total.
pub fn run_to_text(run: Run) -> Text { printing.run_to_text(run) }
pub fn run_to_json(run: Run) -> Text { printing.run_to_json(run) }

// The airport's prices.
pub type Tariff = tariff.Tariff
pub type FlightRates = tariff.FlightRates
pub type ParkingRates = tariff.ParkingRates
pub type PeriodMinutes = tariff.PeriodMinutes
pub type RouteRebates = tariff.RouteRebates
pub type RouteRebate = tariff.RouteRebate
pub type ChargeKind = tariff.ChargeKind
pub type Offer = tariff.Offer
pub type RebatePercent = tariff.RebatePercent
pub type VolumeTerms = tariff.VolumeTerms
pub type NoiseTariff = noise.NoiseTariff
pub type Classes = noise.Classes
pub type NoiseClass = noise.NoiseClass
pub type Margin = noise.Margin
pub type Adjustment = noise.Adjustment

// One visit's records.
pub type Visit = visit.Visit
pub type Aircraft = visit.Aircraft
pub type NoiseFigures = visit.NoiseFigures
pub type NoisePoint = visit.NoisePoint
pub type NoiseLevel = visit.NoiseLevel
pub type Decibels = visit.Decibels
pub type Kilograms = visit.Kilograms
pub type Flight = visit.Flight
pub type PassengerCounts = visit.PassengerCounts
pub type FlightPassengers = visit.FlightPassengers
pub type Routing = visit.Routing
pub type Scan = visit.Scan
pub type BagTag = visit.BagTag
pub type Stay = visit.Stay
pub type Time = visit.Time
pub type AirlineCode = visit.AirlineCode
pub type AirportCode = visit.AirportCode
pub type Name = visit.Name

// The invoice, and the basis of each line.
pub type Invoice = invoice.Invoice
pub type Heading = invoice.Heading
pub type Rating = noise.Rating
pub type FlightBill = invoice.FlightBill
pub type Section = invoice.Section
pub type Line = lines.Line
pub type Basis = lines.Basis
pub type Weight = lines.Weight
pub type InvoicedKilograms = lines.InvoicedKilograms
pub type Tonnes = lines.Tonnes
pub type Noise = lines.Noise
pub type Minimum = lines.Minimum
pub type Items = lines.Items
pub type OnwardBags = lines.OnwardBags
pub type LaterBags = lines.LaterBags
pub type Parking = lines.Parking
pub type Rebate = lines.Rebate

// A billing run.
pub type Run = runs.Run
pub type Statement = statements.Statement
pub type StatementRow = statements.StatementRow
pub type VolumeRebate = volume.VolumeRebate
pub type UnmatchedBag = tracing.UnmatchedBag

// Amounts.
pub type Euro = money.Euro
pub type Price = money.Price
pub type Percent = money.Percent
pub type Count = money.Count

// Why a visit wasn't billed.
pub type Contradiction = contradictions.Contradiction
pub type TooLarge = money.TooLarge

// Why a run wasn't billed.
pub type Refused = runs.Refused
pub type Fault = faults.Fault
pub type Place = faults.Place
pub type Reason = faults.Reason
