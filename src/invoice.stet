// An invoice, whose types keep every total equal to the lines that it covers.
import json { Json }
import ./lines { Basis, Line, Rebate }
import ./money { Euro }
import ./noise { Rating }
import ./tariff { Offer }
import ./visit { AirlineCode, AirportCode, Name, PassengerCounts, Time }

pub spec fn cents_in(items: [Line]) -> Int { items.sum(line => line.amount.units) }

// The charges of one kind, such as a flight's runway charges, and the rebates on them.
pub type Section {
  pub readonly charges: List<Line>,
  pub readonly charged: Euro,
  pub readonly rebates: List<Line>,  // Their amounts are negative.
  pub readonly total: Euro,
}
  claim @charged.units == cents_in(@charges)
  claim @total.units == cents_in(@charges) + cents_in(@rebates)
  // Rebates never exceed the charges that they apply to, and never add to them.
  claim 0 <= @total <= @charged
  claim every rebate in @rebates { -@charged <= rebate.amount <= 0 }
  // A rebate's basis has these charges, and what the rebates above it have left of them.
  // allow(slow-guard): a section has only a few rebates, and only reading one back tests this.
  claim every at, line in @rebates {
    line.basis is :rebate(rebate)
      and rebate.charged == @charged
      and rebate.limit.units == @charged.units + cents_in(@rebates[..at])
  }

pub Section is Json

internal spec fn Section.bases(self) -> [Basis] { @charges.map(line => line.basis) }

internal fn Section.new(take charges: List<Line>) -> Section {
  proved require cents_in(charges) >= 0

  claim if succeeds {
    result.charges == old charges and result.rebates.is_empty() and result.total == result.charged
  }

  var total: Euro = 0
  for line in charges { total = money.add(total, line.amount) }

  Section { charges, charged: total, rebates: [], total }
}

internal fn Section.grant(edit self, name: Name, offer: Offer, passengers: PassengerCounts) {
  // The airline gets all of the offer that the charges can bear.
  claim @total.units == max(old @total.units - lines.cents_offered(offer, passengers, @charged), 0)
  claim @charges == old @charges and @charged == old @charged
  claim never panics

  rebate = Rebate { name, offer, passengers, charged: @charged, limit: @total }
  line = Line(:rebate(rebate)) catch _ { never }  // It's at most the total, so it fits.
  @total += line.amount
  @rebates.push(line)
}

// The charges for the arrival, or for the departure.
pub type FlightBill {
  pub readonly number: Name,
  pub readonly airport: AirportCode,
  // `bill` always gives this. It's none only in JSON from before invoices had it.
  pub readonly runway_time: Time?,
  pub readonly runway: Section,
  pub readonly passengers: Section,
  pub readonly bags: Section,
  pub readonly total: Euro,
}
  claim @total.units == @runway.total.units + @passengers.total.units + @bags.total.units

pub FlightBill is Json

internal fn FlightBill.new(
  flight: visit.Flight,
  take runway: Section,
  take passengers: Section,
  take bags: Section,
) -> FlightBill {
  total = money.add_three(runway.total, passengers.total, bags.total)
  FlightBill {
    number: flight.number,
    airport: flight.airport,
    runway_time: flight.runway_time,
    runway,
    passengers,
    bags,
    total,
  }
}

pub data Heading {
  reference: Name,
  airline: AirlineCode,
  registration: Name,
  tariff: Name,
  noise: Rating,
}

pub type Invoice {
  pub readonly heading: Heading,
  pub readonly arrival: FlightBill,
  pub readonly departure: FlightBill,
  pub readonly parking: Section,
  pub readonly total: Euro,
}
  claim @total.units == @arrival.total.units + @departure.total.units + @parking.total.units
  // The airport never pays an airline for a visit.
  claim @total >= 0

pub Invoice is Json

internal fn Invoice.new(
  take heading: Heading,
  take arrival: FlightBill,
  take departure: FlightBill,
  take parking: Section,
) -> Invoice {
  claim succeeds
    == money.fits(old arrival.total.units + old departure.total.units + old parking.total.units)
  claim if succeeds {
    result.heading == old heading
      and result.arrival == old arrival
      and result.departure == old departure
      and result.parking == old parking
  }

  total = money.add_three(arrival.total, departure.total, parking.total)
  Invoice { heading, arrival, departure, parking, total }
}
