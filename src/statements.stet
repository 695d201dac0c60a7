// An airline's statement, whose type keeps every sum equal to the invoices that it covers.
import json { Json }
import time
import ./dutch_time
import ./invoice { FlightBill, Invoice, Section }
import ./money { Euro }
import ./tariff { VolumeTerms }
import ./visit { AirlineCode, Name }
import ./volume { VolumeRebate }

spec fn rebate_cents(flight: FlightBill) -> Int {
  invoice.cents_in(flight.runway.rebates)
    + invoice.cents_in(flight.passengers.rebates)
    + invoice.cents_in(flight.bags.rebates)
}

pub type Statement {
  pub readonly airline: AirlineCode,
  // These four are before rebates.
  pub readonly runway: Euro,
  pub readonly passengers: Euro,
  pub readonly bags: Euro,
  pub readonly parking: Euro,
  pub readonly rebates: Euro,                 // just those on the invoices
  pub readonly volume_rebate: VolumeRebate?,  // none unless a visit earned it
  pub readonly total: Euro,
  pub readonly invoices: List<Invoice>,  // by take-off, and then by reference
}
  claim every billed in @invoices {
    billed.heading.airline == @airline and billed.departure.runway_time is not none
  }
  claim @runway.units == @invoices.sum(billed => {
    billed.arrival.runway.charged.units + billed.departure.runway.charged.units
  })
  claim @passengers.units == @invoices.sum(billed => {
    billed.arrival.passengers.charged.units + billed.departure.passengers.charged.units
  })
  claim @bags.units == @invoices.sum(billed => {
    billed.arrival.bags.charged.units + billed.departure.bags.charged.units
  })
  claim @parking.units == @invoices.sum(billed => billed.parking.charged.units)
  claim @rebates.units == @invoices.sum(billed => {
    rebate_cents(billed.arrival)
      + rebate_cents(billed.departure)
      + invoice.cents_in(billed.parking.rebates)
  })
  claim @total.units
    == @invoices.sum(billed => billed.total.units) + volume.cents_in(@volume_rebate)
  claim @total.units
    == @runway.units
      + @passengers.units
      + @bags.units
      + @parking.units
      + @rebates.units
      + volume.cents_in(@volume_rebate)
  claim @rebates <= 0 and @total >= 0
  // A volume rebate never eats into other charges, or gives back what a new route already has.
  claim -volume.cents_in(@volume_rebate) <= @invoices.sum(billed => volume.cents_left(billed))

pub Statement is Json

// The statements' invoices, one after another.
pub spec fn all_invoices(statements: [Statement]) -> [Invoice] {
  statements.flat_map(statement => statement.invoices)
}

// True if each airline has one statement at most, in order of its code, and none is empty.
pub spec fn are_by_airline(statements: [Statement]) -> Bool {
  statements.all(statement => not statement.invoices.is_empty())
    and every later in 1..statements.size {
      statements[later - 1].airline < statements[later].airline
    }
}

// True if an airline's invoices are by take-off, and then by reference.
pub spec fn are_by_takeoff(invoices: [Invoice]) -> Bool {
  every later in 1..invoices.size {
    (first, second) = (invoices[later - 1], invoices[later])
    if first.heading.airline == second.heading.airline {
      first.departure.runway_time is some(early)
        and second.departure.runway_time is some(late)
        and (early < late
          or (early == late and first.heading.reference <= second.heading.reference))
    }
  }
}

// Fails with `money.TooLarge` if a sum doesn't fit.
internal fn by_airline(take invoices: List<Invoice>, offered: VolumeTerms?) -> List<Statement> {
  proved require every billed in invoices { billed.departure.runway_time is not none }

  claim if succeeds {
    is_permutation(all_invoices(result), old invoices) and are_by_airline(result)
  }

  claim if succeeds {
    every statement in result {
      volume.is_due(statement.volume_rebate, statement.invoices, offered)
    }
  }

  claim if succeeds { are_by_takeoff(all_invoices(result)) }

  invoices.sort_by(
    billed => (billed.heading.airline[..], takeoff(billed), billed.heading.reference[..])
  )

  var statements = gather(invoices)
  if offered is some(terms) {
    for edit statement in statements { statement.grant_volume_rebate(terms) }
  }

  statements
}

fn gather(take sorted: List<Invoice>) -> List<Statement> {
  proved require every billed in sorted { billed.departure.runway_time is not none }
  proved require every later in 1..sorted.size {
    sorted[later - 1].heading.airline <= sorted[later].heading.airline
  }

  claim if succeeds {
    identical(all_invoices(result), old sorted) and are_by_airline(result)
  }

  claim if succeeds {
    every statement in result { statement.volume_rebate is none }
  }

  var statements = List<Statement>()
  for at, billed in take sorted {
    invariant identical(all_invoices(statements), (old sorted)[..at])
    invariant are_by_airline(statements)
    invariant if statements.last() is some(last) {
      at > 0 and last.airline == (old sorted)[at - 1].heading.airline
    }

    if statements.last()?.airline != billed.heading.airline {
      statements.push(Statement(billed.heading.airline))
    }

    statements[statements.size - 1].add(billed)
  }

  statements
}

fn takeoff(billed: Invoice) -> Moment {
  proved require billed.departure.runway_time is not none

  billed.departure.runway_time else never
}

fn Statement.new(airline: AirlineCode) -> Statement {
  Statement {
    airline,
    runway: 0,
    passengers: 0,
    bags: 0,
    parking: 0,
    rebates: 0,
    volume_rebate: none,
    total: 0,
    invoices: [],
  }
}

fn Statement.add(edit self, take billed: Invoice) {
  proved require billed.heading.airline == @airline, billed.departure.runway_time is not none

  claim @airline == old @airline
  claim if succeeds { identical(@invoices, old @invoices + [old billed]) }

  Invoice { arrival, departure, .. } = billed
  runway = money.add_three(@runway, arrival.runway.charged, departure.runway.charged)
  passengers =
    money.add_three(@passengers, arrival.passengers.charged, departure.passengers.charged)
  bags = money.add_three(@bags, arrival.bags.charged, departure.bags.charged)
  parking = money.add(@parking, billed.parking.charged)
  rebates = money.add(
    money.add_three(@rebates, rebates_on(arrival), rebates_on(departure)),
    rebated(billed.parking),
  )
  total = money.add(@total, billed.total)

  @runway = runway
  @passengers = passengers
  @bags = bags
  @parking = parking
  @rebates = rebates
  @total = total
  @invoices.push(billed)
}

fn Statement.grant_volume_rebate(edit self, terms: VolumeTerms) {
  proved require @volume_rebate is none

  claim @airline == old @airline and identical(@invoices, old @invoices)
  claim if succeeds { volume.is_due(@volume_rebate, @invoices, terms) }

  prove @invoices.sum(billed => volume.cents_left(billed))
    <= @invoices.sum(billed => billed.total.units)

  rebate = volume.earned_by(@invoices, terms) else return
  @total += rebate.amount
  @volume_rebate = rebate
}

fn rebated(section: Section) -> Euro { section.total - section.charged }

fn rebates_on(flight: FlightBill) -> Euro {
  money.add_three(rebated(flight.runway), rebated(flight.passengers), rebated(flight.bags))
}

pub data StatementRow {
  reference: Name,
  registration: Name,
  takeoff_day: time.Date,  // by the Dutch clock
  total: Euro,
}

// One for each invoice, in the same order.
pub fn Statement.rows(self) -> List<StatementRow> {
  @invoices.map(billed => StatementRow {
    reference: billed.heading.reference,
    registration: billed.heading.registration,
    takeoff_day: dutch_time.date(takeoff(billed)),
    total: billed.total,
  })
}
