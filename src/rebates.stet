// Finds the new-route rebates that a flight has earned, and deducts them.
import time
import ./dutch_time
import ./invoice { Section }
import ./lines
import ./matching { name_key }
import ./tariff { ChargeKind, RouteRebate }
import ./visit { AirlineCode, AirportCode, Flight, PassengerCounts }

// The rebates for an airline's flight to or from an airport on a day, in the tariff's order.
pub spec fn due(
  offered: [RouteRebate],
  airline: AirlineCode,
  airport: AirportCode,
  day: time.Date,
) -> [RouteRebate] {
  offered.filter(rebate => {
    rebate.airline == airline
      and rebate.airport == airport
      and not (day < rebate.first_day or rebate.last_day < day)
  })
}

// True if the section has a line for each of these rebates that's of its kind, and no other, and
// they take off all that they offer as far as the charges go.
pub spec fn are_deducted(
  earned: [RouteRebate],
  passengers: PassengerCounts,
  kind: ChargeKind,
  section: Section,
) -> Bool {
  applicable = earned.filter(rebate => rebate.applies_to == kind)
  offered = applicable.sum(rebate => lines.cents_offered(rebate.offer, passengers, section.charged))
  section.total.units == max(section.charged.units - offered, 0)
    and section.rebates.size == applicable.size
    and every at, line in section.rebates {
      line.basis is :rebate(shown)
        and shown.name == applicable[at].name
        and shown.offer == applicable[at].offer
        and shown.passengers == passengers
    }
}

// True if no two of these have both matching names and the same kind.
spec fn are_distinct(earned: [RouteRebate]) -> Bool {
  every later in 0..earned.size {
    every earlier in 0..later {
      name_key(earned[earlier].name) != name_key(earned[later].name)
        or earned[earlier].applies_to != earned[later].applies_to
    }
  }
}

// True if no two of the section's rebates have matching names.
pub spec fn have_distinct_names(section: Section) -> Bool {
  opaque
  every later in 0..section.rebates.size {
    every earlier in 0..later {
      section.rebates[earlier].basis is :rebate(first)
        and section.rebates[later].basis is :rebate(second)
        and name_key(first.name) != name_key(second.name)
    }
  }
}

pub type Earned { rebates: List<RouteRebate>, passengers: PassengerCounts }

pub spec fn Earned.is_empty(self) -> Bool { @rebates.is_empty() }

// Each flight is judged by its own route, and by the day of its own landing or take-off.
pub fn earned_by(flight: Flight, airline: AirlineCode, offered: [RouteRebate]) -> Earned {
  claim result.rebates == due(offered, airline, flight.airport, dutch_time.date(flight.runway_time))
  claim result.passengers == flight.passengers
  claim if tariff.are_apart(offered) { are_distinct(result.rebates) }

  day = dutch_time.date(flight.runway_time)
  rebates = offered.filter(rebate => {
    rebate.airline == airline
      and rebate.airport == flight.airport
      and rebate.first_day <= day <= rebate.last_day
  })

  Earned { rebates, passengers: flight.passengers }
}

pub fn Earned.deduct(self, kind: ChargeKind, take section: Section) -> Section {
  proved require section.rebates.is_empty()

  claim result.charges == (old section).charges and result.charged == (old section).charged
  claim are_deducted(@rebates, @passengers, kind, result)
  claim if are_distinct(@rebates) { have_distinct_names(result) }
  claim if @is_empty() { result.total == result.charged }

  for at, rebate in @rebates {
    // The prover can find this by itself, but only by a long search.
    invariant are_deducted(@rebates[..at], @passengers, kind, section)

    if rebate.applies_to == kind { section.grant(rebate.name, rebate.offer, @passengers) }
  }

  section
}
