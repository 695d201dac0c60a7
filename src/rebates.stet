// Finds the new-route rebates that a flight has earned, and deducts them.
import ./dutch_time
import ./invoice { Section }
import ./tariff { ChargeKind, RouteRebate }
import ./visit { AirlineCode, Flight, PassengerCounts }

pub type Earned { rebates: List<RouteRebate>, passengers: PassengerCounts }

// Each flight is judged by its own route, and by the day of its own landing or take-off.
pub fn earned_by(flight: Flight, airline: AirlineCode, offered: [RouteRebate]) -> Earned {
  day = dutch_time.date(flight.runway_time)
  rebates = offered.filter(rebate => {
    rebate.airline == airline
      and rebate.airport == flight.airport
      and rebate.first_day <= day <= rebate.last_day
  })

  Earned { rebates, passengers: flight.passengers }
}

pub fn Earned.deduct(self, kind: ChargeKind, take section: Section) -> Section {
  claim result.charges == (old section).charges and result.charged == (old section).charged

  for rebate in @rebates {
    if rebate.applies_to == kind { section.grant(rebate.name, rebate.offer, @passengers) }
  }

  section
}
