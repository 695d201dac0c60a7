// The charge for parking. One clock runs from the first on-blocks to the last off-blocks, and keeps
// running under tow, so a visit gets its free time once.
import ./durations
import ./invoice { Section }
import ./lines { Line, Parking, Tonnes }
import ./money { Count }
import ./tariff { ParkingRates }
import ./visit { Stay }

// True if the stays, in any order, begin at `from` and end at `until`.
pub spec fn spans(stays: [Stay], from: Moment, until: Moment) -> Bool {
  stays.any(stay => stay.on_blocks == from)
    and stays.any(stay => stay.off_blocks == until)
    and stays.all(stay => from <= stay.on_blocks and stay.off_blocks <= until)
}

// How many periods have begun since the free time ran out.
pub spec fn periods_owed(parked: Duration, rates: ParkingRates) -> Int {
  late_micros = parked.micros() - rates.free_minutes * 60_000_000
  if late_micros <= 0 { 0 } else { (late_micros - 1) / (rates.period_minutes * 60_000_000) + 1 }
}

// True if the basis has the stays' times and the tariff's rates, and its periods follow from them.
spec fn describes(shown: Parking, stays: [Stay], tonnes: Tonnes, rates: ParkingRates) -> Bool {
  parked = shown.until - shown.from
  spans(stays, shown.from, shown.until)
    and (shown.minutes - 1) * 60_000_000 < parked.micros() <= shown.minutes * 60_000_000
    and shown.periods == periods_owed(parked, rates)
    and shown.free_minutes == rates.free_minutes
    and shown.period_minutes == rates.period_minutes
    and shown.tonnes == tonnes
    and shown.per_tonne == rates.per_tonne
}

pub spec fn is_shown(section: Section, stays: [Stay], tonnes: Tonnes, rates: ParkingRates) -> Bool {
  section.bases() is [:parking(shown)] and describes(shown, stays, tonnes, rates)
}

// When the parking clock runs.
pub data Span { from: Moment, until: Moment }

pub fn span(stays: [Stay]) -> Span {
  proved require stays.size > 0

  claim spans(stays, result.from, result.until)

  first = stays.min_by(stay => stay.on_blocks) else never
  last = stays.max_by(stay => stay.off_blocks) else never
  Span { from: first.on_blocks, until: last.off_blocks }
}

fn started_periods(minutes: Count, rates: ParkingRates) -> Count {
  if minutes <= rates.free_minutes { return 0 }
  (minutes - rates.free_minutes).ceil_div(rates.period_minutes)
}

fn measure(stays: [Stay], tonnes: Tonnes, rates: ParkingRates) -> Parking {
  proved require stays.size > 0, every stay in stays { stay.on_blocks <= stay.off_blocks }

  claim describes(result, stays, tonnes, rates)

  Span { from, until } = span(stays)
  minutes = durations.started_minutes(until - from)

  Parking {
    from,
    until,
    minutes,
    free_minutes: rates.free_minutes,
    period_minutes: rates.period_minutes,
    periods: started_periods(minutes, rates),
    tonnes,
    per_tonne: rates.per_tonne,
  }
}

pub fn charges(stays: [Stay], tonnes: Tonnes, rates: ParkingRates) -> Section {
  proved require stays.size > 0, every stay in stays { stay.on_blocks <= stay.off_blocks }

  claim every from: Moment, until: Moment {
    if spans(stays, from, until) {
      succeeds == money.fits(periods_owed(until - from, rates) * tonnes * rates.per_tonne.units)
    }
  }

  claim if succeeds {
    is_shown(result, stays, tonnes, rates) and result.rebates.is_empty()
  }

  claim if succeeds {
    every from: Moment, until: Moment {
      if spans(stays, from, until) {
        result.total.units == periods_owed(until - from, rates) * tonnes * rates.per_tonne.units
      }
    }
  }

  Section([Line(:parking(measure(stays, tonnes, rates)))])
}

// However an aircraft is towed about, it's billed like one that stood still for as long.
pub proof fn towing_gains_nothing(towed: [Stay], still: Stay, tonnes: Tonnes, rates: ParkingRates) {
  require spans(towed, still.on_blocks, still.off_blocks)
  require every stay in towed { stay.on_blocks <= stay.off_blocks }

  claim measure(towed, tonnes, rates) == measure([still], tonnes, rates)
}
