// Parking, taxis and the bags' window are all measured in minutes, and one that's begun counts.

pub fn started_minutes(elapsed: Duration) -> Int { elapsed.micros().ceil_div(60_000_000) }
