// The airport's wall clock.
import time
import zone

// The rule since 1996. It's built in, so that an invoice doesn't depend on the machine's settings.
pub fn netherlands() -> zone.Zone {
  zone.parse_posix("CET-1CEST,M3.5.0,M10.5.0/3") else panic("that's a valid rule")
}

// Shows any fraction of a second, since that can begin another period of parking.
pub fn format(moment: Moment) -> Text { netherlands().format("%Y-%m-%d %H:%M:%S%.f %Z", moment) }

pub fn date(moment: Moment) -> time.Date { netherlands().to_local(moment).date }
