// The proofs take this module's answers on trust, so these tests check them against the calendar.

type Year = Int where 1996 <= it <= 9999
type DayOfYear = Int where 0 <= it < 365

fn day(year: Int, month: Int, number: Int) -> time.Date {
  time.Date.of(year, month, number) else panic("that's a date")
}

// The clocks change at 01:00 UTC on the last Sundays of March and October.
fn last_sunday(year: Year, month: Int) -> time.Date {
  day(year, month, 31 - day(year, month, 31).weekday() % 7)
}

test "the clocks change on the last Sundays of March and October" {
  for year in 1996..=2100 {
    spring = last_sunday(year, 3)
    expect format(spring.start_of_day() + 1h - 1s) == "{spring} 01:59:59 CET"
    expect format(spring.start_of_day() + 1h) == "{spring} 03:00:00 CEST"

    autumn = last_sunday(year, 10)
    expect format(autumn.start_of_day() + 1h - 1us) == "{autumn} 02:59:59.999999 CEST"
    expect format(autumn.start_of_day() + 1h) == "{autumn} 02:00:00 CET"
  }
}

test "a day begins at midnight on the Dutch clock" (year: Year, days_in: DayOfYear) {
  today = day(year, 1, 1).plus_days(days_in) else panic("that's in the same year")
  is_summer = last_sunday(year, 3) < today <= last_sunday(year, 10)
  midnight = today.start_of_day() - if is_summer { 2h } else { 1h }
  expect date(midnight) == today
  expect date(midnight - 1us) == today.plus_days(-1)
}
