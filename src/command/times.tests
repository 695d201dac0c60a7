// A visit's times: how they're written, and how its stays fit between its landing and its take-off.
//
// The example lands at 08:05 and takes off at 15:20. It's at stand D7 from 08:14 to 09:30, at R72
// from 09:48 to 13:35, and at C12 from 13:55 to 15:06.
import server/scenarios
import ../samples { visit_json }
import ./driver { bill, quoted, refusal, tariff_with, total_of, visit_with, without_field }

// The example, with one of its times moved to another time of the same day.
fn moved(path: Str, clock: Str) -> Text { visit_with(path, quoted("2027-04-06T{clock}+02:00")) }

fn without_first_stay() -> Text { without_field(visit_json, "stands[0]") }

test "a time without its UTC offset is refused, and not guessed" with scenarios {
  expect bill(visit: visit_with("stands[0].on_blocks", `"2027-04-06T08:14:00"`)) == refusal(
    `invalid visit: "stands[0].on_blocks": must be a date and time, such as 2026-01-02T03:04:05Z`
  )
}

test "a time that the invoice can't show is refused" with scenarios {
  (path, time) = each(
    ("arrival.runway_time", "0000-01-01T01:59:00+02:00"),
    ("departure.runway_time", "9999-12-31T23:00:00Z"),
    ("departure.runway_time", "+018000-04-06T15:20:00Z"),
  )
  expect bill(visit: visit_with(path, quoted(time)))
    == refusal("invalid visit: {quoted(path)}: must be in the years 0 to 9999")
}

test "a time before 1996 is shown by the summer-time rule that has held since" with scenarios {
  outcome = bill(visit: visit_json.replace("2027-04-06", "1990-10-06"))
  expect outcome.stdout.contains(" landed 1990-10-06 08:05:00 CEST\n")
  expect total_of(outcome) == "3,278.44"
}

test "less than a microsecond doesn't count toward parking" with scenarios {
  (clock, minutes, total) =
    each(("14:14:00.0000009", 360, "2,223.44"), ("14:14:00.000001", 361, "2,249.34"))
  outcome = bill(visit: moved("stands[2].off_blocks", clock))
  expect outcome.stdout.contains(" parked {minutes} min,")
  expect total_of(outcome) == total
}

test "less than a microsecond doesn't count toward a taxi, and isn't shown" with scenarios {
  outcome = bill(visit: moved("departure.runway_time", "16:36:00.0000009"))
  expect outcome.stdout.contains(" took off 2027-04-06 16:36:00 CEST\n")
  expect total_of(outcome) == "2,249.34"
  expect bill(visit: moved("departure.runway_time", "16:36:00.000001"))
    == refusal("can't bill this visit: taxi out took 91 minutes (limit 90): a stay may be missing")
}

test "records that disagree get no invoice" with scenarios {
  (path, clock, reason) = each(
    ("departure.runway_time", "07:20:00", "the take-off isn't after the landing"),
    ("stands[0].off_blocks", "08:10:00", "off-blocks is before on-blocks at stand D7"),
    ("stands[0].on_blocks", "08:04:00", "the stay at stand D7 isn't between landing and take-off"),
    (
      "stands[2].off_blocks",
      "15:21:00",
      "the stay at stand C12 isn't between landing and take-off",
    ),
    ("stands[1].on_blocks", "09:29:00", "the stays at stands D7 and R72 overlap"),
  )
  expect bill(visit: moved(path, clock)) == refusal("can't bill this visit: {reason}")
}

test "a visit without a stand gets no invoice" with scenarios {
  expect bill(visit: visit_with("stands", "[]"))
    == refusal("can't bill this visit: no stand is recorded")
}

test "a taxi of over 90 minutes gets no invoice" with scenarios {
  expect total_of(bill(visit: moved("departure.runway_time", "16:36:00"))) == "2,249.34"
  expect bill(visit: moved("departure.runway_time", "16:36:01"))
    == refusal("can't bill this visit: taxi out took 91 minutes (limit 90): a stay may be missing")
  expect bill(visit: without_first_stay())
    == refusal("can't bill this visit: taxi in took 103 minutes (limit 90): a stay may be missing")
}

test "the tariff may give the longest taxi, in whole minutes from 0" with scenarios {
  path = "parking.max_taxi_minutes"
  expect total_of(bill(tariff_with(path, "103"), without_first_stay())) == "2,223.44"

  (minutes, reason) = each(("-1", "can't be negative"), ("90.5", "must be a whole number"))
  expect bill(tariff_with(path, minutes)) == refusal("invalid tariff: {quoted(path)}: {reason}")
}

test "parking's free time can't be negative, and its period is at least a minute" with scenarios {
  expect bill(tariff_with("parking.free_minutes", "-1"))
    == refusal(`invalid tariff: "parking.free_minutes": can't be negative`)
  expect bill(tariff_with("parking.period_minutes", "0"))
    == refusal(`invalid tariff: "parking.period_minutes": must be at least 1`)
}
