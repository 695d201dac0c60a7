import ./money { Euro }
import ./samples { moment }

const rates = ParkingRates { free_minutes: 360, period_minutes: 60, per_tonne: 0.50 }

fn stay(from: Duration, until: Duration) -> Stay {
  start = moment("2027-04-06T00:00:00Z")
  Stay { stand: "D7", on_blocks: start + from, off_blocks: start + until }
}

fn price(stays: [Stay]) -> Euro { charges(stays, 10, rates).total }

test "every period that's begun after the free time is billed" {
  expect price([stay(0h, 0h)]) == 0
  expect price([stay(0h, 6h)]) == 0
  expect price([stay(0h, 6h + 1s)]) == 5
  expect price([stay(0h, 7h)]) == 5
  expect price([stay(0h, 7h + 1s)]) == 10
}

test "towing before the free time runs out doesn't restart it" {
  expect price([stay(0h, 5h), stay(5h + 20m, 10h), stay(10h + 20m, 15h)]) == 45
}

test "the stays may come in any order" {
  expect price([stay(10h, 15h), stay(0h, 5h), stay(5h, 10h)]) == 45
}

test "the night on which the clocks go back is an hour longer" {
  on_blocks = moment("2027-10-31T00:00:00+02:00")
  off_blocks = moment("2027-10-31T06:00:00+01:00")
  expect price([Stay { stand: "D7", on_blocks, off_blocks }]) == 5
}
